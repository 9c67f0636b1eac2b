// The speakers of the front or of the rear, and the sources that want them.
//
// Neither "paused" nor a lowered volume is ever stored. Both are worked out from the sources that
// are there and the user's setting, so there's nothing to forget to put back.
import ./priority { Holder, Sound, Sounds }
import ./rules { Kind, Table, Treatment }
import ./timing { Span }

pub type Volume = Int where 0 <= it <= 100

const first_volume = 50

// A source's request to be heard. With no `length`, it lasts until it's ended or stopped. `within`
// is its own limit on how late it may be played.
pub data Request { kind: Kind, length: Span? = none, within: Span? = none }

pub type Event =
  | start(Text, Request)  // starts over, if that source is already there
  | end(Text)             // by the source itself
  | stop(Text)            // by the user
  | volume(Kind, Volume)
  | wait_until(Duration)

pub type Status = playing(Volume) | lowered(Volume) | paused | waiting | ended | stopped | expired

pub fn Status.is_over(self) -> Bool { self is :ended | :stopped | :expired }

// The status as it's written in a scenario and on the screen.
pub fn Status.words(self) -> Text {
  match self {
    :playing(level) => "playing {level}"
    :lowered(level) => "lowered {level}"
    :paused | :waiting | :ended | :stopped | :expired => "{self}"
  }
}

// A source, and the status that it has come to have.
pub data Change { name: Text, status: Status }

// Another source that's pausing, queuing or lowering this one.
pub data Reason { name: Text, kind: Kind, treatment: Treatment }

pub type Zone {
  pub readonly table: Table,
  pub readonly now: Duration = 0s,
  pub readonly sounds: Sounds = Map(),
  volumes: [Volume; 4] = [first_volume; 4],
  next_turn: Int = 0,
}

pub fn Zone.new(table: Table) -> Zone { Zone { table } }

// The user's setting for this kind of sound.
pub fn Zone.setting(self, kind: Kind) -> Volume { @volumes[Int(kind)] }

// Applies an event, and returns the sources that are over because of it. A wait mustn't go past
// `next_timer`, or what was due in between would happen late.
pub fn Zone.apply(edit self, event: Event) -> List<Change> {
  var over = List<Change>()
  match event {
    :start(name, request) => {
      remove(edit @sounds, name)
      @sounds[name] = Sound {
        kind: request.kind,
        remaining: request.length,
        deadline: deadline(@table, request, @now),
      }
    }
    :end(name) => {
      if @sounds.has(name) { over.push(Change { name, status: :ended }) }
      remove(edit @sounds, name)
    }
    :stop(name) => {
      if @sounds.has(name) { over.push(Change { name, status: :stopped }) }
      remove(edit @sounds, name)
    }
    :volume(kind, level) => @volumes[Int(kind)] = level
    :wait_until(time) => {
      // Expiry comes first, so that a source isn't let through at the very moment of its deadline.
      holders = priority.holders(@sounds)
      drop_expired(edit @sounds, @table, time, edit over)
      play_for(edit @sounds, @table, holders, time - @now, edit over)
      @now = time
    }
  }

  // A source that takes the speakers can interrupt one that's overdue, whose going frees others.
  loop {
    drop_expired(edit @sounds, @table, @now, edit over)
    name = first_free(@sounds, @table) else return over
    @sounds[name].turn = @next_turn
    @next_turn += 1
  }
}

// The earlier of the request's own deadline and the table's.
fn deadline(table: Table, request: Request, now: Duration) -> Duration? {
  match (request.within, table.row(request.kind).expires) {
    (some(own), some(usual)) => now + min(own, usual)
    (some(limit), none) | (none, some(limit)) => now + limit
    (none, none) => none
  }
}

// Keeps the others in order, since that's the order of the queue.
fn remove(edit sounds: Sounds, name: Str) { sounds.retain((other, _) => other != name) }

fn drop_expired(edit sounds: Sounds, table: Table, now: Duration, edit over: List<Change>) {
  holders = priority.holders(sounds)
  for name, sound in sounds {
    if is_expired(table, holders, sound, now) { over.push(Change { name, status: :expired }) }
  }

  sounds.retain((_, sound) => not is_expired(table, holders, sound, now))
}

fn is_expired(table: Table, holders: [Holder], sound: Sound, now: Duration) -> Bool {
  sound.deadline is some(due) and due <= now and priority.is_held(table, holders, sound)
}

// Moves each source that's heard along by `elapsed`, and drops those that come to their end.
fn play_for(
  edit sounds: Sounds,
  table: Table,
  holders: [Holder],
  elapsed: Duration,
  edit over: List<Change>,
) {
  for name, edit sound in sounds {
    if sound.remaining is some(left) and not priority.is_held(table, holders, sound) {
      sound.remaining = left - elapsed
      if left <= elapsed { over.push(Change { name, status: :ended }) }
    }
  }

  sounds.retain((_, sound) => not (sound.remaining is some(left) and left <= 0s))
}

// The source that has waited longest, of those that nothing holds back.
fn first_free(sounds: Sounds, table: Table) -> Text? {
  holders = priority.holders(sounds)
  for name, sound in sounds {
    if sound.turn is none and not priority.is_held(table, holders, sound) { return name }
  }

  none
}

// When a source will next end or expire, if no event comes first.
pub fn Zone.next_timer(self) -> Duration? {
  holders = priority.holders(@sounds)
  timers = @sounds.filter_map((_, sound) => {
    if priority.is_held(@table, holders, sound) { return sound.deadline }
    sound.remaining.map(left => @now + left)
  })

  timers.min()
}

// The status of each source, in the order of `sounds`.
pub fn Zone.statuses(self) -> List<Status> {
  holders = priority.holders(@sounds)
  @sounds.map((_, sound) => @status_among(holders, sound))
}

fn Zone.status_among(self, holders: [Holder], sound: Sound) -> Status {
  if priority.is_held(@table, holders, sound) {
    return if sound.turn is none { :waiting } else { :paused }
  }

  setting = @setting(sound.kind)
  share = priority.lowest_share(@table, holders, sound) else return :playing(setting)

  // This rounds up, so that lowering never silences a source.
  :lowered((setting * share).ceil_div(100))
}

// Every source that's pausing, queuing or lowering this one, in the order of their requests.
pub fn Zone.reasons(self, sound: Sound) -> List<Reason> {
  var found = List<Reason>()
  for name, other in @sounds {
    turn = other.turn else continue
    treatment = priority.effect(@table, Holder { kind: other.kind, turn }, sound)
    if treatment is not :mix { found.push(Reason { name, kind: other.kind, treatment }) }
  }

  found
}
