// The speakers of the front or of the rear, and the sources that want them.
//
// Neither "paused" nor a lowered volume is ever stored. Both are worked out from the sources that
// are there and the user's setting, so there's nothing to forget to put back.
part zone_lemmas

import ./event { Event, Request, Volume }
import ./priority {
  Holder, Sound, Sounds, are_newest, cuts, gives_way, interrupts, is_deepest_share, is_free,
  is_lowered, is_overdue, is_silenced, is_timed_out, lowers, silences,
}
import ./rules { Kind, Percent, Table, Treatment }
import ./status { Change, Cutoff, Reason, Status }
import ./timing { Span }

const first_volume = 50

pub type Zone {
  pub readonly table: Table,
  pub readonly now: Duration = 0s,
  pub readonly sounds: Sounds = Map(),
  volumes: [Volume; 4] = [first_volume; 4],
  next_turn: Int = 0,
}
  claim @now >= 0s

  // No source waits without a reason.
  claim every _, sound in @sounds {
    if sound.turn is none { is_silenced(@table, @sounds, sound) }
  }

  // No source is held back past its deadline, to be played later.
  claim every _, sound in @sounds {
    if is_overdue(sound, @now) { not is_silenced(@table, @sounds, sound) }
  }

  // No source stays once it has nothing left to play.
  claim have_time_left(@sounds)

  // No source is still there at its timeout, to be heard or to hold another.
  claim are_in_time(@table, @sounds, @now)

  // No source is still there once another has cut it.
  claim every _, sound in @sounds {
    every _, other in @sounds { not cuts(@table, other, sound) }
  }

  claim take_turns(@table, @sounds, @next_turn)
  claim begin_in_order(@sounds)

// No source is ready to begin or to expire.
spec fn is_settled(table: Table, sounds: Sounds, now: Duration) -> Bool {
  opaque
  every _, sound in sounds {
    if is_silenced(table, sounds, sound) {
      not is_overdue(sound, now)
    } else {
      sound.turn is not none
    }
  }
}

spec fn have_time_left(sounds: Sounds) -> Bool {
  every _, sound in sounds {
    if sound.remaining is some(left) { left > 0s }
  }
}

// Just the sources that have begun have a time for that, and none has reached its timeout.
spec fn are_in_time(table: Table, sounds: Sounds, now: Duration) -> Bool {
  every _, sound in sounds {
    (sound.turn is none) == (sound.began is none)
      and 0s <= (sound.began else now) <= now
      and not is_timed_out(table, sound, now)
  }
}

// **Never together.** If the table says that one source interrupts another, they aren't both heard.
spec fn take_turns(table: Table, sounds: Sounds, next_turn: Int) -> Bool {
  opaque
  every name, sound in sounds {
    if sound.turn is some(turn) {
      turn < next_turn and every other_name, other in sounds {
        if other_name != name
            and other.turn is not none
            and interrupts(table, other.kind, sound.kind) {
          silences(table, other, sound) or silences(table, sound, other)
        }
      }
    }
  }
}

// Sources can go, play on or join the queue, and those that have begun still take turns.
proof fn still_take_turns(table: Table, before: Sounds, after: Sounds, next_turn: Int) {
  require take_turns(table, before, next_turn)
  require every name, sound in after {
    sound.turn is none
      or (before.get(name) is some(was) and was.kind == sound.kind and was.turn == sound.turn)
  }

  claim take_turns(table, after, next_turn)
}

spec fn is_ahead(sounds: Sounds, name: Text, other: Text) -> Bool {
  sounds.position(name) is some(first) and sounds.position(other) is some(second) and first < second
}

// The sources that remain are in the same order, except that the newcomer is at the back.
spec fn keeps_order(before: Sounds, after: Sounds, newcomer: Text?) -> Bool {
  opaque
  every name, _ in after {
    (before.has(name) or name == newcomer) and every other, _ in after {
      is_ahead(after, name, other)
        == (name != newcomer and (other == newcomer or is_ahead(before, name, other)))
    }
  }
}

proof fn still_keeps_order(first: Sounds, second: Sounds, third: Sounds, newcomer: Text?) {
  require keeps_order(first, second, newcomer), keeps_order(second, third, none)

  claim keeps_order(first, third, newcomer)
}

// A source that has begun did so after each of its kind that's ahead of it.
spec fn begin_in_order(sounds: Sounds) -> Bool {
  opaque
  every name, sound in sounds {
    every other_name, other in sounds {
      if sound.turn is some(turn)
          and other.kind == sound.kind
          and is_ahead(sounds, other_name, name) {
        other.turn is some(earlier) and earlier < turn
      }
    }
  }
}

proof fn still_begin_in_order(before: Sounds, after: Sounds, newcomer: Text?) {
  require begin_in_order(before), keeps_order(before, after, newcomer)
  require every name, sound in after {
    if name == newcomer {
      sound.turn is none
    } else {
      before.get(name) is some(was) and was.kind == sound.kind and was.turn == sound.turn
    }
  }

  claim begin_in_order(after)
}

spec fn newcomer_of(event: Event) -> Text? {
  if event is :start(name, _) { name } else { none }
}

spec fn starts(event: Event, name: Text) -> Bool { event is :start(started, _) and started == name }

// How much this source will have left to play, if nothing else happens meanwhile.
spec fn left_after(table: Table, sounds: Sounds, sound: Sound, elapsed: Duration) -> Duration? {
  left = try sound.remaining
  if is_silenced(table, sounds, sound) { left } else { left - elapsed }
}

pub spec fn lists(changes: [Change], name: Text) -> Bool {
  any change in changes { change.name == name }
}

// The change says truly why its source has gone.
pub spec fn is_right_ending(before: Zone, event: Event, after: Zone, change: Change) -> Bool {
  opaque
  if (change.status is :cut) == (change.cutoff is none) { return false }
  if event is :start(name, request) and name == change.name {
    started = Sound { kind: request.kind, remaining: none, deadline: none }
    return is_right_cut(before, event, after, change, started)
  }

  sound = before.sounds.get(change.name) else return false
  if event is :stop(name) and name == change.name { return change.status is :stopped }
  if event is :end(name) and name == change.name { return change.status is :ended }
  remaining = left_after(before.table, before.sounds, sound, after.now - before.now)
  if remaining is some(left) and left <= 0s { return change.status is :ended }
  if is_overdue(sound, after.now) and is_silenced(before.table, before.sounds, sound) {
    return change.status is :expired
  }

  if is_timed_out(before.table, sound, after.now) {
    return gives_timeout(before.table, change, sound)
  }

  if not is_overdue(sound, after.now) { return is_right_cut(before, event, after, change, sound) }

  // One that has the speakers may finish, unless something interrupts it.
  change.status is :expired and any name: Text {
    newcomer_kind(before, event, after, name) is some(kind)
      and interrupts(before.table, kind, sound.kind)
  }
}

spec fn gives_timeout(table: Table, change: Change, sound: Sound) -> Bool {
  change.cutoff is some(why)
    and why.value is :timed_out(span)
    and table.row(sound.kind).timeout == span
}

// The change names another source that has just begun, and their cell, which is `cut`. **A source
// that's waiting isn't cut** while any that held it back is still there.
spec fn is_right_cut(
  before: Zone,
  event: Event,
  after: Zone,
  change: Change,
  sound: Sound,
) -> Bool {
  change.cutoff is some(why)
    and why.value is :by(cutter, holder, kind)
    and cutter != change.name
    and newcomer_kind(before, event, after, cutter) == holder
    and kind == sound.kind
    and before.table.treatment(holder, kind) is :cut
    and (sound.turn is not none or every name, other in before.sounds {
      if silences(before.table, other, sound) { starts(event, name) or not after.sounds.has(name) }
    })
}

// The kind of this source, if it took the speakers during the event. It may have been cut since.
spec fn newcomer_kind(before: Zone, event: Event, after: Zone, name: Text) -> Kind? {
  if after.sounds.get(name) is some(sound) and sound.turn is none { return none }
  if event is :start(started, request) and started == name { return request.kind }
  if event is :stop(named) | :end(named) and named == name { return none }
  was = try before.sounds.get(name)
  if was.turn is none and not is_overdue(was, after.now) { was.kind } else { none }
}

pub fn Zone.new(table: Table) -> Zone { Zone { table } }

// The user's setting for this kind of sound.
pub fn Zone.setting(self, kind: Kind) -> Volume { @volumes[Int(kind)] }

// A wait can't go backward. Nor can it pass a timer, or what was due then would happen late.
pub spec fn Zone.can_wait_until(self, time: Duration) -> Bool {
  opaque
  @now <= time and not @has_timer_by(time - 1us)
}

pub spec fn Zone.can_take(self, event: Event) -> Bool {
  match event {
    :wait_until(time) => @can_wait_until(time)
    :start(_, _) => @now <= timing.max_time  // so that its deadline isn't clamped
    :end(_) | :stop(_) | :volume(_, _) => true
  }
}

// Applies an event, and returns the sources that are over because of it.
pub fn Zone.apply(edit self, event: Event) -> List<Change> {
  proved require @can_take(event)

  // **Stopped means stopped.** A source that's stopped is gone, and only its own start adds one.
  claim if event is :stop(name) { not @sounds.has(name) }
  claim every name, _ in @sounds { (old @sounds).has(name) or starts(event, name) }

  // **Nothing outstays its end.** A source is gone once it's ended, or its length has been played.
  // That length counts down just while it has the speakers.
  claim if event is :end(name) { not @sounds.has(name) }
  claim every name, sound in @sounds {
    sound.remaining
      == if event is :start(started, request) and started == name {
        request.length
      } else {
        left_after(@table, old @sounds, (old @sounds)[name], @now - old @now)
      }
  }

  // **Every reason has to end.** One source silences another for as long as both are there.
  claim every name, sound in @sounds {
    every other_name, other in @sounds {
      starts(event, name)
        or starts(event, other_name)
        or not silences(@table, (old @sounds)[other_name], (old @sounds)[name])
        or silences(@table, other, sound)
    }
  }

  // **Never late.** A source that was silent is gone once its deadline has come.
  claim every name, sound in old @sounds {
    if is_silenced(@table, old @sounds, sound) and is_overdue(sound, @now) {
      starts(event, name) or not @sounds.has(name)
    }
  }

  // A source's kind and deadline are fixed by its start, and the deadline is within both limits.
  claim every name, sound in @sounds {
    starts(event, name)
      or (sound.kind == (old @sounds)[name].kind and sound.deadline == (old @sounds)[name].deadline)
  }

  claim if event is :start(name, _) { @sounds.has(name) or lists(result, name) }
  claim if event is :start(name, request) and @sounds.get(name) is some(sound) {
    sound.kind == request.kind
      and every limit in [request.within, @table.row(request.kind).expires] {
        if limit is some(span) { is_overdue(sound, @now + span) }
      }
  }

  // **Never early.** A source only has a deadline if one of its limits gives that very time.
  claim if event is :start(name, request) and @sounds.get(name) is some(sound) {
    sound.deadline is none or any limit in [request.within, @table.row(request.kind).expires] {
      limit is some(span) and sound.deadline == @now + span
    }
  }

  // **No source goes without a cause.** The result lists just those that have gone, and says why.
  claim every name, _ in old @sounds { @sounds.has(name) or lists(result, name) }
  claim every change in result {
    not @sounds.has(change.name) and is_right_ending(old self, event, self, change)
  }

  // A wait brings a source to its end just if one was due.
  claim if event is :wait_until(time) { result.is_empty() != (old self).has_timer_by(time) }

  // **Paused isn't waiting.** A source that has begun keeps its turn, and one that's waiting
  // doesn't get one while a source that silenced it is still there.
  claim every name, sound in @sounds {
    was = if starts(event, name) { Sound { ..sound, turn: none } } else { (old @sounds)[name] }
    sound.turn == was.turn
      or (was.turn is none and every other_name, other in old @sounds {
        if silences(@table, other, was) { starts(event, other_name) or not @sounds.has(other_name) }
      })
  }

  // **A timeout runs from when its source began,** and nothing but a new start resets it.
  claim every name, sound in @sounds {
    if sound.turn is not none {
      sound.began == if starts(event, name) { @now } else { (old @sounds)[name].began else @now }
    }
  }

  // **The newcomer wins.** A source that begins now is later than every one that began earlier,
  // so it's the one that plays, if the two pause each other.
  claim every name, sound in @sounds {
    if sound.turn is some(turn) and (starts(event, name) or (old @sounds)[name].turn is none) {
      every _, other in old @sounds {
        if other.turn is some(earlier) { earlier < turn }
      }
    }
  }

  // **No jumping the queue.** Sources stay in the order of their requests, and those of one kind
  // begin in that order.
  claim keeps_order(old @sounds, @sounds, newcomer_of(event))

  // **The user's setting.** It's whatever the latest volume event said.
  claim every kind: Kind {
    @setting(kind)
      == if event is :volume(changed, level) and changed == kind {
        level
      } else {
        (old self).setting(kind)
      }
  }

  claim @now == if event is :wait_until(time) { time } else { old @now }
  claim @table == old @table

  var over = List<Change>()
  match event {
    :start(name, request) => {
      remove(edit @sounds, name)
      @sounds[name] = Sound {
        kind: request.kind,
        remaining: request.length,
        deadline: deadline(@table, request, @now),
      }
    }
    :end(name) => {
      if @sounds.has(name) { over.push(Change { name, status: :ended }) }
      remove(edit @sounds, name)
    }
    :stop(name) => {
      if @sounds.has(name) { over.push(Change { name, status: :stopped }) }
      remove(edit @sounds, name)
    }
    :volume(kind, level) => @volumes[Int(kind)] = level
    :wait_until(time) => {
      over = pass_time(edit @sounds, @table, @now, time)
      @now = time
    }
  }

  proof still_take_turns(@table, old @sounds, @sounds, @next_turn)
  proof still_begin_in_order(old @sounds, @sounds, newcomer_of(event))

  // No source has begun yet, so none is newly silenced.
  spec unsettled = @sounds
  prove every _, sound in old @sounds {
    if is_silenced(@table, unsettled, sound) { is_silenced(@table, old @sounds, sound) }
  }

  prove have_outlasted(old self, event, unsettled, @now)

  // A wait that reaches no timer leaves nothing to settle.
  spec first = over
  spec is_quiet = event is :wait_until(time) and not (old self).has_timer_by(time)
  prove if is_quiet { first.first() is none }
  prove if is_quiet { is_settled(@table, unsettled, @now) } by {
    if is_quiet { stays_settled(old self, unsettled, @now) }
  }

  settle(edit @sounds, edit @next_turn, @table, @now, edit over)
  proof still_keeps_order(old @sounds, unsettled, @sounds, newcomer_of(event))
  prove every name, _ in @sounds { unsettled.has(name) }

  // The last lemma can only be given `self` once it's known to meet its type's claims.
  prove have_time_left(@sounds)
  prove are_in_time(@table, @sounds, @now)
  prove every _, sound in @sounds {
    every _, other in @sounds { not cuts(@table, other, sound) }
  }

  prove every change in first { is_right_ending(old self, event, self, change) }
  prove every change in over {
    first.has(change) or is_displaced(@table, unsettled, @sounds, @now, change)
  }

  prove every change in over {
    if is_displaced(@table, unsettled, @sounds, @now, change) {
      not @sounds.has(change.name) and is_right_ending(old self, event, self, change)
    }
  } by {
    displacement_is_right(old self, event, unsettled, self, change)
  }

  over
}

// `apply`, in a form that a claim can call. To a proof, it's none if the call doesn't return.
pub fn Zone.after(self, event: Event) -> Zone? {
  proved require @can_take(event)

  var next = copy self
  _ = next.apply(event)
  next
}

// Plays from `now` until `time`, and returns the sources that are over by then.
fn pass_time(edit sounds: Sounds, table: Table, now: Duration, time: Duration) -> List<Change> {
  proved require have_time_left(sounds)
  proved require now <= time and are_in_time(table, sounds, now)

  claim every name, sound in sounds {
    (old sounds).get(name) is some(was)
      and sound == Sound { ..was, remaining: left_after(table, old sounds, was, time - now) }
      and not (is_overdue(was, time) and is_silenced(table, old sounds, was))
  }

  claim have_time_left(sounds) and are_in_time(table, sounds, time)
  claim keeps_order(old sounds, sounds, none)
  claim every name, _ in old sounds { sounds.has(name) or lists(result, name) }
  claim every change in result {
    not sounds.has(change.name)
      and (old sounds).get(change.name) is some(was)
      and if is_silenced(table, old sounds, was) and is_overdue(was, time) {
        change.status is :expired and change.cutoff is none
      } else if left_after(table, old sounds, was, time - now) is some(left) and left <= 0s {
        change.status is :ended and change.cutoff is none
      } else {
        change.status is :cut
          and is_timed_out(table, was, time)
          and gives_timeout(table, change, was)
      }
  }

  // Expiry comes first, so that a source isn't let through at the very moment of its deadline.
  var over = List<Change>()
  holders = priority.holders(sounds)
  drop_expired(edit sounds, table, time, edit over)
  play_for(edit sounds, table, holders, time - now, edit over)
  if table.has_timeout() { drop_timed_out(edit sounds, table, time, edit over) }
  over
}

// Lets waiting sources take the speakers, one at a time. Each can cut others, or interrupt one
// that's overdue, whose going frees more.
fn settle(
  edit sounds: Sounds,
  edit next_turn: Int,
  table: Table,
  now: Duration,
  edit over: List<Change>,
) {
  proved require take_turns(table, sounds, next_turn)
  proved require begin_in_order(sounds)
  proved require every _, sound in sounds {
    if sound.turn is none { not is_overdue(sound, now) }
  }

  proved require only_overdue_are_cut(table, sounds, now)

  claim only_overdue_are_cut(table, sounds, now)
  claim every _, sound in sounds {
    if sound.turn is none { is_silenced(table, sounds, sound) }
  }

  claim every _, sound in sounds {
    if is_overdue(sound, now) { not is_silenced(table, sounds, sound) }
  }

  claim if is_settled(table, old sounds, now) {
    every name, _ in old sounds { sounds.has(name) }
  }

  claim is_fair_progress(table, old sounds, sounds, now)
  claim keeps_order(old sounds, sounds, none) and begin_in_order(sounds)
  claim begin_from(old sounds, sounds, old next_turn)
  claim take_turns(table, sounds, next_turn)
  claim reports_settling(table, old sounds, sounds, now, old over, over)

  loop {
    invariant if is_settled(table, old sounds, now) { identical(sounds, old sounds) }
    invariant reports_settling(table, old sounds, sounds, now, old over, over)
    invariant only_overdue_are_cut(table, sounds, now)
    invariant is_fair_progress(table, old sounds, sounds, now)
    invariant next_turn >= old next_turn and begin_from(old sounds, sounds, old next_turn)
    invariant keeps_order(old sounds, sounds, none)
    invariant begin_in_order(sounds)
    invariant take_turns(table, sounds, next_turn)

    spec unchecked = sounds
    spec reported = over
    drop_expired(edit sounds, table, now, edit over)
    proof expiry_is_fair(table, old sounds, unchecked, sounds, now)
    proof expiry_is_reported(table, old sounds, unchecked, sounds, now, old over, reported, over)
    proof still_take_turns(table, unchecked, sounds, next_turn)
    proof still_begin_in_order(unchecked, sounds, none)
    proof still_keeps_order(old sounds, unchecked, sounds, none)
    prove only_overdue_are_cut(table, sounds, now)

    name = next_to_begin(sounds, table) else return
    prove not is_settled(table, old sounds, now)
    spec checked = sounds
    spec expired = over
    begin(edit sounds, table, name, next_turn, now, edit over)
    proof beginning_is_fair(table, old sounds, checked, sounds, name, next_turn, now)
    proof cuts_are_reported(
      table,
      old sounds,
      checked,
      sounds,
      name,
      next_turn,
      now,
      old over,
      expired,
      over,
    )
    proof newcomer_takes_turns(table, checked, sounds, name, next_turn, now)
    proof newcomer_is_in_order(table, checked, sounds, name, next_turn, now)
    proof still_keeps_order(old sounds, checked, sounds, none)
    next_turn += 1
  }
}

// Gives a source the speakers, and drops those that it cuts. One that's overdue is left to expire.
fn begin(
  edit sounds: Sounds,
  table: Table,
  newcomer: Text,
  turn: Int,
  now: Duration,
  edit over: List<Change>,
) {
  proved require sounds.get(newcomer) is some(sound) and sound.turn is none

  claim has_begun(table, old sounds, sounds, newcomer, turn, now)
  claim reports_cuts(old sounds, sounds, newcomer, old over, over)
  claim keeps_order(old sounds, sounds, none)

  kind = sounds[newcomer].kind
  for name, sound in sounds {
    invariant every change in old over { over.has(change) }
    invariant every seen, each in sounds {
      if not _rest.has(seen) and is_cut_by(table, kind, each, now) { lists(over, seen) }
    }

    invariant every change in over {
      (old over).has(change)
        or (sounds.get(change.name) is some(each)
          and is_cut_by(table, kind, each, now)
          and names_cutter(change, newcomer, kind, each.kind))
    }

    if is_cut_by(table, kind, sound, now) {
      over.push(Change {
        name,
        status: :cut,
        cutoff: Frozen.of(Cutoff.by(newcomer, kind, sound.kind)),
      })
    }
  }

  sounds.retain((_, sound) => not is_cut_by(table, kind, sound, now))
  sounds[newcomer].turn = turn
  sounds[newcomer].began = now
}

// The newcomer has this turn. **Only sources that had begun are cut,** and the rest are unchanged.
spec fn has_begun(
  table: Table,
  before: Sounds,
  after: Sounds,
  newcomer: Text,
  turn: Int,
  now: Duration,
) -> Bool {
  waiting = before.get(newcomer) else return false
  after.get(newcomer) == Sound { ..waiting, turn, began: now }
    and every name, sound in after { name == newcomer or before.get(name) == sound }
    and every name, was in before {
      after.has(name)
        != (was.turn is not none
          and table.treatment(waiting.kind, was.kind) is :cut
          and not is_overdue(was, now))
    }
}

// `over` is `earlier`, and a change that names the newcomer for each source that has gone.
spec fn reports_cuts(
  before: Sounds,
  after: Sounds,
  newcomer: Text,
  earlier: [Change],
  over: [Change],
) -> Bool {
  cutter = before.get(newcomer) else return false
  every change in earlier { over.has(change) }
    and every name, _ in before { after.has(name) or lists(over, name) }
    and every change in over {
      earlier.has(change)
        or (before.get(change.name) is some(was)
          and not after.has(change.name)
          and names_cutter(change, newcomer, cutter.kind, was.kind))
    }
}

spec fn names_cutter(change: Change, cutter: Text, holder: Kind, kind: Kind) -> Bool {
  change.status is :cut and change.cutoff is some(why) and why.value == :by(cutter, holder, kind)
}

fn is_cut_by(table: Table, kind: Kind, sound: Sound, now: Duration) -> Bool {
  sound.turn is not none
    and table.treatment(kind, sound.kind) is :cut
    and not (sound.deadline is some(due) and due <= now)
}

// A source that another has cut is only still there if it's about to expire.
spec fn only_overdue_are_cut(table: Table, sounds: Sounds, now: Duration) -> Bool {
  opaque
  every _, sound in sounds {
    every _, other in sounds {
      if cuts(table, other, sound) { is_overdue(sound, now) }
    }
  }
}

// Each source that has begun meanwhile has this turn, or a later one.
spec fn begin_from(before: Sounds, after: Sounds, first_turn: Int) -> Bool {
  every name, sound in after {
    if sound.turn is some(turn) { turn >= first_turn or before.get(name)?.turn == turn }
  }
}

// `over` is `earlier`, and a change to this status for each source that has gone.
spec fn reports(
  before: Sounds,
  after: Sounds,
  earlier: [Change],
  over: [Change],
  status: Status,
) -> Bool {
  every change in earlier { over.has(change) }
    and every name, _ in before { after.has(name) or lists(over, name) }
    and every change in over {
      earlier.has(change)
        or (change.status == status
          and change.cutoff is none
          and before.has(change.name)
          and not after.has(change.name))
    }
}

// The sources that remain are as they were, or have begun now that all that silenced them has gone.
spec fn is_fair_progress(table: Table, before: Sounds, after: Sounds, now: Duration) -> Bool {
  every name, sound in after {
    before.get(name) is some(was)
      and was.kind == sound.kind
      and was.deadline == sound.deadline
      and was.remaining == sound.remaining
      and if was.turn == sound.turn {
        was.began == sound.began
      } else {
        was.turn is none and sound.began == now and is_let_through(table, before, after, was)
      }
  }
}

spec fn is_let_through(table: Table, before: Sounds, after: Sounds, sound: Sound) -> Bool {
  every name, other in before {
    if silences(table, other, sound) { not after.has(name) }
  }
}

// `over` is `earlier`, and the right change for each source that has gone while settling.
spec fn reports_settling(
  table: Table,
  before: Sounds,
  after: Sounds,
  now: Duration,
  earlier: [Change],
  over: [Change],
) -> Bool {
  opaque
  every change in earlier { over.has(change) }
    and every name, _ in before { after.has(name) or lists(over, name) }
    and every change in over {
      earlier.has(change) or is_displaced(table, before, after, now, change)
    }
}

// The source has expired if it was overdue, and otherwise one that has just begun has cut it.
spec fn is_displaced(
  table: Table,
  before: Sounds,
  after: Sounds,
  now: Duration,
  change: Change,
) -> Bool {
  opaque
  was = before.get(change.name) else return false
  if after.has(change.name) { return false }
  if is_overdue(was, now) {
    return change.status is :expired
      and change.cutoff is none
      and (is_silenced(table, before, was) or any name, other in before {
        has_just_begun(before, after, name) and interrupts(table, other.kind, was.kind)
      })
  }

  change.status is :cut
    and change.cutoff is some(why)
    and why.value is :by(cutter, holder, kind)
    and cutter != change.name
    and has_just_begun(before, after, cutter)
    and before.get(cutter)?.kind == holder
    and kind == was.kind
    and table.treatment(holder, kind) is :cut
    and (was.turn is not none or is_let_through(table, before, after, was))
}

spec fn has_just_begun(before: Sounds, after: Sounds, name: Text) -> Bool {
  before.get(name) is some(was)
    and was.turn is none
    and not (after.get(name) is some(sound) and sound.turn is none)
}

// The earlier of the request's own deadline and the table's.
fn deadline(table: Table, request: Request, now: Duration) -> Duration? {
  match (request.within, table.row(request.kind).expires) {
    (some(own), some(usual)) => now + min(own, usual)
    (some(limit), none) | (none, some(limit)) => now + limit
    (none, none) => none
  }
}

// Keeps the others in order, since that's the order of the queue.
fn remove(edit sounds: Sounds, name: Str) {
  claim keeps_order(old sounds, sounds, none)

  sounds.retain((other, _) => other != name)
}

fn drop_expired(edit sounds: Sounds, table: Table, now: Duration, edit over: List<Change>) {
  claim every name, sound in sounds { (old sounds).get(name) == sound }
  claim every name, sound in old sounds {
    sounds.has(name) != (is_overdue(sound, now) and is_silenced(table, old sounds, sound))
  }

  claim reports(old sounds, sounds, old over, over, :expired)
  claim keeps_order(old sounds, sounds, none)

  holders = priority.holders(sounds)
  for name, sound in sounds {
    invariant every seen, each in sounds {
      if not _rest.has(seen) and is_expired(table, holders, each, now) { lists(over, seen) }
    }

    invariant every change in over {
      (old over).has(change)
        or (change.status is :expired
          and change.cutoff is none
          and sounds.get(change.name) is some(each)
          and is_expired(table, holders, each, now))
    }

    if is_expired(table, holders, sound, now) { over.push(Change { name, status: :expired }) }
  }

  sounds.retain((_, sound) => not is_expired(table, holders, sound, now))
}

fn is_expired(table: Table, holders: [Holder], sound: Sound, now: Duration) -> Bool {
  sound.deadline is some(due) and due <= now and priority.is_held(table, holders, sound)
}

// Moves each source that's heard along by `elapsed`, and drops those that come to their end.
fn play_for(
  edit sounds: Sounds,
  table: Table,
  holders: [Holder],
  elapsed: Duration,
  edit over: List<Change>,
) {
  proved require have_time_left(sounds)

  claim reports(old sounds, sounds, old over, over, :ended)
  claim keeps_order(old sounds, sounds, none)
  claim every name, sound in sounds {
    (old sounds).get(name) is some(was) and sound == Sound { ..was, remaining: sound.remaining }
  }

  claim every name, was in old sounds {
    left = was.remaining.map(length => {
      if priority.is_held(table, holders, was) { length } else { length - elapsed }
    })

    if left is some(rest) and rest <= 0s {
      not sounds.has(name)
    } else {
      sounds.get(name) is some(sound) and sound.remaining == left
    }
  }

  for name, edit sound in sounds {
    invariant every change in old over { over.has(change) }
    invariant every seen, each in sounds {
      if each.remaining is some(left) and left <= 0s { lists(over, seen) }
    }

    invariant every change in over {
      (old over).has(change)
        or (change.status is :ended
          and change.cutoff is none
          and not _rest.has(change.name)
          and sounds.get(change.name)?.remaining is some(left)
          and left <= 0s)
    }

    if sound.remaining is some(left) and not priority.is_held(table, holders, sound) {
      sound.remaining = left - elapsed
      if left <= elapsed { over.push(Change { name, status: :ended }) }
    }
  }

  sounds.retain((_, sound) => not (sound.remaining is some(left) and left <= 0s))
}

fn drop_timed_out(edit sounds: Sounds, table: Table, now: Duration, edit over: List<Change>) {
  proved require every _, sound in sounds { 0s <= (sound.began else now) <= now }

  claim every name, sound in sounds { (old sounds).get(name) == sound }
  claim every name, sound in old sounds { sounds.has(name) != is_timed_out(table, sound, now) }
  claim keeps_order(old sounds, sounds, none)
  claim every change in old over { over.has(change) }
  claim every name, _ in old sounds { sounds.has(name) or lists(over, name) }
  claim every change in over {
    (old over).has(change)
      or (change.status is :cut
        and not sounds.has(change.name)
        and (old sounds).get(change.name) is some(was)
        and gives_timeout(table, change, was))
  }

  for name, sound in sounds {
    invariant every seen, each in sounds {
      if not _rest.has(seen) and is_timed_out(table, each, now) { lists(over, seen) }
    }

    invariant every change in over {
      (old over).has(change)
        or (change.status is :cut
          and sounds.get(change.name) is some(each)
          and is_timed_out(table, each, now)
          and gives_timeout(table, change, each))
    }

    if passed_timeout(table, sound, now) is some(span) {
      over.push(Change { name, status: :cut, cutoff: Frozen.of(Cutoff.timed_out(span)) })
    }
  }

  sounds.retain((_, sound) => passed_timeout(table, sound, now) is none)
}

// This source's timeout, if it began at least that long ago.
fn passed_timeout(table: Table, sound: Sound, now: Duration) -> Span? {
  span = try table.row(sound.kind).timeout
  if (try timeout_at(table, sound)) <= now { span } else { none }
}

// When this source will be cut, if it has a timeout running.
pub fn timeout_at(table: Table, sound: Sound) -> Duration? {
  time_after(try sound.began, try table.row(sound.kind).timeout)
}

// A queue of timeouts can run the clock out, and a sum that was clamped would come due too early.
fn time_after(start: Duration, length: Duration) -> Duration? {
  if length <= timing.end_of_clock - start { start + length } else { none }
}

// The earliest of the free sources that don't give way, or of them all if they all do.
fn next_to_begin(sounds: Sounds, table: Table) -> Text? {
  claim if result is some(chosen) {
    sounds.get(chosen) is some(sound) and is_free(table, sounds, sound)
  } else {
    every _, sound in sounds { not is_free(table, sounds, sound) }
  }

  // **Giving way.** A source that gives way never begins ahead of a free one that doesn't.
  claim if result is some(chosen) and gives_way(table, sounds, sounds[chosen]) {
    every _, sound in sounds {
      if is_free(table, sounds, sound) { gives_way(table, sounds, sound) }
    }
  }

  // A free source is only passed over if it gives way, and for one that doesn't.
  claim every name, sound in sounds {
    if result is some(chosen) and is_ahead(sounds, name, chosen) and is_free(table, sounds, sound) {
      gives_way(table, sounds, sound) and not gives_way(table, sounds, sounds[chosen])
    }
  }

  free = free_kinds(sounds, table)
  if free.is_empty() { return none }
  foremost = free.filter(kind => not free.any(other => priority.outranks(table, other, kind)))
  prove every _, sound in sounds {
    if is_free(table, sounds, sound) { foremost.has(sound.kind) != gives_way(table, sounds, sound) }
  }

  first_waiting(sounds, if foremost.is_empty() { free } else { foremost })
}

// The kinds that have a free source. Of one kind, the waiting sources are all free or all held.
fn free_kinds(sounds: Sounds, table: Table) -> List<Kind> {
  claim every kind: Kind {
    result.has(kind)
      == any _, sound in sounds { sound.kind == kind and is_free(table, sounds, sound) }
  }

  holders = priority.holders(sounds)
  var kinds = List<Kind>()
  for _, sound in sounds {
    if sound.turn is not none or kinds.has(sound.kind) { continue }
    if not priority.is_held(table, holders, sound) { kinds.push(sound.kind) }
  }

  kinds
}

fn first_waiting(sounds: Sounds, kinds: [Kind]) -> Text? {
  claim if result is some(first) {
    sounds.get(first) is some(sound) and sound.turn is none and kinds.has(sound.kind)
  }

  claim every name, sound in sounds {
    if sound.turn is none and kinds.has(sound.kind) {
      result is some(first) and not is_ahead(sounds, name, first)
    }
  }

  for name, sound in sounds {
    if sound.turn is none and kinds.has(sound.kind) { return name }
  }

  none
}

// By this time a silent source reaches its deadline, one that has the speakers finishes, or any
// times out.
pub spec fn Zone.has_timer_by(self, time: Duration) -> Bool {
  any _, sound in @sounds {
    is_timed_out(@table, sound, time)
      or if is_silenced(@table, @sounds, sound) {
        is_overdue(sound, time)
      } else {
        sound.remaining is some(left) and left <= time - @now
      }
  }
}

// When a source will next end, expire or time out, if no event comes first.
pub fn Zone.next_timer(self) -> Duration? {
  claim if result is some(due) { @now <= due and @has_timer_by(due) }

  claim every time: Duration {
    if @has_timer_by(time) { result is some(due) and due <= time }
  }

  holders = priority.holders(@sounds)
  timers = @sounds.filter_map((_, sound) => {
    if priority.is_held(@table, holders, sound) { return sound.deadline }
    time_after(@now, try sound.remaining)
  })

  if not @table.has_timeout() { return timers.min() }
  timeouts = @sounds.filter_map((_, sound) => timeout_at(@table, sound))
  (timers + timeouts).min()
}

// A source is silent just when another silences it, and is paused if it has begun. Otherwise it
// plays at exactly the user's setting, unless others lower it. Then it has the deepest share of
// that setting, rounded up, which neither makes it louder nor turns it off.
pub spec fn Zone.is_right_status(self, sound: Sound, status: Status) -> Bool {
  opaque
  setting = @setting(sound.kind)
  if is_silenced(@table, @sounds, sound) {
    if sound.turn is none { status is :waiting } else { status is :paused }
  } else if is_lowered(@table, @sounds, sound) {
    status is :lowered(level) and min(setting, 1) <= level <= setting and any share: Percent {
      is_deepest_share(@table, @sounds, sound, share)
        and (level - 1) * 100 < setting * share <= level * 100
    }
  } else {
    status is :playing(level) and level == setting
  }
}

// The status of each source, in the order of `sounds`.
pub fn Zone.statuses(self) -> List<Status> {
  claim result.size == @sounds.size
  claim every position, status in result { @is_right_status(@sounds.value_at(position), status) }

  holders = priority.holders(@sounds)
  @sounds.map((_, sound) => @status_among(holders, sound))
}

fn Zone.status_among(self, holders: [Holder], sound: Sound) -> Status {
  claim if are_newest(holders, @sounds) { @is_right_status(sound, result) }

  if priority.is_held(@table, holders, sound) {
    return if sound.turn is none { :waiting } else { :paused }
  }

  setting = @setting(sound.kind)
  share = priority.lowest_share(@table, holders, sound) else return :playing(setting)

  // This rounds up, so that lowering never silences a source.
  :lowered((setting * share).ceil_div(100))
}

// Every source that's pausing, queuing or lowering this one, in the order of their requests.
pub fn Zone.reasons(self, sound: Sound) -> List<Reason> {
  claim every reason in result {
    @sounds.get(reason.name) is some(other)
      and reason.kind == other.kind
      and reason.treatment == @table.treatment(other.kind, sound.kind)
  }

  claim every name, other in @sounds {
    (any reason in result { reason.name == name })
      == (silences(@table, other, sound) or lowers(@table, other, sound))
  }

  var found = List<Reason>()
  for name, other in @sounds {
    invariant every seen, each in @sounds {
      (any reason in found { reason.name == seen })
        == (not _rest.has(seen) and (silences(@table, each, sound) or lowers(@table, each, sound)))
    }

    turn = other.turn else continue
    treatment = priority.effect(@table, Holder { kind: other.kind, turn }, sound)
    if treatment is not :mix { found.push(Reason { name, kind: other.kind, treatment }) }
  }

  found
}
