// The speakers of the front or of the rear, and the sources that want them.
//
// Neither "paused" nor a lowered volume is ever stored. Both are worked out from the sources that
// are there and the user's setting, so there's nothing to forget to put back.
//
// This file has what a zone promises, as the claims of its type and its methods, and zone/terms
// defines their words. zone/timers and zone/queue do the work, and the last two parts only serve
// the proofs.
part zone/terms, zone/timers, zone/queue, zone/inner_terms, zone/lemmas

import ./event { Event, Request, Volume }
import ./priority {
  Holder, Sound, Sounds, are_newest, cuts, gives_way, interrupts, is_deepest_share, is_free,
  is_lowered, is_overdue, is_silenced, is_timed_out, lowers, silences,
}
import ./rules { Kind, Percent, Table, Treatment }
import ./status { Change, Cutoff, Reason, Status }
import ./timing { Span }

const first_volume = 50

pub type Zone {
  pub readonly table: Table,
  pub readonly now: Duration = 0s,
  pub readonly sounds: Sounds = Map(),
  volumes: [Volume; 4] = [first_volume; 4],
  next_turn: Int = 0,
}
  claim @now >= 0s

  // No source waits without a reason.
  claim every _, sound in @sounds {
    if sound.turn is none { is_silenced(@table, @sounds, sound) }
  }

  // No source is held back past its deadline, to be played later.
  claim every _, sound in @sounds {
    if is_overdue(sound, @now) { not is_silenced(@table, @sounds, sound) }
  }

  // No source stays once it has nothing left to play.
  claim have_time_left(@sounds)

  // No source is still there at its timeout, to be heard or to hold another.
  claim are_in_time(@table, @sounds, @now)

  // No source is still there once another has cut it.
  claim every _, sound in @sounds {
    every _, other in @sounds { not cuts(@table, other, sound) }
  }

  claim take_turns(@table, @sounds, @next_turn)
  claim begin_in_order(@sounds)

pub fn Zone.new(table: Table) -> Zone { Zone { table } }

// The user's setting for this kind of sound.
pub fn Zone.setting(self, kind: Kind) -> Volume { @volumes[Int(kind)] }

// Applies an event, and returns the sources that are over because of it.
pub fn Zone.apply(edit self, event: Event) -> List<Change> {
  proved require @can_take(event)

  // **Stopped means stopped.** A source that's stopped is gone, and only its own start adds one.
  claim if event is :stop(name) { not @sounds.has(name) }
  claim every name, _ in @sounds { (old @sounds).has(name) or starts(event, name) }

  // **Nothing outstays its end.** A source is gone once it's ended, or its length has been played.
  // That length counts down just while it has the speakers.
  claim if event is :end(name) { not @sounds.has(name) }
  claim every name, sound in @sounds {
    sound.remaining
      == if event is :start(started, request) and started == name {
        request.length
      } else {
        left_after(@table, old @sounds, (old @sounds)[name], @now - old @now)
      }
  }

  // **Every reason has to end.** One source silences another for as long as both are there.
  claim every name, sound in @sounds {
    every other_name, other in @sounds {
      starts(event, name)
        or starts(event, other_name)
        or not silences(@table, (old @sounds)[other_name], (old @sounds)[name])
        or silences(@table, other, sound)
    }
  }

  // **Never late.** A source that was silent is gone once its deadline has come.
  claim every name, sound in old @sounds {
    if is_silenced(@table, old @sounds, sound) and is_overdue(sound, @now) {
      starts(event, name) or not @sounds.has(name)
    }
  }

  // A source's kind and deadline are fixed by its start, and the deadline is within both limits.
  claim every name, sound in @sounds {
    starts(event, name)
      or (sound.kind == (old @sounds)[name].kind and sound.deadline == (old @sounds)[name].deadline)
  }

  claim if event is :start(name, _) { @sounds.has(name) or lists(result, name) }
  claim if event is :start(name, request) and @sounds.get(name) is some(sound) {
    sound.kind == request.kind
      and every limit in [request.within, @table.row(request.kind).expires] {
        if limit is some(span) { is_overdue(sound, @now + span) }
      }
  }

  // **Never early.** A source only has a deadline if one of its limits gives that very time.
  claim if event is :start(name, request) and @sounds.get(name) is some(sound) {
    sound.deadline is none or any limit in [request.within, @table.row(request.kind).expires] {
      limit is some(span) and sound.deadline == @now + span
    }
  }

  // **No source goes without a cause.** The result lists just those that have gone, and says why.
  claim every name, _ in old @sounds { @sounds.has(name) or lists(result, name) }
  claim every change in result {
    not @sounds.has(change.name) and is_right_ending(old self, event, self, change)
  }

  // A wait brings a source to its end just if one was due.
  claim if event is :wait_until(time) { result.is_empty() != (old self).has_timer_by(time) }

  // **Paused isn't waiting.** A source that has begun keeps its turn, and one that's waiting
  // doesn't get one while a source that silenced it is still there.
  claim every name, sound in @sounds {
    was = if starts(event, name) { Sound { ..sound, turn: none } } else { (old @sounds)[name] }
    sound.turn == was.turn
      or (was.turn is none and every other_name, other in old @sounds {
        if silences(@table, other, was) { starts(event, other_name) or not @sounds.has(other_name) }
      })
  }

  // **A timeout runs from when its source began,** and nothing but a new start resets it.
  claim every name, sound in @sounds {
    if sound.turn is not none {
      sound.began == if starts(event, name) { @now } else { (old @sounds)[name].began else @now }
    }
  }

  // **The newcomer wins.** A source that begins now is later than every one that began earlier,
  // so it's the one that plays, if the two pause each other.
  claim every name, sound in @sounds {
    if sound.turn is some(turn) and (starts(event, name) or (old @sounds)[name].turn is none) {
      every _, other in old @sounds {
        if other.turn is some(earlier) { earlier < turn }
      }
    }
  }

  // **No jumping the queue.** Sources stay in the order of their requests, and those of one kind
  // begin in that order.
  claim keeps_order(old @sounds, @sounds, newcomer_of(event))

  // **The user's setting.** It's whatever the latest volume event said.
  claim every kind: Kind {
    @setting(kind)
      == if event is :volume(changed, level) and changed == kind {
        level
      } else {
        (old self).setting(kind)
      }
  }

  claim @now == if event is :wait_until(time) { time } else { old @now }
  claim @table == old @table

  var over = List<Change>()
  match event {
    :start(name, request) => {
      remove(edit @sounds, name)
      @sounds[name] = Sound {
        kind: request.kind,
        remaining: request.length,
        deadline: deadline(@table, request, @now),
      }
    }
    :end(name) => {
      if @sounds.has(name) { over.push(Change { name, status: :ended }) }
      remove(edit @sounds, name)
    }
    :stop(name) => {
      if @sounds.has(name) { over.push(Change { name, status: :stopped }) }
      remove(edit @sounds, name)
    }
    :volume(kind, level) => @volumes[Int(kind)] = level
    :wait_until(time) => {
      over = pass_time(edit @sounds, @table, @now, time)
      @now = time
    }
  }

  proof still_take_turns(@table, old @sounds, @sounds, @next_turn)
  proof still_begin_in_order(old @sounds, @sounds, newcomer_of(event))

  // No source has begun yet, so none is newly silenced.
  spec unsettled = @sounds
  prove every _, sound in old @sounds {
    if is_silenced(@table, unsettled, sound) { is_silenced(@table, old @sounds, sound) }
  }

  prove have_outlasted(old self, event, unsettled, @now)

  // A wait that reaches no timer leaves nothing to settle.
  spec first = over
  spec is_quiet = event is :wait_until(time) and not (old self).has_timer_by(time)
  prove if is_quiet { first.first() is none }
  prove if is_quiet { is_settled(@table, unsettled, @now) } by {
    if is_quiet { stays_settled(old self, unsettled, @now) }
  }

  settle(edit @sounds, edit @next_turn, @table, @now, edit over)
  proof still_keeps_order(old @sounds, unsettled, @sounds, newcomer_of(event))
  prove every name, _ in @sounds { unsettled.has(name) }

  // The last lemma can only be given `self` once it's known to meet its type's claims.
  prove have_time_left(@sounds)
  prove are_in_time(@table, @sounds, @now)
  prove every _, sound in @sounds {
    every _, other in @sounds { not cuts(@table, other, sound) }
  }

  prove every change in first { is_right_ending(old self, event, self, change) }
  prove every change in over {
    first.has(change) or is_displaced(@table, unsettled, @sounds, @now, change)
  }

  prove every change in over {
    if is_displaced(@table, unsettled, @sounds, @now, change) {
      not @sounds.has(change.name) and is_right_ending(old self, event, self, change)
    }
  } by {
    displacement_is_right(old self, event, unsettled, self, change)
  }

  over
}

// Keeps the others in order, since that's the order of the queue.
fn remove(edit sounds: Sounds, name: Str) {
  claim keeps_order(old sounds, sounds, none)

  sounds.retain((other, _) => other != name)
}

// `apply`, in a form that a claim can call. To a proof, it's none if the call doesn't return.
pub fn Zone.after(self, event: Event) -> Zone? {
  proved require @can_take(event)

  var next = copy self
  _ = next.apply(event)
  next
}

// When a source will next end, expire or time out, if no event comes first.
pub fn Zone.next_timer(self) -> Duration? {
  claim if result is some(due) { @now <= due and @has_timer_by(due) }

  claim every time: Duration {
    if @has_timer_by(time) { result is some(due) and due <= time }
  }

  holders = priority.holders(@sounds)
  timers = @sounds.filter_map((_, sound) => {
    if priority.is_held(@table, holders, sound) { return sound.deadline }
    time_after(@now, try sound.remaining)
  })

  // This test is only for speed. It saves a pass over a pile-up, which could find nothing.
  if not @table.has_timeout() { return timers.min() }
  timeouts = @sounds.filter_map((_, sound) => timeout_at(@table, sound))
  (timers + timeouts).min()
}

// The status of each source, in the order of `sounds`.
pub fn Zone.statuses(self) -> List<Status> {
  claim result.size == @sounds.size
  claim every position, status in result { @is_right_status(@sounds.value_at(position), status) }

  holders = priority.holders(@sounds)
  @sounds.map((_, sound) => @status_among(holders, sound))
}

fn Zone.status_among(self, holders: [Holder], sound: Sound) -> Status {
  claim if are_newest(holders, @sounds) { @is_right_status(sound, result) }

  if priority.is_held(@table, holders, sound) {
    return if sound.turn is none { :waiting } else { :paused }
  }

  setting = @setting(sound.kind)
  share = priority.lowest_share(@table, holders, sound) else return :playing(setting)

  // This rounds up, so that lowering never silences a source.
  :lowered((setting * share).ceil_div(100))
}

// Every source that's pausing, queuing or lowering this one, in the order of their requests.
pub fn Zone.reasons(self, sound: Sound) -> List<Reason> {
  claim every reason in result {
    @sounds.get(reason.name) is some(other)
      and reason.kind == other.kind
      and reason.treatment == @table.treatment(other.kind, sound.kind)
  }

  claim every name, other in @sounds {
    (any reason in result { reason.name == name })
      == (silences(@table, other, sound) or lowers(@table, other, sound))
  }

  var found = List<Reason>()
  for name, other in @sounds {
    invariant every seen, each in @sounds {
      (any reason in found { reason.name == seen })
        == (not _rest.has(seen) and (silences(@table, each, sound) or lowers(@table, each, sound)))
    }

    turn = other.turn else continue
    treatment = priority.effect(@table, Holder { kind: other.kind, turn }, sound)
    if treatment is not :mix { found.push(Reason { name, kind: other.kind, treatment }) }
  }

  found
}
