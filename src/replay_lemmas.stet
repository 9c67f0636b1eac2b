// Steps of the proofs about a replay. You needn't read them to know what's proved.
part of replay

proof fn one_step(played: Replay, index: Int, seats: Seats) {
  require 0 < index < played.steps.size

  claim follows(
    played.zone_at(index - 1, seats),
    played.steps[index].at,
    played.steps[index].cause.event_in(seats),
    played.zone_at(index, seats),
  )
}

proof fn leads_one_way(before: Car, at: Duration, cause: Cause, one: Car, other: Car) {
  require leads_to(before, at, cause, one), leads_to(before, at, cause, other)

  claim identical(one, other)

  prove identical(one.zone(:front), other.zone(:front))
  prove identical(one.zone(:rear), other.zone(:rear))
}

proof fn still_holds_back(
  before: Zone,
  at: Duration,
  command: Command?,
  after: Zone,
  holder: Text,
  name: Text,
) {
  require follows(before, at, command, after)
  require not starts(command, name), not starts(command, holder)
  require after.sounds.has(name), after.sounds.has(holder)

  claim before.sounds.has(name) and before.sounds.has(holder)
  claim if holds_back(before, holder, name) { holds_back(after, holder, name) }

  if before.after(:wait_until(at)) is some(waited) {
    prove waited.sounds.has(name) and waited.sounds.has(holder)
    prove if holds_back(before, holder, name) { holds_back(waited, holder, name) }
  }
}

// If this source had begun and is still there, it's timed from the same moment by the same rules.
spec fn is_timed_alike(before: Zone, after: Zone, name: Text) -> Bool {
  before.table == after.table
    and if after.sounds.get(name) is some(sound) {
      before.sounds.get(name) is some(was)
        and if was.turn is not none {
          sound.turn is not none and sound.kind == was.kind and sound.began == was.began
        }
    }
}

proof fn still_timed_alike(before: Zone, at: Duration, command: Command?, after: Zone, name: Text) {
  require follows(before, at, command, after), not starts(command, name)

  claim is_timed_alike(before, after, name)

  if before.after(:wait_until(at)) is some(waited) { prove is_timed_alike(before, waited, name) }
}

proof fn keeps_beginning(played: Replay, from: Int, to: Int, seats: Seats, name: Text) {
  require played.has_no_start(from, to, seats, name)

  claim is_timed_alike(played.zone_at(from, seats), played.zone_at(to, seats), name)

  if to > from {
    step = played.steps[to]
    still_timed_alike(
      played.zone_at(to - 1, seats),
      step.at,
      step.cause.event_in(seats),
      played.zone_at(to, seats),
      name,
    )
    keeps_beginning(played, from, to - 1, seats, name)
  }
}

// They differ only in how far their sources have played.
spec fn sound_alike(one: Zone, other: Zone) -> Bool {
  opaque
  one.table == other.table
    and every kind: Kind { one.setting(kind) == other.setting(kind) }
    and every name, _ in one.sounds { other.sounds.has(name) }
    and every name, sound in other.sounds {
      one.sounds.get(name) is some(was) and sound == Sound { ..was, remaining: sound.remaining }
    }
}

proof fn has_one_status(speakers: Zone, sound: Sound, one: Status, other: Status) {
  require speakers.is_right_status(sound, one), speakers.is_right_status(sound, other)

  claim one == other
}

proof fn true_news_agrees(
  outcomes: [Outcome],
  board: Board,
  before: Car,
  at: Duration,
  cause: Cause,
  after: Car,
) {
  require are_true_news(outcomes, board, before, at, cause, after)

  claim agree(outcomes)
}

proof fn still_matches(
  was: Board,
  outcomes: [Outcome],
  board: Board,
  before: Car,
  at: Duration,
  cause: Cause,
  after: Car,
) {
  require was.matches(before), is_posted(was, outcomes, board)
  require are_true_news(outcomes, was, before, at, cause, after)
  require every seats: Seats {
    every name, _ in before.zone(seats).sounds {
      after.zone(seats).sounds.has(name) or mentions(outcomes, seats, name)
    }
  }

  require every seats: Seats {
    every name, _ in after.zone(seats).sounds {
      mentions(outcomes, seats, name) or was.knows(after, seats, name)
    }
  }

  claim board.matches(after)
}

proof fn quiet_wait(before: Zone, at: Duration, after: Zone) {
  require follows(before, at, none, after), not before.has_timer_by(at)

  claim sound_alike(before, after)
}

proof fn same_status(before: Zone, after: Zone, name: Text, status: Status) {
  require sound_alike(before, after)
  require after.sounds.get(name) is some(sound) and after.is_right_status(sound, status)

  claim before.sounds.get(name) is some(was) and before.is_right_status(was, status)

  (table, was, sound) = (before.table, before.sounds[name], after.sounds[name])
  prove is_silenced(table, before.sounds, was) == is_silenced(table, after.sounds, sound)
  prove priority.is_lowered(table, before.sounds, was)
    == priority.is_lowered(table, after.sounds, sound)
  prove every other_name, other in before.sounds {
    after.sounds.get(other_name) is some(later)
      and later.kind == other.kind
      and later.turn == other.turn
  }

  prove every share: rules.Percent {
    if priority.is_deepest_share(table, after.sounds, sound, share) {
      priority.is_deepest_share(table, before.sounds, was, share)
    }
  }
}
