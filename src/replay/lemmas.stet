// Steps of the proofs about a replay. You needn't read them to know what's proved.
part of replay

proof fn one_step(played: Replay, index: Int, seats: Seats) {
  require 0 < index < played.steps.size

  claim follows(
    played.zone_at(index - 1, seats),
    played.steps[index].at,
    played.steps[index].cause.event_in(seats),
    played.zone_at(index, seats),
  )
}

proof fn leads_one_way(before: Car, at: Duration, cause: Cause, one: Car, other: Car) {
  require leads_to(before, at, cause, one), leads_to(before, at, cause, other)

  claim identical(one, other)
}

proof fn stop_removes(
  before: Car,
  at: Duration,
  cause: Cause,
  after: Car,
  seats: Seats,
  name: Text,
) {
  require leads_to(before, at, cause, after), cause.event_in(seats) == :stop(name)

  claim not after.zone(seats).sounds.has(name)
  claim every outcome: Outcome {
    if outcome.seats == seats
        and outcome.change.name == name
        and is_true_ending(before, at, cause, after, outcome) {
      (before.zone(seats).sounds.has(name) or cause.drops_repeat(seats))
        and outcome.change.status is :stopped
    }
  }
}

proof fn is_there_on_board(board: Board, car: Car) {
  require board.matches(car)

  claim every seats: Seats {
    every name: Text {
      car.zone(seats).sounds.has(name)
        == (board.status(seats, name) is not none and not board.is_over(seats, name))
    }
  }
}

proof fn drops_are_true(drops: [Drops], entries: [Entry], index: Size, event: Command) {
  require repeats.are_drops_of(drops, entries, 0)
  require index < entries.size and entries[index].action == :event(event)

  claim has_true_drops(
    entries[..index].flat_map(jobs_of),
    entries[index].at,
    :event(entries[index].seats, event, drops[index]),
  )

  // The same argument serves each of the seats that the stop names.
  if event is :stop(name) {
    if entries[index].seats.has(:front) { has_repeat_to_drop(entries, index, index, :front, name) }
    if entries[index].seats.has(:rear) { has_repeat_to_drop(entries, index, index, :rear, name) }
  }
}

// This goes back from the entry at `index` to the latest one that names its source.
proof fn has_repeat_to_drop(entries: [Entry], index: Size, count: Size, seats: Seats, name: Text) {
  require count <= index < entries.size and repeats.drops(entries[index], seats, name)
  require every between in count..index { not repeats.drops(entries[between], seats, name) }

  claim has_repeat_after(entries[..count].flat_map(jobs_of), seats, name, entries[index].at)
    == any origin in 0..index { repeats.cuts_short(entries, index, origin, seats) }

  if count == 0 { return }
  latest = count - 1
  prove entries[..count] == entries[..latest] + [entries[latest]]
  if not repeats.drops(entries[latest], seats, name) {
    has_repeat_to_drop(entries, index, latest, seats, name)
  }
}

proof fn still_over(played: Replay, index: Int, seats: Seats, name: Text) {
  require played.has_no_start(index - 1, index, seats, name)
  require not played.zone_at(index - 1, seats).sounds.has(name)
  require not played.zone_at(index, seats).sounds.has(name)
  require played.boards[index - 1].is_over(seats, name)

  claim played.boards[index].status(seats, name)
    == if played.stops_repeats(index, seats, name) {
      :stopped
    } else {
      played.boards[index - 1].status(seats, name)
    }

  step = played.steps[index]
  if step.cause.event_in(seats) != :stop(name) {
    prove every each in step.outcomes {
      if each.seats == seats and each.change.name == name {
        not is_true_ending(played.cars[index - 1], step.at, step.cause, played.cars[index], each)
      }
    }

    prove not mentions(step.outcomes, seats, name)
  }
}

proof fn still_holds_back(
  before: Zone,
  at: Duration,
  command: Command?,
  after: Zone,
  holder: Text,
  name: Text,
) {
  require follows(before, at, command, after)
  require not starts(command, name), not starts(command, holder)
  require after.sounds.has(name), after.sounds.has(holder)

  claim before.sounds.has(name) and before.sounds.has(holder)
  claim if holds_back(before, holder, name) { holds_back(after, holder, name) }

  if before.after(:wait_until(at)) is some(waited) {
    prove waited.sounds.has(name) and waited.sounds.has(holder)
    prove if holds_back(before, holder, name) { holds_back(waited, holder, name) }
  }
}

// If this source had begun and is still there, it's timed from the same moment by the same rules.
spec fn is_timed_alike(before: Zone, after: Zone, name: Text) -> Bool {
  before.table == after.table
    and if after.sounds.get(name) is some(sound) {
      before.sounds.get(name) is some(was)
        and if was.turn is not none {
          sound.turn is not none and sound.kind == was.kind and sound.began == was.began
        }
    }
}

proof fn still_timed_alike(before: Zone, at: Duration, command: Command?, after: Zone, name: Text) {
  require follows(before, at, command, after), not starts(command, name)

  claim is_timed_alike(before, after, name)

  if before.after(:wait_until(at)) is some(waited) { prove is_timed_alike(before, waited, name) }
}

proof fn keeps_beginning(played: Replay, from: Int, to: Int, seats: Seats, name: Text) {
  require played.has_no_start(from, to, seats, name)

  claim is_timed_alike(played.zone_at(from, seats), played.zone_at(to, seats), name)

  if to > from {
    step = played.steps[to]
    still_timed_alike(
      played.zone_at(to - 1, seats),
      step.at,
      step.cause.event_in(seats),
      played.zone_at(to, seats),
      name,
    )
    keeps_beginning(played, from, to - 1, seats, name)
  }
}

// The zones differ only in their time, and in how far their sources have played.
spec fn has_only_played_on(before: Zone, after: Zone) -> Bool {
  opaque
  before.table == after.table
    and every kind: Kind { before.setting(kind) == after.setting(kind) }
    and zone.are_alike(before.sounds, after.sounds)
}

proof fn has_one_status(speakers: Zone, sound: Sound, one: Status, other: Status) {
  require speakers.is_right_status(sound, one), speakers.is_right_status(sound, other)

  claim one == other
}

proof fn true_news_agrees(
  outcomes: [Outcome],
  board: Board,
  before: Car,
  at: Duration,
  cause: Cause,
  after: Car,
) {
  require are_true_news(outcomes, board, before, at, cause, after)

  claim agree(outcomes)
}

proof fn still_matches(
  was: Board,
  outcomes: [Outcome],
  board: Board,
  before: Car,
  at: Duration,
  cause: Cause,
  after: Car,
) {
  require was.matches(before), is_posted(was, outcomes, board)
  require are_true_news(outcomes, was, before, at, cause, after)
  require every seats: Seats {
    every name, _ in before.zone(seats).sounds {
      after.zone(seats).sounds.has(name) or mentions(outcomes, seats, name)
    }
  }

  require every seats: Seats {
    every name, _ in after.zone(seats).sounds {
      mentions(outcomes, seats, name) or was.knows(after, seats, name)
    }
  }

  claim board.matches(after)
}

proof fn quiet_wait(before: Zone, at: Duration, after: Zone) {
  require follows(before, at, none, after), not before.has_timer_by(at)

  claim has_only_played_on(before, after)
}

proof fn same_status(before: Zone, after: Zone, name: Text, status: Status) {
  require has_only_played_on(before, after)
  require after.sounds.get(name) is some(sound) and after.is_right_status(sound, status)

  claim before.sounds.get(name) is some(was) and before.is_right_status(was, status)

  (table, was, sound) = (before.table, before.sounds[name], after.sounds[name])
  prove is_silenced(table, before.sounds, was) == is_silenced(table, after.sounds, sound)
  prove priority.is_lowered(table, before.sounds, was)
    == priority.is_lowered(table, after.sounds, sound)
  prove every other_name, other in before.sounds {
    after.sounds.get(other_name) is some(later)
      and later.kind == other.kind
      and later.turn == other.turn
  }

  prove every share: rules.Percent {
    if priority.is_deepest_share(table, after.sounds, sound, share) {
      priority.is_deepest_share(table, before.sounds, was, share)
    }
  }
}

spec fn are_after(coming: [Repeat], entries: [Entry]) -> Bool {
  every repeat in coming {
    every entry in entries { entry.at < repeat.at }
  }
}

// The repeats that are due by the next entry's time may follow the entries before it.
proof fn are_ready(planned: [Repeat], entries: [Entry], repeated: Size, done: Size) {
  require scenario.are_in_order(entries), repeats.are_repeats_of(planned, entries)
  require repeated <= planned.size, done <= entries.size
  require are_after(planned[repeated..], entries[..done])

  claim every one in 0..planned.size {
    every other in one..planned.size { planned[one].at <= planned[other].at }
  }

  claim every repeat in planned[repeated..] {
    if repeat.at <= (entries.get(done)?.at else repeat.at) {
      may_follow(repeat, entries[..done].flat_map(jobs_of))
    }
  } by {
    if repeat.at <= (entries.get(done)?.at else repeat.at) { is_ready(repeat, entries, done) }
  }
}

proof fn is_ready(repeat: Repeat, entries: [Entry], done: Size) {
  require scenario.are_in_order(entries), repeat.is_true_of(entries), done <= entries.size
  require every entry in entries[..done] { entry.at < repeat.at }
  require repeat.at <= (entries.get(done)?.at else repeat.at)

  claim may_follow(repeat, entries[..done].flat_map(jobs_of))

  prove every seats in repeat.seats {
    is_asked_for(entries[..done].flat_map(jobs_of), seats, repeat.name)
  } by {
    still_asked_for(entries[..done], repeat.origin, seats, repeat.name)
  }
}

proof fn still_asked_for(entries: [Entry], origin: Size, seats: Seats, name: Text) {
  require entries.get(origin) is some(entry)
    and entry.action is :event(:start(_, _))
    and repeats.drops(entry, seats, name)
  require every later in origin + 1..entries.size { not repeats.drops(entries[later], seats, name) }

  claim is_asked_for(entries.flat_map(jobs_of), seats, name)

  last = entries.size - 1
  prove entries == entries[..last] + [entries[last]]
  if origin < last { still_asked_for(entries[..last], origin, seats, name) }
}

proof fn stays_dropped(played: Replay, from: Int, to: Int, seats: Seats, name: Text) {
  require played.has_no_start_line(from, to, seats, name)
  require played.steps[from].cause.event_in(seats) is some(:stop(named) | :end(named))
    and named == name

  claim played.has_no_start(from, to, seats, name)
  claim not is_asked_for(jobs_in(played.steps[..to + 1]), seats, name)

  prove played.steps[..to + 1] == played.steps[..to] + [played.steps[to]]
  prove jobs_in(played.steps[..to + 1]) == jobs_in(played.steps[..to]) + played.steps[to].jobs()

  if to > from { stays_dropped(played, from, to - 1, seats, name) }
}

// The sources that have been seen are accounted for, and no other has changed since `earlier`.
spec fn has_read_back(gone: Gone, seen: [Set<Text>; 2], board: Board, earlier: Board) -> Bool {
  every seats: Seats {
    every name: Text {
      if seen[Int(seats)].has(name) {
        gone.accounts_for(board, seats, name)
      } else {
        board.status(seats, name) == earlier.status(seats, name)
      }
    }
  }
}
