// The spec's rules, for every stretch of every replay. Nothing here is run. In each, `require`
// gives the situation, `claim` gives what's true in it, and the rest is the proof.
part of replay

// The front or the rear, after the step at this index.
pub spec fn Replay.zone_at(self, index: Int, seats: Seats) -> Zone {
  require 0 <= index < @steps.size

  @cars[index].zone(seats)
}

pub spec fn starts(command: Command?, name: Text) -> Bool {
  command is some(:start(started, _)) and started == name
}

// No step after `from`, up to and including `to`, starts or repeats this source in these seats.
pub spec fn Replay.has_no_start(self, from: Int, to: Int, seats: Seats, name: Text) -> Bool {
  0 <= from <= to < @steps.size
    and every index in from + 1..=to { not starts(@steps[index].cause.event_in(seats), name) }
}

// No line starts it in those steps. This says nothing of repeats.
pub spec fn Replay.has_no_start_line(self, from: Int, to: Int, seats: Seats, name: Text) -> Bool {
  0 <= from <= to < @steps.size and every index in from + 1..=to {
    @steps[index].cause is :repeat(_) or not starts(@steps[index].cause.event_in(seats), name)
  }
}

// **Stopped means stopped.** Only a new line brings it back, and never a repeat. The same goes for
// a source that has been ended.
pub proof fn stays_stopped(played: Replay, from: Int, to: Int, seats: Seats, name: Text) {
  require played.has_no_start_line(from, to, seats, name), from > 0
  require played.steps[from].cause.event_in(seats) is some(:stop(named) | :end(named))
    and named == name

  claim not played.zone_at(to, seats).sounds.has(name)

  one_step(played, from, seats)
  stays_dropped(played, from, to, seats, name)
  stays_gone(played, from, to, seats, name)
}

// This step is a stop that drops at least one of this source's repeats in these seats.
pub spec fn Replay.stops_repeats(self, index: Int, seats: Seats, name: Text) -> Bool {
  step = @steps.get(index) else return false
  step.cause.event_in(seats) == :stop(name)
    and has_repeat_after(jobs_in(@steps[..index]), seats, name, step.at)
}

// **A stopped chime says so,** and is silent, until a line starts it again.
pub proof fn shows_stopped(played: Replay, from: Int, to: Int, seats: Seats, name: Text) {
  require played.has_no_start_line(from, to, seats, name)
  require played.stops_repeats(from, seats, name)

  claim not played.zone_at(to, seats).sounds.has(name)
  claim played.boards[to].status(seats, name) == :stopped

  stays_dropped(played, from, to, seats, name)
  stays_over(played, from, to, seats, name)
}

// **Never late.** Once a source has expired, ended, or been stopped or cut, it's absent. It keeps
// that status, unless the user stops its repeats.
pub proof fn stays_over(played: Replay, from: Int, to: Int, seats: Seats, name: Text) {
  require played.has_no_start(from, to, seats, name), played.boards[from].is_over(seats, name)

  claim not played.zone_at(to, seats).sounds.has(name)
  claim played.boards[to].status(seats, name)
    == if any index in from + 1..=to { played.stops_repeats(index, seats, name) } {
      :stopped
    } else {
      played.boards[from].status(seats, name)
    }

  prove played.boards[from].matches(played.cars[from])

  stays_gone(played, from, to, seats, name)
  if to > from {
    stays_over(played, from, to - 1, seats, name)
    still_over(played, to, seats, name)
  }
}

// However a source went, only a new start brings it back.
pub proof fn stays_gone(played: Replay, from: Int, to: Int, seats: Seats, name: Text) {
  require played.has_no_start(from, to, seats, name)
  require not played.zone_at(from, seats).sounds.has(name)

  claim not played.zone_at(to, seats).sounds.has(name)

  if to > from {
    one_step(played, to, seats)
    stays_gone(played, from, to - 1, seats, name)
  }
}

// **Gone by its timeout.** A source that has begun by one step is absent from each that's at least
// its timeout later, so it can't be heard or hold another. Being paused or lowered buys it no time.
pub proof fn times_out(played: Replay, from: Int, to: Int, seats: Seats, name: Text) {
  require played.has_no_start(from, to, seats, name), from > 0
  require played.zone_at(from, seats).sounds.get(name) is some(sound)
    and sound.turn is not none
    and played.zone_at(from, seats).table.row(sound.kind).timeout is some(span)
    and span <= played.steps[to].at - played.steps[from].at

  claim not played.zone_at(to, seats).sounds.has(name)

  one_step(played, from, seats)
  one_step(played, to, seats)
  keeps_beginning(played, from, to, seats, name)
}

// **Every reason has to end.** One source silences another for as long as both are there.
pub proof fn stays_silenced(
  played: Replay,
  from: Int,
  to: Int,
  seats: Seats,
  name: Text,
  holder: Text,
) {
  require played.has_no_start(from, to, seats, name), played.has_no_start(from, to, seats, holder)
  require holds_back(played.zone_at(from, seats), holder, name)
  require played.zone_at(to, seats).sounds.has(name), played.zone_at(to, seats).sounds.has(holder)

  claim holds_back(played.zone_at(to, seats), holder, name)

  if to > from {
    step = played.steps[to]
    still_holds_back(
      played.zone_at(to - 1, seats),
      step.at,
      step.cause.event_in(seats),
      played.zone_at(to, seats),
      holder,
      name,
    )
    stays_silenced(played, from, to - 1, seats, name, holder)
  }
}

pub spec fn holds_back(speakers: Zone, holder: Text, name: Text) -> Bool {
  speakers.sounds.get(holder) is some(other)
    and speakers.sounds.get(name) is some(sound)
    and silences(speakers.table, other, sound)
}

// **The latest setting.** A volume stays as the user set it, until it's set again in those seats.
pub proof fn keeps_setting(
  played: Replay,
  from: Int,
  to: Int,
  seats: Seats,
  kind: Kind,
  level: Volume,
) {
  require 0 < from <= to < played.steps.size
  require played.steps[from].cause.event_in(seats) == :volume(kind, level)
  require every index in from + 1..=to {
    not (played.steps[index].cause.event_in(seats) is some(:volume(changed, _)) and changed == kind)
  }

  claim played.zone_at(to, seats).setting(kind) == level

  one_step(played, to, seats)
  if to > from { keeps_setting(played, from, to - 1, seats, kind, level) }
}

// **Just those seats.** An event changes no status in seats that it doesn't name.
pub proof fn leaves_other_seats(played: Replay, index: Int, outcome: Outcome) {
  require 0 < index < played.steps.size, played.steps[index].outcomes.has(outcome)

  claim if played.steps[index].cause is :event(reached, _, _) { reached.has(outcome.seats) }

  step = played.steps[index]
  if step.cause is :event(reached, _, _) and not reached.has(outcome.seats) {
    (before, after) =
      (played.zone_at(index - 1, outcome.seats), played.zone_at(index, outcome.seats))
    one_step(played, index, outcome.seats)
    quiet_wait(before, step.at, after)
    prove not is_true_ending(
      played.cars[index - 1],
      step.at,
      step.cause,
      played.cars[index],
      outcome,
    )
    prove played.cars[index].shows(outcome)
    same_status(before, after, outcome.change.name, outcome.change.status)
    prove played.boards[index - 1].knows(played.cars[index - 1], outcome.seats, outcome.change.name)
    if played.boards[index - 1].status(outcome.seats, outcome.change.name) is some(known) {
      has_one_status(before, before.sounds[outcome.change.name], known, outcome.change.status)
    }
  }
}

// **One view.** If a step lists a status, or judges an expectation by it, the panel is given it
// too.
pub proof fn panels_agree(played: Replay, index: Size, seats: Seats, name: Text, status: Status) {
  require index < played.steps.size
  require (any outcome in played.steps[index].outcomes {
    outcome.seats == seats and outcome.change.name == name and outcome.change.status == status
  })
    or any check in played.steps[index].checks {
      check.seats == seats and check.expectation.name == name and check.found == status
    }

  claim if played.car_after(index) returns car
      and played.gone_after(index) returns gone
      and car.zone(seats).statuses() returns statuses {
    if car.zone(seats).sounds.position(name) is some(position) {
      statuses[position] == status
    } else {
      any departure in gone.for_seats(seats) {
        departure.change.name == name and departure.change.status == status
      }
    }
  }

  prove played.boards[index].status(seats, name) == status

  speakers = played.zone_at(index, seats)
  if speakers.sounds.get(name) is some(sound) {
    prove speakers.is_right_status(sound, status)
    prove every other: Status {
      if speakers.is_right_status(sound, other) { other == status }
    }
  }
}
