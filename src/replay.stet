// Plays a scenario through the rules, and records each step so that it can be visited in any order.
part car, board, failures, history, jobs, guarantees, replay_lemmas

import ./event { Command, Event, Volume }
import ./priority { Sound, is_silenced, silences }
import ./repeats { Drops, Repeat }
import ./rules { Kind, Rules, Seats }
import ./scenario { Entry, Expectation }
import ./status { Change, Status }
import ./stuck { Stuck }
import ./timing
import ./zone { Zone, is_right_ending }

// The car is kept after every so many steps, and the steps between are played again when wanted.
const snapshot_interval = 128

pub data Step {
  at: Duration,
  cause: Cause,
  // The number of the last line that had been read, or 0.
  line: Size,
  outcomes: List<Outcome> = [],
  // The expectations between this step and the next.
  checks: List<Check> = [],
}

// A time, a line, and an order among the repeats there. No two steps have the same, and they only
// go up.
pub type Place = (Duration, Size, Int)

pub fn Step.place(self) -> Place {
  (@at, @line, if @cause is :repeat(repeat) { repeat.origin + 1 } else { 0 })
}

// The same thing happens at the same time: an event, or the ending or repeat of some source.
fn Step.is_like(self, other: Step) -> Bool {
  if @at != other.at { return false }
  match @cause {
    :beginning => other.cause is :beginning
    :timer => other.cause is :timer and Set.of(@endings()).has_any(Set.of(other.endings()))
    // What a line drops depends on the other lines, so that's left out.
    :event(seats, event, _) => {
      other.cause is :event(their_seats, theirs, _) and seats == their_seats and event == theirs
    }
    :repeat(mine) => {
      other.cause is :repeat(theirs)
        and mine.name == theirs.name
        and mine.seats.any(seats => theirs.seats.has(seats))
    }
  }
}

fn Step.endings(self) -> List<(Seats, Text, Status)> {
  over = @outcomes.filter(outcome => outcome.change.status.is_over())
  over.map(outcome => (outcome.seats, outcome.change.name, outcome.change.status))
}

// The first step is always the beginning, when nothing is playing.
pub type Replay {
  pub readonly steps: List<Step> = [],
  pub readonly check_count: Size = 0,
  // The unmet expectations, and then the sources that are stuck after the last step, front first.
  pub readonly failures: List<Failure> = [],
  snapshots: List<Car> = [],
  // The car and the board after each step.
  pub readonly cars: ProofOnly<List<Car>> = proof_only([]),
  pub readonly boards: ProofOnly<List<Board>> = proof_only([]),
}
  claim is_history(@steps, @cars)
  claim are_snapshots(@snapshots, @cars)
  claim is_true_record(@steps, @cars, @boards)
  claim are_true_checks(@steps, @boards)
  claim are_due_repeats(@steps)
  claim are_true_stops(@steps, @boards)
  claim @check_count == checks_of(@steps).size
  claim unmet_in(@failures) == checks_of(@steps).filter(check => not check.passes())
  claim are_at_their_steps(@failures, @steps)

type Recorder { car: Car, replay: Replay = Replay {}, board: Board = Board {} }
  claim @board.matches(@car)
  claim are_all_unmet(@replay.failures)
  claim identical(@board, board_before(@replay.boards, @replay.steps.size))
  claim if @replay.cars.last() is some(latest) { identical(@car, latest) }

fn Recorder.record(edit self, at: Duration, take cause: Cause, line: Size) {
  proved require @car.can_play(at, cause)
  proved require if cause is :repeat(repeat) { may_follow(repeat.value, @replay.jobs()) }
  proved require has_true_drops(@replay.jobs(), at, cause)

  claim every each in @car.zones { each.now == at }
  claim @replay.extends(old @replay, event_jobs(line, at, old cause), repeats_in(old cause))
  claim identical(@replay.cars, old @replay.cars + [@car])
  claim leads_to(old @car, at, old cause, @car)

  outcomes = @board.follow(edit @car, at, cause)
  proof is_there_on_board(old @board, old @car)
  prove is_true_stop(@replay.jobs(), old @board, at, cause, @board)

  if @replay.steps.size % snapshot_interval == 0 { @replay.snapshots.push(@car) }
  @replay.steps.push(Step { at, cause, line, outcomes })
  @replay.cars = proof_only(@replay.cars + [@car])
  @replay.boards = proof_only(@replay.boards + [@board])
}

spec fn Car.is_at_or_before(self, time: Duration?) -> Bool {
  @zones[0].now == @zones[1].now and @zones[0].now <= (time else timing.end_of_clock)
}

// Records a step for each timer that's due, up to and including `until`.
fn Recorder.run_timers(edit self, until: Duration?, line: Size) {
  proved require @car.is_at_or_before(until)

  claim @car.is_at_or_before(until)
  claim every each in @car.zones { not each.has_timer_by(until else timing.end_of_clock) }
  claim @replay.extends(old @replay, [], [])

  loop {
    invariant @replay.extends(old @replay, [], [])
    invariant @car.is_at_or_before(until)

    at = @car.zones.filter_map(each => each.next_timer()).min() else return
    if until is some(limit) and at > limit { return }
    @record(at, :timer, line)
  }
}

// Records each repeat and timer that's due, up to and including `until`, and returns how many
// repeats that was. At one time, the timer comes first.
fn Recorder.run_until(edit self, coming: [Repeat], until: Duration?, line: Size) -> Size {
  proved require @car.is_at_or_before(until) and @car.is_at_or_before(coming.first()?.at)
  proved require every index in 1..coming.size { coming[index - 1].at <= coming[index].at }
  proved require every repeat in coming {
    if repeat.at <= (until else repeat.at) { may_follow(repeat, @replay.jobs()) }
  }

  claim @car.is_at_or_before(until)
  claim every each in @car.zones { not each.has_timer_by(until else timing.end_of_clock) }
  claim result <= coming.size and @replay.extends(old @replay, [], coming[..result])
  claim if coming.get(result) is some(next) { until is some(limit) and limit < next.at }

  var count = 0
  while coming.get(count) is some(repeat) and repeat.at <= (until else repeat.at) {
    invariant 0 <= count <= coming.size and @replay.extends(old @replay, [], coming[..count])

    @run_timers(repeat.at, line)
    @record(repeat.at, :repeat(Frozen.of(repeat)), line)
    count += 1
  }

  @run_timers(until, line)
  count
}

fn Recorder.check(edit self, entry: Entry, expectation: Expectation) {
  // The car is as it will be at the expectation's time.
  proved require @replay.steps.size > 0
    and every each in @car.zones { each.now <= entry.at and not each.has_timer_by(entry.at) }

  claim @replay.extends(old @replay, check_jobs(entry.line, entry.at, entry.seats, expectation), [])
  claim identical(@car, old @car)

  for seats in entry.seats {
    found = @board.status(seats, expectation.name)
      else panic("a scenario only expects things of sources that it has started")
    @replay.add_check(Check { line: entry.line, at: entry.at, seats, expectation, found })
  }
}

fn Replay.add_check(edit self, take check: Check) {
  proved require @boards.last() is some(board)
    and board.status(check.seats, check.expectation.name) == check.found
  proved require are_all_unmet(@failures)

  claim @extends(old self, [(old check).job()], [])
  claim identical(@cars, old @cars) and identical(@boards, old @boards)
  claim are_all_unmet(@failures)

  @check_count += 1
  last = @steps.size - 1
  if not check.passes() { @failures.push(Failure { step: last, fault: :unmet(check) }) }
  @steps[last].checks.push(check)
  prove old @steps == @steps[..last] + [(old @steps)[last]]
  prove checks_of(@steps) == checks_of(old @steps) + [old check]
  prove @steps[last].jobs() == (old @steps)[last].jobs() + [(old check).job()]
}

// Plays the entries, and then carries on until no source is due to end, expire, time out or repeat.
pub fn Replay.new(priorities: Rules, entries: [Entry]) -> Replay {
  proved require scenario.are_in_order(entries)

  // It does just what the entries ask for, in their order.
  claim result.jobs() == entries.flat_map(jobs_of)

  // It makes just the repeats that they ask for, at their own times, whatever the rules are.
  claim repeats.are_repeats_of(result.repeats(), entries)
  claim repeats.are_few_enough(result.repeats(), entries)

  // It begins in silence, with each table in its own seats, and ends with nothing due.
  claim result.steps.size > 0 and every seats: Seats {
    result.zone_at(0, seats).sounds.is_empty()
      and result.zone_at(0, seats).table == priorities.for_seats(seats)
      and not result.zone_at(result.steps.size - 1, seats).has_timer_by(timing.end_of_clock)
  }

  // It lists just the sources that are stuck after its last step.
  claim result.lists_stuck()

  // **Nothing endless passes.** Any direction or chime that's left has a length or hasn't begun.
  claim if result.passes() {
    every seats: Seats {
      every _, sound in result.zone_at(result.steps.size - 1, seats).sounds {
        sound.kind is :call | :music or sound.remaining is not none or sound.turn is none
      }
    }
  }

  car = Car { zones: [Zone(priorities.for_seats(:front)), Zone(priorities.for_seats(:rear))] }
  repeats.Plan { repeats: planned, drops } = repeats.plan(entries)
  var recorder = Recorder { car }, line: Size = 0, repeated: Size = 0
  spec silent = recorder.car
  recorder.record(0s, :beginning, line)
  spec begun = recorder.replay
  prove every seats: Seats {
    begun.zone_at(0, seats).sounds.is_empty()
      and begun.zone_at(0, seats).table == priorities.for_seats(seats)
  } by {
    quiet_wait(silent.zone(seats), 0s, begun.zone_at(0, seats))
    prove begun.zone_at(0, seats).sounds.keys().first() is none
  }

  for done, entry in entries {
    invariant recorder.replay.extends(begun, entries[..done].flat_map(jobs_of), planned[..repeated])
    invariant recorder.car.is_at_or_before(planned.get(repeated)?.at)
    invariant are_after(planned[repeated..], entries[..done])
    invariant recorder.car.is_at_or_before(entries.get(done)?.at)

    proof are_ready(planned, entries, repeated, done)
    repeated += recorder.run_until(planned[repeated..], entry.at, line)
    line = entry.line
    match entry.action {
      :event(event) => {
        proof drops_are_true(drops, entries, done, event)
        recorder.record(entry.at, :event(entry.seats, event, drops[done]), line)
      }
      :check(expectation) => recorder.check(entry, expectation)
    }
  }

  proof are_ready(planned, entries, repeated, entries.size)
  _ = recorder.run_until(planned[repeated..], none, line)
  var played = take recorder.replay
  played.add_stuck(recorder.car)
  played
}

// The next step's repeat, if that has the same time as the step at this index.
pub fn Replay.repeat_after(self, index: Size) -> Frozen<Repeat>? {
  next = try @steps.get(index + 1)
  if next.cause is :repeat(repeat) and next.at == @steps[index].at { repeat } else { none }
}

// The index of the last step that's at or before this place.
pub fn Replay.index_at(self, place: Place) -> Size {
  @steps.partition_point(step => step.place() <= place) - 1
}

// The index here of a step of `earlier`, whose lines may have moved since. Of steps that are alike,
// it's the same one by count. If that no longer happens, it's the last step at or before its time.
pub fn Replay.find_again(self, earlier: Replay, earlier_index: Size) -> Size {
  wanted = earlier.steps[earlier_index]
  var to_skip = earlier.steps[..earlier_index].count(step => step.is_like(wanted))
  for index, step in @steps {
    if not step.is_like(wanted) { continue }
    if to_skip == 0 { return index }
    to_skip -= 1
  }

  @steps.partition_point(step => step.at <= wanted.at) - 1
}

// The car just after the step at this index.
pub fn Replay.car_after(self, index: Size) -> Car {
  require index < @steps.size

  claim identical(result, @cars[index])

  var car = @snapshots[index / snapshot_interval]
  for next in index - index % snapshot_interval + 1..index + 1 {
    invariant identical(car, @cars[next - 1])

    spec before = car
    _ = car.play(@steps[next].at, @steps[next].cause)
    proof leads_one_way(before, @steps[next].at, @steps[next].cause, car, @cars[next])
  }

  car
}

// How and when a source came to be over.
pub data Departure { at: Duration, change: Change }

pub spec fn Departure.is_on(self, board: Board, seats: Seats) -> Bool {
  board.is_over(seats, @change.name) and board.status(seats, @change.name) == @change.status
}

// The sources that are over in these seats after the step at this index, the latest first.
pub fn Replay.gone_after(self, index: Size, seats: Seats) -> List<Departure> {
  require index < @steps.size

  claim every departure in result { departure.is_on(@boards[index], seats) }
  claim every name: Text {
    if @boards[index].is_over(seats, name) {
      any departure in result { departure.change.name == name }
    }
  }

  spec board = @boards[index]
  var gone = List<Departure>(), seen = Set<Text>()
  for earlier, step in reverse @steps[..index + 1] {
    invariant every departure in gone { departure.is_on(board, seats) }
    invariant every name in seen {
      if board.is_over(seats, name) {
        any departure in gone { departure.change.name == name }
      }
    }

    invariant every name: Text {
      seen.has(name)
        or board.status(seats, name) == board_before(@boards, earlier).status(seats, name)
    }

    for left, outcome in reverse step.outcomes {
      invariant every departure in gone { departure.is_on(board, seats) }
      invariant every name in seen {
        if board.is_over(seats, name) {
          any departure in gone { departure.change.name == name }
        }
      }

      invariant every name: Text {
        seen.has(name) or board.status(seats, name) == @boards[earlier].status(seats, name)
      }

      invariant every done in step.outcomes[left..] {
        done.seats != seats or seen.has(done.change.name)
      }

      if outcome.seats != seats or seen.has(outcome.change.name) { continue }
      seen.add(outcome.change.name)
      if outcome.change.status.is_over() {
        gone.push(Departure { at: step.at, change: outcome.change })
      }
    }
  }

  gone
}
