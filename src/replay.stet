// Plays a scenario through the rules, and records each step so that it can be visited in any order.
part car, board, guarantees, replay_lemmas

import ./priority { Sound, is_silenced, silences }
import ./rules { Kind, Rules, Seats }
import ./scenario { Command, Entry, Expectation }
import ./timing
import ./zone { Change, Event, Status, Volume, Zone, is_right_ending }

// The car is kept after every so many steps, and the steps between are played again when wanted.
const snapshot_interval = 128

// An expectation, and the status that the source really had.
pub data Check { line: Size, seats: Seats, expectation: Expectation, found: Status }

pub fn Check.passes(self) -> Bool { @expectation.wanted.is_met_by(@found) }

pub data Step {
  at: Duration,
  cause: Cause,
  // The number of the last line that had been read, or 0.
  line: Size,
  outcomes: List<Outcome> = [],
  // The expectations between this step and the next.
  checks: List<Check> = [],
}

// A time and a line. No two steps have the same, and they only go up.
pub fn Step.place(self) -> (Duration, Size) { (@at, @line) }

pub fn Step.has_failure(self) -> Bool { @checks.any(check => not check.passes()) }

// The first step is always the beginning, when nothing is playing.
pub type Replay {
  pub readonly steps: List<Step> = [],
  pub readonly check_count: Size = 0,
  pub readonly failures: List<Check> = [],
  snapshots: List<Car> = [],
  // The car after each step.
  pub readonly cars: ProofOnly<List<Car>> = proof_only([]),
}
  claim is_history(@steps, @cars)
  claim are_snapshots(@snapshots, @cars)

// Each car is what its step makes of the one before.
spec fn is_history(steps: [Step], cars: [Car]) -> Bool {
  cars.size == steps.size and every index in 1..steps.size {
    leads_to(cars[index - 1], steps[index].at, steps[index].cause, cars[index])
  }
}

spec fn are_snapshots(snapshots: [Car], cars: [Car]) -> Bool {
  snapshots.size == cars.size.ceil_div(snapshot_interval)
    and every index, car in snapshots { identical(car, cars[index * snapshot_interval]) }
}

type Recorder { car: Car, replay: Replay = Replay {}, board: Board = Board {} }
  claim @board.matches(@car)
  claim if @replay.cars.last() is some(latest) { identical(@car, latest) }

fn Recorder.record(edit self, take step: Step) {
  proved require @car.can_play(step.at, step.cause)

  claim every each in @car.zones { each.now == (old step).at }

  step.outcomes = @board.follow(edit @car, step.at, step.cause)
  if @replay.steps.size % snapshot_interval == 0 { @replay.snapshots.push(@car) }
  @replay.steps.push(step)
  @replay.cars = proof_only(@replay.cars + [@car])
}

spec fn Car.is_at_or_before(self, time: Duration?) -> Bool {
  @zones[0].now == @zones[1].now and @zones[0].now <= (time else timing.end_of_clock)
}

// Records a step for each timer that's due, up to and including `until`.
fn Recorder.run_timers(edit self, until: Duration?, line: Size) {
  proved require @car.is_at_or_before(until)

  claim @car.is_at_or_before(until)
  claim every each in @car.zones { not each.has_timer_by(until else timing.end_of_clock) }

  loop {
    invariant @car.is_at_or_before(until)

    at = @car.zones.filter_map(each => each.next_timer()).min() else return
    if until is some(limit) and at > limit { return }
    @record(Step { at, cause: :timer, line })
  }
}

fn Recorder.check(edit self, entry: Entry, expectation: Expectation) {
  for seats in entry.seats {
    found = @board.status(seats, expectation.name)
      else panic("a scenario only expects things of sources that it has started")
    check = Check { line: entry.line, seats, expectation, found }
    @replay.check_count += 1
    if not check.passes() { @replay.failures.push(check) }
    @replay.steps[@replay.steps.size - 1].checks.push(check)
  }
}

// Plays the entries, and then carries on until no source is due to end or expire.
pub fn Replay.new(priorities: Rules, entries: [Entry]) -> Replay {
  proved require scenario.are_in_order(entries)

  car = Car { zones: [Zone(priorities.for_seats(:front)), Zone(priorities.for_seats(:rear))] }
  var recorder = Recorder { car }, line: Size = 0
  recorder.record(Step { at: 0s, cause: :beginning, line })
  for done, entry in entries {
    invariant recorder.car.is_at_or_before(entries.get(done)?.at)

    recorder.run_timers(entry.at, line)
    line = entry.line
    match entry.action {
      :event(event) =>
        recorder.record(Step { at: entry.at, cause: :event(entry.seats, event), line })
      :check(expectation) => recorder.check(entry, expectation)
    }
  }

  recorder.run_timers(none, line)
  recorder.replay
}

// The index of the last step that's at or before this place.
pub fn Replay.index_at(self, place: (Duration, Size)) -> Size {
  @steps.partition_point(step => step.place() <= place) - 1
}

// The car just after the step at this index.
pub fn Replay.car_after(self, index: Size) -> Car {
  require index < @steps.size

  claim identical(result, @cars[index])

  var car = @snapshots[index / snapshot_interval]
  for next in index - index % snapshot_interval + 1..index + 1 {
    invariant identical(car, @cars[next - 1])

    _ = car.play(@steps[next].at, @steps[next].cause)
  }

  car
}

// How and when a source came to be over.
pub data Departure { name: Text, status: Status, at: Duration }

// The sources that are over in these seats after the step at this index, the latest first.
pub fn Replay.gone_after(self, index: Size, seats: Seats) -> List<Departure> {
  require index < @steps.size

  var gone = List<Departure>(), seen = Set<Text>()
  for step in reverse @steps[..index + 1] {
    for outcome in reverse step.outcomes {
      if outcome.seats != seats or seen.has(outcome.name) { continue }
      seen.add(outcome.name)
      if outcome.status.is_over() {
        gone.push(Departure { name: outcome.name, status: outcome.status, at: step.at })
      }
    }
  }

  gone
}
