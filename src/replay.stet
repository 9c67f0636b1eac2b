// Plays a scenario through the rules, and records each step so that it can be visited in any order.
//
// replay/guarantees says what's true of every replay. It and the parts after it are only for
// proofs, and nothing in them is run.
part replay/recorder, replay/car, replay/board, replay/failures, replay/place, replay/panels
part replay/guarantees, replay/history, replay/jobs, replay/lemmas

import ./event { Command, Event, Volume }
import ./priority { Sound, is_silenced, silences }
import ./repeats { Drops, Repeat }
import ./rules { Kind, Rules, Seats }
import ./scenario { Entry, Expectation }
import ./status { Change, Status }
import ./stuck { Stuck }
import ./timing
import ./zone { Zone, is_right_ending }

// The car is kept after every so many steps, and the steps between are played again when wanted.
const snapshot_interval = 128

pub data Step {
  at: Duration,
  cause: Cause,
  // The number of the last line that had been read, or 0.
  line: Size,
  outcomes: List<Outcome> = [],
  // The expectations between this step and the next.
  checks: List<Check> = [],
}

// The first step is always the beginning, when nothing is playing.
pub type Replay {
  pub readonly steps: List<Step> = [],
  pub readonly check_count: Size = 0,
  // The unmet expectations, and then the sources that are stuck after the last step, front first.
  pub readonly failures: List<Failure> = [],
  snapshots: List<Car> = [],
  // The car and the board after each step.
  pub readonly cars: ProofOnly<List<Car>> = proof_only([]),
  pub readonly boards: ProofOnly<List<Board>> = proof_only([]),
}
  claim is_history(@steps, @cars)
  claim are_snapshots(@snapshots, @cars)
  claim is_true_record(@steps, @cars, @boards)
  claim are_true_checks(@steps, @boards)
  claim are_due_repeats(@steps)
  claim are_true_stops(@steps, @boards)
  claim @check_count == checks_of(@steps).size
  claim unmet_in(@failures) == checks_of(@steps).filter(check => not check.passes())
  claim are_at_their_steps(@failures, @steps)

// Plays the entries, and then carries on until no source is due to end, expire, time out or repeat.
pub fn Replay.new(priorities: Rules, entries: [Entry]) -> Replay {
  proved require scenario.are_in_order(entries)

  // It does just what the entries ask for, in their order.
  claim result.jobs() == entries.flat_map(jobs_of)

  // It makes just the repeats that they ask for, at their own times, whatever the rules are.
  claim repeats.are_repeats_of(result.repeats(), entries)
  claim repeats.are_few_enough(result.repeats(), entries)

  // It begins in silence, with each table in its own seats, and ends with nothing due.
  claim result.steps.size > 0 and every seats: Seats {
    result.zone_at(0, seats).sounds.is_empty()
      and result.zone_at(0, seats).table == priorities.for_seats(seats)
      and not result.zone_at(result.steps.size - 1, seats).has_timer_by(timing.end_of_clock)
  }

  // It lists just the sources that are stuck after its last step.
  claim result.lists_stuck()

  // **Nothing endless passes.** Any direction or chime that's left has a length or hasn't begun.
  claim if result.passes() {
    every seats: Seats {
      every _, sound in result.zone_at(result.steps.size - 1, seats).sounds {
        sound.kind is :call | :music or sound.remaining is not none or sound.turn is none
      }
    }
  }

  car = Car { zones: [Zone(priorities.for_seats(:front)), Zone(priorities.for_seats(:rear))] }
  repeats.Plan { repeats: planned, drops } = repeats.plan(entries)
  var recorder = Recorder { car }, line: Size = 0, repeated: Size = 0
  spec silent = recorder.car
  recorder.record(0s, :beginning, line)
  spec begun = recorder.replay
  prove every seats: Seats {
    begun.zone_at(0, seats).sounds.is_empty()
      and begun.zone_at(0, seats).table == priorities.for_seats(seats)
  } by {
    quiet_wait(silent.zone(seats), 0s, begun.zone_at(0, seats))
    prove begun.zone_at(0, seats).sounds.keys().first() is none
  }

  for done, entry in entries {
    invariant recorder.replay.extends(begun, entries[..done].flat_map(jobs_of), planned[..repeated])
    invariant recorder.car.is_at_or_before(planned.get(repeated)?.at)
    invariant are_after(planned[repeated..], entries[..done])
    invariant recorder.car.is_at_or_before(entries.get(done)?.at)

    proof are_ready(planned, entries, repeated, done)
    repeated += recorder.run_until(planned[repeated..], entry.at, line)
    line = entry.line
    match entry.action {
      :event(event) => {
        proof drops_are_true(drops, entries, done, event)
        recorder.record(entry.at, :event(entry.seats, event, drops[done]), line)
      }
      :check(expectation) => recorder.check(entry, expectation)
    }
  }

  proof are_ready(planned, entries, repeated, entries.size)
  _ = recorder.run_until(planned[repeated..], none, line)
  var played = take recorder.replay
  played.add_stuck(recorder.car)
  played
}

// The next step's repeat, if that has the same time as the step at this index.
pub fn Replay.repeat_after(self, index: Size) -> Frozen<Repeat>? {
  next = try @steps.get(index + 1)
  if next.cause is :repeat(repeat) and next.at == @steps[index].at { repeat } else { none }
}
