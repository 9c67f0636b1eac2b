// What's true of every Replay, step by step. Nothing here is run.
part of replay

// Each car is what its step makes of the one before.
spec fn is_history(steps: [Step], cars: [Car]) -> Bool {
  cars.size == steps.size and every index in 1..steps.size {
    leads_to(cars[index - 1], steps[index].at, steps[index].cause, cars[index])
  }
}

// Each step's outcomes are true, and adding them up gives a board that matches the car.
spec fn is_true_record(steps: [Step], cars: [Car], boards: [Board]) -> Bool {
  steps.size == cars.size and steps.size == boards.size and every index, step in steps {
    boards[index].matches(cars[index])
      and is_posted(board_before(boards, index), step.outcomes, boards[index])
      and if index > 0 {
        are_true_news(
          step.outcomes,
          boards[index - 1],
          cars[index - 1],
          step.at,
          step.cause,
          cars[index],
        )
      }
  }
}

spec fn board_before(boards: [Board], index: Int) -> Board { boards.get(index - 1) else Board {} }

// Each expectation is judged by the board of the step that it's shown with.
spec fn are_true_checks(steps: [Step], boards: [Board]) -> Bool {
  steps.size == boards.size and every index, step in steps {
    every check in step.checks {
      boards[index].status(check.seats, check.expectation.name) == check.found
    }
  }
}

spec fn checks_of(steps: [Step]) -> [Check] { steps.flat_map(step => step.checks) }

spec fn unmet_in(failures: [Failure]) -> [Check] {
  failures.filter_map(failure => if failure.fault is :unmet(check) { check } else { none })
}

spec fn are_all_unmet(failures: [Failure]) -> Bool {
  every failure in failures { failure.fault is :unmet(_) }
}

// The failures are in the order of their steps. The expectations come first, and each is at the
// step that judged it.
spec fn are_at_their_steps(failures: [Failure], steps: [Step]) -> Bool {
  every index, failure in failures {
    failure.step < steps.size
      and every earlier in 0..index { failures[earlier].step <= failure.step }
      and if failure.fault is :unmet(check) {
        are_all_unmet(failures[..index]) and steps[failure.step].checks.has(check)
      }
  }
}

// Just the sources that are stuck after the last step are listed, as failures of that step.
pub spec fn Replay.lists_stuck(self) -> Bool {
  opaque
  last = @cars.last() else return false
  every failure in @failures {
    if failure.fault is :stuck(source) {
      failure.step == @steps.size - 1 and source.is_true_of(last.zone(source.seats))
    }
  }
    and every seats: Seats {
      every name: Text {
        if stuck.is_stuck(last.zone(seats), name) {
          any failure in @failures {
            failure.fault is :stuck(source) and source.seats == seats and source.name == name
          }
        }
      }
    }
}

spec fn are_snapshots(snapshots: [Car], cars: [Car]) -> Bool {
  snapshots.size == cars.size.ceil_div(snapshot_interval)
    and every index, car in snapshots { identical(car, cars[index * snapshot_interval]) }
}

spec fn are_due_repeats(steps: [Step]) -> Bool {
  every index, step in steps {
    if step.cause is :repeat(repeat) { may_follow(repeat.value, jobs_in(steps[..index])) }
  }
}

spec fn are_true_stops(steps: [Step], boards: [Board]) -> Bool {
  steps.size == boards.size and every index, step in steps {
    before = board_before(boards, index)
    is_true_stop(jobs_in(steps[..index]), before, step.at, step.cause, boards[index])
  }
}

// **A stop shows** in just those seats where its source is still there, or has a repeat to come.
spec fn is_true_stop(jobs: [Job], before: Board, at: Duration, cause: Cause, after: Board) -> Bool {
  opaque
  every seats: Seats {
    if cause.event_in(seats) is some(:stop(name)) {
      was = before.status(seats, name)
      is_there = was is not none and not before.is_over(seats, name)
      after.status(seats, name)
        == if is_there or has_repeat_after(jobs, seats, name, at) { :stopped } else { was }
    }
  }
}
