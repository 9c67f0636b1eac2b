// What's true of every Replay, step by step. Nothing here is run.
part of replay

// Each car is what its step makes of the one before.
spec fn is_history(steps: [Step], cars: [Car]) -> Bool {
  cars.size == steps.size and every index in 1..steps.size {
    leads_to(cars[index - 1], steps[index].at, steps[index].cause, cars[index])
  }
}

// Each step's outcomes are true, and adding them up gives a board that matches the car.
spec fn is_true_record(steps: [Step], cars: [Car], boards: [Board]) -> Bool {
  steps.size == cars.size and steps.size == boards.size and every index, step in steps {
    boards[index].matches(cars[index])
      and is_posted(board_before(boards, index), step.outcomes, boards[index])
      and if index > 0 {
        are_true_news(
          step.outcomes,
          boards[index - 1],
          cars[index - 1],
          step.at,
          step.cause,
          cars[index],
        )
      }
  }
}

spec fn board_before(boards: [Board], index: Int) -> Board { boards.get(index - 1) else Board {} }

// Each expectation is judged by the board of the step that it's shown with.
spec fn are_true_checks(steps: [Step], boards: [Board]) -> Bool {
  steps.size == boards.size and every index, step in steps {
    every check in step.checks {
      boards[index].status(check.seats, check.expectation.name) == check.found
    }
  }
}

spec fn checks_of(steps: [Step]) -> [Check] { steps.flat_map(step => step.checks) }

spec fn are_snapshots(snapshots: [Car], cars: [Car]) -> Bool {
  snapshots.size == cars.size.ceil_div(snapshot_interval)
    and every index, car in snapshots { identical(car, cars[index * snapshot_interval]) }
}

spec fn are_due_repeats(steps: [Step]) -> Bool {
  every index, step in steps {
    if step.cause is :repeat(repeat) { may_follow(repeat.value, jobs_in(steps[..index])) }
  }
}

spec fn are_true_stops(steps: [Step], boards: [Board]) -> Bool {
  steps.size == boards.size and every index, step in steps {
    before = board_before(boards, index)
    is_true_stop(jobs_in(steps[..index]), before, step.at, step.cause, boards[index])
  }
}

// **A stop shows** in just those seats where its source is still there, or has a repeat to come.
spec fn is_true_stop(jobs: [Job], before: Board, at: Duration, cause: Cause, after: Board) -> Bool {
  opaque
  every seats: Seats {
    if cause.event_in(seats) is some(:stop(name)) {
      was = before.status(seats, name)
      is_there = was is not none and not before.is_over(seats, name)
      after.status(seats, name)
        == if is_there or has_repeat_after(jobs, seats, name, at) { :stopped } else { was }
    }
  }
}
