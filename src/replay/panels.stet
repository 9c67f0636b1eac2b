// What the panels show at any step: the car, and the sources that are over.
part of replay

// The car just after the step at this index.
pub fn Replay.car_after(self, index: Size) -> Car {
  require index < @steps.size

  claim identical(result, @cars[index])

  var car = @snapshots[index / snapshot_interval]
  for next in index - index % snapshot_interval + 1..index + 1 {
    invariant identical(car, @cars[next - 1])

    spec before = car
    _ = car.play(@steps[next].at, @steps[next].cause)
    proof leads_one_way(before, @steps[next].at, @steps[next].cause, car, @cars[next])
  }

  car
}

// How and when a source came to be over.
pub data Departure { at: Duration, change: Change }

pub spec fn Departure.is_on(self, board: Board, seats: Seats) -> Bool {
  board.is_over(seats, @change.name) and board.status(seats, @change.name) == @change.status
}

// The sources that are over in these seats after the step at this index, the latest first.
pub fn Replay.gone_after(self, index: Size, seats: Seats) -> List<Departure> {
  require index < @steps.size

  claim every departure in result { departure.is_on(@boards[index], seats) }
  claim every name: Text {
    if @boards[index].is_over(seats, name) {
      any departure in result { departure.change.name == name }
    }
  }

  spec board = @boards[index]
  var gone = List<Departure>(), seen = Set<Text>()
  for earlier, step in reverse @steps[..index + 1] {
    invariant every departure in gone { departure.is_on(board, seats) }
    invariant every name in seen {
      if board.is_over(seats, name) {
        any departure in gone { departure.change.name == name }
      }
    }

    invariant every name: Text {
      seen.has(name)
        or board.status(seats, name) == board_before(@boards, earlier).status(seats, name)
    }

    for left, outcome in reverse step.outcomes {
      invariant every departure in gone { departure.is_on(board, seats) }
      invariant every name in seen {
        if board.is_over(seats, name) {
          any departure in gone { departure.change.name == name }
        }
      }

      invariant every name: Text {
        seen.has(name) or board.status(seats, name) == @boards[earlier].status(seats, name)
      }

      invariant every done in step.outcomes[left..] {
        done.seats != seats or seen.has(done.change.name)
      }

      if outcome.seats != seats or seen.has(outcome.change.name) { continue }
      seen.add(outcome.change.name)
      if outcome.change.status.is_over() {
        gone.push(Departure { at: step.at, change: outcome.change })
      }
    }
  }

  gone
}
