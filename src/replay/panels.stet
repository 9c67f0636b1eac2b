// What the panels show at any step: the car, and the sources that are over.
part of replay

// The car just after the step at this index.
pub fn Replay.car_after(self, index: Size) -> Car {
  require index < @steps.size

  claim identical(result, @cars[index])

  var car = @snapshots[index / snapshot_interval]
  for next in index - index % snapshot_interval + 1..index + 1 {
    invariant identical(car, @cars[next - 1])

    spec before = car
    _ = car.play(@steps[next].at, @steps[next].cause)
    proof leads_one_way(before, @steps[next].at, @steps[next].cause, car, @cars[next])
  }

  car
}

// How and when a source came to be over.
pub data Departure { at: Duration, change: Change }

pub spec fn Departure.is_on(self, board: Board, seats: Seats) -> Bool {
  board.is_over(seats, @change.name) and board.status(seats, @change.name) == @change.status
}

// For each of the seats, the sources that are over, the latest first.
pub data Gone { departures: [List<Departure>; 2] = [[], []] }

pub fn Gone.for_seats(self, seats: Seats) -> edit List<Departure> { @departures[Int(seats)] }

pub spec fn Gone.is_on(self, board: Board) -> Bool {
  every seats: Seats {
    every departure in @for_seats(seats) { departure.is_on(board, seats) }
  }
}

// It lists this source, if the board says that it's over.
pub spec fn Gone.accounts_for(self, board: Board, seats: Seats, name: Text) -> Bool {
  not board.is_over(seats, name)
    or any departure in @for_seats(seats) { departure.change.name == name }
}

// The sources that are over after the step at this index. It finds both seats' in one pass, since
// reading the steps of a long replay is most of the cost of each move.
pub fn Replay.gone_after(self, index: Size) -> Gone {
  require index < @steps.size

  claim result.is_on(@boards[index])
  claim every seats: Seats {
    every name: Text { result.accounts_for(@boards[index], seats, name) }
  }

  spec board = @boards[index]
  var gone = Gone {}, seen = [Set<Text>(), Set<Text>()]
  for earlier, step in reverse @steps[..index + 1] {
    invariant gone.is_on(board)
    invariant has_read_back(gone, seen, board, board_before(@boards, earlier))

    for left, outcome in reverse step.outcomes {
      invariant gone.is_on(board)
      invariant has_read_back(gone, seen, board, @boards[earlier])
      invariant every done in step.outcomes[left..] { seen[Int(done.seats)].has(done.change.name) }

      Outcome { seats, change } = outcome
      if seen[Int(seats)].has(change.name) { continue }
      prove board.status(seats, change.name) == change.status
      seen[Int(seats)].add(change.name)
      if change.status.is_over() {
        gone.for_seats(seats).push(Departure { at: step.at, change })
      }
    }
  }

  gone
}
