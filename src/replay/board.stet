// The statuses that expectations are judged by.
part of replay

// For each of the seats, the latest status of every source so far.
pub type Board { statuses: [Map<Text, Status>; 2] = [Map(), Map()] }

pub fn Board.status(self, seats: Seats, name: Str) -> Status? { @statuses[Int(seats)].get(name) }

// Each source in the car has its true status here, and every other one is over.
pub spec fn Board.matches(self, car: Car) -> Bool {
  opaque
  every seats: Seats {
    every name: Text {
      if car.zone(seats).sounds.has(name) {
        @knows(car, seats, name)
      } else {
        @status(seats, name) is none or @is_over(seats, name)
      }
    }
  }
}

pub spec fn Board.knows(self, car: Car, seats: Seats, name: Text) -> Bool {
  @status(seats, name) is some(status)
    and car.shows(Outcome { seats, change: Change { name, status } })
}

pub spec fn Board.is_over(self, seats: Seats, name: Text) -> Bool {
  @status(seats, name) is some(:ended | :stopped | :expired | :cut)
}

// The board has taken in these outcomes, and nothing else.
pub spec fn is_posted(before: Board, outcomes: [Outcome], after: Board) -> Bool {
  opaque
  every outcome in outcomes {
    after.status(outcome.seats, outcome.change.name) == outcome.change.status
  }
    and every seats: Seats {
      every name: Text {
        mentions(outcomes, seats, name) or after.status(seats, name) == before.status(seats, name)
      }
    }
}

// No source is given two statuses.
spec fn agree(outcomes: [Outcome]) -> Bool {
  every one in outcomes {
    every other in outcomes {
      if one.seats == other.seats and one.change.name == other.change.name {
        one.change.status == other.change.status
      }
    }
  }
}

// Plays a step, and returns all that it changes on the board.
fn Board.follow(edit self, edit car: Car, at: Duration, cause: Cause) -> List<Outcome> {
  proved require @matches(car) and car.can_play(at, cause)

  claim leads_to(old car, at, cause, car) and every each in car.zones { each.now == at }
  claim @matches(car)
  claim is_posted(old self, result, self)
  claim are_true_news(result, old self, old car, at, cause, car)
  claim every seats: Seats {
    if cause.event_in(seats) is some(:stop(name)) {
      is_stopped = (old car).zone(seats).sounds.has(name) or cause.drops_repeat(seats)
      @status(seats, name) == if is_stopped { :stopped } else { (old self).status(seats, name) }
    }
  } by {
    if cause.event_in(seats) is some(:stop(name)) {
      stop_removes(old car, at, cause, car, seats, name)
    }
  }

  var outcomes = car.play(at, cause)
  for seats in Seats.all { outcomes += @news(car, seats) }
  prove every outcome in outcomes {
    is_true_ending(old car, at, cause, car, outcome) or car.shows(outcome)
  }

  proof true_news_agrees(outcomes, self, old car, at, cause, car)
  @post(outcomes)
  proof still_matches(old self, outcomes, self, old car, at, cause, car)
  outcomes
}

// Each outcome is a true ending, or a true status that the board didn't have yet.
pub spec fn are_true_news(
  outcomes: [Outcome],
  board: Board,
  before: Car,
  at: Duration,
  cause: Cause,
  after: Car,
) -> Bool {
  opaque
  every outcome in outcomes {
    is_true_ending(before, at, cause, after, outcome)
      or (after.shows(outcome)
        and board.status(outcome.seats, outcome.change.name) != outcome.change.status)
  }
}

// The sources in these seats whose status isn't the one on this board.
fn Board.news(self, car: Car, seats: Seats) -> List<Outcome> {
  claim every outcome in result {
    car.shows(outcome) and @status(outcome.seats, outcome.change.name) != outcome.change.status
  }

  claim every name, _ in car.zone(seats).sounds {
    mentions(result, seats, name) or @knows(car, seats, name)
  }

  sounds = car.zone(seats).sounds
  var news = List<Outcome>()
  for position, status in car.zone(seats).statuses() {
    invariant every done in 0..position {
      mentions(news, seats, sounds.key_at(done)) or @knows(car, seats, sounds.key_at(done))
    }

    name = sounds.key_at(position)
    if @status(seats, name) != status {
      news.push(Outcome { seats, change: Change { name, status } })
    }
  }

  news
}

fn Board.post(edit self, outcomes: [Outcome]) {
  proved require agree(outcomes)

  claim is_posted(old self, outcomes, self)

  for done, outcome in outcomes {
    invariant is_posted(old self, outcomes[..done], self)

    @statuses[Int(outcome.seats)][outcome.change.name] = outcome.change.status
  }
}
