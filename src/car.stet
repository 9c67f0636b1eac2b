// The front and the rear together, and what one step does to them.
part of replay

pub data Car { zones: [Zone; 2] }

pub fn Car.zone(self, seats: Seats) -> edit Zone { @zones[Int(seats)] }

pub type Cause =
  | beginning
  | timer  // a source has reached its end or its deadline
  | event(List<Seats>, Command)

// A source has a new status in these seats.
pub data Outcome { seats: Seats, name: Text, status: Status }

spec fn leads_to(before: Car, at: Duration, cause: Cause, after: Car) -> Bool {
  opaque
  before.can_play(at, cause) and identical(before.after(at, cause), after)
}

spec fn Car.can_play(self, at: Duration, cause: Cause) -> Bool {
  every each in @zones { each.can_wait_until(at) }
    and (cause is not :event(_, _) or at <= timing.max_time)
}

// `play`, in a form that a claim can call.
fn Car.after(self, at: Duration, cause: Cause) -> Car {
  proved require @can_play(at, cause)

  var car = copy self
  _ = car.play(at, cause)
  car
}

// Returns the sources that are over because of this step.
fn Car.play(edit self, at: Duration, cause: Cause) -> List<Outcome> {
  proved require @can_play(at, cause)

  claim every each in @zones { each.now == at }

  var over = List<Outcome>()
  for seats in Seats.all {
    var changes = @zone(seats).apply(:wait_until(at))
    if cause is :event(reached, event) and reached.has(seats) {
      changes += @zone(seats).apply(event)
    }

    over += changes.map(change => Outcome { seats, name: change.name, status: change.status })
  }

  over
}
