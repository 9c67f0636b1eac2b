// The front and the rear together, and what one step does to them.
part of replay

pub data Car { zones: [Zone; 2] }

pub fn Car.zone(self, seats: Seats) -> edit Zone { @zones[Int(seats)] }

pub type Cause =
  | beginning
  | timer  // a source has reached its end or its deadline
  | event(List<Seats>, Command)

// A source has a new status in these seats.
pub data Outcome { seats: Seats, name: Text, status: Status }

// The event that reaches these seats, if there is one.
pub spec fn Cause.event_in(self, seats: Seats) -> Command? {
  if self is :event(reached, event) and reached.has(seats) { event } else { none }
}

// No timer is skipped, and one that's due at the same time as an event has come first.
spec fn Car.can_play(self, at: Duration, cause: Cause) -> Bool {
  every each in @zones {
    each.can_wait_until(at)
      and if cause is :event(_, _) { at <= timing.max_time and not each.has_timer_by(at) }
  }
}

// **Just those seats.** Time passes in the whole car, and an event happens in the seats it names.
spec fn leads_to(before: Car, at: Duration, cause: Cause, after: Car) -> Bool {
  opaque
  before.can_play(at, cause) and every seats: Seats {
    follows(before.zone(seats), at, cause.event_in(seats), after.zone(seats))
  }
}

spec fn follows(before: Zone, at: Duration, command: Command?, after: Zone) -> Bool {
  opaque
  if not before.can_wait_until(at) { return false }
  waited = before.after(:wait_until(at)) else return false
  event = command else return identical(after, waited)
  waited.can_take(event) and waited.after(event) is some(next) and identical(after, next)
}

// Returns the sources that are over because of this step.
fn Car.play(edit self, at: Duration, cause: Cause) -> List<Outcome> {
  proved require @can_play(at, cause)

  claim leads_to(old self, at, cause, self)
  claim every each in @zones { each.now == at }

  var over = List<Outcome>()
  for seats in Seats.all {
    var changes = @zone(seats).apply(:wait_until(at))
    if cause is :event(reached, event) and reached.has(seats) {
      changes += @zone(seats).apply(event)
    }

    over += changes.map(change => Outcome { seats, name: change.name, status: change.status })
  }

  over
}
