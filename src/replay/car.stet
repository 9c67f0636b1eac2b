// The front and the rear together, and what one step does to them.
part of replay

pub data Car { zones: [Zone; 2] }

pub fn Car.zone(self, seats: Seats) -> edit Zone { @zones[Int(seats)] }

pub type Cause =
  | beginning
  | timer  // a source has reached its end, its deadline or its timeout
  | event(List<Seats>, Command, Drops)
  | repeat(Frozen<Repeat>)

// A source has a new status in these seats.
pub data Outcome { seats: Seats, change: Change }

// The event that reaches these seats, if there is one. A repeat is a new start.
pub spec fn Cause.event_in(self, seats: Seats) -> Command? {
  match self {
    :event(reached, event, _) if reached.has(seats) => event
    :repeat(repeat) if repeat.seats.has(seats) => :start(repeat.name, repeat.request)
    else => none
  }
}

// It's a line that drops at least one repeat in these seats.
pub spec fn Cause.drops_repeat(self, seats: Seats) -> Bool {
  self is :event(_, _, drops) and drops[Int(seats)]
}

// It stops that source's repeats in these seats, and the change says so.
pub spec fn Cause.stops_repeats(self, seats: Seats, change: Change) -> Bool {
  @event_in(seats) == :stop(change.name)
    and @drops_repeat(seats)
    and change.status is :stopped
    and change.cutoff is none
}

// The last thing that a step at this time does in these seats.
pub spec fn Cause.last_event(self, seats: Seats, at: Duration) -> Event {
  if @event_in(seats) is some(event) { return event }
  :wait_until(at)
}

spec fn Car.can_play(self, at: Duration, cause: Cause) -> Bool {
  every each in @zones { can_play_in(each, at, cause) }
}

// No timer is skipped, and one that's due at the same time as an event has come first.
spec fn can_play_in(speakers: Zone, at: Duration, cause: Cause) -> Bool {
  speakers.can_wait_until(at)
    and if cause is :repeat(repeat) { at == repeat.at }
    and if cause is :event(_, _, _) | :repeat(_) {
      at <= timing.max_time and not speakers.has_timer_by(at)
    }
}

// **Just those seats.** Time passes in the whole car, and an event happens in the seats it names.
spec fn leads_to(before: Car, at: Duration, cause: Cause, after: Car) -> Bool {
  opaque
  before.can_play(at, cause) and every seats: Seats {
    follows(before.zone(seats), at, cause.event_in(seats), after.zone(seats))
  }
}

spec fn follows(before: Zone, at: Duration, command: Command?, after: Zone) -> Bool {
  opaque
  if not before.can_wait_until(at) { return false }
  waited = before.after(:wait_until(at)) else return false
  event = command else return identical(after, waited)
  waited.can_take(event) and waited.after(event) is some(next) and identical(after, next)
}

// The source is there, and has the status that the outcome gives.
pub spec fn Car.shows(self, outcome: Outcome) -> Bool {
  speakers = @zone(outcome.seats)
  speakers.sounds.get(outcome.change.name) is some(sound)
    and speakers.is_right_status(sound, outcome.change.status)
}

pub spec fn mentions(outcomes: [Outcome], seats: Seats, name: Text) -> Bool {
  any outcome in outcomes { outcome.seats == seats and outcome.change.name == name }
}

// The source has gone from those seats in this step, for the reason that the outcome gives, or else
// the step has stopped its repeats.
pub spec fn is_true_ending(
  before: Car,
  at: Duration,
  cause: Cause,
  after: Car,
  outcome: Outcome,
) -> Bool {
  Outcome { seats, change } = outcome
  event = cause.last_event(seats, at)
  not after.zone(seats).sounds.has(change.name)
    and (is_right_ending(before.zone(seats), event, after.zone(seats), change)
      or cause.stops_repeats(seats, change))
}

// Returns the sources that are over because of this step.
fn Car.play(edit self, at: Duration, cause: Cause) -> List<Outcome> {
  proved require @can_play(at, cause)

  claim leads_to(old self, at, cause, self)
  claim every each in @zones { each.now == at }

  claim every seats: Seats {
    every name, _ in (old self).zone(seats).sounds {
      @zone(seats).sounds.has(name) or mentions(result, seats, name)
    }
  }

  claim every outcome in result { is_true_ending(old self, at, cause, self, outcome) }
  claim every seats: Seats {
    if cause.event_in(seats) is some(:stop(name)) and cause.drops_repeat(seats) {
      mentions(result, seats, name)
    }
  }

  var over = List<Outcome>()
  for seats in Seats.all {
    add_outcomes(edit over, seats, play_in(edit @zone(seats), seats, at, cause))
  }

  over
}

// This moves each change, where `map` would copy its name.
fn add_outcomes(edit outcomes: List<Outcome>, seats: Seats, take changes: List<Change>) {
  claim outcomes == old outcomes + (old changes).map(change => Outcome { seats, change })

  for change in take changes { outcomes.push(Outcome { seats, change }) }
}

fn play_in(edit speakers: Zone, seats: Seats, at: Duration, cause: Cause) -> List<Change> {
  proved require can_play_in(speakers, at, cause)

  claim follows(old speakers, at, cause.event_in(seats), speakers) and speakers.now == at
  claim every name, _ in (old speakers).sounds {
    speakers.sounds.has(name) or zone.lists(result, name)
  }

  claim every change in result {
    not speakers.sounds.has(change.name)
      and (is_right_ending(old speakers, cause.last_event(seats, at), speakers, change)
        or cause.stops_repeats(seats, change))
  }

  claim if cause.event_in(seats) is some(:stop(name)) and cause.drops_repeat(seats) {
    zone.lists(result, name)
  }

  var changes = speakers.apply(:wait_until(at))
  event: Event = match cause {
    :event(reached, command, _) if reached.has(seats) => command
    :repeat(repeat) if repeat.seats.has(seats) => :start(repeat.name, repeat.request)
    else => return changes
  }

  // No timer was due, so the wait has changed nothing that the event could depend on.
  spec waited = speakers
  changes += speakers.apply(event)
  prove every change in changes { is_right_ending(old speakers, event, speakers, change) } by {
    zone.same_ending(old speakers, waited, event, speakers, change)
  }

  // Between two dings a chime isn't in the zone, so the zone can't report that it's been stopped.
  if cause is :event(_, :stop(name), drops) and drops[Int(seats)] {
    changes.push_unique(Change { name, status: :stopped })
  }

  changes
}
