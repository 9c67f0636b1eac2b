// When a scenario's chimes ask for the speakers again. That depends only on its lines, and not on
// the rules or on what's heard, so nothing that holds one repeat up can move the next.
import ./rules { Seats }
import ./scenario { Entry }
import ./timing { Time }
import ./zone { Request }

// One more start of a chime. `origin` is the index of the entry that asks for it.
pub data Repeat { origin: Size, at: Time, seats: List<Seats>, name: Text, request: Request }

// The repeats that happen, in the order of their times, and then of their lines.
pub fn find(entries: [Entry]) -> List<Repeat> {
  var found = List<Repeat>()
  if not entries.any(has_rhythm) { return found }

  // This goes backward, so as to know when each name is next started, ended or stopped.
  var dropped_after = Map<(Seats, Text), Duration>()
  for origin, entry in reverse entries {
    found += repeats_of(origin, entry, dropped_after)
    :event(:start(name, _) | :end(name) | :stop(name)) = entry.action else continue
    for seats in entry.seats { dropped_after[(seats, name)] = entry.at }
  }

  found.sort_by(repeat => (repeat.at, repeat.origin))
  found
}

fn has_rhythm(entry: Entry) -> Bool {
  entry.action is :event(:start(_, request)) and request.rhythm is not none
}

fn repeats_of(
  origin: Size,
  entry: Entry,
  dropped_after: Map<(Seats, Text), Duration>,
) -> List<Repeat> {
  :event(:start(name, request)) = entry.action else return []
  rhythm = request.rhythm else return []
  var repeats = List<Repeat>()
  for count in 1..rhythm.times {
    at = entry.at + rhythm.interval * count
    seats = entry.seats.filter(each => at <= (dropped_after.get((each, name)) else at))
    if seats.is_empty() { break }
    repeats.push(Repeat { origin, at, seats, name, request })
  }

  repeats
}
