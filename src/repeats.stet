// When a scenario's chimes ask for the speakers again. That depends only on its lines, and not on
// the rules or on what's heard, so nothing that holds one repeat up can move the next.
import ./rules { Seats }
import ./scenario { Command, Entry }
import ./timing { Time }
import ./zone { Request, Rhythm }

// One more start of a chime. `origin` is the index of the entry that asks for it.
pub data Repeat { origin: Size, at: Time, seats: List<Seats>, name: Text, request: Request }

// For each source, the time after which it can't repeat.
type Drops = Map<(Seats, Text), Duration>

// The event starts, ends or stops the source with this name.
pub spec fn names(event: Command, name: Text) -> Bool {
  event is :start(named, _) | :end(named) | :stop(named) and named == name
}

pub spec fn drops(entry: Entry, seats: Seats, name: Text) -> Bool {
  entry.seats.has(seats) and entry.action is :event(event) and names(event, name)
}

// The entry at `origin` starts a source in these seats, and no later one drops it before this time.
pub spec fn stands(entries: [Entry], origin: Int, seats: Seats, at: Duration) -> Bool {
  entry = entries.get(origin) else return false
  entry.seats.has(seats)
    and entry.action is :event(:start(name, _))
    and every later in origin + 1..entries.size {
      if drops(entries[later], seats, name) { at <= entries[later].at }
    }
}

// How many requests this entry may make. Without `every`, it's just the one.
spec fn times_of(entry: Entry) -> Int { rhythm_of(entry)?.times else 1 }

spec fn rhythm_of(entry: Entry) -> Rhythm? {
  if entry.action is :event(:start(_, request)) { request.rhythm } else { none }
}

// **On the beat.** This time is a whole number of intervals after the entry's own.
spec fn is_beat(entry: Entry, count: Int, at: Duration) -> Bool {
  rhythm_of(entry) is some(rhythm)
    and 1 <= count < rhythm.times
    and at == entry.at + rhythm.interval * count
}

// It's its entry's whole request, on one of its beats, in just the seats where that still stands.
pub spec fn Repeat.is_true_of(self, entries: [Entry]) -> Bool {
  entry = entries.get(@origin) else return false
  entry.action == :event(:start(@name, @request))
    and entry.at < @at
    and (any count in 1..times_of(entry) { is_beat(entry, count, @at) })
    and not @seats.is_empty()
    and every seats: Seats { @seats.has(seats) == stands(entries, @origin, seats, @at) }
}

// No beat of the entry at `origin` is left out, if it stands in any seats.
spec fn has_every_beat(repeats: [Repeat], entries: [Entry], origin: Int) -> Bool {
  entry = entries.get(origin) else return false
  rhythm = rhythm_of(entry) else return true
  every count in 1..rhythm.times {
    at = entry.at + rhythm.interval * count
    every seats: Seats {
      if stands(entries, origin, seats, at) {
        any repeat in repeats { repeat.origin == origin and repeat.at == at }
      }
    }
  }
}

// These are just the repeats that the entries ask for, in the order of their times, and then of
// their lines.
pub spec fn are_repeats_of(repeats: [Repeat], entries: [Entry]) -> Bool {
  opaque
  every repeat in repeats { repeat.is_true_of(entries) }
    and every origin in 0..entries.size { has_every_beat(repeats, entries, origin) }
    and every index, first in repeats {
      every second in repeats[index + 1..] { (first.at, first.origin) < (second.at, second.origin) }
    }
}

// **Never more than `times`,** counting the line's own request.
pub spec fn are_few_enough(repeats: [Repeat], entries: [Entry]) -> Bool {
  opaque
  every origin, entry in entries {
    1 + repeats.count(repeat => repeat.origin == origin) <= times_of(entry)
  }
}

// The repeats that happen, in the order of their times, and then of their lines.
pub fn find(entries: [Entry]) -> List<Repeat> {
  proved require scenario.are_in_order(entries)

  claim are_repeats_of(result, entries)
  claim are_few_enough(result, entries)

  var found = List<Repeat>()
  if not entries.any(has_rhythm) { return found }

  // This goes backward, so as to know when each name is next started, ended or stopped.
  var dropped_after = Drops()
  for origin, entry in reverse entries {
    invariant knows_drops(dropped_after, entries, origin)
    invariant every repeat in found { repeat.origin >= origin and repeat.is_true_of(entries) }
    invariant every done in origin..entries.size { has_every_beat(found, entries, done) }
    invariant are_distinct(found)
    invariant are_few_enough(found, entries)

    found += repeats_of(entries, origin, dropped_after)
    note_drops(edit dropped_after, entry)
  }

  found.sort_by(repeat => (repeat.at, repeat.origin))
  found
}

fn note_drops(edit dropped_after: Drops, entry: Entry) {
  claim every seats: Seats {
    every name: Text {
      dropped_after.get((seats, name))
        == if drops(entry, seats, name) { entry.at } else { (old dropped_after).get((seats, name)) }
    }
  }

  :event(:start(name, _) | :end(name) | :stop(name)) = entry.action else return
  for done, seats in entry.seats {
    invariant every key: (Seats, Text) {
      dropped_after.get(key)
        == if key.1 == name and entry.seats[..done].has(key.0) {
          entry.at
        } else {
          (old dropped_after).get(key)
        }
    }

    dropped_after[(seats, name)] = entry.at
  }
}

fn has_rhythm(entry: Entry) -> Bool {
  entry.action is :event(:start(_, request)) and request.rhythm is not none
}

spec fn are_distinct(repeats: [Repeat]) -> Bool {
  every one in 0..repeats.size {
    every other in one + 1..repeats.size {
      repeats[one].origin != repeats[other].origin or repeats[one].at != repeats[other].at
    }
  }
}

// It has the earliest time at which any entry from this index on drops each name.
spec fn knows_drops(dropped_after: Drops, entries: [Entry], from: Size) -> Bool {
  opaque
  every seats: Seats {
    every name: Text {
      time = dropped_after.get((seats, name))
      (every later in from..entries.size {
        if drops(entries[later], seats, name) { time is some(first) and first <= entries[later].at }
      })
        and (time is none or any later in from..entries.size {
          drops(entries[later], seats, name) and time == entries[later].at
        })
    }
  }
}

fn repeats_of(entries: [Entry], origin: Size, dropped_after: Drops) -> List<Repeat> {
  proved require origin < entries.size and knows_drops(dropped_after, entries, origin + 1)

  claim every repeat in result { repeat.origin == origin and repeat.is_true_of(entries) }
  claim has_every_beat(result, entries, origin)
  claim are_distinct(result) and result.size < times_of(entries[origin])

  entry = entries[origin]
  :event(:start(name, request)) = entry.action else return []
  rhythm = request.rhythm else return []
  var repeats = List<Repeat>()
  for count in 1..rhythm.times {
    invariant repeats.size == count - 1
    invariant every index, repeat in repeats {
      repeat.origin == origin
        and is_beat(entry, index + 1, repeat.at)
        and repeat.is_true_of(entries)
    }

    at = entry.at + rhythm.interval * count
    seats = entry.seats.filter(each => at <= (dropped_after.get((each, name)) else at))
    if seats.is_empty() { break }
    repeats.push(Repeat { origin, at, seats, name, request })
  }

  repeats
}
