// When a scenario's chimes ask for the speakers again, and which of its lines drop those repeats.
// That depends only on the lines, and not on the rules or on what's heard, so nothing that holds
// one repeat up can move the next.
import ./event { Command, Request, Rhythm }
import ./rules { Seats }
import ./scenario { Entry }
import ./timing { Time }

// One more start of a chime. `origin` is the index of the entry that asks for it.
pub data Repeat { origin: Size, at: Time, seats: List<Seats>, name: Text, request: Request }

// For each of the seats, whether a line drops at least one repeat there.
pub type Drops = [Bool; 2]

pub data Plan {
  // The repeats that happen, in the order of their times, and then of their lines.
  repeats: List<Repeat>,
  // What each entry drops.
  drops: List<Drops>,
}

// For each source, the index of the next entry that starts, ends or stops it.
type NextEntries = Map<(Seats, Text), Size>

// The event starts, ends or stops the source with this name.
pub spec fn names(event: Command, name: Text) -> Bool {
  event is :start(named, _) | :end(named) | :stop(named) and named == name
}

pub spec fn drops(entry: Entry, seats: Seats, name: Text) -> Bool {
  entry.seats.has(seats) and entry.action is :event(event) and names(event, name)
}

// The entry at `origin` starts a source in these seats, and no later one drops it before this time.
pub spec fn stands(entries: [Entry], origin: Int, seats: Seats, at: Duration) -> Bool {
  entry = entries.get(origin) else return false
  entry.seats.has(seats)
    and entry.action is :event(:start(name, _))
    and every later in origin + 1..entries.size {
      if drops(entries[later], seats, name) { at <= entries[later].at }
    }
}

// How many requests this entry may make. Without `every`, it's just the one.
spec fn times_of(entry: Entry) -> Int { rhythm_of(entry)?.times else 1 }

spec fn rhythm_of(entry: Entry) -> Rhythm? {
  if entry.action is :event(:start(_, request)) { request.rhythm } else { none }
}

// **On the beat.** This time is a whole number of intervals after the entry's own.
spec fn is_beat(entry: Entry, count: Int, at: Duration) -> Bool {
  rhythm_of(entry) is some(rhythm)
    and 1 <= count < rhythm.times
    and at == entry.at + rhythm.interval * count
}

// It's its entry's whole request, on one of its beats, in just the seats where that still stands.
pub spec fn Repeat.is_true_of(self, entries: [Entry]) -> Bool {
  entry = entries.get(@origin) else return false
  entry.action == :event(:start(@name, @request))
    and entry.at < @at
    and (any count in 1..times_of(entry) { is_beat(entry, count, @at) })
    and not @seats.is_empty()
    and every seats: Seats { @seats.has(seats) == stands(entries, @origin, seats, @at) }
}

// No beat of the entry at `origin` is left out, if it stands in any seats.
spec fn has_every_beat(repeats: [Repeat], entries: [Entry], origin: Int) -> Bool {
  entry = entries.get(origin) else return false
  rhythm = rhythm_of(entry) else return true
  every count in 1..rhythm.times {
    at = entry.at + rhythm.interval * count
    every seats: Seats {
      if stands(entries, origin, seats, at) {
        any repeat in repeats { repeat.origin == origin and repeat.at == at }
      }
    }
  }
}

// These are just the repeats that the entries ask for, in the order of their times, and then of
// their lines.
pub spec fn are_repeats_of(repeats: [Repeat], entries: [Entry]) -> Bool {
  opaque
  every repeat in repeats { repeat.is_true_of(entries) }
    and every origin in 0..entries.size { has_every_beat(repeats, entries, origin) }
    and every index, first in repeats {
      every second in repeats[index + 1..] { (first.at, first.origin) < (second.at, second.origin) }
    }
}

// **Never more than `times`,** counting the line's own request.
pub spec fn are_few_enough(repeats: [Repeat], entries: [Entry]) -> Bool {
  opaque
  every origin, entry in entries {
    1 + repeats.count(repeat => repeat.origin == origin) <= times_of(entry)
  }
}

// The entry at `index` is the first to drop the chime that the one at `origin` starts in these
// seats, and it comes before that chime's last beat.
pub spec fn cuts_short(entries: [Entry], index: Int, origin: Int, seats: Seats) -> Bool {
  if not 0 <= origin < index < entries.size { return false }
  :event(:start(name, request)) = entries[origin].action else return false
  rhythm = request.rhythm else return false
  entries[origin].seats.has(seats)
    and drops(entries[index], seats, name)
    and entries[index].at < entries[origin].at + rhythm.interval * (rhythm.times - 1)
    and every between in origin + 1..index { not drops(entries[between], seats, name) }
}

// Each entry is marked in just those seats where it cuts short a chime that starts at `from` or
// later.
pub spec fn are_drops_of(marks: [Drops], entries: [Entry], from: Int) -> Bool {
  marks.size == entries.size and every index, marked in marks {
    every seats: Seats {
      marked[Int(seats)] == any origin in from..index { cuts_short(entries, index, origin, seats) }
    }
  }
}

pub fn plan(entries: [Entry]) -> Plan {
  proved require scenario.are_in_order(entries)

  claim are_repeats_of(result.repeats, entries)
  claim are_few_enough(result.repeats, entries)
  claim are_drops_of(result.drops, entries, 0)

  var found = List<Repeat>(), marks = List.filled(entries.size, [false; 2])
  if not entries.any(has_rhythm) { return Plan { repeats: found, drops: marks } }

  // This goes backward, so as to know where each name is next started, ended or stopped.
  var next = NextEntries()
  for origin, entry in reverse entries {
    invariant every repeat in found { repeat.origin >= origin and repeat.is_true_of(entries) }
    invariant every done in origin..entries.size { has_every_beat(found, entries, done) }
    invariant are_distinct(found)
    invariant are_few_enough(found, entries)

    found += repeats_of(entries, origin, next)
    mark_drops(edit marks, entries, origin, next)
    note_entry(edit next, entry, origin)
  }

  found.sort_by(repeat => (repeat.at, repeat.origin))
  Plan { repeats: found, drops: marks }
}

// The index of the entry that drops this source's repeat at this time, if one does. A repeat that's
// due at the entry's own time comes before it, and so isn't dropped.
fn dropped_by(entries: [Entry], next: NextEntries, source: (Seats, Text), at: Duration) -> Size? {
  index = try next.get(source)
  if entries[index].at < at { index } else { none }
}

fn repeats_of(entries: [Entry], origin: Size, next: NextEntries) -> List<Repeat> {
  proved require scenario.are_in_order(entries)
  proved require origin < entries.size and are_next_entries(next, entries, origin + 1)

  claim every repeat in result { repeat.origin == origin and repeat.is_true_of(entries) }
  claim has_every_beat(result, entries, origin)
  claim are_distinct(result) and result.size < times_of(entries[origin])

  entry = entries[origin]
  :event(:start(name, request)) = entry.action else return []
  rhythm = request.rhythm else return []
  var repeats = List<Repeat>()
  for count in 1..rhythm.times {
    invariant repeats.size == count - 1
    invariant every index, repeat in repeats {
      repeat.origin == origin
        and is_beat(entry, index + 1, repeat.at)
        and repeat.is_true_of(entries)
    }

    at = rhythm.repeat_at(entry.at, count)
    seats = entry.seats.filter(each => dropped_by(entries, next, (each, name), at) is none)
    if seats.is_empty() { break }
    repeats.push(Repeat { origin, at, seats, name, request })
  }

  repeats
}

// Marks the entries that drop any repeat of the one at `origin`, which is to say its last.
fn mark_drops(edit marks: List<Drops>, entries: [Entry], origin: Size, next: NextEntries) {
  proved require origin < entries.size and are_next_entries(next, entries, origin + 1)
  proved require marks.size == entries.size

  claim marks.size == entries.size and every index, marked in marks {
    every seats: Seats {
      marked[Int(seats)]
        == ((old marks)[index][Int(seats)] or cuts_short(entries, index, origin, seats))
    }
  }

  entry = entries[origin]
  :event(:start(name, request)) = entry.action else return
  rhythm = request.rhythm else return
  last = rhythm.last_repeat_at(entry.at)
  for seats in Seats.all {
    if entry.seats.has(seats) and dropped_by(entries, next, (seats, name), last) is some(index) {
      marks[index][Int(seats)] = true
    }
  }
}

fn note_entry(edit next: NextEntries, entry: Entry, index: Size) {
  claim every seats: Seats {
    every name: Text {
      next.get((seats, name))
        == if drops(entry, seats, name) { index } else { (old next).get((seats, name)) }
    }
  }

  :event(:start(name, _) | :end(name) | :stop(name)) = entry.action else return
  for done, seats in entry.seats {
    invariant every key: (Seats, Text) {
      next.get(key)
        == if key.1 == name and entry.seats[..done].has(key.0) {
          index
        } else {
          (old next).get(key)
        }
    }

    next[(seats, name)] = index
  }
}

fn has_rhythm(entry: Entry) -> Bool {
  entry.action is :event(:start(_, request)) and request.rhythm is not none
}

spec fn are_distinct(repeats: [Repeat]) -> Bool {
  every one in 0..repeats.size {
    every other in one + 1..repeats.size {
      repeats[one].origin != repeats[other].origin or repeats[one].at != repeats[other].at
    }
  }
}

// It has the first entry, from this index on, that drops each name.
spec fn are_next_entries(next: NextEntries, entries: [Entry], from: Size) -> Bool {
  opaque
  every seats: Seats {
    every name: Text {
      index = next.get((seats, name))
      (every later in from..entries.size {
        if drops(entries[later], seats, name) { index is some(first) and first <= later }
      })
        and if index is some(first) {
          from <= first < entries.size and drops(entries[first], seats, name)
        }
    }
  }
}
