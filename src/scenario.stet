// A scenario is an event list, with any expectations of what's heard along the way.
import ./event { Command, Request, Rhythm, Times, Volume }
import ./rules { Seats }
import ./status { Status }
import ./syntax { Mistake, expected }
import ./timing { Span, Time }

// An expectation of a source that's heard may leave out its volume.
pub type Wanted = exactly(Status) | playing | lowered

pub data Expectation { name: Text, wanted: Wanted }

pub type Action = event(Command) | check(Expectation)

// What one line of the file says. `line` counts from 1.
pub data Entry { line: Size, at: Time, seats: List<Seats>, action: Action }

pub fn Wanted.is_met_by(self, status: Status) -> Bool {
  match self {
    :exactly(wanted) => status == wanted
    :playing => status is :playing(_)
    :lowered => status is :lowered(_)
  }
}

pub fn Wanted.words(self) -> Text {
  if self is :exactly(status) { status.words() } else { "{self}" }
}

// Their times never go backward.
pub spec fn are_in_order(entries: [Entry]) -> Bool {
  every index in 1..entries.size { entries[index - 1].at <= entries[index].at }
}

pub fn parse(text: Str) -> List<Entry> {
  claim if succeeds { are_in_order(result) }

  var entries = List<Entry>(), started = Set<(Text, Seats)>(), total_length = 0s
  syntax.each_line(text, (index, words) => {
    entry = read_entry(index + 1, words)
    if entries.last() is some(previous) and entry.at < previous.at {
      fail Mistake { message: "its time is earlier than that of line {previous.line}" }
    }

    if entry.action is :event(:start(name, request)) {
      for seats in entry.seats { started.add((name, seats)) }

      // A queue plays its sources end to end, so their lengths add up to a time.
      total_length += (request.length else 0s) * (request.rhythm?.times else 1)
      if total_length > timing.max_time {
        fail Mistake { message: "the lengths add up to more than a hundred years" }
      }

      if request.rhythm is some(rhythm) and rhythm.last_repeat_at(entry.at) > timing.max_time {
        fail Mistake { message: "the time of its last repeat is more than a hundred years" }
      }
    }

    check_name(entry, started)
    entries.push(entry)
  })

  entries
}

// A misspelled name would otherwise look just like a source that never lets go.
fn check_name(entry: Entry, started: Set<(Text, Seats)>) {
  (:event(:end(name) | :stop(name)) | :check(Expectation { name, .. })) = entry.action else return
  missing = entry.seats.filter(seats => not started.has((name, seats)))
  first = missing.first() else return

  // A source can be ended or stopped in both seats, even if it's only in one.
  if entry.action is :check(_) or missing == entry.seats {
    fail Mistake { message: "no earlier line starts \"{name}\" in the {first}" }
  }
}

fn read_entry(line: Size, words: [Str]) -> Entry {
  [time, seats, verb, subject, ..] =
    words else fail expected("a time, seats, a verb and a name", words.join(" "))

  Entry {
    line,
    at: timing.parse_time(time) else fail expected("a time such as 1:05.5", time),
    seats: read_seats(seats),
    action: read_action(verb, subject, words[4..]),
  }
}

fn read_seats(word: Str) -> List<Seats> {
  if word == "both" { return [:front, :rear] }
  [Seats.from_name(word) else fail expected("front, rear or both", word)]
}

fn read_action(verb: Str, subject: Str, rest: [Str]) -> Action {
  match (verb, rest) {
    ("start", _) => :event(:start(subject, read_request(rest)))
    ("end", []) => :event(:end(subject))
    ("stop", []) => :event(:stop(subject))
    ("end" | "stop", _) => fail expected("nothing after the name", rest.join(" "))
    ("volume", _) => :event(:volume(syntax.read_kind(subject), read_volume(rest.join(" "))))
    ("expect", _) => :check(Expectation { name: subject, wanted: read_wanted(rest) })
    else => fail expected("start, end, stop, volume or expect", verb)
  }
}

fn read_request(words: [Str]) -> Request {
  kind = syntax.read_kind(words.first() else "")
  var request = Request { kind }, interval: Span? = none, times: Times? = none
  for option in words[1..].chunks(2) {
    match option {
      ["for", span] if request.length is none => request.length = syntax.read_span(span)
      ["within", span] if request.within is none => request.within = syntax.read_span(span)
      ["every", span] if interval is none => interval = syntax.read_span(span)
      ["times", count] if times is none => times = read_times(count)
      else => {
        fail expected(
          "for LENGTH, within LENGTH, every LENGTH or times COUNT, once each",
          option.join(" "),
        )
      }
    }
  }

  if interval is none and times is none { return request }
  request.rhythm = Rhythm {
    interval: interval else fail Mistake { message: "times needs every LENGTH with it" },
    times: times else fail Mistake { message: "every needs times COUNT with it" },
  }

  if kind is not :chime or request.length is none {
    fail Mistake { message: "only a chime with for LENGTH can repeat" }
  }

  request
}

fn read_times(word: Str) -> Times {
  if word.parse_digits(10) is some(number) and Times.of(number) is some(times) { return times }
  fail expected("a whole number from 2 to 1000", word)
}

fn read_wanted(words: [Str]) -> Wanted {
  match words {
    ["playing"] => :playing
    ["lowered"] => :lowered
    ["playing", level] => :exactly(:playing(read_volume(level)))
    ["lowered", level] => :exactly(:lowered(read_volume(level)))
    ["paused"] => :exactly(:paused)
    ["waiting"] => :exactly(:waiting)
    ["ended"] => :exactly(:ended)
    ["stopped"] => :exactly(:stopped)
    ["expired"] => :exactly(:expired)
    ["cut"] => :exactly(:cut)
    else => {
      fail expected(
        "playing, lowered, paused, waiting, ended, stopped, expired or cut",
        words.join(" "),
      )
    }
  }
}

fn read_volume(word: Str) -> Volume {
  if word.parse_digits(10) is some(number) and Volume.of(number) is some(level) { return level }
  fail expected("a volume from 0 to 100", word)
}
