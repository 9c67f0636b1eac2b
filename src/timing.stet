// Times and lengths, as they're written in files and on the screen. A time is the Duration since
// the event list began.
import time

// The point at which a Duration's arithmetic clamps, after some 36,000 years.
pub const end_of_clock = 1us * (1 << 60)

// A hundred years, which leaves room for a log that's stamped with Unix time. Sums of a few of
// these stay far from `end_of_clock`.
pub const max_time = 24h * 36_525

// A time that can be written in a file.
pub type Time = Duration where 0s <= it <= max_time

// How long something lasts.
pub type Span = Duration where 0s < it <= max_time

// Reads a length such as 4s, 1.5s, 300ms or 2m, in whole milliseconds.
pub fn parse_span(word: Str) -> Span? {
  span = try time.parse_duration(word)
  if 0s < span <= max_time and span % 1ms == 0s { span } else { none }
}

pub fn format_span(span: Duration) -> Text { time.format_duration(span) }

// Reads a time such as 75, 1:15, 1:15.25 or 2:01:15.
pub fn parse_time(word: Str) -> Time? {
  (whole, fraction) = word.cut('.')
  parts = whole.split(':').list()
  if parts.size > 3 { return none }

  var seconds = 0
  for index, part in parts {
    number = try part.parse_digits(10)
    if index > 0 and (part.size != 2 or number > 59) { return none }
    if number > max_time.seconds() { return none }
    seconds = seconds * 60 + Int(number)
  }

  parsed = 1s * seconds + try parse_fraction(fraction else "0")
  if parsed <= max_time { parsed } else { none }
}

// Reads the one to three digits after the point.
fn parse_fraction(digits: Str) -> Duration? {
  if not 1 <= digits.size <= 3 { return none }
  1ms * Int(try digits.pad_end(3, '0').parse_digits(10))
}

pub fn format_time(at: Duration) -> Text {
  seconds = at.seconds()
  minutes = seconds / 60
  start = if minutes < 60 { "{minutes}" } else { "{minutes / 60}:{(minutes % 60).zero_pad(2)}" }
  var text = "{start}:{(seconds % 60).zero_pad(2)}"
  if at.ms() % 1000 != 0 {
    text.add(".{(at.ms() % 1000).zero_pad(3)}")
    while text.ends_with("0") { _ = text.pop() }
  }

  text
}
