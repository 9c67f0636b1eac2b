// The priority table as a text file. It has a heading, and then a row for each kind in each seats.
import ./rules { Kind, Percent, Row, Rules, Seats, Treatment }
import ./syntax { Mistake, expected }
import ./timing { Span }

const heading: [Str; 8] = [
  "seats", "kind", "call", "direction", "chime", "music", "expires", "timeout",
]

// A file may leave out the last column, and then no source times out.
const short_heading: [Str] = heading[..7]

// How far the timeouts are from the column before them, when a save adds them.
const expires_width = 9

// A row's cells come after its seats and its kind.
const first_cell = 2

// A row of the table, and the index of the line that it's on.
data Line { index: Size, seats: Seats, kind: Kind, row: Row }

data Layout { heading_index: Size, has_timeouts: Bool, lines: List<Line> }

pub fn parse(text: Str) -> Rules {
  lines = read_layout(text).lines
  var parsed = Rules {}
  for seats in Seats.all {
    for kind in Kind.all {
      found = lines.first_where(line => line.seats == seats and line.kind == kind)
        else fail Mistake { message: "there's no row for {seats} {kind}" }
      parsed.for_seats(seats).row(kind) = found.row
    }
  }

  parsed
}

fn read_layout(text: Str) -> Layout {
  var lines = List<Line>(), has_heading = false, heading_index: Size = 0, has_timeouts = false
  syntax.each_line(text, (index, words) => {
    if not has_heading {
      if words != heading and words != short_heading {
        fail expected("the heading \"{short_heading.join(" ")} [timeout]\"", words.join(" "))
      }

      has_heading = true
      heading_index = index
      has_timeouts = words == heading
      return
    }

    line = read_line(index, words, if has_timeouts { heading.size } else { short_heading.size })
    if lines.any(earlier => earlier.seats == line.seats and earlier.kind == line.kind) {
      fail Mistake { message: "there's already a row for {line.seats} {line.kind}" }
    }

    lines.push(line)
  })

  Layout { heading_index, has_timeouts, lines }
}

fn read_line(index: Size, words: [Str], columns: Size) -> Line {
  if words.size != columns {
    fail Mistake { message: "a row has {columns} columns, but this has {words.size}" }
  }

  [seats, kind, call, direction, chime, music, expires, ..] =
    words else panic("every heading has these columns")

  Line {
    index,
    seats: Seats.from_name(seats) else fail expected("front or rear", seats),
    kind: syntax.read_kind(kind),
    row: Row {
      treats: [read_cell(call), read_cell(direction), read_cell(chime), read_cell(music)],
      expires: read_limit(expires),
      timeout: read_limit(words.get(short_heading.size) else "never"),
    },
  }
}

fn read_limit(word: Str) -> Span? {
  if word == "never" { none } else { syntax.read_span(word) }
}

fn read_cell(word: Str) -> Treatment {
  parse_treatment(word) else fail expected("mix, pause, queue, cut or a share from 1% to 99%", word)
}

fn parse_treatment(word: Str) -> Treatment? {
  match word {
    "mix" => :mix
    "pause" => :pause
    "queue" => :queue
    "cut" => :cut
    else => {
      digits = try word.strip_suffix("%")
      :lower(try Percent.of(try digits.parse_digits(10)))
    }
  }
}

// Returns the file's text with these rules in it. Only the cells that differ are touched, so that
// comments, spacing and the order of the rows are kept. The timeouts' column is only added once
// it's needed.
pub fn rewrite(text: Str, edited: Rules) -> Text {
  layout = read_layout(text)
  var lines = syntax.split_lines(text)
  if edited.has_timeout() and not layout.has_timeouts {
    lines[layout.heading_index] = add_word(lines[layout.heading_index], "timeout")
    for line in layout.lines { lines[line.index] = add_word(lines[line.index], "never") }
  }

  for line in layout.lines {
    before = cell_words(line.row)
    for offset, word in cell_words(edited.for_seats(line.seats).row(line.kind)) {
      if word != before[offset] {
        lines[line.index] = replace_word(lines[line.index], first_cell + offset, word)
      }
    }
  }

  lines.join("\n")
}

fn cell_words(row: Row) -> List<Text> {
  row.treats.map(treatment_word) + [limit_word(row.expires), limit_word(row.timeout)]
}

// Adds a word after the line's last, and before any comment.
fn add_word(line: Str, word: Str) -> Text {
  end = line.cut('#').0.trim_end().size
  last = syntax.words_of(line).last() else panic("a heading or a row has words")
  "{line[..end - last.size]}{"{last} ".pad_end(expires_width)}{word}{line[end..]}"
}

// Replaces the word at this position. Whatever follows stays in its column, if there's room.
fn replace_word(line: Str, position: Size, word: Str) -> Text {
  var start = 0, end = 0
  for earlier in syntax.words_of(line)[..position + 1] {
    start = line.size - line[end..].trim_start().size
    end = start + earlier.size
  }

  rest = line[line.skip(end, " ")..]
  room = line.size - rest.size - start
  padded = if line[end..].starts_with(" ") { "{word} ".pad_end(room) } else { "{word}" }
  "{line[..start]}{padded}{rest}"
}

pub fn treatment_word(treatment: Treatment) -> Text {
  if treatment is :lower(share) { "{share}%" } else { "{treatment}" }
}

pub fn limit_word(limit: Span?) -> Text {
  if limit is some(span) { timing.format_span(span) } else { "never" }
}
