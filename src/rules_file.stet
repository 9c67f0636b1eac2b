// The priority table as a text file. It has a heading, and then a row for each kind in each seats.
import ./rules { Kind, Percent, Row, Rules, Seats, Treatment }
import ./syntax { Mistake, expected }
import ./timing { Span }

const heading: [Str; 7] = ["seats", "kind", "call", "direction", "chime", "music", "expires"]

// A row's cells come after its seats and its kind.
const first_cell = 2

// A row of the table, and the index of the line that it's on.
data Line { index: Size, seats: Seats, kind: Kind, row: Row }

pub fn parse(text: Str) -> Rules {
  lines = read_lines(text)
  var parsed = Rules {}
  for seats in Seats.all {
    for kind in Kind.all {
      found = lines.first_where(line => line.seats == seats and line.kind == kind)
        else fail Mistake { message: "there's no row for {seats} {kind}" }
      parsed.for_seats(seats).row(kind) = found.row
    }
  }

  parsed
}

fn read_lines(text: Str) -> List<Line> {
  var lines = List<Line>(), has_heading = false
  syntax.each_line(text, (index, words) => {
    if not has_heading {
      if words != heading {
        fail expected("the heading \"{heading.join(" ")}\"", words.join(" "))
      }

      has_heading = true
      return
    }

    line = read_line(index, words)
    if lines.any(earlier => earlier.seats == line.seats and earlier.kind == line.kind) {
      fail Mistake { message: "there's already a row for {line.seats} {line.kind}" }
    }

    lines.push(line)
  })

  lines
}

fn read_line(index: Size, words: [Str]) -> Line {
  [seats, kind, call, direction, chime, music, expires] = words
    else fail Mistake { message: "a row has {heading.size} columns, but this has {words.size}" }

  Line {
    index,
    seats: Seats.from_name(seats) else fail expected("front or rear", seats),
    kind: syntax.read_kind(kind),
    row: Row {
      treats: [read_cell(call), read_cell(direction), read_cell(chime), read_cell(music)],
      expires: if expires == "never" { none } else { syntax.read_span(expires) },
    },
  }
}

fn read_cell(word: Str) -> Treatment {
  parse_treatment(word) else fail expected("mix, pause, queue, cut or a share from 1% to 99%", word)
}

fn parse_treatment(word: Str) -> Treatment? {
  match word {
    "mix" => :mix
    "pause" => :pause
    "queue" => :queue
    "cut" => :cut
    else => {
      digits = try word.strip_suffix("%")
      :lower(try Percent.of(try digits.parse_digits(10)))
    }
  }
}

// Returns the file's text with these rules in it. Only the cells that differ are touched, so that
// comments, spacing and the order of the rows are kept.
pub fn rewrite(text: Str, edited: Rules) -> Text {
  var lines = syntax.split_lines(text)
  for line in read_lines(text) {
    before = cell_words(line.row)
    for offset, word in cell_words(edited.for_seats(line.seats).row(line.kind)) {
      if word != before[offset] {
        lines[line.index] = replace_word(lines[line.index], first_cell + offset, word)
      }
    }
  }

  lines.join("\n")
}

fn cell_words(row: Row) -> List<Text> {
  row.treats.map(treatment_word) + [expiry_word(row.expires)]
}

// Replaces the word at this position. Whatever follows stays in its column, if there's room.
fn replace_word(line: Str, position: Size, word: Str) -> Text {
  var start = 0, end = 0
  for earlier in syntax.words_of(line)[..position + 1] {
    start = line.size - line[end..].trim_start().size
    end = start + earlier.size
  }

  rest = line[line.skip(end, " ")..]
  room = line.size - rest.size - start
  padded = if line[end..].starts_with(" ") { "{word} ".pad_end(room) } else { "{word}" }
  "{line[..start]}{padded}{rest}"
}

pub fn treatment_word(treatment: Treatment) -> Text {
  if treatment is :lower(share) { "{share}%" } else { "{treatment}" }
}

pub fn expiry_word(expires: Span?) -> Text {
  if expires is some(span) { timing.format_span(span) } else { "never" }
}
