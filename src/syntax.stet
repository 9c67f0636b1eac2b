// What the rules file and the scenario files share: lines of words, with comments after a #.
import ./rules { Kind }
import ./timing { Span }

// What's wrong with a file, in words for the engineer.
pub data Mistake { message: Text }

pub fn expected(wanted: Str, found: Str) -> Mistake {
  Mistake { message: "expected {wanted}, but found \"{found}\"" }
}

// Splits a file so that joining its lines with "\n" gives it back exactly.
pub fn split_lines(text: Str) -> List<Text> { text.split('\n').map(line => "{line}") }

pub fn words_of(line: Str) -> List<Str> { line.cut('#').0.words().list() }

// Calls `handle` with the index and the words of each line that has any, and adds the line's number
// to its failure.
pub fn each_line(text: Str, handle: fn(Size, [Str]) fails Mistake) {
  for index, line in split_lines(text.trim_prefix("\u{feff}")) {
    // Otherwise a comment would swallow what an editor shows as the next lines.
    if line.trim().has('\r') {
      fail on_line(index, "a line has to end with LF or CR LF, and not with CR alone")
    }

    words = words_of(line)
    if words.is_empty() { continue }
    handle(index, words) catch e { fail on_line(index, e.message) }
  }
}

fn on_line(index: Size, message: Str) -> Mistake {
  Mistake { message: "line {index + 1}: {message}" }
}

pub fn read_kind(word: Str) -> Kind {
  Kind.from_name(word) else fail expected("call, direction, chime or music", word)
}

pub fn read_span(word: Str) -> Span {
  timing.parse_span(word) else fail expected("a length such as 4s or 300ms", word)
}
