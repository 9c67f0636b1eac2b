// The styles that the screens share, and how they fit a scenario's name in.
import unicode
import extra/tui { Style }

pub const plain = Style {}
pub const strong = Style { bold: true }
pub const chosen = Style { reverse: true, bold: true }
pub const muted = Style { dim: true }
pub const good = Style { color: :green }
pub const bad = Style { color: :red, bold: true }
pub const edited = Style { color: :yellow, bold: true }

// A name that's too wide loses its middle, since it's often the end that tells two apart.
pub fn shorten(name: Str, columns: Int) -> Text {
  if unicode.display_width(name) <= columns { return name }
  head = unicode.truncate(name, columns / 2, ellipsis: "")
  head + unicode.truncate_start(name[head.size..], columns - unicode.display_width(head))
}
