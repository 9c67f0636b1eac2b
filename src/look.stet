// The styles that the screens share, and how they fit a scenario's name in.
import unicode
import extra/term_ui as ui
import extra/tui { Style }

pub const plain = Style {}
pub const strong = Style { bold: true }
pub const chosen = Style { reverse: true, bold: true }
pub const muted = Style { dim: true }
pub const good = Style { color: :green }
pub const bad = Style { color: :red, bold: true }
pub const edited = Style { color: :yellow, bold: true }

// A name that's too wide loses its middle, since it's often the end that tells two apart.
pub fn shorten(name: Str, columns: Int) -> Text {
  if unicode.display_width(name) <= columns { return name }
  head = unicode.truncate(name, columns / 2, ellipsis: "")
  head + unicode.truncate_start(name[head.size..], columns - unicode.display_width(head))
}

// The corner and the space at each end of a panel's title.
const title_spacing = 4

// A panel whose title has a scenario's name between `before` and `after`.
pub fn named_panel(before: Str, name: Str, after: Str, height: ui.Length, children: fn()) {
  ui.with_size(height: height, (width, _) => {
    room = width - title_spacing - unicode.display_width(before + after)
    ui.panel("{before}{shorten(name, room)}{after}", children)
  })
}
