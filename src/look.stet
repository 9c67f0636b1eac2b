// The styles that the screens share.
import extra/tui { Style }

pub const plain = Style {}
pub const strong = Style { bold: true }
pub const chosen = Style { reverse: true, bold: true }
pub const muted = Style { dim: true }
pub const good = Style { color: :green }
pub const bad = Style { color: :red, bold: true }
pub const edited = Style { color: :yellow, bold: true }
