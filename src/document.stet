// A text file, and what it held when it was last read or saved.
import io
import ./syntax { Mistake }

pub type Document { path: Path, pub readonly text: Text }

pub fn Document.read(path: Path) -> Document {
  text = io.read_text(path) catch e { fail Mistake { message: e.unquoted() } }
  Document { path, text }
}

// The file's name, without its folder.
pub fn Document.name(self) -> Text {
  whole = @path.display()
  whole.cut_last('/').1 else whole
}

// Parses the text, and adds the file's path to any mistake in it.
pub fn Document.parse<T: Owned>(self, parser: fn(Str) -> T fails Mistake) -> T {
  parser(@text) catch e { fail Mistake { message: "{@path.display()}: {e.message}" } }
}
