// A text file, and what it held when it was last read or saved.
import io
import ./syntax { Mistake }

pub type Document { pub readonly path: Path, pub readonly text: Text }

pub fn Document.read(path: Path) -> Document {
  text = io.read_text(path) catch e { fail Mistake { message: e.unquoted() } }
  Document { path, text }
}

// Reads the file again. A pipe or a device can only be read once, so what it gave is kept.
pub fn Document.reloaded(self) -> Document {
  found = io.stat(@path) catch e { fail Mistake { message: e.unquoted() } }
  if found is some(stat) and stat.kind is not :file | :folder { return self }
  Document.read(@path)
}

// The file's name, without its folder.
pub fn Document.name(self) -> Text {
  whole = @path.display()
  whole.cut_last('/').1 else whole
}

// Parses the text, and adds the file's path to any mistake in it.
pub fn Document.parse<T: Owned>(self, parser: fn(Str) -> T fails Mistake) -> T {
  parser(@text) catch e { fail Mistake { message: "{@path.display()}: {e.message}" } }
}

// Replaces the file's text, unless someone else has changed or removed the file since it was read.
pub fn Document.save(edit self, take text: Text) {
  io.update(@path, had => {
    // The file may hold the new text already, if an earlier try failed at its last step.
    if had != some(@text.bytes) and had != some(text.bytes) {
      fail Mistake { message: "{@path.display()} has changed since it was loaded" }
    }

    copy text.bytes
  }) catch io.Error(e) {
    fail Mistake { message: e.unquoted() }
  }

  @text = text
}
