// The tests in this folder type into the whole interface, with no terminal and on a fake disk. This
// file has what they share.
import system { FakeDisk }
import extra/term_ui as ui
import ../app { App }
import ../bench { Bench }
import ../explain
import ../samples
import ../timing
import ../view

pub const up = "\x1b[A"
pub const down = "\x1b[B"
pub const right = "\x1b[C"
pub const left = "\x1b[D"
pub const end = "\x1b[F"

// Opens the table, and makes the front's directions expire after 10s.
pub const expire = "3{down}{right.repeat(4)} "

// Opens the table, and gives the front's directions a timeout of 15s.
pub const time_out = "3{down}{right.repeat(5)} +++++"

// Opens the table, and makes the front's calls cut its directions.
pub const call_cuts = "3{right}  "

// Opens the table, and makes a call lower the rear's music less.
pub const louder_in_rear = "3{down.repeat(4)}{right.repeat(3)}+"

pub fn disk_with_rules() -> FakeDisk {
  var disk = FakeDisk.new()
  disk.files["car.rules"] = copy samples.test_car.bytes
  disk
}

with Fs, Disk, FileInfo, FileControl = disk_with_rules()

fn write_file(path: Path, text: Str) {
  Fs.files[path.display().trim_prefix("./")] = copy text.bytes
}

// One that fails, and one that passes.
pub fn two_examples() -> List<(Path, Text)> {
  [("lost.events", samples.lost_radio), ("junction.events", samples.busy_junction)]
}

pub data Desk { state: App, session: ui.Session }

// Writes scenarios with these paths and texts, and loads them with car.rules.
pub fn Desk.new(scenarios: [(Path, Text)], width: Int = 80, height: Int = 24) -> Desk {
  for (path, text) in scenarios { write_file(path, text) }
  Desk {
    state: App(Bench.load("car.rules", scenarios.map(((path, _)) => path))),
    session: ui.Session.new((width, height)),
  }
}

// Returns the text on the screen after these keys.
pub fn Desk.press(edit self, keys: Str) -> Text {
  @session.send_keys(keys)
  frame =
    @session.render((edit provider) => with ui.View = edit provider { view.show(edit @state) })
  frame.text()
}

// Returns the screen after a reload that finds this text in the chosen scenario's file.
pub fn Desk.reload(edit self, text: Str) -> Text {
  write_file(@state.trial().file.path, text)
  @press("r")
}

pub fn Desk.step_words(self) -> Text {
  "{timing.format_time(@state.step().at)} {explain.cause(@state.step())}"
}

pub fn front_panel(screen: Str) -> Text { panel(screen, 0) }

pub fn rear_panel(screen: Str) -> Text { panel(screen, 1) }

// The lines of one of two panels that are side by side, with single spaces and no blank ones.
fn panel(screen: Str, side: Size) -> Text {
  lines = screen.lines().filter(line => line.contains("││"))
  cells = lines.map(line => line.trim_prefix("│").trim_suffix("│").split_text("││").list()[side])
  cells.filter(cell => not cell.is_blank()).map(cell => cell.words().list().join(" ")).join("\n")
}
