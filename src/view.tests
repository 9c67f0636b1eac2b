// These tests type into the whole interface, with no terminal and with the examples on a fake disk.
import file_details
import system { FakeDisk }
import unicode
import ./bench { Bench }
import ./explain
import ./samples
import ./timing

const up = "\x1b[A"
const down = "\x1b[B"
const right = "\x1b[C"
const left = "\x1b[D"
const end = "\x1b[F"

fn disk_with_rules() -> FakeDisk {
  var disk = FakeDisk.new()
  disk.files["car.rules"] = copy samples.test_car.bytes
  disk
}

with Fs, Disk, FileInfo, FileControl = disk_with_rules()

type Desk { state: App, session: ui.Session }

// Writes scenarios with these paths and texts, and loads them with car.rules.
fn Desk.new(scenarios: [(Path, Text)], width: Int = 80, height: Int = 24) -> Desk {
  for (path, text) in scenarios { write_file(path, text) }
  Desk {
    state: App(Bench.load("car.rules", scenarios.map(((path, _)) => path))),
    session: ui.Session.new((width, height)),
  }
}

fn write_file(path: Path, text: Str) {
  Fs.files[path.display().trim_prefix("./")] = copy text.bytes
}

// One that fails, and one that passes.
fn two_examples() -> List<(Path, Text)> {
  [("lost.events", samples.lost_radio), ("junction.events", samples.busy_junction)]
}

// Returns the text on the screen after these keys.
fn Desk.press(edit self, keys: Str) -> Text {
  @session.send_keys(keys)
  frame = @session.render((edit provider) => with ui.View = edit provider { show(edit @state) })
  frame.text()
}

test "the arrows and Space step through a replay, and stop at its ends" {
  var desk = Desk(two_examples())
  expect desk.press(left).contains("lost.events: step 0 of 9")
  expect desk.press(" {right}{down}").contains("step 3 of 9")
  expect desk.press("{left}{up}").contains("step 1 of 9")
  expect desk.press("{end}{right}").contains("step 9 of 9")
}

test "a step is marked by whether its expectations hold" {
  var desk = Desk(two_examples(), width: 120, height: 50)
  lines = desk.press("").lines().map(line => line.words().list().join(" "))
  expect lines.any(line => line.contains("✓ 0:13 keep-right ends"))
  expect lines.any(line => line.contains("✗ 1:45 mum ends turn-left playing 50, mum ended"))
}

test "the silent radio lists both of its reasons, while the rear only lowers it" {
  var desk = Desk(two_examples())
  screen = desk.press(right.repeat(7))
  for text in [
    "turn-left: direction pauses music",
    "mum: call pauses music",
    "mum: call pauses direction",
    "turn-left: direction queues chime",
    "1.5s left, expires at 0:53",
    "mum: call lowers music to 30%",
    "lowered 15",
  ] {
    expect screen.contains(text)
  }
}

test "stepping back shows the car as it was" {
  var desk = Desk(two_examples(), width: 100, height: 50)
  before = desk.press(right.repeat(4))
  expect before.contains("ended at 0:13")
  expect desk.press(right.repeat(3) + left.repeat(3)) == before
}

test "f goes to the failure, where the radio's last reason is shown" {
  var desk = Desk(two_examples())
  screen = desk.press(each("f", "ff"))
  expect screen.contains("✗ line 14: expected radio playing 40 in the front, but it's paused")
  expect screen.contains("turn-left: direction pauses music")
  expect not screen.contains("mum: call pauses music")
}

test "the scenarios are listed with their verdicts and failures" {
  var desk = Desk(two_examples())
  screen = desk.press("2")
  for text in ["1 of 2 failing", "✗ 1 of 3 failed, 1 stuck", "✓ 5 met", "line 14: expected radio"] {
    expect screen.contains(text)
  }

  expect desk.press(down).contains("None.")
}

test "scenarios with one name in different folders can be told apart" {
  var desk =
    Desk([("mon/drive.events", samples.lost_radio), ("tue/drive.events", samples.busy_junction)])
  expect desk.press("").contains("mon/drive.events: step 0")
  expect desk.press(" p").contains("expected by mon/drive.events")

  screen = desk.press("2")
  for text in ["mon/drive.events ✗", "tue/drive.events ✓", "Failures in mon/drive.events"] {
    expect screen.contains(text)
  }
}

// It has an unmet expectation and nothing stuck, so its verdict is short.
const late_radio: Str = samples.lost_radio + "1:50  front  end turn-left\n"

fn long_name(run: Int) -> Text { "2027-01-07-test-car-motorway-north-run-{run}.events" }

fn with_long_names() -> List<(Path, Text)> {
  [("./{long_name(1)}", late_radio), ("./{long_name(2)}", samples.busy_junction)]
}

test "long names are whole if there's room" {
  var desk = Desk(with_long_names(), width: each(80, 120))
  screen = desk.press(each("2", "3", "{louder_in_rear}u"))
  expect screen.contains("{long_name(1)} ✗ 1 of 3 failed")
  expect screen.contains("{long_name(2)} ✓ 5 met") and screen.contains("Your edits")
}

// Opens the table, and makes a call lower the rear's music less.
const louder_in_rear = "3{down.repeat(4)}{right.repeat(3)}+"

test "long names lose their middles if the other columns need the room" {
  var desk = Desk(with_long_names())
  screen = desk.press(louder_in_rear + each("", "2"))
  expect screen.contains(
    "2027-01-07-test-car-…y-north-run-1.events ✗ 1 of 3 failed change it from 0:31"
  )
  expect screen.contains("2027-01-07-test-car-…y-north-run-2.events ✓ 5 met         change nothing")
}

test "a name that's too long for a panel's title loses its middle there too" {
  var desk = Desk([("./2027-{"north-".repeat(20)}run-1.events", late_radio)])
  (key, start, finish) = each(
    ("1", "╭ 2027-north", "run-1.events: step 0 of 10 ╮"),
    ("2", "╭ Failures in 2027-north", "run-1.events ╮"),
  )

  expect desk.press(key).lines().any(line => line.starts_with(start) and line.ends_with(finish))
}

type Columns = Int where 80 <= it <= 130
type Repeats = Int where 0 <= it <= 39  // A file's name has at most 255 bytes.

test "a name has all the room that the other columns leave, and only loses its middle" (
  width: Columns,
  repeats: Repeats,
  is_ascii: Bool,
  has_scrollbar: Bool,
) {
  name = "0123456789{(if is_ascii { "abc" } else { "東e\u{301}" }).repeat(repeats)}.events"
  var scenarios: List<(Path, Text)> = [("./{name}", late_radio)]
  if has_scrollbar {
    for index in 0..20 { scenarios.push(("./{index}", "")) }
  }

  var desk = Desk(scenarios, width)
  for (keys, edits) in [("2", ""), (louder_in_rear, "change it from 0:31"), ("u", "")] {
    screen = desk.press(keys)
    row = screen.lines().first_where(line => line.starts_with("│0123"))
      else panic("it isn't listed")
    (shown, rest) =
      row.trim_prefix("│").cut_text(" ✗ 1 of 3 failed {edits.pad_end("Your edits".size)}")
    spare = unicode.display_width(rest else panic("another column is cut in {row}"))
    if shown == name { continue }

    // What's left is the scrollbar, the border, and perhaps half of a wide character.
    expect spare <= if is_ascii { 2 } else { 3 }
    (head, some(tail)) = shown.trim().cut_text("…") else panic("{shown} has no ellipsis")
    expect name.starts_with(head) and name.ends_with(tail)
    imbalance = (unicode.display_width(head) - unicode.display_width(tail)).abs()
    expect imbalance <= if is_ascii { 1 } else { 2 }
  }
}

test "Enter replays a scenario, from its first failure if it has one" {
  var desk = Desk(two_examples())
  expect desk.press("2\r").contains("lost.events: step 9 of 9")
  expect desk.press("2{down}\r").contains("junction.events: step 0 of 7")
  expect desk.press(down).contains("junction.events: step 1 of 7")
}

// Opens the table, and makes the front's directions expire after 10s.
const expire = "3{down}{right.repeat(4)} "

test "letting directions expire brings the radio back, and u undoes that" {
  var desk = Desk(two_examples())
  screen = desk.press("f{expire}")
  for text in [
    "10s*",
    "rules not saved",
    "0 of 2 failing",
    "In the front, direction can't begin or resume once it's 10s old.",
  ] {
    expect screen.contains(text)
  }

  // The replay has one more step, and is still at the end of the call.
  replayed = desk.press("1")
  for text in ["step 10 of 10", "expired at 0:40", "✓ 2 expectations met"] {
    expect replayed.contains(text)
  }

  expect not desk.press("3u").contains("*")
  expect desk.press("1").contains("step 9 of 9")
}

test "each scenario says what the edits do to it" {
  var desk = Desk(two_examples())
  screen = desk.press(expire)
  expect screen.contains("mend it") and screen.contains("change nothing")
  expect not desk.press("----").contains("break it")
  expect desk.press("-").contains("break it")
}

test "s saves the rules, which are then what edits are compared with" {
  var desk = Desk(two_examples())
  screen = desk.press("{expire}s")
  expect screen.contains("The rules are saved.") and not screen.contains("*")
  expect Fs.files["car.rules"] == samples.expiring_car
  expect desk.press(" ").contains("break it")
}

test "a save doesn't overwrite someone else's change, and doesn't lose the edits" {
  var desk = Desk(two_examples())
  Fs.files["car.rules"].extend("# A note.\n")
  screen = desk.press(expire + each("s", "qy"))
  expect screen.contains("Not saved: car.rules has changed") and screen.contains("10s*")
  expect Fs.files["car.rules"] == samples.test_car + "# A note.\n"
  expect not desk.session.has_quit()
  expect not desk.press(up).contains("Not saved")
}

test "q asks before it discards edits" {
  var desk = Desk(two_examples())
  expect desk.press("{expire}q").contains("Save the rules first?")
  expect not desk.press("\x1b").contains("Save the rules first?") and not desk.session.has_quit()

  (key, saved) = each(("y", samples.expiring_car), ("n", samples.test_car))
  _ = desk.press("q{key}")
  expect desk.session.has_quit() and Fs.files["car.rules"] == saved
}

test "p saves a step as expected, so that a later edit can break it" {
  var desk = Desk(two_examples())
  screen = desk.press("{right.repeat(6)}p")
  expect screen.contains("✓ 6 expectations met") and screen.contains("step 6 of 9")
  expect Fs.files["lost.events"].contains("0:31  rear   expect radio lowered 15\n")
  expect desk.press("p").contains("nothing more to pin")
  expect desk.press("3{down.repeat(4)}{right.repeat(3)}+").contains("break it")
}

test "p leaves the file alone if the step fails, or if someone else has changed the file" {
  var desk = Desk(two_examples())
  expect desk.press("fp").contains("would contradict")
  expect Fs.files["lost.events"] == samples.lost_radio

  Fs.files["lost.events"] = []
  expect desk.press("{left}p").contains("Not pinned: lost.events has changed")
  expect Fs.files["lost.events"].is_empty()
}

test "p refuses a step whose time is too late to write down" {
  text = "876600:00:00 front start belt chime for 1s"
  var desk = Desk([("lost.events", text)])
  expect desk.press("{end}p").contains("Not pinned") and Fs.files["lost.events"] == text
}

test "r takes in someone else's change to the rules, and keeps the edits" {
  var desk = Desk(two_examples())
  _ = desk.press("{expire}{left} ")
  Fs.files["car.rules"] = samples.test_car.replace("60%", "75%").replace("3s", "4s").into_bytes()
  expect desk.press("r").contains("The files are reloaded.")
  expect desk.press("s").contains("The rules are saved.")
  expect Fs.files["car.rules"]
    == samples.expiring_car
      .replace("60%", "75%")
      .replace("3s", "4s")
      .replace("pause  10s", "queue  10s")
}

test "r and s don't overwrite someone else's change to a cell that's been edited" {
  var desk = Desk(two_examples())
  _ = desk.press(expire)
  theirs = samples.test_car.replace("queue  pause  never", "queue  pause  20s")
  Fs.files["car.rules"] = copy theirs.bytes
  screen = desk.press("r")
  _ = desk.press("s")
  expect Fs.files["car.rules"] == theirs
  expect screen.contains("someone else's change replaced your edit: front direction's expires")
}

test "r reads a scenario again, and keeps what it had if that's damaged" {
  var desk = Desk(two_examples())
  Fs.files["lost.events"] = copy "0 both start radio musak".bytes
  screen = desk.press("{end}r")
  expect screen.contains("Not reloaded: lost.events: line 1") and screen.contains("step 9 of 9")

  Fs.files["lost.events"] = copy "0 both start radio music".bytes
  expect desk.press("r").contains("step 1 of 1")
}

// Returns the screen after a reload that finds this text in the chosen scenario's file.
fn Desk.reload(edit self, text: Str) -> Text {
  write_file(@state.trial().file.path, text)
  @press("r")
}

fn Desk.step_words(self) -> Text {
  "{timing.format_time(@state.step().at)} {explain.cause(@state.step())}"
}

test "r stays on a step whose line has moved, and goes back if it's deleted" {
  var text: Text = """
    0:00 front start radio music
    0:05 front start mum call
    0:06 front start turn-left direction for 3s
    0:07 front start office call
    0:10 front end mum
    0:12 front start low-fuel chime for 1s
    0:30 front end office
    """

  var desk = Desk([("drive.events", text)])
  _ = desk.press(right.repeat(5))

  text = "# A note.\n{text}"
  expect desk.reload(text).contains("step 5 of") and desk.step_words() == "0:10 mum ends"
  text = text.replace("radio music\n", "radio music\n0:01 front volume music 40\n")
  expect desk.reload(text).contains("step 6 of") and desk.step_words() == "0:10 mum ends"
  text = text.replace("0:10 front end mum\n", "")
  expect desk.reload(text).contains("step 5 of") and desk.step_words() == "0:07 office starts"
}

test "r tells two steps with the same time apart" {
  text = """
    0:05 front start mum call
    0:06 front start turn-left direction for 3s
    0:10 front end mum
    0:10 front start office call
    """

  var desk = Desk([("drive.events", text)])
  index = each(3, 4)
  _ = desk.press(right.repeat(index))
  expect desk.reload("# A note.\n".repeat(3) + text).contains("step {index} of 4")
  expect desk.reload(text).contains("step {index} of 4")
}

test "r counts identical lines, and goes to the last step at that time if too few are left" {
  (same, other) = ("5 front volume music 10\n", "5 rear volume music 10\n")
  var desk = Desk([("drive.events", same.repeat(3))])
  _ = desk.press(right.repeat(2))
  expect desk.reload(other + same.repeat(3)).contains("step 3 of 4")
  expect desk.reload(same + other.repeat(3) + "6 front volume music 10").contains("step 4 of 5")
}

test "r stays where a source finishes, for as long as it finishes then" {
  text = """
    0:00 front start belt chime for 2s
    0:00 rear start door chime for 3s
    0:02 front start radio music
    """

  var desk = Desk([("drive.events", text)])
  _ = desk.press(right.repeat(3))
  _ = desk.reload("# A note.\n{text}")
  expect desk.step_words() == "0:02 belt finishes"
  _ = desk.reload(text.replace("3s", "2s"))
  expect desk.step_words() == "0:02 belt finishes, door finishes"
  _ = desk.reload(text)
  expect desk.step_words() == "0:02 belt finishes"

  // Another source's finishing at that time isn't the same step.
  _ = desk.reload(text.replace("2s", "1s").replace("3s", each("2s", "3s")))
  expect desk.step_words() == "0:02 radio starts"
}

test "any keys on a screen of any size leave files that load" (
  columns: u8,
  rows: u8,
  choices: List<u8>,
) {
  set_time_limit(120s)
  var desk = Desk(two_examples(), width: Int(columns), height: Int(rows))
  _ = desk.press("")
  for choice in choices {
    events = desk.session.active_events()
    desk.session.send_event(events[choice % events.size])
    _ = desk.press("")
  }

  expect desk.state.bench.reloaded().saved_priorities == desk.state.bench.saved_priorities
}

// The lines of the front's panel, with single spaces and no blank ones.
fn front_panel(screen: Str) -> Text {
  lines = screen.lines().filter(line => line.contains("││"))
  cells = lines.map(line => line.trim_prefix("│").cut_text("││").0.words().list().join(" "))
  cells.filter(each => not each.is_empty()).join("\n")
}

// Opens the table, and makes the front's calls cut its directions.
const call_cuts = "3{right}  "

test "a source that's cut says when and why, holds nobody back, and can be pinned" {
  var desk = Desk([("short.events", samples.short_call)])
  expect desk.press(call_cuts).contains("In the front, call cuts direction.")
  expect front_panel(desk.press("1{right.repeat(3)}")) == """
    ‖ radio music paused
    mum: call pauses music
    ► mum call playing 50
    / turn-left cut at 0:31
    mum: call cuts direction
    """

  expect front_panel(desk.press(right)) == """
    ► radio music playing 50
    · mum ended at 0:36
    / turn-left cut at 0:31
    mum: call cuts direction
    """

  _ = desk.press("p")
  expect Fs.files["short.events"].contains("0:36  front  expect turn-left cut\n")
  expect desk.press("r").contains("✓ 3 expectations met")
}

test "p says if it has pinned under unsaved rules" {
  text = samples.short_call + "0:40 front end turn-left\n"
  var desk = Desk([("a.events", text)])
  (save, notice) = each(
    ("", "Pinned under unsaved rules, in a.events."),
    ("s", "This step is now expected by a.events."),
  )

  expect desk.press("{call_cuts}{save}1{end}p").contains(notice)
  pinned = Fs.files["a.events"].utf8_lossy().trim_prefix(text)
  expect pinned.count(" expect ") == 3 and pinned.contains("expect turn-left cut\n")
  expect desk.press("p").contains("There's nothing more to pin at this step.")
}

test "a source that's waiting behind a cut lists that cell" {
  var desk = Desk([("turn.events", samples.missed_turn)])
  expect front_panel(desk.press("{call_cuts}1{right.repeat(3)}"))
    .contains("○ turn-right direction waiting\noffice: call cuts direction")
}

// Opens the table, and gives the front's directions a timeout of 15s.
const time_out = "3{down}{right.repeat(5)} +++++"

test "the whole table fits 80 columns" {
  var desk = Desk(two_examples())
  lines = desk.press(time_out).lines().map(line => line.words().list().join(" "))
  for line in [
    "│ call direction chime music expires timeout │",
    "│front direction mix queue queue pause never 15s* │",
    "│In the front, direction is cut if it's still there 15s after it began. │",
  ] {
    expect lines.has(line)
  }
}

test "a timeout is shown while it runs, and as the reason once it's up" {
  var desk = Desk([("short.events", samples.short_call)])
  expect front_panel(desk.press("{time_out}1{right.repeat(4)}")) == """
    ‖ radio music paused
    turn-left: direction pauses music
    ► turn-left direction playing 50
    times out at 0:45
    · mum ended at 0:36
    """

  expect front_panel(desk.press(end)) == """
    ► radio music playing 50
    / turn-left cut at 0:45
    timed out after 15s
    · mum ended at 0:36
    """

  expect desk.step_words() == "0:45 turn-left times out"
}

test "a source that's waiting has no timeout running" {
  var desk = Desk([("turn.events", samples.missed_turn)])
  screen = desk.press("{time_out}1{right.repeat(3)}")
  expect screen.contains("3s left, expires at 0:35") and not screen.contains("times out")
}

// The table's text, with the front's calls cutting its directions.
fn with_cut(text: Str) -> Text {
  text.replace("queue  pause      50%    pause", "queue  cut        50%    pause")
}

test "s only adds the timeouts once one is set, and r merges them with someone else's change" {
  var desk = Desk(two_examples())
  _ = desk.press("{call_cuts}s")
  expect Fs.files["car.rules"] == with_cut(samples.test_car)

  _ = desk.press("{down}{right.repeat(4)} ")
  share = each("30%", "35%")
  if share == "35%" {
    Fs.files["car.rules"] = with_cut(samples.test_car).replace("30%", share).into_bytes()
    expect desk.press("s").contains("Not saved: car.rules has changed")
    expect desk.press("r").contains("The files are reloaded.")
  }

  expect desk.press("s").contains("The rules are saved.")
  expect Fs.files["car.rules"] == with_cut(samples.timed_car).replace("30%", share)
}

test "r keeps someone else's timeout, and names the edit that it replaced" {
  var desk = Desk(two_examples())
  _ = desk.press(time_out)
  Fs.files["car.rules"] = copy samples.timed_car.bytes
  expect desk.press("r").contains("replaced your edit: front direction's timeout")
  expect desk.state.bench.priorities == samples.timed_rules(10s)
}

test "r stays where a source times out, even if its timeout has changed" {
  Fs.files["car.rules"] = copy samples.timed_car.bytes
  var desk = Desk([("drive.events", "0 front start a direction\n10 front start radio music")])
  _ = desk.press(right.repeat(2))
  Fs.files["car.rules"] = samples.timed_car.replace("never    10s", "never    6s").into_bytes()
  _ = desk.reload("4 front start a direction\n10 front start radio music")
  expect desk.step_words() == "0:10 a times out"
}

const stuck_turn = "turn-left is stuck in the front since 0:30, and holds radio"

test "a stuck source fails its scenario, with no expectation or with all of them met" {
  met = each("", "0:36 front expect radio paused")
  var desk = Desk([("short.events", samples.short_call + met)])
  screen = desk.press("2")
  for text in ["1 of 1 failing", "short.events ✗ 1 stuck ", stuck_turn] {
    expect screen.contains(text)
  }

  expect not screen.contains("None.")
}

test "f and Enter go to the last step if a source is stuck, and p refuses just that step" {
  var desk = Desk([("short.events", samples.short_call)])
  screen = desk.press(each("f", "ff", "2\r"))
  expect desk.step_words() == "0:36 mum ends"
  expect screen.contains("✗ 0:36 mum ends") and screen.contains("✗ {stuck_turn}")
  expect desk.press("p").contains("Not pinned: turn-left is stuck here.")
  expect Fs.files["short.events"] == samples.short_call

  expect not desk.press(left).contains("stuck")
  expect desk.press("p").contains("This step is now expected")
}

const unheard_belt: Str = "0:00 front start turn-left direction\n" + samples.belt_alone

test "a direction that outlasts every ding is stuck, until a line ends it" {
  var desk = Desk([("lost.events", unheard_belt)])
  screen = desk.press("2")
  for text in ["1 of 1 failing", "✗ 1 stuck", "turn-left is stuck in the front since 0:00 "] {
    expect screen.contains(text)
  }

  expect desk.press("1fp").contains("Not pinned: turn-left is stuck here.")
  expect desk.step_words() == "0:23 belt expires" and Fs.files["lost.events"] == unheard_belt
  expect desk.reload(unheard_belt + "0:30 front end turn-left").contains("0 of 1 failing")
}

test "a direction that cuts the radio or mixes with it is still stuck, and a timeout mends it" {
  var desk = Desk([("short.events", samples.short_call)])
  (keys, rule, verdict) = each(
    ("{right.repeat(3)}  ", "direction cuts music", "✗ 1 stuck change it from 0:30"),
    ("{right.repeat(3)}   ", "direction mixes with music", "✗ 1 stuck change it from 0:30"),
    ("{right.repeat(5)} ", "10s after it began", "none yet mend it"),
  )

  screen = desk.press("3{down}{keys}").words().list().join(" ")
  expect screen.contains(rule) and screen.contains("short.events {verdict}")
}

test "stuck sources come after the unmet expectations" {
  text = samples.lost_radio.replace(
    "0:13  front  expect radio playing",
    "0:13  front  expect radio lowered",
  )
  var desk = Desk([("lost.events", text)])
  expect desk.press("f").contains("step 4 of 9")
  expect desk.press("f").contains("but it's paused (and 1 more)")
  expect desk.press("f").contains("step 4 of 9")

  lines = desk.press("2").lines()
  first = lines.find_where(line => line.contains("line 8:")) else panic("it isn't listed")
  expect lines[first + 1].contains("line 14:") and lines[first + 2].contains(stuck_turn)
}

test "a source that holds hundreds leaves the panels in view, and the failures name them all" {
  text = List.filled_by(400, n => "0 front start turn-{n} direction\n").join("")
  var desk = Desk([("pile.events", text)])
  screen = desk.press("f")
  expect screen.contains("and holds turn-1, turn-2,") and screen.contains("► turn-0 direction")
  expect desk.press("2\t{end}").contains("turn-398, turn-399")
}

test "README's walk mends both lost radios, by a timeout or by a cut" {
  var desk = Desk([
    ("busy-junction.events", samples.busy_junction),
    ("lost-radio.events", samples.lost_radio),
    ("missed-turn.events", samples.missed_turn),
    ("short-call.events", samples.short_call),
    ("stopped-in-call.events", samples.stopped_in_call),
    ("volume-while-lowered.events", samples.volume_while_lowered),
  ])

  for (keys, text) in [
    ("", "2 of 6 failing"),
    ("2{down}\r", "lasts until it's ended"),
    ("2{down}{down}", "turn-left is stuck in the front since 0:30, and holds radio"),
    (expire, "1 of 6 failing"),
    ("-----", "break it"),
    ("u{right} ", "0 of 6 failing"),
    ("1{end}", "timed out after 10s"),
    ("3u{up}{left.repeat(4)}  ", "0 of 6 failing"),
    ("1{end}", "mum: call cuts direction"),
  ] {
    expect desk.press(keys).contains(text)
  }
}

test "p pins a repeat, and r stays there" {
  var desk = Desk([("belt.events", samples.belt)])
  expect desk.press(right.repeat(4)).contains("step 4 of 7")
  expect desk.step_words() == "0:15 belt repeats"
  expect desk.press("p").contains("This step is now expected")
  expect Fs.files["belt.events"]
    == samples.belt + "0:15  front  expect radio lowered 30\n0:15  front  expect belt playing 50\n"

  screen = desk.press("r")
  expect screen.contains("✓ 2 expectations met") and screen.contains("step 4 of 7")
}

test "a chime that's stopped between two dings is listed, shown and pinned as stopped" {
  text = samples.belt_alone + "0:12 front stop belt\n"
  var desk = Desk([("belt.events", text)])
  screen = desk.press(end)
  expect screen.contains("step 3 of 3") and screen.contains("belt stopped")
  expect front_panel(screen) == "■ belt stopped at 0:12"
  expect desk.press("p").contains("✓ 1 expectation met")
  expect Fs.files["belt.events"] == text + "0:12  front  expect belt stopped\n"
}

test "p refuses a step that a repeat follows at the same time" {
  var desk = Desk([("two.events", samples.two_chimes)])
  expect desk.press("{right.repeat(3)}p").contains("Not pinned: a repeats next, at this same time.")
  expect desk.press("{right}p").contains("Not pinned: b repeats next, at this same time.")
  expect Fs.files["two.events"] == samples.two_chimes

  screen = desk.press("{right}p")
  expect screen.contains("✓ 2 expectations met") and screen.contains("step 5 of 7")
  expect Fs.files["two.events"]
    == samples.two_chimes + "0:02  front  expect a playing 50\n0:02  front  expect b waiting\n"
}

test "p pins a step that a later repeat follows, and a repeat that a line follows at once" {
  var desk = Desk([("belt.events", samples.belt + "0:15 front end belt\n")])
  index = each(3, 4)
  screen = desk.press("{right.repeat(index)}p")
  expect screen.contains("✓ 2 expectations met") and screen.contains("step {index} of 5")
}

test "an edit to the rules stays on the same one of the steps at one time" {
  var desk = Desk([("two.events", samples.two_chimes)])
  index = each(3, 4, 5)
  expect desk.press("{right.repeat(index)}{expire}1").contains("step {index} of 7")
}

test "r stays on a repeat for as long as that chime repeats then, in any of those seats" {
  text = """
    0:00 both start belt chime for 1s every 5s times 3
    0:00 front start door chime for 1s every 5s times 2
    0:05 front start radio music
    """

  var desk = Desk([("drive.events", text)])
  _ = desk.press(right.repeat(5))
  expect desk.step_words() == "0:05 belt repeats"

  (before, after, words) = each(
    ("0:00 front", "0:00 front expect belt playing\n# A note.\n0:00 front", "belt repeats"),
    ("0:00 both", "0:00 front volume music 9\n0:00 both", "belt repeats"),
    ("for 1s every 5s times 3", "for 2s every 2.5s times 9", "belt repeats"),
    ("0:05", "0:03 front end belt\n0:05", "belt repeats"),
    ("0:05", "0:03 both end belt\n0:05", "radio starts"),
  )

  _ = desk.reload(text.replace(before, after))
  expect desk.step_words() == "0:05 {words}"
}

test "r tells the front's repeat from the rear's" {
  start = "start belt chime for 1s every 5s times 2\n"
  var desk = Desk([("drive.events", "0 front {start}0 rear {start}")])
  index = each(4, 5)
  _ = desk.press(right.repeat(index))
  expect desk.reload("0 rear {start}0 front {start}").contains("step {9 - index} of 6")
}

fn rear_panel(screen: Str) -> Text {
  cells = screen.lines().filter_map(line => line.cut_text("││").1)
  rows = cells.map(each => each.trim_suffix("│").words().list().join(" "))
  rows.filter(each => not each.is_empty()).join("\n")
}

test "a stop after the last ding of a new start changes nothing, though the old one had more" {
  text = samples.belt_alone + """
    0:12 front stop belt
    0:13 front start belt chime for 1s every 2s times 2
    0:17 front stop belt
    """

  var desk = Desk([("belt.events", text)])
  screen = desk.press(end)
  expect screen.contains("step 8 of 8") and desk.state.step().outcomes == []
  expect front_panel(screen) == "· belt ended at 0:16"
}

test "a stop in both seats leaves the rear's chime ended, if that has had its last ding" {
  text = samples.belt_alone + """
    0:10 rear start belt chime for 1s every 2s times 2
    0:14 both stop belt
    """

  var desk = Desk([("belt.events", text)])
  screen = desk.press(end)
  expect screen.contains("step 6 of 6")
  expect front_panel(screen) == "■ belt stopped at 0:14"
  expect rear_panel(screen) == "· belt ended at 0:13"
}

test "a stop shows during the last ding, but not after it or once a start has replaced the chime" {
  (lines, count, panel) = each(
    ("0:20 front stop belt", 6, "■ belt stopped at 0:20"),
    ("0:21 front stop belt", 7, "· belt ended at 0:21"),
    ("0:12 front start belt music for 1s\n0:14 front stop belt", 5, "· belt ended at 0:13"),
  )

  var desk = Desk([("belt.events", samples.belt_alone + lines)])
  screen = desk.press(end)
  expect screen.contains("step {count} of {count}") and front_panel(screen) == panel
}

test "a muted direction has the speakers, and is heard after its deadline if it's turned up" {
  text = """
    0:00 front volume direction 0
    0:01 front start turn-left direction for 20s within 5s
    0:10 front volume direction 40
    """

  var desk = Desk([("muted.events", text)])
  expect front_panel(desk.press(right.repeat(2)))
    == "► turn-left direction playing 0\nthe user: direction volume is 0\n20s left"
  expect front_panel(desk.press(right)) == "► turn-left direction playing 40\n11s left"

  screen = desk.press(right)
  expect screen.contains("step 4 of 4") and front_panel(screen) == "· turn-left ended at 0:21"
}

test "a step with unmet expectations and stuck sources in both seats counts and lists them all" {
  text = """
    0:00 both start radio music
    0:05 both start turn-left direction
    0:06 both expect radio playing
    """

  var desk = Desk([("both.events", text)])
  expect desk.press("f")
    .contains("✗ line 3: expected radio playing in the front, but it's paused (and 3 more)")
  expect desk.press("p").contains("Not pinned: it would contradict an expectation here.")

  screen = desk.press("2")
  expect screen.contains("✗ 2 of 2 failed, 2 stuck")
  listed = screen.lines().filter(line => line.contains(" in the "))
  expect listed.map(line => Text(line.trim_prefix("│").trim_suffix("│").trim())) == [
    "line 3: expected radio playing in the front, but it's paused",
    "line 3: expected radio playing in the rear, but it's lowered 20",
    "turn-left is stuck in the front since 0:05, and holds radio",
    "turn-left is stuck in the rear since 0:05, and holds radio",
  ]
}

test "p leaves the old text under a scenario's other hard link" {
  var desk = Desk([("a.events", samples.belt_alone)])
  file_details.make_hard_link("a.events", "b.events")
  _ = desk.press("{right}p")
  expect io.read_text("a.events") == samples.belt_alone + "0:10  front  expect belt playing 50\n"
  expect io.read_text("b.events") == samples.belt_alone
}

test "r stays on a stop, whether or not it still drops a repeat" {
  text = samples.belt_alone + "0:17 front stop belt\n0:17 front start radio music"
  var desk = Desk([("lost.events", text)])
  _ = desk.press(right.repeat(5))
  _ = desk.reload(text.replace("times 3", "times 2"))
  expect desk.step_words() == "0:17 user stops belt"
}
