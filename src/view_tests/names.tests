// How scenarios' names are told apart, and fitted in.
import unicode
import ../samples
import ./desk { Desk, louder_in_rear }

with Fs, Disk, FileInfo, FileControl = desk.disk_with_rules()

test "scenarios with one name in different folders can be told apart" {
  var desk =
    Desk([("mon/drive.events", samples.lost_radio), ("tue/drive.events", samples.busy_junction)])
  expect desk.press("").contains("mon/drive.events: step 0")
  expect desk.press(" p").contains("expected by mon/drive.events")

  screen = desk.press("2")
  for text in ["mon/drive.events ✗", "tue/drive.events ✓", "Failures in mon/drive.events"] {
    expect screen.contains(text)
  }
}

// It has an unmet expectation and nothing stuck, so its verdict is short.
const late_radio: Str = samples.lost_radio + "1:50  front  end turn-left\n"

fn long_name(run: Int) -> Text { "2027-01-07-test-car-motorway-north-run-{run}.events" }

fn with_long_names() -> List<(Path, Text)> {
  [("./{long_name(1)}", late_radio), ("./{long_name(2)}", samples.busy_junction)]
}

test "long names are whole if there's room" {
  var desk = Desk(with_long_names(), width: each(80, 120))
  screen = desk.press(each("2", "3", "{louder_in_rear}u"))
  expect screen.contains("{long_name(1)} ✗ 1 of 3 failed")
  expect screen.contains("{long_name(2)} ✓ 5 met") and screen.contains("Your edits")
}

test "long names lose their middles if the other columns need the room" {
  var desk = Desk(with_long_names())
  screen = desk.press(louder_in_rear + each("", "2"))
  expect screen.contains(
    "2027-01-07-test-car-…y-north-run-1.events ✗ 1 of 3 failed change it from 0:31"
  )
  expect screen.contains("2027-01-07-test-car-…y-north-run-2.events ✓ 5 met         change nothing")
}

test "a name that's too long for a panel's title loses its middle there too" {
  var desk = Desk([("./2027-{"north-".repeat(20)}run-1.events", late_radio)])
  (key, start, finish) = each(
    ("1", "╭ 2027-north", "run-1.events: step 0 of 10 ╮"),
    ("2", "╭ Failures in 2027-north", "run-1.events ╮"),
  )

  expect desk.press(key).lines().any(line => line.starts_with(start) and line.ends_with(finish))
}

type Columns = Int where 80 <= it <= 130
type Repeats = Int where 0 <= it <= 39  // A file's name has at most 255 bytes.

test "a name has all the room that the other columns leave, and only loses its middle" (
  width: Columns,
  repeats: Repeats,
  is_ascii: Bool,
  has_scrollbar: Bool,
) {
  name = "0123456789{(if is_ascii { "abc" } else { "東e\u{301}" }).repeat(repeats)}.events"
  var scenarios: List<(Path, Text)> = [("./{name}", late_radio)]
  if has_scrollbar {
    for index in 0..20 { scenarios.push(("./{index}", "")) }
  }

  var desk = Desk(scenarios, width)
  for (keys, edits) in [("2", ""), (louder_in_rear, "change it from 0:31"), ("u", "")] {
    screen = desk.press(keys)
    row = screen.lines().first_where(line => line.starts_with("│0123"))
      else panic("it isn't listed")
    (shown, rest) =
      row.trim_prefix("│").cut_text(" ✗ 1 of 3 failed {edits.pad_end("Your edits".size)}")
    spare = unicode.display_width(rest else panic("another column is cut in {row}"))
    if shown == name { continue }

    // What's left is the scrollbar, the border, and perhaps half of a wide character.
    expect spare <= if is_ascii { 2 } else { 3 }
    (head, some(tail)) = shown.trim().cut_text("…") else panic("{shown} has no ellipsis")
    expect name.starts_with(head) and name.ends_with(tail)
    imbalance = (unicode.display_width(head) - unicode.display_width(tail)).abs()
    expect imbalance <= if is_ascii { 1 } else { 2 }
  }
}
