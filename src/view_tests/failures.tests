// How unmet expectations and stuck sources are shown, and the keys that go to them.
import ../samples
import ./desk { Desk, down, end, left, two_examples }

with Fs, Disk, FileInfo, FileControl = desk.disk_with_rules()

test "a step is marked by whether its expectations hold" {
  var desk = Desk(two_examples(), width: 120, height: 50)
  lines = desk.press("").lines().map(line => line.words().list().join(" "))
  expect lines.any(line => line.contains("✓ 0:13 keep-right ends"))
  expect lines.any(line => line.contains("✗ 1:45 mum ends turn-left playing 50, mum ended"))
}

test "f goes to the failure, where the radio's last reason is shown" {
  var desk = Desk(two_examples())
  screen = desk.press(each("f", "ff"))
  expect screen.contains("✗ line 14: expected radio playing 40 in the front, but it's paused")
  expect screen.contains("turn-left: direction pauses music")
  expect not screen.contains("mum: call pauses music")
}

test "the scenarios are listed with their verdicts and failures" {
  var desk = Desk(two_examples())
  screen = desk.press("2")
  for text in ["1 of 2 failing", "✗ 1 of 3 failed, 1 stuck", "✓ 5 met", "line 14: expected radio"] {
    expect screen.contains(text)
  }

  expect desk.press(down).contains("None.")
}

test "Enter replays a scenario, from its first failure if it has one" {
  var desk = Desk(two_examples())
  expect desk.press("2\r").contains("lost.events: step 9 of 9")
  expect desk.press("2{down}\r").contains("junction.events: step 0 of 7")
  expect desk.press(down).contains("junction.events: step 1 of 7")
}

const stuck_turn = "turn-left is stuck in the front since 0:30, and holds radio"

test "a stuck source fails its scenario, with no expectation or with all of them met" {
  met = each("", "0:36 front expect radio paused")
  var desk = Desk([("short.events", samples.short_call + met)])
  screen = desk.press("2")
  for text in ["1 of 1 failing", "short.events ✗ 1 stuck ", stuck_turn] {
    expect screen.contains(text)
  }

  expect not screen.contains("None.")
}

test "f and Enter go to the last step if a source is stuck, and p refuses just that step" {
  var desk = Desk([("short.events", samples.short_call)])
  screen = desk.press(each("f", "ff", "2\r"))
  expect desk.step_words() == "0:36 mum ends"
  expect screen.contains("✗ 0:36 mum ends") and screen.contains("✗ {stuck_turn}")
  expect desk.press("p").contains("Not pinned: turn-left is stuck here.")
  expect Fs.files["short.events"] == samples.short_call

  expect not desk.press(left).contains("stuck")
  expect desk.press("p").contains("This step is now expected")
}

const unheard_belt: Str = "0:00 front start turn-left direction\n" + samples.belt_alone

test "a direction that outlasts every ding is stuck, until a line ends it" {
  var desk = Desk([("lost.events", unheard_belt)])
  screen = desk.press("2")
  for text in ["1 of 1 failing", "✗ 1 stuck", "turn-left is stuck in the front since 0:00 "] {
    expect screen.contains(text)
  }

  expect desk.press("1fp").contains("Not pinned: turn-left is stuck here.")
  expect desk.step_words() == "0:23 belt expires" and Fs.files["lost.events"] == unheard_belt
  expect desk.reload(unheard_belt + "0:30 front end turn-left").contains("0 of 1 failing")
}

test "stuck sources come after the unmet expectations" {
  text = samples.lost_radio.replace(
    "0:13  front  expect radio playing",
    "0:13  front  expect radio lowered",
  )
  var desk = Desk([("lost.events", text)])
  expect desk.press("f").contains("step 4 of 9")
  expect desk.press("f").contains("but it's paused (and 1 more)")
  expect desk.press("f").contains("step 4 of 9")

  lines = desk.press("2").lines()
  first = lines.find_where(line => line.contains("line 8:")) else panic("it isn't listed")
  expect lines[first + 1].contains("line 14:") and lines[first + 2].contains(stuck_turn)
}

test "a step with unmet expectations and stuck sources in both seats counts and lists them all" {
  text = """
    0:00 both start radio music
    0:05 both start turn-left direction
    0:06 both expect radio playing
    """

  var desk = Desk([("both.events", text)])
  expect desk.press("f")
    .contains("✗ line 3: expected radio playing in the front, but it's paused (and 3 more)")
  expect desk.press("p").contains("Not pinned: it would contradict an expectation here.")

  screen = desk.press("2")
  expect screen.contains("✗ 2 of 2 failed, 2 stuck")
  listed = screen.lines().filter(line => line.contains(" in the "))
  expect listed.map(line => Text(line.trim_prefix("│").trim_suffix("│").trim())) == [
    "line 3: expected radio playing in the front, but it's paused",
    "line 3: expected radio playing in the rear, but it's lowered 20",
    "turn-left is stuck in the front since 0:05, and holds radio",
    "turn-left is stuck in the rear since 0:05, and holds radio",
  ]
}

test "a source that holds hundreds leaves the panels in view, and the failures name them all" {
  text = List.filled_by(400, n => "0 front start turn-{n} direction\n").join("")
  var desk = Desk([("pile.events", text)])
  screen = desk.press("f")
  expect screen.contains("and holds turn-1, turn-2,") and screen.contains("► turn-0 direction")
  expect desk.press("2\t{end}").contains("turn-398, turn-399")
}
