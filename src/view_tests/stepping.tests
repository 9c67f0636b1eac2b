// Stepping through a replay, and what its panels say.
import ../samples
import ./desk {
  Desk, call_cuts, down, end, front_panel, left, rear_panel, right, time_out, two_examples, up,
}

with Fs, Disk, FileInfo, FileControl = desk.disk_with_rules()

test "the arrows and Space step through a replay, and stop at its ends" {
  var desk = Desk(two_examples())
  expect desk.press(left).contains("lost.events: step 0 of 9")
  expect desk.press(" {right}{down}").contains("step 3 of 9")
  expect desk.press("{left}{up}").contains("step 1 of 9")
  expect desk.press("{end}{right}").contains("step 9 of 9")
}

test "stepping back shows the car as it was" {
  var desk = Desk(two_examples(), width: 100, height: 50)
  before = desk.press(right.repeat(4))
  expect before.contains("ended at 0:13")
  expect desk.press(right.repeat(3) + left.repeat(3)) == before
}

test "the silent radio lists both of its reasons, while the rear only lowers it" {
  var desk = Desk(two_examples())
  screen = desk.press(right.repeat(7))
  for text in [
    "turn-left: direction pauses music",
    "mum: call pauses music",
    "mum: call pauses direction",
    "turn-left: direction queues chime",
    "1.5s left, expires at 0:53",
    "mum: call lowers music to 30%",
    "lowered 15",
  ] {
    expect screen.contains(text)
  }
}

test "a source that's cut says when and why, holds nobody back, and can be pinned" {
  var desk = Desk([("short.events", samples.short_call)])
  expect desk.press(call_cuts).contains("In the front, call cuts direction.")
  expect front_panel(desk.press("1{right.repeat(3)}")) == """
    ‖ radio music paused
    mum: call pauses music
    ► mum call playing 50
    / turn-left cut at 0:31
    mum: call cuts direction
    """

  expect front_panel(desk.press(right)) == """
    ► radio music playing 50
    · mum ended at 0:36
    / turn-left cut at 0:31
    mum: call cuts direction
    """

  _ = desk.press("p")
  expect Fs.files["short.events"].contains("0:36  front  expect turn-left cut\n")
  expect desk.press("r").contains("✓ 3 expectations met")
}

test "a source that's waiting behind a cut lists that cell" {
  var desk = Desk([("turn.events", samples.missed_turn)])
  expect front_panel(desk.press("{call_cuts}1{right.repeat(3)}"))
    .contains("○ turn-right direction waiting\noffice: call cuts direction")
}

test "a timeout is shown while it runs, and as the reason once it's up" {
  var desk = Desk([("short.events", samples.short_call)])
  expect front_panel(desk.press("{time_out}1{right.repeat(4)}")) == """
    ‖ radio music paused
    turn-left: direction pauses music
    ► turn-left direction playing 50
    times out at 0:45
    · mum ended at 0:36
    """

  expect front_panel(desk.press(end)) == """
    ► radio music playing 50
    / turn-left cut at 0:45
    timed out after 15s
    · mum ended at 0:36
    """

  expect desk.step_words() == "0:45 turn-left times out"
}

test "a source that's waiting has no timeout running" {
  var desk = Desk([("turn.events", samples.missed_turn)])
  screen = desk.press("{time_out}1{right.repeat(3)}")
  expect screen.contains("3s left, expires at 0:35") and not screen.contains("times out")
}

test "a muted direction has the speakers, and is heard after its deadline if it's turned up" {
  text = """
    0:00 front volume direction 0
    0:01 front start turn-left direction for 20s within 5s
    0:10 front volume direction 40
    """

  var desk = Desk([("muted.events", text)])
  expect front_panel(desk.press(right.repeat(2)))
    == "► turn-left direction playing 0\nthe user: direction volume is 0\n20s left"
  expect front_panel(desk.press(right)) == "► turn-left direction playing 40\n11s left"

  screen = desk.press(right)
  expect screen.contains("step 4 of 4") and front_panel(screen) == "· turn-left ended at 0:21"
}

test "a stop shows during the last ding, but not after it or once a start has replaced the chime" {
  (lines, count, panel) = each(
    ("0:20 front stop belt", 6, "■ belt stopped at 0:20"),
    ("0:21 front stop belt", 7, "· belt ended at 0:21"),
    ("0:12 front start belt music for 1s\n0:14 front stop belt", 5, "· belt ended at 0:13"),
  )

  var desk = Desk([("belt.events", samples.belt_alone + lines)])
  screen = desk.press(end)
  expect screen.contains("step {count} of {count}") and front_panel(screen) == panel
}

test "a stop after the last ding of a new start changes nothing, though the old one had more" {
  text = samples.belt_alone + """
    0:12 front stop belt
    0:13 front start belt chime for 1s every 2s times 2
    0:17 front stop belt
    """

  var desk = Desk([("belt.events", text)])
  screen = desk.press(end)
  expect screen.contains("step 8 of 8") and desk.state.step().outcomes == []
  expect front_panel(screen) == "· belt ended at 0:16"
}

test "a stop in both seats leaves the rear's chime ended, if that has had its last ding" {
  text = samples.belt_alone + """
    0:10 rear start belt chime for 1s every 2s times 2
    0:14 both stop belt
    """

  var desk = Desk([("belt.events", text)])
  screen = desk.press(end)
  expect screen.contains("step 6 of 6")
  expect front_panel(screen) == "■ belt stopped at 0:14"
  expect rear_panel(screen) == "· belt ended at 0:13"
}
