// What `p` saves, and then when it refuses.
import file_details
import io
import ../samples
import ./desk { Desk, call_cuts, down, end, front_panel, left, right, two_examples }

with Fs, Disk, FileInfo, FileControl = desk.disk_with_rules()

test "p saves a step as expected, so that a later edit can break it" {
  var desk = Desk(two_examples())
  screen = desk.press("{right.repeat(6)}p")
  expect screen.contains("✓ 6 expectations met") and screen.contains("step 6 of 9")
  expect Fs.files["lost.events"].contains("0:31  rear   expect radio lowered 15\n")
  expect desk.press("p").contains("nothing more to pin")
  expect desk.press("3{down.repeat(4)}{right.repeat(3)}+").contains("break it")
}

test "p says if it has pinned under unsaved rules" {
  text = samples.short_call + "0:40 front end turn-left\n"
  var desk = Desk([("a.events", text)])
  (save, notice) = each(
    ("", "Pinned under unsaved rules, in a.events."),
    ("s", "This step is now expected by a.events."),
  )

  expect desk.press("{call_cuts}{save}1{end}p").contains(notice)
  pinned = Fs.files["a.events"].utf8_lossy().trim_prefix(text)
  expect pinned.count(" expect ") == 3 and pinned.contains("expect turn-left cut\n")
  expect desk.press("p").contains("There's nothing more to pin at this step.")
}

test "p pins a repeat, and r stays there" {
  var desk = Desk([("belt.events", samples.belt)])
  expect desk.press(right.repeat(4)).contains("step 4 of 7")
  expect desk.step_words() == "0:15 belt repeats"
  expect desk.press("p").contains("This step is now expected")
  expect Fs.files["belt.events"]
    == samples.belt + "0:15  front  expect radio lowered 30\n0:15  front  expect belt playing 50\n"

  screen = desk.press("r")
  expect screen.contains("✓ 2 expectations met") and screen.contains("step 4 of 7")
}

test "p pins a step that a later repeat follows, and a repeat that a line follows at once" {
  var desk = Desk([("belt.events", samples.belt + "0:15 front end belt\n")])
  index = each(3, 4)
  screen = desk.press("{right.repeat(index)}p")
  expect screen.contains("✓ 2 expectations met") and screen.contains("step {index} of 5")
}

test "a chime that's stopped between two dings is listed, shown and pinned as stopped" {
  text = samples.belt_alone + "0:12 front stop belt\n"
  var desk = Desk([("belt.events", text)])
  screen = desk.press(end)
  expect screen.contains("step 3 of 3") and screen.contains("belt stopped")
  expect front_panel(screen) == "■ belt stopped at 0:12"
  expect desk.press("p").contains("✓ 1 expectation met")
  expect Fs.files["belt.events"] == text + "0:12  front  expect belt stopped\n"
}

test "p leaves the old text under a scenario's other hard link" {
  var desk = Desk([("a.events", samples.belt_alone)])
  file_details.make_hard_link("a.events", "b.events")
  _ = desk.press("{right}p")
  expect io.read_text("a.events") == samples.belt_alone + "0:10  front  expect belt playing 50\n"
  expect io.read_text("b.events") == samples.belt_alone
}

test "p leaves the file alone if the step fails, or if someone else has changed the file" {
  var desk = Desk(two_examples())
  expect desk.press("fp").contains("would contradict")
  expect Fs.files["lost.events"] == samples.lost_radio

  Fs.files["lost.events"] = []
  expect desk.press("{left}p").contains("Not pinned: lost.events has changed")
  expect Fs.files["lost.events"].is_empty()
}

test "p refuses a step whose time is too late to write down" {
  text = "876600:00:00 front start belt chime for 1s"
  var desk = Desk([("lost.events", text)])
  expect desk.press("{end}p").contains("Not pinned") and Fs.files["lost.events"] == text
}

test "p refuses a step that a repeat follows at the same time" {
  var desk = Desk([("two.events", samples.two_chimes)])
  expect desk.press("{right.repeat(3)}p").contains("Not pinned: a repeats next, at this same time.")
  expect desk.press("{right}p").contains("Not pinned: b repeats next, at this same time.")
  expect Fs.files["two.events"] == samples.two_chimes

  screen = desk.press("{right}p")
  expect screen.contains("✓ 2 expectations met") and screen.contains("step 5 of 7")
  expect Fs.files["two.events"]
    == samples.two_chimes + "0:02  front  expect a playing 50\n0:02  front  expect b waiting\n"
}
