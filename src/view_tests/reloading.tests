// What `r` takes from the files, and then how it keeps my place.
import ../samples
import ./desk { Desk, end, expire, left, right, time_out, two_examples }

with Fs, Disk, FileInfo, FileControl = desk.disk_with_rules()

test "r reads a scenario again, and keeps what it had if that's damaged" {
  var desk = Desk(two_examples())
  Fs.files["lost.events"] = copy "0 both start radio musak".bytes
  screen = desk.press("{end}r")
  expect screen.contains("Not reloaded: lost.events: line 1") and screen.contains("step 9 of 9")

  Fs.files["lost.events"] = copy "0 both start radio music".bytes
  expect desk.press("r").contains("step 1 of 1")
}

test "r takes in someone else's change to the rules, and keeps the edits" {
  var desk = Desk(two_examples())
  _ = desk.press("{expire}{left} ")
  Fs.files["car.rules"] = samples.test_car.replace("60%", "75%").replace("3s", "4s").into_bytes()
  expect desk.press("r").contains("The files are reloaded.")
  expect desk.press("s").contains("The rules are saved.")
  expect Fs.files["car.rules"]
    == samples.expiring_car
      .replace("60%", "75%")
      .replace("3s", "4s")
      .replace("pause  10s", "queue  10s")
}

test "r and s don't overwrite someone else's change to a cell that's been edited" {
  var desk = Desk(two_examples())
  _ = desk.press(expire)
  theirs = samples.test_car.replace("queue  pause  never", "queue  pause  20s")
  Fs.files["car.rules"] = copy theirs.bytes
  screen = desk.press("r")
  _ = desk.press("s")
  expect Fs.files["car.rules"] == theirs
  expect screen.contains("someone else's change replaced your edit: front direction's expires")
}

test "r keeps someone else's timeout, and names the edit that it replaced" {
  var desk = Desk(two_examples())
  _ = desk.press(time_out)
  Fs.files["car.rules"] = copy samples.timed_car.bytes
  expect desk.press("r").contains("replaced your edit: front direction's timeout")
  expect desk.state.bench.priorities == samples.timed_rules(10s)
}

test "r stays on a step whose line has moved, and goes back if it's deleted" {
  var text: Text = """
    0:00 front start radio music
    0:05 front start mum call
    0:06 front start turn-left direction for 3s
    0:07 front start office call
    0:10 front end mum
    0:12 front start low-fuel chime for 1s
    0:30 front end office
    """

  var desk = Desk([("drive.events", text)])
  _ = desk.press(right.repeat(5))

  text = "# A note.\n{text}"
  expect desk.reload(text).contains("step 5 of") and desk.step_words() == "0:10 mum ends"
  text = text.replace("radio music\n", "radio music\n0:01 front volume music 40\n")
  expect desk.reload(text).contains("step 6 of") and desk.step_words() == "0:10 mum ends"
  text = text.replace("0:10 front end mum\n", "")
  expect desk.reload(text).contains("step 5 of") and desk.step_words() == "0:07 office starts"
}

test "r tells two steps with the same time apart" {
  text = """
    0:05 front start mum call
    0:06 front start turn-left direction for 3s
    0:10 front end mum
    0:10 front start office call
    """

  var desk = Desk([("drive.events", text)])
  index = each(3, 4)
  _ = desk.press(right.repeat(index))
  expect desk.reload("# A note.\n".repeat(3) + text).contains("step {index} of 4")
  expect desk.reload(text).contains("step {index} of 4")
}

test "r counts identical lines, and goes to the last step at that time if too few are left" {
  (same, other) = ("5 front volume music 10\n", "5 rear volume music 10\n")
  var desk = Desk([("drive.events", same.repeat(3))])
  _ = desk.press(right.repeat(2))
  expect desk.reload(other + same.repeat(3)).contains("step 3 of 4")
  expect desk.reload(same + other.repeat(3) + "6 front volume music 10").contains("step 4 of 5")
}

test "r stays on a stop, whether or not it still drops a repeat" {
  text = samples.belt_alone + "0:17 front stop belt\n0:17 front start radio music"
  var desk = Desk([("lost.events", text)])
  _ = desk.press(right.repeat(5))
  _ = desk.reload(text.replace("times 3", "times 2"))
  expect desk.step_words() == "0:17 user stops belt"
}

test "r stays where a source finishes, for as long as it finishes then" {
  text = """
    0:00 front start belt chime for 2s
    0:00 rear start door chime for 3s
    0:02 front start radio music
    """

  var desk = Desk([("drive.events", text)])
  _ = desk.press(right.repeat(3))
  _ = desk.reload("# A note.\n{text}")
  expect desk.step_words() == "0:02 belt finishes"
  _ = desk.reload(text.replace("3s", "2s"))
  expect desk.step_words() == "0:02 belt finishes, door finishes"
  _ = desk.reload(text)
  expect desk.step_words() == "0:02 belt finishes"

  // Another source's finishing at that time isn't the same step.
  _ = desk.reload(text.replace("2s", "1s").replace("3s", each("2s", "3s")))
  expect desk.step_words() == "0:02 radio starts"
}

test "r stays where a source times out, even if its timeout has changed" {
  Fs.files["car.rules"] = copy samples.timed_car.bytes
  var desk = Desk([("drive.events", "0 front start a direction\n10 front start radio music")])
  _ = desk.press(right.repeat(2))
  Fs.files["car.rules"] = samples.timed_car.replace("never    10s", "never    6s").into_bytes()
  _ = desk.reload("4 front start a direction\n10 front start radio music")
  expect desk.step_words() == "0:10 a times out"
}

test "r stays on a repeat for as long as that chime repeats then, in any of those seats" {
  text = """
    0:00 both start belt chime for 1s every 5s times 3
    0:00 front start door chime for 1s every 5s times 2
    0:05 front start radio music
    """

  var desk = Desk([("drive.events", text)])
  _ = desk.press(right.repeat(5))
  expect desk.step_words() == "0:05 belt repeats"

  (before, after, words) = each(
    ("0:00 front", "0:00 front expect belt playing\n# A note.\n0:00 front", "belt repeats"),
    ("0:00 both", "0:00 front volume music 9\n0:00 both", "belt repeats"),
    ("for 1s every 5s times 3", "for 2s every 2.5s times 9", "belt repeats"),
    ("0:05", "0:03 front end belt\n0:05", "belt repeats"),
    ("0:05", "0:03 both end belt\n0:05", "radio starts"),
  )

  _ = desk.reload(text.replace(before, after))
  expect desk.step_words() == "0:05 {words}"
}

test "r tells the front's repeat from the rear's" {
  start = "start belt chime for 1s every 5s times 2\n"
  var desk = Desk([("drive.events", "0 front {start}0 rear {start}")])
  index = each(4, 5)
  _ = desk.press(right.repeat(index))
  expect desk.reload("0 rear {start}0 front {start}").contains("step {9 - index} of 6")
}
