// Editing the rules, and saving or discarding the edits.
import ../samples
import ./desk { Desk, call_cuts, down, expire, right, time_out, two_examples, up }

with Fs, Disk, FileInfo, FileControl = desk.disk_with_rules()

test "the whole table fits 80 columns" {
  var desk = Desk(two_examples())
  lines = desk.press(time_out).lines().map(line => line.words().list().join(" "))
  for line in [
    "│ call direction chime music expires timeout │",
    "│front direction mix queue queue pause never 15s* │",
    "│In the front, direction is cut if it's still there 15s after it began. │",
  ] {
    expect lines.has(line)
  }
}

test "letting directions expire brings the radio back, and u undoes that" {
  var desk = Desk(two_examples())
  screen = desk.press("f{expire}")
  for text in [
    "10s*",
    "rules not saved",
    "0 of 2 failing",
    "In the front, direction can't begin or resume once it's 10s old.",
  ] {
    expect screen.contains(text)
  }

  // The replay has one more step, and is still at the end of the call.
  replayed = desk.press("1")
  for text in ["step 10 of 10", "expired at 0:40", "✓ 2 expectations met"] {
    expect replayed.contains(text)
  }

  expect not desk.press("3u").contains("*")
  expect desk.press("1").contains("step 9 of 9")
}

test "each scenario says what the edits do to it" {
  var desk = Desk(two_examples())
  screen = desk.press(expire)
  expect screen.contains("mend it") and screen.contains("change nothing")
  expect not desk.press("----").contains("break it")
  expect desk.press("-").contains("break it")
}

test "a direction that cuts the radio or mixes with it is still stuck, and a timeout mends it" {
  var desk = Desk([("short.events", samples.short_call)])
  (keys, rule, verdict) = each(
    ("{right.repeat(3)}  ", "direction cuts music", "✗ 1 stuck change it from 0:30"),
    ("{right.repeat(3)}   ", "direction mixes with music", "✗ 1 stuck change it from 0:30"),
    ("{right.repeat(5)} ", "10s after it began", "none yet mend it"),
  )

  screen = desk.press("3{down}{keys}").words().list().join(" ")
  expect screen.contains(rule) and screen.contains("short.events {verdict}")
}

test "an edit to the rules stays on the same one of the steps at one time" {
  var desk = Desk([("two.events", samples.two_chimes)])
  index = each(3, 4, 5)
  expect desk.press("{right.repeat(index)}{expire}1").contains("step {index} of 7")
}

test "s saves the rules, which are then what edits are compared with" {
  var desk = Desk(two_examples())
  screen = desk.press("{expire}s")
  expect screen.contains("The rules are saved.") and not screen.contains("*")
  expect Fs.files["car.rules"] == samples.expiring_car
  expect desk.press(" ").contains("break it")
}

test "a save doesn't overwrite someone else's change, and doesn't lose the edits" {
  var desk = Desk(two_examples())
  Fs.files["car.rules"].extend("# A note.\n")
  screen = desk.press(expire + each("s", "qy"))
  expect screen.contains("Not saved: car.rules has changed") and screen.contains("10s*")
  expect Fs.files["car.rules"] == samples.test_car + "# A note.\n"
  expect not desk.session.has_quit()
  expect not desk.press(up).contains("Not saved")
}

// The table's text, with the front's calls cutting its directions.
fn with_cut(text: Str) -> Text {
  text.replace("queue  pause      50%    pause", "queue  cut        50%    pause")
}

test "s only adds the timeouts once one is set, and r merges them with someone else's change" {
  var desk = Desk(two_examples())
  _ = desk.press("{call_cuts}s")
  expect Fs.files["car.rules"] == with_cut(samples.test_car)

  _ = desk.press("{down}{right.repeat(4)} ")
  share = each("30%", "35%")
  if share == "35%" {
    Fs.files["car.rules"] = with_cut(samples.test_car).replace("30%", share).into_bytes()
    expect desk.press("s").contains("Not saved: car.rules has changed")
    expect desk.press("r").contains("The files are reloaded.")
  }

  expect desk.press("s").contains("The rules are saved.")
  expect Fs.files["car.rules"] == with_cut(samples.timed_car).replace("30%", share)
}

test "q asks before it discards edits" {
  var desk = Desk(two_examples())
  expect desk.press("{expire}q").contains("Save the rules first?")
  expect not desk.press("\x1b").contains("Save the rules first?") and not desk.session.has_quit()

  (key, saved) = each(("y", samples.expiring_car), ("n", samples.test_car))
  _ = desk.press("q{key}")
  expect desk.session.has_quit() and Fs.files["car.rules"] == saved
}
