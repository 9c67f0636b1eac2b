// Returns what's said to be wrong with this line, when it follows one that starts the radio.
fn complaint(line: Str) -> Text {
  _ = parse("0:05 front start radio music\n{line}") catch e { return e.message }
  "nothing"
}

test "each verb is read, and comments and blank lines are skipped" {
  entries = parse("""
    # A short drive.
    0:00 both start radio music

    0:01.5 front start left direction within 8s for 4s  # at the lights
    2 rear volume music 0
    2 rear expect radio lowered 0
    3 both end left
    4 rear stop radio
    """)

  expect entries.map(entry => entry.action) == [
    :event(:start("radio", Request { kind: :music })),
    :event(:start("left", Request { kind: :direction, length: 4s, within: 8s })),
    :event(:volume(:music, 0)),
    :check(Expectation { name: "radio", wanted: :exactly(:lowered(0)) }),
    :event(:end("left")),
    :event(:stop("radio")),
  ]
  expect entries[0].seats == [:front, :rear]
  expect entries[1].line == 4 and entries[1].at == 1500ms and entries[1].seats == [:front]
}

test "an expectation reads back as it's written" (wanted: Wanted) {
  expect read_wanted(wanted.words().words().list()) == wanted
}

test "an expectation checks the volume only if it gives one" {
  expect Wanted.playing.is_met_by(:playing(7)) and not Wanted.playing.is_met_by(:lowered(7))
  expect Wanted.lowered.is_met_by(:lowered(7)) and not Wanted.lowered.is_met_by(:paused)
  expect not Wanted.exactly(:playing(8)).is_met_by(:playing(7))
}

test "a mistake is reported with its line" {
  (line, message) = each(
    ("0:04 front end radio", "its time is earlier than that of line 1"),
    ("soon front end radio", `expected a time such as 1:05.5, but found "soon"`),
    ("9 boot end radio", `expected front, rear or both, but found "boot"`),
    ("9 front end", `expected a time, seats, a verb and a name, but found "9 front end"`),
    ("9 front mute radio", `expected start, end, stop, volume or expect, but found "mute"`),
    ("9 front end radio now", `expected nothing after the name, but found "now"`),
    ("9 front volume music 101", `expected a volume from 0 to 100, but found "101"`),
    ("9 front start mum", `expected call, direction, chime or music, but found ""`),
    (
      "9 front start a call for",
      `expected for LENGTH, within LENGTH, every LENGTH or times COUNT, once each, but found "for"`,
    ),
    ("9 front start a call for 0s", `expected a length such as 4s or 300ms, but found "0s"`),
  )

  expect complaint(line) == "line 2: {message}"
}

test "a name has to have been started" {
  expect complaint("9 both end raido") == `line 2: no earlier line starts "raido" in the front`
  expect complaint("9 rear stop radio") == `line 2: no earlier line starts "radio" in the rear`
  expect complaint("9 both expect radio paused").ends_with(`starts "radio" in the rear`)
  expect complaint("9 both stop radio") == "nothing"
}

test "lengths that would run the clock out are refused" {
  expect complaint("9 front start a call for 30000d\n9 front start b call for 30000d")
    == "line 3: the lengths add up to more than a hundred years"
}

test "a comment doesn't swallow lines that end with just a carriage return" {
  expect complaint("# A call.\r9 front start mum call\r9 front expect radio playing\r")
    == "line 2: a line has to end with LF or CR LF, and not with CR alone"
}

test "however its lines end, a scenario is read whole or refused" {
  var text = "", ends = List<Text>()
  for line in ["# A drive.", "0 both start radio music  # on", "1 both stop radio"] {
    end = each("\n", "\r\n", "\r\r\n", "\n\r", "\r")
    text.add("{line}{end}")
    ends.push(end)
  }

  entries = parse(text) catch _ {
    expect ends.has("\r")
    return
  }

  expect entries.map(entry => entry.at) == [0s, 1s]
}

test "every and times are read in any order among the other options" {
  options = each(
    "for 1s within 2s every 5s times 3",
    "times 3 every 5s for 1s within 2s",
    "every 5s within 2s for 1s times 3",
  )

  rhythm = Rhythm { interval: 5s, times: 3 }
  expect parse("0:10 front start belt chime {options}").map(entry => entry.action)
    == [:event(:start("belt", Request { kind: :chime, length: 1s, within: 2s, rhythm }))]
}

test "every and times come together, once each, and only on a chime with a length" {
  options = "for LENGTH, within LENGTH, every LENGTH or times COUNT, once each"
  (request, message) = each(
    ("chime for 1s every 5s", "every needs times COUNT with it"),
    ("chime for 1s times 3", "times needs every LENGTH with it"),
    ("chime every 5s times 3", "only a chime with for LENGTH can repeat"),
    ("direction for 1s every 5s times 3", "only a chime with for LENGTH can repeat"),
    ("chime for 1s every 0s times 3", `expected a length such as 4s or 300ms, but found "0s"`),
    ("chime for 1s every 5s every 6s times 3", "expected {options}, but found \"every 6s\""),
    ("chime for 1s every 5s times 3 times 4", "expected {options}, but found \"times 4\""),
    ("chime for 1s every 5s times", "expected {options}, but found \"times\""),
  )

  expect complaint("9 front start x {request}") == "line 2: {message}"
}

test "times is a whole number from 2 to 1000" {
  line = "9 front start x chime for 1s every 5s times"
  count = each("0", "1", "1001", "2.5", "-3", "+3", "3s", "9".repeat(30))
  expect complaint("{line} {count}")
    == "line 2: expected a whole number from 2 to 1000, but found \"{count}\""
  expect complaint("{line} 2") == "nothing" and complaint("{line} 1000") == "nothing"
}

test "the limit on the lengths counts every repeat" {
  too_long = "the lengths add up to more than a hundred years"
  line = "9 front start a chime for 12175d every 1s times 3"
  expect complaint(line) == "nothing"
  expect complaint("{line}\n9 front end a\n9 front start b call for 1ms") == "line 4: {too_long}"
  expect complaint("9 front start a chime for 36525d every 1s times 1000") == "line 2: {too_long}"
}

test "the limit on a time counts every repeat" {
  too_late = "line 2: the time of its last repeat is more than a hundred years"
  start = "front start a chime for 1s"
  expect complaint("876599:59:50 {start} every 5s times 3") == "nothing"
  expect complaint("876599:59:50.001 {start} every 5s times 3") == too_late
  expect complaint("9 {start} every 36525d times 1000") == too_late
}
