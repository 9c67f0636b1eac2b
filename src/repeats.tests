// Each repeat that these lines make, as in "0:15 front+rear belt".
fn repeats_in(lines: [Str]) -> List<Text> {
  plan(scenario.parse(lines.join("\n"))).repeats.map(repeat => {
    seats = repeat.seats.map(each => each.name).join("+")
    "{timing.format_time(repeat.at)} {seats} {repeat.name}"
  })
}

const belt = "0:10 both start belt chime for 1s every 5s times 3"

test "times counts the line's own request" {
  expect repeats_in([belt]) == ["0:15 front+rear belt", "0:20 front+rear belt"]
  expect repeats_in(["0 rear start a chime for 1s every 1ms times 1000"]).size == 999
  expect repeats_in(["0:10 both start belt chime for 1s"]) == []
}

test "an end, a stop or a start drops the later repeats, in just the seats that it names" {
  event = each("end belt", "stop belt", "start belt chime for 2s", "start belt music")
  expect repeats_in([belt, "0:10 both {event}"]) == []
  expect repeats_in([belt, "0:14.999 both {event}"]) == []
  expect repeats_in([belt, "0:15 both {event}"]) == ["0:15 front+rear belt"]
  expect repeats_in([belt, "0:17 rear {event}"]) == ["0:15 front+rear belt", "0:20 front belt"]
  expect repeats_in([belt, "0:12 front {event}", "0:17 both {event}"]) == ["0:15 rear belt"]
}

test "nothing else drops a repeat" {
  earlier = ["0:10 both start belt chime", "0:10 both stop belt"]
  later = each("0:12 both expect belt ended", "0:12 both volume chime 0", "0:12 both start b chime")
  expect repeats_in(earlier[..] + [belt, later]) == repeats_in([belt])
}

test "a new start brings its own repeats" {
  expect repeats_in([belt, "0:12 rear start belt chime for 1s every 4s times 3"])
    == ["0:15 front belt", "0:16 rear belt", "0:20 front belt", "0:20 rear belt"]
}

test "repeats at one time go in the order of their lines" {
  lines = [
    "0 rear start z chime for 1s every 2s times 4",
    "0 front start a chime for 1s every 6s times 2",
    "3 front start m chime for 1s every 3s times 2",
  ]

  expect repeats_in(lines)
    == ["0:02 rear z", "0:04 rear z", "0:06 rear z", "0:06 front a", "0:06 front m"]
}

test "a line is marked in just those seats where it's the one that drops a repeat" {
  entries = scenario.parse("""
    {belt}
    0:12 rear end belt
    0:13 both expect belt ended
    {each("0:13", "0:15", "0:19.999", "0:20")} both stop belt
    0:20 both stop belt
    """)

  (nothing, is_early) = ([false, false], entries[3].at < 20s)
  expect plan(entries).drops == [nothing, [false, true], nothing, [is_early, false], nothing]
}
