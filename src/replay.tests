import ./samples { cutting_rules, faulty_rules, lost_radio, mended_rules, timed_rules }

fn replay_of(text: Str) -> Replay { Replay(faulty_rules(), scenario.parse(text)) }

// The sources that this one lists in the front, after the step at this index.
fn Replay.reasons_at(self, index: Size, name: Str) -> List<Text> {
  car = @car_after(index)
  front = car.zone(:front)
  front.reasons(front.sounds[name]).map(reason => reason.name)
}

test "the test car's radio is held by a direction that never ends" {
  replay = replay_of(lost_radio)
  expect replay.failures.map(check => (check.line, check.found)) == [(14, :paused)]

  car = replay.car_after(replay.steps.size - 1)
  front = car.zone(:front)
  expect front.reasons(front.sounds["radio"])
    == [zone.Reason { name: "turn-left", kind: :direction, treatment: :pause }]
}

test "every example passes once directions expire" {
  text = each(
    lost_radio, samples.busy_junction, samples.missed_turn, samples.stopped_in_call,
    samples.volume_while_lowered,
  )

  replay = Replay(mended_rules(), scenario.parse(text))
  expect replay.check_count > 0 and replay.failures.is_empty()
}

test "letting directions expire doesn't bring the radio back after a short call" {
  entries = scenario.parse("""
    0:00 front start radio music
    0:30 front start turn-left direction
    0:31 front start mum call for 5s
    9:00 front expect turn-left playing 50
    9:00 front expect radio paused
    """)

  expect Replay(mended_rules(), entries).failures == []
}

test "an empty list has only its beginning" {
  expect replay_of("").steps == [Step { at: 0s, cause: :beginning, line: 0 }]
}

test "a timer comes before an event at the same time, and timers run on after the last event" {
  replay = replay_of("0 front start a chime for 1s\n1 front start b chime for 2s")
  expect replay.steps.map(step => (step.at, step.cause is :timer))
    == [(0s, false), (0s, false), (1s, true), (1s, false), (3s, true)]
  expect replay.steps[3].outcomes == [Outcome { seats: :front, name: "b", status: :playing(50) }]
}

test "the front and the rear play a source by themselves" {
  replay = replay_of("0 front start mum call for 5s\n1 both start left direction for 2s")
  expect replay.steps[3..].map(step => (step.at, step.outcomes[0])) == [
    (3s, Outcome { seats: :rear, name: "left", status: :ended }),
    (5s, Outcome { seats: :front, name: "mum", status: :ended }),
    (7s, Outcome { seats: :front, name: "left", status: :ended }),
  ]
}

test "ending a source that was stopped changes nothing, and a new start plays it" {
  replay = replay_of("""
    0 front start radio music
    1 front stop radio
    2 front end radio
    2 front expect radio stopped
    2 front start radio music
    2 front expect radio playing
    """)

  expect replay.steps[3].outcomes.is_empty() and replay.failures.is_empty()
}

test "the car at any step is the one that playing from the start gives" {
  var text = "0 both start radio music\n"
  for n in 0..snapshot_interval {
    text.add("{n * 3} both start d{n % 5} direction for 4s\n{n * 3} rear volume music {n % 100}\n")
  }

  replay = replay_of(text)
  expect replay.snapshots.size >= 3
  var car = replay.car_after(0)
  for index in 1..replay.steps.size {
    _ = car.play(replay.steps[index].at, replay.steps[index].cause)
    for seats in Seats.all {
      visited = replay.car_after(index)
      expect visited.zone(seats).sounds == car.zone(seats).sounds
      expect visited.zone(seats).statuses() == car.zone(seats).statuses()
    }
  }
}

test "a source that has started again is no longer listed as over" {
  replay = replay_of("""
    0 front start radio music
    1 front start belt chime for 1s
    3 front stop radio
    4 front start radio music
    """)

  belt = Departure { name: "belt", status: :ended, at: 2s }
  expect replay.gone_after(4, :front)
    == [Departure { name: "radio", status: :stopped, at: 3s }, belt]
  expect replay.gone_after(5, :front) == [belt]
  expect replay.gone_after(5, :rear).is_empty()
}

test "a direction that nobody has heard stays waiting between two calls, and lets a chime play" {
  replay = replay_of("""
    0:00 front start radio music
    0:05 front start mum call
    0:06 front start turn-left direction for 3s
    0:07 front start office call
    0:10 front end mum
    0:10 front expect office playing 50
    0:10 front expect turn-left waiting
    0:10 front expect radio paused
    0:12 front start low-fuel chime for 1s
    0:12 front expect low-fuel lowered 25
    0:13 front expect low-fuel ended
    0:30 front end office
    0:30 front expect turn-left playing 50
    0:33 front expect radio playing 50
    """)

  expect replay.failures == []
  expect replay.reasons_at(5, each("turn-left", "radio")) == ["office"]
}

test "a radio that hasn't begun gives way to a later direction" {
  replay = replay_of("""
    0:00 front start mum call
    0:02 front start radio music
    0:04 front start turn-left direction for 3s
    0:10 front end mum
    0:10 front expect turn-left playing 50
    0:10 front expect radio waiting
    0:13 front expect radio playing 50
    """)

  expect replay.failures == []
  expect replay.reasons_at(4, "radio") == ["turn-left"]
}

test "of two that pause each other, neither gives way" {
  replay = replay_of("""
    0:00 front start mum call
    0:02 front start radio music
    0:04 front start podcast music
    0:10 front end mum
    0:10 front expect podcast playing 50
    0:10 front expect radio paused
    """)

  expect replay.failures == []
}

test "a direction doesn't give way to a call that it queues" {
  var edited = faulty_rules()
  edited.for_seats(:front).treatment(:direction, :call) = :queue
  entries = scenario.parse("""
    0:05 front start mum call
    0:06 front start turn-left direction for 3s
    0:07 front start office call
    0:10 front end mum
    0:10 front expect turn-left playing 50
    0:10 front expect office waiting
    0:13 front expect office playing 50
    """)

  replay = Replay(edited, entries)
  expect replay.failures == []
  expect replay.reasons_at(4, "office") == ["turn-left"]
}

test "if a ring of kinds all give way, the earliest begins, and the rest is decided afresh" {
  var edited = faulty_rules()
  edit front = edited.for_seats(:front)
  front.treatment(:call, :chime) = :queue
  front.treatment(:direction, :chime) = :mix
  front.treatment(:chime, :direction) = :pause
  front.treatment(:music, :chime) = :pause
  front.row(:chime).expires = none
  entries = scenario.parse("""
    0:00 front start mum call
    0:01 front start radio music
    0:02 front start turn-left direction
    0:03 front start low-fuel chime
    0:10 front end mum
    0:10 front expect turn-left playing 50
    0:10 front expect radio paused
    0:10 front expect low-fuel waiting
    """)

  replay = Replay(edited, entries)
  expect replay.failures == []
  expect replay.reasons_at(5, "radio") == ["turn-left"]
  expect replay.reasons_at(5, "low-fuel") == ["radio"]
}

test "nothing gives way to a source that a later line starts at the same time" {
  replay = replay_of("""
    0:05 front start mum call
    0:06 front start turn-left direction for 3s
    0:10 front end mum
    0:10 front expect turn-left playing 50
    0:10 front start office call
    0:10 front expect turn-left paused
    """)

  expect replay.failures == []
}

test "a call cuts the direction that has begun, and the one behind it just waits" {
  entries = scenario.parse("""
    0:00 front start radio music
    0:10 front start roundabout direction for 6s
    0:11 front start second-exit direction for 3s
    0:12 front start low-fuel chime for 1s
    0:13 front start mum call
    0:13 front expect roundabout cut
    0:13 front expect second-exit waiting
    0:13 front expect low-fuel lowered 25
    0:20 front end mum
    0:20 front expect roundabout cut
    0:20 front expect second-exit playing 50
    0:23 front expect radio playing 50
    """)

  replay = Replay(cutting_rules(), entries)
  expect replay.failures == []
  expect replay.reasons_at(5, "second-exit") == ["mum"]
  expect replay.reasons_at(5, "radio") == ["low-fuel", "mum"]
}

test "a direction gives way to a call that would cut it" {
  entries = scenario.parse("""
    0:05 front start mum call
    0:06 front start turn-left direction for 3s
    0:07 front start office call
    0:10 front end mum
    0:10 front expect office playing 50
    0:10 front expect turn-left waiting
    """)

  expect Replay(cutting_rules(), entries).failures == []
}

test "a direction that a call would cut at or after its deadline has expired" {
  (at, status) = each(("0:04.999", "cut"), ("0:05", "expired"), ("0:06", "expired"))
  entries = scenario.parse("""
    0:00 front start a direction within 5s
    {at} front start mum call
    {at} front expect a {status}
    """)

  expect Replay(cutting_rules(), entries).failures == []
}

test "of two that cut each other the newcomer plays, and only a new start brings the other back" {
  var edited = faulty_rules()
  edited.for_seats(:front).treatment(:music, :music) = :cut
  entries = scenario.parse("""
    0:00 front start radio music
    0:10 front start podcast music
    0:10 front expect podcast playing 50
    0:10 front expect radio cut
    0:20 front end podcast
    0:20 front expect radio cut
    0:30 front start radio music
    0:30 front expect radio playing 50
    """)

  expect Replay(edited, entries).failures == []
}

test "a timeout runs while its source is paused, and frees what that held" {
  text = lost_radio.replace("1.5s\n", "1.5s\n0:50 front expect low-fuel lowered 25\n")
  replay = Replay(timed_rules(15s), scenario.parse(text))
  expect replay.failures == []
  expect replay.steps[6].outcomes.has(Outcome { seats: :front, name: "turn-left", status: :paused })
  expect replay.steps[7].at == 45s and replay.steps[7].endings() == [(:front, "turn-left", :cut)]
}

test "a timeout doesn't run while its source waits" {
  entries = scenario.parse("""
    0:00 front start mum call
    0:01 front start turn-left direction
    1:00 front end mum
    1:14.999 front expect turn-left playing 50
    1:15 front expect turn-left cut
    """)

  expect Replay(timed_rules(15s), entries).failures == []
}

test "starting a source again starts its timeout afresh" {
  entries = scenario.parse("0 front start a direction\n4 front start a direction")
  expect Replay(timed_rules(5s), entries).steps.map(step => step.at) == [0s, 0s, 4s, 9s]
}

test "at one moment, sources finish and expire before they time out" {
  (lines, endings) = each(
    (["0 front start a direction for 5s"], "a ended"),
    (["0 front start a direction within 5s"], "a cut"),
    (["0 front start a direction within 5s", "1 front start mum call"], "a expired"),
    (["0 front start a direction", "2 front start b chime for 1s"], "b expired, a cut"),
  )

  steps = Replay(timed_rules(5s), scenario.parse(lines.join("\n"))).steps
  [step] = steps.filter(each => each.cause is :timer) else panic("it isn't one step")
  expect step.at == 5s
  expect step.outcomes.map(outcome => "{outcome.name} {outcome.status}").join(", ") == endings
}

test "a source times out before a waiting one begins, which would have expired it" {
  var edited = timed_rules(5s)
  edited.for_seats(:front).treatment(:chime, :call) = :queue
  entries = scenario.parse("""
    0:00 front start belt chime for 5s
    0:00 front start a direction within 1s
    0:01 front start mum call
    0:05 front expect a cut
    0:05 front expect mum playing 50
    """)

  expect Replay(edited, entries).failures == []
}

test "a source times out before a line with the same time" {
  entries = scenario.parse("0 front start a direction\n5 front end a\n5 front expect a cut")
  replay = Replay(timed_rules(5s), entries)
  expect replay.failures == [] and replay.steps[3].outcomes == []
}

test "a queue of the longest timeouts stops where the clock ends" {
  text = List.filled_by(370, n => "0 front start d{n} direction\n").join("")
  last = each("", "0 front start last direction for 1s")
  steps = Replay(timed_rules(timing.max_time), scenario.parse(text + last)).steps
  expect steps.filter(step => step.cause is :timer).map(step => step.at)
    == List.filled_by(365, n => timing.max_time * (n + 1))
}

test "if two kinds that cut each other are freed at once, the earlier is cut in that step" {
  var edited = faulty_rules()
  edit front = edited.for_seats(:front)
  front.treatment(:direction, :music) = :cut
  front.treatment(:music, :direction) = :cut
  entries = scenario.parse("""
    0:00 front start mum call
    0:01 front start turn-left direction for 3s
    0:02 front start radio music
    0:10 front end mum
    0:10 front expect turn-left cut
    0:10 front expect radio playing 50
    0:20 front end radio
    0:20 front expect turn-left cut
    """)

  expect Replay(edited, entries).failures == []
}
