import ./explain
import ./samples {
  belt, cutting_rules, expiring_rules, faulty_rules, lost_radio, replay_of, timed_rules, unmet,
}

fn outcome(seats: Seats, name: Str, status: Status) -> Outcome {
  Outcome { seats, change: Change { name, status } }
}

fn departure(name: Str, status: Status, at: Duration) -> Departure {
  Departure { at, change: Change { name, status } }
}

// The sources that this one lists in the front, after the step at this index.
fn Replay.reasons_at(self, index: Size, name: Str) -> List<Text> {
  car = @car_after(index)
  front = car.zone(:front)
  front.reasons(front.sounds[name]).map(reason => reason.name)
}

test "the test car's radio is held by a direction that never ends" {
  replay = replay_of(lost_radio)
  expect unmet(replay).map(check => (check.line, check.found)) == [(14, :paused)]

  car = replay.car_after(replay.steps.size - 1)
  front = car.zone(:front)
  expect front.reasons(front.sounds["radio"])
    == [status.Reason { name: "turn-left", kind: :direction, treatment: :pause }]
}

test "every example but the short call passes once directions expire" {
  text = each(
    lost_radio, samples.busy_junction, samples.missed_turn, samples.stopped_in_call,
    samples.volume_while_lowered,
  )

  replay = replay_of(text, expiring_rules())
  expect replay.check_count > 0 and replay.failures.is_empty()
}

test "letting directions expire doesn't bring the radio back after a short call" {
  text = """
    0:00 front start radio music
    0:30 front start turn-left direction
    0:31 front start mum call for 5s
    9:00 front expect turn-left playing 50
    9:00 front expect radio paused
    """

  expect unmet(replay_of(text, expiring_rules())) == []
}

test "an empty list has only its beginning" {
  expect replay_of("").steps == [Step { at: 0s, cause: :beginning, line: 0 }]
}

test "a timer comes before an event at the same time, and timers run on after the last event" {
  replay = replay_of("0 front start a chime for 1s\n1 front start b chime for 2s")
  expect replay.steps.map(step => (step.at, step.cause is :timer))
    == [(0s, false), (0s, false), (1s, true), (1s, false), (3s, true)]
  expect replay.steps[3].outcomes == [outcome(:front, "b", :playing(50))]
}

test "the front and the rear play a source by themselves" {
  replay = replay_of("0 front start mum call for 5s\n1 both start left direction for 2s")
  expect replay.steps[3..].map(step => (step.at, step.outcomes[0])) == [
    (3s, outcome(:rear, "left", :ended)),
    (5s, outcome(:front, "mum", :ended)),
    (7s, outcome(:front, "left", :ended)),
  ]
}

test "ending a source that was stopped changes nothing, and a new start plays it" {
  replay = replay_of("""
    0 front start radio music
    1 front stop radio
    2 front end radio
    2 front expect radio stopped
    2 front start radio music
    2 front expect radio playing
    """)

  expect replay.steps[3].outcomes.is_empty() and replay.failures.is_empty()
}

test "the car at any step is the one that playing from the start gives" {
  var text = "0 both start radio music\n"
  for n in 0..snapshot_interval {
    text.add("{n * 3} both start d{n % 5} direction for 4s\n{n * 3} rear volume music {n % 100}\n")
  }

  replay = replay_of(text)
  expect replay.snapshots.size >= 3
  var car = replay.car_after(0)
  for index in 1..replay.steps.size {
    _ = car.play(replay.steps[index].at, replay.steps[index].cause)
    for seats in Seats.all {
      visited = replay.car_after(index)
      expect visited.zone(seats).sounds == car.zone(seats).sounds
      expect visited.zone(seats).statuses() == car.zone(seats).statuses()
    }
  }
}

test "a source that has started again is no longer listed as over" {
  replay = replay_of("""
    0 front start radio music
    1 front start belt chime for 1s
    3 front stop radio
    4 front start radio music
    """)

  chime = departure("belt", :ended, 2s)
  expect replay.gone_after(4, :front) == [departure("radio", :stopped, 3s), chime]
  expect replay.gone_after(5, :front) == [chime]
  expect replay.gone_after(5, :rear).is_empty()
}

test "a direction that nobody has heard stays waiting between two calls, and lets a chime play" {
  replay = replay_of("""
    0:00 front start radio music
    0:05 front start mum call
    0:06 front start turn-left direction for 3s
    0:07 front start office call
    0:10 front end mum
    0:10 front expect office playing 50
    0:10 front expect turn-left waiting
    0:10 front expect radio paused
    0:12 front start low-fuel chime for 1s
    0:12 front expect low-fuel lowered 25
    0:13 front expect low-fuel ended
    0:30 front end office
    0:30 front expect turn-left playing 50
    0:33 front expect radio playing 50
    """)

  expect replay.failures == []
  expect replay.reasons_at(5, each("turn-left", "radio")) == ["office"]
}

test "a radio that hasn't begun gives way to a later direction" {
  replay = replay_of("""
    0:00 front start mum call
    0:02 front start radio music
    0:04 front start turn-left direction for 3s
    0:10 front end mum
    0:10 front expect turn-left playing 50
    0:10 front expect radio waiting
    0:13 front expect radio playing 50
    """)

  expect replay.failures == []
  expect replay.reasons_at(4, "radio") == ["turn-left"]
}

test "of two that pause each other, neither gives way" {
  replay = replay_of("""
    0:00 front start mum call
    0:02 front start radio music
    0:04 front start podcast music
    0:10 front end mum
    0:10 front expect podcast playing 50
    0:10 front expect radio paused
    """)

  expect replay.failures == []
}

test "a direction doesn't give way to a call that it queues" {
  var edited = faulty_rules()
  edited.for_seats(:front).treatment(:direction, :call) = :queue
  text = """
    0:05 front start mum call
    0:06 front start turn-left direction for 3s
    0:07 front start office call
    0:10 front end mum
    0:10 front expect turn-left playing 50
    0:10 front expect office waiting
    0:13 front expect office playing 50
    """

  replay = replay_of(text, edited)
  expect replay.failures == []
  expect replay.reasons_at(4, "office") == ["turn-left"]
}

test "if a ring of kinds all give way, the earliest begins, and the rest is decided afresh" {
  var edited = faulty_rules()
  edit front = edited.for_seats(:front)
  front.treatment(:call, :chime) = :queue
  front.treatment(:direction, :chime) = :mix
  front.treatment(:chime, :direction) = :pause
  front.treatment(:music, :chime) = :pause
  front.row(:chime).expires = none
  text = """
    0:00 front start mum call
    0:01 front start radio music
    0:02 front start turn-left direction
    0:03 front start low-fuel chime
    0:10 front end mum
    0:10 front expect turn-left playing 50
    0:10 front expect radio paused
    0:10 front expect low-fuel waiting
    """

  replay = replay_of(text, edited)
  expect unmet(replay) == []
  expect replay.reasons_at(5, "radio") == ["turn-left"]
  expect replay.reasons_at(5, "low-fuel") == ["radio"]
}

test "nothing gives way to a source that a later line starts at the same time" {
  replay = replay_of("""
    0:05 front start mum call
    0:06 front start turn-left direction for 3s
    0:10 front end mum
    0:10 front expect turn-left playing 50
    0:10 front start office call
    0:10 front expect turn-left paused
    """)

  expect replay.failures == []
}

test "a call cuts the direction that has begun, and the one behind it just waits" {
  text = """
    0:00 front start radio music
    0:10 front start roundabout direction for 6s
    0:11 front start second-exit direction for 3s
    0:12 front start low-fuel chime for 1s
    0:13 front start mum call
    0:13 front expect roundabout cut
    0:13 front expect second-exit waiting
    0:13 front expect low-fuel lowered 25
    0:20 front end mum
    0:20 front expect roundabout cut
    0:20 front expect second-exit playing 50
    0:23 front expect radio playing 50
    """

  replay = replay_of(text, cutting_rules())
  expect replay.failures == []
  expect replay.reasons_at(5, "second-exit") == ["mum"]
  expect replay.reasons_at(5, "radio") == ["low-fuel", "mum"]
}

test "a direction gives way to a call that would cut it" {
  text = """
    0:05 front start mum call
    0:06 front start turn-left direction for 3s
    0:07 front start office call
    0:10 front end mum
    0:10 front expect office playing 50
    0:10 front expect turn-left waiting
    """

  expect replay_of(text, cutting_rules()).failures == []
}

test "a direction that a call would cut at or after its deadline has expired" {
  (at, status) = each(("0:04.999", "cut"), ("0:05", "expired"), ("0:06", "expired"))
  text = """
    0:00 front start a direction within 5s
    {at} front start mum call
    {at} front expect a {status}
    """

  expect replay_of(text, cutting_rules()).failures == []
}

test "of two that cut each other the newcomer plays, and only a new start brings the other back" {
  var edited = faulty_rules()
  edited.for_seats(:front).treatment(:music, :music) = :cut
  text = """
    0:00 front start radio music
    0:10 front start podcast music
    0:10 front expect podcast playing 50
    0:10 front expect radio cut
    0:20 front end podcast
    0:20 front expect radio cut
    0:30 front start radio music
    0:30 front expect radio playing 50
    """

  expect replay_of(text, edited).failures == []
}

test "a timeout runs while its source is paused, and frees what that held" {
  text = lost_radio.replace("1.5s\n", "1.5s\n0:50 front expect low-fuel lowered 25\n")
  replay = replay_of(text, timed_rules(15s))
  expect replay.failures == []
  expect replay.steps[6].outcomes.has(outcome(:front, "turn-left", :paused))
  expect replay.steps[7].at == 45s and replay.steps[7].endings() == [(:front, "turn-left", :cut)]
}

test "a timeout doesn't run while its source waits" {
  text = """
    0:00 front start mum call
    0:01 front start turn-left direction
    1:00 front end mum
    1:14.999 front expect turn-left playing 50
    1:15 front expect turn-left cut
    """

  expect replay_of(text, timed_rules(15s)).failures == []
}

test "starting a source again starts its timeout afresh" {
  text = "0 front start a direction\n4 front start a direction"
  expect replay_of(text, timed_rules(5s)).steps.map(step => step.at) == [0s, 0s, 4s, 9s]
}

test "at one moment, sources finish and expire before they time out" {
  (lines, endings) = each(
    (["0 front start a direction for 5s"], "a ended"),
    (["0 front start a direction within 5s"], "a cut"),
    (["0 front start a direction within 5s", "1 front start mum call"], "a expired"),
    (["0 front start a direction", "2 front start b chime for 1s"], "b expired, a cut"),
  )

  steps = replay_of(lines.join("\n"), timed_rules(5s)).steps
  [step] = steps.filter(each => each.cause is :timer) else panic("it isn't one step")
  expect step.at == 5s
  expect step.outcomes.map(each => "{each.change.name} {each.change.status}").join(", ") == endings
}

test "a source times out before a waiting one begins, which would have expired it" {
  var edited = timed_rules(5s)
  edited.for_seats(:front).treatment(:chime, :call) = :queue
  text = """
    0:00 front start belt chime for 5s
    0:00 front start a direction within 1s
    0:01 front start mum call
    0:05 front expect a cut
    0:05 front expect mum playing 50
    """

  expect replay_of(text, edited).failures == []
}

test "a source times out before a line with the same time" {
  text = "0 front start a direction\n5 front end a\n5 front expect a cut"
  replay = replay_of(text, timed_rules(5s))
  expect replay.failures == [] and replay.steps[3].outcomes == []
}

test "a queue of the longest timeouts stops where the clock ends" {
  text = List.filled_by(370, n => "0 front start d{n} direction\n").join("")
  last = each("", "0 front start last direction for 1s")
  steps = replay_of(text + last, timed_rules(timing.max_time)).steps
  expect steps.filter(step => step.cause is :timer).map(step => step.at)
    == List.filled_by(365, n => timing.max_time * (n + 1))
}

test "if two kinds that cut each other are freed at once, the earlier is cut in that step" {
  var edited = faulty_rules()
  edit front = edited.for_seats(:front)
  front.treatment(:direction, :music) = :cut
  front.treatment(:music, :direction) = :cut
  text = """
    0:00 front start mum call
    0:01 front start turn-left direction for 3s
    0:02 front start radio music
    0:10 front end mum
    0:10 front expect turn-left cut
    0:10 front expect radio playing 50
    0:20 front end radio
    0:20 front expect turn-left cut
    """

  expect replay_of(text, edited).failures == []
}

// Each step after the beginning, with what it changed in the front.
fn Replay.story(self) -> List<Text> {
  @steps[1..].map(step => {
    "{timing.format_time(step.at)} {explain.cause(step)}: {explain.outcomes(step, :front)}"
  })
}

test "a chime that repeats has a step for each time" {
  replay = replay_of(belt)
  expect replay.passes()
    and replay.story() == [
      "0:00 radio starts: radio playing 50",
      "0:10 belt starts: radio lowered 30, belt playing 50",
      "0:11 belt finishes: radio playing 50, belt ended",
      "0:15 belt repeats: radio lowered 30, belt playing 50",
      "0:16 belt finishes: radio playing 50, belt ended",
      "0:20 belt repeats: radio lowered 30, belt playing 50",
      "0:21 belt finishes: radio playing 50, belt ended",
    ]
}

test "a repeat has a fresh deadline, and one that expires doesn't prevent the next" {
  replay = replay_of(belt + "0:12 front start turn-left direction for 7s")
  expect replay.reasons_at(5, "belt") == ["turn-left"]
  expect replay.story()[4..8] == [
    "0:15 belt repeats: belt waiting",
    "0:18 belt expires: belt expired",
    "0:19 turn-left finishes: radio playing 50, turn-left ended",
    "0:20 belt repeats: radio lowered 30, belt playing 50",
  ]
}

test "a repeat that's held up doesn't move the next" {
  expect replay_of(belt + "0:14 front start turn-left direction for 3s").story()[4..8] == [
    "0:15 belt repeats: belt waiting",
    "0:17 turn-left finishes: radio lowered 30, belt playing 50, turn-left ended",
    "0:18 belt finishes: radio playing 50, belt ended",
    "0:20 belt repeats: radio lowered 30, belt playing 50",
  ]
}

test "a chime that's cut still repeats" {
  var edited = faulty_rules()
  edited.for_seats(:front).treatment(:call, :chime) = :cut
  text = belt + "0:10.5 front start mum call\n0:12 front end mum"
  expect replay_of(text, edited).story()[2..5] == [
    "0:10.5 mum starts: radio paused, mum playing 50, belt cut",
    "0:12 mum ends: radio playing 50, mum ended",
    "0:15 belt repeats: radio lowered 30, belt playing 50",
  ]
}

test "a repeat has a fresh timeout, whether or not the last has timed out" {
  var edited = faulty_rules()
  edited.for_seats(:front).row(:chime).timeout = 3s
  (interval, times) = each(("2s", "0s 2s 5s"), ("4s", "0s 3s 4s 7s"))
  text = "0 front start belt chime for 9s every {interval} times 2"
  expect replay_of(text, edited).steps[1..].map(step => "{step.at}").join(" ") == times
}

test "a chime that's still there starts over, with its whole length" {
  expect replay_of("0 front start belt chime for 3s every 2s times 2").story() == [
    "0:00 belt starts: belt playing 50",
    "0:02 belt repeats: ",
    "0:05 belt finishes: belt ended",
  ]
}

test "a repeat in both seats is one step, and an end in the rear leaves the front's" {
  replay = replay_of("""
    0:10 both start belt chime times 3 every 5s for 1s
    0:12 rear end belt
    0:15 front expect belt playing 50
    0:20 front expect belt playing 50
    """)

  expect replay.passes() and replay.story().size == 7
  for index in 2..=7 {
    expect replay.gone_after(index, :rear) == [departure("belt", :ended, 11s)]
  }

  both = replay_of("0 both start belt chime for 1s every 5s times 2\n5 both expect belt playing")
  expect both.passes() and both.story().size == 4
}

test "a repeat comes before a line with the same time, which may drop the rest" {
  (verb, last) = each(
    ("end", "0:15 belt ends: radio playing 50, belt ended"),
    ("stop", "0:15 user stops belt: radio playing 50, belt stopped"),
  )

  expect replay_of(belt + "0:15 front {verb} belt").story()[3..]
    == ["0:15 belt repeats: radio lowered 30, belt playing 50", last]
}

test "a chime that's stopped between two dings says so, and never comes back" {
  replay = replay_of(belt + "0:12 front stop belt\n0:12 front expect belt stopped")
  expect replay.story()[3..] == ["0:12 user stops belt: belt stopped"] and replay.passes()
}

test "only a stop that drops a repeat changes how a chime came to be over" {
  (first, second, status, at) = each(
    ("0:12 front stop belt", "0:13 front stop belt", Status.stopped, 12s),
    ("0:12 front stop belt", "0:13 front end belt", Status.stopped, 12s),
    ("0:19.999 both stop belt", "", Status.stopped, 19.999s),
    ("0:22 front stop belt", "", Status.ended, 21s),
    ("0:12 front end belt", "0:13 front stop belt", Status.ended, 11s),
    ("0:12 front start belt chime for 1s", "0:14 front stop belt", Status.ended, 13s),
  )

  replay = replay_of("{samples.belt_alone}{first}\n{second}")
  last = replay.steps.size - 1
  expect replay.gone_after(last, :front) == [departure("belt", status, at)]
  expect replay.gone_after(last, :rear) == []
}

test "a stop in both seats shows just where it drops a repeat, even if the last ding expired" {
  replay = replay_of("""
    0:09 front start turn-left direction for 10s
    0:10 both start belt chime for 1s every 5s times 3
    0:12 rear end belt
    0:13 front expect belt expired
    0:14 both stop belt
    """)

  expect replay.steps[6..].map(step => step.at) == [14s, 19s]
  for index in 6..=7 {
    front = replay.gone_after(index, :front)
    expect front.has(departure("belt", :stopped, 14s))
    expect replay.gone_after(index, :rear) == [departure("belt", :ended, 11s)]
  }
}

test "a chime that's cut and then stopped no longer says what cut it" {
  var edited = faulty_rules()
  edited.for_seats(:front).row(:chime).timeout = 500ms
  replay = replay_of(belt + "0:11 front expect belt cut\n0:12 front stop belt", edited)
  expect replay.passes()
  expect replay.gone_after(4, :front) == [departure("belt", :stopped, 12s)]
}

test "a new start replaces the repeats" {
  expect replay_of(belt + "0:12 front start belt chime for 2s").story()[3..] == [
    "0:12 belt starts: radio lowered 30, belt playing 50",
    "0:14 belt finishes: radio playing 50, belt ended",
  ]
}

test "at one time, a source finishes and then each repeat goes to the back of the queue" {
  replay = replay_of(samples.two_chimes)
  expect replay.story()[2..] == [
    "0:02 a finishes: b playing 50, a ended",
    "0:02 a repeats: a waiting",
    "0:02 b repeats: a playing 50, b waiting",
    "0:04 a finishes: b playing 50, a ended",
    "0:05 b finishes: b ended",
  ]

  expect replay.reasons_at(4, "a") == ["b"] and replay.reasons_at(5, "b") == ["a"]
  for index, step in replay.steps { expect replay.index_at(step.place()) == index }
}

test "the last repeat may be at the very limit of a hundred years" {
  steps = replay_of("876599:59:50 front start belt chime for 1s every 5s times 3").steps
  expect steps[5].at == timing.max_time and steps[6].at == timing.max_time + 1s
}
