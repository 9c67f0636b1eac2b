// A chime that repeats: first its steps, and then the lines that drop its repeats.
import ../explain
import ../replay { Replay }
import ../samples { belt, departure, faulty_rules, reasons_at, replay_of }
import ../status { Status }
import ../timing

// Each step after the beginning, with what it changed in the front.
fn Replay.story(self) -> List<Text> {
  @steps[1..].map(step => {
    "{timing.format_time(step.at)} {explain.cause(step)}: {explain.outcomes(step, :front)}"
  })
}

test "a chime that repeats has a step for each time" {
  replay = replay_of(belt)
  expect replay.passes()
    and replay.story() == [
      "0:00 radio starts: radio playing 50",
      "0:10 belt starts: radio lowered 30, belt playing 50",
      "0:11 belt finishes: radio playing 50, belt ended",
      "0:15 belt repeats: radio lowered 30, belt playing 50",
      "0:16 belt finishes: radio playing 50, belt ended",
      "0:20 belt repeats: radio lowered 30, belt playing 50",
      "0:21 belt finishes: radio playing 50, belt ended",
    ]
}

test "a repeat has a fresh deadline, and one that expires doesn't prevent the next" {
  replay = replay_of(belt + "0:12 front start turn-left direction for 7s")
  expect reasons_at(replay, 5, "belt") == ["turn-left"]
  expect replay.story()[4..8] == [
    "0:15 belt repeats: belt waiting",
    "0:18 belt expires: belt expired",
    "0:19 turn-left finishes: radio playing 50, turn-left ended",
    "0:20 belt repeats: radio lowered 30, belt playing 50",
  ]
}

test "a repeat that's held up doesn't move the next" {
  expect replay_of(belt + "0:14 front start turn-left direction for 3s").story()[4..8] == [
    "0:15 belt repeats: belt waiting",
    "0:17 turn-left finishes: radio lowered 30, belt playing 50, turn-left ended",
    "0:18 belt finishes: radio playing 50, belt ended",
    "0:20 belt repeats: radio lowered 30, belt playing 50",
  ]
}

test "a chime that's cut still repeats" {
  var edited = faulty_rules()
  edited.for_seats(:front).treatment(:call, :chime) = :cut
  text = belt + "0:10.5 front start mum call\n0:12 front end mum"
  expect replay_of(text, edited).story()[2..5] == [
    "0:10.5 mum starts: radio paused, mum playing 50, belt cut",
    "0:12 mum ends: radio playing 50, mum ended",
    "0:15 belt repeats: radio lowered 30, belt playing 50",
  ]
}

test "a repeat has a fresh timeout, whether or not the last has timed out" {
  var edited = faulty_rules()
  edited.for_seats(:front).row(:chime).timeout = 3s
  (interval, times) = each(("2s", "0s 2s 5s"), ("4s", "0s 3s 4s 7s"))
  text = "0 front start belt chime for 9s every {interval} times 2"
  expect replay_of(text, edited).steps[1..].map(step => "{step.at}").join(" ") == times
}

test "a chime that's still there starts over, with its whole length" {
  expect replay_of("0 front start belt chime for 3s every 2s times 2").story() == [
    "0:00 belt starts: belt playing 50",
    "0:02 belt repeats: ",
    "0:05 belt finishes: belt ended",
  ]
}

test "at one time, a source finishes and then each repeat goes to the back of the queue" {
  replay = replay_of(samples.two_chimes)
  expect replay.story()[2..] == [
    "0:02 a finishes: b playing 50, a ended",
    "0:02 a repeats: a waiting",
    "0:02 b repeats: a playing 50, b waiting",
    "0:04 a finishes: b playing 50, a ended",
    "0:05 b finishes: b ended",
  ]

  expect reasons_at(replay, 4, "a") == ["b"] and reasons_at(replay, 5, "b") == ["a"]
  for index, step in replay.steps { expect replay.index_at(step.place()) == index }
}

test "the last repeat may be at the very limit of a hundred years" {
  steps = replay_of("876599:59:50 front start belt chime for 1s every 5s times 3").steps
  expect steps[5].at == timing.max_time and steps[6].at == timing.max_time + 1s
}

test "a repeat in both seats is one step, and an end in the rear leaves the front's" {
  replay = replay_of("""
    0:10 both start belt chime times 3 every 5s for 1s
    0:12 rear end belt
    0:15 front expect belt playing 50
    0:20 front expect belt playing 50
    """)

  expect replay.passes() and replay.story().size == 7
  for index in 2..=7 {
    expect replay.gone_after(index).for_seats(:rear) == [departure("belt", :ended, 11s)]
  }

  both = replay_of("0 both start belt chime for 1s every 5s times 2\n5 both expect belt playing")
  expect both.passes() and both.story().size == 4
}

test "a repeat comes before a line with the same time, which may drop the rest" {
  (verb, last) = each(
    ("end", "0:15 belt ends: radio playing 50, belt ended"),
    ("stop", "0:15 user stops belt: radio playing 50, belt stopped"),
  )

  expect replay_of(belt + "0:15 front {verb} belt").story()[3..]
    == ["0:15 belt repeats: radio lowered 30, belt playing 50", last]
}

test "a new start replaces the repeats" {
  expect replay_of(belt + "0:12 front start belt chime for 2s").story()[3..] == [
    "0:12 belt starts: radio lowered 30, belt playing 50",
    "0:14 belt finishes: radio playing 50, belt ended",
  ]
}

test "a chime that's stopped between two dings says so, and never comes back" {
  replay = replay_of(belt + "0:12 front stop belt\n0:12 front expect belt stopped")
  expect replay.story()[3..] == ["0:12 user stops belt: belt stopped"] and replay.passes()
}

test "only a stop that drops a repeat changes how a chime came to be over" {
  (first, second, status, at) = each(
    ("0:12 front stop belt", "0:13 front stop belt", Status.stopped, 12s),
    ("0:12 front stop belt", "0:13 front end belt", Status.stopped, 12s),
    ("0:19.999 both stop belt", "", Status.stopped, 19.999s),
    ("0:22 front stop belt", "", Status.ended, 21s),
    ("0:12 front end belt", "0:13 front stop belt", Status.ended, 11s),
    ("0:12 front start belt chime for 1s", "0:14 front stop belt", Status.ended, 13s),
  )

  replay = replay_of("{samples.belt_alone}{first}\n{second}")
  last = replay.steps.size - 1
  expect replay.gone_after(last).for_seats(:front) == [departure("belt", status, at)]
  expect replay.gone_after(last).for_seats(:rear) == []
}

test "a stop in both seats shows just where it drops a repeat, even if the last ding expired" {
  replay = replay_of("""
    0:09 front start turn-left direction for 10s
    0:10 both start belt chime for 1s every 5s times 3
    0:12 rear end belt
    0:13 front expect belt expired
    0:14 both stop belt
    """)

  expect replay.steps[6..].map(step => step.at) == [14s, 19s]
  for index in 6..=7 {
    front = replay.gone_after(index).for_seats(:front)
    expect front.has(departure("belt", :stopped, 14s))
    expect replay.gone_after(index).for_seats(:rear) == [departure("belt", :ended, 11s)]
  }
}

test "a chime that's cut and then stopped no longer says what cut it" {
  var edited = faulty_rules()
  edited.for_seats(:front).row(:chime).timeout = 500ms
  replay = replay_of(belt + "0:11 front expect belt cut\n0:12 front stop belt", edited)
  expect replay.passes()
  expect replay.gone_after(4).for_seats(:front) == [departure("belt", :stopped, 12s)]
}
