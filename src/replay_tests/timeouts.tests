// When a timeout runs, and what comes first at the moment that it's up.
import ../samples { lost_radio, outcome, replay_of, timed_rules }
import ../timing

test "a timeout runs while its source is paused, and frees what that held" {
  text = lost_radio.replace("1.5s\n", "1.5s\n0:50 front expect low-fuel lowered 25\n")
  replay = replay_of(text, timed_rules(15s))
  expect replay.failures == []
  expect replay.steps[6].outcomes.has(outcome(:front, "turn-left", :paused))
  expect replay.steps[7].at == 45s

  endings = replay.steps[7].outcomes.filter(each => each.change.status.is_over())
  expect endings.map(each => (each.seats, each.change.name, each.change.status))
    == [(:front, "turn-left", :cut)]
}

test "a timeout doesn't run while its source waits" {
  text = """
    0:00 front start mum call
    0:01 front start turn-left direction
    1:00 front end mum
    1:14.999 front expect turn-left playing 50
    1:15 front expect turn-left cut
    """

  expect replay_of(text, timed_rules(15s)).failures == []
}

test "starting a source again starts its timeout afresh" {
  text = "0 front start a direction\n4 front start a direction"
  expect replay_of(text, timed_rules(5s)).steps.map(step => step.at) == [0s, 0s, 4s, 9s]
}

test "at one moment, sources finish and expire before they time out" {
  (lines, endings) = each(
    (["0 front start a direction for 5s"], "a ended"),
    (["0 front start a direction within 5s"], "a cut"),
    (["0 front start a direction within 5s", "1 front start mum call"], "a expired"),
    (["0 front start a direction", "2 front start b chime for 1s"], "b expired, a cut"),
  )

  steps = replay_of(lines.join("\n"), timed_rules(5s)).steps
  [step] = steps.filter(each => each.cause is :timer) else panic("it isn't one step")
  expect step.at == 5s
  expect step.outcomes.map(each => "{each.change.name} {each.change.status}").join(", ") == endings
}

test "a source times out before a waiting one begins, which would have expired it" {
  var edited = timed_rules(5s)
  edited.for_seats(:front).treatment(:chime, :call) = :queue
  text = """
    0:00 front start belt chime for 5s
    0:00 front start a direction within 1s
    0:01 front start mum call
    0:05 front expect a cut
    0:05 front expect mum playing 50
    """

  expect replay_of(text, edited).failures == []
}

test "a source times out before a line with the same time" {
  text = "0 front start a direction\n5 front end a\n5 front expect a cut"
  replay = replay_of(text, timed_rules(5s))
  expect replay.failures == [] and replay.steps[3].outcomes == []
}

test "a queue of the longest timeouts stops where the clock ends" {
  text = List.filled_by(370, n => "0 front start d{n} direction\n").join("")
  last = each("", "0 front start last direction for 1s")
  steps = replay_of(text + last, timed_rules(timing.max_time)).steps
  expect steps.filter(step => step.cause is :timer).map(step => step.at)
    == List.filled_by(365, n => timing.max_time * (n + 1))
}
