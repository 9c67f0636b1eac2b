// Recording a replay, visiting its steps, and the examples. replay_tests/ has a file for each rule.
import ./samples { departure, expiring_rules, lost_radio, outcome, replay_of, unmet }

test "an empty list has only its beginning" {
  expect replay_of("").steps == [Step { at: 0s, cause: :beginning, line: 0 }]
}

test "a timer comes before an event at the same time, and timers run on after the last event" {
  replay = replay_of("0 front start a chime for 1s\n1 front start b chime for 2s")
  expect replay.steps.map(step => (step.at, step.cause is :timer))
    == [(0s, false), (0s, false), (1s, true), (1s, false), (3s, true)]
  expect replay.steps[3].outcomes == [outcome(:front, "b", :playing(50))]
}

test "the front and the rear play a source by themselves" {
  replay = replay_of("0 front start mum call for 5s\n1 both start left direction for 2s")
  expect replay.steps[3..].map(step => (step.at, step.outcomes[0])) == [
    (3s, outcome(:rear, "left", :ended)),
    (5s, outcome(:front, "mum", :ended)),
    (7s, outcome(:front, "left", :ended)),
  ]
}

test "ending a source that was stopped changes nothing, and a new start plays it" {
  replay = replay_of("""
    0 front start radio music
    1 front stop radio
    2 front end radio
    2 front expect radio stopped
    2 front start radio music
    2 front expect radio playing
    """)

  expect replay.steps[3].outcomes.is_empty() and replay.failures.is_empty()
}

test "the car at any step is the one that playing from the start gives" {
  var text = "0 both start radio music\n"
  for n in 0..snapshot_interval {
    text.add("{n * 3} both start d{n % 5} direction for 4s\n{n * 3} rear volume music {n % 100}\n")
  }

  replay = replay_of(text)
  expect replay.snapshots.size >= 3
  var car = replay.car_after(0)
  for index in 1..replay.steps.size {
    _ = car.play(replay.steps[index].at, replay.steps[index].cause)
    for seats in Seats.all {
      visited = replay.car_after(index)
      expect visited.zone(seats).sounds == car.zone(seats).sounds
      expect visited.zone(seats).statuses() == car.zone(seats).statuses()
    }
  }
}

test "a source that has started again is no longer listed as over" {
  replay = replay_of("""
    0 front start radio music
    1 front start belt chime for 1s
    3 front stop radio
    4 front start radio music
    """)

  chime = departure("belt", :ended, 2s)
  expect replay.gone_after(4).for_seats(:front) == [departure("radio", :stopped, 3s), chime]
  expect replay.gone_after(5).for_seats(:front) == [chime]
  expect replay.gone_after(5).for_seats(:rear).is_empty()
}

test "the test car's radio is held by a direction that never ends" {
  replay = replay_of(lost_radio)
  expect unmet(replay).map(check => (check.line, check.found)) == [(14, :paused)]

  car = replay.car_after(replay.steps.size - 1)
  front = car.zone(:front)
  expect front.reasons(front.sounds["radio"])
    == [status.Reason { name: "turn-left", kind: :direction, treatment: :pause }]
}

test "every example but the short call passes once directions expire" {
  text = each(
    lost_radio, samples.busy_junction, samples.missed_turn, samples.stopped_in_call,
    samples.volume_while_lowered,
  )

  replay = replay_of(text, expiring_rules())
  expect replay.check_count > 0 and replay.failures.is_empty()
}

test "letting directions expire doesn't bring the radio back after a short call" {
  text = """
    0:00 front start radio music
    0:30 front start turn-left direction
    0:31 front start mum call for 5s
    9:00 front expect turn-left playing 50
    9:00 front expect radio paused
    """

  expect unmet(replay_of(text, expiring_rules())) == []
}
