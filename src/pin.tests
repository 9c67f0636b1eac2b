import ./samples { expiring_rules, replay_of, unmet }

// Pins under rules by which directions expire, since lost-radio.events fails without them.
fn pinned(text: Str, index: Size) -> Text {
  add_expectations(text, replay_of(text, expiring_rules()), index)
}

test "the lines go after their own step, even if another event has the same time" {
  end = each("\n", "\r\n")
  expect pinned("5 rear start radio music{end}5 rear start mum call", 1)
    == "5 rear start radio music{end}0:05  rear   expect radio playing 50{end}5 rear start mum call{end}"
}

test "a timer's step pins the source that it ended" {
  expect pinned("0 front start belt chime for 1.5s\n", 2)
    == "0 front start belt chime for 1.5s\n0:01.5  front  expect belt ended\n"
}

test "whatever is pinned holds at that step, and pinning it again adds nothing" {
  text = each(samples.lost_radio, samples.busy_junction, samples.missed_turn)
  before = replay_of(text, expiring_rules())
  for index in 1..before.steps.size {
    once = pinned(text, index)
    after = replay_of(once, expiring_rules())
    expect after.failures.is_empty() and after.steps.size == before.steps.size
    expect after.steps[index].checks.size > before.steps[index].checks.size
    expect pinned(once, index) == once
  }
}

test "a status is pinned even if a later time already expects it" {
  expect pinned("5 front start radio music\n30 front expect radio playing 50\n", 1)
    == "5 front start radio music\n0:05  front  expect radio playing 50\n30 front expect radio playing 50\n"
}

test "pinning the end of a call catches an edit that plays an expired direction then" {
  text = "0 rear start mum call\n1 rear start left direction for 3s\n30 rear end mum\n"
  var edited = expiring_rules()
  edited.for_seats(:rear).row(:direction).expires = none
  failures = unmet(replay_of(pinned(text, 4), edited))
  expect failures.map(check => (check.expectation.name, check.found)) == [("left", :playing(50))]
}
