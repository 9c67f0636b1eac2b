import ./rules { Rules }
import ./samples { busy_junction, expiring_rules, faulty_rules, lost_radio, replay_of, short_call }

fn impact_on(text: Str, edited: Rules) -> Impact {
  between(replay_of(text), replay_of(text, edited))
}

test "an expiry mends the lost radio, but a short one breaks the busy junction" {
  expect impact_on(lost_radio, expiring_rules()) == :mends
  expect impact_on(busy_junction, expiring_rules()) == :same

  var hasty = faulty_rules()
  hasty.for_seats(:front).row(:direction).expires = 5s
  expect impact_on(lost_radio, hasty) == :mends
  expect impact_on(busy_junction, hasty) == :breaks
}

test "a new failure is reported even in a scenario that was already failing" {
  var edited = faulty_rules()
  edited.for_seats(:rear).treatment(:call, :music) = :pause
  expect impact_on(lost_radio.replace("0:50 ", "0:40 rear expect radio lowered\n0:50 "), edited)
    == :breaks
}

test "a change that no expectation notices is still reported, with its time" {
  var edited = faulty_rules()
  edited.for_seats(:rear).treatment(:call, :music) = :lower(35)
  expect impact_on(lost_radio, edited) == :differs(31s)
  expect impact_on("0 front start mum call\n1 front start left direction", expiring_rules())
    == :differs(11s)
}

test "an earlier expiry differs from when it happens, and not from the request" {
  expect impact_on(samples.missed_turn, expiring_rules()) == :differs(30s)
}

test "an edit that only changes the order of a step's expiries changes nothing" {
  // When mum hangs up, the radio interrupts the direction, and then the office the chime.
  text = """
    0 front start mum call
    0 front start belt chime within 1s
    0 front start left direction within 1s
    0 front start radio music
    0 front start office call
    5 front end mum
    5 front expect belt expired
    5 front expect left expired
    5 front expect radio playing 50
    5 front expect office playing 50
    """

  var saved = Rules {}
  edit front = saved.for_seats(:front)
  front.row(:call).treats = [:queue, :mix, :pause, :queue]
  front.treatment(:chime, :call) = :pause
  front.treatment(:music, :direction) = :pause

  var edited = copy saved
  edited.for_seats(:front).treatment(:music, :chime) = :pause
  (before, after) = (replay_of(text, saved), replay_of(text, edited))
  expect before.failures.is_empty() and after.failures.is_empty()
  expect between(before, after) == :same
}

test "a cut or a timeout mends both lost radios, but an expiry leaves the short call stuck" {
  edited = each(samples.cutting_rules(), samples.timed_rules(15s))
  expect impact_on(each(lost_radio, short_call), edited) == :mends
  expect impact_on(short_call, expiring_rules()) == :same
}

test "an edit doesn't mend a scenario while anything fails or is stuck" {
  text = each(
    lost_radio + "2:00 rear start left direction",
    lost_radio + "2:00 front expect radio stopped",
  )

  expect impact_on(text, samples.cutting_rules()) == :differs(31s)
}

test "an edit breaks a scenario if a source is stuck that wasn't, in those seats" {
  // The chime is stuck in the front, where the edit may free it. In the rear it used to expire.
  var edited = faulty_rules()
  if each(false, true) { edited.for_seats(:front).row(:chime).timeout = 10s }
  edited.for_seats(:rear).treatment(:direction, :chime) = :mix
  expect impact_on("0 rear start left direction for 9s\n1 both start belt chime", edited) == :breaks
}

test "a source that lets go of all it held is as stuck as before, and freeing one of two is a change" {
  var edited = faulty_rules()
  edited.for_seats(:front).treatment(:chime, :music) = :mix
  text = """
    0 both start radio music
    1 front start mum call
    2 front start belt chime
    3 rear start left direction
    """

  expect impact_on(text, edited) == :same

  edited.for_seats(:front).row(:chime).timeout = 10s
  expect impact_on(text, edited) == :differs(12s)
}
