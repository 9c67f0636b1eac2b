import ./explain
import ./rules { Rules }
import ./samples { faulty_rules, lost_radio, replay_of, short_call }

fn stuck_in(text: Str, priorities: Rules = faulty_rules()) -> List<Text> {
  failures = replay_of(text, priorities).failures
  failures.filter(failure => failure.fault is :stuck(_)).map(explain.failure)
}

test "the short call leaves a direction stuck, even if directions expire" {
  expect stuck_in(short_call, each(faulty_rules(), samples.expiring_rules()))
    == ["turn-left is stuck in the front since 0:30, and holds radio"]
}

test "a direction that's paused itself is stuck too, unless it has a length" {
  unended = short_call.replace("0:36  front  end mum", "")
  expect stuck_in(unended) == ["turn-left is stuck in the front since 0:30, and holds radio"]
  expect stuck_in(unended.replace("turn-left direction", "turn-left direction for 3s")) == []
}

test "the short call's direction is still stuck once the driver gives up on the radio" {
  expect stuck_in(short_call + "30:00 front stop radio")
    == ["turn-left is stuck in the front since 0:30"]
}

test "a direction that never held anybody is stuck if it's paused, but not if it's waiting" {
  expect stuck_in("0:00 front start turn-left direction\n0:01 front start mum call")
    == ["turn-left is stuck in the front since 0:00"]
  expect stuck_in("0:00 front start mum call\n0:01 front start turn-left direction") == []
}

test "a source isn't stuck if it's ended or stopped, or is a call or music" {
  text = each(
    short_call + "0:40 front end turn-left",
    short_call + "0:40 front stop turn-left",
    "0 front start radio music\n1 front start podcast music\n2 front start mum call",
  )

  expect stuck_in(text) == []
}

test "a timeout in the front leaves the rear stuck, though it only lowers the radio there" {
  text = """
    0:00 both start radio music
    0:10 both start turn-left direction
    0:25 front expect radio playing 50
    0:25 rear expect radio lowered 20
    """

  timed = samples.timed_rules(15s)
  expect samples.unmet(replay_of(text, timed)) == []
  expect stuck_in(text, timed) == ["turn-left is stuck in the rear since 0:10, and holds radio"]
}

test "the front comes first, and then the order of requests, whenever the sources began" {
  var edited = faulty_rules()
  edited.for_seats(:front).treatment(:direction, :chime) = :mix
  text = """
    0 rear start door chime
    0 both start radio music
    1 front start mum call for 4s
    2 both start left direction
    3 front start belt chime
    4 front start exit direction
    """

  expect stuck_in(text, edited) == [
    "left is stuck in the front since 0:05, and holds radio, exit",
    "belt is stuck in the front since 0:03, and holds radio",
    "door is stuck in the rear since 0:00",
    "left is stuck in the rear since 0:02, and holds radio",
  ]
}

test "a cut or a timeout mends both lost radios, and every example passes" {
  text = each(
    lost_radio, short_call, samples.busy_junction, samples.missed_turn, samples.stopped_in_call,
    samples.volume_while_lowered,
  )

  expect replay_of(text).passes() == (text != lost_radio and text != short_call)
  expect replay_of(text, each(samples.cutting_rules(), samples.timed_rules(15s))).passes()
}
