// What the other tests share: the files in examples/, edits to their rules, and helpers.
import ./replay { Check, Departure, Outcome, Replay }
import ./rules { Rules, Seats }
import ./rules_file
import ./scenario
import ./status { Change, Status }
import ./timing { Span }

pub const test_car: Str = embed "../examples/test-car.rules"
pub const lost_radio: Str = embed "../examples/lost-radio.events"
pub const busy_junction: Str = embed "../examples/busy-junction.events"
pub const missed_turn: Str = embed "../examples/missed-turn.events"
pub const short_call: Str = embed "../examples/short-call.events"
pub const stopped_in_call: Str = embed "../examples/stopped-in-call.events"
pub const volume_while_lowered: Str = embed "../examples/volume-while-lowered.events"

pub const belt_alone: Str = "0:10 front start belt chime for 1s every 5s times 3\n"
pub const belt: Str = "0:00 front start radio music\n" + belt_alone

// A chime finishes at 0:02, and then both repeat.
pub const two_chimes: Str = """
  0:00 front start a chime for 2s every 2s times 2
  0:00 front start b chime for 1s every 2s times 2

  """

// The test car's file, once an expiry for the front's directions has been saved in it.
pub const expiring_car: Str = test_car.replace("queue  pause  never", "queue  pause  10s")

// The test car's file, once a timeout for the front's directions has been saved in it.
pub const timed_car: Str = """
  # How the kind in each row treats the kind in each column.
  # This is the test car's table, with its fault: try it on lost-radio.events.

  seats  kind       call   direction  chime  music  expires  timeout
  front  call       queue  pause      50%    pause  never    never
  front  direction  mix    queue      queue  pause  never    10s
  front  chime      mix    mix        queue  60%    3s       never
  front  music      mix    mix        mix    pause  never    never

  rear   call       queue  pause      50%    30%    never    never
  rear   direction  mix    queue      queue  40%    10s      never
  rear   chime      mix    mix        queue  mix    3s       never
  rear   music      mix    mix        mix    pause  never    never

  """

pub fn faulty_rules() -> Rules { rules_file.parse(test_car) }

// The test car's rules, except that the front's directions expire. That mends lost-radio.events,
// but not short-call.events.
pub fn expiring_rules() -> Rules {
  var expiring = faulty_rules()
  expiring.for_seats(:front).row(:direction).expires = 10s
  expiring
}

// The test car's rules, except that a call cuts a direction in the front.
pub fn cutting_rules() -> Rules {
  var cutting = faulty_rules()
  cutting.for_seats(:front).treatment(:call, :direction) = :cut
  cutting
}

// The test car's rules, with this timeout for the front's directions.
pub fn timed_rules(timeout: Span) -> Rules {
  var timed = faulty_rules()
  timed.for_seats(:front).row(:direction).timeout = timeout
  timed
}

pub fn replay_of(text: Str, priorities: Rules = faulty_rules()) -> Replay {
  Replay(priorities, scenario.parse(text))
}

// The expectations that failed, for a test that doesn't mind if a source is left stuck.
pub fn unmet(played: Replay) -> List<Check> {
  played.failures.filter_map(failure => if failure.fault is :unmet(check) { check } else { none })
}

pub fn outcome(seats: Seats, name: Str, status: Status) -> Outcome {
  Outcome { seats, change: Change { name, status } }
}

pub fn departure(name: Str, status: Status, at: Duration) -> Departure {
  Departure { at, change: Change { name, status } }
}

// The sources that this one lists in the front, after the step at this index.
pub fn reasons_at(played: Replay, index: Size, name: Str) -> List<Text> {
  car = played.car_after(index)
  front = car.zone(:front)
  front.reasons(front.sounds[name]).map(reason => reason.name)
}
