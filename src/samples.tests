// The files in examples/, for other tests to use.
import ./rules { Rules }
import ./rules_file

pub const test_car: Str = embed "../examples/test-car.rules"
pub const lost_radio: Str = embed "../examples/lost-radio.events"
pub const busy_junction: Str = embed "../examples/busy-junction.events"
pub const missed_turn: Str = embed "../examples/missed-turn.events"
pub const short_call: Str = embed "../examples/short-call.events"
pub const stopped_in_call: Str = embed "../examples/stopped-in-call.events"
pub const volume_while_lowered: Str = embed "../examples/volume-while-lowered.events"

pub const mended_car: Str = test_car.replace("queue  pause  never", "queue  pause  10s")

pub fn faulty_rules() -> Rules { rules_file.parse(test_car) }

pub fn mended_rules() -> Rules {
  var mended = faulty_rules()
  mended.for_seats(:front).row(:direction).expires = 10s
  mended
}

// The test car's rules, except that a call cuts a direction in the front.
pub fn cutting_rules() -> Rules {
  var cutting = faulty_rules()
  cutting.for_seats(:front).treatment(:call, :direction) = :cut
  cutting
}
