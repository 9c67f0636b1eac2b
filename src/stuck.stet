// Sources that never let go: those that are left holding others when a replay is over.
import ./priority { Holder, Sound, lowers, silences }
import ./rules { Seats }
import ./zone { Zone }

// A source that's stuck in these seats. It shares their last state with the others, and doesn't
// keep a list of those that it holds, since thousands may each hold thousands.
pub data Stuck { seats: Seats, name: Text, since: Duration, speakers: Frozen<Zone> }

// The sources that are stuck if nothing more happens, in the order of their requests.
pub fn find(seats: Seats, speakers: Zone) -> List<Stuck> {
  last = Frozen.of(speakers)
  speakers.sounds.filter_map((name, sound) => {
    since = try sound.began
    if sound.kind is not :direction | :chime or sound.remaining is not none { return none }
    if not speakers.sounds.any((_, other) => holds(speakers, sound, other)) { return none }
    Stuck { seats, name, since, speakers: last }
  })
}

// The sources that have this one among their reasons, in the order of their requests.
pub fn Stuck.held(self) -> List<Text> {
  sound = @speakers.sounds[@name]
  @speakers.sounds.filter_map((name, other) => {
    if holds(@speakers.value, sound, other) { name } else { none }
  })
}

fn holds(speakers: Zone, sound: Sound, other: Sound) -> Bool {
  turn = sound.turn else return false
  priority.effect(speakers.table, Holder { kind: sound.kind, turn }, other) is not :mix
}
