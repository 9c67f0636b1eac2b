// Sources that never let go: the endless ones that are left when a replay is over.
import ./priority { Holder, Sound, lowers, silences }
import ./rules { Seats }
import ./zone { Zone }

// A source that's stuck in these seats. It shares their last state with the others, and doesn't
// keep a list of those that it holds, since thousands may each hold thousands.
pub data Stuck { seats: Seats, name: Text, since: Duration, speakers: Frozen<Zone> }

// It's a direction or chime that has begun, is still there and has no length.
pub spec fn is_stuck(speakers: Zone, name: Text) -> Bool {
  speakers.sounds.get(name) is some(sound)
    and sound.kind is :direction | :chime
    and sound.remaining is none
    and sound.turn is not none
}

spec fn is_reason(speakers: Zone, sound: Sound, other: Sound) -> Bool {
  silences(speakers.table, sound, other) or lowers(speakers.table, sound, other)
}

// It's truly stuck among these speakers, and says when it began.
pub spec fn Stuck.is_true_of(self, speakers: Zone) -> Bool {
  identical(@speakers.value, speakers)
    and is_stuck(speakers, @name)
    and speakers.sounds[@name].began == @since
}

// The sources that are stuck if nothing more happens, in the order of their requests.
pub fn find(seats: Seats, speakers: Zone) -> List<Stuck> {
  claim every each in result { each.seats == seats and each.is_true_of(speakers) }
  claim every name, _ in speakers.sounds {
    if is_stuck(speakers, name) {
      any each in result { each.name == name }
    }
  }

  last = Frozen.of(speakers)
  speakers.sounds.filter_map((name, sound) => {
    since = try sound.began
    if sound.kind is not :direction | :chime or sound.remaining is not none { return none }
    Stuck { seats, name, since, speakers: last }
  })
}

// The sources that have this one among their reasons, in the order of their requests.
pub fn Stuck.held(self) -> List<Text> {
  claim every name: Text {
    result.has(name)
      == (@speakers.sounds.get(name) is some(other)
        and is_reason(@speakers.value, @speakers.sounds[@name], other))
  }

  sound = @speakers.sounds[@name]
  @speakers.sounds.filter_map((name, other) => {
    if holds(@speakers.value, sound, other) { name } else { none }
  })
}

fn holds(speakers: Zone, sound: Sound, other: Sound) -> Bool {
  claim result == is_reason(speakers, sound, other)

  turn = sound.turn else return false
  priority.effect(speakers.table, Holder { kind: sound.kind, turn }, other) is not :mix
}
