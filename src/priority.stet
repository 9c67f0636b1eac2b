// What the table means: the effect that a source which has taken the speakers has on another.
import ./rules { Kind, Percent, Table, Treatment }

// A source that has asked for the speakers, and isn't over yet.
pub data Sound {
  kind: Kind,
  // How much is left to play, if it has a length.
  remaining: Duration?,
  // From this time on, it may neither begin nor resume.
  deadline: Duration?,
  // Sources are numbered as they take the speakers. One that's still waiting has no number.
  turn: Int? = none,
}

// Sources by name, in the order of their requests.
pub type Sounds = Map<Text, Sound>

// A source that has taken the speakers. It keeps its hold on others even while it's paused itself.
pub data Holder { kind: Kind, turn: Int }

// The table's treatment of `sound`, or `:mix` where that doesn't apply.
pub fn effect(table: Table, holder: Holder, sound: Sound) -> Treatment {
  treatment = table.treatment(holder.kind, sound.kind)
  applies = match (treatment, sound.turn) {
    // Of two that would pause each other, the newcomer wins.
    (:pause, none) => table.treatment(sound.kind, holder.kind) is not :pause
    (:pause, some(turn)) => holder.turn > turn
    (:queue, none) => true
    (:lower(_), some(turn)) => holder.kind != sound.kind or holder.turn > turn
    (:queue, some(_)) | (:lower(_), none) | (:mix, _) => false
  }

  if applies { treatment } else { :mix }
}

// The newest holder of each kind. An older one has no effect that this one lacks, so these few
// decide every status, however many sources have piled up.
pub fn holders(sounds: Sounds) -> List<Holder> {
  Kind.all.filter_map(kind => newest(sounds, kind).map(turn => Holder { kind, turn }))
}

fn newest(sounds: Sounds, kind: Kind) -> Int? {
  var found: Int? = none
  for _, sound in sounds {
    if sound.kind == kind and sound.turn is some(turn) { found = max(found else turn, turn) }
  }

  found
}

pub fn is_held(table: Table, among: [Holder], sound: Sound) -> Bool {
  among.any(holder => effect(table, holder, sound) is :pause | :queue)
}

// If several holders lower a source, the deepest counts. They don't multiply.
pub fn lowest_share(table: Table, among: [Holder], sound: Sound) -> Percent? {
  var lowest: Percent? = none
  for holder in among {
    if effect(table, holder, sound) is :lower(share) { lowest = min(lowest else share, share) }
  }

  lowest
}
