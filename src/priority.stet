// What the table means: the effect that a source which has taken the speakers has on another.
import ./rules { Kind, Percent, Table, Treatment }

// A source that has asked for the speakers, and isn't over yet.
pub data Sound {
  kind: Kind,
  // How much is left to play, if it has a length.
  remaining: Duration?,
  // From this time on, it may neither begin nor resume.
  deadline: Duration?,
  // Sources are numbered as they take the speakers. One that's still waiting has no number.
  turn: Int? = none,
  // When it took the speakers, if it has.
  began: Duration? = none,
}

// Sources by name, in the order of their requests.
pub type Sounds = Map<Text, Sound>

// A source that has taken the speakers. It keeps its hold on others even while it's paused itself.
pub data Holder { kind: Kind, turn: Int }

pub spec fn interrupts(table: Table, kind: Kind, other: Kind) -> Bool {
  table.treatment(kind, other) is :pause | :cut
}

// What README.md says of pause, cut and queue, for claims to use.
pub spec fn silences(table: Table, other: Sound, sound: Sound) -> Bool {
  other_turn = other.turn else return false
  would_interrupt = interrupts(table, other.kind, sound.kind)
  if sound.turn is some(turn) { return would_interrupt and turn < other_turn }
  table.treatment(other.kind, sound.kind) is :queue
    or (would_interrupt and not interrupts(table, sound.kind, other.kind))
}

pub spec fn is_silenced(table: Table, sounds: Sounds, sound: Sound) -> Bool {
  any _, other in sounds { silences(table, other, sound) }
}

// It's waiting, and nothing that has begun holds it back.
pub spec fn is_free(table: Table, sounds: Sounds, sound: Sound) -> Bool {
  sound.turn is none and not is_silenced(table, sounds, sound)
}

// A free source would interrupt this one, which would neither interrupt nor queue it in return.
pub spec fn gives_way(table: Table, sounds: Sounds, sound: Sound) -> Bool {
  any _, other in sounds {
    is_free(table, sounds, other)
      and interrupts(table, other.kind, sound.kind)
      and table.treatment(sound.kind, other.kind) is not :pause | :cut | :queue
  }
}

pub spec fn lowers(table: Table, other: Sound, sound: Sound) -> Bool {
  (some(other_turn), some(turn)) = (other.turn, sound.turn) else return false
  table.treatment(other.kind, sound.kind) is :lower(_)
    and (other.kind != sound.kind or turn < other_turn)
}

pub spec fn is_lowered(table: Table, sounds: Sounds, sound: Sound) -> Bool {
  any _, other in sounds { lowers(table, other, sound) }
}

// Some source lowers this one to `share`, and none lowers it further.
pub spec fn is_deepest_share(table: Table, sounds: Sounds, sound: Sound, share: Percent) -> Bool {
  any _, other in sounds {
    lowers(table, other, sound) and table.treatment(other.kind, sound.kind) == :lower(share)
  }
    and every _, other in sounds {
      if lowers(table, other, sound) and table.treatment(other.kind, sound.kind) is :lower(own) {
        share <= own
      }
    }
}

pub spec fn is_overdue(sound: Sound, now: Duration) -> Bool {
  sound.deadline is some(due) and due <= now
}

// It began at least its kind's timeout ago.
pub spec fn is_timed_out(table: Table, sound: Sound, now: Duration) -> Bool {
  sound.began is some(began) and table.row(sound.kind).timeout is some(span) and span <= now - began
}

// It has begun, and `other` would pause it if their cell weren't `cut`.
pub spec fn cuts(table: Table, other: Sound, sound: Sound) -> Bool {
  sound.turn is not none
    and table.treatment(other.kind, sound.kind) is :cut
    and silences(table, other, sound)
}

// Each of `among` is one of the sources, and no source of its kind is newer.
pub spec fn are_newest(among: [Holder], sounds: Sounds) -> Bool {
  every holder in among {
    any _, sound in sounds { sound.kind == holder.kind and sound.turn == holder.turn }
  }
    and every _, sound in sounds {
      if sound.turn is some(turn) {
        any holder in among { holder.kind == sound.kind and holder.turn >= turn }
      }
    }
}

// The table's treatment of `sound`, or `:mix` where that doesn't apply.
pub fn effect(table: Table, holder: Holder, sound: Sound) -> Treatment {
  treatment = table.treatment(holder.kind, sound.kind)
  applies = match (treatment, sound.turn) {
    // Of two that would interrupt each other, the newcomer wins.
    (:pause | :cut, none) => table.treatment(sound.kind, holder.kind) is not :pause | :cut
    (:pause | :cut, some(turn)) => holder.turn > turn
    (:queue, none) => true
    (:lower(_), some(turn)) => holder.kind != sound.kind or holder.turn > turn
    (:queue, some(_)) | (:lower(_), none) | (:mix, _) => false
  }

  if applies { treatment } else { :mix }
}

// If a source of each kind is free, the `other` gives way, or it would begin to be interrupted.
pub fn outranks(table: Table, kind: Kind, other: Kind) -> Bool {
  table.treatment(kind, other) is :pause | :cut and table.treatment(other, kind) is :mix | :lower(_)
}

// The newest holder of each kind. An older one has no effect that this one lacks, so these few
// decide every status, however many sources have piled up.
pub fn holders(sounds: Sounds) -> List<Holder> {
  claim are_newest(result, sounds)

  Kind.all.filter_map(kind => newest(sounds, kind).map(turn => Holder { kind, turn }))
}

fn newest(sounds: Sounds, kind: Kind) -> Int? {
  claim if result is not none {
    any _, sound in sounds { sound.kind == kind and sound.turn == result }
  }

  claim every _, sound in sounds {
    if sound.kind == kind and sound.turn is some(turn) { result is some(last) and turn <= last }
  }

  var found: Int? = none
  for _, sound in sounds {
    if sound.kind == kind and sound.turn is some(turn) { found = max(found else turn, turn) }
  }

  found
}

pub fn is_held(table: Table, among: [Holder], sound: Sound) -> Bool {
  claim every sounds: Sounds {
    if are_newest(among, sounds) { result == is_silenced(table, sounds, sound) }
  }

  among.any(holder => effect(table, holder, sound) is :pause | :cut | :queue)
}

// If several holders lower a source, the deepest counts. They don't multiply.
pub fn lowest_share(table: Table, among: [Holder], sound: Sound) -> Percent? {
  claim every sounds: Sounds {
    if are_newest(among, sounds) { (result is not none) == is_lowered(table, sounds, sound) }
  }

  claim every sounds: Sounds {
    if are_newest(among, sounds) and result is some(share) {
      is_deepest_share(table, sounds, sound, share)
    }
  }

  var lowest: Percent? = none
  for done, holder in among {
    invariant (lowest is not none)
      == among[..done].any(each => effect(table, each, sound) is :lower(_))

    invariant if lowest is some(least) {
      any each in among[..done] { effect(table, each, sound) == :lower(least) }
        and every each in among[..done] {
          if effect(table, each, sound) is :lower(share) { least <= share }
        }
    }

    if effect(table, holder, sound) is :lower(share) { lowest = min(lowest else share, share) }
  }

  lowest
}

// **No circle.** In a chain of sources that each silence the next, the last never silences the
// first.
pub proof fn no_circle(table: Table, chain: [Sound]) {
  require chain.size > 0
  require every index in 1..chain.size { silences(table, chain[index - 1], chain[index]) }

  claim not silences(table, chain[chain.size - 1], chain[0])
  claim if chain[chain.size - 1].turn is some(last) {
    chain[0].turn is some(first) and last <= first
  }

  if chain.size > 1 { no_circle(table, chain[..chain.size - 1]) }
}

// **Something plays.** Whatever the table says, if each waiting source has a reason, as in every
// Zone, then some source has the speakers.
pub proof fn something_plays(table: Table, sounds: Sounds) {
  require not sounds.is_empty()
  require every _, sound in sounds {
    if sound.turn is none { is_silenced(table, sounds, sound) }
  }

  claim any _, sound in sounds { not is_silenced(table, sounds, sound) }

  if sounds.values().max_by(sound => (sound.turn is not none, sound.turn else 0)) is some(latest) {
    prove not is_silenced(table, sounds, latest)
  }
}
