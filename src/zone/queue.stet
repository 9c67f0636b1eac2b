// How the queue settles after an event: which waiting sources begin, and whom they cut.
part of zone

// Lets waiting sources take the speakers, one at a time. Each can cut others, or interrupt one
// that's overdue, whose going frees more.
fn settle(
  edit sounds: Sounds,
  edit next_turn: Int,
  table: Table,
  now: Duration,
  edit over: List<Change>,
) {
  proved require take_turns(table, sounds, next_turn)
  proved require begin_in_order(sounds)
  proved require every _, sound in sounds {
    if sound.turn is none { not is_overdue(sound, now) }
  }

  proved require only_overdue_are_cut(table, sounds, now)

  claim only_overdue_are_cut(table, sounds, now)
  claim every _, sound in sounds {
    if sound.turn is none { is_silenced(table, sounds, sound) }
  }

  claim every _, sound in sounds {
    if is_overdue(sound, now) { not is_silenced(table, sounds, sound) }
  }

  claim if is_settled(table, old sounds, now) {
    every name, _ in old sounds { sounds.has(name) }
  }

  claim is_fair_progress(table, old sounds, sounds, now)
  claim keeps_order(old sounds, sounds, none) and begin_in_order(sounds)
  claim begin_from(old sounds, sounds, old next_turn)
  claim take_turns(table, sounds, next_turn)
  claim reports(old sounds, sounds, old over, over, change => {
    is_displaced(table, old sounds, sounds, now, change)
  })

  loop {
    invariant if is_settled(table, old sounds, now) { identical(sounds, old sounds) }
    invariant reports(old sounds, sounds, old over, over, change => {
      is_displaced(table, old sounds, sounds, now, change)
    })

    invariant only_overdue_are_cut(table, sounds, now)
    invariant is_fair_progress(table, old sounds, sounds, now)
    invariant next_turn >= old next_turn and begin_from(old sounds, sounds, old next_turn)
    invariant keeps_order(old sounds, sounds, none)
    invariant begin_in_order(sounds)
    invariant take_turns(table, sounds, next_turn)

    spec unchecked = sounds
    spec reported = over
    drop_expired(edit sounds, table, now, edit over)
    proof expiry_is_fair(table, old sounds, unchecked, sounds, now)
    proof expiry_is_reported(table, old sounds, unchecked, sounds, now, old over, reported, over)
    proof still_take_turns(table, unchecked, sounds, next_turn)
    proof still_begin_in_order(unchecked, sounds, none)
    proof still_keeps_order(old sounds, unchecked, sounds, none)
    prove only_overdue_are_cut(table, sounds, now)

    name = next_to_begin(sounds, table) else return
    prove not is_settled(table, old sounds, now)
    spec checked = sounds
    spec expired = over
    begin(edit sounds, table, name, next_turn, now, edit over)
    proof beginning_is_fair(table, old sounds, checked, sounds, name, next_turn, now)
    proof cuts_are_reported(
      table,
      old sounds,
      checked,
      sounds,
      name,
      next_turn,
      now,
      old over,
      expired,
      over,
    )
    proof newcomer_takes_turns(table, checked, sounds, name, next_turn, now)
    proof newcomer_is_in_order(table, checked, sounds, name, next_turn, now)
    proof still_keeps_order(old sounds, checked, sounds, none)
    next_turn += 1
  }
}

// The earliest of the free sources that don't give way, or of them all if they all do.
fn next_to_begin(sounds: Sounds, table: Table) -> Text? {
  claim if result is some(chosen) {
    sounds.get(chosen) is some(sound) and is_free(table, sounds, sound)
  } else {
    every _, sound in sounds { not is_free(table, sounds, sound) }
  }

  // **Giving way.** A source that gives way never begins ahead of a free one that doesn't.
  claim if result is some(chosen) and gives_way(table, sounds, sounds[chosen]) {
    every _, sound in sounds {
      if is_free(table, sounds, sound) { gives_way(table, sounds, sound) }
    }
  }

  // A free source is only passed over if it gives way, and for one that doesn't.
  claim every name, sound in sounds {
    if result is some(chosen) and is_ahead(sounds, name, chosen) and is_free(table, sounds, sound) {
      gives_way(table, sounds, sound) and not gives_way(table, sounds, sounds[chosen])
    }
  }

  free = free_kinds(sounds, table)
  if free.is_empty() { return none }
  foremost = free.filter(kind => not free.any(other => priority.outranks(table, other, kind)))
  prove every _, sound in sounds {
    if is_free(table, sounds, sound) { foremost.has(sound.kind) != gives_way(table, sounds, sound) }
  }

  first_waiting(sounds, if foremost.is_empty() { free } else { foremost })
}

// The kinds that have a free source. Of one kind, the waiting sources are all free or all held.
fn free_kinds(sounds: Sounds, table: Table) -> List<Kind> {
  claim every kind: Kind {
    result.has(kind)
      == any _, sound in sounds { sound.kind == kind and is_free(table, sounds, sound) }
  }

  holders = priority.holders(sounds)
  var kinds = List<Kind>()
  for _, sound in sounds {
    if sound.turn is not none or kinds.has(sound.kind) { continue }
    if not priority.is_held(table, holders, sound) { kinds.push(sound.kind) }
  }

  kinds
}

fn first_waiting(sounds: Sounds, kinds: [Kind]) -> Text? {
  claim if result is some(first) {
    sounds.get(first) is some(sound) and sound.turn is none and kinds.has(sound.kind)
  }

  claim every name, sound in sounds {
    if sound.turn is none and kinds.has(sound.kind) {
      result is some(first) and not is_ahead(sounds, name, first)
    }
  }

  for name, sound in sounds {
    if sound.turn is none and kinds.has(sound.kind) { return name }
  }

  none
}

// Gives a source the speakers, and drops those that it cuts. One that's overdue is left to expire.
fn begin(
  edit sounds: Sounds,
  table: Table,
  newcomer: Text,
  turn: Int,
  now: Duration,
  edit over: List<Change>,
) {
  proved require sounds.get(newcomer) is some(sound) and sound.turn is none

  claim has_begun(table, old sounds, sounds, newcomer, turn, now)
  claim reports(old sounds, sounds, old over, over, change => {
    names_cutter(old sounds, change, newcomer)
  })

  claim keeps_order(old sounds, sounds, none)

  kind = sounds[newcomer].kind
  for name, sound in sounds {
    invariant every change in old over { over.has(change) }
    invariant every seen, each in sounds {
      if not _rest.has(seen) and is_cut_by(table, kind, each, now) { lists(over, seen) }
    }

    invariant every change in over {
      (old over).has(change)
        or (sounds.get(change.name) is some(each)
          and is_cut_by(table, kind, each, now)
          and names_cutter(sounds, change, newcomer))
    }

    if is_cut_by(table, kind, sound, now) {
      over.push(Change {
        name,
        status: :cut,
        cutoff: Frozen.of(Cutoff.by(newcomer, kind, sound.kind)),
      })
    }
  }

  sounds.retain((_, sound) => not is_cut_by(table, kind, sound, now))
  sounds[newcomer].turn = turn
  sounds[newcomer].began = now
}

fn is_cut_by(table: Table, kind: Kind, sound: Sound, now: Duration) -> Bool {
  sound.turn is not none
    and table.treatment(kind, sound.kind) is :cut
    and not (sound.deadline is some(due) and due <= now)
}
