// The terms that only lemmas and the claims of timers and queue use. Nothing here is run.
part of zone

// `over` has kept what it had `earlier`, and has gained changes for just the sources that have
// gone. `is_right` says what each of those has to be.
spec fn reports(
  before: Sounds,
  after: Sounds,
  earlier: [Change],
  over: [Change],
  is_right: fn(Change) -> Bool,
) -> Bool {
  every change in earlier { over.has(change) }
    and every name, _ in before { after.has(name) or lists(over, name) }
    and every change in over {
      earlier.has(change)
        or (before.has(change.name) and not after.has(change.name) and is_right(change))
    }
}

spec fn is_just(change: Change, status: Status) -> Bool {
  change.status == status and change.cutoff is none
}

// The change is a cut by this source, and gives the cell for their two kinds.
spec fn names_cutter(sounds: Sounds, change: Change, cutter: Text) -> Bool {
  (some(holder), some(sound)) = (sounds.get(cutter), sounds.get(change.name)) else return false
  change.status is :cut
    and change.cutoff is some(why)
    and why.value == :by(cutter, holder.kind, sound.kind)
}

// The source has expired if it was overdue, and otherwise one that has just begun has cut it.
spec fn is_displaced(
  table: Table,
  before: Sounds,
  after: Sounds,
  now: Duration,
  change: Change,
) -> Bool {
  opaque
  was = before.get(change.name) else return false
  if after.has(change.name) { return false }
  if is_overdue(was, now) {
    return change.status is :expired
      and change.cutoff is none
      and (is_silenced(table, before, was) or any name, other in before {
        has_just_begun(before, after, name) and interrupts(table, other.kind, was.kind)
      })
  }

  change.status is :cut
    and change.cutoff is some(why)
    and why.value is :by(cutter, holder, kind)
    and cutter != change.name
    and has_just_begun(before, after, cutter)
    and before.get(cutter)?.kind == holder
    and kind == was.kind
    and table.treatment(holder, kind) is :cut
    and (was.turn is not none or is_let_through(table, before, after, was))
}

spec fn has_just_begun(before: Sounds, after: Sounds, name: Text) -> Bool {
  before.get(name) is some(was)
    and was.turn is none
    and not (after.get(name) is some(sound) and sound.turn is none)
}

// No source is ready to begin or to expire.
spec fn is_settled(table: Table, sounds: Sounds, now: Duration) -> Bool {
  opaque
  every _, sound in sounds {
    if is_silenced(table, sounds, sound) {
      not is_overdue(sound, now)
    } else {
      sound.turn is not none
    }
  }
}

// The newcomer has this turn. **Only sources that had begun are cut,** and the rest are unchanged.
spec fn has_begun(
  table: Table,
  before: Sounds,
  after: Sounds,
  newcomer: Text,
  turn: Int,
  now: Duration,
) -> Bool {
  waiting = before.get(newcomer) else return false
  after.get(newcomer) == Sound { ..waiting, turn, began: now }
    and every name, sound in after { name == newcomer or before.get(name) == sound }
    and every name, was in before {
      after.has(name)
        != (was.turn is not none
          and table.treatment(waiting.kind, was.kind) is :cut
          and not is_overdue(was, now))
    }
}

// A source that another has cut is only still there if it's about to expire.
spec fn only_overdue_are_cut(table: Table, sounds: Sounds, now: Duration) -> Bool {
  opaque
  every _, sound in sounds {
    every _, other in sounds {
      if cuts(table, other, sound) { is_overdue(sound, now) }
    }
  }
}

// Each source that has begun meanwhile has this turn, or a later one.
spec fn begin_from(before: Sounds, after: Sounds, first_turn: Int) -> Bool {
  every name, sound in after {
    if sound.turn is some(turn) { turn >= first_turn or before.get(name)?.turn == turn }
  }
}

// The sources that remain are as they were, or have begun now that all that silenced them has gone.
spec fn is_fair_progress(table: Table, before: Sounds, after: Sounds, now: Duration) -> Bool {
  every name, sound in after {
    before.get(name) is some(was)
      and was.kind == sound.kind
      and was.deadline == sound.deadline
      and was.remaining == sound.remaining
      and if was.turn == sound.turn {
        was.began == sound.began
      } else {
        was.turn is none and sound.began == now and is_let_through(table, before, after, was)
      }
  }
}

spec fn is_let_through(table: Table, before: Sounds, after: Sounds, sound: Sound) -> Bool {
  every name, other in before {
    if silences(table, other, sound) { not after.has(name) }
  }
}

// These are the same sources, which differ only in how far they've played.
pub spec fn are_alike(before: Sounds, after: Sounds) -> Bool {
  every name, _ in before { after.has(name) } and every name, sound in after {
    before.get(name) is some(was) and sound == Sound { ..was, remaining: sound.remaining }
  }
}

// Each source has just been started, or the event itself has given it no cause to go.
spec fn have_outlasted(before: Zone, event: Event, sounds: Sounds, now: Duration) -> Bool {
  opaque
  every name, sound in sounds {
    if event is :start(started, request) and started == name {
      sound.kind == request.kind and sound.turn is none and not is_overdue(sound, now)
    } else {
      before.sounds.get(name) is some(was)
        and sound == Sound { ..was, remaining: sound.remaining }
        and event != :stop(name)
        and event != :end(name)
        and not (left_after(before.table, before.sounds, was, now - before.now) is some(left)
          and left <= 0s)
        and not (is_overdue(was, now) and is_silenced(before.table, before.sounds, was))
        and not is_timed_out(before.table, was, now)
    }
  }
}

// Just the overdue sources that were silenced have gone.
spec fn have_expired(table: Table, before: Sounds, after: Sounds, now: Duration) -> Bool {
  every name, sound in after { before.get(name) == sound } and every name, sound in before {
    after.has(name) != (is_overdue(sound, now) and is_silenced(table, before, sound))
  }
}

// No source has come, and none has gone back to waiting.
spec fn moves_on(before: Sounds, after: Sounds) -> Bool {
  every name, sound in after {
    before.get(name) is some(was) and (was.turn is none or sound.turn is not none)
  }
}
