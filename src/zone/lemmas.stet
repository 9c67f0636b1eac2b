// Steps of the proofs about a zone. You needn't read them to know what's proved.
part of zone

// Sources can go, play on or join the queue, and those that have begun still take turns.
proof fn still_take_turns(table: Table, before: Sounds, after: Sounds, next_turn: Int) {
  require take_turns(table, before, next_turn)
  require every name, sound in after {
    sound.turn is none
      or (before.get(name) is some(was) and was.kind == sound.kind and was.turn == sound.turn)
  }

  claim take_turns(table, after, next_turn)
}

proof fn still_keeps_order(first: Sounds, second: Sounds, third: Sounds, newcomer: Text?) {
  require keeps_order(first, second, newcomer), keeps_order(second, third, none)

  claim keeps_order(first, third, newcomer)
}

proof fn still_begin_in_order(before: Sounds, after: Sounds, newcomer: Text?) {
  require begin_in_order(before), keeps_order(before, after, newcomer)
  require every name, sound in after {
    if name == newcomer {
      sound.turn is none
    } else {
      before.get(name) is some(was) and was.kind == sound.kind and was.turn == sound.turn
    }
  }

  claim begin_in_order(after)
}

proof fn same_silence(table: Table, before: Sounds, after: Sounds) {
  require are_alike(before, after)

  claim every name, sound in after {
    is_silenced(table, after, sound) == is_silenced(table, before, before[name])
  }
}

proof fn stays_settled(before: Zone, after: Sounds, time: Duration) {
  require are_alike(before.sounds, after), not before.has_timer_by(time)

  claim is_settled(before.table, after, time)

  same_silence(before.table, before.sounds, after)
}

// A wait that reaches no timer makes no difference to why the next event ends a source.
pub proof fn same_ending(before: Zone, waited: Zone, event: Event, after: Zone, change: Change) {
  require before.can_wait_until(after.now), not before.has_timer_by(after.now)
  require before.after(:wait_until(after.now)) is some(next) and identical(waited, next)
  require is_right_ending(waited, event, after, change)

  claim is_right_ending(before, event, after, change)

  prove are_alike(before.sounds, waited.sounds)

  same_silence(before.table, before.sounds, waited.sounds)
  prove every name: Text {
    newcomer_kind(before, event, after, name) == newcomer_kind(waited, event, after, name)
  }

  prove every name, was in before.sounds {
    waited.sounds.get(name) is some(sound) and sound.kind == was.kind and sound.turn == was.turn
  }
}

proof fn displacement_is_right(
  before: Zone,
  event: Event,
  unsettled: Sounds,
  after: Zone,
  change: Change,
) {
  require have_outlasted(before, event, unsettled, after.now)
  require every name, _ in after.sounds { unsettled.has(name) }

  claim if is_displaced(before.table, unsettled, after.sounds, after.now, change) {
    not after.sounds.has(change.name) and is_right_ending(before, event, after, change)
  }

  prove every name, sound in unsettled {
    if has_just_begun(unsettled, after.sounds, name) {
      newcomer_kind(before, event, after, name) == sound.kind
    }
  }

  prove every _, sound in unsettled {
    if is_overdue(sound, after.now) { not is_silenced(before.table, unsettled, sound) }
  }
}

proof fn expiry_is_fair(table: Table, first: Sounds, before: Sounds, after: Sounds, now: Duration) {
  require is_fair_progress(table, first, before, now), have_expired(table, before, after, now)

  claim is_fair_progress(table, first, after, now)
}

proof fn beginning_is_fair(
  table: Table,
  first: Sounds,
  before: Sounds,
  after: Sounds,
  newcomer: Text,
  turn: Int,
  now: Duration,
) {
  require is_fair_progress(table, first, before, now),
    has_begun(table, before, after, newcomer, turn, now)
  require before.get(newcomer) is some(sound) and is_free(table, before, sound)

  claim is_fair_progress(table, first, after, now)
}

proof fn stays_displaced(
  table: Table,
  first: Sounds,
  before: Sounds,
  after: Sounds,
  now: Duration,
) {
  require moves_on(before, after)

  claim every change: Change {
    if is_displaced(table, first, before, now, change) {
      is_displaced(table, first, after, now, change)
    }
  }
}

proof fn expiry_is_reported(
  table: Table,
  first: Sounds,
  before: Sounds,
  after: Sounds,
  now: Duration,
  earlier: [Change],
  reported: [Change],
  over: [Change],
) {
  require every _, sound in first {
    if sound.turn is none { not is_overdue(sound, now) }
  }

  require is_fair_progress(table, first, before, now), have_expired(table, before, after, now)
  require reports(first, before, earlier, reported, change => {
    is_displaced(table, first, before, now, change)
  })

  require reports(before, after, reported, over, change => is_just(change, :expired))

  claim reports(first, after, earlier, over, change => {
    is_displaced(table, first, after, now, change)
  })

  stays_displaced(table, first, before, after, now)
  prove every change in over {
    reported.has(change) or is_displaced(table, first, after, now, change)
  }
}

proof fn cuts_are_reported(
  table: Table,
  first: Sounds,
  before: Sounds,
  after: Sounds,
  newcomer: Text,
  turn: Int,
  now: Duration,
  earlier: [Change],
  reported: [Change],
  over: [Change],
) {
  require is_fair_progress(table, first, before, now),
    has_begun(table, before, after, newcomer, turn, now)
  require before.get(newcomer) is some(sound) and sound.turn is none
  require reports(first, before, earlier, reported, change => {
    is_displaced(table, first, before, now, change)
  })

  require reports(before, after, reported, over, change => names_cutter(before, change, newcomer))

  claim reports(first, after, earlier, over, change => {
    is_displaced(table, first, after, now, change)
  })

  stays_displaced(table, first, before, after, now)
}

proof fn newcomer_takes_turns(
  table: Table,
  before: Sounds,
  after: Sounds,
  newcomer: Text,
  turn: Int,
  now: Duration,
) {
  require take_turns(table, before, turn), only_overdue_are_cut(table, before, now)
  require has_begun(table, before, after, newcomer, turn, now)
  require before.get(newcomer) is some(sound) and is_free(table, before, sound)

  claim take_turns(table, after, turn + 1)
  claim only_overdue_are_cut(table, after, now)
}

proof fn newcomer_is_in_order(
  table: Table,
  before: Sounds,
  after: Sounds,
  newcomer: Text,
  turn: Int,
  now: Duration,
) {
  require take_turns(table, before, turn), begin_in_order(before), keeps_order(before, after, none)
  require has_begun(table, before, after, newcomer, turn, now)
  require before.get(newcomer) is some(sound)
    and sound.turn is none
    and every name, other in before {
      if other.kind == sound.kind and is_ahead(before, name, newcomer) { other.turn is not none }
    }

  claim begin_in_order(after)
}
