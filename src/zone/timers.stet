// How time passes: sources play on, and come to their ends, their deadlines and their timeouts.
part of zone

// Plays from `now` until `time`, and returns the sources that are over by then.
fn pass_time(edit sounds: Sounds, table: Table, now: Duration, time: Duration) -> List<Change> {
  proved require have_time_left(sounds)
  proved require now <= time and are_in_time(table, sounds, now)

  claim every name, sound in sounds {
    (old sounds).get(name) is some(was)
      and sound == Sound { ..was, remaining: left_after(table, old sounds, was, time - now) }
      and not (is_overdue(was, time) and is_silenced(table, old sounds, was))
  }

  claim have_time_left(sounds) and are_in_time(table, sounds, time)
  claim keeps_order(old sounds, sounds, none)
  claim every name, _ in old sounds { sounds.has(name) or lists(result, name) }
  claim every change in result {
    not sounds.has(change.name)
      and (old sounds).get(change.name) is some(was)
      and if is_silenced(table, old sounds, was) and is_overdue(was, time) {
        is_just(change, :expired)
      } else if left_after(table, old sounds, was, time - now) is some(left) and left <= 0s {
        is_just(change, :ended)
      } else {
        change.status is :cut
          and is_timed_out(table, was, time)
          and gives_timeout(table, change, was)
      }
  }

  // Expiry comes first, so that a source isn't let through at the very moment of its deadline.
  var over = List<Change>()
  holders = priority.holders(sounds)
  drop_expired(edit sounds, table, time, edit over)
  play_for(edit sounds, table, holders, time - now, edit over)

  // This test is only for speed. It saves two passes over a pile-up, which could find nothing.
  if table.has_timeout() { drop_timed_out(edit sounds, table, time, edit over) }
  over
}

fn drop_expired(edit sounds: Sounds, table: Table, now: Duration, edit over: List<Change>) {
  claim every name, sound in sounds { (old sounds).get(name) == sound }
  claim every name, sound in old sounds {
    sounds.has(name) != (is_overdue(sound, now) and is_silenced(table, old sounds, sound))
  }

  claim reports(old sounds, sounds, old over, over, change => is_just(change, :expired))
  claim keeps_order(old sounds, sounds, none)

  holders = priority.holders(sounds)
  for name, sound in sounds {
    invariant every seen, each in sounds {
      if not _rest.has(seen) and is_expired(table, holders, each, now) { lists(over, seen) }
    }

    invariant every change in over {
      (old over).has(change)
        or (is_just(change, :expired)
          and sounds.get(change.name) is some(each)
          and is_expired(table, holders, each, now))
    }

    if is_expired(table, holders, sound, now) { over.push(Change { name, status: :expired }) }
  }

  sounds.retain((_, sound) => not is_expired(table, holders, sound, now))
}

fn is_expired(table: Table, holders: [Holder], sound: Sound, now: Duration) -> Bool {
  sound.deadline is some(due) and due <= now and priority.is_held(table, holders, sound)
}

// The earlier of the request's own deadline and the table's.
fn deadline(table: Table, request: Request, now: Duration) -> Duration? {
  match (request.within, table.row(request.kind).expires) {
    (some(own), some(usual)) => now + min(own, usual)
    (some(limit), none) | (none, some(limit)) => now + limit
    (none, none) => none
  }
}

// Moves each source that's heard along by `elapsed`, and drops those that come to their end.
fn play_for(
  edit sounds: Sounds,
  table: Table,
  holders: [Holder],
  elapsed: Duration,
  edit over: List<Change>,
) {
  proved require have_time_left(sounds)

  claim reports(old sounds, sounds, old over, over, change => is_just(change, :ended))
  claim keeps_order(old sounds, sounds, none)
  claim every name, sound in sounds {
    (old sounds).get(name) is some(was) and sound == Sound { ..was, remaining: sound.remaining }
  }

  claim every name, was in old sounds {
    left = was.remaining.map(length => {
      if priority.is_held(table, holders, was) { length } else { length - elapsed }
    })

    if left is some(rest) and rest <= 0s {
      not sounds.has(name)
    } else {
      sounds.get(name) is some(sound) and sound.remaining == left
    }
  }

  for name, edit sound in sounds {
    invariant every change in old over { over.has(change) }
    invariant every seen, each in sounds {
      if each.remaining is some(left) and left <= 0s { lists(over, seen) }
    }

    invariant every change in over {
      (old over).has(change)
        or (is_just(change, :ended)
          and not _rest.has(change.name)
          and sounds.get(change.name)?.remaining is some(left)
          and left <= 0s)
    }

    if sound.remaining is some(left) and not priority.is_held(table, holders, sound) {
      sound.remaining = left - elapsed
      if left <= elapsed { over.push(Change { name, status: :ended }) }
    }
  }

  sounds.retain((_, sound) => not (sound.remaining is some(left) and left <= 0s))
}

fn drop_timed_out(edit sounds: Sounds, table: Table, now: Duration, edit over: List<Change>) {
  proved require every _, sound in sounds { 0s <= (sound.began else now) <= now }

  claim every name, sound in sounds { (old sounds).get(name) == sound }
  claim every name, sound in old sounds { sounds.has(name) != is_timed_out(table, sound, now) }
  claim keeps_order(old sounds, sounds, none)
  claim reports(old sounds, sounds, old over, over, change => {
    change.status is :cut
      and (old sounds).get(change.name) is some(was)
      and gives_timeout(table, change, was)
  })

  for name, sound in sounds {
    invariant every seen, each in sounds {
      if not _rest.has(seen) and is_timed_out(table, each, now) { lists(over, seen) }
    }

    invariant every change in over {
      (old over).has(change)
        or (change.status is :cut
          and sounds.get(change.name) is some(each)
          and is_timed_out(table, each, now)
          and gives_timeout(table, change, each))
    }

    if passed_timeout(table, sound, now) is some(span) {
      over.push(Change { name, status: :cut, cutoff: Frozen.of(Cutoff.timed_out(span)) })
    }
  }

  sounds.retain((_, sound) => passed_timeout(table, sound, now) is none)
}

// This source's timeout, if it began at least that long ago.
fn passed_timeout(table: Table, sound: Sound, now: Duration) -> Span? {
  span = try table.row(sound.kind).timeout
  if (try timeout_at(table, sound)) <= now { span } else { none }
}

// When this source will be cut, if it has a timeout running.
pub fn timeout_at(table: Table, sound: Sound) -> Duration? {
  time_after(try sound.began, try table.row(sound.kind).timeout)
}

// A queue of timeouts can run the clock out, and a sum that was clamped would come due too early.
fn time_after(start: Duration, length: Duration) -> Duration? {
  if length <= timing.end_of_clock - start { start + length } else { none }
}
