// The terms that zone.stet's claims are stated in. Nothing here is run.
part of zone

spec fn have_time_left(sounds: Sounds) -> Bool {
  every _, sound in sounds {
    if sound.remaining is some(left) { left > 0s }
  }
}

// Just the sources that have begun have a time for that, and none has reached its timeout.
spec fn are_in_time(table: Table, sounds: Sounds, now: Duration) -> Bool {
  every _, sound in sounds {
    (sound.turn is none) == (sound.began is none)
      and 0s <= (sound.began else now) <= now
      and not is_timed_out(table, sound, now)
  }
}

// **Never together.** If the table says that one source interrupts another, they aren't both heard.
spec fn take_turns(table: Table, sounds: Sounds, next_turn: Int) -> Bool {
  opaque
  every name, sound in sounds {
    if sound.turn is some(turn) {
      turn < next_turn and every other_name, other in sounds {
        if other_name != name
            and other.turn is not none
            and interrupts(table, other.kind, sound.kind) {
          silences(table, other, sound) or silences(table, sound, other)
        }
      }
    }
  }
}

// A source that has begun did so after each of its kind that's ahead of it.
spec fn begin_in_order(sounds: Sounds) -> Bool {
  opaque
  every name, sound in sounds {
    every other_name, other in sounds {
      if sound.turn is some(turn)
          and other.kind == sound.kind
          and is_ahead(sounds, other_name, name) {
        other.turn is some(earlier) and earlier < turn
      }
    }
  }
}

spec fn is_ahead(sounds: Sounds, name: Text, other: Text) -> Bool {
  sounds.position(name) is some(first) and sounds.position(other) is some(second) and first < second
}

// The sources that remain are in the same order, except that the newcomer is at the back.
spec fn keeps_order(before: Sounds, after: Sounds, newcomer: Text?) -> Bool {
  opaque
  every name, _ in after {
    (before.has(name) or name == newcomer) and every other, _ in after {
      is_ahead(after, name, other)
        == (name != newcomer and (other == newcomer or is_ahead(before, name, other)))
    }
  }
}

pub spec fn Zone.can_take(self, event: Event) -> Bool {
  match event {
    :wait_until(time) => @can_wait_until(time)
    :start(_, _) => @now <= timing.max_time  // so that its deadline isn't clamped
    :end(_) | :stop(_) | :volume(_, _) => true
  }
}

// A wait can't go backward. Nor can it pass a timer, or what was due then would happen late.
pub spec fn Zone.can_wait_until(self, time: Duration) -> Bool {
  opaque
  @now <= time and not @has_timer_by(time - 1us)
}

// By this time a silent source reaches its deadline, one that has the speakers finishes, or any
// times out.
pub spec fn Zone.has_timer_by(self, time: Duration) -> Bool {
  any _, sound in @sounds {
    is_timed_out(@table, sound, time)
      or if is_silenced(@table, @sounds, sound) {
        is_overdue(sound, time)
      } else {
        sound.remaining is some(left) and left <= time - @now
      }
  }
}

spec fn newcomer_of(event: Event) -> Text? {
  if event is :start(name, _) { name } else { none }
}

spec fn starts(event: Event, name: Text) -> Bool { event is :start(started, _) and started == name }

// How much this source will have left to play, if nothing else happens meanwhile.
spec fn left_after(table: Table, sounds: Sounds, sound: Sound, elapsed: Duration) -> Duration? {
  left = try sound.remaining
  if is_silenced(table, sounds, sound) { left } else { left - elapsed }
}

pub spec fn lists(changes: [Change], name: Text) -> Bool {
  any change in changes { change.name == name }
}

// The change says truly why its source has gone.
pub spec fn is_right_ending(before: Zone, event: Event, after: Zone, change: Change) -> Bool {
  opaque
  if (change.status is :cut) == (change.cutoff is none) { return false }
  if event is :start(name, request) and name == change.name {
    started = Sound { kind: request.kind, remaining: none, deadline: none }
    return is_right_cut(before, event, after, change, started)
  }

  sound = before.sounds.get(change.name) else return false
  if event is :stop(name) and name == change.name { return change.status is :stopped }
  if event is :end(name) and name == change.name { return change.status is :ended }
  remaining = left_after(before.table, before.sounds, sound, after.now - before.now)
  if remaining is some(left) and left <= 0s { return change.status is :ended }
  if is_overdue(sound, after.now) and is_silenced(before.table, before.sounds, sound) {
    return change.status is :expired
  }

  if is_timed_out(before.table, sound, after.now) {
    return gives_timeout(before.table, change, sound)
  }

  if not is_overdue(sound, after.now) { return is_right_cut(before, event, after, change, sound) }

  // One that has the speakers may finish, unless something interrupts it.
  change.status is :expired and any name: Text {
    newcomer_kind(before, event, after, name) is some(kind)
      and interrupts(before.table, kind, sound.kind)
  }
}

spec fn gives_timeout(table: Table, change: Change, sound: Sound) -> Bool {
  change.cutoff is some(why)
    and why.value is :timed_out(span)
    and table.row(sound.kind).timeout == span
}

// The change names another source that has just begun, and their cell, which is `cut`. **A source
// that's waiting isn't cut** while any that held it back is still there.
spec fn is_right_cut(
  before: Zone,
  event: Event,
  after: Zone,
  change: Change,
  sound: Sound,
) -> Bool {
  change.cutoff is some(why)
    and why.value is :by(cutter, holder, kind)
    and cutter != change.name
    and newcomer_kind(before, event, after, cutter) == holder
    and kind == sound.kind
    and before.table.treatment(holder, kind) is :cut
    and (sound.turn is not none or every name, other in before.sounds {
      if silences(before.table, other, sound) { starts(event, name) or not after.sounds.has(name) }
    })
}

// The kind of this source, if it took the speakers during the event. It may have been cut since.
spec fn newcomer_kind(before: Zone, event: Event, after: Zone, name: Text) -> Kind? {
  if after.sounds.get(name) is some(sound) and sound.turn is none { return none }
  if event is :start(started, request) and started == name { return request.kind }
  if event is :stop(named) | :end(named) and named == name { return none }
  was = try before.sounds.get(name)
  if was.turn is none and not is_overdue(was, after.now) { was.kind } else { none }
}

// A source is silent just when another silences it, and is paused if it has begun. Otherwise it
// plays at exactly the user's setting, unless others lower it. Then it has the deepest share of
// that setting, rounded up, which neither makes it louder nor turns it off.
pub spec fn Zone.is_right_status(self, sound: Sound, status: Status) -> Bool {
  opaque
  setting = @setting(sound.kind)
  if is_silenced(@table, @sounds, sound) {
    if sound.turn is none { status is :waiting } else { status is :paused }
  } else if is_lowered(@table, @sounds, sound) {
    status is :lowered(level) and min(setting, 1) <= level <= setting and any share: Percent {
      is_deepest_share(@table, @sounds, sound, share)
        and (level - 1) * 100 < setting * share <= level * 100
    }
  } else {
    status is :playing(level) and level == setting
  }
}
