// Keeps the engineer's place when a scenario is played again, after an edit or a reload.
part of replay

// A point in a scenario, which means the same under any rules. Each step has a later one than the
// step before.
pub data Place {
  at: Duration,
  // The number of the last line that had been read, or 0.
  line: Size,
  // A timer and several repeats can have the same time and line. The timer comes first, and then
  // the repeats, by the index of the entry that asks for each.
  is_repeat: Bool = false,
  origin: Size = 0,
}

pub Place is Ordered

pub fn Step.place(self) -> Place {
  :repeat(repeat) = @cause else return Place { at: @at, line: @line }
  Place { at: @at, line: @line, is_repeat: true, origin: repeat.origin }
}

// The index of the last step that's at or before this place.
pub fn Replay.index_at(self, place: Place) -> Size {
  @steps.partition_point(step => step.place() <= place) - 1
}

// The index here of a step of `earlier`, whose lines may have moved since. Of steps that are alike,
// it's the same one by count. If that no longer happens, it's the last step at or before its time.
pub fn Replay.find_again(self, earlier: Replay, earlier_index: Size) -> Size {
  wanted = earlier.steps[earlier_index]
  var to_skip = earlier.steps[..earlier_index].count(step => step.is_like(wanted))
  for index, step in @steps {
    if not step.is_like(wanted) { continue }
    if to_skip == 0 { return index }
    to_skip -= 1
  }

  @steps.partition_point(step => step.at <= wanted.at) - 1
}

// The same thing happens at the same time: an event, or the ending or repeat of some source.
fn Step.is_like(self, other: Step) -> Bool {
  if @at != other.at { return false }
  match @cause {
    :beginning => other.cause is :beginning
    :timer => other.cause is :timer and Set.of(@endings()).has_any(Set.of(other.endings()))
    // What a line drops depends on the other lines, so that's left out.
    :event(seats, event, _) => {
      other.cause is :event(their_seats, theirs, _) and seats == their_seats and event == theirs
    }
    :repeat(mine) => {
      other.cause is :repeat(theirs)
        and mine.name == theirs.name
        and mine.seats.any(seats => theirs.seats.has(seats))
    }
  }
}

fn Step.endings(self) -> List<(Seats, Text, Status)> {
  over = @outcomes.filter(outcome => outcome.change.status.is_over())
  over.map(outcome => (outcome.seats, outcome.change.name, outcome.change.status))
}
