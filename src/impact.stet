// What an edit to the rules does to a scenario.
import ./replay { Replay, Step }

pub type Impact =
  | same               // every source has the same status and volume at every step
  | differs(Duration)  // from this time on, though it's neither mended nor broken
  | mends              // it failed, and now it passes
  | breaks             // an expectation that was met now fails

// Compares two replays of one scenario.
pub fn between(before: Replay, after: Replay) -> Impact {
  failed_before = Set.of(before.failures.map(check => (check.line, check.seats)))
  if after.failures.any(check => not failed_before.has((check.line, check.seats))) {
    return :breaks
  }

  if after.failures.is_empty() and not before.failures.is_empty() { return :mends }
  :differs(first_difference(before.steps, after.steps) else return :same)
}

fn first_difference(before: [Step], after: [Step]) -> Duration? {
  var index = 0
  while index < min(before.size, after.size) and sound_alike(before[index], after[index]) {
    index += 1
  }

  [before.get(index)?.at, after.get(index)?.at].filter_map(at => at).min()
}

// This leaves out the checks, which move from one step to another when a timer does.
fn sound_alike(one: Step, other: Step) -> Bool {
  one.at == other.at and Set.of(one.outcomes) == Set.of(other.outcomes)
}
