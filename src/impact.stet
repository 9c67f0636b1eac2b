// What an edit to the rules does to a scenario.
import ./replay { Failure, Replay, Step }
import ./rules { Seats }

pub type Impact =
  | same               // every source has the same status and volume at every step
  | differs(Duration)  // from this time on, though it's neither mended nor broken
  | mends              // it failed, and now it passes
  | breaks             // an expectation that was met now fails, or a source is stuck that wasn't

// Compares two replays of one scenario.
pub fn between(before: Replay, after: Replay) -> Impact {
  claim (result is :mends) == (after.passes() and not before.passes())

  failed_before = Set.of(before.failures.map(subject))
  if after.failures.any(failure => not failed_before.has(subject(failure))) { return :breaks }
  if after.passes() and not before.passes() { return :mends }
  if first_difference(before.steps, after.steps) is some(at) { :differs(at) } else { :same }
}

// What a failure is about, which is the same under any rules.
type Subject = line(Seats, Size) | source(Seats, Text)

fn subject(failure: Failure) -> Subject {
  match failure.fault {
    :unmet(check) => :line(check.seats, check.line)
    :stuck(source) => :source(source.seats, source.name)
  }
}

fn first_difference(before: [Step], after: [Step]) -> Duration? {
  var index = 0
  while index < min(before.size, after.size) and have_same_outcomes(before[index], after[index]) {
    index += 1
  }

  [before.get(index)?.at, after.get(index)?.at].filter_map(at => at).min()
}

// This leaves out the checks, which move from one step to another when a timer does.
fn have_same_outcomes(one: Step, other: Step) -> Bool {
  one.at == other.at and Set.of(one.outcomes) == Set.of(other.outcomes)
}
