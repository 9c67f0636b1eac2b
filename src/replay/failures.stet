// What keeps a scenario from passing: an expectation that isn't met, or a source that's stuck.
part of replay

// An expectation, and the status that the source really had.
pub data Check { line: Size, at: Duration, seats: Seats, expectation: Expectation, found: Status }

pub fn Check.passes(self) -> Bool { @expectation.wanted.is_met_by(@found) }

pub type Fault = unmet(Check) | stuck(Stuck)

// A fault, and the index of the step that it's shown with.
pub data Failure { step: Size, fault: Fault }

pub fn Replay.passes(self) -> Bool { @failures.is_empty() }

pub fn Replay.unmet_count(self) -> Size {
  claim result <= @failures.size
    and every index, failure in @failures { (failure.fault is :unmet(_)) == (index < result) }

  @failures.partition_point(failure => failure.fault is :unmet(_))
}

pub fn Replay.stuck_count(self) -> Size { @failures.size - @unmet_count() }

// The failures of the step at this index.
pub fn Replay.failures_at(self, index: Size) -> [Failure] {
  claim every failure in result { @failures.has(failure) and failure.step == index }
  claim every failure in @failures {
    if failure.step == index { result.has(failure) }
  }

  start = @failures.partition_point(failure => failure.step < index)
  @failures[start..@failures.partition_point(failure => failure.step <= index)]
}

// The first failure after the step at this index, or else the first of all.
pub fn Replay.next_failure(self, index: Size) -> read Failure? {
  @failures.get(@failures.partition_point(failure => failure.step <= index)) else @failures.first()
}
