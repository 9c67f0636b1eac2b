// What a scenario asks for and what a replay has done, in one form so that claims can compare them.
part of replay

pub type Job =
  | play(line: Size, at: Duration, List<Seats>, Command)
  | check(line: Size, at: Duration, Seats, Expectation)

pub spec fn jobs_of(entry: Entry) -> [Job] {
  match entry.action {
    :event(event) => [:play(entry.line, entry.at, entry.seats, event)]
    :check(expectation) => check_jobs(entry.line, entry.at, entry.seats, expectation)
  }
}

pub spec fn Replay.jobs(self) -> [Job] { @steps.flat_map(step => step.jobs()) }

spec fn Step.jobs(self) -> [Job] {
  event_jobs(@line, @at, @cause) + @checks.map(check => check.job())
}

spec fn Check.job(self) -> Job { :check(@line, @at, @seats, @expectation) }

spec fn event_jobs(line: Size, at: Duration, cause: Cause) -> [Job] {
  if cause is :event(reached, event) { [:play(line, at, reached, event)] } else { [] }
}

spec fn check_jobs(line: Size, at: Duration, reached: [Seats], expectation: Expectation) -> [Job] {
  reached.map(seats => Job.check(line, at, seats, expectation))
}

// This replay has the same beginning as `before`, and has gone on to do these jobs.
spec fn Replay.extends(self, before: Replay, jobs: [Job]) -> Bool {
  @jobs() == before.jobs() + jobs
    and if before.cars.first() is some(first) { identical(@cars.first(), some(first)) }
}
