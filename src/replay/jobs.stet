// What a scenario asks for and what a replay has done, in one form so that claims can compare them.
part of replay

pub type Job =
  | play(line: Size, at: Duration, List<Seats>, Command)
  | check(line: Size, at: Duration, Seats, Expectation)

pub spec fn jobs_of(entry: Entry) -> [Job] {
  match entry.action {
    :event(event) => [:play(entry.line, entry.at, entry.seats, event)]
    :check(expectation) => check_jobs(entry.line, entry.at, entry.seats, expectation)
  }
}

pub spec fn Replay.jobs(self) -> [Job] { jobs_in(@steps) }

spec fn jobs_in(steps: [Step]) -> [Job] { steps.flat_map(step => step.jobs()) }

pub spec fn Replay.repeats(self) -> [Repeat] { @steps.flat_map(step => repeats_in(step.cause)) }

spec fn repeats_in(cause: Cause) -> [Repeat] {
  if cause is :repeat(repeat) { [repeat.value] } else { [] }
}

spec fn Job.time(self) -> Duration {
  match self {
    :play(_, at, _, _) | :check(_, at, _, _) => at
  }
}

spec fn Job.names(self, seats: Seats, name: Text) -> Bool {
  self is :play(_, _, reached, event) and reached.has(seats) and repeats.names(event, name)
}

// The latest line to start, end or stop this source in these seats has started it.
spec fn is_asked_for(jobs: [Job], seats: Seats, name: Text) -> Bool {
  jobs.filter(job => job.names(seats, name)).last() is some(:play(_, _, _, :start(_, _)))
}

// The time of the last repeat that's asked for by the latest line to start, end or stop this source
// in these seats.
pub spec fn last_repeat(jobs: [Job], seats: Seats, name: Text) -> Duration? {
  latest = try jobs.filter(job => job.names(seats, name)).last()
  :play(_, at, _, :start(_, request)) = latest else return none
  rhythm = try request.rhythm
  at + rhythm.interval * (rhythm.times - 1)
}

pub spec fn has_repeat_after(jobs: [Job], seats: Seats, name: Text, time: Duration) -> Bool {
  last_repeat(jobs, seats, name) is some(last) and time < last
}

// If it's a stop, it's marked as dropping a repeat just where these jobs have one to come.
spec fn has_true_drops(jobs: [Job], at: Duration, cause: Cause) -> Bool {
  opaque
  every seats: Seats {
    if cause.event_in(seats) is some(:stop(name)) {
      cause.drops_repeat(seats) == has_repeat_after(jobs, seats, name, at)
    }
  }
}

// A repeat comes before any line with its time, and never once its source is ended or stopped.
spec fn may_follow(repeat: Repeat, jobs: [Job]) -> Bool {
  opaque
  every job in jobs { job.time() < repeat.at }
    and every seats in repeat.seats { is_asked_for(jobs, seats, repeat.name) }
}

spec fn Step.jobs(self) -> [Job] {
  event_jobs(@line, @at, @cause) + @checks.map(check => check.job())
}

spec fn Check.job(self) -> Job { :check(@line, @at, @seats, @expectation) }

spec fn event_jobs(line: Size, at: Duration, cause: Cause) -> [Job] {
  if cause is :event(reached, event, _) { [:play(line, at, reached, event)] } else { [] }
}

spec fn check_jobs(line: Size, at: Duration, reached: [Seats], expectation: Expectation) -> [Job] {
  reached.map(seats => Job.check(line, at, seats, expectation))
}

// This replay has the same beginning as `before`, and has gone on to do these jobs and repeats.
spec fn Replay.extends(self, before: Replay, jobs: [Job], repeated: [Repeat]) -> Bool {
  @jobs() == before.jobs() + jobs
    and @repeats() == before.repeats() + repeated
    and if before.cars.first() is some(first) { identical(@cars.first(), some(first)) }
}
