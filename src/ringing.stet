// Which chimes have repeats to come. Between two dings a chime isn't in the car, so the car can't
// report that it has been stopped.
part of replay

// For each of the seats, when each chime is to repeat for the last time, by the lines so far.
type Ringing { last_repeats: [Map<Text, Duration>; 2] = [Map(), Map()] }

fn Ringing.until(self, seats: Seats, name: Str) -> Duration? { @last_repeats[Int(seats)].get(name) }

spec fn Ringing.matches(self, jobs: [Job]) -> Bool {
  opaque
  every seats: Seats {
    every name: Text { @until(seats, name) == last_repeat(jobs, seats, name) }
  }
}

// If this step is a stop, it has an outcome in each of the seats where it drops a repeat.
fn Ringing.stopped_by(self, at: Duration, cause: Cause) -> List<Outcome> {
  claim every outcome in result { cause.stops(outcome) }
  claim every seats: Seats {
    if cause.event_in(seats) is some(:stop(name)) {
      mentions(result, seats, name) == (@until(seats, name) is some(last) and at < last)
    }
  }

  :event(reached, :stop(name)) = cause else return []
  dropped_in = reached.filter(seats => @until(seats, name) is some(last) and at < last)
  dropped_in.map(seats => Outcome { seats, name, status: :stopped })
}

// It has taken in these jobs, and nothing else.
spec fn Ringing.extends(self, before: Ringing, jobs: [Job]) -> Bool {
  opaque
  every seats: Seats {
    every name: Text {
      is_named = any job in jobs { job.names(seats, name) }
      @until(seats, name)
        == if is_named { last_repeat(jobs, seats, name) } else { before.until(seats, name) }
    }
  }
}

fn Ringing.follow(edit self, at: Duration, cause: Cause) {
  claim every line: Size { @extends(old self, event_jobs(line, at, cause)) }

  :event(reached, event) = cause else return
  for seats in Seats.all {
    if not reached.has(seats) { continue }
    edit last_repeats = @last_repeats[Int(seats)]
    if event is :start(name, request) and request.rhythm is some(rhythm) {
      last_repeats[name] = at + rhythm.interval * (rhythm.times - 1)
    } else if event is :start(name, _) | :end(name) | :stop(name) {
      last_repeats.swap_remove(name)
    }
  }
}
