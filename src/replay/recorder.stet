// Adds steps and checks to a replay, one at a time.
part of replay

type Recorder { car: Car, replay: Replay = Replay {}, board: Board = Board {} }
  claim @board.matches(@car)
  claim are_all_unmet(@replay.failures)
  claim identical(@board, board_before(@replay.boards, @replay.steps.size))
  claim if @replay.cars.last() is some(latest) { identical(@car, latest) }

fn Recorder.record(edit self, at: Duration, take cause: Cause, line: Size) {
  proved require @car.can_play(at, cause)
  proved require if cause is :repeat(repeat) { may_follow(repeat.value, @replay.jobs()) }
  proved require has_true_drops(@replay.jobs(), at, cause)

  claim every each in @car.zones { each.now == at }
  claim @replay.extends(old @replay, event_jobs(line, at, old cause), repeats_in(old cause))
  claim identical(@replay.cars, old @replay.cars + [@car])
  claim leads_to(old @car, at, old cause, @car)

  outcomes = @board.follow(edit @car, at, cause)
  proof is_there_on_board(old @board, old @car)
  prove is_true_stop(@replay.jobs(), old @board, at, cause, @board)

  if @replay.steps.size % snapshot_interval == 0 { @replay.snapshots.push(@car) }
  @replay.steps.push(Step { at, cause, line, outcomes })
  @replay.cars = proof_only(@replay.cars + [@car])
  @replay.boards = proof_only(@replay.boards + [@board])
}

spec fn Car.is_at_or_before(self, time: Duration?) -> Bool {
  @zones[0].now == @zones[1].now and @zones[0].now <= (time else timing.end_of_clock)
}

// Records a step for each timer that's due, up to and including `until`.
fn Recorder.run_timers(edit self, until: Duration?, line: Size) {
  proved require @car.is_at_or_before(until)

  claim @car.is_at_or_before(until)
  claim every each in @car.zones { not each.has_timer_by(until else timing.end_of_clock) }
  claim @replay.extends(old @replay, [], [])

  loop {
    invariant @replay.extends(old @replay, [], [])
    invariant @car.is_at_or_before(until)

    at = @car.zones.filter_map(each => each.next_timer()).min() else return
    if until is some(limit) and at > limit { return }
    @record(at, :timer, line)
  }
}

// Records each repeat and timer that's due, up to and including `until`, and returns how many
// repeats that was. At one time, the timer comes first.
fn Recorder.run_until(edit self, coming: [Repeat], until: Duration?, line: Size) -> Size {
  proved require @car.is_at_or_before(until) and @car.is_at_or_before(coming.first()?.at)
  proved require every index in 1..coming.size { coming[index - 1].at <= coming[index].at }
  proved require every repeat in coming {
    if repeat.at <= (until else repeat.at) { may_follow(repeat, @replay.jobs()) }
  }

  claim @car.is_at_or_before(until)
  claim every each in @car.zones { not each.has_timer_by(until else timing.end_of_clock) }
  claim result <= coming.size and @replay.extends(old @replay, [], coming[..result])
  claim if coming.get(result) is some(next) { until is some(limit) and limit < next.at }

  var count = 0
  while coming.get(count) is some(repeat) and repeat.at <= (until else repeat.at) {
    invariant 0 <= count <= coming.size and @replay.extends(old @replay, [], coming[..count])

    @run_timers(repeat.at, line)
    @record(repeat.at, :repeat(Frozen.of(repeat)), line)
    count += 1
  }

  @run_timers(until, line)
  count
}

fn Recorder.check(edit self, entry: Entry, expectation: Expectation) {
  // The car is as it will be at the expectation's time.
  proved require @replay.steps.size > 0
    and every each in @car.zones { each.now <= entry.at and not each.has_timer_by(entry.at) }

  claim @replay.extends(old @replay, check_jobs(entry.line, entry.at, entry.seats, expectation), [])
  claim identical(@car, old @car)

  for seats in entry.seats {
    found = @board.status(seats, expectation.name)
      else panic("a scenario only expects things of sources that it has started")
    @replay.add_check(Check { line: entry.line, at: entry.at, seats, expectation, found })
  }
}

fn Replay.add_check(edit self, take check: Check) {
  proved require @boards.last() is some(board)
    and board.status(check.seats, check.expectation.name) == check.found
  proved require are_all_unmet(@failures)

  claim @extends(old self, [(old check).job()], [])
  claim identical(@cars, old @cars) and identical(@boards, old @boards)
  claim are_all_unmet(@failures)

  @check_count += 1
  last = @steps.size - 1
  if not check.passes() { @failures.push(Failure { step: last, fault: :unmet(check) }) }
  @steps[last].checks.push(check)
  prove old @steps == @steps[..last] + [(old @steps)[last]]
  prove checks_of(@steps) == checks_of(old @steps) + [old check]
  prove @steps[last].jobs() == (old @steps)[last].jobs() + [(old check).job()]
}

// Ends a replay, whose last step has left the car like this.
fn Replay.add_stuck(edit self, car: Car) {
  proved require identical(@cars.last(), some(car)) and are_all_unmet(@failures)

  claim identical(@steps, old @steps) and identical(@cars, old @cars)
  claim @lists_stuck()

  last = @steps.size - 1
  sources = Seats.all.flat_map(seats => stuck.find(seats, car.zone(seats)))
  @failures += sources.map(source => Failure { step: last, fault: :stuck(source) })
}
