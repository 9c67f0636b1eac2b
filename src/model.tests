// Compares a Zone, and a whole Replay, with a slow model that works the other way round: each
// source stores who has paused it, and time goes by a second at a time.
import ./event { Request, Volume }
import ./pin
import ./replay { Place, Replay }
import ./rules { Kind, Row, Rules, Seats, Table, Treatment }
import ./samples { replay_of, unmet }
import ./scenario
import ./status { Change, Cutoff, Status }
import ./zone { Zone }

type Name = a | b | c | d | e
type Seconds = Int where 1 <= it <= 6
type FewTimes = Int where 2 <= it <= 4

// A chime that repeats.
data Ring { name: Name, length: Seconds, within: Seconds?, interval: Seconds, times: FewTimes }

fn Ring.request(self) -> Move { :start(@name, :chime, @length, @within) }

type Move =
  | start(Name, Kind, length: Seconds?, within: Seconds?)
  | ring(Ring)
  | end(Name)
  | stop(Name)
  | volume(Kind, Volume)
  | wait(Seconds)

data ModelRow { treats: [Treatment; 4], expires: Seconds?, timeout: Seconds? }

data Source {
  name: Name,
  kind: Kind,
  seconds_left: Int?,
  deadline: Int?,
  has_begun: Bool = false,
  seconds_since_begun: Int = 0,
  paused_by: List<Name> = [],
  lowered_by: List<(Name, Int)> = [],
}

data Ringing { ring: Ring, requests: Int = 1, seconds_since_request: Int = 0 }

data Model {
  rows: [ModelRow; 4],
  now: Int = 0,
  sources: List<Source> = [],
  volumes: Map<Kind, Volume> = Map(),
  over: Map<Text, Status> = Map(),
  cutoffs: Map<Text, Cutoff> = Map(),
  // In the order of their lines.
  ringing: List<Ringing> = [],
  repeated: List<(Duration, Text)> = [],
}

fn Model.cell(self, row: Source, column: Source) -> Treatment {
  @rows[Int(row.kind)].treats[Int(column.kind)]
}

fn Model.would_pause(self, row: Source, column: Source) -> Bool {
  @cell(row, column) is :pause | :cut
}

fn Model.held_by(self, source: Source) -> List<Name> {
  if source.has_begun { return source.paused_by }
  blockers = @sources.filter(other => {
    is_outranked = @would_pause(other, source) and not @would_pause(source, other)
    other.has_begun and (is_outranked or @cell(other, source) == :queue)
  })

  blockers.map(other => other.name)
}

fn Model.reasons(self, source: Source) -> List<Name> {
  @held_by(source) + source.lowered_by.map(((name, _)) => name)
}

fn Model.leave(edit self, name: Name, status: Status) {
  if @sources.any(source => source.name == name) { @over[name.name] = status }
  @sources.retain(source => source.name != name)
  for edit source in @sources {
    source.paused_by.retain(other => other != name)
    source.lowered_by.retain(((other, _)) => other != name)
  }
}

fn Model.cut(edit self, name: Name, why: Cutoff) {
  @leave(name, :cut)
  @cutoffs[name.name] = why
}

fn Model.expire(edit self) {
  late = @sources.filter(source => source.deadline is some(due) and due <= @now)
  silent = late.filter(source => not @held_by(source).is_empty())
  for source in silent { @leave(source.name, :expired) }
}

fn Model.begin(edit self, index: Size) {
  new = copy @sources[index]
  for at, other in copy @sources {
    if not other.has_begun { continue }
    if @would_pause(new, other) { @sources[at].paused_by.push(new.name) }
    if @cell(new, other) is :lower(share) { @sources[at].lowered_by.push((new.name, share)) }
    if @cell(other, new) is :lower(share) and other.kind != new.kind {
      @sources[index].lowered_by.push((other.name, share))
    }
  }

  @sources[index].has_begun = true
  @expire()
  for other in copy @sources {
    if other.paused_by.has(new.name) and @cell(new, other) == :cut {
      @cut(other.name, :by(new.name.name, new.kind, other.kind))
    }
  }
}

fn Model.is_free(self, source: Source) -> Bool {
  not source.has_begun and @held_by(source).is_empty()
}

fn Model.gives_way(self, source: Source) -> Bool {
  rivals = @sources.filter(other => other.name != source.name and @is_free(other))
  rivals.any(other => @would_pause(other, source) and @cell(source, other) is :mix | :lower(_))
}

fn Model.settle(edit self) {
  loop {
    @expire()
    earliest = @sources.find_where(source => @is_free(source)) else return
    next = @sources.find_where(source => @is_free(source) and not @gives_way(source))
    @begin(next else earliest)
  }
}

fn Model.tick(edit self) {
  var finished = List<Name>()
  for at, source in copy @sources {
    if source.has_begun { @sources[at].seconds_since_begun += 1 }
    if @held_by(source).is_empty() and source.seconds_left is some(left) {
      @sources[at].seconds_left = left - 1
      if left == 1 { finished.push(source.name) }
    }
  }

  @now += 1
  @expire()
  for name in finished { @leave(name, :ended) }
  for source in copy @sources {
    if @rows[Int(source.kind)].timeout is some(limit) and source.seconds_since_begun == limit {
      @cut(source.name, :timed_out(1s * limit))
    }
  }

  @settle()
  for at, was in copy @ringing {
    @ringing[at].seconds_since_request += 1
    if @ringing[at].seconds_since_request < was.ring.interval { continue }
    @ringing[at] = Ringing { ring: was.ring, requests: was.requests + 1 }
    @repeated.push((1s * @now, was.ring.name.name))
    @play(was.ring.request())
  }

  @ringing.retain(each => each.requests < each.ring.times)
}

fn Model.make(edit self, move: Move) {
  if move is :stop(name) and @ringing.any(each => each.ring.name == name) {
    @over[name.name] = :stopped
  }

  if move is :start(name, _, _, _) | :ring(Ring { name, .. }) | :end(name) | :stop(name) {
    @ringing.retain(each => each.ring.name != name)
  }

  @play(move)
}

fn Model.play(edit self, move: Move) {
  match move {
    :ring(ring) => {
      @play(ring.request())
      @ringing.push(Ringing { ring })
    }
    :start(name, kind, length, within) => {
      @leave(name, :ended)
      @over.swap_remove(name.name)
      limits = [within, @rows[Int(kind)].expires].filter_map(limit => limit)
      deadline = limits.map(limit => @now + limit).min()
      @sources.push(Source { name, kind, seconds_left: length, deadline })
    }
    :end(name) => @leave(name, :ended)
    :stop(name) => @leave(name, :stopped)
    :volume(kind, level) => @volumes[kind] = level
    :wait(seconds) => for _ in 0..seconds { @tick() }
  }

  @settle()
}

fn Model.status(self, source: Source) -> Status {
  if not source.has_begun { return :waiting }
  if not source.paused_by.is_empty() { return :paused }
  setting = @volumes.get(source.kind) else 50
  share = source.lowered_by.map(((_, percent)) => percent).min() else return :playing(setting)
  :lowered((setting * share + 99) / 100)
}

// Returns the sources that the move has brought to an end.
fn make_in_zone(edit real: Zone, move: Move) -> List<Change> {
  match move {
    :start(name, kind, length, within) => {
      request = Request { kind, length: length.map(n => 1s * n), within: within.map(n => 1s * n) }
      real.apply(:start(name.name, request))
    }
    :ring(_) => panic("a zone only gets one request at a time")
    :end(name) => real.apply(:end(name.name))
    :stop(name) => real.apply(:stop(name.name))
    :volume(kind, level) => real.apply(:volume(kind, level))
    :wait(seconds) => {
      until = real.now + 1s * seconds
      var over = List<Change>()
      while real.now < until {
        over += real.apply(:wait_until(min(real.next_timer() else until, until)))
      }

      over
    }
  }
}

fn table_of(rows: [ModelRow; 4]) -> Table {
  var table = Table {}
  for index, row in rows {
    table.rows[index] = Row {
      treats: row.treats,
      expires: row.expires.map(n => 1s * n),
      timeout: row.timeout.map(n => 1s * n),
    }
  }

  table
}

fn expect_agreement(rows: [ModelRow; 4], moves: [Move]) {
  var real = Zone.new(table_of(rows)), model = Model { rows }
  for drawn in moves {
    move = if drawn is :ring(ring) { ring.request() } else { drawn }
    model.over.clear()
    model.cutoffs.clear()
    model.make(move)
    over = make_in_zone(edit real, move)
    expect Map.of(over, change => (change.name, change.status)) == model.over
    expect over.size == model.over.size
    for change in over {
      expect change.cutoff.map(why => why.value) == model.cutoffs.get(change.name)
    }

    expect real.sounds.keys() == model.sources.map(source => "{source.name}")
    expect real.statuses() == model.sources.map(source => model.status(source))
    for source in model.sources {
      names = model.reasons(source)
      expect real.reasons(real.sounds[source.name.name]).map(reason => reason.name).sorted()
        == names.map(name => "{name}").sorted()
    }
  }
}

test "a zone agrees with the model, for any table" (rows: [ModelRow; 4], moves: List<[Move; 4]>) {
  expect_agreement(rows, moves.flat_map(group => copy group[..]))
}

test "a zone agrees with the model when one ending frees many sources" (
  drawn: [ModelRow; 4],
  first: Kind,
  queued: [Kind; 4],
  later: [Move; 4],
) {
  var rows = drawn, moves: List<Move> = [:start(:a, first, none, none)]
  rows[Int(first)].treats = [:queue; 4]
  for index, kind in queued { moves.push(:start(Name.all[index + 1], kind, none, none)) }
  expect_agreement(rows, moves + [:end(:a)] + later[..])
}

// Only sources that pause one another, or an ending partway through a step, can excuse that.
test "no source is paused before it's heard, if kinds only pause those of a lower rank" (
  drawn: [ModelRow; 4],
  ranks: [u8; 4],
  groups: List<[(Name, Kind?); 8]>,
) {
  var rows = drawn
  for holder, edit row in rows {
    row.expires = none
    for other, edit treatment in row.treats {
      if treatment is :cut { treatment = :pause }
      if treatment is :pause and ranks[holder] <= ranks[other] { treatment = :queue }
    }
  }

  var real = Zone.new(table_of(rows)), heard = Set<Text>()
  for (name, started) in groups.flat_map(group => copy group[..]) {
    move: Move = if started is some(kind) { :start(name, kind, none, none) } else { :end(name) }
    _ = make_in_zone(edit real, move)
    heard.swap_remove(name.name)
    for position, status in real.statuses() {
      if status is :playing(_) | :lowered(_) { heard.add(real.sounds.key_at(position)) }
      expect status is not :paused or heard.has(real.sounds.key_at(position))
    }
  }
}

fn rules_of(tables: [[ModelRow; 4]; 2]) -> Rules {
  Rules { tables: [table_of(tables[0]), table_of(tables[1])] }
}

type Reach = front | rear | both

fn reaches(reach: Reach, move: Move, seats: Seats) -> Bool {
  move is :wait(_) or reach is :both or reach.name == seats.name
}

fn event_words(move: Move) -> Text? {
  match move {
    :start(name, kind, length, within) => {
      options = [length.map(n => " for {n}s"), within.map(n => " within {n}s")]
      "start {name} {kind}{options.filter_map(option => option).join("")}"
    }
    :ring(ring) => "{try event_words(ring.request())} every {ring.interval}s times {ring.times}"
    :end(name) => "end {name}"
    :stop(name) => "stop {name}"
    :volume(kind, level) => "volume {kind} {level}"
    :wait(_) => none
  }
}

// The status of every source that has ever been started.
fn Model.statuses(self) -> Map<Text, Status> {
  var statuses = copy @over
  for source in @sources { statuses[source.name.name] = @status(source) }
  statuses
}

// Writes the moves as a scenario, which expects every status that the model has after each.
fn scenario_of(tables: [[ModelRow; 4]; 2], moves: [(Reach, Move)]) -> Text {
  var models = tables.map(rows => Model { rows }), text = ""
  for (reach, move) in moves {
    reached = Seats.all.filter(seats => reaches(reach, move, seats))

    // It's a mistake in a file to end or stop a source that it hasn't started.
    if move is :end(name) | :stop(name)
        and not reached.any(seats => models[Int(seats)].statuses().has(name.name)) {
      continue
    }

    for seats in reached { models[Int(seats)].make(move) }
    now = models[0].now
    if event_words(move) is some(words) { text.add("{now} {reach} {words}\n") }
    for seats in Seats.all {
      for name, status in models[Int(seats)].statuses() {
        text.add("{now} {seats} expect {name} {status.words()}\n")
      }
    }
  }

  text
}

// One of the steps that `p` doesn't refuse for the sake of a repeat.
fn step_to_pin(played: Replay, choice: u8) -> Size {
  var index = choice % played.steps.size
  while played.repeat_after(index) is not none { index += 1 }
  index
}

test "a scenario that the model wrote passes, and still does once a step is pinned" (
  tables: [[ModelRow; 4]; 2],
  moves: List<[(Reach, Move); 4]>,
  choice: u8,
) {
  priorities = rules_of(tables)
  text = scenario_of(tables, moves.flat_map(group => copy group[..]))
  played = replay_of(text, priorities)
  expect unmet(played) == [] and played.check_count == text.count(" expect ")
  for index, step in played.steps { expect played.index_at(step.place()) == index }

  chosen = step_to_pin(played, choice)
  pinned = pin.add_expectations(text, played, chosen)
  again = replay_of(pinned, priorities)
  expect unmet(again) == [] and again.steps.size == played.steps.size
  expect pin.add_expectations(pinned, again, chosen) == pinned
}

// Each stuck source, with when it began and those that it holds.
fn Model.stuck(self) -> List<(Text, Duration, List<Text>)> {
  @sources.filter_map(source => {
    if source.kind is :call | :music or source.seconds_left is not none { return none }
    if not source.has_begun { return none }
    held = @sources.filter(other => @reasons(other).has(source.name))
    ("{source.name}", 1s * (@now - source.seconds_since_begun), held.map(other => "{other.name}"))
  })
}

test "a replay ends with the same sources stuck as the model, once that has run on" (
  rows: [ModelRow; 4],
  groups: List<[Move; 4]>,
  endless: [Kind; 3],
) {
  var moves = groups.flat_map(group => copy group[..]), model = Model { rows }
  for index, kind in endless { moves.push(:start(Name.all[index], kind, none, none)) }
  text = scenario_of([rows, rows], moves.map(move => (Reach.rear, move)))
  for move in moves { model.make(move) }

  // That's long enough for the last repeat, for all five sources to wait for the deadlines, and
  // then for them to go one by one.
  for _ in 0..60 { model.tick() }
  stuck = replay_of(text, rules_of([rows, rows])).failures
    .filter_map(failure => if failure.fault is :stuck(source) { source } else { none })
  expect stuck.map(each => (each.name, each.since, each.held())) == model.stuck()
  expect stuck.all(each => each.seats is :rear)
}

test "chimes repeat just when the model's do, and are heard as they are there" (
  tables: [[ModelRow; 4]; 2],
  groups: List<(Reach, Ring, [(Reach, Move); 2], Seconds)>,
) {
  var moves = List<(Reach, Move)>()
  for (reach, ring, others, seconds) in groups {
    moves += [(reach, :ring(ring)), others[0], (:both, :wait(seconds)), others[1]]
  }

  moves += List.filled(18, (Reach.both, Move.wait(1)))
  played = replay_of(scenario_of(tables, moves), rules_of(tables))
  expect unmet(played) == []
  for index, step in played.steps { expect played.index_at(step.place()) == index }
  for seats in Seats.all {
    var model = Model { rows: tables[Int(seats)] }
    for (reach, move) in moves {
      if reaches(reach, move, seats) { model.make(move) }
    }

    expect model.repeated == played.steps.filter_map(step => {
      :repeat(repeat) = step.cause else return none
      if repeat.seats.has(seats) { (step.at, repeat.name) } else { none }
    })
  }
}

test "a chime that's stopped or ended at any point has the model's status in each of the seats" (
  tables: [[ModelRow; 4]; 2],
  ring: Ring,
  rounds: [(Move, Seconds, Reach, Bool); 3],
) {
  var moves: List<(Reach, Move)> = [(:both, :ring(ring))]
  for (other, seconds, reach, is_stop) in rounds {
    drop: Move = if is_stop { :stop(ring.name) } else { :end(ring.name) }
    moves += [(:both, other), (:both, :wait(seconds)), (reach, drop)]
  }

  expect unmet(replay_of(scenario_of(tables, moves), rules_of(tables))) == []
}

// The status of every source so far, at this place in the scenario.
fn statuses_at(played: Replay, place: Place) -> Map<(Seats, Text), Status> {
  outcomes = played.steps.filter(step => step.place() <= place).flat_map(step => step.outcomes)
  Map.of(outcomes, outcome => ((outcome.seats, outcome.change.name), outcome.change.status))
}

test "a pinned step fails for each source that other rules give another status there" (
  tables: [[ModelRow; 4]; 2],
  other_tables: [[ModelRow; 4]; 2],
  moves: List<[(Reach, Move); 4]>,
  kept: [Bool; 5],
  choice: u8,
) {
  // Only some of the model's expectations are kept, so that there's something left to pin.
  var text = ""
  for index, line in scenario_of(tables, moves.flat_map(group => copy group[..])).lines() {
    if kept[index % 5] or not line.contains(" expect ") { text.add("{line}\n") }
  }

  played = replay_of(text, rules_of(tables))
  chosen = step_to_pin(played, choice)
  step = played.steps[chosen]
  pinned = scenario.parse(pin.add_expectations(text, played, chosen))
  failed_then = unmet(Replay(rules_of(other_tables), pinned))
    .filter(check => pinned[check.line - 1].at == step.at)
    .map(check => (check.seats, check.expectation.name))

  others = statuses_at(replay_of(text, rules_of(other_tables)), step.place())
  for source, status in statuses_at(played, step.place()) {
    expect others[source] == status or failed_then.has(source)
  }
}
