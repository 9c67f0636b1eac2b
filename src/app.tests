import system { FakeDisk }
import ./impact
import ./repeats { Repeat }
import ./rules { Kind, Seats, Treatment }
import ./samples
import ./scenario

with Fs, Disk, FileInfo, FileControl = FakeDisk.new()

type Seconds = Int where 1 <= it <= 12

type Deed =
  | choose(is_first: Bool)
  | go(u8)
  | treat(Seats, Kind, Treatment, Kind)
  | limit(Seats, Kind, Seconds?)
  | timeout(Seats, Kind, Seconds?)
  | undo
  | save
  | pin
  | reload
  | edit_elsewhere  // another engineer saves an expiry in the rules

type Deeds = List<Deed> where it.size <= 24

fn App.perform(edit self, deed: Deed) {
  var edited = copy @bench.priorities
  match deed {
    :choose(is_first) => @choose_trial(if is_first { 0 } else { 1 })
    :go(number) => @go_to_step(number % @steps().size)
    :treat(seats, holder, treatment, other) => {
      edited.for_seats(seats).treatment(holder, other) = treatment
      @try_rules(edited)
    }
    :limit(seats, kind, seconds) => {
      edited.for_seats(seats).row(kind).expires = seconds.map(n => 1s * n)
      @try_rules(edited)
    }
    :timeout(seats, kind, seconds) => {
      edited.for_seats(seats).row(kind).timeout = seconds.map(n => 1s * n)
      @try_rules(edited)
    }
    :undo => @try_rules(@bench.saved_priorities)
    :save => _ = @save_rules()
    :pin => _ = @pin_step()
    :reload => _ = @reload()
    :edit_elsewhere => Fs.files["car.rules"] = copy samples.expiring_car.bytes
  }
}

// Works out from the files all that the app keeps between keys.
fn expect_nothing_stale(state: App) {
  for trial in state.bench.trials {
    entries = scenario.parse(Fs.files[trial.file.name()].utf8_lossy())
    fresh = Replay(state.bench.priorities, entries)
    expect trial.replay.steps == fresh.steps
    expect trial.impact == impact.between(Replay(state.bench.saved_priorities, entries), fresh)
  }

  played = state.trial().replay
  expect state.scene.car == played.car_after(state.step_index)
  expect state.scene.gone == played.gone_after(state.step_index)
}

fn try_deeds(deeds: [Deed]) -> App {
  Fs.files["car.rules"] = copy samples.test_car.bytes
  Fs.files["lost.events"] = copy samples.lost_radio.bytes
  Fs.files["junction.events"] = copy samples.busy_junction.bytes
  var state = App(Bench.load("car.rules", ["lost.events", "junction.events"]))
  for deed in deeds {
    state.perform(deed)
    expect_nothing_stale(state)
  }

  state
}

test "the panels and the verdicts are never out of date" (deeds: Deeds) { _ = try_deeds(deeds) }

test "a step that's pinned under unsaved edits is still replayed under them" {
  _ = try_deeds([
    :limit(:front, :direction, 10),
    :go(7),
    :pin,
    each(Deed.undo, Deed.save, Deed.reload),
  ])
}

test "a pin warns just if there are edits to undo, and otherwise holds after an undo" (
  deeds: Deeds,
  step: u8,
) {
  var state = try_deeds(deeds + [:go(step)])
  before = state.trial().file.text
  notice = state.pin_step()
  if state.trial().file.text == before { return }

  pinned_under = state.bench.priorities
  state.perform(:undo)
  if state.bench.priorities != pinned_under {
    expect notice == :done("Pinned under unsaved rules, in {state.trial_name()}.")
  } else {
    expect notice == :done("This step is now expected by {state.trial_name()}.")
    expect state.trial().replay.failures_at(state.step_index) == []
  }
}

// There are so few of these that lines are often identical, or coincide with a timer.
table Happening | words: Str {
  call          | "front start mum call for 2s"
  chime         | "both start belt chime for 1s"
  repeating     | "both start belt chime for 1s every 1s times 3"
  door          | "rear start door chime for 1s every 2s times 2"
  stop          | "front stop radio"
}

type Padding = nothing | comment | blank | expectation

// An event, and what's above it in each of two versions of the file.
data Line { is_later: Bool, happening: Happening, paddings: [[Padding; 2]; 2] }

fn write_version(lines: [Line], version: Size) {
  var text = "0 front start radio music\n", now = 0
  for line in lines {
    if line.is_later { now += 1 }
    for padding in line.paddings[version] {
      text.add(match padding {
        :nothing => ""
        :comment => "# A note.\n"
        :blank => "\n"
        :expectation => "{now} front expect radio playing\n"
      })
    }

    text.add("{now} {line.happening.words}\n")
  }

  Fs.files["drive.events"] = text.into_bytes()
}

test "comments, blank lines and expectations never move my place at a reload" (lines: [Line; 8]) {
  Fs.files["car.rules"] = copy samples.test_car.bytes
  write_version(lines, 0)
  loaded = App(Bench.load("car.rules", ["drive.events"]))
  write_version(lines, 1)
  for index, step in loaded.steps() {
    var state = copy loaded
    state.go_to_step(index)
    expect state.reload() is :done(_)
    expect state.step_index == index
    if step.cause is :repeat(was) and state.step().cause is :repeat(now) {
      // Its entry's index counts the expectations above it.
      expect now.value == Repeat { ..was.value, origin: now.origin }
    } else {
      expect state.step().cause == step.cause
    }
  }
}

type Part = a | b | c

test "no two files are shown by the same name" (first: [Part; 3], others: List<[Part; 3]>) {
  Fs.files["car.rules"] = copy samples.test_car.bytes
  var paths = List<Path>()
  for parts in Set.of([first] + others) {
    path: Path = "./{parts[0].name}/{parts[1].name}/{parts[2].name}"
    Fs.files[parts.map(part => part.name).join("/")] = []
    paths.push(path)
  }

  loaded = Bench.load("car.rules", paths)
  expect Set.of(loaded.trials.map(trial => loaded.name_of(trial))).size == paths.size
}
