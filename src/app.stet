// The state of the interface, and what the engineer can do to it.
import ./bench { Bench, Trial }
import ./cell { Cell }
import ./pin
import ./replay { Car, Gone, Replay, Step }
import ./rules { Rules }

pub table Screen | key: Char | title: Str {
  replay         | '1'       | "Replay"
  scenarios      | '2'       | "Scenarios"
  rules          | '3'       | "Rules"
}

// How the last command went.
pub type Notice = done(Text) | failed(Text)

// The car at one step. It's worked out once for each move, since the view runs many times.
pub data Scene { car: Car, gone: Gone }

fn scene_at(played: Replay, index: Size) -> Frozen<Scene> {
  Frozen.of(Scene { car: played.car_after(index), gone: played.gone_after(index) })
}

pub type App {
  pub screen: Screen = :replay,
  pub cursor: Cell = Cell {},
  pub notice: Notice? = none,
  pub is_confirming_quit: Bool = false,
  pub readonly bench: Bench,
  pub readonly trial_index: Size = 0,
  pub readonly step_index: Size = 0,
  pub readonly scene: Frozen<Scene>,
}

pub fn App.new(take loaded: Bench) -> App {
  require loaded.trials.size > 0

  App { scene: scene_at(loaded.trials[0].replay.value, 0), bench: loaded }
}

pub fn App.trial(self) -> read Trial { @bench.trials[@trial_index] }

pub fn App.trial_name(self) -> Text { @bench.name_of(@trial()) }

pub fn App.steps(self) -> [Step] { @trial().replay.steps }

pub fn App.step(self) -> read Step { @steps()[@step_index] }

pub fn App.choose_trial(edit self, index: Size) {
  require index < @bench.trials.size

  if index == @trial_index { return }
  @trial_index = index
  @show_step(0)
}

// Does nothing if there's no such step.
pub fn App.go_to_step(edit self, index: Int) {
  if 0 <= index < @steps().size and index != @step_index { @show_step(index) }
}

fn App.show_step(edit self, index: Size) {
  @step_index = index
  @scene = scene_at(@trial().replay.value, index)
}

// Goes to the next step that fails, or else back to the first.
pub fn App.go_to_failure(edit self) {
  index = @trial().replay.next_failure(@step_index)?.step else return
  @go_to_step(index)
}

// Other rules give other timers, so this stays at the same point in the scenario, and not at the
// same step number.
pub fn App.try_rules(edit self, priorities: Rules) {
  place = @step().place()
  @bench.try_rules(priorities)
  @show_step(@trial().replay.index_at(place))
}

pub fn App.save_rules(edit self) -> Notice {
  @bench.save_rules() catch e { return :failed("Not saved: {e.message}") }
  :done("The rules are saved.")
}

// Saves what's heard at this step in the scenario's file.
pub fn App.pin_step(edit self) -> Notice {
  if @trial().replay.failures_at(@step_index).first() is some(failure) {
    return match failure.fault {
      :unmet(_) => :failed("Not pinned: it would contradict an expectation here.")
      :stuck(source) => :failed("Not pinned: {source.name} is stuck here.")
    }
  }

  // An expectation with this time would be judged after that repeat.
  if @trial().replay.repeat_after(@step_index) is some(repeat) {
    return :failed("Not pinned: {repeat.name} repeats next, at this same time.")
  }

  text = pin.add_expectations(@trial().file.text, @trial().replay.value, @step_index)
  if text == @trial().file.text { return :done("There's nothing more to pin at this step.") }
  @bench.save_scenario(@trial_index, text) catch e { return :failed("Not pinned: {e.message}") }
  if @bench.has_edits() {
    return :done("Pinned under unsaved rules, in {@trial_name()}.")
  }

  :done("This step is now expected by {@trial_name()}.")
}

pub fn App.reload(edit self) -> Notice {
  earlier = @trial().replay
  (saved, edited) = (@bench.saved_priorities, @bench.priorities)
  @bench = @bench.reloaded() catch e { return :failed("Not reloaded: {e.message}") }
  @show_step(@trial().replay.find_again(earlier.value, @step_index))

  lost = cell.all.filter(each => {
    each.word(edited) != each.word(saved) and each.word(edited) != each.word(@bench.priorities)
  })

  if lost.is_empty() { return :done("The files are reloaded.") }
  titles = lost.map(each => each.title()).join(", ")
  :failed("Reloaded; someone else's change replaced your edit: {titles}")
}
