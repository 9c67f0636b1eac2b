// The state of the interface, and what the engineer can do to it.
import ./bench { Bench, Trial }
import ./replay { Step }

pub type App {
  pub readonly bench: Bench,
  pub readonly trial_index: Size = 0,
  pub readonly step_index: Size = 0,
}

pub fn App.new(take loaded: Bench) -> App {
  require loaded.trials.size > 0

  App { bench: loaded }
}

pub fn App.trial(self) -> read Trial { @bench.trials[@trial_index] }

pub fn App.steps(self) -> [Step] { @trial().replay.steps }

pub fn App.step(self) -> read Step { @steps()[@step_index] }

// Does nothing if there's no such step.
pub fn App.go_to_step(edit self, index: Int) {
  if 0 <= index < @steps().size { @step_index = index }
}
