// The screen that lists the scenarios, and says which of them pass.
import extra/term_ui as ui
import ./app { App }
import ./bench { Trial }
import ./explain
import ./impact { Impact }
import ./look
import ./timing { format_time }

const columns = [
  ui.TableColumn { title: "Scenario", width: :at_most(32) },
  ui.TableColumn { title: "Expectations", width: :fit },
  ui.TableColumn { title: "Your edits" },
]

pub fn show(edit state: App) {
  verdicts(edit state)
  ui.panel("Failures in {state.trial_name()}", () => {
    failures = state.trial().replay.failures
    if failures.is_empty() { ui.label("None.", style: look.muted) }
    ui.scroll_list("failures", failures.size, index => ui.text(explain.failure(failures[index])))
  })
}

pub fn verdicts(edit state: App) {
  ui.panel("Scenarios", () => {
    count = state.bench.trials.size
    selected = ui.table_list("scenarios", columns, count, state.trial_index, (row, column) => {
      trial = state.bench.trials[row]
      match column {
        0 => ui.label(state.bench.name_of(trial))
        1 => verdict(trial)
        else => if state.bench.has_edits() { impact_label(trial.impact) }
      }
    })

    state.choose_trial(selected)
    if ui.is_pressed(:enter, help: "replay") {
      state.screen = :replay
      state.go_to_step(0)
      state.go_to_failure()
    }
  })
}

fn verdict(trial: Trial) {
  count = trial.replay.check_count
  if count == 0 {
    ui.label("none yet", style: look.muted)
  } else if trial.replay.failures.is_empty() {
    ui.label("✓ {count} met", style: look.good)
  } else {
    ui.label("✗ {trial.replay.failures.size} of {count} failed", style: look.bad)
  }
}

fn impact_label(effect: Impact) {
  match effect {
    :same => ui.label("change nothing", style: look.muted)
    :differs(at) => ui.label("change it from {format_time(at)}", style: look.edited)
    :mends => ui.label("mend it", style: look.good)
    :breaks => ui.label("break it", style: look.bad)
  }
}
