// The screen for stepping through one scenario.
import extra/term_ui as ui
import ./app { App }
import ./explain
import ./look
import ./replay { Step }
import ./timing { format_time }

const step_columns = [
  ui.TableColumn { title: "", width: :fixed(1) },
  ui.TableColumn { title: "Time", width: :fit },
  ui.TableColumn { title: "Event", width: :at_most(26) },
  ui.TableColumn { title: "Front", width: :weighted(3) },
  ui.TableColumn { title: "Rear", width: :weighted(2) },
]

pub fn show(edit state: App) {
  step_list(edit state)
  if ui.is_pressed(:right, help: "step") or ui.is_pressed(:char(' ')) {
    state.go_to_step(state.step_index + 1)
  }

  if ui.is_pressed(:left, help: "back") { state.go_to_step(state.step_index - 1) }
}

fn step_list(edit state: App) {
  count = state.steps().size
  ui.panel("{state.trial().file.name()}: step {state.step_index} of {count - 1}", () => {
    selected = ui.table_list("steps", step_columns, count, state.step_index, (row, column) => {
      step_cell(state.steps()[row], column)
    })

    state.go_to_step(selected)
  })
}

fn step_cell(step: Step, column: Size) {
  match column {
    0 if step.has_failure() => ui.label("✗", style: look.bad)
    0 => ui.label(if step.checks.is_empty() { "" } else { "✓" }, style: look.good)
    1 => ui.label(format_time(step.at))
    2 => ui.label(explain.cause(step))
    3 => ui.label(explain.outcomes(step, :front))
    else => ui.label(explain.outcomes(step, :rear))
  }
}
