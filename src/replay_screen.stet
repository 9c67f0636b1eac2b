// The screen for stepping through one scenario.
import extra/term_ui as ui
import ./app { App }
import ./explain
import ./look
import ./replay { Replay }
import ./timing { format_time }
import ./zone_panel

const step_columns = [
  ui.TableColumn { title: "", width: :fixed(1) },
  ui.TableColumn { title: "Time", width: :fit },
  ui.TableColumn { title: "Event", width: :at_most(26) },
  ui.TableColumn { title: "Front", width: :weighted(3) },
  ui.TableColumn { title: "Rear", width: :weighted(2) },
]

// A stuck source may hold thousands, whose names mustn't crowd out the panels.
const max_failure_rows = 3

pub fn show(edit state: App) {
  step_list(edit state)
  ui.row(height: :weighted(3), () => {
    zone_panel.show("Front", state.scene.car.zone(:front), state.scene.gone.for_seats(:front))
    zone_panel.show("Rear", state.scene.car.zone(:rear), state.scene.gone.for_seats(:rear))
  })

  check_results(state.trial().replay.value, state.step_index)
  if ui.is_pressed(:right, help: "step") or ui.is_pressed(:char(' ')) {
    state.go_to_step(state.step_index + 1)
  }

  if ui.is_pressed(:left, help: "back") { state.go_to_step(state.step_index - 1) }
  if ui.is_pressed(:char('f'), help: "next failure") { state.go_to_failure() }
  if ui.is_pressed(:char('p'), help: "pin") { state.notice = state.pin_step() }
}

fn step_list(edit state: App) {
  count = state.steps().size
  place = ": step {state.step_index} of {count - 1}"
  look.named_panel("", state.trial_name(), place, :weighted(2), () => {
    selected = ui.table_list("steps", step_columns, count, state.step_index, (row, column) => {
      step_cell(state.trial().replay.value, row, column)
    })

    state.go_to_step(selected)
  })
}

fn step_cell(played: Replay, index: Size, column: Size) {
  step = played.steps[index]
  match column {
    0 if not played.failures_at(index).is_empty() => ui.label("✗", style: look.bad)
    0 => ui.label(if step.checks.is_empty() { "" } else { "✓" }, style: look.good)
    1 => ui.label(format_time(step.at))
    2 => ui.label(explain.cause(step))
    3 => ui.label(explain.outcomes(step, :front))
    else => ui.label(explain.outcomes(step, :rear))
  }
}

fn check_results(played: Replay, index: Size) {
  step = played.steps[index]
  failures = played.failures_at(index)
  if failures.first() is some(first) {
    more = if failures.size > 1 { " (and {failures.size - 1} more)" } else { "" }
    ui.column(height: :at_most(max_failure_rows), () => {
      ui.text("✗ {explain.failure(first)}{more}", style: look.bad)
    })
  } else if step.checks.is_empty() {
    ui.label("")  // This keeps the panels still from one step to the next.
  } else {
    ui.label("✓ {step.checks.size.with_noun("expectation", "expectations")} met", style: look.good)
  }
}
