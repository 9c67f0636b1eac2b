// The screen that lists the scenarios, and says which of them pass.
import extra/term_ui as ui
import extra/tui { Style }
import ./app { App }
import ./bench { Trial }
import ./explain
import ./impact { Impact }
import ./look
import ./timing { format_time }

const results_title = "Expectations"
const impacts_title = "Your edits"

// The gaps between the three columns, and the scrollbar.
const table_spacing = 3

data Label { text: Text, style: Style }

fn Label.show(self) { ui.label(@text, style: @style) }

pub fn show(edit state: App) {
  verdicts(edit state)
  look.named_panel("Failures in ", state.trial_name(), "", :fill, () => {
    played = state.trial().replay
    if played.passes() { ui.label("None.", style: look.muted) }
    ui.scroll_list("failures", played.failures.size, index => {
      ui.text(explain.failure(played.failures[index]))
    })
  })
}

pub fn verdicts(edit state: App) {
  ui.panel("Scenarios", () => {
    ui.with_size((width, _) => scenario_list(edit state, width))
    if ui.is_pressed(:enter, help: "replay") {
      state.screen = :replay
      state.go_to_step(0)
      state.go_to_failure()
    }
  })
}

// The names have all the room that the other two columns don't need.
fn scenario_list(edit state: App, width: Size) {
  trials = state.bench.trials
  results = trials.map(verdict)
  impacts = if state.bench.has_edits() {
    trials.map(trial => impact_label(trial.impact))
  } else {
    []
  }

  results_width = column_width(results_title, results)
  impacts_width = column_width(impacts_title, impacts)
  room = max(width - results_width - impacts_width - table_spacing, 0)
  columns = [
    ui.TableColumn { title: "Scenario", width: :at_most(room) },
    ui.TableColumn { title: results_title, width: :fixed(results_width) },
    ui.TableColumn { title: impacts_title },
  ]

  selected = ui.table_list("scenarios", columns, trials.size, state.trial_index, (row, column) => {
    match column {
      0 => ui.label(look.shorten(state.bench.name_of(trials[row]), room))
      1 => results[row].show()
      else => if state.bench.has_edits() { impacts[row].show() }
    }
  })

  state.choose_trial(selected)
}

fn column_width(title: Str, labels: [Label]) -> Size {
  var widest = tui.display_width(title)
  for label in labels { widest = max(widest, tui.display_width(label.text)) }
  widest
}

fn verdict(trial: Trial) -> Label {
  count = trial.replay.check_count
  (unmet, stuck) = (trial.replay.unmet_count(), trial.replay.stuck_count())
  var faults = List<Text>()
  if unmet > 0 { faults.push("{unmet} of {count} failed") }
  if stuck > 0 { faults.push("{stuck} stuck") }
  if not faults.is_empty() {
    Label { text: "✗ {faults.join(", ")}", style: look.bad }
  } else if count == 0 {
    Label { text: "none yet", style: look.muted }
  } else {
    Label { text: "✓ {count} met", style: look.good }
  }
}

fn impact_label(effect: Impact) -> Label {
  match effect {
    :same => Label { text: "change nothing", style: look.muted }
    :differs(at) => Label { text: "change it from {format_time(at)}", style: look.edited }
    :mends => Label { text: "mend it", style: look.good }
    :breaks => Label { text: "break it", style: look.bad }
  }
}
