// What's around every screen, and the keys that work on all of them.
import extra/term_ui as ui
import ./app { App, Screen }
import ./look
import ./replay_screen
import ./rules_screen
import ./scenarios_screen

pub fn show(edit state: App) {
  title_bar(edit state)
  ui.component(state.screen.name, () => match state.screen {
    :replay => replay_screen.show(edit state)
    :scenarios => scenarios_screen.show(edit state)
    :rules => rules_screen.show(edit state)
  })

  if ui.is_pressed(:char('q'), help: "quit") { ui.quit() }
  ui.key_help()
}

fn title_bar(edit state: App) {
  ui.row(gap: 1, () => {
    for screen in Screen.all {
      style = if screen == state.screen { look.chosen } else { look.plain }
      ui.label(" {screen.key} {screen.title} ", style: style)
      if ui.is_pressed(:char(screen.key)) { state.screen = screen }
    }

    ui.spacer()
    if state.bench.has_edits() { ui.label("rules not saved ", style: look.edited) }
    failing = state.bench.trials.count(trial => not trial.replay.failures.is_empty())
    style = if failing == 0 { look.good } else { look.bad }
    ui.label("{failing} of {state.bench.trials.size} failing ", style: style)
  })
}
