// What's around every screen, and the keys that work on all of them.
import io
import extra/term_ui as ui
import ./app { App, Screen }
import ./look
import ./replay_screen
import ./rules_screen
import ./scenarios_screen

pub fn show(edit state: App) {
  // No key reads from a pipe or a device, which would be empty by now, or would freeze the screen.
  claim before io.read_text(path, _) {
    io.stat(path) returned none | some(io.Stat { kind: :file | :folder, .. })
  }

  // A notice stays until the next key.
  ui.intercept_keys(_ => {
    state.notice = none
    false
  })

  title_bar(edit state)
  ui.component(state.screen.name, () => match state.screen {
    :replay => replay_screen.show(edit state)
    :scenarios => scenarios_screen.show(edit state)
    :rules => rules_screen.show(edit state)
  })

  if ui.is_pressed(:char('r'), help: "reload") { state.notice = state.reload() }
  if ui.is_pressed(:char('q'), help: "quit") {
    if state.bench.has_edits() { state.is_confirming_quit = true } else { ui.quit() }
  }

  match state.notice {
    some(:done(message)) => ui.text(message, style: look.good)
    some(:failed(message)) => ui.text(message, style: look.bad)
    none => ui.key_help()
  }

  if state.is_confirming_quit { quit_dialog(edit state) }
}

fn quit_dialog(edit state: App) {
  ui.dialog("quit", "Save the rules first?", () => {
    if ui.is_pressed(:char('y'), help: "save") {
      state.is_confirming_quit = false
      state.notice = state.save_rules()
      if not state.bench.has_edits() { ui.quit() }
    }

    if ui.is_pressed(:char('n'), help: "discard") { ui.quit() }
    if ui.is_pressed(:escape, help: "go back") { state.is_confirming_quit = false }
    ui.key_help()
  })
}

fn title_bar(edit state: App) {
  ui.row(gap: 1, () => {
    for screen in Screen.all {
      style = if screen == state.screen { look.chosen } else { look.plain }
      ui.label(" {screen.key} {screen.title} ", style: style)
      if ui.is_pressed(:char(screen.key)) { state.screen = screen }
    }

    ui.spacer()
    if state.bench.has_edits() { ui.label("rules not saved ", style: look.edited) }
    failing = state.bench.trials.count(trial => not trial.replay.passes())
    style = if failing == 0 { look.good } else { look.bad }
    ui.label("{failing} of {state.bench.trials.size} failing ", style: style)
  })
}
