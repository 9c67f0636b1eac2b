// What's around every screen, and the keys that work on all of them.
import extra/term_ui as ui
import ./app { App }
import ./replay_screen

pub fn show(edit state: App) {
  replay_screen.show(edit state)
  if ui.is_pressed(:char('q'), help: "quit") { ui.quit() }
  ui.key_help()
}
