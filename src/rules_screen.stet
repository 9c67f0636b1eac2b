// The screen for editing the table, with the scenarios' verdicts below it.
import extra/term_ui as ui
import extra/tui { Style }
import ./app { App }
import ./cell { Cell, Column }
import ./look
import ./scenarios_screen

// With the panel's border, the widths add up to 80.
const row_title_width = 16

table cell_width(column: Column) -> Size {
  :treats(_)           => 10
  :expires or :timeout => 11
}

pub fn show(edit state: App) {
  ui.panel("How each row treats each column", height: :fit, () => {
    ui.control("table", has_focus => {
      grid(state, has_focus)
      ui.text(state.cursor.meaning(state.bench.priorities), style: look.strong)
      editing_keys(edit state)
    })
  })

  scenarios_screen.verdicts(edit state)
  if ui.is_pressed(:char('s'), help: "save") { state.notice = state.save_rules() }
}

fn grid(state: App, has_focus: Bool) {
  ui.row(style: look.muted, () => {
    ui.label("", width: :fixed(row_title_width))
    for column in cell.columns {
      ui.label(" {column.title()}", width: :fixed(cell_width(column)))
    }
  })

  for (seats, kind) in cell.rows {
    ui.row(() => {
      ui.label("{seats.name.pad_end(6)}{kind}", style: look.muted, width: :fixed(row_title_width))
      for column in cell.columns { cell_label(state, Cell { seats, kind, column }, has_focus) }
    })
  }
}

// A star marks a cell that differs from the file.
fn cell_label(state: App, shown: Cell, has_focus: Bool) {
  word = shown.word(state.bench.priorities)
  is_edited = word != shown.word(state.bench.saved_priorities)
  (mark, base) = if is_edited { ("*", look.edited) } else { ("", look.plain) }
  style = Style { ..base, reverse: has_focus and shown == state.cursor }
  ui.label(" {word}{mark}", style: style, width: :fixed(cell_width(shown.column)))
}

fn editing_keys(edit state: App) {
  if ui.is_pressed(:up) { state.cursor = state.cursor.neighbor(-1, 0) }
  if ui.is_pressed(:down) { state.cursor = state.cursor.neighbor(1, 0) }
  if ui.is_pressed(:left) { state.cursor = state.cursor.neighbor(0, -1) }
  if ui.is_pressed(:right) { state.cursor = state.cursor.neighbor(0, 1) }

  current = state.bench.priorities
  if ui.is_pressed(:char(' '), help: "change") { state.try_rules(state.cursor.cycled(current)) }
  if ui.is_pressed(:char('+'), help: "more") { state.try_rules(state.cursor.nudged(current, 1)) }
  if ui.is_pressed(:char('-'), help: "less") { state.try_rules(state.cursor.nudged(current, -1)) }
  if ui.is_pressed(:char('u'), help: "undo all") { state.try_rules(state.bench.saved_priorities) }
}
