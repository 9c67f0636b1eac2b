// Who has the speakers in the front or the rear, and why the others don't.
import extra/term_ui as ui
import extra/tui { Run, Style }
import ./explain
import ./look
import ./replay { Departure }
import ./status { Change, Status }
import ./timing { format_time }
import ./zone { Zone }

table badge(status: Status) -> (Str, Style) {
  :playing(_) => ("►", Style { color: :green, bold: true })
  :lowered(_) => ("▼", Style { color: :cyan, bold: true })
  :paused     => ("‖", Style { color: :yellow, bold: true })
  :waiting    => ("○", Style { color: :magenta, bold: true })
  :ended      => ("·", look.muted)
  :stopped    => ("■", look.plain)
  :expired    => ("×", Style { color: :red })
  :cut        => ("/", Style { color: :red })
}

// Lists the sources that are there, and then those that are over.
pub fn show(title: Str, speakers: Zone, gone: [Departure]) {
  statuses = speakers.statuses()
  ui.panel(title, width: :fill, () => {
    ui.scroll_list(title, statuses.size + gone.size, index => {
      if index < statuses.size {
        source_card(speakers, index, statuses[index])
      } else {
        departure_card(gone[index - statuses.size])
      }
    })
  })
}

fn source_card(speakers: Zone, position: Size, status: Status) {
  sound = speakers.sounds.value_at(position)
  headline(speakers.sounds.key_at(position), sound.kind.name, status, status.words())
  ui.column(padding: (2, 0), () => {
    for reason in explain.reasons(speakers, sound) { ui.text(reason) }
    outlook = explain.outlook(speakers, sound, status)
    if not outlook.is_empty() { ui.text(outlook, style: look.muted) }
    if explain.running_timeout(speakers, sound) is some(line) { ui.text(line, style: look.muted) }
  })
}

fn departure_card(departure: Departure) {
  Change { name, status, cutoff } = departure.change
  headline(name, "", status, "{status.words()} at {format_time(departure.at)}")
  if cutoff is some(why) {
    ui.column(padding: (2, 0), () => ui.text(explain.cutoff(why.value)))
  }
}

fn headline(name: Str, kind: Str, status: Status, verdict: Str) {
  (mark, style) = badge(status)
  ui.row(gap: 1, () => {
    runs = [Run { text: "{mark} {name} ", style }, Run { text: kind, style: look.muted }]
    ui.styled_text(runs, width: :fill)
    ui.label(verdict, style: style)
  })
}
