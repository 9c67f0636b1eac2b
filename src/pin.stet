// Writes what's heard at one step into its scenario as expectations, for later rules to meet.
import ./replay { Outcome, Replay }
import ./rules { Seats }
import ./scenario { Expectation }
import ./status { Change }
import ./syntax
import ./timing { format_time }

// Returns the scenario's text with the new lines in it. `played` has to be a replay of that text.
pub fn add_expectations(text: Str, played: Replay, index: Size) -> Text {
  step = played.steps[index]
  line_end = if text.contains("\r\n") { "\r" } else { "" }

  // A step's checks run up to the next step, and one at a later time says nothing about this one.
  checked_then = step.checks.filter(check => check.at == step.at)
  expected = Set.of(checked_then.map(check => (check.seats, check.expectation)))
  var added = List<Text>()
  for Outcome { seats, change: Change { name, status, .. } } in statuses_at(played, index) {
    if expected.has((seats, Expectation { name, wanted: :exactly(status) })) { continue }
    added.push(
      "{format_time(step.at)}  {seats.name.pad_end(5)}  expect {name} {status.words()}{line_end}"
    )
  }

  if added.is_empty() { return text }
  lines = syntax.split_lines(if text.ends_with("\n") { "{text}" } else { "{text}{line_end}\n" })
  (lines[..step.line] + added + lines[step.line..]).join("\n")
}

// Every source so far. Those that are over count too, since other rules might play them here.
fn statuses_at(played: Replay, index: Size) -> List<Outcome> {
  (car, gone) = (played.car_after(index), played.gone_after(index))
  Seats.all.flat_map(seats => {
    speakers = car.zone(seats)
    statuses = speakers.statuses()
    present = List.filled_by(statuses.size, at => {
      Outcome { seats, change: Change { name: speakers.sounds.key_at(at), status: statuses[at] } }
    })

    present + gone.for_seats(seats).map(each => Outcome { seats, change: each.change })
  })
}
