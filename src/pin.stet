// Writes what's heard at one step into its scenario as expectations, for later rules to meet.
import ./replay { Outcome, Replay }
import ./rules { Seats }
import ./scenario { Expectation }
import ./syntax
import ./timing { format_time }

// Returns the scenario's text with the new lines in it. `played` has to be a replay of that text.
pub fn add_expectations(text: Str, played: Replay, index: Size) -> Text {
  step = played.steps[index]
  line_end = if text.contains("\r\n") { "\r" } else { "" }
  expected = Set.of(step.checks.map(check => (check.seats, check.expectation)))
  var added = List<Text>()
  for Outcome { seats, name, status } in statuses_at(played, index) {
    if expected.has((seats, Expectation { name, wanted: :exactly(status) })) { continue }
    added.push(
      "{format_time(step.at)}  {seats.name.pad_end(5)}  expect {name} {status.words()}{line_end}"
    )
  }

  if added.is_empty() { return text }
  lines = syntax.split_lines(if text.ends_with("\n") { "{text}" } else { "{text}{line_end}\n" })
  (lines[..step.line] + added + lines[step.line..]).join("\n")
}

// Every source that's there after this step, and those that it has brought to an end.
fn statuses_at(played: Replay, index: Size) -> List<Outcome> {
  car = played.car_after(index)
  present = Seats.all.flat_map(seats => {
    speakers = car.zone(seats)
    statuses = speakers.statuses()
    List.filled_by(statuses.size, at => Outcome {
      seats,
      name: speakers.sounds.key_at(at),
      status: statuses[at],
    })
  })

  present + played.steps[index].outcomes.filter(outcome => outcome.status.is_over())
}
