// Puts steps, checks and each source's reasons into words.
import ./event { Command }
import ./priority { Sound }
import ./replay { Check, Failure, Step }
import ./rules { Kind, Seats, Treatment }
import ./status { Change, Cutoff, Status }
import ./stuck { Stuck }
import ./timing { Span, format_span, format_time }
import ./zone { Zone }

// A cell of the table, as in "call pauses music".
pub fn rule(holder: Kind, treatment: Treatment, other: Kind) -> Text {
  match treatment {
    :mix => "{holder} mixes with {other}"
    :lower(share) => "{holder} lowers {other} to {share}%"
    :pause => "{holder} pauses {other}"
    :queue => "{holder} queues {other}"
    :cut => "{holder} cuts {other}"
  }
}

pub fn expiry(kind: Kind, expires: Span?) -> Text {
  span = expires else return "{kind} only expires if its request says so"
  "{kind} can't begin or resume once it's {format_span(span)} old"
}

pub fn timeout(kind: Kind, limit: Span?) -> Text {
  span = limit else return "{kind} never times out"
  "{kind} is cut if it's still there {format_span(span)} after it began"
}

// A line for each thing that's silencing or lowering this source.
pub fn reasons(speakers: Zone, sound: Sound) -> List<Text> {
  var lines = speakers.reasons(sound).map(reason => {
    "{reason.name}: {rule(reason.kind, reason.treatment, sound.kind)}"
  })

  if speakers.setting(sound.kind) == 0 { lines.push("the user: {sound.kind} volume is 0") }
  lines
}

pub fn cutoff(why: Cutoff) -> Text {
  match why {
    :by(name, holder, kind) => "{name}: {rule(holder, :cut, kind)}"
    :timed_out(span) => "timed out after {format_span(span)}"
  }
}

// What's ahead for this source, as in "3s left, expires at 0:40". It may be empty.
pub fn outlook(speakers: Zone, sound: Sound, status: Status) -> Text {
  var facts = List<Text>()
  if status is :lowered(_) { facts.push("returns to {speakers.setting(sound.kind)}") }
  if sound.remaining is some(left) { facts.push("{format_span(left)} left") }

  // Calls and music usually have no length, but a short sound that has none is a likely culprit.
  is_endless = sound.remaining is none and speakers.table.row(sound.kind).timeout is none
  if is_endless and sound.kind is :direction | :chime { facts.push("lasts until it's ended") }

  if status is :paused | :waiting and sound.deadline is some(due) {
    facts.push("expires at {format_time(due)}")
  }

  facts.join(", ")
}

// This is kept out of the outlook, whose line would often wrap in the middle of it.
pub fn running_timeout(speakers: Zone, sound: Sound) -> Text? {
  "times out at {format_time(try zone.timeout_at(speakers.table, sound))}"
}

// What set this step off.
pub fn cause(step: Step) -> Text {
  match step.cause {
    :beginning => "silence"
    :event(_, event, _) => event_words(event)
    :repeat(repeat) => "{repeat.name} repeats"
    :timer => {
      var phrases = Set<Text>()
      for outcome in step.outcomes {
        Change { name, status, cutoff } = outcome.change
        if status is :ended { phrases.add("{name} finishes") }
        if status is :expired { phrases.add("{name} expires") }
        if cutoff is some(why) and why.value is :timed_out(_) { phrases.add("{name} times out") }
      }

      phrases.keys().join(", ")
    }
  }
}

fn event_words(event: Command) -> Text {
  match event {
    :start(name, _) => "{name} starts"
    :end(name) => "{name} ends"
    :stop(name) => "user stops {name}"
    :volume(kind, level) => "{kind} volume {level}"
    :wait_until(_) => panic("a Command is never a wait")
  }
}

// What this step changed in these seats. Endings come last, since the cause often gives them.
pub fn outcomes(step: Step, seats: Seats) -> Text {
  var here = step.outcomes.filter(outcome => outcome.seats == seats)
  here.sort_by(outcome => outcome.change.status.is_over())
  here.map(outcome => "{outcome.change.name} {outcome.change.status.words()}").join(", ")
}

pub fn failure(found: Failure) -> Text {
  match found.fault {
    :unmet(check) => unmet(check)
    :stuck(source) => stuck(source)
  }
}

fn unmet(check: Check) -> Text {
  wanted = "{check.expectation.name} {check.expectation.wanted.words()}"
  "line {check.line}: expected {wanted} in the {check.seats}, but it's {check.found.words()}"
}

fn stuck(source: Stuck) -> Text {
  held = source.held()
  holding = if held.is_empty() { "" } else { ", and holds {held.join(", ")}" }
  "{source.name} is stuck in the {source.seats} since {format_time(source.since)}{holding}"
}
