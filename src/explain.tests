import ./samples { replay_of }

// The reasons and the outlook of a source, after the step at this index.
fn card(text: Str, index: Size, seats: Seats, name: Str) -> (List<Text>, Text) {
  car = replay_of(text).car_after(index)
  speakers = car.zone(seats)
  position = speakers.sounds.position(name) else panic("{name} isn't there")
  sound = speakers.sounds[name]
  (reasons(speakers, sound), outlook(speakers, sound, speakers.statuses()[position]))
}

test "a paused source names each holder, and the cell that it acts by" {
  expect card(samples.lost_radio, 6, :front, "radio").0
    == ["turn-left: direction pauses music", "mum: call pauses music"]
}

test "a waiting source says when it expires" {
  expect card(samples.missed_turn, 3, :front, "turn-right")
    == (["office: call pauses direction"], "3s left, expires at 0:35")
}

test "a direction that has no length says so" {
  expect card(samples.lost_radio, 9, :front, "turn-left").1 == "lasts until it's ended"
}

test "a lowered source says what it returns to" {
  expect card(samples.volume_while_lowered, 3, :rear, "story")
    == (["motorway: direction lowers music to 40%"], "returns to 73")
}

test "a source that the user has turned right down says so" {
  expect card("0 rear start radio music\n1 rear volume music 0", 2, :rear, "radio").0
    == ["the user: music volume is 0"]
}

test "a step says what set it off and what it changed" {
  steps = replay_of(samples.missed_turn).steps
  expect steps[3..].map(cause) == ["turn-right starts", "turn-right expires", "office ends"]
  expect outcomes(steps[5], :front) == "radio playing 50, office ended"
  expect outcomes(steps[5], :rear) == ""
  expect cause(replay_of(samples.volume_while_lowered).steps[4]) == "motorway finishes"
}

test "a failed check says what was wanted and what was found" {
  expect replay_of(samples.lost_radio).failures.map(failure) == [
    "line 14: expected radio playing 40 in the front, but it's paused",
    "turn-left is stuck in the front since 0:30, and holds radio",
  ]
}
