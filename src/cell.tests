import ./samples { faulty_rules }

// What the cell says after each of so many edits.
fn words_after(cell: Cell, count: Size, change: fn(Rules) -> Rules) -> List<Text> {
  var priorities = faulty_rules(), words = List<Text>()
  for _ in 0..count {
    priorities = change(priorities)
    words.push(cell.word(priorities))
  }

  words
}

test "a cell goes round its kinds of value" {
  treats = Cell {}
  expect words_after(treats, 5, now => treats.cycled(now))
    == ["cut", "mix", "50%", "pause", "queue"]
  limit = Cell { column: each(Column.expires, Column.timeout) }
  expect words_after(limit, 4, now => limit.cycled(now)) == ["10s", "never", "10s", "never"]
}

test "a number moves in steps, and stops at the end of its range" {
  share = Cell { seats: :rear, column: :treats(:music) }
  expect words_after(share, 4, now => share.nudged(now, 1)) == ["35%", "40%", "45%", "50%"]
  expires = Cell { kind: :chime, column: :expires }
  expect words_after(expires, 4, now => expires.nudged(now, -1)) == ["2s", "1s", "1s", "1s"]
  timeout = Cell { kind: :direction, column: :timeout }
  expect timeout.nudged(samples.timed_rules(2s), -1) == samples.timed_rules(1s)
  expect timeout.nudged(samples.timed_rules(1s), -1) == samples.timed_rules(1s)
  expect timeout.nudged(faulty_rules(), 1) == faulty_rules()
  expect Cell {}.nudged(faulty_rules(), 1) == faulty_rules()
}

test "the cursor crosses from the front to the rear, and stops at the edges" {
  expect Cell { kind: :music }.neighbor(1, 0) == Cell { seats: :rear }
  expect Cell {}.neighbor(-1, 0) == Cell {} and Cell {}.neighbor(0, -1) == Cell {}
  last = Cell { seats: :rear, kind: :music, column: :timeout }
  expect last.neighbor(1, 0) == last and last.neighbor(0, 1) == last
}
