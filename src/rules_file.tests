import ./samples { test_car, timed_car, timed_rules }

// Returns what's said to be wrong with the table after this edit.
fn complaint(from: Str, to: Str, text: Str = test_car) -> Text {
  _ = parse(text.replace(from, to)) catch e { return e.message }
  "nothing"
}

test "each cell says how its row treats its column" {
  parsed = parse(test_car)
  expect parsed.for_seats(:front).treatment(:call, :music) == :pause
  expect parsed.for_seats(:front).treatment(:music, :call) == :mix
  expect parsed.for_seats(:rear).row(:direction)
    == Row { treats: [:mix, :queue, :queue, :lower(40)], expires: 10s }
  expect parsed.for_seats(:front).row(:direction).expires is none
}

test "a file from Windows reads the same" {
  expect parse("\u{feff}" + test_car.replace("\n", "\r\n")) == parse(test_car)
}

test "a mistake is reported with its line" {
  expect complaint("60%", "100%")
    == `line 7: expected mix, pause, queue, cut or a share from 1% to 99%, but found "100%"`
  expect complaint("10s", "0s") == `line 11: expected a length such as 4s or 300ms, but found "0s"`
  expect complaint("10s", "") == "line 11: a row has 7 columns, but this has 6"
  expect complaint("rear ", "back ") == `line 10: expected front or rear, but found "back"`
  expect complaint("front  chime", "front  beep")
    == `line 7: expected call, direction, chime or music, but found "beep"`
}

test "every row has to be there once, under the usual heading" {
  expect complaint("rear   chime", "# rear   chime") == "there's no row for rear chime"
  expect complaint("rear   chime", "rear   call") == "line 12: there's already a row for rear call"
  expect complaint("chime  music", "music  chime").starts_with("line 4: expected the heading")
  expect parse("") fails Mistake { message: "there's no row for front call" }
}

test "saving changes only the cells that were edited" {
  text = test_car.replace("40%    10s", "40%\t10000ms# tuned").replace("\n", each("\n", "\r\n"))
  var edited = parse(text)
  expect rewrite(text, edited) == text

  edited.for_seats(:rear).treatment(:direction, :call) = :pause
  expect rewrite(text, edited) == text.replace("rear   direction  mix  ", "rear   direction  pause")

  edited = parse(text)
  edited.for_seats(:rear).row(:direction).expires = none
  expect rewrite(text, edited) == text.replace("10000ms#", "never#")
}

test "any rules read back as they were saved" (drawn: Rules, is_cramped: Bool) {
  // A file holds whole milliseconds, and keys only move an expiry by whole seconds.
  var edited = copy drawn
  for edit table in edited.tables {
    for edit row in table.rows {
      if row.expires is some(span) { row.expires = span.round_up(1ms) }
      if row.timeout is some(span) { row.timeout = span.round_up(1ms) }
    }
  }

  text = each(test_car, timed_car)
  cramped = text.lines().map(line => line.words().list().join(" ")).join("\n")
  expect parse(rewrite(if is_cramped { cramped } else { text }, edited)) == edited
}

test "a file needn't have timeouts" {
  expect not parse(test_car).has_timeout()
  expect parse(timed_car) == timed_rules(10s)
}

test "the rows have a timeout just if the heading does, and it's a length or never" {
  expect complaint("never    10s", "never", timed_car)
    == "line 6: a row has 8 columns, but this has 7"
  expect complaint("10s", "10s never") == "line 11: a row has 7 columns, but this has 8"
  word = each("0s", "cut")
  expect complaint("never    10s", "never {word}", timed_car)
    == "line 6: expected a length such as 4s or 300ms, but found \"{word}\""
}

test "saving adds the timeouts' column once one is set, and doesn't take it away" {
  end = each("\n", "\r\n")
  (without, with_column) = (test_car.replace("\n", end), timed_car.replace("\n", end))
  expect rewrite(without, timed_rules(10s)) == with_column
  expect rewrite(with_column, timed_rules(10s)) == with_column
  expect rewrite(with_column, parse(test_car))
    == with_column.replace("never    10s", "never    never")
}

test "the timeouts go before the comments" {
  comment = each("# tuned", "  # or never", "\t#")
  saved = rewrite(
    test_car.replace("expires", "expires{comment}").replace("3s", "3s{comment}"),
    timed_rules(10s),
  )
  expect saved == timed_car
    .replace("timeout", "timeout{comment}")
    .replace("3s       never", "3s       never{comment}")
}

test "the timeouts can be added to a file that begins with a byte-order mark and its heading" {
  start = each("\u{feff}", "\u{feff} ")
  text = start + test_car.lines()[3..].join("\n")
  expect rewrite(text, timed_rules(10s)) == start + timed_car.lines()[3..].join("\n")
}
