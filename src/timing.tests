test "a time is seconds, with minutes and hours before them if wanted" {
  expect parse_time("75") == 75s
  expect parse_time("1:15.25") == 75250ms
  expect parse_time("2:01:15") == 2h + 75s
  expect parse_time("1799353826.005") == 1799353826s + 5ms
}

test "anything else isn't a time" {
  expect parse_time(each("", "-1", "1:5", "1:60", "1.", ".5", "1.2345", "1:00:00:00", "4s")) is none
  expect parse_time(each("99999999999999999999", "9223372036854775807:00", "999999:00:00")) is none
}

test "a time is written without needless digits" {
  expect [0s, 10s, 75250ms, 1h].map(format_time) == ["0:00", "0:10", "1:15.25", "1:00:00"]
}

test "a length is more than nothing, in whole milliseconds" {
  expect parse_span("1.5s") == 1500ms
  expect parse_span("2m") == 2m
  expect parse_span(each("", "4", "0s", "-1s", "10us", "soon", "99999999h")) is none
}

test "times and lengths read back as they were written" (ms: u32) {
  at = 1ms * Int(ms)
  expect parse_time(format_time(at)) == at
  expect parse_span(format_span(at + 1ms)) == at + 1ms
}
