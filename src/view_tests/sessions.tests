// Whole sessions, which use every screen.
import ../samples
import ./desk { Desk, down, end, expire, left, right, two_examples, up }

with Fs, Disk, FileInfo, FileControl = desk.disk_with_rules()

test "README's walk mends both lost radios, by a timeout or by a cut" {
  var desk = Desk([
    ("busy-junction.events", samples.busy_junction),
    ("lost-radio.events", samples.lost_radio),
    ("missed-turn.events", samples.missed_turn),
    ("short-call.events", samples.short_call),
    ("stopped-in-call.events", samples.stopped_in_call),
    ("volume-while-lowered.events", samples.volume_while_lowered),
  ])

  for (keys, text) in [
    ("", "2 of 6 failing"),
    ("2{down}\r", "lasts until it's ended"),
    ("2{down}{down}", "turn-left is stuck in the front since 0:30, and holds radio"),
    (expire, "1 of 6 failing"),
    ("-----", "break it"),
    ("u{right} ", "0 of 6 failing"),
    ("1{end}", "timed out after 10s"),
    ("3u{up}{left.repeat(4)}  ", "0 of 6 failing"),
    ("1{end}", "mum: call cuts direction"),
  ] {
    expect desk.press(keys).contains(text)
  }
}

test "any keys on a screen of any size leave files that load" (
  columns: u8,
  rows: u8,
  choices: List<u8>,
) {
  set_time_limit(120s)
  var desk = Desk(two_examples(), width: Int(columns), height: Int(rows))
  _ = desk.press("")
  for choice in choices {
    events = desk.session.active_events()
    desk.session.send_event(events[choice % events.size])
    _ = desk.press("")
  }

  expect desk.state.bench.reloaded().saved_priorities == desk.state.bench.saved_priorities
}
