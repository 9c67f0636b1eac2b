// What a `cut` cell does.
import ../samples { cutting_rules, faulty_rules, reasons_at, replay_of }

test "a call cuts the direction that has begun, and the one behind it just waits" {
  text = """
    0:00 front start radio music
    0:10 front start roundabout direction for 6s
    0:11 front start second-exit direction for 3s
    0:12 front start low-fuel chime for 1s
    0:13 front start mum call
    0:13 front expect roundabout cut
    0:13 front expect second-exit waiting
    0:13 front expect low-fuel lowered 25
    0:20 front end mum
    0:20 front expect roundabout cut
    0:20 front expect second-exit playing 50
    0:23 front expect radio playing 50
    """

  replay = replay_of(text, cutting_rules())
  expect replay.failures == []
  expect reasons_at(replay, 5, "second-exit") == ["mum"]
  expect reasons_at(replay, 5, "radio") == ["low-fuel", "mum"]
}

test "a direction gives way to a call that would cut it" {
  text = """
    0:05 front start mum call
    0:06 front start turn-left direction for 3s
    0:07 front start office call
    0:10 front end mum
    0:10 front expect office playing 50
    0:10 front expect turn-left waiting
    """

  expect replay_of(text, cutting_rules()).failures == []
}

test "a direction that a call would cut at or after its deadline has expired" {
  (at, status) = each(("0:04.999", "cut"), ("0:05", "expired"), ("0:06", "expired"))
  text = """
    0:00 front start a direction within 5s
    {at} front start mum call
    {at} front expect a {status}
    """

  expect replay_of(text, cutting_rules()).failures == []
}

test "of two that cut each other the newcomer plays, and only a new start brings the other back" {
  var edited = faulty_rules()
  edited.for_seats(:front).treatment(:music, :music) = :cut
  text = """
    0:00 front start radio music
    0:10 front start podcast music
    0:10 front expect podcast playing 50
    0:10 front expect radio cut
    0:20 front end podcast
    0:20 front expect radio cut
    0:30 front start radio music
    0:30 front expect radio playing 50
    """

  expect replay_of(text, edited).failures == []
}

test "if two kinds that cut each other are freed at once, the earlier is cut in that step" {
  var edited = faulty_rules()
  edit front = edited.for_seats(:front)
  front.treatment(:direction, :music) = :cut
  front.treatment(:music, :direction) = :cut
  text = """
    0:00 front start mum call
    0:01 front start turn-left direction for 3s
    0:02 front start radio music
    0:10 front end mum
    0:10 front expect turn-left cut
    0:10 front expect radio playing 50
    0:20 front end radio
    0:20 front expect turn-left cut
    """

  expect replay_of(text, edited).failures == []
}
