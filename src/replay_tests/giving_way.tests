// Which source begins, when one ending frees several.
import ../samples { faulty_rules, reasons_at, replay_of, unmet }

test "a direction that nobody has heard stays waiting between two calls, and lets a chime play" {
  replay = replay_of("""
    0:00 front start radio music
    0:05 front start mum call
    0:06 front start turn-left direction for 3s
    0:07 front start office call
    0:10 front end mum
    0:10 front expect office playing 50
    0:10 front expect turn-left waiting
    0:10 front expect radio paused
    0:12 front start low-fuel chime for 1s
    0:12 front expect low-fuel lowered 25
    0:13 front expect low-fuel ended
    0:30 front end office
    0:30 front expect turn-left playing 50
    0:33 front expect radio playing 50
    """)

  expect replay.failures == []
  expect reasons_at(replay, 5, each("turn-left", "radio")) == ["office"]
}

test "a radio that hasn't begun gives way to a later direction" {
  replay = replay_of("""
    0:00 front start mum call
    0:02 front start radio music
    0:04 front start turn-left direction for 3s
    0:10 front end mum
    0:10 front expect turn-left playing 50
    0:10 front expect radio waiting
    0:13 front expect radio playing 50
    """)

  expect replay.failures == []
  expect reasons_at(replay, 4, "radio") == ["turn-left"]
}

test "of two that pause each other, neither gives way" {
  replay = replay_of("""
    0:00 front start mum call
    0:02 front start radio music
    0:04 front start podcast music
    0:10 front end mum
    0:10 front expect podcast playing 50
    0:10 front expect radio paused
    """)

  expect replay.failures == []
}

test "a direction doesn't give way to a call that it queues" {
  var edited = faulty_rules()
  edited.for_seats(:front).treatment(:direction, :call) = :queue
  text = """
    0:05 front start mum call
    0:06 front start turn-left direction for 3s
    0:07 front start office call
    0:10 front end mum
    0:10 front expect turn-left playing 50
    0:10 front expect office waiting
    0:13 front expect office playing 50
    """

  replay = replay_of(text, edited)
  expect replay.failures == []
  expect reasons_at(replay, 4, "office") == ["turn-left"]
}

test "if a ring of kinds all give way, the earliest begins, and the rest is decided afresh" {
  var edited = faulty_rules()
  edit front = edited.for_seats(:front)
  front.treatment(:call, :chime) = :queue
  front.treatment(:direction, :chime) = :mix
  front.treatment(:chime, :direction) = :pause
  front.treatment(:music, :chime) = :pause
  front.row(:chime).expires = none
  text = """
    0:00 front start mum call
    0:01 front start radio music
    0:02 front start turn-left direction
    0:03 front start low-fuel chime
    0:10 front end mum
    0:10 front expect turn-left playing 50
    0:10 front expect radio paused
    0:10 front expect low-fuel waiting
    """

  replay = replay_of(text, edited)
  expect unmet(replay) == []
  expect reasons_at(replay, 5, "radio") == ["turn-left"]
  expect reasons_at(replay, 5, "low-fuel") == ["radio"]
}

test "nothing gives way to a source that a later line starts at the same time" {
  replay = replay_of("""
    0:05 front start mum call
    0:06 front start turn-left direction for 3s
    0:10 front end mum
    0:10 front expect turn-left playing 50
    0:10 front start office call
    0:10 front expect turn-left paused
    """)

  expect replay.failures == []
}
