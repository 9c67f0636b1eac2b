// A zone whose table has these cells, and mixes everything else.
fn zone_with(cells: [(Kind, Treatment, Kind)]) -> Zone {
  var table = Table {}
  for (holder, treatment, other) in cells { table.treatment(holder, other) = treatment }
  Zone.new(table)
}

fn Zone.start(edit self, name: Str, kind: Kind, length: Span? = none, within: Span? = none) {
  _ = @apply(:start(name, Request { kind, length, within }))
}

fn Zone.end(edit self, name: Str) { _ = @apply(:end(name)) }

fn Zone.status(self, name: Str) -> Status? { @statuses()[try @sounds.position(name)] }

test "the radio resumes only when both the call and the direction are over" {
  var zone = zone_with([(:call, :pause, :music), (:direction, :pause, :music)])
  zone.start("radio", :music)
  zone.start("left", :direction)
  zone.start("mum", :call)
  expect zone.reasons(zone.sounds["radio"]).map(reason => reason.name) == ["left", "mum"]

  (first, second) = each(("mum", "left"), ("left", "mum"))
  zone.end(first)
  expect zone.status("radio") == :paused
  zone.end(second)
  expect zone.status("radio") == :playing(50)
}

test "a source that's stopped while it's paused or waiting doesn't come back" {
  var zone = zone_with([(:call, :pause, :music)])
  zone.start("radio", :music)
  zone.start("mum", :call)
  zone.start("podcast", :music)
  expect zone.statuses() == [:paused, :playing(50), :waiting]
  for name in ["radio", "podcast"] {
    expect zone.apply(:stop(name)) == [Change { name, status: :stopped }]
  }

  zone.end("mum")
  expect zone.sounds.is_empty()
}

test "the deepest lowering counts, and the volume returns to the latest setting" {
  var zone = zone_with([(:direction, :lower(30), :music), (:chime, :lower(60), :music)])
  zone.start("radio", :music)
  zone.start("left", :direction)
  zone.start("belt", :chime)
  expect zone.status("radio") == :lowered(15)
  _ = zone.apply(:volume(:music, 37))
  expect zone.status("radio") == :lowered(12)
  zone.end("left")
  expect zone.status("radio") == :lowered(23)
  zone.end("belt")
  expect zone.status("radio") == :playing(37)
}

test "a direction expires if the call ends at its deadline, and plays if it ends before" {
  var zone = zone_with([(:call, each(Treatment.pause, Treatment.queue), :direction)])
  length = each(4999ms, 5s)
  zone.start("mum", :call, length: length)
  zone.start("left", :direction, within: 5s)
  expect zone.next_timer() == length
  over = zone.apply(:wait_until(length))
  expect over.has(Change { name: "left", status: :expired }) == (length == 5s)
  expect zone.status("left") == if length == 5s { none } else { :playing(50) }
}

test "a direction may finish after its deadline, but an interruption then expires it" {
  var zone = zone_with([(:call, :pause, :direction), (:direction, :queue, :chime)])
  zone.start("left", :direction, length: 9s, within: 5s)
  zone.start("belt", :chime)
  expect zone.apply(:wait_until(6s)).is_empty()
  expect zone.apply(:start("mum", Request { kind: :call }))
    == [Change { name: "left", status: :expired }]
  expect zone.status("belt") == :playing(50)
}

test "the earlier of a request's limit and the table's counts" {
  var table = Table {}
  table.row(:direction).expires = 8s
  expect deadline(table, Request { kind: :direction }, 1m) == 68s
  expect deadline(table, Request { kind: :direction, within: 3s }, 1m) == 63s
  expect deadline(table, Request { kind: :direction, within: 20s }, 1m) == 68s
  expect deadline(table, Request { kind: :chime }, 1m) is none
}

test "a paused source picks up where it left off" {
  var zone = zone_with([(:call, :pause, :direction)])
  zone.start("left", :direction, length: 4s)
  _ = zone.apply(:wait_until(1s))
  zone.start("mum", :call)
  expect zone.next_timer() is none
  _ = zone.apply(:wait_until(60s))
  zone.end("mum")
  expect zone.next_timer() == 63s
}

test "the queue is served in the order of the requests" {
  var zone = zone_with([(:chime, :queue, :chime)])
  for name in ["a", "b", "c", "d", "b"] { zone.start(name, :chime) }
  for name in ["a", "c", "d", "b"] {
    expect zone.status(name) == :playing(50)
    zone.end(name)
  }
}

test "of two that pause each other, the newcomer plays" {
  var zone = zone_with([(:music, :pause, :music)])
  zone.start("radio", :music)
  zone.start("podcast", :music)
  expect zone.statuses() == [:paused, :playing(50)]
}

test "a table that goes round in a circle still lets something play" {
  var zone = zone_with([(:call, :pause, :music), (:music, :pause, :chime), (:chime, :pause, :call)])
  zone.start("mum", :call)
  zone.start("belt", :chime)
  zone.start("radio", :music)
  expect zone.statuses() == [:paused, :playing(50), :waiting]
}

fn cut_by(name: Str, newcomer: Str, holder: Kind, kind: Kind) -> Change {
  Change { name, status: :cut, cutoff: Frozen.of(Cutoff.by(newcomer, holder, kind)) }
}

test "a source that's already paused is cut too" {
  var zone = zone_with([(:direction, :pause, :music), (:call, :cut, :music)])
  zone.start("radio", :music)
  zone.start("left", :direction)
  expect zone.apply(:start("mum", Request { kind: :call }))
    == [cut_by("radio", "mum", :call, :music)]
}

test "a source doesn't cut a newcomer that pauses it, even when it resumes" {
  var zone = zone_with([(:music, :cut, :call), (:call, :pause, :music)])
  zone.start("radio", :music)
  zone.start("mum", :call)
  zone.start("office", :call)
  zone.end("mum")
  expect zone.statuses() == [:paused, :playing(50)]
}

test "a source that's cut names its cutter, even if that's cut in the same step" {
  var zone = zone_with([(:music, :queue, :call), (:chime, :cut, :music), (:call, :cut, :chime)])
  zone.start("radio", :music)
  zone.start("mum", :call)
  expect zone.apply(:start("belt", Request { kind: :chime }))
    == [cut_by("radio", "belt", :chime, :music), cut_by("belt", "mum", :call, :chime)]
  expect zone.statuses() == [:playing(50)]
}
