import system { FakeDisk }

with Fs, Disk, FileInfo, FileControl = FakeDisk.new()

fn loaded() -> Document {
  io.save("car.rules", "old")
  Document.read("car.rules")
}

test "a save leaves alone a file that has been changed, emptied or removed" {
  var file = loaded()
  theirs = each(some("odd"), some("old\n"), some(""), none)
  if theirs is some(text) { io.save("car.rules", text) } else { io.remove("car.rules") }

  // Being told once doesn't make the next try succeed.
  for _ in 0..2 {
    expect file.save("new") fails Mistake { message: "car.rules has changed since it was loaded" }
    expect Fs.files.get("car.rules").map(bytes => bytes.utf8_lossy()) == theirs
  }
}

test "a change is noticed even if it puts back the text that was first loaded" {
  var file = loaded()
  file.save("new")
  io.save("car.rules", "old")
  expect file.save("newer") fails Mistake { .. }
  expect Fs.files["car.rules"] == "old"
}

test "whatever the disk does, the file is whole, and a failed save can be tried again" {
  var file = loaded(), is_saved = true
  simulate(() => file.save("new") catch _ { is_saved = false })
  text = io.read_text("car.rules")
  expect text == "new" or (text == "old" and not is_saved)

  file.save("new")
  expect io.read_text("car.rules") == "new"
}

test "a power cut leaves the old file or the new, and the new once it's said to be saved" {
  var file = loaded(), is_saved = true
  Disk.power_loss_after = each(0..12)
  file.save("new") catch _ { is_saved = false }
  Disk.restart(each(0..10))
  text = io.read_text("car.rules")
  expect text == "new" or (text == "old" and not is_saved)
}
