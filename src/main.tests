// These tests run the real main on a simulated machine.
import extra/tui
import server/scenarios { CommandResult, HostProcess, becomes_true, run_command, start_command }
import ./samples
import ./view_tests/desk { down, right }

fn with_files(scene: fn()) {
  files = [("car.rules", samples.test_car.bytes), ("lost.events", samples.lost_radio.bytes)]
  scenarios.run(main, autostart: false, files: files, scene)
}

fn screen(process: HostProcess) -> Text {
  var pane = tui.Pane.new(80, 24, 0)
  _ = pane.push(process.terminal_output().bytes)
  pane.frame(0).text()
}

// Types the keys, and waits for the screen to show the text.
fn press(process: HostProcess, keys: Str, expected: Str) {
  process.type_text(keys)
  expect becomes_true(5s, () => screen(process).contains(expected))
}

fn start() -> HostProcess {
  process = start_command("car.rules lost.events", has_terminal: true)
  press(process, "", "step 0 of 9")
  process
}

test "q is a success, and Ctrl-C isn't" with scenarios {
  (key, exit_code) = each(("q", 0), ("\x03", 130))
  with_files(() => {
    process = start()
    press(process, " ", "step 1 of 9")
    process.type_text(key)
    expect process.wait_for_exit(5s) == exit_code
  })
}

test "keys come from the terminal, and never from what's piped in" with scenarios {
  piped = each("", "q", "  p\x03")
  with_files(() => {
    process = start_command("car.rules lost.events", piped_input: piped.bytes, has_terminal: true)
    press(process, "", "step 0 of 9")
    press(process, " ", "step 1 of 9")
    process.type_text("q")
    expect process.wait_for_exit(5s) == 0
  })
}

test "it says why it can't start" with scenarios {
  with_files(() => {
    expect run_command("car.rules gone.events")
      == CommandResult { exit_code: 1, stderr: "speakers: gone.events: no such file or folder\n" }
    expect run_command("car.rules car.rules") == CommandResult {
      exit_code: 1,
      stderr: "speakers: car.rules: line 4: expected a time such as 1:05.5, but found \"seats\"\n",
    }

    expect run_command("car.rules").exit_code == 2

    piped = run_command("car.rules lost.events")
    expect piped.exit_code == 1 and piped.stderr.contains("can't use the terminal")
  })
}

test "of two engineers who save at once, one is saved and the other is told" with scenarios {
  with_files(() => {
    (first, second) = (start(), start())
    press(first, "3 ", "cut*")
    press(second, "3   ", "50%*")
    first.type_text("s")
    second.type_text("s")
    expect becomes_true(5s, () => [first, second].any(each => screen(each).contains("Not saved")))

    (winner, word) = if screen(first).contains("Not saved") {
      (second, "50%")
    } else {
      (first, "cut")
    }

    press(winner, "", "The rules are saved.")
    expect scenarios.read_file("car.rules")
      == samples.test_car.replace("front  call       queue", "front  call       {word}  ")
  })
}

test "r names each edit that it drops, and Ctrl-C then leaves the file as it was" with scenarios {
  theirs = samples.test_car
    .replace("front  call       queue", "front  call       mix  ")
    .replace("queue  pause  never", "queue  pause  20s")

  with_files(() => {
    scenarios.write_file("belt.events", samples.belt_alone)
    process = start_command("car.rules belt.events", has_terminal: true)
    press(process, "", "step 0 of 6")
    press(process, "3 {down}{right.repeat(4)} {right} ", "10s*       10s*")
    scenarios.write_file("car.rules", theirs)
    press(process, "r", "Reloaded;")

    lines = screen(process).lines().map(line => line.words().list().join(" "))
    expect lines.last_items(2) == [
      "Reloaded; someone else's change replaced your edit: front call's call, front",
      "direction's expires",
    ]

    expect lines.has("│front call mix pause 50% pause never never │")
    expect lines.has("│front direction mix queue queue pause 20s 10s* │")
    process.type_text("\x03")
    expect process.wait_for_exit(5s) == 130 and scenarios.read_file("car.rules") == theirs
  })
}
