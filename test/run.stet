// Types into the built program, PROGRAM, on a terminal of its own, and checks what it draws.
import exec
import file_details
import io
import net
import settings
import tasks
import extra/tui

const test_car: Str = embed "../examples/test-car.rules"
const lost_radio: Str = embed "../examples/lost-radio.events"
const examples = embed "../examples/"

const up = "\x1b[A"
const down = "\x1b[B"
const right = "\x1b[C"
const left = "\x1b[D"
const end = "\x1b[F"
const enter = "\r"

// Only a pipe's owner may read or write it.
const pipe_mode = 0o600

// A hundred chimes take turns, and each sounds a thousand times.
fn chimes() -> Text {
  var text = "0 front start radio music\n"
  for n in 0..100 {
    text.add("{n * 2} front start belt-{n} chime for 1s every 200s times 1000\n")
  }

  text
}

// 100,000 events, in which a call interrupts a direction every minute for two weeks.
fn long_drive() -> Text {
  var text = "0 both start radio music\n"
  for minute in 0..20_000 {
    start = minute * 60
    text.add("""
      {start} both start turn-{minute} direction for 4s within 10s
      {start + 1} both start office call
      {start + 2} both start belt chime for 1s
      {start + 6} rear volume music {minute % 101}
      {start + 30} both end office
      {start + 30} rear expect radio playing {minute % 101}

      """)
  }

  text
}

// The slow case, since each step looks at every source: directions queue behind one that never
// ends.
fn pile_up(count: Int) -> Text {
  var text = "0 front start radio music\n0 front start stuck direction\n"
  for second in 1..=count {
    text.add("{second} front start turn-{second} direction for 4s\n")
  }

  text + "{count} front expect turn-1 waiting\n{count} front expect radio paused\n"
}

// Plays the program's output on `screen`, which is a terminal emulator, until that shows `text`.
fn wait_for(terminal: net.Conn, edit screen: tui.Pane, text: Str) {
  while not screen.frame(0).text().contains(text) {
    output = tasks.limit_waits(30s, () => terminal.next()) catch _ { none }
    _ = screen.push(output else panic("it didn't show {text}, but {screen.frame(0).text()}"))
  }
}

fn start(command: Command) -> exec.Child {
  options = exec.Start {
    input: :terminal,
    output: :terminal,
    rows: 24,
    columns: 80,
    input_permit: exec.any_input(),
  }

  :started(child) = exec.start(command, options) else panic("it didn't start")
  child
}

// Types each of the keys and waits for its text, and then quits.
fn converse(take child: exec.Child, turns: [(Str, Str)]) {
  terminal = Exec.stream(child, :input) else panic("it has no terminal")
  var screen = tui.Pane.new(80, 24, 0)
  for (keys, text) in turns {
    terminal.add(keys.bytes)
    wait_for(terminal, edit screen, text)
  }

  terminal.add("q".bytes)

  // Read to the end, since it can't end while the terminal's buffer is full.
  while tasks.limit_waits(30s, () => terminal.next()) is not none {}
  if not exec.wait_for_end(child) is :exited(0) { panic("it didn't end cleanly") }
}

// Writes to a named pipe, once the program has opened it.
fn feed(pipe: Path, text: Str) {
  for _ in 0..3000 {
    if Exec.open_stream(pipe, :writes) is :ok(stream) {
      stream.add(text.bytes)
      return
    }

    _ = tasks.sleep(10ms)
  }

  panic("it didn't open {pipe.display()}")
}

fn start_in_shell(line: Str) -> exec.Child {
  io.save("line.sh", line)
  start("sh line.sh")
}

// It replays the largest scenarios, and again under an edit, which it saves.
fn try_large_scenarios(program: Command) {
  io.save("car.rules", test_car)
  io.save("lost.events", lost_radio)
  io.save("long.events", long_drive())
  io.save("pile.events", pile_up(10_000))
  converse(start("{program} car.rules lost.events long.events pile.events"), [
    ("", "step 0 of 9"),
    ("f", "turn-left: direction pauses music"),
    ("2{down}{down}{enter}{end}", "step 10002 of 10002"),
    ("", "✗ stuck is stuck in the front since 0:00, and holds radio, turn-1, turn-2,"),
    ("2", "pile.events ✗ 1 stuck"),
    ("3{down}{right.repeat(4)} ", "mend it"),
    ("s", "The rules are saved."),
    ("2{up}{enter}{end}", "step 140001 of 140001"),
    ("", "1 expectation met"),
  ])

  if io.read_text("car.rules") != test_car.replace("queue  pause  never", "queue  pause  10s") {
    panic("it didn't save the expiry")
  }
}

// A timeout lets a pile-up go, and then each direction that was queued is played.
fn try_timeout(program: Command) {
  io.save("car.rules", test_car)
  io.save("small-pile.events", pile_up(2000))
  converse(start("{program} car.rules small-pile.events"), [
    ("", "1 of 1 failing"),
    ("3{down}{right.repeat(5)} ", "10s*"),
    ("1{end}", "step 4003 of 4003"),
    ("", "radio playing 50"),
    ("3s", "The rules are saved."),
  ])
}

// It pins the last of 100,000 dings, and a reload stays there.
fn try_many_repeats(program: Command) {
  io.save("chimes.events", chimes())
  converse(start("{program} car.rules chimes.events"), [
    ("", "step 0 of 200001"),
    ("{end}{left}", "belt-99 repeats"),
    ("p", "This step is now expected"),
    ("r", "The files are reloaded."),
    ("", "step 200000 of 200001"),
    ("", "101 expectations met"),
  ])
}

// A pipe can only be read once, so a reload has to keep what came through it.
fn try_named_pipes(program: Command) {
  file_details.make_pipe("piped.rules", pipe_mode)
  file_details.make_pipe("piped.events", pipe_mode)
  child = start("{program} piped.rules piped.events")
  feed("piped.rules", test_car)
  feed("piped.events", lost_radio)
  converse(child, [("", "step 0 of 9"), ("r", "The files are reloaded."), ("f", "step 9 of 9")])
}

// It starts and takes keys, whatever its standard input is.
fn try_standard_inputs() {
  io.save("car.rules", test_car)
  io.save("lost.events", lost_radio)
  io.make_folders("examples")
  for (name, bytes) in examples { io.save("examples/{name}", bytes) }
  file_details.make_pipe("silent", pipe_mode)
  for line in [
    `cat lost.events | "$PROGRAM" car.rules /dev/stdin`,
    `cat car.rules | "$PROGRAM" /dev/stdin lost.events`,
    `"$PROGRAM" car.rules /dev/stdin < lost.events`,
    `"$PROGRAM" car.rules lost.events <> silent`,  // Reading this would wait for ever.
    `"$PROGRAM" car.rules lost.events <&-`,
  ] {
    converse(start_in_shell(line), [
      ("", "step 0 of 9"),
      (right, "step 1 of 9"),
      ("r", "The files are reloaded."),
      ("", "step 1 of 9"),
    ])
  }

  listed = start_in_shell(`ls examples/*.events | xargs "$PROGRAM" car.rules`)
  converse(listed, [("", "2 of 6 failing")])

  // By now /dev/stdin is the terminal, which a pin mustn't read or write.
  redirected = start_in_shell(`"$PROGRAM" car.rules /dev/stdin < lost.events`)
  converse(redirected, [
    ("", "step 0 of 9"),
    (" p", "Not pinned: /dev/stdin"),
    (" ", "step 2 of 9"),
  ])
}

fn main() {
  program = settings.program("PROGRAM") else panic("PROGRAM isn't set")
  try_large_scenarios(program)
  try_timeout(program)
  try_many_repeats(program)  // This loads the rules that the one above has saved.
  try_named_pipes(program)
  try_standard_inputs()
}
