// Types into the built program, PROGRAM, on a terminal of its own, and checks what it draws.
//
// It plays a whole game in which the weaver only sleeps, which lasts five days whatever the seed.
// Halfway through, it kills the program and starts it again. Last, it tries a linked file.
import exec
import file_details
import io
import net
import settings
import tasks
import extra/tui

const sleep_anyway = "\ry"  // Enter asks, and y agrees.
const weave = "\r"
const skip_weaving = " "

// A running copy of the program. `screen` is a terminal emulator that its output is played on.
type Process { child: exec.Child, terminal: net.ConnId, screen: tui.Pane }

// The program always has 80 columns, but a wider screen keeps a refusal on one row.
fn start(screen_columns: Size = 80) -> Process {
  program = settings.program("PROGRAM") else panic("PROGRAM isn't set")
  options = exec.Start {
    input: :terminal,
    output: :terminal,
    error: :terminal,
    rows: 24,
    columns: 80,
    settings: [exec.any_env("XDG_DATA_HOME", io.real_path("."))],
    input_permit: exec.any_input(),
  }

  :started(child) = exec.start(program, options) else panic("it didn't start")
  terminal = Exec.stream(child, :input) else panic("it has no terminal")
  Process { child, terminal, screen: tui.Pane.new(screen_columns, 24, 0) }
}

fn Process.shown(self) -> Text { @screen.frame(0).text() }

fn Process.wait_for(edit self, text: Str) {
  while not @shown().contains(text) {
    output = tasks.limit_waits(10s, () => @terminal.next()) catch _ { none }
    _ = @screen.push(output else panic("it didn't show {text}, but {@shown()}"))
  }
}

fn Process.press(edit self, typed: Str, until: Str) {
  @terminal.add(typed.bytes)
  @wait_for(until)
}

// Plays until the morning after the second night, and then kills the program.
fn first_sitting() {
  var run = start()
  run.wait_for("You must marry")
  run.press(" ", until: "Night 1")
  run.press(sleep_anyway + weave + skip_weaving + sleep_anyway, until: "Morning of day 3")

  var second = start(screen_columns: 300)
  second.wait_for("another copy is playing from it")
  if not exec.wait_for_end(second.child) is :exited(1) { panic("a second copy didn't exit with 1") }

  _ = Exec.signal(run.child, :kill, group: false)
  _ = exec.wait_for_end(run.child)
}

// Goes on from that morning to the ending, and quits.
fn second_sitting() {
  var run = start()
  run.wait_for("Morning of day 3")
  run.press(weave, until: "Night 3")
  for night in 3..=4 { run.press(sleep_anyway + weave, until: "Night {night + 1}") }
  run.press(sleep_anyway + weave, until: "You held out for 5 days.  Best ever: 5")
  run.terminal.add("q".bytes)

  // Read to the end, since it can't end while the terminal's buffer is full.
  while tasks.limit_waits(10s, () => run.terminal.next()) is not none {}
  if not exec.wait_for_end(run.child) is :exited(0) { panic("it didn't end cleanly") }
}

// Only the built program shows whether the runtime adds a line of its own to the refusal.
fn start_with_link() {
  io.rename("unpicked/progress", "moved")
  file_details.make_symlink("../moved", "unpicked/progress")
  var run = start(screen_columns: 1000)
  run.wait_for("without saving.")
  said = run.shown()
  if said.trim().lines().size != 1 or not said.contains("is a link") { panic("it said {said}") }
  if not exec.wait_for_end(run.child) is :exited(1) { panic("a linked file didn't exit with 1") }
}

fn main() {
  first_sitting()
  second_sitting()
  start_with_link()
}
