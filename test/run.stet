// Types into the built program, PROGRAM, on a terminal of its own, and checks what it draws.
//
// It plays a whole game in which the weaver only sleeps, which lasts five days whatever the seed.
// Halfway through, it kills the program and starts it again. Last, it tries a linked file.
import exec
import file_details
import io
import net
import settings
import tasks
import extra/tui

// Plays the program's output on `screen`, which is a terminal emulator, until that shows `text`.
fn wait_for(terminal: net.Conn, edit screen: tui.Pane, text: Str) {
  while not screen.frame(0).text().contains(text) {
    output = tasks.limit_waits(10s, () => terminal.next()) catch _ { none }
    _ = screen.push(output else panic("it didn't show {text}, but {screen.frame(0).text()}"))
  }
}

fn start() -> exec.Child {
  program = settings.program("PROGRAM") else panic("PROGRAM isn't set")
  options = exec.Start {
    input: :terminal,
    output: :terminal,
    error: :terminal,
    rows: 24,
    columns: 80,
    settings: [exec.any_env("XDG_DATA_HOME", io.real_path("."))],
    input_permit: exec.any_input(),
  }

  :started(child) = exec.start(program, options) else panic("it didn't start")
  child
}

// Plays until the morning after the second night, and then kills the program.
fn first_sitting() {
  child = start()
  terminal = Exec.stream(child, :input) else panic("it has no terminal")
  var screen = tui.Pane.new(80, 24, 0)
  wait_for(terminal, edit screen, "You must marry")
  terminal.add(" ".bytes)
  wait_for(terminal, edit screen, "Night 1")
  terminal.add("\ry\r \ry".bytes)
  wait_for(terminal, edit screen, "Morning of day 3")

  second = start()
  its_terminal = Exec.stream(second, :input) else panic("it has no terminal")
  var its_screen = tui.Pane.new(300, 24, 0)
  wait_for(its_terminal, edit its_screen, "another copy is playing from it")
  if not exec.wait_for_end(second) is :exited(1) { panic("a second copy didn't exit with 1") }

  _ = Exec.signal(child, :kill, group: false)
  _ = exec.wait_for_end(child)
}

// Only the built program shows whether the runtime adds a line of its own to the refusal.
fn start_with_link() {
  io.rename("unpicked/progress", "moved")
  file_details.make_symlink("../moved", "unpicked/progress")
  child = start()
  terminal = Exec.stream(child, :input) else panic("it has no terminal")
  var screen = tui.Pane.new(1000, 24, 0)
  wait_for(terminal, edit screen, "without saving.")
  said = screen.frame(0).text()
  if said.trim().lines().size != 1 or not said.contains("is a link") { panic("it said {said}") }
  if not exec.wait_for_end(child) is :exited(1) { panic("a linked file didn't exit with 1") }
}

fn main() {
  first_sitting()
  child = start()
  terminal = Exec.stream(child, :input) else panic("it has no terminal")
  var screen = tui.Pane.new(80, 24, 0)
  wait_for(terminal, edit screen, "Morning of day 3")
  terminal.add("\r".bytes)
  wait_for(terminal, edit screen, "Night 3")
  for night in 3..=4 {
    terminal.add("\ry\r".bytes)
    wait_for(terminal, edit screen, "Night {night + 1}")
  }

  terminal.add("\ry\r".bytes)
  wait_for(terminal, edit screen, "You held out for 5 days.  Best ever: 5")
  terminal.add("q".bytes)

  // Read to the end, since it can't end while the terminal's buffer is full.
  while tasks.limit_waits(10s, () => terminal.next()) is not none {}
  if not exec.wait_for_end(child) is :exited(0) { panic("it didn't end cleanly") }
  start_with_link()
}
