// A simulated machine on which the tests in this folder run the real main, time after time.
import io
import extra/tui
import server/scenarios { CommandResult, HostProcess, main_host, read_file_bytes, wait, write_file }
import ../game { Seed }
import ../main
import ../moves { close_page, idle_game, quit_game }
import ../progress { Progress }
import ../reader { Page }

pub const home: List<Str> = ["HOME=/home/penelope"]
pub const folder = "/home/penelope/.local/share/unpicked"
pub const file = "/home/penelope/.local/share/unpicked/progress"

// Runs the scene on a new machine, where the game is installed but hasn't been started.
pub fn on_machine(settings: [Str] = home, files: [(Str, [u8])] = [], scene: fn()) {
  scenarios.run(main.main, autostart: false, settings: settings, files: files, scene)
}

pub fn screen(run: HostProcess) -> Page {
  var pane = tui.Pane.new(80, 24, 0)
  _ = pane.push(run.terminal_output().bytes)
  Page.new(pane.frame(0).text())
}

// Types the keys, and returns the screen once the program has dealt with them.
pub fn press(run: HostProcess, typed: Str) -> Page {
  run.type_text(typed)
  wait(250ms)  // A simulated save takes about 10 ms, and a whole game may be typed at once.
  screen(run)
}

pub fn launch(arguments: Str) -> HostProcess {
  run = scenarios.start_command(arguments, has_terminal: true)
  wait(100ms)
  run
}

// Starts with nothing kept, and closes the rules.
pub fn first_launch(arguments: Str = "--seed 7") -> HostProcess {
  run = launch(arguments)
  expect screen(run).contains("You must marry when")
  expect press(run, close_page).contains("Night 1")
  run
}

pub fn quit(run: HostProcess, typed: Str = quit_game) {
  run.type_text(typed)
  expect run.wait_for_exit(1s) == 0
}

pub fn kill(run: HostProcess) {
  run.signal(:kill)
  expect run.wait_for_exit(1s) is not none
}

// Sleeps through each game in a sitting of its own, and stays at the last one's ending.
pub fn sleep_through(seeds: [Seed]) -> HostProcess {
  var open: HostProcess? = none
  for seed in seeds {
    if open is some(earlier) { quit(earlier, "q") }
    arguments = "--seed {seed}"
    run = if kept_progress() is none { first_launch(arguments) } else { launch(arguments) }
    expect press(run, idle_game).missing(["The cloth is done", "You held out for 5 days."]) == []
    open = run
  }

  open else panic("no game was given")
}

// It's none if the file is missing or damaged.
pub fn kept_progress() -> Progress? { progress.decode(try read_file_bytes(file)) }

pub fn has_folder() -> Bool { main_host().edit_disk((edit disk) => disk.is_folder(folder)) }
pub fn make_folder() { main_host().run_function(() => io.make_folders(folder)) }
pub fn delete_folder() { main_host().run_function(() => io.remove_tree(folder)) }

// Puts a copy of the folder in its place, which no open game has locked.
pub fn replace_folder() {
  contents = read_file_bytes(file)
  delete_folder()
  make_folder()
  if contents is some(copied) { write_file(file, copied) }
}

pub fn refusal(reason: Str) -> CommandResult {
  CommandResult {
    exit_code: 1,
    stderr: "unpicked: can't keep your game in {folder}: {reason}. Use --no-save to play without saving.\n",
  }
}
