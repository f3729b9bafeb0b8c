// Which folder a start uses, and when it's refused.
import server/scenarios { CommandResult, main_host, read_file_bytes, run_command, wait, write_file }
import ../moves { lift_next, quit_game }
import ./machine {
  file, first_launch, folder, has_folder, home, kill, launch, on_machine, press, quit, refusal,
  screen,
}

with scenarios

test "XDG_DATA_HOME comes before HOME, unless it's empty" {
  (setting, place) =
    each(("XDG_DATA_HOME=/data", "/data/unpicked/progress"), ("XDG_DATA_HOME=", file))
  on_machine(settings: home + [setting], () => {
    quit(first_launch())
    expect read_file_bytes(place) is not none
  })
}

test "an XDG_DATA_HOME that doesn't begin with / is ignored" {
  setting = each("XDG_DATA_HOME=rel", "XDG_DATA_HOME=~/x")
  on_machine(settings: home + [setting], () => {
    quit(first_launch(), lift_next + quit_game)
    expect main_host().edit_disk((edit disk) => disk.files.keys()) == [file]
    expect screen(launch("")).missing(["Game 7 goes on.", " 9 of 24"]) == []
  })
}

test "a HOME that doesn't begin with / is used as it stands" {
  on_machine(settings: ["HOME=rel"], () => {
    quit(first_launch(), lift_next + quit_game)
    expect main_host().edit_disk((edit disk) => disk.files.keys())
      == ["rel/.local/share/unpicked/progress"]
    expect screen(launch("")).missing(["Game 7 goes on.", " 9 of 24"]) == []
  })
}

test "with no HOME, a start is refused unless XDG_DATA_HOME begins with /" {
  on_machine(settings: [each("LANG=C", "XDG_DATA_HOME=rel")], () => {
    expect run_command("") == CommandResult {
      exit_code: 1,
      stderr: "unpicked: can't keep your game in \"~/.local/share/unpicked\": HOME isn't set. Use --no-save to play without saving.\n",
    }
  })
}

test "a --seed that isn't a game's number is refused before the folder is made" {
  (seed, reason) =
    each(("4294967296", "must be from 0 to 4294967295"), ("x", "has to be an integer"))
  on_machine(() => {
    expect run_command("--seed {seed}")
      == CommandResult { exit_code: 2, stderr: "unpicked: --seed {reason} (see --help)\n" }
    expect not has_folder()
  })
}

test "a folder that can't be made or read stops a start" {
  (blocker, reason) =
    each((folder, "it isn't a folder"), ("{file}/x", "what's kept can't be read (it's a folder)"))
  on_machine(files: [(blocker, "x")], () => { expect run_command("") == refusal(reason) })
}

test "damage stops a start, and neither that nor --no-save touches the file" {
  on_machine(() => {
    quit(first_launch(), lift_next + quit_game)
    whole = read_file_bytes(file) else panic("nothing was kept")
    cut = whole[..each(whole.size / 2, 0)]
    write_file(file, cut)
    expect run_command("") == refusal("what's kept is damaged")

    unsaved = first_launch("--no-save --seed 7")
    expect screen(unsaved).missing(["10 of 24", "Basket empty"]) == []
    expect press(unsaved, lift_next + "q").contains("Abandon this game and quit?")
    quit(unsaved, "y")
    expect main_host().edit_disk((edit disk) => disk.files.values()) == [cut]
  })
}

test "a second copy is refused until the first has gone" {
  on_machine(() => {
    first = first_launch()
    expect run_command("--seed 9") == refusal("another copy is playing from it")
    quit(first_launch("--no-save"))
    expect press(first, lift_next).contains(" 9 of 24")
    kill(first)
    expect screen(launch("")).missing(["Game 7 goes on.", " 9 of 24"]) == []
  })
}

test "of several copies that start together, just one plays" {
  on_machine(() => {
    runs = simulate(only: [], () => {
      started =
        ["7", "8", "9"].map(seed => scenarios.start_command("--seed {seed}", has_terminal: true))
      wait(10s)
      started
    })

    expect runs.count(run => run.exit_code() is none) == 1
    expect runs.count(run => run.exit_code() == 1 and run.stderr().contains("another copy")) == 2
  })
}
