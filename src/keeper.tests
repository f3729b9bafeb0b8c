// These tests run the real main, time after time, on one simulated machine.
import file_details
import server/scenarios {
  HostProcess, main_host, read_file_bytes, remove_file, run_command, set_disk_fault, wait,
  write_file,
}
import ./game { Seed }
import ./scenarios/machine {
  delete_folder, file, first_launch, folder, kept_progress, kill, launch, missing, on_machine,
  press, quit, refusal, replace_folder, screen, sleep_through,
}
import ./view { book_rows, idle_game, state_of_game_7, type_keys }

with scenarios

test "the game goes on while the disk is full, and is saved once there's room" {
  on_machine(() => {
    first = first_launch()
    set_disk_fault(:full)
    expect missing(press(first, "\t "), ["Basket yellow 4", "Not saved"]) == []
    expect press(first, "q").contains("Quit without saving?")
    expect press(first, "n").contains("Not saved")
    set_disk_fault(:ok)
    expect press(first, "\t").contains("red 5 B6-F6")
    expect not press(first, " ").contains("Not saved")
    quit(first)

    run = launch("")
    expect screen(run).contains(" 8 of 24") and press(run, "uu").contains("10 of 24")
  })
}

test "an ending that isn't saved asks before quitting, and any key tries again" {
  on_machine(() => {
    first = first_launch()
    set_disk_fault(:full)
    expect missing(press(first, "\rygyq"), ["You gave up.", "Not saved", "Quit without saving?"])
      == []
    set_disk_fault(:ok)
    expect not press(first, "n").contains("Not saved")
    quit(first, "q")
    expect book_rows(press(launch(""), "b")) == ["1 game entered", "1 game 7 1 day gave up 1 try"]
  })
}

test "an undo is saved after a save that failed once it had replaced the file" {
  on_machine(() => {
    run = first_launch()
    set_disk_fault(:error_after(1))
    expect press(run, "\t ").contains("Not saved")
      and kept_progress() == state_of_game_7("\t ").progress()
    set_disk_fault(:ok)
    expect not press(run, "u").contains("Not saved") and kept_progress() == App.new(7).progress()
  })
}

test "a retry outlasts a power cut, though the file had its bytes already" {
  on_machine(() => {
    run = first_launch()
    lifted = state_of_game_7("\t ").progress()
    set_disk_fault(:error_after(1))
    expect press(run, "\t ").contains("Not saved") and kept_progress() == lifted
    expect press(run, "x").contains("Not saved")
    set_disk_fault(:ok)
    expect not press(run, "x").contains("Not saved")
    kill(run)

    loss = each(0..10)
    main_host().edit_disk((edit disk) => disk.restart(loss))
    expect kept_progress() == lifted
  })
}

const book_of_9: List<Text> = ["1 game entered", "1 game 9 5 days married 1 try"]

const book_of_9_and_12: List<Text> = [
  "2 games entered",
  "1 game 9 5 days married 1 try",
  "2 game 12 5 days married 1 try",
]

test "an open game leaves another copy's scores in a folder that was replaced" {
  on_machine(() => {
    quit(sleep_through([9]), "q")
    first = launch("--seed 7")
    replace_folder()
    quit(sleep_through([12]), "q")
    theirs = read_file_bytes(file)

    expect press(first, "\t").contains("Not saved")
    expect missing(press(first, " "), ["Not saved", "Basket yellow 4"]) == []
    expect press(first, "q").contains("Quit without saving?")
    quit(first, "y")
    expect read_file_bytes(file) == theirs
    expect book_rows(press(launch(""), "b")) == book_of_9_and_12
  })
}

test "an open game leaves another copy's scores in a folder that was deleted" {
  on_machine(() => {
    first = first_launch()
    delete_folder()
    quit(sleep_through([9]), "q")
    for key in ["\t", " "] { expect press(first, key).contains("Not saved") }
    quit(first)
    expect book_rows(press(launch(""), "b")) == book_of_9
  })
}

test "an open game leaves a restored book for the next start" {
  on_machine(() => {
    quit(sleep_through([9, 12]), "q")
    backup = read_file_bytes(file) else panic("nothing was kept")
    remove_file(file)

    run = first_launch()
    write_file(file, backup)
    for key in ["\t", " "] { expect press(run, key).contains("Not saved") }
    quit(run)
    expect book_rows(press(launch(""), "b")) == book_of_9_and_12
  })
}

test "junk in the file stays, and the game is saved once that's removed" {
  on_machine(() => {
    run = first_launch()
    write_file(file, "junk")
    for key in ["\t", " "] { expect press(run, key).contains("Not saved") }
    expect read_file_bytes(file) == "junk".bytes

    remove_file(file)
    expect not press(run, "x").contains("Not saved")
    quit(run)
    expect missing(screen(launch("")), ["Game 7 goes on.", " 9 of 24"]) == []
  })
}

test "a file that was removed is written again, with the whole book" {
  on_machine(() => {
    quit(sleep_through([9]), "q")
    first = launch("--seed 7")
    expect press(first, "\ry\r ").contains("Night 2")
    remove_file(file)
    expect press(first, "q").contains("Quit? Your game is kept.")
    quit(first, "y")

    run = launch("")
    expect missing(screen(run), ["Game 7 goes on.", "Night 2", "13 of 24"]) == []
    expect book_rows(press(run, "b")) == book_of_9
  })
}

test "q at an ending asks first if it's the key that finds the file changed" {
  on_machine(() => {
    run = first_launch()
    expect press(run, idle_game).contains("The cloth is done")
    write_file(file, "junk")
    expect missing(press(run, "q"), ["Not saved", "Quit without saving?"]) == []
    quit(run, "y")
    expect read_file_bytes(file) == "junk".bytes
  })
}

test "a key in a terminal that's too small finds the file changed, and says so" {
  on_machine(() => {
    run = first_launch()
    run.resize(columns: 79, rows: 24)
    expect not press(run, " ").contains("Not saved")
    write_file(file, "junk")
    expect missing(press(run, " "), ["Enlarge it", "Not saved"]) == []
  })
}

// An open copy, with the state that its keys should have led to, and the files that it read at its
// start or wrote.
type Player { run: HostProcess, app: App, own: List<List<u8>> }

fn has_folder() -> Bool { main_host().edit_disk((edit disk) => disk.is_folder(folder)) }

fn Player.start(seed: Seed) -> Player {
  found = read_file_bytes(file)
  app = match kept_progress() {
    some(progress) => App.resume(progress, seed)
    none => App { ..App.new(seed), overlay: :rules }
  }

  run = launch("--seed {seed}")
  expect kept_progress() == app.progress()
  Player { run, app, own: [found, read_file_bytes(file)].filter_map(contents => contents) }
}

// After any key, either the file has this copy's game and book, or it wasn't this copy's to write.
fn Player.press_key(edit self, key: Str) {
  before = read_file_bytes(file)
  had_folder = has_folder()
  is_foreign = before is some(contents) and not @own.has(contents)
  _ = type_keys(edit @app, key)
  is_saved = not press(@run, key).contains("Not saved")

  expect is_saved == (had_folder and not is_foreign)
  if is_saved {
    expect kept_progress() == @app.progress()
    @own.push(read_file_bytes(file) else panic("nothing was kept"))
  } else {
    expect read_file_bytes(file) == before and has_folder() == had_folder
  }
}

table Typing | keys: Str {
  look       | "\t"
  lift       | "\t "
  undo       | "u"
  redraw     | "\x0c"
  unlisted   | "\x01"
  open_book  | "bx"
  score      | "\rygya"
}

// What can happen while a game is open. A number picks one of the copies, or of the earlier files.
type Event =
  | keys(player: u8, Typing)
  | file_removed
  | file_restored(u8)
  | file_cut_short
  | folder_deleted
  | folder_replaced
  | another_copy(seed: u8)

test "whatever becomes of the folder, a copy keeps its game or says not, and wipes no other" (
  events: [Event; 10],
) {
  set_time_limit(120s)
  on_machine(() => {
    var players: List<Player> = [Player.start(7)]
    var backups: List<List<u8>> = [state_of_game_7(idle_game).progress().encode()]
    for event in events {
      if read_file_bytes(file) is some(contents) { backups.push_unique(contents) }
      match event {
        :keys(player, typing) => for key in typing.keys.chars {
          players[Int(player) % players.size].press_key("{key}")
        }
        :file_removed => remove_file(file)
        :file_restored(which) => write_file(file, backups[Int(which) % backups.size])
        :file_cut_short => write_file(file, (read_file_bytes(file) else []).first_items(20))
        :folder_deleted => delete_folder()
        :folder_replaced => replace_folder()
        :another_copy(seed) => {
          replace_folder()
          if kept_progress() is none { remove_file(file) }  // Damage would stop it from starting.
          players.push(Player.start(seed))
        }
      }
    }

    for edit player in players { player.press_key("\t") }
  })
}

test "of two open copies that move together, one is kept and the other says not" {
  on_machine(() => {
    first = first_launch()
    replace_folder()
    second = launch("")
    simulate(only: [], () => {
      first.type_text("\t ")
      second.type_text("lll ")
      wait(1m)
    })

    is_first_kept = not screen(first).contains("Not saved")
    expect screen(second).contains("Not saved") == is_first_kept
    expect kept_progress() == state_of_game_7(if is_first_kept { "\t " } else { "lll " }).progress()
  })
}

const link_refusal = "the file progress is a link, but you may link the whole folder instead"

test "a linked file is refused in one line, but the whole folder may be linked" {
  on_machine(() => {
    quit(first_launch(), "\t qy")
    contents = read_file_bytes(file)
    main_host().run_function(() => {
      io.make_folders("/other")
      io.rename(file, "/other/progress")
      file_details.make_symlink("/other/progress", file)
    })

    expect run_command("") == refusal(link_refusal)
    expect read_file_bytes("/other/progress") == contents

    delete_folder()
    main_host().run_function(() => file_details.make_symlink("/other", folder))
    expect missing(screen(launch("")), ["Game 7 goes on.", " 9 of 24"]) == []
  })
}

test "wherever a linked file leads, neither a start nor an open game follows it" {
  target: Path = match each(0..4) {
    0 => "/other/progress"
    1 => "../unpicked/beside"
    2 => "beside"
    else => "progress"  // a loop
  }

  (is_dangling, is_open) = (each(false, true), each(false, true))
  on_machine(() => {
    run = first_launch()
    if not is_open { quit(run) }
    contents = read_file_bytes(file) else panic("nothing was kept")
    if not is_dangling {
      for place in ["/other/progress", "{folder}/beside"] { write_file(place, contents) }
    }

    remove_file(file)
    main_host().run_function(() => file_details.make_symlink(target, file))
    files = main_host().edit_disk((edit disk) => copy disk.files)
    if is_open {
      for key in ["\t", " "] { expect press(run, key).contains("Not saved") }
      quit(run)
    }

    expect run_command("") == refusal(link_refusal)
    expect main_host().edit_disk((edit disk) => copy disk.files) == files
    expect main_host().run_function(() => file_details.link_target(file)) == target.display().bytes
  })
}
