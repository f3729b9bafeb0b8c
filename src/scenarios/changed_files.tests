// Removing, replacing and restoring the file or the folder under an open game.
import server/scenarios { HostProcess, read_file_bytes, remove_file, wait, write_file }
import ../app { App }
import ../game { Seed }
import ../moves {
  ctrl_a, ctrl_l, idle_game, lift, lift_next, lift_watched_strip, one_day_game, open_book,
  pass_night, play_again, tab, undo,
}
import ../typist { state_of_game_7, type_keys }
import ./machine {
  delete_folder, file, first_launch, has_folder, kept_progress, launch, make_folder, on_machine,
  press, quit, replace_folder, screen, sleep_through,
}

with scenarios

const book_of_9: List<Text> = ["1 game entered", "1 game 9 5 days married 1 try"]

const book_of_9_and_12: List<Text> = [
  "2 games entered",
  "1 game 9 5 days married 1 try",
  "2 game 12 5 days married 1 try",
]

test "an open game leaves another copy's scores in a folder that was replaced" {
  on_machine(() => {
    quit(sleep_through([9]), "q")
    first = launch("--seed 7")
    replace_folder()
    quit(sleep_through([12]), "q")
    theirs = read_file_bytes(file)

    expect press(first, tab).contains("Not saved")
    expect press(first, lift).missing(["Not saved", "Basket yellow 4"]) == []
    expect press(first, "q").contains("Quit without saving?")
    quit(first, "y")
    expect read_file_bytes(file) == theirs
    expect press(launch(""), open_book).book_rows() == book_of_9_and_12
  })
}

test "an open game leaves another copy's scores in a folder that was deleted" {
  on_machine(() => {
    first = first_launch()
    delete_folder()
    quit(sleep_through([9]), "q")
    for key in [tab, lift] { expect press(first, key).contains("Not saved") }
    quit(first)
    expect press(launch(""), open_book).book_rows() == book_of_9
  })
}

test "an open game leaves a restored book for the next start" {
  on_machine(() => {
    quit(sleep_through([9, 12]), "q")
    backup = read_file_bytes(file) else panic("nothing was kept")
    remove_file(file)

    run = first_launch()
    write_file(file, backup)
    for key in [tab, lift] { expect press(run, key).contains("Not saved") }
    quit(run)
    expect press(launch(""), open_book).book_rows() == book_of_9_and_12
  })
}

test "a backup from this same sitting is overwritten by the next key" {
  on_machine(() => {
    run = first_launch()
    _ = press(run, lift_next)
    backup = read_file_bytes(file) else panic("nothing was kept")
    _ = press(run, lift_next)
    write_file(file, backup)
    expect not press(run, "x").contains("Not saved")
    quit(run)
    expect screen(launch("")).missing(["Game 7 goes on.", " 8 of 24"]) == []
  })
}

test "junk in the file stays, and the game is saved once that's removed" {
  on_machine(() => {
    run = first_launch()
    write_file(file, "junk")
    for key in [tab, lift] { expect press(run, key).contains("Not saved") }
    expect read_file_bytes(file) == "junk".bytes

    remove_file(file)
    expect not press(run, "x").contains("Not saved")
    quit(run)
    expect screen(launch("")).missing(["Game 7 goes on.", " 9 of 24"]) == []
  })
}

test "a file that was removed is written again, with the whole book" {
  on_machine(() => {
    quit(sleep_through([9]), "q")
    first = launch("--seed 7")
    expect press(first, pass_night).contains("Night 2")
    remove_file(file)
    expect press(first, "q").contains("Quit? Your game is kept.")
    quit(first, "y")

    run = launch("")
    expect screen(run).missing(["Game 7 goes on.", "Night 2", "13 of 24"]) == []
    expect press(run, open_book).book_rows() == book_of_9
  })
}

test "a deleted folder isn't made again, but an empty one gets the game and the book" {
  on_machine(() => {
    quit(sleep_through([9]), "q")
    first = launch("--seed 7")
    delete_folder()
    for key in [tab, lift] { expect press(first, key).contains("Not saved") }
    expect not has_folder()

    make_folder()
    expect not press(first, "x").contains("Not saved")
    quit(first)

    run = launch("")
    expect screen(run).missing(["Game 7 goes on.", " 9 of 24"]) == []
    expect press(run, open_book).book_rows() == book_of_9
  })
}

test "q at an ending asks first if it's the key that finds the file changed" {
  on_machine(() => {
    run = first_launch()
    expect press(run, idle_game).contains("The cloth is done")
    write_file(file, "junk")
    expect press(run, "q").missing(["Not saved", "Quit without saving?"]) == []
    quit(run, "y")
    expect read_file_bytes(file) == "junk".bytes
  })
}

test "a key in a terminal that's too small finds the file changed, and says so" {
  on_machine(() => {
    run = first_launch()
    run.resize(columns: 79, rows: 24)
    expect not press(run, lift).contains("Not saved")
    write_file(file, "junk")
    expect press(run, lift).missing(["Enlarge it", "Not saved"]) == []
  })
}

// An open copy, with the state that its keys should have led to, and the files that it read at its
// start or wrote.
type Player { run: HostProcess, app: App, own: List<List<u8>> }

fn Player.start(seed: Seed) -> Player {
  found = read_file_bytes(file)
  app = match kept_progress() {
    some(progress) => App.resume(progress, seed)
    none => App { ..App.new(seed), overlay: :rules }
  }

  run = launch("--seed {seed}")
  expect kept_progress() == app.progress()
  Player { run, app, own: [found, read_file_bytes(file)].filter_map(contents => contents) }
}

// After any key, either the file has this copy's game and book, or it wasn't this copy's to write.
fn Player.press_key(edit self, key: Str) {
  before = read_file_bytes(file)
  had_folder = has_folder()
  is_foreign = before is some(contents) and not @own.has(contents)
  _ = type_keys(edit @app, key)
  is_saved = not press(@run, key).contains("Not saved")

  expect is_saved == (had_folder and not is_foreign)
  if is_saved {
    expect kept_progress() == @app.progress()
    @own.push(read_file_bytes(file) else panic("nothing was kept"))
  } else {
    expect read_file_bytes(file) == before and has_folder() == had_folder
  }
}

table Typing | typed: Str {
  look       | tab
  lift       | lift_next
  undo       | undo
  redraw     | ctrl_l
  unlisted   | ctrl_a
  open_book  | open_book + "x"
  score      | one_day_game + play_again
}

// What can happen while a game is open. A number picks one of the copies, or of the earlier files.
type Event =
  | typing(player: u8, Typing)
  | file_removed
  | file_restored(u8)
  | file_cut_short
  | folder_deleted
  | folder_replaced
  | another_copy(seed: u8)

test "whatever becomes of the folder, a copy keeps its game or says not, and wipes no other" (
  events: [Event; 10],
) {
  set_time_limit(120s)
  on_machine(() => {
    var players: List<Player> = [Player.start(7)]
    var backups: List<List<u8>> = [state_of_game_7(idle_game).progress().encode()]
    for event in events {
      if read_file_bytes(file) is some(contents) { backups.push_unique(contents) }
      match event {
        :typing(player, typing) => for key in typing.typed.chars {
          players[Int(player) % players.size].press_key("{key}")
        }
        :file_removed => remove_file(file)
        :file_restored(which) => write_file(file, backups[Int(which) % backups.size])
        :file_cut_short => write_file(file, (read_file_bytes(file) else []).first_items(20))
        :folder_deleted => delete_folder()
        :folder_replaced => replace_folder()
        :another_copy(seed) => {
          replace_folder()
          if kept_progress() is none { remove_file(file) }  // Damage would stop it from starting.
          players.push(Player.start(seed))
        }
      }
    }

    for edit player in players { player.press_key(tab) }
  })
}

test "of two open copies that move together, one is kept and the other says not" {
  on_machine(() => {
    first = first_launch()
    replace_folder()
    second = launch("")
    simulate(only: [], () => {
      first.type_text(lift_next)
      second.type_text(lift_watched_strip)
      wait(1m)
    })

    is_first_kept = not screen(first).contains("Not saved")
    expect screen(second).contains("Not saved") == is_first_kept
    expect kept_progress()
      == state_of_game_7(if is_first_kept { lift_next } else { lift_watched_strip }).progress()
  })
}
