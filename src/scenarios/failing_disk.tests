// Playing on while saves fail.
import server/scenarios { main_host, set_disk_fault }
import ../app { App }
import ../moves { lift, lift_next, one_day_game, open_book, tab, undo }
import ../typist { state_of_game_7 }
import ./machine { first_launch, kept_progress, kill, launch, on_machine, press, quit, screen }

with scenarios

test "the game goes on while the disk is full, and is saved once there's room" {
  on_machine(() => {
    first = first_launch()
    set_disk_fault(:full)
    expect press(first, lift_next).missing(["Basket yellow 4", "Not saved"]) == []
    expect press(first, "q").contains("Quit without saving?")
    expect press(first, "n").contains("Not saved")
    set_disk_fault(:ok)
    expect press(first, tab).contains("red 5 B6-F6")
    expect not press(first, lift).contains("Not saved")
    quit(first)

    run = launch("")
    expect screen(run).contains(" 8 of 24") and press(run, undo + undo).contains("10 of 24")
  })
}

test "an ending that isn't saved asks before quitting, and any key tries again" {
  on_machine(() => {
    first = first_launch()
    set_disk_fault(:full)
    asked = press(first, one_day_game + "q")
    expect asked.missing(["You gave up.", "Not saved", "Quit without saving?"]) == []
    set_disk_fault(:ok)
    expect not press(first, "n").contains("Not saved")
    quit(first, "q")
    expect press(launch(""), open_book).book_rows()
      == ["1 game entered", "1 game 7 1 day gave up 1 try"]
  })
}

test "an undo is saved after a save that failed once it had replaced the file" {
  on_machine(() => {
    run = first_launch()
    set_disk_fault(:error_after(1))
    expect press(run, lift_next).contains("Not saved")
      and kept_progress() == state_of_game_7(lift_next).progress()
    set_disk_fault(:ok)
    expect not press(run, undo).contains("Not saved") and kept_progress() == App.new(7).progress()
  })
}

test "a retry outlasts a power cut, though the file had its bytes already" {
  on_machine(() => {
    run = first_launch()
    lifted = state_of_game_7(lift_next).progress()
    set_disk_fault(:error_after(1))
    expect press(run, lift_next).contains("Not saved") and kept_progress() == lifted
    expect press(run, "x").contains("Not saved")
    set_disk_fault(:ok)
    expect not press(run, "x").contains("Not saved")
    kill(run)

    loss = each(0..10)
    main_host().edit_disk((edit disk) => disk.restart(loss))
    expect kept_progress() == lifted
  })
}
