// The file can't be a symbolic link, but the folder can.
import file_details
import io
import server/scenarios { main_host, read_file_bytes, remove_file, run_command, write_file }
import ../moves { lift, lift_next, quit_game, tab }
import ./machine {
  delete_folder, file, first_launch, folder, launch, on_machine, press, quit, refusal, screen,
}

with scenarios

const link_refusal = "the file progress is a link, but you may link the whole folder instead"

test "a linked file is refused in one line, but the whole folder may be linked" {
  on_machine(() => {
    quit(first_launch(), lift_next + quit_game)
    contents = read_file_bytes(file)
    main_host().run_function(() => {
      io.make_folders("/other")
      io.rename(file, "/other/progress")
      file_details.make_symlink("/other/progress", file)
    })

    expect run_command("") == refusal(link_refusal)
    expect read_file_bytes("/other/progress") == contents

    delete_folder()
    main_host().run_function(() => file_details.make_symlink("/other", folder))
    expect screen(launch("")).missing(["Game 7 goes on.", " 9 of 24"]) == []
  })
}

test "wherever a linked file leads, neither a start nor an open game follows it" {
  target: Path = match each(0..4) {
    0 => "/other/progress"
    1 => "../unpicked/beside"
    2 => "beside"
    else => "progress"  // a loop
  }

  (is_dangling, is_open) = (each(false, true), each(false, true))
  on_machine(() => {
    run = first_launch()
    if not is_open { quit(run) }
    contents = read_file_bytes(file) else panic("nothing was kept")
    if not is_dangling {
      for place in ["/other/progress", "{folder}/beside"] { write_file(place, contents) }
    }

    remove_file(file)
    main_host().run_function(() => file_details.make_symlink(target, file))
    files = main_host().edit_disk((edit disk) => copy disk.files)
    if is_open {
      for key in [tab, lift] { expect press(run, key).contains("Not saved") }
      quit(run)
    }

    expect run_command("") == refusal(link_refusal)
    expect main_host().edit_disk((edit disk) => copy disk.files) == files
    expect main_host().run_function(() => file_details.link_target(file)) == target.display().bytes
  })
}
