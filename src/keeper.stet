// The folder in which the game and the book are kept.
import io
import settings
import ./app { App }
import ./progress { Progress }

// `saved` is what the folder holds, if that's known.
pub type Keeper { folder: Path, pub readonly saved: Progress? }

// Why the game can't be kept.
pub data Unusable { folder: Text, reason: LogLine }

Unusable is Shown {
  fn text(self) -> LogLine { "can't keep your game in {@folder}: {@reason}" }
}

fn find_folder() -> Path fails Unusable {
  found = (settings.path("XDG_DATA_HOME/unpicked")
      else settings.path("HOME/.local/share/unpicked")) catch e {
    fail Unusable { folder: "unpicked", reason: "{e}" }
  }

  found else fail Unusable { folder: "~/.local/share/unpicked", reason: "HOME isn't set" }
}

fn file_in(folder: Path) -> Path { "{folder}/progress" }

// Reads what's kept. No other copy can play from the folder until the lock is dropped.
pub fn open() -> (Keeper, io.Lock) fails Unusable {
  claim never uses files except [files.read, io.make_folders, io.lock]

  folder = find_folder()
  name = folder.display()
  io.make_folders(folder) catch e { fail Unusable { folder: name, reason: "{e.reason}" } }
  lock = io.lock("{folder}/", 0s) catch e {
    reason: LogLine = if e.reason is :busy {
      "another copy is playing from it"
    } else {
      "{e.reason}"
    }

    fail Unusable { folder: name, reason }
  }

  contents = io.read(file_in(folder)) catch e {
    if e.reason is :missing { return (Keeper { folder, saved: none }, lock) }
    fail Unusable { folder: name, reason: "what's kept can't be read ({e.reason})" }
  }

  saved = progress.decode(contents)
    else fail Unusable { folder: name, reason: "what's kept is damaged" }
  (Keeper { folder, saved }, lock)
}

// Saves the game and the book unless the folder has them already, and notes whether that worked.
pub fn Keeper.keep(edit self, edit app: App) {
  claim app == App { ..old app, keeping: app.keeping }

  // The screen says "Not saved" unless the folder had this already, or it has just been written.
  claim if @saved is none { app.keeping is :failing } else { @saved == app.progress() }
  claim if @saved is not none and @saved != old @saved {
    app.keeping is :working
      and any io.save(_, contents, _) returned _ { progress.decode(contents) == app.progress() }
  }

  current = app.progress()
  if @saved == current { return }

  // A save that fails may still have replaced the file, so even an undo has to be saved after it.
  (@saved, app.keeping) = (none, :failing)
  io.save(file_in(@folder), current.encode()) catch _ { return }
  (@saved, app.keeping) = (current, :working)
}
