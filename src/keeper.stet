// The folder in which the game and the book are kept, and how they're saved. `sitting` says when.
import file_changes { Snapshot }
import io
import settings
import sha256 { sha256 }
import ./app { App }
import ./progress { Progress }

const file_name = "progress"

pub type Keeper {
  folder: Path,
  pub readonly at_start: Progress?,
  // A digest of each file that this copy read at its start or has saved. It may replace no other.
  own: Set<[u8; 32]>,
}

// Why the game can't be kept.
pub data Unusable { folder: Text, reason: LogLine }

Unusable is Shown {
  fn text(self) -> LogLine { "can't keep your game in {@folder}: {@reason}" }
}

// What can go wrong with a folder that has been found.
type Problem = not_made(io.Error) | not_locked(io.Error) | not_read(io.Error) | damaged

fn refusal(folder: Path, problem: Problem) -> Unusable {
  reason: LogLine = match problem {
    :not_locked(e) if e.reason is :busy => "another copy is playing from it"
    :not_made(e) | :not_locked(e) => "{e.reason}"
    :not_read(e) if e.reason is :link =>
      "the file {file_name} is a link, but you may link the whole folder instead"
    :not_read(e) => "what's kept can't be read ({e.reason})"
    :damaged => "what's kept is damaged"
  }

  Unusable { folder: folder.display(), reason }
}

// The XDG standard says to ignore a relative value.
fn data_home_folder() -> Path? {
  folder = try settings.path("XDG_DATA_HOME/unpicked")
  if folder.display().starts_with("/") { folder } else { none }
}

fn find_folder() -> Path fails Unusable {
  // Unless it's the one under HOME, it's the same folder wherever she starts from.
  claim if succeeds {
    result.display().starts_with("/") or any settings.path(name) returned some(found) {
      name == "HOME/.local/share/unpicked" and found == result
    }
  }

  found = (data_home_folder() else settings.path("HOME/.local/share/unpicked")) catch e {
    fail Unusable { folder: "unpicked", reason: "{e}" }
  }

  found else fail Unusable { folder: "~/.local/share/unpicked", reason: "HOME isn't set" }
}

// It's none if the folder has no such file. Unlike `io.read`, a Folder's read follows no link.
fn read_file(folder: Path) -> List<u8>? fails io.Error {
  opened = io.Folder.open_to_read(folder)
  opened.read(file_name) catch io.Error { reason: :missing, .. } { none }
}

// Reads what's kept. No other copy can start from the folder until the lock is dropped.
pub fn open() -> (Keeper, io.Lock) fails Unusable {
  claim never uses files except [files.read, io.make_folders, io.lock]
  claim if succeeds {
    every digest in result.0.own {
      any read_file(_) returned some(held) { digest == sha256(held) }
    }
  }

  folder = find_folder()
  lock = make_and_lock(folder)
  (load(folder), lock)
}

fn make_and_lock(folder: Path) -> io.Lock fails Unusable {
  io.make_folders(folder) catch e { fail refusal(folder, :not_made(e)) }
  io.lock("{folder}/", 0s) catch e { fail refusal(folder, :not_locked(e)) }
}

fn load(folder: Path) -> Keeper fails Unusable {
  held = read_file(folder) catch e { fail refusal(folder, :not_read(e)) }
  contents = held else return Keeper { folder, at_start: none, own: Set() }
  at_start = progress.decode(contents) else fail refusal(folder, :damaged)
  Keeper { folder, at_start, own: Set.of([sha256(contents)]) }
}

// Saves the game and the book unless the file has them already, and notes whether they're kept.
// It looks every time, since the lock doesn't stop anyone from replacing the file or the folder.
pub fn Keeper.keep(edit self, edit app: App) {
  claim app == App { ..old app, keeping: app.keeping }

  // The screen says "Not saved" unless the file had this just now, or it has just been written.
  claim app.keeping is :failing
    or (any read_file(_) returned some(held) { progress.decode(held) == app.progress() })
    or (any Snapshot.replace_if_unchanged(_, _, contents, _) returned _ {
      progress.decode(contents) == app.progress()
    })

  claim if Snapshot.replace_if_unchanged returned _ { app.keeping is :working }

  // It writes only over this copy's own file, and a file becomes its own only by being saved.
  claim never uses files except [files.read, Snapshot.replace_if_unchanged]
  claim before Snapshot.replace_if_unchanged(seen, _, _, _) {
    if seen.bytes is some(held) { (old @own).has(sha256(held)) }
  }

  claim every digest in @own {
    (old @own).has(digest)
      or (digest == sha256(app.progress().encode()) and Snapshot.replace_if_unchanged called)
  }

  app.keeping = if @save(app.progress(), app.keeping is :failing) { :working } else { :failing }
}

// Returns whether the file now has `current`.
fn Keeper.save(edit self, current: Progress, is_retry: Bool) -> Bool {
  held = read_file(@folder) catch _ { return false }
  if held is some(found) and not @own.has(sha256(found)) { return false }

  // A save that fails may still have replaced the file, though not so as to outlast a power cut.
  // So its bytes are this copy's own either way, and a retry writes them even if they're there.
  contents = current.encode()
  if held == contents and not is_retry { return true }
  @own.add(sha256(contents))
  Snapshot { bytes: held }.replace_if_unchanged("{@folder}/{file_name}", contents) catch _ {
    return false
  }

  true
}
