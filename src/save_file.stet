// Keeps the player's progress in a file, which one game has at a time.
//
// The lock is on the file itself, so it holds whatever name a second game gives. A save puts a new
// file at the name, and `io.save` would leave that unlocked for a moment. So this module takes the
// steps of a save itself, and locks the new file before it has the name.
import io
import system
import ./progress { Progress }

pub table Refusal | message: Str {
  not_a_game      | "isn't a saved game"
  in_use          | "is in use"
}

data NotSaved {}

// Games that can only read a file share its lock. A game has to have it alone to save.
type Lock { file: io.File, is_shared: Bool }

pub type SaveFile {
  path: Path,
  locked: Lock?,         // none if there's been no file to lock, as in a missing folder
  own: List<List<u8>>,   // what this game last read or saved, and what failed saves may have left
  saved: Progress?,      // what `own` gives back, or none if a failed save has left that in doubt
  is_due: Bool = false,  // a save was called for, so an empty file won't do even for a new game
}

fn has_name(file: io.File, path: Path) -> Bool {
  io.stat(path) is some(named) and named.is_same_file(file.stat())
}

// Makes the file if it's missing and can be made. Fails with `busy` if another game has it.
fn lock(path: Path) -> Lock {
  loop {
    if io.stat(path) is some(stat) and stat.kind != :file { fail io.error(path, :not_file) }
    (file, is_shared) = (io.open_to_write(path, durable: false), false) catch _ {
      (io.open(path), true)
    }

    file.lock(0s, shared: is_shared)

    // If not, another game has just saved, and this is the file that it let go of.
    if has_name(file, path) { return Lock { file, is_shared } }
  }
}

pub fn open(path: Path) -> (SaveFile, Progress) fails Refusal {
  {
    locked: Lock? = lock(path) catch io.Error { reason: :missing | :not_folder, .. } { none }
    contents = io.read(path) catch io.Error { reason: :missing | :not_folder, .. } { [] }
    found = progress.decode(contents) else fail Refusal.not_a_game
    (SaveFile { path, locked, own: [contents], saved: found }, found)
  } catch io.Error(e) {
    fail if e.reason is :busy { Refusal.in_use } else { Refusal.not_a_game }
  }
}

// Returns a new, locked file that's safely on the disk beside `path`, under a hidden name.
fn write_draft(folder: system.OpenFile, path: Path, contents: [u8]) -> io.File {
  name = path.name() else fail NotSaved {}
  :ok(handle) = Disk.draft(folder, name.bytes, :writable, none) else fail NotSaved {}
  draft = io.File.of(handle, path.display())
  {
    draft.lock(0s)
    draft.add(contents)
    draft.sync()
  } catch e {
    _ = Disk.unlink(draft.handle)  // If this fails too, the next save removes it.
    fail e
  }

  draft
}

// Fails if the file holds anything but this game's own work, since a save would erase that.
fn SaveFile.read_own(self) -> List<u8> {
  longest = @own.map(contents => contents.size).max() else panic("the file was read at the start")
  found = io.read(@path, max_bytes: longest)
  if not found.is_empty() and not @own.has(found) { fail NotSaved {} }
  found
}

// Returns what's in the file, or fails unless that's this game's to replace. The name can come to
// lead to a file that this game hasn't locked, as when its folder turns up or is put back.
fn SaveFile.reclaim(edit self) -> List<u8> {
  if @locked is some(held) and has_name(held.file, @path) { return @read_own() }

  locked = lock(@path)
  found = @read_own()
  @locked = locked
  found
}

// Fails, and goes on sharing the lock, if the file is still read-only or another reader has it.
fn SaveFile.stop_sharing(edit self) {
  if @locked?.is_shared == false { return }

  // It takes a handle that can write. That joins the lock first, so the file is never left free.
  file = io.open_to_write(@path, create: false, durable: false)
  file.lock(0s, shared: true)
  @locked = none
  file.lock(0s) catch e {
    file.lock(0s, shared: true)  // A lock that fails to change its kind is lost.
    @locked = Lock { file, is_shared: true }
    fail e
  }

  @locked = Lock { file, is_shared: false }
}

fn SaveFile.write(edit self, now: Progress) {
  _ = @reclaim()
  @stop_sharing()

  // A link stays, and the file that it leads to is replaced.
  target = match Disk.save_target(@path) {
    :same => copy @path
    :other(linked) => system.any_path(linked)
  }

  :ok(folder) = Disk.open_to_change(:path(target)) else fail NotSaved {}
  contents = now.encode().into_bytes()
  draft = write_draft(folder, target, contents)

  // Even a `publish` that fails may have put it there.
  @own.push_unique(contents)
  @saved = none
  :done = Disk.publish(draft.handle, even_if_canceled: true, stays_open: true) else fail NotSaved {}
  @locked = Lock { file: draft, is_shared: false }
  io.sync_parent(target)
  @own = [contents]
  @saved = now
}

fn SaveFile.is_up_to_date(edit self, now: Progress) -> Bool {
  found = @reclaim() catch io.Error { reason: :missing | :not_folder, .. } { [] }
  if found.is_empty() { now == Progress {} and not @is_due } else { @saved == now }
}

// Has the next `keep` fill an empty file, even if nothing has been played.
pub fn SaveFile.mark_unsaved(edit self) { @is_due = true }

// Saves the progress unless the file has it at this moment. Returns false if that fails.
pub fn SaveFile.keep(edit self, now: Progress) -> Bool {
  is_up_to_date = @is_up_to_date(now) catch _ { return false }
  if not is_up_to_date {
    @mark_unsaved()
    @write(now) catch _ { return false }
  }

  @is_due = false
  true
}
