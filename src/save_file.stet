// Keeps the player's progress in a file, which one game has at a time.
import io
import ./draft { Draft }
import ./file_lock { FileLock }
import ./progress { Progress }

pub table Refusal | message: Str {
  not_a_game      | "isn't a saved game"
  in_use          | "is in use"
}

data NotSaved {}

pub type SaveFile {
  path: Path,
  lock: FileLock,
  own: List<List<u8>>,   // what this game last read or saved, and what failed saves may have left
  saved: Progress?,      // what `own` gives back, or none if a failed save has left that in doubt
  is_due: Bool = false,  // a save was called for, so an empty file won't do even for a new game
}

pub fn open(path: Path) -> (SaveFile, Progress) fails Refusal {
  {
    lock = FileLock.acquire(path) catch io.Error { reason: :missing | :not_folder, .. } {
      FileLock.unheld()
    }

    contents = io.read(path) catch io.Error { reason: :missing | :not_folder, .. } { [] }
    found = progress.decode(contents) else fail Refusal.not_a_game
    (SaveFile { path, lock, own: [contents], saved: found }, found)
  } catch io.Error(e) {
    fail if e.reason is :busy { Refusal.in_use } else { Refusal.not_a_game }
  }
}

// Fails if the file holds anything but this game's own work, since a save would erase that.
fn SaveFile.read_own(self) -> List<u8> {
  longest = @own.map(contents => contents.size).max() else panic("the file was read at the start")
  found = io.read(@path, max_bytes: longest)
  if not found.is_empty() and not @own.has(found) { fail NotSaved {} }
  found
}

// Returns what's in the file, or fails unless that's this game's to replace. The name can come to
// lead to a file that this game hasn't locked, as when its folder turns up or is put back.
fn SaveFile.reclaim(edit self) -> List<u8> {
  if @lock.is_on(@path) { return @read_own() }

  lock = FileLock.acquire(@path)
  found = @read_own()
  @lock = lock
  found
}

fn SaveFile.write(edit self, now: Progress) {
  _ = @reclaim()
  @lock.make_exclusive(@path)
  contents = now.encode().into_bytes()
  draft = Draft.write(@path, contents)

  // Even a `publish` that fails may have put it there.
  @own.push_unique(contents)
  @saved = none
  draft.publish(edit @lock)
  @own = [contents]
  @saved = now
}

fn SaveFile.is_up_to_date(edit self, now: Progress) -> Bool {
  found = @reclaim() catch io.Error { reason: :missing | :not_folder, .. } { [] }
  if found.is_empty() { now == Progress {} and not @is_due } else { @saved == now }
}

// Has the next `keep` fill an empty file, even if nothing has been played.
pub fn SaveFile.mark_unsaved(edit self) { @is_due = true }

// Saves the progress unless the file has it at this moment. Returns false if that fails.
pub fn SaveFile.keep(edit self, now: Progress) -> Bool {
  is_up_to_date = @is_up_to_date(now) catch _ { return false }
  if not is_up_to_date {
    @mark_unsaved()
    @write(now) catch _ { return false }
  }

  @is_due = false
  true
}
