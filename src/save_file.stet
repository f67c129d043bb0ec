// Keeps the player's progress in a file, and decides when that has to be written or left alone.
import io
import ./draft { Draft }
import ./file_lock { FileLock }
import ./progress { Progress }

pub table Refusal | message: Str {
  not_a_game      | "isn't a saved game"
  in_use          | "is in use"
}

// A file's bytes, and the progress that they give back.
data Save { contents: List<u8>, progress: Progress }

pub type SaveFile {
  path: Path,
  lock: FileLock,
  last: Save,                        // what this game last read or saved
  unconfirmed: List<List<u8>> = [],  // what failed saves may have put in the file since then
  owes_starting_night: Bool,         // a starting night was given, and the file may not have it yet
  owes_retry: Bool = false,          // a save failed, and the file hasn't been up to date since
}

// What a look at the file finds.
type Found =
  | nothing         // it's missing or empty
  | last_save       // it's just as this game last read or saved it
  | in_doubt        // it's this game's own, but a failed save may or may not have reached the disk
  | something_else  // this includes a file that can't be read, or that another game has

pub fn open(path: Path, has_starting_night: Bool = false) -> (SaveFile, Progress) fails Refusal {
  {
    lock = FileLock.acquire(path) catch io.Error { reason: :missing | :not_folder, .. } {
      FileLock.unheld()
    }

    contents = io.read(path) catch io.Error { reason: :missing | :not_folder, .. } { [] }
    saved = progress.decode(contents) else fail Refusal.not_a_game
    last = Save { contents, progress: saved }
    (SaveFile { path, lock, last, owes_starting_night: has_starting_night }, saved)
  } catch io.Error(e) {
    fail if e.reason is :busy { Refusal.in_use } else { Refusal.not_a_game }
  }
}

// Looks at the file, and saves if that's needed and erases nothing. Returns whether the file then
// gives back this progress.
pub fn SaveFile.keep(edit self, now: Progress) -> Bool {
  needs_saving = match @lock_and_read() {
    :nothing => now.has_anything_to_keep() or @owes_starting_night or @owes_retry
    :last_save => now != @last.progress
    :in_doubt => true
    :something_else => return false
  }

  if needs_saving {
    @save(now) catch _ {
      @owes_retry = true
      return false
    }
  }

  @owes_starting_night = false
  @owes_retry = false
  true
}

// If the name no longer leads to the locked file, the lock moves to the one that's there, unless
// that holds something else. A missing file is made, so that a second game finds it in use.
fn SaveFile.lock_and_read(edit self) -> Found {
  {
    if @lock.is_on(@path) { return @read() }

    lock = FileLock.acquire(@path)
    found = @read()
    if found != :something_else { @lock = lock }
    found
  } catch io.Error(e) {
    if e.reason is :missing | :not_folder { :nothing } else { :something_else }
  }
}

fn SaveFile.read(self) -> Found {
  // A file that's longer than any of this game's own is something else, so the read fails early.
  longest = max(@last.contents.size, @unconfirmed.map(contents => contents.size).max() else 0)
  contents = io.read(@path, max_bytes: longest)
  if contents.is_empty() { return :nothing }
  if contents != @last.contents and not @unconfirmed.has(contents) { return :something_else }
  if @unconfirmed.is_empty() { :last_save } else { :in_doubt }
}

fn SaveFile.save(edit self, now: Progress) {
  @lock.make_exclusive(@path)
  contents = now.encode().into_bytes()
  draft = Draft.write(@path, contents)
  @unconfirmed.push_unique(contents)
  draft.publish(edit @lock)
  @unconfirmed = []
  @last = Save { contents, progress: now }
}
