// Keeps other games away from a save file. The lock is on the file itself, so it holds whatever
// name a second game gives.
import io

// Games that can only read a file share its lock. A game has to have it alone to save.
type Held { file: io.File, is_shared: Bool }

// It holds nothing if there's been no file to lock, as in a missing folder.
pub type FileLock { held: Held? }

fn has_name(file: io.File, path: Path) -> Bool {
  io.stat(path) is some(named) and named.is_same_file(file.stat())
}

pub fn FileLock.unheld() -> FileLock { FileLock { held: none } }

// Makes the file if it's missing and can be made. Fails with `busy` if another game has it.
pub fn FileLock.acquire(path: Path) -> FileLock {
  loop {
    if io.stat(path) is some(stat) and stat.kind != :file { fail io.error(path, :not_file) }
    (file, is_shared) = (io.open_to_write(path, durable: false), false) catch _ {
      (io.open(path), true)
    }

    file.lock(0s, shared: is_shared)

    // If not, another game has just saved, and this is the file that it let go of.
    if has_name(file, path) { return FileLock { held: Held { file, is_shared } } }
  }
}

// A name can come to lead to a file that isn't the locked one, as when another is moved over it.
pub fn FileLock.is_on(self, path: Path) -> Bool {
  @held is some(held) and has_name(held.file, path)
}

// Fails unless this game then has the file at `path` to itself. It goes on sharing the lock if the
// file is still read-only, or another reader has it.
pub fn FileLock.make_exclusive(edit self, path: Path) {
  if not @is_on(path) { fail io.error(path, :missing) }
  if @held?.is_shared == false { return }

  // It takes a handle that can write. That joins the lock first, so the file is never left free.
  file = io.open_to_write(path, create: false, durable: false)
  file.lock(0s, shared: true)
  @held = none
  file.lock(0s) catch e {
    file.lock(0s, shared: true)  // A lock that fails to change its kind is lost.
    @held = Held { file, is_shared: true }
    fail e
  }

  @held = Held { file, is_shared: false }
}

// Lets go of the old file for the one that has replaced it, which this game has locked already.
pub fn FileLock.move_to(edit self, take file: io.File) { @held = Held { file, is_shared: false } }
