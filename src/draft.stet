// Replaces a locked file, all at once. `io.save` would leave the new file unlocked for a moment, so
// this takes the same steps itself, and locks the new file before it has the name.
import io
import system
import ./file_lock { FileLock }

pub data NotReplaced {}

// A new, locked file that's safely on the disk beside `target`, under a hidden name. Its folder has
// to stay open until it's published.
pub type Draft { file: io.File, folder: system.OpenFile, target: Path }

pub fn Draft.write(path: Path, contents: [u8]) -> Draft {
  // A link stays, and the file that it leads to is replaced.
  target = match Disk.save_target(path) {
    :same => copy path
    :other(linked) => system.any_path(linked)
  }

  :ok(folder) = Disk.open_to_change(:path(target)) else fail NotReplaced {}
  name = target.name() else fail NotReplaced {}
  :ok(handle) = Disk.draft(folder, name.bytes, :writable, none) else fail NotReplaced {}
  file = io.File.of(handle, target.display())
  {
    file.lock(0s)
    file.add(contents)
    file.sync()
  } catch e {
    _ = Disk.unlink(file.handle)  // If this fails too, the next save removes it.
    fail e
  }

  Draft { file, folder, target }
}

// Puts the draft in the old file's place, and moves the lock to it. Even if this fails, the draft
// may be there.
pub fn Draft.publish(take self, edit lock: FileLock) {
  :done = Disk.publish(@file.handle, even_if_canceled: true, stays_open: true)
    else fail NotReplaced {}
  lock.move_to(take @file)
  io.sync_parent(@target)
}
