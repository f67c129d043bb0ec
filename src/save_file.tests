import system { FakeDisk }

with Fs, Disk, FileInfo, FileControl = FakeDisk.new()

test "a game that opened the file just before another saved it still finds it in use" {
  var (first, _) = open("game")
  stale = io.open_to_write("game")
  expect first.keep(Progress { night: 2 })

  Disk.open.answer_next(:ok(stale.into_handle()))
  expect open("game") fails Refusal.in_use
  expect first.keep(Progress { night: 3 })
}

test "a save that failed is due again, even if the change is taken back" {
  var (file, found) = open("game")
  expect file.keep(found) and io.read("game").is_empty()

  Fs.free_bytes = 0
  expect not file.keep(Progress { night: 2 })
  expect not file.keep(found)
  Fs.free_bytes = 1_000_000
  expect file.keep(found) and io.read("game") == found.encode().bytes
}
