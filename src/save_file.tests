import file_details
import system { FakeDisk }
import ./samples { overwrite }

with Fs, Disk, FileInfo, FileControl = FakeDisk.new()

test "a game that opened the file just before another saved it still finds it in use" {
  var (first, _) = open("game")
  stale = io.open_to_write("game")
  expect first.keep(Progress { night: 2 })

  Disk.open.answer_next(:ok(stale.into_handle()))
  expect open("game") fails Refusal.in_use
  expect first.keep(Progress { night: 3 })
}

test "a starting night fills an empty file once, even if something else was there for a while" {
  var (file, found) = open("game", has_starting_night: true)
  if each(false, true) {
    io.save("game", "flour")
    expect not file.keep(found)
    io.remove("game")
  }

  expect file.keep(found) and io.read("game") == found.encode().bytes
  io.remove("game")
  expect file.keep(found) and io.read("game").is_empty()
}

test "a save to an empty file that failed is tried again, even if the change is taken back" {
  var (file, found) = open("game")
  expect file.keep(found) and io.read("game").is_empty()

  Fs.free_bytes = 0
  expect not file.keep(Progress { night: 2 })
  expect not file.keep(found)
  Fs.free_bytes = 1_000_000
  expect file.keep(found) and io.read("game") == found.encode().bytes
}

test "a file that's up to date isn't written again, even for a starting night or after a failure" {
  io.save("game", Progress { night: 2 }.encode())
  stat = io.stat("game")
  var (file, found) = open("game", has_starting_night: true)
  expect file.keep(found) and io.stat("game") == stat

  Fs.free_bytes = 0
  expect not file.keep(Progress { night: 3 })
  Fs.free_bytes = each(0, 1_000_000)
  expect file.keep(found) and io.stat("game") == stat
}

test "wherever two saves in a row fail, the game still knows its own file" {
  var (file, _) = open("game")
  expect file.keep(Progress { night: 2 })
  for night in [3, 4] {
    calls = each(0..=30)
    Fs.failing_calls = [calls]
    is_saved = file.keep(Progress { night })
    if calls == 30 { expect is_saved and not Fs.failing_calls.is_empty() }  // No call was left out.
  }

  Fs.failing_calls = []
  now = Progress { night: each(2, 5) }
  expect file.keep(now) and io.read("game") == now.encode().bytes
}

// With so few games, a line often changes nothing, and two games differ in just one digit.
type FewNights = Int where 1 <= it <= 3

type Contents = empty | text | game(FewNights) | as_it_was | as_it_was_and_more
type Step = answer(FewNights) | remove | move_over(Contents) | copy_over(Contents)

fn Contents.bytes(self, own: [u8]) -> List<u8> {
  match self {
    :empty => []
    :text => copy "flour".bytes
    :game(night) => Progress { night }.encode().into_bytes()
    :as_it_was => own
    :as_it_was_and_more => concat([own, "\n"])
  }
}

fn file_contents() -> List<u8> {
  io.read("game") catch io.Error { reason: :missing, .. } { [] }
}

// `own` is what the game last read or saved.
fn check_answer(edit file: SaveFile, now: Progress, edit own: List<u8>) {
  before = file_contents()
  stat = io.stat("game")
  is_saved = file.keep(now)
  after = file_contents()
  if not before.is_empty() and before != own {
    expect not is_saved and after == before and io.stat("game") == stat
    return
  }

  expect is_saved and progress.decode(after) == now
  expect open("game") fails Refusal.in_use
  if progress.decode(before) == now {
    expect after == before and (stat is none or io.stat("game") == stat)
  } else {
    own = after
  }
}

test "whatever is done to the file, the game saves or warns, and overwrites only its own" (
  start: FewNights?,
  steps: List<Step>,
) {
  if start is some(night) { io.save("game", Progress { night }.encode()) }
  var (file, _) = open("game")
  var own = file_contents()
  for step in steps {
    match step {
      :answer(night) => check_answer(edit file, Progress { night }, edit own)
      :remove => io.remove("game")
      :move_over(contents) => io.save("game", contents.bytes(own))
      :copy_over(contents) => overwrite("game", contents.bytes(own))
    }
  }
}

type Seat = Int where 0 <= it <= 2
type Turn = start_or_quit(Seat) | change(Seat) | flip_mode

test "whoever starts, saves or quits, games share a file only while they can only read it" (
  turns: List<Turn>,
) {
  io.save("game", "")
  file_details.chmod("game", 0o444)
  var games: List<SaveFile?> = [none, none, none], is_writable = false, writer: Seat? = none
  for index, turn in turns {
    running = games.count(game => game is not none)
    match turn {
      :start_or_quit(seat) if games[seat] is not none => {
        games[seat] = none
        if writer == seat { writer = none }
      }
      :start_or_quit(seat) => if running == 0 or (not is_writable and writer is none) {
        games[seat] = open("game").0
        if is_writable { writer = seat }
      } else {
        expect open("game") fails Refusal.in_use
      }
      :change(seat) => if edit games[seat] is some(file) {
        is_saved = file.keep(Progress { night: index + 2 })
        expect is_saved == (is_writable and running == 1)
        if is_saved { writer = seat }
      }
      :flip_mode => {
        is_writable = not is_writable
        file_details.chmod("game", if is_writable { 0o644 } else { 0o444 })
      }
    }
  }
}
