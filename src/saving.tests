// These tests play with --save, through the real main on a simulated machine.
import file_details
import io
import server/scenarios {
  CommandResult, HostProcess, becomes_true, check_concurrent, main_host, read_file, run_command,
  start_command, write_file,
}
import ./main { played, with_game }
import ./samples { overwrite, saved_game }

fn start_game(arguments: Str) -> HostProcess {
  game = start_command(arguments)
  expect becomes_true(1s, () => game.stdout().contains("\nNight "))
  game
}

// Types a line, and returns its reply.
fn say(game: HostProcess, line: Str) -> Text {
  before = game.stdout().size
  game.type_text("{line}\n")
  expect becomes_true(1s, () => game.stdout().size > before)
  game.stdout()[before..]
}

fn warns(game: HostProcess, line: Str) -> Bool { say(game, line).ends_with("\n\nNot saved.\n\n") }

fn quit(game: HostProcess) {
  game.type_text("quit\n")
  expect game.wait_for_exit(1s) == 0
}

fn kill(game: HostProcess) {
  game.signal(:kill)
  _ = game.wait_for_exit(1s)
}

fn on_disk(change: fn() fails io.Error) {
  main_host()
    .run_function(() => change() catch e { panic("the scene's disk can't be changed: {e}") })
}

// A simulated machine starts with one empty folder, and no files.
fn files() -> List<Text> {
  entries = main_host().run_function(() => io.list(".") catch _ { panic("there's no listing") })
  entries.filter(entry => entry.stat.kind == :file).map(entry => "{entry.name}")
}

fn contents_of(name: Str) -> Text { read_file(name) else panic("the file is missing") }

fn expect_refused(name: Str, reason: Str) {
  before = read_file(name)
  expect run_command("--save {name} 2", input: "A 5:10")
    == CommandResult { exit_code: 1, stderr: "{name} {reason}\n" }
  expect read_file(name) == before
}

// Coming back

test "without --save, no file is written" with scenarios {
  with_game(() => {
    _ = played("", "A 5:10")
    expect files().is_empty()
  })
}

test "a saved game opens on its night, with every night's times, drops and stars" with scenarios {
  with_game(() => {
    moves = """
      A1 3:45 A2 4:30 A3 5:10 B1 4:30 B2 5:10 B3 5:35 C1 5:10 C2 5:25 C3 5:40
      drop B
      night 2
      drop A
      B1 5:07
      """
    first = played("--save game 3", moves)
    expect first == played("3", moves)

    second = played("--save game", "undo\nnights\nnight 3")
    expect second.starts_with("Night 2: One oven, two heats\n")
    expect second.contains("Still to place: B2 B3\n\nThere's nothing to undo.\n\n")
    expect second.contains("two heats  (started)\n  night 3  Who has the bowl?  ***\n")
    expect second.ends_with("\nStars: 2 of 3.\n\n")
    expect first + second.replace("There's nothing to undo.\n\n", "")
      == played("3", "{moves}\nshow\nnights\nnight 3")
    expect played("--save game").starts_with("Night 3: ")
    expect files() == ["game"]
  })
}

test "a game that an earlier version saved still opens" with scenarios {
  with_game(() => {
    write_file("bakery", saved_game)
    moves = """
      A 5:10
      night 3
      drop C
      A1 3:45 A2 4:30 A3 5:10 B1 4:30 B2 5:10 B3 5:35
      night 2
      drop A
      B1 5:07
      """
    expect played("", moves) + played("--save bakery", "nights\nnext")
      == played("", "{moves}\nshow\nnights\nnext")
  })
}

test "a starting night is saved, and keeps the other nights" with scenarios {
  with_game(() => {
    if each(true, false) { write_file("game", "") }
    expect played("--save game", "A 5:10") == played("", "A 5:10")
    expect played("--save game 12", "undo") == played("12", "undo")
    expect played("--save game") == played("12")
    expect played("--save game 1").ends_with("\nStars: 3 of 3.\n\n")
  })
}

test "a file that isn't a saved game is refused, and left as it is" with scenarios {
  with_game(() => {
    write_file("list.txt", "flour\neggs\n")
    expect_refused("list.txt", "isn't a saved game")

    _ = played("--save game", "A 5:10")
    whole = contents_of("game")
    write_file("cut", whole[..whole.size - 1])
    expect_refused("cut", "isn't a saved game")

    write_file("folder/game", whole)
    expect_refused("folder", "isn't a saved game")

    main_host().edit_disk(disk => disk.denied = ["game"])
    expect_refused("game", "isn't a saved game")
  })
}

// One game at a time

test "a file is in use from the start of a game to its end, and other files aren't" with scenarios {
  with_game(() => {
    game = start_game("--save game")
    expect_refused("game", "is in use")
    expect say(game, "A 5:10").ends_with("Stars: 3 of 3.\n\n")
    expect_refused(each("game", "./game"), "is in use")
    expect played("--save other 2") == played("2")

    kill(game)
    expect played("--save game").ends_with("Stars: 3 of 3.\n\n")
  })
}

test "a file that can't be written is played, unless another game has it" with scenarios {
  with_game(() => {
    game = start_game("--save game 2")
    on_disk(() => file_details.chmod("game", 0o444))
    expect_refused("game", "is in use")
    quit(game)
    expect played("--save game", "drop A") == played("2", "drop A") + "Not saved.\n\n"
  })
}

test "a game has its file from the start, even if it can only read it" with scenarios {
  with_game(() => {
    _ = played("--save bakery", "A1 5:10")
    on_disk(() => file_details.chmod("bakery", 0o444))
    game = start_game("--save bakery")
    shown = say(game, "show")
    expect not shown.contains("Not saved.") and warns(game, "A 5:10")
    expect played("--save bakery") == shown  // A second game that can only read it may play.

    on_disk(() => file_details.chmod("bakery", 0o644))
    expect_refused("bakery", "is in use")
    expect not warns(game, "show")
    kill(game)
    expect played("--save bakery").ends_with("Stars: 3 of 3.\n\n")
  })
}

test "a link to a saved game is the same file, and stays a link" with scenarios {
  with_game(() => {
    on_disk(() => file_details.make_symlink("game", "link"))
    (name, alias) = each(("game", "link"), ("link", "game"))
    game = start_game("--save {name}")
    _ = say(game, "A 5:10")
    expect_refused(alias, "is in use")
    quit(game)
    expect played("--save {alias}").ends_with("Stars: 3 of 3.\n\n")
  })
}

test "a hard link becomes a separate copy at the first save" with scenarios {
  with_game(() => {
    game = start_game("--save game 2")
    on_disk(() => file_details.make_hard_link("game", "other"))
    _ = say(game, "show")
    expect_refused("other", "is in use")
    _ = say(game, "drop A")
    expect played("--save other") == played("2")
    quit(game)
  })
}

test "a game that couldn't save doesn't erase what another has saved since" with scenarios {
  with_game(() => {
    late = start_game("--save home/game 2")
    on_disk(() => io.make_folders("home"))
    other = start_game("--save home/game")
    expect warns(late, "drop A")
    _ = say(other, "A 5:10")
    shown = say(other, "show")
    quit(other)

    expect say(late, "B 5:00").ends_with("Stars: 2 of 3.\n\nNot saved.\n\n")
    expect played("--save home/game") == shown
  })
}

test "two games that start at any moment take turns, and neither's progress is lost"
    with scenarios {
  set_time_limit(120s)
  with_game(() => {
    if each(false, true) { _ = played("--save game 3", "drop A") }
    check_concurrent(
      "--save game 1",
      "--save game 2",
      reads: ["--save game"],
      busy: ["is in use"],
      first_input: "A 5:10\nnights\n",
      second_input: "drop A\nnights\n",
    )
  })
}

// A file that's lost or replaced during play

test "a file that's deleted or emptied is saved again by any line" with scenarios {
  with_game(() => {
    is_won_earlier = each(false, true)
    if is_won_earlier { _ = played("--save bakery", "A 5:10") }
    game = start_game("--save bakery")
    if not is_won_earlier { _ = say(game, "A 5:10") }
    shown = say(game, "show") + say(game, "nights")

    if each(true, false) {
      on_disk(() => io.remove("bakery"))
    } else {
      on_disk(() => overwrite("bakery", ""))
    }

    expect not warns(game, each("nights", "hint", "nonsense"))
    kill(game)
    expect played("--save bakery", "nights") == shown and shown.contains("  ***\n")
  })
}

test "saving goes on when the file is put back, or a copy of it" with scenarios {
  with_game(() => {
    on_disk(() => io.make_folders("home"))
    game = start_game("--save home/game 2")
    on_disk(() => io.rename("home", "away"))
    expect warns(game, "drop A")
    if each(true, false) {
      on_disk(() => io.rename("away", "home"))
    } else {
      write_file("home/game", contents_of("away/game"))
    }

    shown = say(game, "show")
    quit(game)
    expect played("--save home/game") == shown
  })
}

test "a file that's copied away and back is still this game's" with scenarios {
  with_game(() => {
    game = start_game("--save bakery")
    _ = say(game, "A 5:10")
    own = contents_of("bakery")
    if each(true, false) {
      on_disk(() => io.save("bakery", own))
    } else {
      on_disk(() => overwrite("bakery", own))
    }

    expect not warns(game, each("next", "show"))
    expect_refused("bakery", "is in use")
    expect not warns(game, "night 2")
    kill(game)
    expect played("--save bakery") == played("2")
  })
}

test "a backup or text that's copied over the file isn't overwritten" with scenarios {
  with_game(() => {
    _ = played("--save backup", "A 5:10")
    copied = each(contents_of("backup"), "flour\n")
    game = start_game("--save bakery 2")
    on_disk(() => overwrite("bakery", copied))
    expect warns(game, "A1 5:00")
    quit(game)
    expect read_file("bakery") == copied
  })
}

test "while the file holds something else, every reply warns, and saving resumes once it's gone"
    with scenarios {
  with_game(() => {
    _ = played("--save other 2", "drop A")
    game = start_game("--save bakery")
    _ = say(game, "A 5:10")
    put = each(contents_of("other"), "flour", contents_of("bakery").replace("310", "311"))
    if each(true, false) {
      on_disk(() => io.save("bakery", put))
    } else {
      on_disk(() => overwrite("bakery", put))
    }

    expect warns(game, "show") and warns(game, "A1 +1") and warns(game, "nonsense")
    expect read_file("bakery") == put

    on_disk(() => io.remove("bakery"))
    expect not warns(game, "chart")
    kill(game)
    back = played("--save bakery", "nights")
    expect back.contains(" at 5:11\n  A2 ") and back.contains("  ***\n")
  })
}

test "every reply warns while the name leads to nothing that a game could open" with scenarios {
  with_game(() => {
    game = start_game("--save bakery 2")
    obstacle = each("folder", "pipe", "device", "unreadable")
    on_disk(() => {
      if obstacle != "unreadable" { io.remove("bakery") }
      match obstacle {
        "folder" => io.make_folders("bakery")
        "pipe" => file_details.make_pipe("bakery", 0o644)
        "device" => file_details.make_symlink("/dev/null", "bakery")
        else => file_details.chmod("bakery", 0o200)
      }
    })

    expect warns(game, "show") and warns(game, "next")
    on_disk(() => io.remove("bakery"))
    expect not warns(game, "show")
    quit(game)
    expect played("--save bakery") == played("3")
  })
}

test "quit doesn't look at the file" with scenarios {
  with_game(() => {
    game = start_game("--save bakery 2")
    shown = game.stdout()
    on_disk(() => io.remove("bakery"))
    quit(game)
    expect game.stdout() == shown and files().is_empty()
  })
}

// Saves that fail

test "in a missing folder, play goes on, and each screen says that it's not saved" with scenarios {
  with_game(() => {
    screen = played("--save nowhere/game 2", "drop A\ndrop B")
    expect screen.replace("Not saved.\n\n", "") == played("2", "drop A\ndrop B")
    expect screen.contains("as in A1 4:55.\n\nNot saved.\n\nA Muffins (dropped)\n")
    expect screen.ends_with(
      "B3\n\nNot saved.\n\nYou can drop two orders at most, and must keep one.\n\nNot saved.\n\n"
    )
    expect played("--save nowhere/game 1") == played("") + "Not saved.\n\n"
    expect played("--save nowhere/game 1", "nights").ends_with("up again.\n\nNot saved.\n\n")
    expect played("--save nowhere/game", "A 5:10") == played("", "A 5:10") + "Not saved.\n\n"
  })
}

test "saving starts once a missing folder is made, and goes on if that's removed and made again"
    with scenarios {
  with_game(() => {
    game = start_game("--save home/game 2")
    for line in ["drop A", "B1 5:07"] {
      on_disk(() => io.remove_tree("home"))
      expect warns(game, line)
      on_disk(() => io.make_folders("home"))
      expect not say(game, "chart").contains("Not saved.")
      expect_refused("home/game", "is in use")
    }

    shown = say(game, "show")
    quit(game)
    expect played("--save home/game") == shown
  })
}

test "saving is tried on each line until it works again" with scenarios {
  with_game(() => {
    game = start_game("--save game 2")
    before = read_file("game")
    scenarios.set_disk_fault(each(:full, :error))
    expect say(game, "drop A").ends_with("B1 B2 B3\n\nNot saved.\n\n")
    expect say(game, "flour").ends_with("the commands.\n\nNot saved.\n\n")
    expect read_file("game") == before and files() == ["game"]
    expect_refused("game", "is in use")

    scenarios.set_disk_fault(:ok)
    shown = say(game, "show")
    quit(game)
    expect played("--save game") == shown
  })
}

test "whatever fails, the file opens with what was last shown as saved, or the next line's work"
    with scenarios {
  set_time_limit(120s)
  with_game(() => {
    // Each line's reply has one chart, and leaves a different game.
    lines = ["drop A", "B 5:00", "restore A"]
    games = List.filled_by(lines.size + 1, count => {
      _ = played("--save {count} 2", lines[..count].join("\n"))
      played("--save {count}", "nights")
    })

    _ = played("--save game 2")
    var output = ""
    simulate(() => { output = run_command("--save game", lines.join("\n")).stdout })
    if each(false, true) { scenarios.power_loss() }

    replies = output.split_text("(two columns are five minutes)").list()[1..]
    saved =
      replies.find_last_where(reply => not reply.contains("Not saved.")).map(at => at + 1) else 0
    expect games[saved..min(replies.size + 2, games.size)].has(played("--save game", "nights"))
  })
}

test "whatever fails as a new game is first saved, the file still opens" with scenarios {
  with_game(() => {
    var output = ""
    simulate(() => { output = run_command("--save game 2").stdout })
    opened = played("--save game")
    if output.ends_with("as in A1 4:55.\n\n") {
      expect opened == played("2")
    } else {
      expect opened == played("2") or opened == played("")
    }
  })
}
