// These tests run the real main on a simulated machine. Those that save are in saving.tests.
import server/scenarios { becomes_true, run_command, start_command }

pub fn with_game(scene: fn()) { scenarios.run(main, autostart: false, scene) }

// What a run prints after the welcome.
pub fn played(arguments: Str, input: Str = "") -> Text {
  run = run_command(arguments, input)
  expect run.exit_code == 0
  run.stdout.strip_prefix("{screens.welcome}\n\n") else panic("there's no welcome")
}

test "each line is answered as it arrives, until quit" with scenarios {
  with_game(() => {
    game = start_command("")
    expect becomes_true(1s, () => game.stdout().ends_with("as in A1 5:10.\n\n"))
    game.type_text("A 5:10\r\n")
    expect becomes_true(1s, () => game.stdout().contains("everything is warm!"))
    game.type_text("quit\n")
    expect game.wait_for_exit(1s) == 0
  })
}

test "the command line chooses the night, and the game ends with its input" with scenarios {
  with_game(() => {
    played = run_command("3", input: "nights")
    expect played.exit_code == 0 and played.stdout.contains("Night 3: Who has the bowl?")
    expect played.stdout.contains("night 7  The wedding breakfast")
    expect run_command("0").exit_code == 2
  })
}

test "nothing is read after quit" with scenarios {
  with_game(() => {
    expect played("", "A 5:10\nquit\nnext\n") == played("", "A 5:10")
  })
}
