// These tests run the real main on a simulated machine.
import server/scenarios { becomes_true, run_command, start_command }

fn with_game(scene: fn()) { scenarios.run(main, autostart: false, scene) }

test "each line is answered as it arrives, until quit" with scenarios {
  with_game(() => {
    game = start_command("")
    expect becomes_true(1s, () => game.stdout().ends_with("as in A1 5:10.\n\n"))
    game.type_text("A 5:10\r\n")
    expect becomes_true(1s, () => game.stdout().contains("everything is warm!"))
    game.type_text("quit\n")
    expect game.wait_for_exit(1s) == 0
  })
}

test "the command line chooses the night, and the game ends with its input" with scenarios {
  with_game(() => {
    played = run_command("3", input: "nights")
    expect played.exit_code == 0 and played.stdout.contains("Night 3: Who has the bowl?")
    expect played.stdout.contains("night 7  The wedding breakfast")
    expect run_command("0").exit_code == 2
  })
}
