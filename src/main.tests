// These tests run the real main on a simulated machine. Those that save are in saving.tests.
import server/scenarios { becomes_true, run_command, start_command }

pub fn with_game(scene: fn()) { scenarios.run(main, autostart: false, scene) }

// What a run prints after the welcome.
pub fn played(arguments: Str, input: Str = "") -> Text {
  run = run_command(arguments, input)
  expect run.exit_code == 0
  run.stdout.strip_prefix("{screens.welcome}\n\n") else panic("there's no welcome")
}

test "README.md's example wins night 2, as shown there" with scenarios {
  with_game(() => {
    ending = """
                    5:00  5:15  5:30  5:45  6:00
      A Muffins  |A1====A2==A3######~~~~~~~~|
      B Scones   |  .   B1==~~B2====B3####~~|
                 |--------------------------|
      Ana        |A1====A2==  B2====  .     |
      Ben        |  .   B1==    .     .     |
      Bowl 1     |A1====B1==~~  .     .     |
      Shelf 1    |  .     . A3######B3####  |
      Shelf 2    |  .     .     .     .     |
      Oven heat  |  .     . 180-----220---  |
      = hands   # oven   ~ waiting   ! clash   (two columns are five minutes)

           (   )   (   )
            )  (    )  (        Six o'clock, and everything is warm!
          (_/_/_/_/_/_/_/_)

      Ben puts out the muffins and scones, and Ana opens the door. Type next for
      another night.
      Stars: 3 of 3.
      """
    expect played("2", "A 4:55 B 5:10\n").ends_with("\n\n{ending}\n\n")
  })
}

test "each line is answered as it arrives, until quit" with scenarios {
  with_game(() => {
    game = start_command("")
    expect becomes_true(1s, () => game.stdout().ends_with("as in A1 5:10.\n\n"))
    game.type_text("A 5:10\r\n")
    expect becomes_true(1s, () => game.stdout().contains("everything is warm!"))
    game.type_text("quit\n")
    expect game.wait_for_exit(1s) == 0
  })
}

test "the command line chooses the night, and the game ends with its input" with scenarios {
  with_game(() => {
    played = run_command("3", input: "nights")
    expect played.exit_code == 0 and played.stdout.contains("Night 3: Who has the bowl?")
    expect played.stdout.contains("night 7  The wedding breakfast")
    expect run_command("0").exit_code == 2
  })
}

test "nothing is read after quit" with scenarios {
  with_game(() => {
    expect played("", "A 5:10\nquit\nnext\n") == played("", "A 5:10")
  })
}
