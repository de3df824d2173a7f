import server/scenarios { run_command }

fn with_demo(scene: fn()) { scenarios.run(main, autostart: false, scene) }

test "a puzzle is played to its end, with a hint, a typo and a wrong press" with scenarios {
  with_demo(() => {
    played = run_command("7", input: "?\nz9\nA1\na1\nd1\nc2\nb4\ne4\na5\nc5\n")
    expect played.exit_code == 0
    expect played.stdout.starts_with("Puzzle 7 takes 6 presses.")
    expect played.stdout.contains("5 # # # # #\nTry d1.\nThe switches are a1 to e5.\n")
    expect played.stdout.ends_with("5 . . . . .\nLights out, in 8 presses!\n")
  })
}

// The last switch is redundant, so `Game.hint` would never suggest pressing it again.
test "a hint leads back the short way" with scenarios {
  with_demo(() => {
    played = run_command("7", input: "e5\nd1\nc2\nb4\ne4\na5\nc5\n?\ne5\n")
    expect played.stdout.contains("Try e5.\n")
    expect played.stdout.ends_with("Lights out, in 8 presses!\n")
  })
}

test "the player can leave at any time" with scenarios {
  with_demo(() => expect run_command("", input: "?\n").exit_code == 0)
}

test "a seed has to be a number" with scenarios {
  with_demo(() => expect run_command("soon").exit_code == 2)
}
