// These tests run the real main on a simulated machine.
import server/scenarios { becomes_true, run_command, start_command }

fn with_program(scene: fn()) { scenarios.run(main, autostart: false, scene) }

const twelve_moves: Text = "note\n" + "haul 1\n".repeat(11)

fn transcript(input: Str) -> Text {
  outcome = run_command("--seed 7", input: input)
  expect outcome.exit_code == 0 and outcome.stderr == ""
  outcome.stdout
}

fn ending(input: Str) -> Text {
  output = transcript(input)
  output.cut_text("The washing comes in").1 else panic("the game didn't reach its finale")
}

test "a seed repeats a whole game" with scenarios {
  with_program(() => {
    output = transcript(twelve_moves + "me\ndov\nb\n")
    expect output.count("=== Round") == 12
    expect output.count(" guessed it.") + output.count(" wrongly ") == 12

    // In this deal Bruno loves you, Cleo loves Bruno and Dov loves Cleo.
    expect output.count("You guessed it.") == 1
    expect output.contains("You wrongly suspected Dov.")
    expect output.contains("You wrongly suspected Bruno.")
    expect output == transcript(twelve_moves + "me\ndov\nb\n")
  })
}

test "mistakes and free commands cost neither a turn nor a guess" with scenarios {
  with_program(() => {
    clumsy = "\ndance\nhaul 4\nsearch\nhelp\nlook\nclues\n{twelve_moves}bruno\nzed\nme\ndov\nb\n"
    expect ending(clumsy) == ending(twelve_moves + "me\ndov\nb\n")
    expect transcript(clumsy).contains("\nNothing hangs outside your window.\n")
    expect transcript(clumsy).count("Type one of those three.") == 2
    expect transcript(clumsy).count("Where they have hauled") == 2
  })
}

test "leaving early reveals nothing" with scenarios {
  with_program(() => {
    inputs: List<Text> = [
      "",
      "quit\n" + twelve_moves,
      twelve_moves,
      twelve_moves + "quit\na\na\na\n",
    ]
    for input in inputs {
      expect transcript(input)
        .ends_with("keeps their secrets.\n(To play this deal again: --seed 7)\n")
      expect not transcript(input).contains("The washing comes in")
    }
  })
}

test "each question is printed before its answer is read" with scenarios {
  with_program(() => {
    process = start_command("")
    expect becomes_true(1s, () => process.stdout().contains("Your move?"))
    process.type_text("decoy\n")
    expect becomes_true(1s, () => process.stdout().contains("Round 2 of 12"))
    process.close_input()
    expect process.wait_for_exit(1s) == 0
  })
}

test "a seed has to be a number" with scenarios {
  with_program(() => { expect run_command("--seed soon").exit_code == 2 })
}
