// The command line. players.tests has more on reading a list of names.
import server/scenarios { run_command }
import ./main { printed, transcript, twelve_moves, with_program }

test "--help lists the options" with scenarios {
  usage = """
    usage: clothesline [options]
    Notes on the Clothesline: get your love notes to the right window, and don't be found out.
      --seed N         the same seed and the same moves give the same game
      --players NAMES  the neighbors that people play, as in ada,cleo (ada by default)
      -h, --help

    """
  with_program(() => { expect printed("--help", "") == usage })
}

test "a seed repeats a whole game" with scenarios {
  with_program(() => {
    output = transcript(twelve_moves + "me\ndov\nb\n")
    expect output.count("=== Round") == 12
    expect output.count(" guessed it.") + output.count(" wrongly ") == 12

    // In this deal Bruno loves you, Cleo loves Bruno and Dov loves Cleo.
    expect output.count("You guessed it.") == 1
    expect output.contains("You wrongly suspected Dov.")
    expect output.contains("You wrongly suspected Bruno.")
    expect output == transcript(twelve_moves + "me\ndov\nb\n")
  })
}

test "a game with no seed gets a new one, which plays it again" with scenarios {
  with_program(() => {
    input = twelve_moves + "me\nme\nme\n"
    output = run_command("", input: input).stdout
    seed = output.cut_text("--seed ").1?.trim_suffix(")\n") else panic("no seed was printed")
    expect run_command("--seed {seed}", input: input).stdout == output
    expect run_command("", input: input).stdout != output
  })
}

test "a seed has to be a number" with scenarios {
  with_program(() => {
    outcome = run_command("--seed soon")
    expect outcome.exit_code == 2 and outcome.stdout == "" and outcome.stderr.contains("--seed")
  })
}

test "a bad list of players is an error that names the option" with scenarios {
  list = each("''", "ada,", "'ada, '", "ada,zed", "ada,cleo,Ada", "")
  with_program(() => {
    outcome = run_command("--seed 7 --players {list}")
    expect outcome.exit_code == 2 and outcome.stdout == "" and outcome.stderr.contains("--players")
  })
}

test "an option that's given twice is an error that names it, and no game starts" with scenarios {
  repeats: List<(Text, Text)> = [
    ("--players ada --players cleo", "--players"),
    ("--players=ada --seed 7 --players ada", "--players"),
    ("--seed 7 --seed=7", "--seed"),
    ("--seed 7 --players ada,bruno --seed 8", "--seed"),
  ]
  (arguments, option) = repeats[each(0..repeats.size)]
  with_program(() => {
    outcome = run_command(arguments)
    expect outcome.exit_code == 2 and outcome.stdout == "" and outcome.stderr.contains(option)
  })
}
