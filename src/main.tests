// Runs the real main on a simulated machine. The tests of whole games are here, and each part of a
// game has its own file: options, turns, handover, dusk and leaving.
import server/scenarios { run_command }
import ./script { groups, option_for, random_script }
import ./transcripts { saved_transcript }
import ./wording { hide, not_a_choice, wipe, your_move }

// Running the program

pub fn with_program(scene: fn()) { scenarios.run(main, autostart: false, scene) }

// All that the program prints, in a run that ends without an error.
pub fn printed(arguments: Str, input: Str) -> Text {
  outcome = run_command(arguments, input: input)
  expect outcome.exit_code == 0 and outcome.stderr == ""
  outcome.stdout
}

// The same, for Ada against three computers.
pub fn transcript(input: Str, seed: Int = 7) -> Text { printed("--seed {seed}", input) }

// Just the finale of such a game, and the closing line.
pub fn ending(input: Str, seed: Int = 7) -> Text {
  output = transcript(input, seed)
  output.cut_text("The washing comes in").1 else panic("the game didn't reach its finale")
}

// Things to type

pub const twelve_moves: Text = "note\n" + "haul 1\n".repeat(11)

pub const try_every_haul = "try -3\ntry -2\ntry -1\ntry 1\ntry 2\ntry 3\n"

// All that four people type to make these moves and give these answers.
pub fn typed_by_four(moves: [Str], answers: [Str]) -> Text {
  var input = ""
  for turn, lines in moves + answers { input.add("{Neighbor.all[turn % 4].name}\n{lines}\n\n") }
  input
}

// Whole games

test "Ada's games print just what their scripts do" with scenarios {
  set_time_limit(120s)
  seed = each(0..27)
  script = random_script(seed, [:ada])
  with_program(() => {
    expect printed("--seed {seed}", script.input) == script.output
  })
}

test "one person's games from any window print just what their scripts do" with scenarios {
  set_time_limit(120s)
  (you, seed) = (each(Neighbor.all), each(0..5))
  script = random_script(seed, [you])
  arguments = "--seed {seed} --players {you.title}"
  with_program(() => { expect printed(arguments, script.input) == script.output })
}

test "any group's games print just what their scripts do, with handovers and wipes" with scenarios {
  set_time_limit(120s)
  group = each(0..11)
  (people, seed) = (groups()[group], 2 * group + each(0..2))
  script = random_script(seed, people)
  arguments = "--seed {seed} --players {option_for(people.reversed())}"
  with_program(() => { expect printed(arguments, script.input) == script.output })
}

test "mistakes and free commands cost neither a turn nor a guess" with scenarios {
  with_program(() => {
    clumsy = "\ndance\nhaul 4\nsearch\nhelp\nlook\nclues\n{twelve_moves}bruno\nzed\nme\ndov\nb\n"
    expect ending(clumsy) == ending(twelve_moves + "me\ndov\nb\n")
    expect transcript(clumsy).contains("\nNothing hangs outside your window.\n")
    expect transcript(clumsy).count(not_a_choice) == 2
    expect transcript(clumsy).count("Where they have hauled") == 2
  })
}

test "naming Ada as the only player is the same as naming nobody" with scenarios {
  input = "note\n3\nsearch\ndecoy\n" + "1\n".repeat(12) + "me\nBruno\nCleo\n"
  with_program(() => {
    output = printed("--seed 7 --players Ada", input)
    expect output == transcript(input)
    expect output == saved_transcript("ada_alone")
  })
}

test "four people play to a shared finale" with scenarios {
  moves = """
    decoy 3 note -3 3 -3 -2 note note note 1 -3 -2 note 3 2
    decoy note 2 -3 -2 3 decoy note 3 -3 search 3 3 -1 2 3
    search -3 -1 search 1 search 2 -1 3 3 search 2 3 1 -1 note
    """
  answers = ["me\nc\nb\nme", "dov\na\nme", "c\nme\nlook\nb\nd\ndov", "Bruno\nbruno\nada\nAda"]
  input = typed_by_four(moves.words().list(), answers)
  with_program(() => {
    output = printed("--seed 2 --players ada,bruno,cleo,dov", input)
    expect output.contains("{hide}\n{wipe}\n\n=== The washing comes in ===\n\nAda loves Bruno.\n")
    expect output.ends_with("""
      Two couples walk out tonight.

             Delivered  Named  Points
      Bruno          2      2      10
      Dov            2      2      10
      Cleo           1      2       7
      Ada            1      1       5

      Bruno and Dov share the win!
      (To play this deal again: --seed 2 --players ada,bruno,cleo,dov)

      """)
    expect output == saved_transcript("shared_finale")
  })
}

test "one haul delivers everyone's note, and all four share the win" with scenarios {
  moves = "note note note note 3 -1 1 -1 " + "1 -1 1 -1 ".repeat(9) + "1 -1 1 1"
  input = typed_by_four(moves.words().list(), List.filled(4, "me\nme\nme"))
  with_program(() => {
    output = printed("--seed 28 --players ada,bruno,cleo,dov", input)
    expect output.contains("\nAda, Bruno, Cleo and Dov share the win!\n")
    expect output == saved_transcript("four_way_tie")
  })
}

test "a perfect game, with a negative seed, CR LF and no end to its last line" with scenarios {
  lines = "note -3 search note 3 note search search 2 search search search cleo bruno ada"
  with_program(() => {
    expect transcript(lines.replace(" ", "\r\n"), seed: -4) == saved_transcript("crlf_game")
  })
}

const readme: Str = embed "../README.md"

test "the example in README.md runs as shown" with scenarios {
  example = readme.split_text("```\n").get(1) else panic("README.md has no example")
  var input = "", shown = "", is_typed = false
  for line in example.lines() {
    if is_typed { input.add("{line}\n") } else { shown.add("{line}\n") }
    is_typed = line == your_move
  }

  expect input == "note\ntry -3\n-3\n"
  with_program(() => {
    output = transcript(input, seed: 7)
    start = output.cut_text(your_move).0.size
    expect output[start..].first_bytes(shown.size) == shown
  })
}
