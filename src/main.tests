// These tests run the real main on a simulated machine.
import server/scenarios { becomes_true, run_command, start_command }
import ./script { groups, option_for, random_script }
import ./transcripts { saved_transcript }
import ./wording { handover_prompt, hide, not_a_choice, wipe, your_move }

pub fn with_program(scene: fn()) { scenarios.run(main, autostart: false, scene) }

pub const twelve_moves: Text = "note\n" + "haul 1\n".repeat(11)
pub const try_every_haul = "try -3\ntry -2\ntry -1\ntry 1\ntry 2\ntry 3\n"

pub fn printed(arguments: Str, input: Str) -> Text {
  outcome = run_command(arguments, input: input)
  expect outcome.exit_code == 0 and outcome.stderr == ""
  outcome.stdout
}

pub fn transcript(input: Str, seed: Int = 7) -> Text { printed("--seed {seed}", input) }

pub fn ending(input: Str, seed: Int = 7) -> Text {
  output = transcript(input, seed)
  output.cut_text("The washing comes in").1 else panic("the game didn't reach its finale")
}

test "mistakes and free commands cost neither a turn nor a guess" with scenarios {
  with_program(() => {
    clumsy = "\ndance\nhaul 4\nsearch\nhelp\nlook\nclues\n{twelve_moves}bruno\nzed\nme\ndov\nb\n"
    expect ending(clumsy) == ending(twelve_moves + "me\ndov\nb\n")
    expect transcript(clumsy).contains("\nNothing hangs outside your window.\n")
    expect transcript(clumsy).count(not_a_choice) == 2
    expect transcript(clumsy).count("Where they have hauled") == 2
  })
}

test "however many hauls you try, the game goes on as if you hadn't" with scenarios {
  with_program(() => {
    curious = twelve_moves.lines().map(move => "{try_every_haul}{move}\n").join("")

    // Each try prints from its heading to the next prompt.
    parts = transcript(curious + "me\ndov\nb\n").split_text("If you haul").list()
    resumed = parts[1..].map(part => part.cut_text("{your_move}\n").1 else panic("no prompt"))
    expect resumed.size == 12 * 6
    expect parts[0] + resumed.join("") == transcript(twelve_moves + "me\ndov\nb\n")
  })
}

test "each question is printed before its answer is read" with scenarios {
  with_program(() => {
    process = start_command("")
    expect becomes_true(1s, () => process.stdout().contains("Your move?"))
    process.type_text("decoy\n")
    expect becomes_true(1s, () => process.stdout().contains("Round 2 of 12"))
    process.close_input()
    expect process.wait_for_exit(1s) == 0
  })
}

test "whole games print just what a plain script of them does" with scenarios {
  set_time_limit(120s)
  seed = each(0..27)
  script = random_script(seed, [:ada])
  with_program(() => {
    expect printed("--seed {seed}", script.input) == script.output
  })
}

test "so do one person's games from any window" with scenarios {
  set_time_limit(120s)
  (you, seed) = (each(Neighbor.all), each(0..5))
  script = random_script(seed, [you])
  arguments = "--seed {seed} --players {you.title}"
  with_program(() => { expect printed(arguments, script.input) == script.output })
}

test "and so do the games of any group, with each turn between a name and a wipe" with scenarios {
  set_time_limit(120s)
  group = each(0..11)
  (people, seed) = (groups()[group], 2 * group + each(0..2))
  script = random_script(seed, people)
  arguments = "--seed {seed} --players {option_for(people.reversed())}"
  with_program(() => { expect printed(arguments, script.input) == script.output })
}

test "a turn isn't shown until its name is typed, or wiped until Enter" with scenarios {
  with_program(() => {
    process = start_command("--seed 7 --players cleo,dov")
    opening = "NOTES ON THE CLOTHESLINE\n\n{handover_prompt(:cleo)}\n"
    expect becomes_true(1s, () => process.stdout() == opening)
    process.type_text("cleo\nnote\n")
    expect becomes_true(1s, () => process.stdout().ends_with("You peg up a shirt.\n{hide}\n"))
    process.type_text("\n")
    expect becomes_true(
      1s,
      () => process.stdout().ends_with("{hide}\n{wipe}\n{handover_prompt(:dov)}\n"),
    )
    process.close_input()
    expect process.wait_for_exit(1s) == 0
  })
}

test "Ada alone plays the game that there has always been" with scenarios {
  input = "note\n3\nsearch\ndecoy\n" + "1\n".repeat(12) + "me\nBruno\nCleo\n"
  with_program(() => {
    output = printed("--seed 7 --players Ada", input)
    expect output == transcript(input)
    expect output == saved_transcript("ada_alone")
  })
}

test "Cleo alone needs no handover, and hears of the moves before hers" with scenarios {
  input = "clues\nsearch\nhelp\nquit\n"
  with_program(() => {
    expect printed("--seed 4 --players cleo", input) == saved_transcript("cleo_alone")
  })
}

test "Ada and Dov each hear of the computers' moves on their own turn" with scenarios {
  input = "ada\nnote\n\ndov\nhaul +3\n\nada\nquit\n"
  with_program(() => {
    expect printed("--seed 4 --players Dov,ada", input) == saved_transcript("ada_and_dov")
  })
}

test "four people stumble through their handovers, and Dov reads Ada's note" with scenarios {
  input = "\nlook\na\nbruno\n ADA \nhaul 4\nnote\nsearch\nc\nnote\nBruno\n-3\n\n"
    + "cleo\ndecoy\n\ndov\nsearch\n\nada\n"
  with_program(() => {
    output = printed("--seed 2 --players ada,bruno,cleo,dov", input)
    screens = output.split_text("{wipe}\n").list()
    expect screens[0].count(handover_prompt(:ada)) == 5
      and screens[1].count(handover_prompt(:bruno)) == 3
    expect screens[3].ends_with("  * A note! Ada is in love with Bruno.\n{hide}\n")
    expect screens[4].contains("  * Your note was in it! It has been read, and will never arrive.")
    expect output == saved_transcript("stumbling_handovers")
  })
}

// All that four people type to make these moves and give these answers.
pub fn typed_by_four(moves: [Str], answers: [Str]) -> Text {
  var input = ""
  for turn, lines in moves + answers { input.add("{Neighbor.all[turn % 4].name}\n{lines}\n\n") }
  input
}

test "four people play to a shared finale" with scenarios {
  moves = """
    decoy 3 note -3 3 -3 -2 note note note 1 -3 -2 note 3 2
    decoy note 2 -3 -2 3 decoy note 3 -3 search 3 3 -1 2 3
    search -3 -1 search 1 search 2 -1 3 3 search 2 3 1 -1 note
    """
  answers = ["me\nc\nb\nme", "dov\na\nme", "c\nme\nlook\nb\nd\ndov", "Bruno\nbruno\nada\nAda"]
  input = typed_by_four(moves.words().list(), answers)
  with_program(() => {
    output = printed("--seed 2 --players ada,bruno,cleo,dov", input)
    expect output.contains("{hide}\n{wipe}\n\n=== The washing comes in ===\n\nAda loves Bruno.\n")
    expect output.ends_with("""
      Two couples walk out tonight.

             Delivered  Named  Points
      Bruno          2      2      10
      Dov            2      2      10
      Cleo           1      2       7
      Ada            1      1       5

      Bruno and Dov share the win!
      (To play this deal again: --seed 2 --players ada,bruno,cleo,dov)

      """)
    expect output == saved_transcript("shared_finale")
  })
}

// What's on the screen before the finale, apart from the private turns of your rivals.
fn seen_by(you: Neighbor, output: Str) -> List<Text> {
  screens = output.split_text("{wipe}\n").list()
  screens[..screens.size - 1].map(screen => {
    if screen.contains(handover_prompt(you)) {
      "{screen}"
    } else {
      "{screen.cut_text("your name.\n").0}"
    }
  })
}

test "nothing that I see before the finale depends on my rivals' loves, notes or answers"
    with scenarios {
  set_time_limit(120s)
  you = each(Neighbor.all)
  deals = List.filled_by(60, seed => {
    var rng = random.new(seed)
    possible_sweethearts()[rng.below(9)]
  })

  other_seed = deals.find_where(deal => deal != deals[0] and deal.of(you) == deals[0].of(you))
    else panic("no seed gives another deal with the same sweetheart")

  // Everyone pegs up a garment in the first round. In the other game, only yours holds a note.
  // After that, everyone tries each haul before they make one.
  hauling = "1 2 -1 1 3 -2 1 1 2 2 3 ".repeat(4)
  turns = hauling.words().map(distance => "{try_every_haul}{distance}")
  hauls = turns.map(turn => turn[..])
  pegging = Neighbor.all.map(mover => if mover == you { "note" } else { "decoy" })
  answers = ["dov\nb\nb", "dov\na\ndov", "a\nb\na", "cleo\na\nb"]
  other_answers = Neighbor.all.map(who => if who == you { answers[Int(you)] } else { "me\nme\nme" })
  with_program(() => {
    everyone = "--players ada,bruno,cleo,dov"
    one = printed("--seed 0 {everyone}", typed_by_four(List.filled(4, "note") + hauls, answers))
    other = printed("--seed {other_seed} {everyone}", typed_by_four(pegging + hauls, other_answers))
    expect one.contains("The washing comes in") and other.contains("The washing comes in")
    expect seen_by(you, one) == seen_by(you, other)
  })
}

test "try shows the sign, and says how to type a distance" with scenarios {
  input = "try 2\n  TRY   -3 \ntry\ntry 0\ntry +4\ntry 1 2\ntry haul 1\nhelp\nquit\n"
  advice = "Try 1, 2 or 3 pegs either way, as in: try +2, or try -1.\n"
  with_program(() => {
    output = transcript(input)
    replies = output.split_text("{your_move}\n").list()
    expect replies[1] == "If you haul +2:\n    nothing would stop at a window\n"
    expect replies[2] == "If you haul -3:\n    nothing would stop at a window\n"
    expect replies[3..8].all(reply => reply == advice)
    expect output == saved_transcript("mistyped_tries")
  })
}

test "Ada tries her last hauls before she makes them" with scenarios {
  input = "note\n-3\nsearch\nnote\n-2\nsearch\nsearch\nnote\n"
    + "try +3\n3\ntry +3\n3\nsearch\ntry -1\n-1\ntry +1\nme\nBruno\nCleo\n"
  with_program(() => {
    output = transcript(input)
    expect output.contains("""
      If you haul -1:
          Cleo's scarf would stop at your window
          Dov's scarf would stop at Bruno's window
      {your_move}
      You haul -1.
          Cleo's scarf stops at your window
          Dov's scarf stops at Bruno's window
      """)
    expect output == saved_transcript("last_tries")
  })
}

test "Ada's shirt would deliver its note the first time round, and not again" with scenarios {
  first_rounds = ["note", "decoy", "decoy", "decoy", "try +3\ntry -3\ntry 1\nhaul +3"]
  input = typed_by_four(first_rounds + ["-1", "-1", "-1"], []) + "ada\ntry +3\ntry -3\nlook\nquit\n"
  with_program(() => {
    output = printed("--seed 4 --players ada,bruno,cleo,dov", input)
    screens = output.split_text("{wipe}\n").list()
    expect screens[4].contains("your shirt would stop at Bruno's window, delivering a note\n")
    expect screens[8].contains("your shirt would stop at Bruno's window\n")
    expect output == saved_transcript("try_after_delivery")
  })
}

test "Cleo tries three hauls, and only the one to her sweetheart would deliver" with scenarios {
  cleos_turn = "try -1\nTry +3\ntry +2\nsearch\n+2"
  moves = ["decoy", "decoy", "note", "decoy", "+2", "+2", cleos_turn, "try +3\nsearch"]
  input = typed_by_four(moves, []) + "ada\ntry -3\nquit\n"
  with_program(() => {
    output = printed("--seed 4 --players ada,bruno,cleo,dov", input)
    expect output.contains("your shirt would stop at Ada's window, delivering a note\n")
    expect output.count("delivering a note") == 1
    expect output == saved_transcript("cleos_tries")
  })
}

test "between turns, try is a line like any other" with scenarios {
  input = "try 1\nada\ntry -1\ndecoy\ntry 1\ntry -2\ndov\ntry +1\nquit\n"
  with_program(() => {
    output = printed("--seed 4 --players ' Dov , ada'", input)
    expect output.contains("{handover_prompt(:ada)}\n{handover_prompt(:ada)}\n")
    expect output.contains("{hide}\n{wipe}\n{handover_prompt(:dov)}\n{handover_prompt(:dov)}\n")
    expect output == saved_transcript("try_between_turns")
  })
}

test "Dov delivers the note in his scarf with the game's last move" with scenarios {
  with_program(() => {
    output = transcript("1\n".repeat(12) + "me\nme\nme\n", seed: 695)
    last_round = output.cut_text("=== Round 12").1 else panic("the game broke off")
    expect last_round.contains("Dov hauls +1.\n    Dov's scarf stops at your window\n")
    expect output == saved_transcript("dovs_last_move")
  })
}

test "Bruno delivers on his last turn too, though two more moves follow" with scenarios {
  with_program(() => {
    output = transcript("1\n".repeat(12) + "me\na\nb\n", seed: 420)
    expect output.contains("in the scarf, delivered in round 12 by Bruno's haul")
    expect output == saved_transcript("brunos_last_move")
  })
}
