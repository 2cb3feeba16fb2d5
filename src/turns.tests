// The twelve rounds: what you're told, what you can try, and the computers' turns.
import server/scenarios { becomes_true, start_command }
import ./main { printed, transcript, try_every_haul, twelve_moves, typed_by_four, with_program }
import ./transcripts { saved_transcript }
import ./wording { wipe, your_move }

// Your turn

test "each question is printed before its answer is read" with scenarios {
  with_program(() => {
    process = start_command("")
    expect becomes_true(1s, () => process.stdout().contains("Your move?"))
    process.type_text("decoy\n")
    expect becomes_true(1s, () => process.stdout().contains("Round 2 of 12"))
    process.close_input()
    expect process.wait_for_exit(1s) == 0
  })
}

test "Cleo alone needs no handover, and hears of the moves before hers" with scenarios {
  input = "clues\nsearch\nhelp\nquit\n"
  with_program(() => {
    expect printed("--seed 4 --players cleo", input) == saved_transcript("cleo_alone")
  })
}

test "Ada and Dov each hear of the computers' moves on their own turn" with scenarios {
  input = "ada\nnote\n\ndov\nhaul +3\n\nada\nquit\n"
  with_program(() => {
    expect printed("--seed 4 --players Dov,ada", input) == saved_transcript("ada_and_dov")
  })
}

test "Cleo's notebook has the note that she read, in a game of three people" with scenarios {
  input = "bruno\n1\n\ncleo\n1\n\ndov\nnote\n\nbruno\n3\n\ncleo\n1\n\ndov\n-1\n\n"
    + "bruno\n1\n\ncleo\nsearch\n\ndov\n1\n\nbruno\n1\n\ncleo\nclues\n1\n\n"
  with_program(() => {
    output = printed("--seed 4 --players dov,cleo,bruno", input)
    expect output.contains("Your searches:\n  Ada's shirt (3) held a note for Bruno\n")
    expect output == saved_transcript("cleo_reads_a_note")
  })
}

test "Ada is told when her peg is taken, and when her notes and garments run out" with scenarios {
  var moves: List<Str> = ["peg note", "h 1", "haul 1", "-2", "n\ndecoy\ndance\n1", "1", "1", "-2"]
  for adas in ["n", "NOTE", "note\npeg decoy", "d", "decoy"] { moves += [adas, "1", "1", "-1"] }
  input = typed_by_four(moves, []) + "ada\ndecoy\nnote\n1\nquit\n"
  with_program(() => {
    output = printed("--seed 28 --players ada,bruno,cleo,dov", input)
    expect output == saved_transcript("empty_basket")
  })
}

// Trying a haul

test "however many hauls you try, the game goes on as if you hadn't" with scenarios {
  with_program(() => {
    curious = twelve_moves.lines().map(move => "{try_every_haul}{move}\n").join("")

    // Each try prints from its heading to the next prompt.
    parts = transcript(curious + "me\ndov\nb\n").split_text("If you haul").list()
    resumed = parts[1..].map(part => part.cut_text("{your_move}\n").1 else panic("no prompt"))
    expect resumed.size == 12 * 6
    expect parts[0] + resumed.join("") == transcript(twelve_moves + "me\ndov\nb\n")
  })
}

test "try shows the sign, and says how to type a distance" with scenarios {
  input = "try 2\n  TRY   -3 \ntry\ntry 0\ntry +4\ntry 1 2\ntry haul 1\nhelp\nquit\n"
  advice = "Try 1, 2 or 3 pegs either way, as in: try +2, or try -1.\n"
  with_program(() => {
    output = transcript(input)
    replies = output.split_text("{your_move}\n").list()
    expect replies[1] == "If you haul +2:\n    nothing would stop at a window\n"
    expect replies[2] == "If you haul -3:\n    nothing would stop at a window\n"
    expect replies[3..8].all(reply => reply == advice)
    expect output == saved_transcript("mistyped_tries")
  })
}

test "Ada tries her last hauls before she makes them" with scenarios {
  input = "note\n-3\nsearch\nnote\n-2\nsearch\nsearch\nnote\n"
    + "try +3\n3\ntry +3\n3\nsearch\ntry -1\n-1\ntry +1\nme\nBruno\nCleo\n"
  with_program(() => {
    output = transcript(input)
    expect output.contains("""
      If you haul -1:
          Cleo's scarf would stop at your window
          Dov's scarf would stop at Bruno's window
      {your_move}
      You haul -1.
          Cleo's scarf stops at your window
          Dov's scarf stops at Bruno's window
      """)
    expect output == saved_transcript("last_tries")
  })
}

test "Ada's shirt would deliver its note the first time round, and not again" with scenarios {
  first_rounds = ["note", "decoy", "decoy", "decoy", "try +3\ntry -3\ntry 1\nhaul +3"]
  input = typed_by_four(first_rounds + ["-1", "-1", "-1"], []) + "ada\ntry +3\ntry -3\nlook\nquit\n"
  with_program(() => {
    output = printed("--seed 4 --players ada,bruno,cleo,dov", input)
    screens = output.split_text("{wipe}\n").list()
    expect screens[4].contains("your shirt would stop at Bruno's window, delivering a note\n")
    expect screens[8].contains("your shirt would stop at Bruno's window\n")
    expect output == saved_transcript("try_after_delivery")
  })
}

test "Cleo tries three hauls, and only the one to her sweetheart would deliver" with scenarios {
  cleos_turn = "try -1\nTry +3\ntry +2\nsearch\n+2"
  moves = ["decoy", "decoy", "note", "decoy", "+2", "+2", cleos_turn, "try +3\nsearch"]
  input = typed_by_four(moves, []) + "ada\ntry -3\nquit\n"
  with_program(() => {
    output = printed("--seed 4 --players ada,bruno,cleo,dov", input)
    expect output.contains("your shirt would stop at Ada's window, delivering a note\n")
    expect output.count("delivering a note") == 1
    expect output == saved_transcript("cleos_tries")
  })
}

// The computers' turns

test "Dov delivers the note in his scarf with the game's last move" with scenarios {
  with_program(() => {
    output = transcript("1\n".repeat(12) + "me\nme\nme\n", seed: 695)
    last_round = output.cut_text("=== Round 12").1 else panic("the game broke off")
    expect last_round.contains("Dov hauls +1.\n    Dov's scarf stops at your window\n")
    expect output == saved_transcript("dovs_last_move")
  })
}

test "Bruno delivers on his last turn too, though two more moves follow" with scenarios {
  with_program(() => {
    output = transcript("1\n".repeat(12) + "me\na\nb\n", seed: 420)
    expect output.contains("in the scarf, delivered in round 12 by Bruno's haul")
    expect output == saved_transcript("brunos_last_move")
  })
}
