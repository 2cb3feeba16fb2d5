// The questions after the last round.
import server/scenarios
import ./main { ending, printed, transcript, with_program }
import ./transcripts { saved_transcript }
import ./wording { about_bruno, about_cleo, about_dov, cleo_hint, dov_hint, goodbye, not_a_choice }

// All that's printed after the first question at dusk, as far as any finale.
fn after_first_question(input: Str, seed: Int = 7) -> Text {
  output = transcript(input, seed)
  rest = output.cut_text("{about_bruno}\n").1 else panic("the game didn't reach dusk")
  rest.cut_text("\n\n=== The washing comes in").0
}

// Free words

test "clues and c open the notebook at dusk, and c says how to name Cleo" with scenarios {
  notebook = """
    Where they have hauled their own laundry (and in which round):
      Bruno
        to you:   apron (8), mitten (10), vest (12)
        to Cleo:  nothing
        to Dov:   scarf (10)
      Cleo
        to you:   sock (7)
        to Bruno: nothing
        to Dov:   scarf (7)
      Dov
        to you:   apron (6), scarf (11), shirt (12)
        to Bruno: shirt (5), apron (7)
        to Cleo:  sock (9), scarf (10)
    You haven't searched anything.
    """
  with_program(() => {
    moves = "1\n".repeat(12)
    expect after_first_question(moves + "c\nme\nBruno\nCleo\n")
      == "{notebook}\n{cleo_hint}\n{about_bruno}\n{about_cleo}\n{about_dov}"

    hesitant = moves + "clues\na\n C \nhelp\nb\nc\nCLEO\n"
    expect ending(hesitant) == ending(moves + "me\nBruno\nCleo\n")
    expect after_first_question(hesitant) == """
      {notebook}
      {about_bruno}
      {about_cleo}
      {notebook}
      {about_cleo}
      {commands.help(:ada)}
      {about_cleo}
      {about_dov}
      {notebook}
      {cleo_hint}
      {about_dov}
      """
  })
}

test "c at dusk doesn't spend a guess on Cleo" with scenarios {
  with_program(() => {
    moves = "1\n".repeat(12)
    expect ending(moves + "c\nme\nBruno\nCleo\n") == ending(moves + "me\nBruno\nCleo\n")
  })
}

test "look at dusk shows the line, and your earlier answers stand" with scenarios {
  view = """

    === Dusk ===
                   [ YOU ]                      [ Bruno ]
       .----+---->----+---->----+---->----+---->----+---->----+----.
          C:sock   C:scarf   D:apron    D:sock   D:shirt   my:shirt
      (O)                                                         (O)
         C:apron              B:sock   B:apron   B:scarf
       '----+----<----+----<----+----<----+----<----+----<----+----'
                   [ Dov ]                       [ Cleo ]
    You love Dov. Delivered: 0.
    """
  with_program(() => {
    moves = "1\n".repeat(11) + "note\n"
    hesitant = moves + "look\nd\ndov\nme\nL\nb\n"
    expect ending(hesitant, seed: 3) == ending(moves + "Dov\nAda\nBruno\n", seed: 3)
    expect after_first_question(hesitant, seed: 3)
      == "{view}\n{about_bruno}\n{dov_hint}\n{about_bruno}\n"
        + "{about_cleo}\n{about_dov}\n{view}\n{about_dov}"
    expect transcript(hesitant, seed: 3) == saved_transcript("look_at_dusk")
  })
}

// Moves

test "a move is no answer at dusk" with scenarios {
  view = """

    === Dusk ===
                   [ YOU ]                      [ Bruno ]
       .----+---->----+---->----+---->----+---->----+---->----+----.
          C:sock   B:scarf   C:shirt    D:sock   B:apron    B:vest
      (O)                                                         (O)
         B:shirt   D:scarf   D:apron             C:apron    B:sock
       '----+----<----+----<----+----<----+----<----+----<----+----'
                   [ Dov ]                       [ Cleo ]
    You love Bruno. Delivered: 1.
    """
  with_program(() => {
    moves = "note\n" + "3\n".repeat(3) + "-1\n".repeat(8)
    answers = "search\nhaul 1\nn\nclues please\n\nb\nl\nme\n?\nquit\n"
    refusals = "{not_a_choice}\n{about_bruno}\n".repeat(6)
    expect after_first_question(moves + answers, seed: 5) == refusals + """
      {view}
      {about_bruno}
      {about_cleo}
      {commands.help(:ada)}
      {about_cleo}
      {goodbye("--seed 5")}
      """
  })
}

test "there's nothing left to try at dusk" with scenarios {
  with_program(() => {
    expect after_first_question("1\n".repeat(12) + "try +1\nme\nBruno\nCleo\n")
      == "{not_a_choice}\n{about_bruno}\n{about_cleo}\n{about_dov}"
  })
}

test "a stray d at dusk costs no guess, and says how to name Dov if he's a choice" with scenarios {
  input = "1\n".repeat(12) + "d\ndecoy\n D \nme\nd\nDOV\nd\nb\n"
  with_program(() => {
    expect after_first_question(input) == """
      {dov_hint}
      {about_bruno}
      {not_a_choice}
      {about_bruno}
      {dov_hint}
      {about_bruno}
      {about_cleo}
      {dov_hint}
      {about_cleo}
      {about_dov}
      {not_a_choice}
      {about_dov}
      """
    expect transcript(input) == saved_transcript("stray_d")
  })
}

test "Dov can't answer with d either, and gets no hint about his own name" with scenarios {
  input = "note\n-2\nnote\n1\n" + "2\n".repeat(14) + "d\ndov\nD\nme\na\n"
  with_program(() => {
    output = printed("--seed 187 --players dov", input)
    expect output.count(not_a_choice) == 8 and not output.contains(dov_hint)
    expect output == saved_transcript("dov_types_d")
  })
}

// The computers' guesses

test "Dov breaks a tie about Bruno by naming Ada, and so doesn't share her win" with scenarios {
  input = "bruno\n1\n\ncleo\n1\n\n".repeat(12) + "bruno\nme\nme\nme\n\ncleo\nme\nme\nme\n\n"
  with_program(() => {
    output = printed("--seed 51 --players bruno,cleo", input)
    expect output.contains("  Dov wrongly suspected Ada.\n") and output.contains("\nAda wins!\n")
    expect output == saved_transcript("tied_guess")
  })
}
