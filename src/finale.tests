import random
import ./clothesline { Garment }
import ./game { Action }
import ./sample_games { game_after, random_finished_game }

test "the finale reveals every note, decoy and guess" {
  game = game_after([
    :peg_note,
    :peg_note,
    :peg_decoy,
    :peg_note,
    :haul(-3),
    :search,
    :search,
    :haul(3),
    :haul(2),
    :haul(1),
    :search,
    :peg_note,
  ])
  you = Neighbor.ada
  var guesses = Guesses.new()
  for rival in you.rivals() {
    guesses.record(rival, you, if rival is :bruno { :bruno } else { :cleo })
    guesses.record(you, rival, you)
  }

  expect finale(you, game, guesses) == """

    === The washing comes in ===

    You love Bruno.
      "I have washed this three times this week, just to see you."
          in the shirt, delivered in round 3 by Bruno's haul
      Bruno guessed it.
      Cleo wrongly expected to be the one.
      Dov wrongly suspected Cleo.

    Bruno loves Cleo.
      "The extra loaf on your step was no mistake. None of them were."
          in the shirt, delivered in round 3 by Bruno's haul
      You wrongly expected to be the one.

    Cleo loves Dov.
      Not a word was written.
      Decoys: shirt.
      You wrongly expected to be the one.

    Dov loves you.
      "The slow piece that I practice every night has your name on it."
          in the shirt, taken down in round 2 by Cleo
      "I own four socks. The rest of this laundry is an excuse."
          in the sock, still on the line
      You guessed it.

    Everyone is loved, and nobody is loved back. There's always next washday.

           Delivered  Named  Points
    You            1      1       5
    Bruno          1      1       5
    Cleo           0      0       0
    Dov            0      0       0

    You and Bruno share the win!
    """
}

expect couples(game_after([], deal: 0), :ada).starts_with("Bruno loved you all along!")
expect verdict([:ada], :ada) == "You win!"
expect verdict([:dov], :ada) == "Dov wins!"
expect verdict([:bruno, :cleo, :dov], :ada) == "Bruno, Cleo and Dov share the win!"

test "every letter and decoy of any game is revealed, under its owner's name" (
  you: Neighbor?,
  seed: u32,
) {
  var rng = random.new(seed)
  game = random_finished_game(edit rng)
  sections = finale(you, game, Guesses.new()).split_text("\n\n").list()
  for at, owner in listed(you) {
    section = sections[1 + at]
    expect section.starts_with(subject(owner, you))

    var written = 0, decoys = List<Text>()
    for move in game.courtyard.moves {
      :pegged(garment) = move.deed else continue
      if garment.owner != owner { continue }
      if game.notes.first_where(each => each.garment == garment) is some(note) {
        letter = letters(owner)[written]
        expect section.contains(
          "{letter}\"\n      in the {garment.kind.name}, {outcome(note, game, you)}"
        )
        written += 1
      } else {
        decoys.push(garment.kind.name)
      }
    }

    expect section.count("\n      in the ") == written
    expect section.contains("Decoys: {decoys.join(", ")}.") == not decoys.is_empty()
  }
}

test "a letter's fate names the round and the neighbor, on any turn" {
  game = game_after(List.filled(48, Action.haul(1)))
  (round, seat) = (each(1..=12), each(0..4))
  turn = 4 * (round - 1) + seat
  garment = Garment { owner: :ada, kind: :shirt }
  hauler = ["your", "Bruno's", "Cleo's", "Dov's"][seat]
  searcher = ["you", "Bruno", "Cleo", "Dov"][seat]
  expect outcome(Note { garment, to: :bruno, fate: :delivered(turn) }, game, :ada)
    == "delivered in round {round} by {hauler} haul"
  expect outcome(Note { garment, to: :bruno, fate: :intercepted(turn) }, game, :ada)
    == "taken down in round {round} by {searcher}"
}

test "the scoreboard has each neighbor's own numbers, with the best first" {
  game = game_after([:peg_note, :peg_note, :haul(3), :haul(1), :haul(1), :peg_note, :haul(3)])
  var guesses = Guesses.new()
  for rival in Neighbor.dov.rivals() { guesses.record(:dov, rival, game.sweethearts.of(rival)) }
  guesses.record(:bruno, :ada, :bruno)
  expect scoreboard(game, guesses, :ada) == """
           Delivered  Named  Points
    Bruno          2      1       8
    Dov            0      3       6
    You            1      0       3
    Cleo           0      0       0
    """
}

test "there are couples in just the three deals in which your love is returned" {
  deal = each(0..9)
  you: Neighbor? = each(none, :ada, :bruno, :cleo, :dov)
  expect couples(game_after([], deal), you).contains("Two couples") == (deal is 0 | 4 | 8)
}

expect couples(game_after([], deal: 0), :cleo).starts_with("Dov loved you all along!")
expect couples(game_after([], deal: 0), none) == "Two couples walk out tonight."

// In the default deal, Bruno and Cleo are right only about Dov, and Ada only about Bruno.
fn guesses_with_a_tie() -> Guesses {
  var guesses = Guesses.new()
  for guesser in Neighbor.all {
    for rival in guesser.rivals() {
      guesses.record(guesser, rival, if guesser == :ada or rival == :ada { :cleo } else { :ada })
    }
  }

  guesses.record(:ada, :cleo, :bruno)
  guesses
}

test "a lone reader's finale starts with them, even in a tie" {
  expect finale(:cleo, game_after([]), guesses_with_a_tie()) == """

    === The washing comes in ===

    You love Dov.
      Not a word was written.
      Dov wrongly suspected Ada.
      Ada wrongly suspected Bruno.
      Bruno wrongly suspected Ada.

    Dov loves Ada.
      Not a word was written.
      You guessed it.
      Ada wrongly suspected you.
      Bruno guessed it.

    Ada loves Bruno.
      Not a word was written.
      You wrongly expected to be the one.
      Dov wrongly suspected you.
      Bruno wrongly suspected you.

    Bruno loves you.
      Not a word was written.
      You wrongly suspected Ada.
      Dov wrongly suspected Ada.
      Ada guessed it.

    Everyone is loved, and nobody is loved back. There's always next washday.

           Delivered  Named  Points
    You            0      1       2
    Ada            0      1       2
    Bruno          0      1       2
    Dov            0      0       0

    You, Ada and Bruno share the win!
    """
}

test "a shared finale starts with Ada, and says you only in the letters" (seed: u32) {
  var rng = random.new(seed)
  text = finale(none, random_finished_game(edit rng), guesses_with_a_tie())
  expect text.starts_with("\n=== The washing comes in ===\n\nAda loves ")
  for line in text.lines() {
    expect line.starts_with("  \"") or not line.lower_ascii().contains("you")
  }
}
