import random
import ./clothesline { Garment }
import ./game { Action }
import ./sample_games { game_after, random_finished_game }

test "the finale reveals every note, decoy and guess" {
  game = game_after([
    :peg_note,
    :peg_note,
    :peg_decoy,
    :peg_note,
    :haul(-3),
    :search,
    :search,
    :haul(3),
    :haul(2),
    :haul(1),
    :search,
    :peg_note,
  ])
  var guesses = Guesses.new()
  for rival in you.rivals() {
    guesses.record(rival, you, if rival is :bruno { :bruno } else { :cleo })
    guesses.record(you, rival, you)
  }

  expect finale(game, guesses) == """

    === The washing comes in ===

    You love Bruno.
      "I have washed this three times this week, just to see you."
          in the shirt, delivered in round 3 by Bruno's haul
      Bruno guessed it.
      Cleo wrongly expected to be the one.
      Dov wrongly suspected Cleo.

    Bruno loves Cleo.
      "The extra loaf on your step was no mistake. None of them were."
          in the shirt, delivered in round 3 by Bruno's haul
      You wrongly expected to be the one.

    Cleo loves Dov.
      Not a word was written.
      Decoys: shirt.
      You wrongly expected to be the one.

    Dov loves you.
      "The slow piece that I practice every night has your name on it."
          in the shirt, taken down in round 2 by Cleo
      "I own four socks. The rest of this laundry is an excuse."
          in the sock, still on the line
      You guessed it.

    Everyone is loved, and nobody is loved back. There's always next washday.

           Delivered  Named  Points
    You            1      1       5
    Bruno          1      1       5
    Cleo           0      0       0
    Dov            0      0       0

    You and Bruno share the win!
    """
}

expect couples(game_after([], deal: 0)).starts_with("Bruno loved you all along!")
expect verdict([:ada]) == "You win!"
expect verdict([:dov]) == "Dov wins!"
expect verdict([:bruno, :cleo, :dov]) == "Bruno, Cleo and Dov share the win!"

test "every letter and decoy of any game is revealed, under its owner's name" (seed: u32) {
  var rng = random.new(seed)
  game = random_finished_game(edit rng)
  sections = finale(game, Guesses.new()).split_text("\n\n").list()
  for at, owner in Neighbor.all {
    section = sections[1 + at]
    expect section.starts_with(subject(owner, you))

    var written = 0, decoys = List<Text>()
    for move in game.courtyard.moves {
      :pegged(garment) = move.deed else continue
      if garment.owner != owner { continue }
      if game.notes.first_where(each => each.garment == garment) is some(note) {
        letter = letters(owner)[written]
        expect section.contains(
          "{letter}\"\n      in the {garment.kind.name}, {outcome(note, game)}"
        )
        written += 1
      } else {
        decoys.push(garment.kind.name)
      }
    }

    expect section.count("\n      in the ") == written
    expect section.contains("Decoys: {decoys.join(", ")}.") == not decoys.is_empty()
  }
}

test "a letter's fate names the round and the neighbor, on any turn" {
  game = game_after(List.filled(48, Action.haul(1)))
  (round, seat) = (each(1..=12), each(0..4))
  turn = 4 * (round - 1) + seat
  garment = Garment { owner: :ada, kind: :shirt }
  hauler = ["your", "Bruno's", "Cleo's", "Dov's"][seat]
  searcher = ["you", "Bruno", "Cleo", "Dov"][seat]
  expect outcome(Note { garment, to: :bruno, fate: :delivered(turn) }, game)
    == "delivered in round {round} by {hauler} haul"
  expect outcome(Note { garment, to: :bruno, fate: :intercepted(turn) }, game)
    == "taken down in round {round} by {searcher}"
}

test "the scoreboard has each neighbor's own numbers, with the best first" {
  game = game_after([:peg_note, :peg_note, :haul(3), :haul(1), :haul(1), :peg_note, :haul(3)])
  var guesses = Guesses.new()
  for rival in Neighbor.dov.rivals() { guesses.record(:dov, rival, game.sweethearts.of(rival)) }
  guesses.record(:bruno, :ada, :bruno)
  expect scoreboard(game, guesses) == """
           Delivered  Named  Points
    Bruno          2      1       8
    Dov            0      3       6
    You            1      0       3
    Cleo           0      0       0
    """
}

test "there are couples in just the three deals in which your love is returned" {
  deal = each(0..9)
  expect couples(game_after([], deal)).contains("Two couples") == (deal is 0 | 4 | 8)
}
