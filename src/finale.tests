import ./sample_games { game_after }

test "the finale reveals every note, decoy and guess" {
  game = game_after([
    :peg_note,
    :peg_note,
    :peg_decoy,
    :peg_note,
    :haul(-3),
    :search,
    :search,
    :haul(3),
    :haul(2),
    :haul(1),
    :search,
    :peg_note,
  ])
  var guesses = Guesses.new()
  for rival in you.rivals() {
    guesses.record(rival, you, if rival is :bruno { :bruno } else { :cleo })
    guesses.record(you, rival, you)
  }

  expect finale(game, guesses) == """

    === The washing comes in ===

    You love Bruno.
      "I have washed this three times this week, just to see you."
          in the shirt, delivered in round 3 by Bruno's haul
      Bruno guessed it.
      Cleo wrongly expected to be the one.
      Dov wrongly suspected Cleo.

    Bruno loves Cleo.
      "The extra loaf on your step was no mistake. None of them were."
          in the shirt, delivered in round 3 by Bruno's haul
      You wrongly expected to be the one.

    Cleo loves Dov.
      Not a word was written.
      Decoys: shirt.
      You wrongly expected to be the one.

    Dov loves you.
      "The slow piece that I practice every night has your name on it."
          in the shirt, taken down in round 2 by Cleo
      "I own four socks. The rest of this laundry is an excuse."
          in the sock, still on the line
      You guessed it.

    Everyone is loved, and nobody is loved back. There's always next washday.

           Delivered  Named  Points
    You            1      1       5
    Bruno          1      1       5
    Cleo           0      0       0
    Dov            0      0       0

    You and Bruno share the win!
    """
}

expect couples(game_after([], deal: 0)).starts_with("Bruno loved you all along!")
expect verdict([:ada]) == "You win!"
expect verdict([:dov]) == "Dov wins!"
expect verdict([:bruno, :cleo, :dov]) == "Bruno, Cleo and Dov share the win!"
