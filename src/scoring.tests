import ./sample_games { game_after }

test "a delivered note scores for its writer, and not for its hauler or its reader" {
  game = game_after([:peg_note, :haul(3)])
  expect Neighbor.all.map(player => score(player, game, Guesses.new()).points) == [3, 0, 0, 0]
  expect winners(game, Guesses.new()) == [:ada]
}

test "a decoy, a hanging note and an intercepted note score nothing" {
  decoy = game_after([:peg_decoy, :haul(3)])
  hanging = game_after([:peg_note, :haul(2)])
  intercepted = game_after([:peg_note, :haul(-1), :haul(-2), :search])
  for game in [decoy, hanging, intercepted] { expect score(:ada, game, Guesses.new()).points == 0 }
}

test "only a right name for a rival scores, and only once" {
  var guesses = Guesses.new()
  guesses.record(:ada, :ada, :bruno)
  guesses.record(:ada, :bruno, :cleo)
  guesses.record(:ada, :bruno, :cleo)
  guesses.record(:ada, :cleo, :ada)
  expect score(:ada, game_after([]), guesses) == Score { delivered: 0, named: 1, points: 2 }
}

test "a tie is shared" {
  var guesses = Guesses.new()
  guesses.record(:bruno, :ada, :bruno)
  guesses.record(:dov, :ada, :bruno)
  expect winners(game_after([]), guesses) == [:bruno, :dov]
}
