import ./game { Action }
import ./sample_games { game_after }

test "a delivered note scores for its writer, and not for its hauler or its reader" {
  game = game_after([:peg_note, :haul(3)])
  expect Neighbor.all.map(player => score(player, game, Guesses.new()).points) == [3, 0, 0, 0]
  expect winners(game, Guesses.new()) == [:ada]
}

test "a decoy, a hanging note and an intercepted note score nothing" {
  decoy = game_after([:peg_decoy, :haul(3)])
  hanging = game_after([:peg_note, :haul(2)])
  intercepted = game_after([:peg_note, :haul(-1), :haul(-2), :search])
  for game in [decoy, hanging, intercepted] { expect score(:ada, game, Guesses.new()).points == 0 }
}

test "only a right name for a rival scores, and only once" {
  var guesses = Guesses.new()
  guesses.record(:ada, :ada, :bruno)
  guesses.record(:ada, :bruno, :cleo)
  guesses.record(:ada, :bruno, :cleo)
  guesses.record(:ada, :cleo, :ada)
  expect score(:ada, game_after([]), guesses) == Score { delivered: 0, named: 1, points: 2 }
}

test "a tie is shared" {
  var guesses = Guesses.new()
  guesses.record(:bruno, :ada, :bruno)
  guesses.record(:dov, :ada, :bruno)
  expect winners(game_after([]), guesses) == [:bruno, :dov]
}

// Ada pegs up a note in each of the first rounds, and Bruno hauls it to his window. Then Cleo and
// Dov move the line on.
fn game_with_deliveries(count: Int) -> Game {
  var actions = List<Action>()
  for _ in 0..count { actions += [:peg_note, :haul(3), :haul(-1), :haul(2)] }
  game_after(actions)
}

test "every delivered note scores 3, and every right name scores 2" {
  points = [[0, 2, 4, 6], [3, 5, 7, 9], [6, 8, 10, 12], [9, 11, 13, 15]]
  (delivered, named) = (each(0..=3), each(0..=3))
  game = game_with_deliveries(delivered)
  var guesses = Guesses.new()
  for at, rival in Neighbor.ada.rivals() {
    guesses.record(:ada, rival, if at < named { game.sweethearts.of(rival) } else { :bruno })
  }

  expect score(:ada, game, guesses) == Score { delivered, named, points: points[delivered][named] }
}

test "three right names beat one delivered note, and tie with two" {
  var guesses = Guesses.new()
  guesses.record(:dov, :ada, :bruno)
  guesses.record(:dov, :bruno, :cleo)
  guesses.record(:dov, :cleo, :dov)
  expect winners(game_with_deliveries(1), guesses) == [:dov]
  expect winners(game_with_deliveries(2), guesses) == [:ada, :dov]
  expect winners(game_with_deliveries(3), guesses) == [:ada]
}
