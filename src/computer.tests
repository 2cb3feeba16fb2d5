import ./sample_games {
  game_after, game_after_attempts, random_finished_game, random_turns, twin_games,
}

// Fails if a computer tries a move that isn't allowed.
fn played_out(take game: Game, seed: Int) -> Game {
  var rng = random.new(seed)
  while not game.courtyard.is_over() { game.play(choose_action(game, edit rng)) }
  game
}

// Moves

test "computers finish any game with legal moves" (seed: u32) {
  set_time_limit(120s)
  actions = hauls.map(distance => Action.haul(distance)) + [:peg_note, :peg_decoy, :search]
  var rng = random.new(seed)
  deal = rng.below(9)
  attempts = List.filled_by(rng.below(70), _ => actions[rng.below(actions.size)])
  expect played_out(game_after_attempts(attempts, deal), seed).courtyard.moves.size == 48
}

test "a computer with notes left but no garments doesn't try to peg one up" {
  var game = game_after([])
  for _ in 0..6 {
    for action in [Action.peg_decoy, :haul(1), :haul(1), :haul(-1)] { game.play(action) }
  }

  expect played_out(game, 0).courtyard.is_over()
}

test "computers deliver, intercept and hang decoys, and guess well but not perfectly" {
  set_time_limit(120s)
  games = 36
  var delivered = 0, intercepted = 0, decoys = 0, right = 0
  for seed in 0..games {
    game = played_out(game_after([], deal: seed % 9), seed)
    delivered += game.notes.count(note => note.fate is :delivered(_))
    intercepted += game.notes.count(note => note.fate is :intercepted(_))
    decoys += game.courtyard.moves.count(move => move.deed is :pegged(_)) - game.notes.size
    for guesser in Neighbor.all {
      right += guesser.rivals()
        .count(rival => guess(guesser, rival, game) == game.sweethearts.of(rival))
    }
  }

  expect delivered >= 6 * games and intercepted >= games and decoys >= 4 * games

  // A game has twelve guesses, and luck alone would get four of them right.
  expect 7 * games <= right <= 10 * games
}

// The last turn

// How many notes the mover would have had delivered, after this move.
fn delivered_after(take game: Game, action: Action) -> Int {
  mover = game.courtyard.mover()
  game.play(action)
  game.notes_from(mover).count(note => note.fate is :delivered(_))
}

test "no haul would have left a computer with more notes delivered than its last move does" {
  set_time_limit(120s)
  var chances = 0
  for seed in 0..300 {
    // Notes are held back until late, so that some are still on the line.
    var rng = random.new(seed)
    for turn in random_turns(edit rng, first_round_for_notes: 8).last_items(4) {
      outcomes = hauls.map(distance => delivered_after(turn.before, :haul(distance)))
      expect outcomes.max() == delivered_after(turn.before, choose_action(turn.before, edit rng))
      if outcomes.min() != outcomes.max() { chances += 1 }
    }
  }

  expect chances >= 100
}

test "a computer that has two deliveries to choose from still weighs them, with its luck" {
  var game = game_after([:peg_note, :haul(1), :haul(1), :haul(-1), :peg_note, :haul(1)])
  while game.courtyard.round() < 12 {
    for action in [Action.haul(-1), :haul(1)] { game.play(action) }
  }

  // Ada's two notes are one and two pegs short of Bruno's window.
  chosen = List.filled_by(8, seed => {
    var rng = random.new(seed)
    choose_action(game, edit rng)
  })

  expect chosen == [2, 1, 1, 1, 1, 2, 1, 2].map(distance => Action.haul(distance))
}

// Guesses

test "a guess follows the visible moves, whomever the guesser or anyone else loves" {
  hauling: List<Action> = [:haul(1), :haul(1), :haul(-1), :haul(2)]
  game = game_after([each(Action.peg_note, :peg_decoy)] + hauling, deal: each(0..9))
  expect guess(each(Neighbor.bruno, :cleo, :dov), :ada, game) == :bruno
}

test "a computer's guesses agree with every note that it has read" (seed: u32) {
  var rng = random.new(seed)
  game = random_finished_game(edit rng)
  guesser = Neighbor.all[1 + rng.below(3)]
  for rival in guesser.rivals() {
    named = guess(guesser, rival, game)
    for finding in game.findings {
      if finding.by == guesser and finding.note_for is some(to) {
        expect (named == to) == (rival == finding.garment.owner)
      }
    }
  }
}

// Secrecy

test "no move or guess in a whole game depends on a rival's secrets" {
  set_time_limit(120s)
  (observer, seed) = (each(Neighbor.all), each(0..8))
  for (one, other) in twin_games(observer, seed) {
    // If this were false, the proofs that require it would leave these games out.
    expect look_alike(observer, one, other)
    if one.courtyard.is_over() {
      for rival in observer.rivals() {
        expect guess(observer, rival, one) == guess(observer, rival, other)
      }
    } else if one.courtyard.mover() == observer {
      expect moves_use_no_secrets(one, other, random.new(seed))
    }
  }
}

test "Bruno's secrets don't change Cleo's next move, though the two share a generator" {
  set_time_limit(120s)
  var compared = 0
  for seed in 0..12 {
    for (one, other) in twin_games(:cleo, seed) {
      if one.courtyard.mover() != :bruno { continue }
      (one_seen, one_move) = move_after_next(one, seed)
      (other_seen, other_move) = move_after_next(other, seed)
      if look_alike(:cleo, one_seen, other_seen) {
        expect one_move == other_move
        compared += 1
      }
    }
  }

  expect compared >= 30
}

// The game after one computer's turn, and the move that the next computer then chooses.
fn move_after_next(take game: Game, seed: Int) -> (Game, Action) {
  var rng = random.new(seed)
  game.play(choose_action(game, edit rng))
  action = choose_action(game, edit rng)
  (game, action)
}
