// Games for the tests of several modules.
import random { Rng }
import ./courtyard { hauls }
import ./game { Action, Game }
import ./neighbors { Neighbor, possible_sweethearts }

// In the default deal, Ada loves Bruno, who loves Cleo, who loves Dov, who loves Ada.
pub fn game_after(actions: [Action], deal: Int = 1) -> Game {
  var game = Game.new(possible_sweethearts()[deal])
  for action in actions { game.play(action) }
  game
}

// The game after the move, or none if it's refused.
fn after_move(take game: Game, action: Action) -> Game? {
  game.play(action) catch _ { return none }
  game
}

// Like `game_after`, but a move that's refused is just not made.
pub fn game_after_attempts(actions: [Action], deal: Int = 1) -> Game {
  var game = game_after([], deal)
  for action in actions { game = after_move(game, action) else continue }
  game
}

// This may not be allowed. Hauls are the minority, so that garments are often searched.
pub fn random_action(edit rng: Rng) -> Action {
  match rng.below(5) {
    0 => :peg_note
    1 => :peg_decoy
    2 | 3 => :search
    else => :haul(hauls[rng.below(hauls.size)])
  }
}

pub data Turn { before: Game, action: Action, after: Game }

// Every turn of a whole game of random moves, with a random deal.
pub fn random_turns(edit rng: Rng, first_round_for_notes: Int = 1) -> List<Turn> {
  var game = game_after([], deal: rng.below(9)), turns = List<Turn>()
  while not game.courtyard.is_over() {
    action = random_action(edit rng)
    if action is :peg_note and game.courtyard.round() < first_round_for_notes { continue }
    after = after_move(game, action) else continue
    turns.push(Turn { before: game, action, after })
    game = after
  }

  turns
}

pub fn random_finished_game(edit rng: Rng) -> Game {
  turns = random_turns(edit rng)
  turns[turns.size - 1].after
}

// Two whole games, as they stand after each turn, which the observer shouldn't be able to tell
// apart. The public moves are the same, but the rivals' sweethearts and notes are drawn separately.
pub fn twin_games(observer: Neighbor, seed: Int) -> List<(Game, Game)> {
  var rng = random.new(seed), one = game_after([], deal: rng.below(9))
  deals = possible_sweethearts().filter(deal => deal.of(observer) == one.sweethearts.of(observer))
  var other = Game.new(deals[rng.below(deals.size)]), twins = List<(Game, Game)>()
  while not one.courtyard.is_over() {
    action = random_action(edit rng)
    is_observer = one.courtyard.mover() == observer
    is_swapped = not is_observer and rng.chance(0.5)
    lookalike: Action = match action {
      :peg_note if is_swapped => :peg_decoy
      :peg_decoy if is_swapped => :peg_note
      else => action
    }

    // A move is left out if either game refuses it, or the observer would find different things.
    next_one = after_move(one, action) else continue
    next_other = after_move(other, lookalike) else continue
    if is_observer and action is :search {
      if next_one.findings.last()?.note_for != next_other.findings.last()?.note_for { continue }
    }

    one = next_one
    other = next_other
    twins.push((one, other))
  }

  twins
}
