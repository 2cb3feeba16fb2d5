// The twelve rounds, in which people type their moves and computers choose theirs.
import io
import random { Rng }
import ./clues { clues }
import ./commands
import ./computer
import ./evidence { evidence_for }
import ./game { Game }
import ./handover { hand_over, hide_turn, wipe_screen }
import ./narration
import ./neighbors { Neighbor, Sweethearts }
import ./players { Players }
import ./prompts { Quit, ask }

// Returns the game as the last move left it.
pub fn play_rounds(
  deal: Sweethearts,
  players: Players,
  edit rng: Rng,
  edit input: io.Reader,
) -> Game {
  var game = Game.new(deal)
  while not game.courtyard.is_over() {
    invariant hand_over.calls.size == wipe_screen.calls.size
    invariant every you: Neighbor {
      moves_told(you) == if players.has(you) { up_to_own_move(you, game) } else { 0 }
    }

    mover = game.courtyard.mover()
    if players.has(mover) {
      begin_turn(mover, players, game, edit input)
      take_your_turn(mover, edit game, edit input)
      Console.print(narration.account(mover, game, game.courtyard.moves.size - 1))
      end_turn(players, edit input)
    } else {
      take_computer_turn(edit game, edit rng)
    }
  }

  game
}

pub fn begin_turn(you: Neighbor, players: Players, game: Game, edit input: io.Reader) {
  if players.are_several() { hand_over(you, edit input) }
  catch_up(you, game)
}

pub fn end_turn(players: Players, edit input: io.Reader) {
  if players.are_several() { hide_turn(edit input) }
}

// Tells you the moves since your own last one. On your first turn, the rules come before them.
fn catch_up(you: Neighbor, game: Game) {
  claim every one: Neighbor {
    moves_told(one)
      == if one == you { game.courtyard.moves.size - up_to_own_move(you, game) } else { 0 }
  }

  var first_untold = 0
  if game.courtyard.latest_turn_of(you) is some(turn) {
    first_untold = turn + 1
  } else {
    Console.print(commands.help(you))
    if not game.courtyard.moves.is_empty() { Console.print("") }
  }

  for turn in first_untold..game.courtyard.moves.size {
    Console.print(narration.account(you, game, turn))
  }
}

fn take_your_turn(you: Neighbor, edit game: Game, edit input: io.Reader) {
  require game.courtyard.mover() == you

  // However many mistakes come first, your turn only ends with one move that was allowed.
  claim if succeeds {
    game.courtyard.moves.size == old game.courtyard.moves.size + 1
  }

  claim if fails { identical(game, old game) }
  claim if succeeds { has_one_more_turn(game, old game) }

  // Trying a haul changes nothing: each try, and then your move, meets the game as the turn began.
  claim before Game.play(played, _) { identical(played, old game) }
  claim before narration.preview(reader, seen, distance) {
    reader == you
      and identical(seen, old game)
      and last ask_for_command returned command
      and command == :try_haul(distance)
  }

  Console.print(narration.situation(you, game))
  loop {
    // Only a move that's allowed changes the game, and that ends the turn.
    invariant identical(game, old game)

    match ask_for_command(edit input) {
      :act(action) => {
        game.play(action) catch refusal {
          Console.print(commands.explain(refusal))
          continue
        }

        return
      }
      :try_haul(distance) => Console.print(narration.preview(you, game, distance))
      :aside(aside) => handle_aside(you, aside, game)
    }
  }
}

fn ask_for_command(edit input: io.Reader) -> commands.Command {
  loop {
    line = ask("Your move? (note, decoy, haul N, search)", edit input)
    return commands.parse_command(line) catch mistake {
      Console.print(mistake.advice)
      continue
    }
  }
}

pub fn handle_aside(you: Neighbor, aside: commands.Aside, game: Game) {
  match aside {
    :look if game.courtyard.is_over() => Console.print(narration.situation_at_dusk(you, game))
    :look => Console.print(narration.situation(you, game))
    :clues => Console.print(clues(you, evidence_for(you, game)))
    :help => Console.print(commands.help(you))
    :quit => fail Quit {}
  }
}

fn take_computer_turn(edit game: Game, edit rng: Rng) {
  claim has_one_more_turn(game, old game)

  action = computer.choose_action(game, edit rng)
  game.play(action) catch _ { panic("a computer only chooses legal moves") }
}

// The terms that the claims use

// How many moves you've been told about.
pub spec fn moves_told(you: Neighbor) -> Int { narration.account(you).calls.size }

// How many moves there have been, as far as your own latest. Between turns, you know just those.
spec fn up_to_own_move(you: Neighbor, game: Game) -> Int {
  if game.courtyard.latest_turn_of(you) is some(turn) { turn + 1 } else { 0 }
}

// One move was made, and it's now the mover's latest.
spec fn has_one_more_turn(game: Game, earlier: Game) -> Bool {
  turn = earlier.courtyard.moves.size
  game.courtyard.moves.size == turn + 1 and every one: Neighbor {
    up_to_own_move(one, game)
      == if one == earlier.courtyard.mover() { turn + 1 } else { up_to_own_move(one, earlier) }
  }
}
