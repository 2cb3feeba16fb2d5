// Plays one game, by reading and printing whole lines.
import cli
import io
import random { Rng }
import sockets
import ./clues { clues }
import ./commands
import ./computer
import ./evidence { evidence_for }
import ./finale { finale }
import ./game { Game }
import ./handover { hand_over, hide_turn, wipe_screen }
import ./narration
import ./neighbors { Neighbor, Sweethearts, possible_sweethearts }
import ./players { Players, only_ada }
import ./prompts { Quit, ask }
import ./scoring { Guesses }

// Notes on the Clothesline: get your love notes to the right window, and don't be found out.
data Options {
  seed: Int?,                   // the same seed and the same moves give the same game
  players: Players = only_ada,  // the neighbors that people play, as in ada,cleo
}

Options is cli.Cli { players as "--players NAMES" }

// The deal is a single draw from all the possible ones, and is used as it was drawn.
claim before Game.new(dealt) {
  Rng.choice<Sweethearts>.calls.size == 1
    and last Rng.choice<Sweethearts>(_, deals) returned some(drawn)
    and deals == possible_sweethearts()
    and drawn == dealt
}

// A person's moves are the ones that were typed. A computer's come from `choose_action`, which uses
// no secrets.
claim before Game.play(game, action) {
  last cli.read<Options>(_, _, _, _, _) returned options
    and if options.players.has(game.courtyard.mover()) {
      last ask_for_command returned command and command == :act(action)
    } else {
      last computer.choose_action(seen, _) returned chosen and seen == game and chosen == action
    }
}

// Your notebook is never written from anyone else's searches.
claim before clues(you, evidence) {
  every finding in evidence.findings { finding.by == you }
}

// Each computer's guesses in the finale are those of `computer.guess`, which uses no secrets.
claim before finale(_, game, guesses) {
  last cli.read<Options>(_, _, _, _, _) returned options and every guesser in Neighbor.all {
    options.players.has(guesser) or are_deduced(guesses, guesser, guesser.rivals_clockwise(), game)
  }
}

spec fn are_deduced(guesses: Guesses, guesser: Neighbor, rivals: [Neighbor], game: Game) -> Bool {
  every rival in rivals {
    guesses.get(guesser, rival) == computer.guess(guesser, rival, game)
  }
}

// Everything that holds a secret is written for a person, and only while it's their screen.
claim before narration.situation(you, _) { has_the_screen(you) }
claim before narration.situation_at_dusk(you, _) { has_the_screen(you) }
claim before narration.account(you, _, _) { has_the_screen(you) }
claim before narration.preview(you, _, _) { has_the_screen(you) }
claim before clues(you, _) { has_the_screen(you) }

// With several people, that's from when you type your name until the next wipe.
spec fn has_the_screen(you: Neighbor) -> Bool {
  last cli.read<Options>(_, _, _, _, _) returned options
    and options.players.has(you)
    and if options.players.are_several() {
      last hand_over(person, _) returned _
        and person == you
        and hand_over.calls.size == wipe_screen.calls.size + 1
    }
}

// No turn is left on the screen for the next person, or for the finale.
claim before hand_over(_, _) { hand_over.calls.size == wipe_screen.calls.size }
claim before finale(_, _, _) { hand_over.calls.size == wipe_screen.calls.size }

// Each move that you're told is the first that you haven't been told yet.
claim before narration.account(you, _, turn) { turn == moves_told(you) }

// You've been told them all before you move or guess.
claim before take_your_turn(you, game, _) { moves_told(you) == game.courtyard.moves.size }
claim before ask_for_guess(you, _, game, _) { moves_told(you) == game.courtyard.moves.size }

spec fn moves_told(you: Neighbor) -> Int { narration.account(you).calls.size }

// How many moves there have been, as far as your own latest. Between turns, you know just those.
spec fn up_to_own_move(you: Neighbor, game: Game) -> Int {
  if game.courtyard.latest_turn_of(you) is some(turn) { turn + 1 } else { 0 }
}

fn main() -> u8 {
  // No turn is left on the screen when the program ends, even if the game broke off.
  claim after hand_over(_, _) returned _ { wipe_screen called }

  options = cli.read<Options>("clothesline", reject_repeats: true) catch e { return cli.report(e) }
  seed = options.seed else Random.below(1_000_000)
  (exit_code, received) =
    sockets.until_signal([:int], 5s, () => play_and_leave(seed, options.players))

  // A shell expects an interrupted program to end by the signal.
  if received is some(signal) { Signals.exit_with_signal(signal) }
  exit_code
}

fn play_and_leave(seed: Int, players: Players) -> u8 {
  // The proof of main's claim needs this, since it can't follow a whole game through until_signal.
  claim after hand_over(_, _) returned _ { wipe_screen called }

  play_game(seed, players) catch e {
    // However the game broke off, somebody's turn may be on the screen.
    if players.are_several() { wipe_screen() }
    match e {
      Quit(_) => Console.print("You close your shutters, and everyone keeps their secrets.")
      io.Error(problem) => return io.report(1, "clothesline: {problem}")
    }
  }

  seats = if players == only_ada { "" } else { " --players {players}" }
  Console.print("(To play this deal again: --seed {seed}{seats})")
  0
}

fn play_game(seed: Int, players: Players) {
  var input = io.stdin(), rng = random.new(seed)
  var game = Game.new(rng.choice(possible_sweethearts()) else panic("there are nine deals"))
  Console.print("NOTES ON THE CLOTHESLINE\n")
  while not game.courtyard.is_over() {
    invariant hand_over.calls.size == wipe_screen.calls.size
    invariant every you: Neighbor {
      moves_told(you) == if players.has(you) { up_to_own_move(you, game) } else { 0 }
    }

    mover = game.courtyard.mover()
    if players.has(mover) {
      begin_turn(mover, players, game, edit input)
      take_your_turn(mover, edit game, edit input)
      Console.print(narration.account(mover, game, game.courtyard.moves.size - 1))
      end_turn(players, edit input)
    } else {
      take_computer_turn(edit game, edit rng)
    }
  }

  Console.print(finale(players.lone(), game, collect_guesses(players, game, edit input)))
}

fn begin_turn(you: Neighbor, players: Players, game: Game, edit input: io.Reader) {
  if players.are_several() { hand_over(you, edit input) }
  catch_up(you, game)
}

fn end_turn(players: Players, edit input: io.Reader) {
  if players.are_several() { hide_turn(edit input) }
}

// Tells you the moves since your own last one. On your first turn, the rules come before them.
fn catch_up(you: Neighbor, game: Game) {
  claim every one: Neighbor {
    moves_told(one)
      == if one == you { game.courtyard.moves.size - up_to_own_move(you, game) } else { 0 }
  }

  var first_untold = 0
  if game.courtyard.latest_turn_of(you) is some(turn) {
    first_untold = turn + 1
  } else {
    Console.print(commands.help(you))
    if not game.courtyard.moves.is_empty() { Console.print("") }
  }

  for turn in first_untold..game.courtyard.moves.size {
    Console.print(narration.account(you, game, turn))
  }
}

// One move was made, and it's now the mover's latest.
spec fn has_one_more_turn(game: Game, earlier: Game) -> Bool {
  turn = earlier.courtyard.moves.size
  game.courtyard.moves.size == turn + 1 and every one: Neighbor {
    up_to_own_move(one, game)
      == if one == earlier.courtyard.mover() { turn + 1 } else { up_to_own_move(one, earlier) }
  }
}

fn take_your_turn(you: Neighbor, edit game: Game, edit input: io.Reader) {
  require game.courtyard.mover() == you

  // However many mistakes come first, your turn only ends with one move that was allowed.
  claim if succeeds {
    game.courtyard.moves.size == old game.courtyard.moves.size + 1
  }

  claim if fails { identical(game, old game) }
  claim if succeeds { has_one_more_turn(game, old game) }

  // Trying a haul changes nothing: each try, and then your move, meets the game as the turn began.
  claim before Game.play(played, _) { identical(played, old game) }
  claim before narration.preview(reader, seen, distance) {
    reader == you
      and identical(seen, old game)
      and last ask_for_command returned command
      and command == :try_haul(distance)
  }

  Console.print(narration.situation(you, game))
  loop {
    // Only a move that's allowed changes the game, and that ends the turn.
    invariant identical(game, old game)

    match ask_for_command(edit input) {
      :act(action) => {
        game.play(action) catch refusal {
          Console.print(commands.explain(refusal))
          continue
        }

        return
      }
      :try_haul(distance) => Console.print(narration.preview(you, game, distance))
      :aside(aside) => handle_aside(you, aside, game)
    }
  }
}

fn handle_aside(you: Neighbor, aside: commands.Aside, game: Game) {
  match aside {
    :look if game.courtyard.is_over() => Console.print(narration.situation_at_dusk(you, game))
    :look => Console.print(narration.situation(you, game))
    :clues => Console.print(clues(you, evidence_for(you, game)))
    :help => Console.print(commands.help(you))
    :quit => fail Quit {}
  }
}

fn take_computer_turn(edit game: Game, edit rng: Rng) {
  claim has_one_more_turn(game, old game)

  action = computer.choose_action(game, edit rng)
  game.play(action) catch _ { panic("a computer only chooses legal moves") }
}

fn collect_guesses(players: Players, game: Game, edit input: io.Reader) -> Guesses {
  claim if succeeds {
    every guesser in Neighbor.all {
      players.has(guesser) or are_deduced(result, guesser, guesser.rivals_clockwise(), game)
    }
  }

  var guesses = Guesses.new()
  for done, guesser in Neighbor.all {
    invariant hand_over.calls.size == wipe_screen.calls.size
    invariant every you: Neighbor { Int(you) < done or moves_told(you) == 0 }

    is_person = players.has(guesser)
    if is_person {
      begin_turn(guesser, players, game, edit input)
      Console.print("\n=== Dusk: who loves whom? ===")
      Console.print(clues(guesser, evidence_for(guesser, game)))
    }

    for at, rival in guesser.rivals_clockwise() {
      invariant every one in Neighbor.all[..done] {
        players.has(one) or are_deduced(guesses, one, one.rivals_clockwise(), game)
      }

      invariant is_person or are_deduced(guesses, guesser, guesser.rivals_clockwise()[..at], game)

      named = if is_person {
        ask_for_guess(guesser, rival, game, edit input)
      } else {
        computer.guess(guesser, rival, game)
      }

      guesses.record(guesser, rival, named)
    }

    if is_person { end_turn(players, edit input) }
  }

  guesses
}

fn ask_for_command(edit input: io.Reader) -> commands.Command {
  loop {
    line = ask("Your move? (note, decoy, haul N, search)", edit input)
    return commands.parse_command(line) catch mistake {
      Console.print(mistake.advice)
      continue
    }
  }
}

fn ask_for_guess(you: Neighbor, rival: Neighbor, game: Game, edit input: io.Reader) -> Neighbor {
  // Your guess is the name that you typed last, and never a move or a word that's free on your
  // turn.
  claim if succeeds {
    last ask returned line
      and commands.parse_neighbor(line, you) == result
      and not means_something_on_a_turn(line)
  }

  choices = you.clockwise()
    .filter(other => other != rival)
    .map(other => if other == you { "me" } else { other.title })
    .join(", ")
  loop {
    line = ask("Who does {rival.title} love? ({choices})", edit input)
    if commands.parse_neighbor(line, you) is some(named) and named != rival { return named }
    if commands.parse_aside(line) is some(aside) {
      handle_aside(you, aside, game)
      if commands.is_initial(line, :cleo) and rival != :cleo and you != :cleo {
        Console.print("To name Cleo, type her name in full.")
      }
    } else if commands.is_initial(line, :dov) and rival != :dov and you != :dov {
      Console.print("To name Dov, type his name in full.")
    } else {
      Console.print("Type one of those three.")
    }
  }
}

spec fn means_something_on_a_turn(line: Str) -> Bool {
  _ = commands.parse_command(line) catch _ { return false }
  true
}
