// Starts one game, and ends the program however that game ends. turns.stet and dusk.stet play it.
import cli
import io
import random { Rng }
import sockets
import ./clues { clues }
import ./computer
import ./dusk { are_deduced }
import ./finale { finale }
import ./game { Game }
import ./handover { hand_over, wipe_screen }
import ./narration
import ./neighbors { Neighbor, Sweethearts, possible_sweethearts }
import ./players { Players, only_ada }
import ./prompts { Quit }
import ./turns { moves_told }

// Notes on the Clothesline: get your love notes to the right window, and don't be found out.
data Options {
  seed: Int?,                   // the same seed and the same moves give the same game
  players: Players = only_ada,  // the neighbors that people play, as in ada,cleo
}

Options is cli.Cli { players as "--players NAMES" }

// How long Ctrl-C waits for the wipe and the goodbye, before it ends the program without them. They
// take no time unless nothing is reading the output, so this only has to outlast a slow terminal.
const time_to_say_goodbye = 5s

fn main() -> u8 {
  // No turn is left on the screen when the program ends, even if the game broke off.
  claim after hand_over(_, _) returned _ { wipe_screen called }

  options = cli.read<Options>("clothesline", reject_repeats: true) catch e { return cli.report(e) }
  seed = options.seed else Random.below(1_000_000)
  (exit_code, received) =
    sockets.until_signal([:int], time_to_say_goodbye, () => play_and_leave(seed, options.players))

  // A shell expects an interrupted program to end by the signal.
  if received is some(signal) { Signals.exit_with_signal(signal) }
  exit_code
}

fn play_and_leave(seed: Int, players: Players) -> u8 {
  // The proof of main's claim needs this, since it can't follow a whole game through until_signal.
  claim after hand_over(_, _) returned _ { wipe_screen called }

  play_game(seed, players) catch e {
    // However the game broke off, somebody's turn may be on the screen.
    if players.are_several() { wipe_screen() }
    match e {
      Quit(_) => Console.print("You close your shutters, and everyone keeps their secrets.")
      io.Error(problem) => return io.report(1, "clothesline: {problem}")
    }
  }

  seats = if players == only_ada { "" } else { " --players {players}" }
  Console.print("(To play this deal again: --seed {seed}{seats})")
  0
}

fn play_game(seed: Int, players: Players) {
  var input = io.stdin(), rng = random.new(seed)
  deal = rng.choice(possible_sweethearts()) else panic("there are nine deals")
  Console.print("NOTES ON THE CLOTHESLINE\n")
  game = turns.play_rounds(deal, players, edit rng, edit input)
  guesses = dusk.collect_guesses(players, game, edit input)
  Console.print(finale(players.lone(), game, guesses))
}

// The rest of this file is claims about the whole program, which Stet only accepts beside main.

// Where the deal, the moves and the guesses come from

// The deal is a single draw from all the possible ones, and is used as it was drawn.
claim before Game.new(dealt) {
  Rng.choice<Sweethearts>.calls.size == 1
    and last Rng.choice<Sweethearts>(_, deals) returned some(drawn)
    and deals == possible_sweethearts()
    and drawn == dealt
}

// A person's moves are the ones that were typed. A computer's come from `choose_action`, which uses
// no secrets.
claim before Game.play(game, action) {
  last cli.read<Options>(_, _, _, _, _) returned options
    and if options.players.has(game.courtyard.mover()) {
      last turns.ask_for_command returned command and command == :act(action)
    } else {
      last computer.choose_action(seen, _) returned chosen and seen == game and chosen == action
    }
}

// Each computer's guesses in the finale are those of `computer.guess`, which uses no secrets.
claim before finale(_, game, guesses) {
  last cli.read<Options>(_, _, _, _, _) returned options and every guesser in Neighbor.all {
    options.players.has(guesser) or are_deduced(guesses, guesser, guesser.rivals_clockwise(), game)
  }
}

// Who sees what

// Your notebook is never written from anyone else's searches.
claim before clues(you, evidence) {
  every finding in evidence.findings { finding.by == you }
}

// Everything that holds a secret is written for a person, and only while it's their screen.
claim before narration.situation(you, _) { has_the_screen(you) }
claim before narration.situation_at_dusk(you, _) { has_the_screen(you) }
claim before narration.account(you, _, _) { has_the_screen(you) }
claim before narration.preview(you, _, _) { has_the_screen(you) }
claim before clues(you, _) { has_the_screen(you) }

// With several people, that's from when you type your name until the next wipe.
spec fn has_the_screen(you: Neighbor) -> Bool {
  last cli.read<Options>(_, _, _, _, _) returned options
    and options.players.has(you)
    and if options.players.are_several() {
      last hand_over(person, _) returned _
        and person == you
        and hand_over.calls.size == wipe_screen.calls.size + 1
    }
}

// No turn is left on the screen for the next person, or for the finale.
claim before hand_over(_, _) { hand_over.calls.size == wipe_screen.calls.size }
claim before finale(_, _, _) { hand_over.calls.size == wipe_screen.calls.size }

// Being told the moves

// Each move that you're told is the first that you haven't been told yet.
claim before narration.account(you, _, turn) { turn == moves_told(you) }

// You've been told them all before you move or guess.
claim before turns.take_your_turn(you, game, _) { moves_told(you) == game.courtyard.moves.size }
claim before dusk.ask_for_guess(you, _, game, _) { moves_told(you) == game.courtyard.moves.size }
