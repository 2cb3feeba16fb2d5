// After the last round, everyone names each rival's sweetheart.
import io
import ./clues { clues }
import ./commands
import ./computer
import ./evidence { evidence_for }
import ./game { Game }
import ./handover { hand_over, wipe_screen }
import ./neighbors { Neighbor }
import ./players { Players }
import ./prompts { ask }
import ./scoring { Guesses }
import ./turns { begin_turn, end_turn, handle_aside, moves_told }

pub fn collect_guesses(players: Players, game: Game, edit input: io.Reader) -> Guesses {
  claim if succeeds {
    every guesser in Neighbor.all {
      players.has(guesser) or are_deduced(result, guesser, guesser.rivals_clockwise(), game)
    }
  }

  var guesses = Guesses.new()
  for done, you in Neighbor.all {
    invariant hand_over.calls.size == wipe_screen.calls.size
    invariant every one: Neighbor { Int(one) < done or moves_told(one) == 0 }

    if players.has(you) {
      begin_turn(you, players, game, edit input)
      add_your_guesses(you, game, edit guesses, edit input)
      end_turn(players, edit input)
    }
  }

  add_computers_guesses(players, game, edit guesses)
  guesses
}

fn add_your_guesses(you: Neighbor, game: Game, edit guesses: Guesses, edit input: io.Reader) {
  Console.print("\n=== Dusk: who loves whom? ===")
  Console.print(clues(you, evidence_for(you, game)))
  for rival in you.rivals_clockwise() {
    guesses.record(you, rival, ask_for_guess(you, rival, game, edit input))
  }
}

fn ask_for_guess(you: Neighbor, rival: Neighbor, game: Game, edit input: io.Reader) -> Neighbor {
  // Your guess is the name that you typed last, and never a move or a word that's free on your
  // turn.
  claim if succeeds {
    last ask returned line
      and commands.parse_neighbor(line, you) == result
      and not means_something_on_a_turn(line)
  }

  choices = you.clockwise()
    .filter(other => other != rival)
    .map(other => if other == you { "me" } else { other.title })
    .join(", ")
  question = "Who does {rival.title} love? ({choices})"
  loop {
    line = ask(question, edit input)
    match commands.parse_answer(line, you, rival) {
      :guess(named) => return named
      :aside(aside, hint) => {
        handle_aside(you, aside, game)
        if hint is some(text) { Console.print(text) }
      }
      :mistake(advice) => Console.print(advice)
    }
  }
}

// This repeats `commands.is_command` on purpose, so that a slip there can't change the claim too.
spec fn means_something_on_a_turn(line: Str) -> Bool {
  _ = commands.parse_command(line) catch _ { return false }
  true
}

fn add_computers_guesses(players: Players, game: Game, edit guesses: Guesses) {
  claim every guesser in Neighbor.all {
    players.has(guesser) or are_deduced(guesses, guesser, guesser.rivals_clockwise(), game)
  }

  for done, guesser in Neighbor.all {
    if players.has(guesser) { continue }
    for at, rival in guesser.rivals_clockwise() {
      invariant every one in Neighbor.all[..done] {
        players.has(one) or are_deduced(guesses, one, one.rivals_clockwise(), game)
      }

      invariant are_deduced(guesses, guesser, guesser.rivals_clockwise()[..at], game)

      guesses.record(guesser, rival, computer.guess(guesser, rival, game))
    }
  }
}

// The guesses about these rivals are the ones that `computer.guess` gives.
pub spec fn are_deduced(
  guesses: Guesses,
  guesser: Neighbor,
  rivals: [Neighbor],
  game: Game,
) -> Bool {
  every rival in rivals {
    guesses.get(guesser, rival) == computer.guess(guesser, rival, game)
  }
}
