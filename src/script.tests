// A plain script of a whole game, played without main. It looks like a copy of the code that runs
// the turns, the handover and dusk, and has to stay apart from that code in order to check it.
import random { Rng }
import ./clues { clues }
import ./commands
import ./computer
import ./courtyard
import ./evidence { evidence_for }
import ./finale { finale }
import ./game { Action, Game }
import ./narration
import ./neighbors { Neighbor, possible_sweethearts }
import ./sample_games { random_action }
import ./scoring { Guesses }
import ./wording {
  cleo_hint, closing_line, dov_hint, handover_prompt, hide, not_a_choice, wipe, your_move,
}

// What's typed in a game, and all that should be printed.
pub data Script { input: Text = "", output: Text = "", prompts: List<Prompt> = [] }

// How much of a script has been typed and printed when it waits for a line.
pub data Prompt { typed: Size, printed: Size }

fn Script.print(edit self, text: Str) { @output.add("{text}\n") }

fn Script.answer(edit self, question: Str, line: Str) {
  @print(question)
  @prompts.push(Prompt { typed: @input.size, printed: @output.size })
  @input.add("{line}\n")
}

table typed(action: Action) -> Text {
  :peg_note       => "note"
  :peg_decoy      => "decoy"
  :haul(distance) => "haul {distance}"
  :search         => "search"
}

// Tries random moves until one is allowed, with free commands and typing mistakes among them.
fn Script.add_your_turn(edit self, you: Neighbor, edit game: Game, edit whim: Rng) {
  @print(narration.situation(you, game))
  distance = courtyard.hauls[whim.below(courtyard.hauls.size)]
  asides: List<(Text, Text)> = [
    ("try {distance}", narration.preview(you, game, distance)),
    ("try 4", commands.Mistake.bad_try.advice),
    ("clues", clues(you, evidence_for(you, game))),
    ("look", narration.situation(you, game)),
    ("help", commands.help(you)),
    ("haul 4", commands.Mistake.bad_distance.advice),
    ("dance", commands.Mistake.unknown_word.advice),
  ]
  loop {
    if asides.get(whim.below(2 * asides.size)) is some((line, reply)) {
      @answer(your_move, line)
      @print(reply)
    }

    action = random_action(edit whim)
    @answer(your_move, typed(action))
    game.play(action) catch refusal {
      @print(commands.explain(refusal))
      continue
    }

    return
  }
}

// The word in any letter case, with any spaces around it.
fn typed_loosely(word: Str, edit whim: Rng) -> Text {
  spaces = ["", " ", "\t  "]
  var line: Text = spaces[whim.below(3)]
  for letter in word.chars {
    line.push_char(if whim.chance(0.5) { letter.upper_ascii() } else { letter })
  }

  line + spaces[whim.below(3)]
}

// Lines that don't answer whom the rival loves, and what each prints.
fn non_answers(you: Neighbor, rival: Neighbor, game: Game) -> List<(Text, Text)> {
  notebook = clues(you, evidence_for(you, game))
  hint = if rival == :cleo or you == :cleo { "" } else { "\n{cleo_hint}" }
  mistakes: List<Text> = [rival.name, "", "s", "n", "decoy", "haul 1", "try 1", "try", "c c"]
  asides: List<(Text, Text)> = [
    ("clues", notebook),
    ("c", notebook + hint),
    ("look", narration.situation_at_dusk(you, game)),
    ("l", narration.situation_at_dusk(you, game)),
    ("help", commands.help(you)),
    ("?", commands.help(you)),
    ("d", if rival == :dov or you == :dov { not_a_choice } else { dov_hint }),
  ]
  asides + mistakes.map(line => (line, not_a_choice))
}

fn Script.add_your_guesses(
  edit self,
  you: Neighbor,
  game: Game,
  edit guesses: Guesses,
  edit whim: Rng,
) {
  @print("\n=== Dusk: who loves whom? ===")
  @print(clues(you, evidence_for(you, game)))
  rivals = [1, 2, 3].map(step => Neighbor.all[(Int(you) + step) % 4])
  for rival in rivals {
    others = rivals.filter(other => other != rival)
    question = "Who does {rival.title} love? (me, {others[0].title}, {others[1].title})"
    var delays = non_answers(you, rival, game)
    whim.shuffle(edit delays)
    for (word, reply) in delays.first_items(whim.below(delays.size + 1)) {
      @answer(question, typed_loosely(word, edit whim))
      @print(reply)
    }

    named = rival.rivals()[whim.below(3)]
    name = if named == you and whim.chance(0.5) { "me" } else { named.name }
    @answer(question, typed_loosely(name, edit whim))
    guesses.record(you, rival, named)
  }
}

// A line that would mean something at another prompt, or is nearly your name.
fn stray_line(you: Neighbor, edit whim: Rng) -> Text {
  words: List<Text> = ["", "look", "clues", "help", "me", "note", "haul 1", "try 1", "quit now"]
  near_misses: List<Text> = [you.name.first_bytes(1), you.name.first_bytes(2), "{you.name} x"]
  lines = words + near_misses + you.rivals().map(rival => "{rival.name}")
  lines[whim.below(lines.size)]
}

fn Script.add_handover(edit self, you: Neighbor, edit whim: Rng) {
  while whim.chance(0.4) { @answer(handover_prompt(you), stray_line(you, edit whim)) }
  @answer(handover_prompt(you), typed_loosely(you.name, edit whim))
}

fn Script.add_hiding(edit self, edit whim: Rng) {
  @answer(hide, stray_line(:ada, edit whim))
  @print(wipe)
}

// The seed's first draw is the deal, and the rest are the computers' luck. The people are in turn
// order, and each has a pile of what they have yet to be told, written as each move is made.
pub fn random_script(seed: Int, people: [Neighbor]) -> Script {
  var rng = random.new(seed), whim = random.stream(seed, 1), script = Script {}
  var game = Game.new(possible_sweethearts()[rng.below(9)]), guesses = Guesses.new()
  var untold = Neighbor.all.map(you => commands.help(you) + if you == :ada { "\n" } else { "\n\n" })
  are_several = people.size > 1
  script.print("NOTES ON THE CLOTHESLINE\n")
  for turn in 0..48 {
    mover = Neighbor.all[turn % 4]
    if people.has(mover) {
      if are_several { script.add_handover(mover, edit whim) }
      script.output.add(replace(edit untold[Int(mover)], ""))
      script.add_your_turn(mover, edit game, edit whim)
      script.print(narration.account(mover, game, turn))
      if are_several { script.add_hiding(edit whim) }
    } else {
      game.play(computer.choose_action(game, edit rng))
    }

    for rival in mover.rivals() {
      untold[Int(rival)].add("{narration.account(rival, game, turn)}\n")
    }
  }

  for guesser in Neighbor.all {
    if people.has(guesser) {
      if are_several { script.add_handover(guesser, edit whim) }
      script.output.add(untold[Int(guesser)])
      script.add_your_guesses(guesser, game, edit guesses, edit whim)
      if are_several { script.add_hiding(edit whim) }
    } else {
      for rival in guesser.rivals() {
        guesses.record(guesser, rival, computer.guess(guesser, rival, game))
      }
    }
  }

  script.print(finale(if are_several { none } else { people[0] }, game, guesses))
  script.output.add(closing_line(options_to_replay(seed, people)))
  script
}

pub fn option_for(people: [Neighbor]) -> Text { people.map(person => person.name).join(",") }

// The options that the closing line gives.
pub fn options_to_replay(seed: Int, people: [Neighbor]) -> Text {
  if people == [:ada] { "--seed {seed}" } else { "--seed {seed} --players {option_for(people)}" }
}

// The eleven ways to seat two or more people.
pub fn groups() -> List<List<Neighbor>> {
  List
    .filled_by(16, seats => Neighbor.all.filter(neighbor => ((seats >> Int(neighbor)) & 1) == 1))
    .filter(people => people.size > 1)
}
