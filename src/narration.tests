import random
import ./courtyard { hauls }
import ./game { Action }
import ./sample_games { Turn, game_after, random_turns, twin_games }

fn latest_turn(you: Neighbor, game: Game) -> Text {
  account(you, game, game.courtyard.moves.size - 1)
}

// account: what you're told of a move

test "pegging names the garment" {
  round: List<Action> = [:peg_note, :peg_decoy, :haul(2), :haul(-1)]
  expect latest_turn(:ada, game_after([:peg_note])) == "You peg up a shirt."
  expect latest_turn(:ada, game_after(round + [:peg_note, :peg_note])) == "Bruno pegs up a sock."
  expect latest_turn(:ada, game_after(round + round + [:peg_decoy])) == "You peg up an apron."
}

test "a haul lists what stops at the windows, and tells you of your own delivery" {
  expect latest_turn(:ada, game_after([:peg_note, :peg_note, :haul(3)])) == """
    Cleo hauls +3.
        your shirt stops at Bruno's window
        Bruno's shirt stops at Cleo's window
      * Unseen, your note slips in at Bruno's window. Delivered!
    """
}

test "a haul says what stops at your own window too" {
  expect latest_turn(:ada, game_after([:haul(1), :peg_note, :haul(-3)]))
    == "Cleo hauls -3.\n    Bruno's shirt stops at your window"
}

test "a haul's stops start at the reader's window" {
  game = game_after([:peg_note, :peg_note, :peg_decoy, :haul(3)])
  expect latest_turn(:cleo, game) == """
    Dov hauls +3.
        Bruno's shirt stops at your window
        your shirt stops at Dov's window
        Ada's shirt stops at Bruno's window
    """
  expect latest_turn(:bruno, game) == """
    Dov hauls +3.
        Ada's shirt stops at your window
        your shirt stops at Cleo's window
        Cleo's shirt stops at Dov's window
      * Unseen, your note slips in at Cleo's window. Delivered!
    """
}

test "you learn what your own search finds" {
  expect latest_turn(:ada, game_after([:haul(1), :peg_note, :haul(-1), :haul(-2), :search]))
    == "You take down Bruno's shirt and look inside.\n  * A note! Bruno is in love with Cleo."
  expect latest_turn(:ada, game_after([:haul(1), :peg_decoy, :haul(-1), :haul(-2), :search]))
    == "You take down Bruno's shirt and look inside.\n  * It's empty."
  expect latest_turn(:ada, game_after([:peg_note, :peg_note, :peg_note, :peg_note, :search]))
    .ends_with("You find your own note, which now will never arrive.")
}

test "you're told when your note is intercepted" {
  expect latest_turn(:ada, game_after([:peg_note, :haul(-1), :haul(-2), :search])) == """
    Dov takes down your shirt and looks inside.
      * Your note was in it! It has been read, and will never arrive.
    """
}

test "you aren't told what a rival's search finds, even after one of your own" {
  yours: List<Action> = [:peg_decoy, :haul(1), :haul(1), :haul(-2), :search]
  cleos: List<Action> = [
    each(Action.peg_note, :peg_decoy),
    :haul(3),
    :haul(1),
    :haul(1),
    :haul(-2),
    :search,
  ]
  expect latest_turn(:ada, game_after(yours + cleos))
    == "Cleo takes down Bruno's shirt and looks inside."
}

// The notes that were on their way before a move, and aren't after it.
fn notes_ended(before: Game, after: Game) -> List<Note> {
  before.notes.filter(note => not after.notes.has(note))
}

fn secrets_due(you: Neighbor, action: Action, mover: Neighbor, ended: [Note]) -> List<Text> {
  if action is :search and mover == you {
    note = ended.first() else return ["It's empty."]
    if note.garment.owner == you {
      return ["You find your own note, which now will never arrive."]
    }

    sweetheart = if note.to == you { "you" } else { note.to.title }
    return ["A note! {note.garment.owner.title} is in love with {sweetheart}."]
  }

  ended.filter(note => note.garment.owner == you).map(note => if action is :search {
    "Your note was in it! It has been read, and will never arrive."
  } else {
    "Unseen, your note slips in at {note.to.title}'s window. Delivered!"
  })
}

test "in any game, you're told what each search of yours finds and how each note ends" (seed: u32) {
  you = each(Neighbor.all)
  var rng = random.new(seed)
  for Turn { before, action, after } in random_turns(edit rng) {
    told = latest_turn(you, after)
    expect told.split_text("\n  * ").list()[1..].join("\n")
      == secrets_due(you, action, before.courtyard.mover(), notes_ended(before, after)).join("\n")
  }
}

test "a move that's told late reads as it did when it was made" (you: Neighbor, seed: u32) {
  games = twin_games(you, seed).map(((one, _)) => one)
  for turn, game in games {
    expect account(you, games[games.size - 1], turn) == latest_turn(you, game)
  }
}

// situation: the courtyard and your own affairs

test "the situation names the round" {
  round = each(1..=12)
  game = game_after(List.filled(4 * (round - 1), Action.haul(1)))
  expect situation(:ada, game).starts_with("\n=== Round {round} of 12 ===\n")
}

test "you're told your own sweetheart in every deal" {
  deal = each(0..9)
  sweetheart = ["Bruno", "Cleo", "Dov"][deal / 3]
  expect situation(:ada, game_after([], deal)).contains("\nYou love {sweetheart}. ")
}

test "the situation says how far each of your notes has to go" {
  near =
    situation(:ada, game_after([:peg_note, :haul(3), :peg_decoy, :peg_decoy, :peg_note, :haul(1)]))
  expect near.contains("You love Bruno. Delivered: 1. Left to peg: 4 garments, 1 note.")
  expect near.ends_with("The note in your sock has +2 to go (one haul).")
  expect situation(:ada, game_after([:peg_note, :haul(-2)])).ends_with("has +5 to go (two hauls).")
  expect situation(:ada, game_after([:peg_note, :haul(-2), :haul(-3)]))
    .ends_with("-4 to go (two hauls).")
}

test "the situation lists every note on its way, and doesn't count a lost one as delivered" {
  lost: List<Action> = [:peg_note, :haul(-1), :haul(-2), :search]
  second: List<Action> = [:peg_note, :haul(-1), :haul(-2), :haul(-1)]
  third: List<Action> = [:peg_note, :haul(2), :haul(3), :haul(1)]
  expect situation(:ada, game_after(lost + second + third)).ends_with("""
    You love Bruno. Delivered: 0. Left to peg: 3 garments, 0 notes.
    The note in your sock has +1 to go (one haul).
    The note in your apron has -3 to go (one haul).
    """)
}

test "the situation is the reader's own" {
  game = game_after([:peg_note, :peg_note, :haul(3), :peg_note, :haul(-1)])
  expect situation(:dov, game).ends_with("""
    You love Ada. Delivered: 0. Left to peg: 5 garments, 2 notes.
    The note in your shirt has +4 to go (two hauls).
    """)
  expect situation(:cleo, game).ends_with("Dov. Delivered: 0. Left to peg: 6 garments, 3 notes.")
  expect situation_at_dusk(:bruno, game).ends_with("\nYou love Cleo. Delivered: 1.")
}

test "dusk shows what the last move did, and no distance for a note that still hangs" {
  eleventh: List<Action> = [:peg_note, :haul(1), :haul(1), :haul(-1)]
  twelfth: List<Action> = [:peg_note, :haul(1), :haul(-1), :haul(2)]
  game = game_after(List.filled(40, Action.haul(1)) + eleventh + twelfth)
  expect situation_at_dusk(:ada, game) == """

    === Dusk ===
                   [ YOU ]                      [ Bruno ]
       .----+---->----+---->----+---->----+---->----+---->----+----.
                                       my:sock   my:shirt
      (O)                                                         (O)

       '----+----<----+----<----+----<----+----<----+----<----+----'
                   [ Dov ]                       [ Cleo ]
    You love Bruno. Delivered: 1.
    """
}

// preview: what a haul would do

test "a tried haul lists its stops from your window, and marks only your own delivery" {
  // A real haul of +3 would deliver all three notes.
  game = game_after([:peg_note, :peg_note, :peg_note, :peg_decoy])
  expect preview(:ada, game, 3) == """
    If you haul +3:
        Dov's shirt would stop at your window
        your shirt would stop at Bruno's window, delivering a note
        Bruno's shirt would stop at Cleo's window
        Cleo's shirt would stop at Dov's window
    """
  expect preview(:cleo, game, 3) == """
    If you haul +3:
        Bruno's shirt would stop at your window
        your shirt would stop at Dov's window, delivering a note
        Dov's shirt would stop at Ada's window
        Ada's shirt would stop at Bruno's window
    """
}

test "a tried haul says so if nothing would stop, even when a note would pass its window" {
  expect preview(:ada, game_after([]), -3) == "If you haul -3:\n    nothing would stop at a window"
  expect preview(:ada, game_after([:peg_note, :haul(2)]), 2)
    == "If you haul +2:\n    nothing would stop at a window"
}

test "a decoy, a note that has been delivered and a wrong window aren't marked" {
  at_brunos = "If you haul +3:\n    your shirt would stop at Bruno's window"
  expect preview(:ada, game_after([:peg_decoy]), 3) == at_brunos
  expect preview(:ada, game_after([:peg_note, :haul(3), :haul(-3)]), 3) == at_brunos
  expect preview(:ada, game_after([:peg_note]), -3)
    == "If you haul -3:\n    your shirt would stop at Dov's window"
}

// Rewords the account of your own haul, as trying it should have put it.
fn as_foretold(told: Str) -> Text {
  (public, secret) = told.cut_text("\n  * Unseen, your note slips in at ")
  var lines = public.lines().map(line => line.replace(" stops at ", " would stop at "))
  lines[0] = lines[0].replace("You haul", "If you haul").replace(".", ":")
  if lines.size == 1 { lines.push("    nothing would stop at a window") }
  delivered_at = secret?.trim_suffix(". Delivered!") else return lines.join("\n")
  lines.join("\n").replace("at {delivered_at}", "at {delivered_at}, delivering a note")
}

test "on any turn, each haul does what trying it said" (seed: u32) {
  var rng = random.new(seed)
  for Turn { before: game, .. } in random_turns(edit rng) {
    you = game.courtyard.mover()
    for distance in hauls {
      var hauled = copy game
      hauled.play(:haul(distance))
      expect preview(you, game, distance) == as_foretold(latest_turn(you, hauled))
    }
  }
}

// Secrecy

test "you're told nothing of your rivals' secrets but what you find" (you: Neighbor, seed: u32) {
  for (one, other) in twin_games(you, seed) {
    expect latest_turn(you, one) == latest_turn(you, other)
    expect situation(you, one) == situation(you, other)
    for distance in hauls {
      expect preview(you, one, distance) == preview(you, other, distance)
    }
  }
}
