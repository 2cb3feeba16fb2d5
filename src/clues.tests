import random
import ./clothesline { Garment, Kind }
import ./evidence { evidence_for }
import ./game { Action }
import ./sample_games { game_after, random_finished_game }

test "the notebook has each rival's own hauls, and only your searches" {
  first: List<Action> = [:haul(1), :peg_note, :peg_decoy, :haul(-1)]
  second: List<Action> = [:haul(-1), :haul(-1), :peg_decoy, :peg_note]
  game = game_after(first + second + [:search, :search])
  expect clues(:ada, evidence_for(:ada, game)) == """
    Where they have hauled their own laundry (and in which round):
      Bruno
        to you:   shirt (2)
        to Cleo:  nothing
        to Dov:   nothing
      Cleo
        to you:   nothing
        to Bruno: nothing
        to Dov:   nothing
      Dov
        to you:   nothing
        to Bruno: nothing
        to Cleo:  nothing
    Your searches:
      Bruno's shirt (3) held a note for Cleo
    """
}

expect clues(:ada, evidence_for(:ada, game_after([]))).ends_with("You haven't searched anything.")

test "the notebook has only the first time that a garment was hauled to a window" {
  pegging: List<Action> = [:haul(1), :peg_note, :haul(1), :haul(1)]
  hauling: List<Action> = [:haul(-1), :haul(2), :haul(1), :haul(-2)]
  expect clues(:ada, evidence_for(:ada, game_after(pegging + hauling + hauling)))
    .contains("to Cleo:  shirt (2)\n")
}

test "the notebook says when a search found nothing" {
  game = game_after([:haul(1), :peg_decoy, :haul(-1), :haul(-2), :search])
  expect clues(:ada, evidence_for(:ada, game)).ends_with("Bruno's shirt (2) held nothing")
}

test "the notebook of any game lists all of your searches, in order" (seed: u32) {
  you = each(Neighbor.all)
  var rng = random.new(seed)
  game = random_finished_game(edit rng)
  listed = clues(you, evidence_for(you, game)).cut_text("Your searches:").1 else ""
  var expected = ""
  for turn, move in game.courtyard.moves {
    if move.by == you and move.deed is :searched(garment) {
      note = game.notes.first_where(each => each.fate == :intercepted(turn))
      contents = if note is some(found) { "a note for {object(found.to, you)}" } else { "nothing" }
      expected.add("\n  {garment_name(garment, you)} ({turn / 4 + 1}) held {contents}")
    }
  }

  expect listed == expected
}

test "the notebook of any game lists just the garments that their owners hauled" (seed: u32) {
  you = each(Neighbor.all)
  var rng = random.new(seed)
  game = random_finished_game(edit rng)
  notebook = clues(you, evidence_for(you, game))
  for block, owner in you.rivals_clockwise() {
    for row, host in you.clockwise().filter(other => other != owner) {
      line = notebook.lines()[2 + 4 * block + row]
      for kind in Kind.all {
        garment = Garment { owner, kind }
        first = game.courtyard.moves.find_where(move => {
          move.by == owner and move.deed is :hauled(_) and move.line_after.outside(host) == garment
        })

        if first is some(turn) {
          expect line.contains("{kind.name} ({turn / 4 + 1})")
        } else {
          expect not line.contains(kind.name)
        }
      }
    }
  }
}

test "the notebook's lists go clockwise from the reader" {
  game = game_after([:peg_note, :haul(1), :haul(1), :haul(1), :haul(3)])
  expect clues(:cleo, evidence_for(:cleo, game)) == """
    Where they have hauled their own laundry (and in which round):
      Dov
        to you:   nothing
        to Ada:   nothing
        to Bruno: nothing
      Ada
        to you:   shirt (2)
        to Dov:   nothing
        to Bruno: nothing
      Bruno
        to you:   nothing
        to Dov:   nothing
        to Ada:   nothing
    You haven't searched anything.
    """
}
