import ./evidence { evidence_for }
import ./game { Action }
import ./sample_games { game_after }

test "the notebook has each rival's own hauls, and only your searches" {
  first: List<Action> = [:haul(1), :peg_note, :peg_decoy, :haul(-1)]
  second: List<Action> = [:haul(-1), :haul(-1), :peg_decoy, :peg_note]
  game = game_after(first + second + [:search, :search])
  expect clues(evidence_for(you, game)) == """
    Where they have hauled their own laundry (and in which round):
      Bruno
        to you:   shirt (2)
        to Cleo:  nothing
        to Dov:   nothing
      Cleo
        to you:   nothing
        to Bruno: nothing
        to Dov:   nothing
      Dov
        to you:   nothing
        to Bruno: nothing
        to Cleo:  nothing
    Your searches:
      Bruno's shirt (3) held a note for Cleo
    """
}

expect clues(evidence_for(you, game_after([]))).ends_with("You haven't searched anything.")

test "the notebook has only the first time that a garment was hauled to a window" {
  pegging: List<Action> = [:haul(1), :peg_note, :haul(1), :haul(1)]
  hauling: List<Action> = [:haul(-1), :haul(2), :haul(1), :haul(-2)]
  expect clues(evidence_for(you, game_after(pegging + hauling + hauling)))
    .contains("to Cleo:  shirt (2)\n")
}

test "the notebook says when a search found nothing" {
  game = game_after([:haul(1), :peg_decoy, :haul(-1), :haul(-2), :search])
  expect clues(evidence_for(you, game)).ends_with("Bruno's shirt (2) held nothing")
}
