import ./evidence { evidence_for }
import ./game { Action }
import ./sample_games { game_after }

test "the notebook has each rival's own hauls, and only your searches" {
  first: List<Action> = [:haul(1), :peg_note, :peg_decoy, :haul(-1)]
  second: List<Action> = [:haul(-1), :haul(-1), :peg_decoy, :peg_note]
  game = game_after(first + second + [:search, :search])
  expect clues(evidence_for(you, game)) == """
    Where they have hauled their own laundry (and in which round):
      Bruno
        to you:   shirt (2)
        to Cleo:  nothing
        to Dov:   nothing
      Cleo
        to you:   nothing
        to Bruno: nothing
        to Dov:   nothing
      Dov
        to you:   nothing
        to Bruno: nothing
        to Cleo:  nothing
    Your searches:
      Bruno's shirt (3) held a note for Cleo
    """
}

expect clues(evidence_for(you, game_after([]))).ends_with("You haven't searched anything.")
