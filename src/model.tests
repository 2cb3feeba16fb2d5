// Compares the game with a plain version of the rules, in which a haul moves the laundry along a
// list one peg at a time, and a note is a flag on its garment. Neighbors are numbered from 0.
import random
import ./courtyard { Refusal }
import ./game { Action, Game }
import ./neighbors { Neighbor }
import ./sample_games { game_after }

// `number` counts the garments that its owner pegged up before it.
data Laundry { owner: Int, number: Int, has_note: Bool }

data Model {
  sweethearts: List<Int>,
  spots: List<Laundry?> = List.filled(12, none),
  garments_left: [Int; 4] = [6; 4],
  notes_left: [Int; 4] = [3; 4],
  delivered: [Int; 4] = [0; 4],
  addresses_read: List<Int?> = [],
}

// Returns the reason if the move isn't allowed.
fn Model.play(edit self, mover: Int, action: Action) -> Refusal? {
  home = 1 + 3 * mover
  match action {
    :peg_note | :peg_decoy => {
      has_note = action is :peg_note
      if @garments_left[mover] == 0 { return :basket_empty }
      if @spots[home] is not none { return :peg_taken }
      if has_note and @notes_left[mover] == 0 { return :no_notes_left }
      @spots[home] = Laundry { owner: mover, number: 6 - @garments_left[mover], has_note }
      @garments_left[mover] -= 1
      if has_note { @notes_left[mover] -= 1 }
    }
    :haul(distance) => {
      for _ in 0..12 - distance { @spots.push(@spots.remove(0)) }
      for writer, sweetheart in @sweethearts {
        laundry = @spots[1 + 3 * sweetheart] else continue
        if laundry.owner == writer and laundry.has_note {
          @spots[1 + 3 * sweetheart] = Laundry { ..laundry, has_note: false }
          @delivered[writer] += 1
        }
      }
    }
    :search => {
      found = @spots[home].take() else return :nothing_to_search
      @addresses_read.push(if found.has_note { @sweethearts[found.owner] } else { none })
    }
  }

  none
}

const actions: List<Action> = [
  :peg_note,
  :peg_note,
  :peg_decoy,
  :search,
  :haul(-3),
  :haul(-2),
  :haul(-1),
  :haul(1),
  :haul(2),
  :haul(3),
]

fn refusal_of(action: Action, edit game: Game) -> Refusal? {
  game.play(action) catch refusal { return refusal }
  none
}

test "whole random games agree with the plain rules" (seed: u32) {
  var rng = random.new(seed), game = game_after([], deal: rng.below(9)), turn = 0
  var model = Model { sweethearts: Neighbor.all.map(admirer => Int(game.sweethearts.of(admirer))) }
  while turn < 48 {
    action = actions[rng.below(actions.size)]
    if model.play(turn % 4, action) is some(reason) {
      expect refusal_of(action, edit game) == reason
    } else {
      game.play(action)
      turn += 1
    }

    for spot in 0..12 {
      expect game.courtyard.line.at(spot).map(garment => (Int(garment.owner), Int(garment.kind)))
        == model.spots[spot].map(laundry => (laundry.owner, laundry.number))
    }

    for at, writer in Neighbor.all {
      expect game.notes_from(writer).count(note => note.fate is :delivered(_))
        == model.delivered[at]
    }
  }

  expect game.findings.map(finding => finding.note_for.map(to => Int(to))) == model.addresses_read
}
