// The loop and what hangs on it, as anyone in the courtyard sees it. It knows nothing of notes.
import ./neighbors { Neighbor }

pub const peg_count = 12

// A fixed place in the courtyard, counted clockwise. One peg is at each, until the next haul.
pub type Spot = Int where 0 <= it < peg_count

// Everyone's basket starts with one of each, and they are pegged up in this order.
pub type Kind = shirt | sock | apron | scarf | vest | mitten

pub data Garment { owner: Neighbor, kind: Kind }

pub table window(neighbor: Neighbor) -> Spot {
  :ada   => 1
  :bruno => 4
  :cleo  => 7
  :dov   => 10
}

// Where a haul takes the peg that is at `spot`. A negative distance is counterclockwise.
pub fn carried(spot: Spot, distance: Int) -> Spot {
  claim result == (spot + distance).floor_mod(peg_count)

  (spot + distance.floor_mod(peg_count)) % peg_count
}

// The shortest haul from one spot to another. It's clockwise if the two ways are equally long.
pub fn shortest_way(from: Spot, to: Spot) -> Int {
  claim carried(from, result) == to and result.abs() <= peg_count / 2

  clockwise = (to - from).floor_mod(peg_count)
  if clockwise <= peg_count / 2 { clockwise } else { clockwise - peg_count }
}

// Garments stay on their pegs, and a haul only changes where the first peg is.
pub type Line { pegs: [Garment?; peg_count], first_peg_at: Spot }

pub fn Line.new() -> Line { Line { pegs: [none; peg_count], first_peg_at: 0 } }

fn Line.peg_at(self, spot: Spot) -> Spot { (spot - @first_peg_at).floor_mod(peg_count) }

pub fn Line.at(self, spot: Spot) -> Garment? { @pegs[@peg_at(spot)] }

pub fn Line.outside(self, neighbor: Neighbor) -> Garment? { @at(window(neighbor)) }

pub fn Line.find(self, garment: Garment) -> Spot? {
  for spot in 0..peg_count {
    if @at(spot) == garment { return spot }
  }

  none
}

// Hangs a garment on the peg at `spot`, or with none, clears that peg.
pub fn Line.set(edit self, spot: Spot, garment: Garment?) {
  claim @at(spot) == garment
  claim every other: Spot { other == spot or @at(other) == (old self).at(other) }

  @pegs[@peg_at(spot)] = garment
}

pub fn Line.hauled(self, distance: Int) -> Line {
  // Every peg travels the whole distance, with whatever hangs on it.
  claim every spot: Spot { result.at(carried(spot, distance)) == @at(spot) }

  Line { pegs: @pegs, first_peg_at: carried(@first_peg_at, distance) }
}

// Whatever hung `gap` pegs clockwise of a garment still does after a haul of any length.
pub proof fn order_and_spacing_are_kept(line: Line, distance: Int, spot: Spot, gap: Spot) {
  claim line.hauled(distance).at(carried(carried(spot, distance), gap))
    == line.at(carried(spot, gap))
}
