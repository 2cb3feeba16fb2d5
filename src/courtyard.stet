// The public half of a game: the line, whose turn it is, and the moves that everyone has seen.
import ./clothesline { Garment, Kind, Line, window }
import ./neighbors { Neighbor }

pub const rounds = 12
pub const turns = rounds * 4
pub const longest_haul = 3

// How many pegs one haul moves the line. A negative number is counterclockwise.
pub type Haul = Int where -longest_haul <= it <= longest_haul and it != 0

pub const hauls: List<Haul> = [-3, -2, -1, 1, 2, 3]

// What onlookers see of a turn.
pub type Deed = pegged(Garment) | hauled(Haul) | searched(Garment)

pub data Move { by: Neighbor, deed: Deed, line_before: Line, line_after: Line }

// Why a move can't be made.
pub type Refusal = game_over | peg_taken | basket_empty | no_notes_left | nothing_to_search

pub type Courtyard { pub readonly line: Line, pub readonly moves: List<Move> }

pub fn Courtyard.new() -> Courtyard { Courtyard { line: Line.new(), moves: [] } }

// Turns count from 0, as positions in `moves`, and rounds from 1.
pub fn round_of(turn: Size) -> Int { turn / 4 + 1 }

pub fn Courtyard.mover(self) -> Neighbor { Neighbor.all[@moves.size % 4] }

pub fn Courtyard.round(self) -> Int { round_of(@moves.size) }

pub fn Courtyard.is_over(self) -> Bool { @moves.size >= turns }

// The turn on which a neighbor last moved, or none before their first move.
pub fn Courtyard.latest_turn_of(self, neighbor: Neighbor) -> Size? {
  @moves.find_last_where(move => move.by == neighbor)
}

// The garments that a neighbor has yet to peg up.
pub fn Courtyard.basket(self, owner: Neighbor) -> List<Kind> {
  Kind.all.filter(kind => not @moves.any(move => move.deed == :pegged(Garment { owner, kind })))
}

// The garment that the mover would peg up now.
pub fn Courtyard.garment_to_peg(self) -> Garment {
  owner = @mover()
  kind = @basket(owner).first() else fail Refusal.basket_empty
  if @line.outside(owner) is not none { fail Refusal.peg_taken }
  Garment { owner, kind }
}

// The garment that the mover would search now.
pub fn Courtyard.garment_to_search(self) -> Garment {
  @line.outside(@mover()) else fail Refusal.nothing_to_search
}

// Changes the line as the deed says, records it, and passes the turn on.
pub fn Courtyard.perform(edit self, deed: Deed) {
  by = @mover()
  line_before = @line
  match deed {
    :pegged(garment) => @line.set(window(by), garment)
    :hauled(distance) => @line = @line.hauled(distance)
    :searched(_) => @line.set(window(by), none)
  }

  @moves.push(Move { by, deed, line_before, line_after: @line })
}
