// A whole game: the courtyard that everyone sees, and the secrets behind it.
import ./clothesline { Garment, Line, Spot, carried, window }
import ./courtyard { Courtyard, Haul, Move, Refusal }
import ./neighbors { Neighbor, Sweethearts }

pub const notes_each = 3

pub type Action = peg_note | peg_decoy | haul(Haul) | search

// A turn is a position in the courtyard's moves.
pub type Fate = hanging | delivered(turn: Size) | intercepted(turn: Size)

// A note is from its garment's owner.
pub data Note { garment: Garment, to: Neighbor, fate: Fate }

// What one search turned up. `note_for` is none if the garment was empty.
pub data Finding { by: Neighbor, turn: Size, garment: Garment, note_for: Neighbor? }

pub type Game {
  pub readonly courtyard: Courtyard,
  pub readonly sweethearts: Sweethearts,
  pub readonly notes: List<Note>,
  pub readonly findings: List<Finding>,
}
  // No note is meant for anyone but its writer's sweetheart.
  claim every note in @notes { note.to == @sweethearts.of(note.garment.owner) }

  // For each delivered note, everyone saw a haul end with its garment at the intended window.
  claim every note in @notes {
    if note.fate is :delivered(turn) {
      turn < @courtyard.moves.size and stopped_at_its_window(note, @courtyard.moves[turn])
    }
  }

  // Nobody writes too many notes, and no garment is given two.
  claim every writer: Neighbor {
    @notes.count(note => note.garment.owner == writer) <= notes_each
  }
  claim every at, note in @notes {
    every earlier in @notes[..at] { earlier.garment != note.garment }
  }
  claim every note in @notes {
    any move in @courtyard.moves { move.deed == :pegged(note.garment) }
  }

  // A note that's on its way never falls off the line.
  claim every note in @notes {
    if note.fate is :hanging {
      any spot: Spot { @courtyard.line.at(spot) == note.garment }
    }
  }

spec fn stopped_at_its_window(note: Note, move: Move) -> Bool {
  move.deed is :hauled(_) and move.line_after.at(window(note.to)) == note.garment
}

pub fn Game.new(sweethearts: Sweethearts) -> Game {
  claim result.sweethearts == sweethearts

  // Nothing else depends on the deal, so nobody starts with a clue or a note.
  claim result.courtyard == Courtyard.new()
  claim result.notes.is_empty() and result.findings.is_empty()

  Game { courtyard: Courtyard.new(), sweethearts, notes: [], findings: [] }
}

pub fn Game.notes_from(self, writer: Neighbor) -> List<Note> {
  @notes.filter(note => note.garment.owner == writer)
}

pub fn Game.delivered_count(self, writer: Neighbor) -> Int {
  @notes_from(writer).count(note => note.fate is :delivered(_))
}

// Whether a haul that leaves the line like this delivers the note.
pub fn Note.arrives_on(self, line: Line) -> Bool {
  @fate is :hanging and line.outside(@to) == @garment
}

// What becomes of a note when the line comes to rest.
fn Note.after_haul(self, line: Line, turn: Size) -> Note {
  if @arrives_on(line) { Note { ..self, fate: :delivered(turn) } } else { self }
}

pub fn Note.is_inside(self, garment: Garment) -> Bool { @fate is :hanging and @garment == garment }

// Who the note that's now in the garment is for, or none if it's empty.
spec fn Game.note_in(self, garment: Garment) -> Neighbor? {
  has_note = any note in @notes { note.garment == garment and note.fate is :hanging }
  if has_note { @sweethearts.of(garment.owner) } else { none }
}

// What the note would be after a move, worked out from only what everyone saw.
spec fn Note.after_public_move(self, move: Move, turn: Size) -> Note {
  fate: Fate = match move.deed {
    :hauled(_) if move.line_after.outside(@to) == @garment => :delivered(turn)
    :searched(garment) if garment == @garment => :intercepted(turn)
    else => :hanging
  }

  if @fate is :hanging { Note { ..self, fate } } else { self }
}

// The moves that the rules allow the mover now.
pub spec fn Game.allows(self, action: Action) -> Bool {
  mover = @courtyard.mover()
  is_peg_free = @courtyard.line.at(window(mover)) is none
  can_peg = is_peg_free and @courtyard.basket(mover).size > 0
  not @courtyard.is_over() and match action {
    :peg_note => can_peg and @notes.count(note => note.garment.owner == mover) < notes_each
    :peg_decoy => can_peg
    :haul(_) => true
    :search => not is_peg_free
  }
}

// Takes the mover's turn, or fails with a Refusal. The claims that matter most name the rule in
// NOTES.md that they state. The others pin down the rest of what a move does.
pub fn Game.play(edit self, action: Action) {
  // Refusals. A move is made just if it's allowed, and a refused one changes nothing (rule 7).
  claim succeeds == (old self).allows(action)
  claim if fails { identical(self, old self) }

  // Sweethearts. Nobody has a change of heart (rule 4).
  claim @sweethearts == old @sweethearts

  // The line. A haul carries every garment the same distance, and other moves touch only the
  // mover's peg (rule 1).
  claim if succeeds {
    every spot: Spot {
      if action is :haul(distance) {
        @courtyard.line.at(carried(spot, distance)) == (old @courtyard).line.at(spot)
      } else if spot != window((old @courtyard).mover()) {
        @courtyard.line.at(spot) == (old @courtyard).line.at(spot)
      }
    }
  }

  // The public record. It gains one move, whose deed is what was done.
  claim if succeeds {
    @courtyard.moves.last() is some(move)
      and @courtyard.moves == old @courtyard.moves + [move]
      and move.by == (old @courtyard).mover()
      and move.line_before == old @courtyard.line
      and move.line_after == @courtyard.line
  }

  claim if succeeds {
    move = @courtyard.moves[old @courtyard.moves.size]
    match move.deed {
      :pegged(garment) => action is :peg_note | :peg_decoy
        and garment.owner == move.by
        and move.line_after.outside(move.by) == garment
      :hauled(distance) => action == :haul(distance)
      :searched(garment) => action is :search and move.line_before.outside(move.by) == garment
    }
  }

  // New notes. Only pegging up a note writes one, in the garment that's now at the mover's window.
  claim if succeeds {
    @notes.size == old @notes.size + if action is :peg_note { 1 } else { 0 }
  }

  claim if succeeds and action is :peg_note {
    mover = (old @courtyard).mover()
    note = @notes[old @notes.size]
    note.fate is :hanging
      and note.garment.owner == mover
      and @courtyard.line.at(window(mover)) == note.garment
  }

  // Earlier notes. All that happens to one follows from the public move, so it tells its writer
  // nobody else's secrets (rule 5).
  claim if succeeds {
    turn = old @courtyard.moves.size
    every at, note in old @notes {
      @notes[at] == note.after_public_move(@courtyard.moves[turn], turn)
    }
  }

  // Deliveries. A note that stops at its window is delivered, whoever hauled it there, and nothing
  // else delivers one (rule 2).
  claim if succeeds and action is :haul(_) {
    every at, note in old @notes {
      if note.fate is :hanging and @courtyard.line.at(window(note.to)) == note.garment {
        @notes[at].fate is :delivered(_)
      }
    }
  }

  claim every at, note in old @notes {
    if note.fate is :hanging and @notes[at].fate is :delivered(_) {
      action is :haul(_) and @courtyard.line.at(window(note.to)) == note.garment
    }
  }

  // Searches. One takes the garment down, and tells the searcher just what was in it. No other move
  // finds anything.
  claim if succeeds and action is :search {
    mover = (old @courtyard).mover()
    @courtyard.line.outside(mover) is none
      and @findings.last() is some(finding)
      and @findings == old @findings + [finding]
      and finding.by == mover
      and finding.turn == old @courtyard.moves.size
      and (old @courtyard).line.outside(mover) == finding.garment
      and finding.note_for == (old self).note_in(finding.garment)
  }

  claim action is :search or @findings == old @findings

  if @courtyard.is_over() { fail Refusal.game_over }
  match action {
    :peg_note => @peg_note()
    :peg_decoy => @courtyard.perform(:pegged(@courtyard.garment_to_peg()))
    :haul(distance) => @haul(distance)
    :search => @search()
  }
}

fn Game.peg_note(edit self) {
  garment = @courtyard.garment_to_peg()
  if @notes_from(garment.owner).size >= notes_each { fail Refusal.no_notes_left }
  @courtyard.perform(:pegged(garment))
  @notes.push(Note { garment, to: @sweethearts.of(garment.owner), fate: :hanging })
}

fn Game.haul(edit self, distance: Haul) {
  turn = @courtyard.moves.size
  @courtyard.perform(:hauled(distance))
  @notes = @notes.map(note => note.after_haul(@courtyard.line, turn))
}

fn Game.search(edit self) {
  garment = @courtyard.garment_to_search()
  turn = @courtyard.moves.size
  var finding = Finding { by: @courtyard.mover(), turn, garment, note_for: none }
  if @notes.find_where(note => note.is_inside(garment)) is some(at) {
    @notes[at].fate = :intercepted(turn)
    finding.note_for = @notes[at].to
  }

  @findings.push(finding)
  @courtyard.perform(:searched(garment))
}
