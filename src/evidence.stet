// What one neighbor has to go on. The code that guesses is given this, and never the game.
import ./courtyard { Courtyard }
import ./game { Action, Finding, Game }
import ./neighbors { Neighbor }

pub data Evidence { courtyard: Courtyard, findings: List<Finding> }

pub fn evidence_for(observer: Neighbor, game: Game) -> Evidence {
  Evidence {
    courtyard: game.courtyard,
    findings: game.findings.filter(finding => finding.by == observer),
  }
}

// What the search on this turn found, if it was the observer's own.
pub fn Evidence.finding_on(self, turn: Size) -> Finding? {
  @findings.first_where(finding => finding.turn == turn)
}

// The games agree on all that the observer may know: what's public, what their own searches found,
// whom they love, and what has become of their own notes. Proofs and tests compare such games.
pub fn look_alike(observer: Neighbor, one: Game, other: Game) -> Bool {
  one.courtyard == other.courtyard
    and one.findings.filter(finding => finding.by == observer)
      == other.findings.filter(finding => finding.by == observer)
    and one.sweethearts.of(observer) == other.sweethearts.of(observer)
    and one.notes.filter(note => note.garment.owner == observer)
      == other.notes.filter(note => note.garment.owner == observer)
}

fn is_pegging(action: Action) -> Bool { action is :peg_note | :peg_decoy }

// This is here to be proved. Two games that look the same to an observer still do after a move,
// whatever their secrets, and even if one pegs a note where the other pegs a decoy. Only the
// observer's own search can tell them apart.
pub fn moves_leak_nothing(
  observer: Neighbor,
  take one: Game,
  take other: Game,
  action: Action,
  lookalike: Action,
) -> Bool {
  require evidence_for(observer, one) == evidence_for(observer, other)
  require action == lookalike or (is_pegging(action) and is_pegging(lookalike))
  require action is not :search or one.courtyard.mover() != observer
  claim if succeeds { result }
  claim succeeds == (one.allows(action) and other.allows(lookalike))

  one.play(action)
  other.play(lookalike)
  evidence_for(observer, one) == evidence_for(observer, other)
}
