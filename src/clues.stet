// Your notebook. Computers never forget a move, so this remembers the telling ones for you.
import ./courtyard { round_of }
import ./evidence { Evidence }
import ./narration { garment_name, object }
import ./neighbors { Neighbor }

pub fn clues(you: Neighbor, evidence: Evidence) -> Text {
  var lines: List<Text> = ["Where they have hauled their own laundry (and in which round):"]
  for rival in you.rivals_clockwise() {
    lines.push("  {rival.title}")
    for host in you.clockwise().filter(other => other != rival) {
      stops = first_stops(rival, host, evidence)
      summary = if stops.is_empty() { "nothing" } else { stops.join(", ") }
      lines.push("    {"to {object(host, you)}:".pad_end(9)} {summary}")
    }
  }

  lines.push(
    if evidence.findings.is_empty() { "You haven't searched anything." } else { "Your searches:" }
  )
  for finding in evidence.findings {
    contents = if finding.note_for is some(to) { "a note for {object(to, you)}" } else { "nothing" }
    lines.push("  {garment_name(finding.garment, you)} ({round_of(finding.turn)}) held {contents}")
  }

  lines.join("\n")
}

// Each garment that its owner has hauled to the host's window. Only the first time could have
// delivered a note, so later ones are left out.
fn first_stops(owner: Neighbor, host: Neighbor, evidence: Evidence) -> List<Text> {
  var rounds = Map<Text, Int>()
  for turn, move in evidence.courtyard.moves {
    if move.by != owner or move.deed is not :hauled(_) { continue }
    garment = move.line_after.outside(host) else continue
    if garment.owner == owner and not rounds.has(garment.kind.name) {
      rounds[garment.kind.name] = round_of(turn)
    }
  }

  rounds.map((kind, round) => "{kind} ({round})")
}
