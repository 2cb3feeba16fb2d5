// What you're told during a game: the public moves, and your own secrets. `you` is the reader.
import ./clothesline { Garment, Line, shortest_way, window }
import ./courtyard { Haul, Move, longest_haul, rounds }
import ./evidence { Evidence, evidence_for, look_alike }
import ./game { Finding, Game, Note, notes_each }
import ./neighbors { Neighbor }
import ./picture

// With no single reader, these call everyone by name.
pub fn subject(neighbor: Neighbor, you: Neighbor?) -> Text {
  if neighbor == you { "You" } else { neighbor.title }
}

pub fn object(neighbor: Neighbor, you: Neighbor?) -> Text {
  if neighbor == you { "you" } else { neighbor.title }
}

pub fn possessive(neighbor: Neighbor, you: Neighbor?) -> Text {
  if neighbor == you { "your" } else { "{neighbor.title}'s" }
}

pub fn garment_name(garment: Garment, you: Neighbor) -> Text {
  "{possessive(garment.owner, you)} {garment.kind.name}"
}

fn signed(distance: Int) -> Text {
  if distance > 0 { "+{distance}" } else { "{distance}" }
}

// The move on that turn, and whatever you alone learned from it.
pub fn account(you: Neighbor, game: Game, turn: Size) -> Text {
  require turn < game.courtyard.moves.size

  account_from(you, evidence_for(you, game), game.notes_from(you), turn)
}

fn account_from(you: Neighbor, evidence: Evidence, your_notes: [Note], turn: Size) -> Text {
  moves = evidence.courtyard.moves
  var lines = as_everyone_saw(moves[turn], you)
  if evidence.finding_on(turn) is some(finding) { lines.push("  * {discovery(finding, you)}") }

  for note in your_notes {
    if note.fate == :delivered(turn) {
      lines.push("  * Unseen, your note slips in at {note.to.title}'s window. Delivered!")
    } else if note.fate == :intercepted(turn) and moves[turn].by != you {
      lines.push("  * Your note was in it! It has been read, and will never arrive.")
    }
  }

  lines.join("\n")
}

fn as_everyone_saw(move: Move, you: Neighbor) -> List<Text> {
  who = subject(move.by, you)
  s = if move.by == you { "" } else { "s" }
  match move.deed {
    :pegged(garment) => {
      article = if garment.kind is :apron { "an" } else { "a" }
      ["{who} peg{s} up {article} {garment.kind.name}."]
    }
    :hauled(distance) => {
      heading: List<Text> = ["{who} haul{s} {signed(distance)}."]
      heading + stops(you, move.line_after).map(stop => stop_line(stop, "stops", you))
    }
    :searched(garment) => ["{who} take{s} down {garment_name(garment, you)} and look{s} inside."]
  }
}

// A garment at rest outside the host's window.
data Stop { garment: Garment, host: Neighbor }

fn stops(you: Neighbor, line: Line) -> List<Stop> {
  you.clockwise().filter_map(host => line.outside(host).map(garment => Stop { garment, host }))
}

fn stop_line(stop: Stop, verb: Str, you: Neighbor) -> Text {
  "    {garment_name(stop.garment, you)} {verb} at {possessive(stop.host, you)} window"
}

fn discovery(finding: Finding, you: Neighbor) -> Text {
  to = finding.note_for else return "It's empty."
  writer = finding.garment.owner
  if writer == you {
    return "You find your own note, which now will never arrive."
  }

  "A note! {writer.title} is in love with {object(to, you)}."
}

// What you're told when you try a haul.
pub fn preview(you: Neighbor, game: Game, distance: Haul) -> Text {
  var lines = foreseen_stops(you, game, distance).map(stop => {
    remark = if delivers_your_note(stop, you, game, distance) { ", delivering a note" } else { "" }
    stop_line(stop, "would stop", you) + remark
  })

  if lines.is_empty() { lines.push("    nothing would stop at a window") }
  "If you haul {signed(distance)}:\n{lines.join("\n")}"
}

fn foreseen_stops(you: Neighbor, game: Game, distance: Haul) -> List<Stop> {
  stops(you, game.courtyard.line.hauled(distance))
}

// A rival's delivery isn't foretold, since that would give away their note and their sweetheart.
fn delivers_your_note(stop: Stop, you: Neighbor, game: Game, distance: Haul) -> Bool {
  if stop.garment.owner != you { return false }
  line = game.courtyard.line.hauled(distance)
  game.notes_from(you).any(note => note.to == stop.host and note.arrives_on(line))
}

// The courtyard and your own affairs, at the start of your turn.
pub fn situation(you: Neighbor, game: Game) -> Text {
  courtyard = game.courtyard
  notes = game.notes_from(you)
  garments_left = courtyard.basket(you).size.with_noun("garment", "garments")
  notes_left = (notes_each - notes.size).with_noun("note", "notes")
  var lines: List<Text> = [
    "\n=== Round {courtyard.round()} of {rounds} ===",
    picture.draw(you, courtyard.line),
    "{your_courtship(you, game)} Left to peg: {garments_left}, {notes_left}.",
  ]
  for note in notes {
    if note.fate is :hanging { lines.push(whereabouts(note, courtyard.line, you)) }
  }

  lines.join("\n")
}

// The same after the last round, when nothing more can be pegged up or hauled.
pub fn situation_at_dusk(you: Neighbor, game: Game) -> Text {
  "\n=== Dusk ===\n{picture.draw(you, game.courtyard.line)}\n{your_courtship(you, game)}"
}

fn your_courtship(you: Neighbor, game: Game) -> Text {
  "You love {game.sweethearts.of(you).title}. Delivered: {game.delivered_count(you)}."
}

fn whereabouts(note: Note, line: Line, you: Neighbor) -> Text {
  spot = line.find(note.garment) else panic("a hanging note's garment is on the line")
  way = shortest_way(spot, window(note.to))
  advice = if way.abs() <= longest_haul { "one haul" } else { "two hauls" }
  "The note in {garment_name(note.garment, you)} has {signed(way)} to go ({advice})."
}

// What you're told is the same in any two games that look the same from your window.
pub proof fn narration_keeps_secrets(you: Neighbor, one: Game, other: Game) {
  require look_alike(you, one, other)
  claim situation(you, one) == situation(you, other)
  claim situation_at_dusk(you, one) == situation_at_dusk(you, other)
  claim every distance: Haul { preview(you, one, distance) == preview(you, other, distance) }
  claim every turn in 0..one.courtyard.moves.size {
    account(you, one, turn) == account(you, other, turn)
  }
}

// This is here to be proved. If you make the haul that you tried, a garment stops at a window just
// if that was foreseen, and a stop was marked just if the haul delivers a note of yours there.
pub fn tried_hauls_come_true(you: Neighbor, game: Game, distance: Haul) -> ProofOnly<Bool> {
  claim succeeds == not game.courtyard.is_over()
  claim if succeeds { result }

  foreseen = foreseen_stops(you, game, distance)
  var hauled = copy game
  hauled.play(:haul(distance))
  line = hauled.courtyard.line
  turn = game.courtyard.moves.size

  // The proof needs the stops and the mark restated without their lists.
  prove every stop: Stop {
    foreseen.has(stop) == (line.outside(stop.host) == stop.garment)
  }

  prove every stop: Stop {
    delivers_your_note(stop, you, game, distance) == any note in game.notes {
      line.outside(stop.host) == note.garment
        and stop.garment.owner == you
        and note.garment.owner == you
        and note.to == stop.host
        and note.fate is :hanging
    }
  }

  proof_only(
    foreseen == stops(you, line)
      and (every stop: Stop {
        foreseen.has(stop) == (line.outside(stop.host) == stop.garment)
      })
      and every stop in foreseen {
        delivers_your_note(stop, you, game, distance) == any note in hauled.notes {
          note.garment == stop.garment
            and note.garment.owner == you
            and note.to == stop.host
            and note.fate == :delivered(turn)
        }
      }
  )
}
