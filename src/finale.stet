// The end of a game, when every secret comes out.
import unicode
import ./courtyard { round_of }
import ./game { Game, Note, notes_each }
import ./narration { object, possessive, subject }
import ./neighbors { Neighbor }
import ./scoring { Guesses, score, winners }

// What each neighbor writes, in order.
table letters(writer: Neighbor) -> [Str; notes_each] {
  :ada   => [
    "I have washed this three times this week, just to see you.",
    "Your light is the last thing I look at before I sleep.",
    "I have two cups and only one of me. Come up for tea?",
  ]
  :bruno => [
    "The extra loaf on your step was no mistake. None of them were.",
    "I rise at four, like my dough, and think of you by five past.",
    "I burned forty buns today. You had opened your shutters.",
  ]
  :cleo  => [
    "I know everything about everyone here, except what you think of me.",
    "I water my geraniums when you're home. They are drowning.",
    "This is the only secret that I have ever kept.",
  ]
  :dov   => [
    "The slow piece that I practice every night has your name on it.",
    "I own four socks. The rest of this laundry is an excuse.",
    "I've written a duet, and it sounds dreadful alone.",
  ]
}

// `you` is none if several people read it together.
pub fn finale(you: Neighbor?, game: Game, guesses: Guesses) -> Text {
  var sections: List<Text> = ["\n=== The washing comes in ==="]
  for writer in listed(you) { sections.push(correspondence(writer, game, guesses, you)) }
  sections.push(couples(game, you))
  sections.push(scoreboard(game, guesses, you))
  best = winners(game, guesses)
  sections.push(verdict(listed(you).filter(player => best.has(player)), you))
  sections.join("\n\n")
}

fn listed(you: Neighbor?) -> List<Neighbor> { (you else Neighbor.ada).clockwise() }

fn correspondence(writer: Neighbor, game: Game, guesses: Guesses, you: Neighbor?) -> Text {
  loves = if writer == you { "love" } else { "loves" }
  var lines: List<Text> = [
    "{subject(writer, you)} {loves} {object(game.sweethearts.of(writer), you)}.",
  ]
  notes = game.notes_from(writer)
  if notes.is_empty() { lines.push("  Not a word was written.") }
  for at, note in notes {
    lines.push("  \"{letters(writer)[at]}\"")
    lines.push("      in the {note.garment.kind.name}, {outcome(note, game, you)}")
  }

  decoys = decoys_from(writer, game)
  if not decoys.is_empty() { lines.push("  Decoys: {decoys.join(", ")}.") }

  for guesser in listed(you).filter(other => other != writer) {
    named = guesses.get(guesser, writer) else continue
    lines.push(
      "  {subject(guesser, you)} {how_it_went(guesser, named, game.sweethearts.of(writer), you)}."
    )
  }

  lines.join("\n")
}

fn how_it_went(guesser: Neighbor, named: Neighbor, sweetheart: Neighbor, you: Neighbor?) -> Text {
  if named == sweetheart { return "guessed it" }
  if named == guesser {
    "wrongly expected to be the one"
  } else {
    "wrongly suspected {object(named, you)}"
  }
}

fn outcome(note: Note, game: Game, you: Neighbor?) -> Text {
  moves = game.courtyard.moves
  match note.fate {
    :hanging => "still on the line"
    :delivered(turn) =>
      "delivered in round {round_of(turn)} by {possessive(moves[turn].by, you)} haul"
    :intercepted(turn) => "taken down in round {round_of(turn)} by {object(moves[turn].by, you)}"
  }
}

fn decoys_from(owner: Neighbor, game: Game) -> List<Text> {
  var decoys = List<Text>()
  for move in game.courtyard.moves {
    :pegged(garment) = move.deed else continue
    had_note = game.notes.any(note => note.garment == garment)
    if move.by == owner and not had_note { decoys.push(garment.kind.name) }
  }

  decoys
}

// Four people make either two couples or one ring.
fn couples(game: Game, you: Neighbor?) -> Text {
  if game.sweethearts.of(game.sweethearts.of(:ada)) != :ada {
    return "Everyone is loved, and nobody is loved back. There's always next washday."
  }

  reader = you else return "Two couples walk out tonight."
  "{game.sweethearts.of(reader).title} loved you all along! Two couples walk out tonight."
}

fn scoreboard(game: Game, guesses: Guesses, you: Neighbor?) -> Text {
  var rows: List<List<Text>> = [["", "Delivered", "Named", "Points"]]
  for player in listed(you).sorted_by(each => -score(each, game, guesses).points) {
    earned = score(player, game, guesses)
    rows.push([subject(player, you), "{earned.delivered}", "{earned.named}", "{earned.points}"])
  }

  unicode.format_table(rows, [:left, :right, :right, :right]).trim_end()
}

fn verdict(best: [Neighbor], you: Neighbor?) -> Text {
  if best is [winner] {
    return if winner == you { "You win!" } else { "{winner.title} wins!" }
  }

  names = best.map(winner => subject(winner, you))
  "{names[..names.size - 1].join(", ")} and {names[names.size - 1]} share the win!"
}
