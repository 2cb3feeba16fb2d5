import ./sample_games { game_after }

test "a note is delivered when it stops at its window, whoever hauls" {
  game = game_after([:peg_note, :haul(3)])
  expect game.notes[0].fate == :delivered(1)
  expect game.courtyard.line.outside(:bruno) == game.notes[0].garment
}

test "a note isn't delivered by passing its window, or by stopping at another" {
  expect game_after([:peg_note, :haul(2), :haul(2)]).notes[0].fate == :hanging
  expect game_after([:peg_note, :haul(-3)]).notes[0].fate == :hanging
}

test "one haul can deliver several notes" {
  game = game_after([:peg_note, :peg_note, :peg_note, :haul(3)])
  expect game.notes.count(note => note.fate == :delivered(3)) == 3
}

test "a note is delivered only once" {
  expect game_after([:peg_note, :haul(3), :haul(1), :haul(-1)]).notes[0].fate == :delivered(1)
}

test "a search intercepts a note, and shows who it was for" {
  game = game_after([:peg_note, :haul(-1), :haul(-2), :search])
  expect game.notes[0].fate == :intercepted(3)
  expect game.findings
    == [Finding { by: :dov, turn: 3, garment: game.notes[0].garment, note_for: :bruno }]
}

test "a garment is empty once its note is delivered" {
  game = game_after([:haul(1), :peg_note, :haul(1), :haul(2), :haul(1), :haul(-1), :search])
  expect game.notes[0].fate == :delivered(3)
  expect game.findings[0].note_for is none
}

test "everyone has three notes and six garments" {
  var game = game_after([])
  for pegged in 0..6 {
    if pegged >= 3 { expect game.play(:peg_note) fails :no_notes_left }
    game.play(if pegged < 3 { :peg_note } else { :peg_decoy })
    for distance in [1, 1, -1] { game.play(:haul(distance)) }
  }

  expect game.play(:peg_decoy) fails :basket_empty
}

test "nobody moves after the last round" {
  var game = game_after(List.filled(48, Action.haul(1)))
  expect game.play(each(Action.peg_note, :peg_decoy, :haul(1), :search)) fails :game_over
}
