import ./clothesline { Garment, Kind }
import ./sample_games { game_after }

test "garments are drawn beside their pegs" {
  game = game_after([:peg_note, :peg_decoy, :haul(-2), :peg_note, :peg_decoy])
  expect "\n" + draw(:ada, game.courtyard.line) == """

                   [ YOU ]                      [ Bruno ]
       .----+---->----+---->----+---->----+---->----+---->----+----.
                   my:sock   B:shirt
      (O)                                                         (O)
         my:shirt  D:shirt
       '----+----<----+----<----+----<----+----<----+----<----+----'
                   [ Dov ]                       [ Cleo ]
    """
}

test "a full line is drawn in order around the loop" {
  var line = Line.new()
  for spot, kind in Kind.all {
    line.set(spot, Garment { owner: :ada, kind })
    line.set(6 + spot, Garment { owner: :cleo, kind })
  }

  rows = draw(:ada, line)
  expect rows.lines()[2] == "     my:shirt  my:sock   my:apron  my:scarf  my:vest  my:mitten"
  expect rows.lines()[4] == "     C:mitten   C:vest   C:scarf   C:apron    C:sock   C:shirt"
}

test "the picture doesn't turn, and marks the reader's window and laundry" {
  game = game_after([:peg_note, :peg_decoy, :peg_note])
  expect "\n" + draw(:cleo, game.courtyard.line) == """

                   [ Ada ]                      [ Bruno ]
       .----+---->----+---->----+---->----+---->----+---->----+----.
                   A:shirt                       B:shirt
      (O)                                                         (O)
                                                 my:shirt
       '----+----<----+----<----+----<----+----<----+----<----+----'
                   [ Dov ]                       [ YOU ]
    """
}
