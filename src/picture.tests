import ./clothesline { Garment, Kind }
import ./sample_games { game_after }

test "garments are drawn beside their pegs" {
  game = game_after([:peg_note, :peg_decoy, :haul(-2), :peg_note, :peg_decoy])
  expect "\n" + draw(game.courtyard.line) == """

                   [ YOU ]                      [ Bruno ]
       .----+---->----+---->----+---->----+---->----+---->----+----.
                   my:sock   B:shirt
      (O)                                                         (O)
         my:shirt  D:shirt
       '----+----<----+----<----+----<----+----<----+----<----+----'
                   [ Dov ]                       [ Cleo ]
    """
}

test "a full line is drawn in order around the loop" {
  var line = Line.new()
  for spot, kind in Kind.all {
    line.set(spot, Garment { owner: :ada, kind })
    line.set(6 + spot, Garment { owner: :cleo, kind })
  }

  rows = draw(line)
  expect rows.lines()[2] == "     my:shirt  my:sock   my:apron  my:scarf  my:vest  my:mitten"
  expect rows.lines()[4] == "     C:mitten   C:vest   C:scarf   C:apron    C:sock   C:shirt"
}
