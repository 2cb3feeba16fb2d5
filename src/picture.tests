import ./sample_games { game_after }

test "garments are drawn beside their pegs" {
  game = game_after([:peg_note, :peg_decoy, :haul(-2), :peg_note, :peg_decoy])
  expect "\n" + draw(game.courtyard.line) == """

                   [ YOU ]                      [ Bruno ]
       .----+---->----+---->----+---->----+---->----+---->----+----.
                   my:sock   B:shirt
      (O)                                                         (O)
         my:shirt  D:shirt
       '----+----<----+----<----+----<----+----<----+----<----+----'
                   [ Dov ]                       [ Cleo ]
    """
}
