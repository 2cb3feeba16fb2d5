NOTES ON THE CLOTHESLINE

You are Ada. You, Bruno, Cleo and Dov share one looped clothesline, and each
of you secretly loves a different neighbor. Each turn, do one thing:

  note     peg up a garment with one of your 3 love notes inside
  decoy    peg up an empty one, which looks just the same
  haul N   move the whole line: +1 to +3 with the arrows, -1 to -3 against
  search   take down what hangs outside your window, and keep any note in it

A note is secretly delivered when anyone's haul STOPS it at the right window.
After 12 rounds, everyone guesses who loves whom. Each delivered note
scores 3, and each rival's sweetheart that you name scores 2.
The neighbors watch where you haul your laundry, so lay a false trail.

These don't take a turn: try N, look, clues, help, quit.

=== Round 1 of 12 ===
               [ YOU ]                      [ Bruno ]
   .----+---->----+---->----+---->----+---->----+---->----+----.

  (O)                                                         (O)

   '----+----<----+----<----+----<----+----<----+----<----+----'
               [ Dov ]                       [ Cleo ]
You love Dov. Delivered: 0. Left to peg: 6 garments, 3 notes.
Your move? (note, decoy, haul N, search)
If you haul +2:
    nothing would stop at a window
Your move? (note, decoy, haul N, search)
If you haul -3:
    nothing would stop at a window
Your move? (note, decoy, haul N, search)
Try 1, 2 or 3 pegs either way, as in: try +2, or try -1.
Your move? (note, decoy, haul N, search)
Try 1, 2 or 3 pegs either way, as in: try +2, or try -1.
Your move? (note, decoy, haul N, search)
Try 1, 2 or 3 pegs either way, as in: try +2, or try -1.
Your move? (note, decoy, haul N, search)
Try 1, 2 or 3 pegs either way, as in: try +2, or try -1.
Your move? (note, decoy, haul N, search)
Try 1, 2 or 3 pegs either way, as in: try +2, or try -1.
Your move? (note, decoy, haul N, search)
You are Ada. You, Bruno, Cleo and Dov share one looped clothesline, and each
of you secretly loves a different neighbor. Each turn, do one thing:

  note     peg up a garment with one of your 3 love notes inside
  decoy    peg up an empty one, which looks just the same
  haul N   move the whole line: +1 to +3 with the arrows, -1 to -3 against
  search   take down what hangs outside your window, and keep any note in it

A note is secretly delivered when anyone's haul STOPS it at the right window.
After 12 rounds, everyone guesses who loves whom. Each delivered note
scores 3, and each rival's sweetheart that you name scores 2.
The neighbors watch where you haul your laundry, so lay a false trail.

These don't take a turn: try N, look, clues, help, quit.
Your move? (note, decoy, haul N, search)
You close your shutters, and everyone keeps their secrets.
(To play this deal again: --seed 7)
