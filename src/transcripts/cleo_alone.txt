NOTES ON THE CLOTHESLINE

You are Cleo. You, Dov, Ada and Bruno share one looped clothesline, and each
of you secretly loves a different neighbor. Each turn, do one thing:

  note     peg up a garment with one of your 3 love notes inside
  decoy    peg up an empty one, which looks just the same
  haul N   move the whole line: +1 to +3 with the arrows, -1 to -3 against
  search   take down what hangs outside your window, and keep any note in it

A note is secretly delivered when anyone's haul STOPS it at the right window.
After 12 rounds, everyone guesses who loves whom. Each delivered note
scores 3, and each rival's sweetheart that you name scores 2.
The neighbors watch where you haul your laundry, so lay a false trail.

These don't take a turn: try N, look, clues, help, quit.

Ada pegs up a shirt.
Bruno pegs up a shirt.

=== Round 1 of 12 ===
               [ Ada ]                      [ Bruno ]
   .----+---->----+---->----+---->----+---->----+---->----+----.
               A:shirt                       B:shirt
  (O)                                                         (O)

   '----+----<----+----<----+----<----+----<----+----<----+----'
               [ Dov ]                       [ YOU ]
You love Ada. Delivered: 0. Left to peg: 6 garments, 3 notes.
Your move? (note, decoy, haul N, search)
Where they have hauled their own laundry (and in which round):
  Dov
    to you:   nothing
    to Ada:   nothing
    to Bruno: nothing
  Ada
    to you:   nothing
    to Dov:   nothing
    to Bruno: nothing
  Bruno
    to you:   nothing
    to Dov:   nothing
    to Ada:   nothing
You haven't searched anything.
Your move? (note, decoy, haul N, search)
Nothing hangs outside your window.
Your move? (note, decoy, haul N, search)
You are Cleo. You, Dov, Ada and Bruno share one looped clothesline, and each
of you secretly loves a different neighbor. Each turn, do one thing:

  note     peg up a garment with one of your 3 love notes inside
  decoy    peg up an empty one, which looks just the same
  haul N   move the whole line: +1 to +3 with the arrows, -1 to -3 against
  search   take down what hangs outside your window, and keep any note in it

A note is secretly delivered when anyone's haul STOPS it at the right window.
After 12 rounds, everyone guesses who loves whom. Each delivered note
scores 3, and each rival's sweetheart that you name scores 2.
The neighbors watch where you haul your laundry, so lay a false trail.

These don't take a turn: try N, look, clues, help, quit.
Your move? (note, decoy, haul N, search)
You close your shutters, and everyone keeps their secrets.
(To play this deal again: --seed 4 --players cleo)
