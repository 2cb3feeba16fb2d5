NOTES ON THE CLOTHESLINE

You are Ada. You, Bruno, Cleo and Dov share one looped clothesline, and each
of you secretly loves a different neighbor. Each turn, do one thing:

  note     peg up a garment with one of your 3 love notes inside
  decoy    peg up an empty one, which looks just the same
  haul N   move the whole line: +1 to +3 with the arrows, -1 to -3 against
  search   take down what hangs outside your window, and keep any note in it

A note is secretly delivered when anyone's haul STOPS it at the right window.
After 12 rounds, everyone guesses who loves whom. Each delivered note
scores 3, and each rival's sweetheart that you name scores 2.
The neighbors watch where you haul your laundry, so lay a false trail.

These don't take a turn: try N, look, clues, help, quit.

=== Round 1 of 12 ===
               [ YOU ]                      [ Bruno ]
   .----+---->----+---->----+---->----+---->----+---->----+----.

  (O)                                                         (O)

   '----+----<----+----<----+----<----+----<----+----<----+----'
               [ Dov ]                       [ Cleo ]
You love Cleo. Delivered: 0. Left to peg: 6 garments, 3 notes.
Your move? (note, decoy, haul N, search)
You haul +1.
Bruno pegs up a shirt.
Cleo pegs up a shirt.
Dov pegs up a shirt.

=== Round 2 of 12 ===
               [ YOU ]                      [ Bruno ]
   .----+---->----+---->----+---->----+---->----+---->----+----.
                                             B:shirt
  (O)                                                         (O)
               D:shirt                       C:shirt
   '----+----<----+----<----+----<----+----<----+----<----+----'
               [ Dov ]                       [ Cleo ]
You love Cleo. Delivered: 0. Left to peg: 6 garments, 3 notes.
Your move? (note, decoy, haul N, search)
You haul +1.
Bruno pegs up a sock.
Cleo pegs up a sock.
Dov pegs up a sock.

=== Round 3 of 12 ===
               [ YOU ]                      [ Bruno ]
   .----+---->----+---->----+---->----+---->----+---->----+----.
                                              B:sock   B:shirt
  (O)                                                         (O)
     D:shirt    D:sock             C:shirt    C:sock
   '----+----<----+----<----+----<----+----<----+----<----+----'
               [ Dov ]                       [ Cleo ]
You love Cleo. Delivered: 0. Left to peg: 6 garments, 3 notes.
Your move? (note, decoy, haul N, search)
You haul +1.
Bruno pegs up an apron.
Cleo pegs up an apron.
Dov pegs up an apron.

=== Round 4 of 12 ===
               [ YOU ]                      [ Bruno ]
   .----+---->----+---->----+---->----+---->----+---->----+----.
     D:shirt                                 B:apron    B:sock
  (O)                                                         (O)
      D:sock   D:apron   C:shirt    C:sock   C:apron   B:shirt
   '----+----<----+----<----+----<----+----<----+----<----+----'
               [ Dov ]                       [ Cleo ]
You love Cleo. Delivered: 0. Left to peg: 6 garments, 3 notes.
Your move? (note, decoy, haul N, search)
You haul +1.
    Dov's shirt stops at your window
    Bruno's shirt stops at Cleo's window
    Cleo's shirt stops at Dov's window
Bruno hauls +2.
    Dov's apron stops at your window
    Bruno's apron stops at Cleo's window
    Cleo's apron stops at Dov's window
Cleo hauls -1.
    Dov's sock stops at your window
    Bruno's sock stops at Cleo's window
    Cleo's sock stops at Dov's window
Dov hauls +3.
    Cleo's sock stops at your window
    Dov's sock stops at Bruno's window
    Bruno's sock stops at Dov's window

=== Round 5 of 12 ===
               [ YOU ]                      [ Bruno ]
   .----+---->----+---->----+---->----+---->----+---->----+----.
     C:apron    C:sock   C:shirt   D:apron    D:sock   D:shirt
  (O)                                                         (O)
     B:shirt    B:sock   B:apron
   '----+----<----+----<----+----<----+----<----+----<----+----'
               [ Dov ]                       [ Cleo ]
You love Cleo. Delivered: 0. Left to peg: 6 garments, 3 notes.
Your move? (note, decoy, haul N, search)
You haul +1.
    Cleo's apron stops at your window
    Dov's apron stops at Bruno's window
    Bruno's apron stops at Dov's window
Bruno hauls -2.
    Cleo's shirt stops at your window
    Dov's shirt stops at Bruno's window
    Bruno's shirt stops at Dov's window
Cleo pegs up a scarf.
Dov takes down Bruno's shirt and looks inside.

=== Round 6 of 12 ===
               [ YOU ]                      [ Bruno ]
   .----+---->----+---->----+---->----+---->----+---->----+----.
      C:sock   C:shirt   D:apron    D:sock   D:shirt
  (O)                                                         (O)
     C:apron              B:sock   B:apron   C:scarf
   '----+----<----+----<----+----<----+----<----+----<----+----'
               [ Dov ]                       [ Cleo ]
You love Cleo. Delivered: 0. Left to peg: 6 garments, 3 notes.
Your move? (note, decoy, haul N, search)
You haul +1.
    Cleo's sock stops at your window
    Dov's sock stops at Bruno's window
    Bruno's sock stops at Dov's window
Bruno hauls -2.
    Dov's apron stops at your window
    Bruno's apron stops at Cleo's window
    Cleo's apron stops at Dov's window
Cleo hauls -3.
    Bruno's apron stops at Bruno's window
    Cleo's apron stops at Cleo's window
    Dov's apron stops at Dov's window
Dov hauls +1.
    Dov's shirt stops at your window
    Cleo's scarf stops at Bruno's window
    Cleo's shirt stops at Dov's window

=== Round 7 of 12 ===
               [ YOU ]                      [ Bruno ]
   .----+---->----+---->----+---->----+---->----+---->----+----.
      D:sock   D:shirt                       C:scarf   B:apron
  (O)                                                         (O)
     D:apron   C:shirt    C:sock   C:apron              B:sock
   '----+----<----+----<----+----<----+----<----+----<----+----'
               [ Dov ]                       [ Cleo ]
You love Cleo. Delivered: 0. Left to peg: 6 garments, 3 notes.
Your move? (note, decoy, haul N, search)
You haul +1.
    Dov's sock stops at your window
    Bruno's sock stops at Cleo's window
    Cleo's sock stops at Dov's window
Bruno pegs up a scarf.
Cleo hauls -2.
    Bruno's apron stops at Bruno's window
    Cleo's apron stops at Cleo's window
    Dov's apron stops at Dov's window
Dov hauls -1.
    Bruno's scarf stops at your window
    Bruno's sock stops at Bruno's window
    Cleo's sock stops at Cleo's window
    Dov's sock stops at Dov's window

=== Round 8 of 12 ===
               [ YOU ]                      [ Bruno ]
   .----+---->----+---->----+---->----+---->----+---->----+----.
               B:scarf   C:scarf   B:apron    B:sock
  (O)                                                         (O)
     D:shirt    D:sock   D:apron   C:shirt    C:sock   C:apron
   '----+----<----+----<----+----<----+----<----+----<----+----'
               [ Dov ]                       [ Cleo ]
You love Cleo. Delivered: 0. Left to peg: 6 garments, 3 notes.
Your move? (note, decoy, haul N, search)
You haul +1.
    Bruno's apron stops at Bruno's window
    Cleo's apron stops at Cleo's window
    Dov's apron stops at Dov's window
Bruno hauls +3.
    Dov's apron stops at your window
    Bruno's apron stops at Cleo's window
    Cleo's apron stops at Dov's window
Cleo hauls -3.
    Bruno's apron stops at Bruno's window
    Cleo's apron stops at Cleo's window
    Dov's apron stops at Dov's window
Dov hauls +1.
    Dov's shirt stops at your window
    Cleo's scarf stops at Bruno's window
    Cleo's shirt stops at Dov's window

=== Round 9 of 12 ===
               [ YOU ]                      [ Bruno ]
   .----+---->----+---->----+---->----+---->----+---->----+----.
      D:sock   D:shirt             B:scarf   C:scarf   B:apron
  (O)                                                         (O)
     D:apron   C:shirt    C:sock   C:apron              B:sock
   '----+----<----+----<----+----<----+----<----+----<----+----'
               [ Dov ]                       [ Cleo ]
You love Cleo. Delivered: 0. Left to peg: 6 garments, 3 notes.
Your move? (note, decoy, haul N, search)
You haul +1.
    Dov's sock stops at your window
    Bruno's scarf stops at Bruno's window
    Bruno's sock stops at Cleo's window
    Cleo's sock stops at Dov's window
Bruno hauls +3.
    Cleo's sock stops at your window
    Dov's sock stops at Bruno's window
    Bruno's scarf stops at Cleo's window
    Bruno's sock stops at Dov's window
Cleo hauls -3.
    Dov's sock stops at your window
    Bruno's scarf stops at Bruno's window
    Bruno's sock stops at Cleo's window
    Cleo's sock stops at Dov's window
Dov hauls -1.
    Dov's shirt stops at your window
    Cleo's scarf stops at Bruno's window
    Cleo's shirt stops at Dov's window

=== Round 10 of 12 ===
               [ YOU ]                      [ Bruno ]
   .----+---->----+---->----+---->----+---->----+---->----+----.
      D:sock   D:shirt             B:scarf   C:scarf   B:apron
  (O)                                                         (O)
     D:apron   C:shirt    C:sock   C:apron              B:sock
   '----+----<----+----<----+----<----+----<----+----<----+----'
               [ Dov ]                       [ Cleo ]
You love Cleo. Delivered: 0. Left to peg: 6 garments, 3 notes.
Your move? (note, decoy, haul N, search)
You haul +1.
    Dov's sock stops at your window
    Bruno's scarf stops at Bruno's window
    Bruno's sock stops at Cleo's window
    Cleo's sock stops at Dov's window
Bruno hauls +1.
    Dov's apron stops at your window
    Bruno's apron stops at Cleo's window
    Cleo's apron stops at Dov's window
Cleo hauls -3.
    Bruno's apron stops at Bruno's window
    Cleo's apron stops at Cleo's window
    Dov's apron stops at Dov's window
Dov hauls +3.
    Dov's apron stops at your window
    Bruno's apron stops at Cleo's window
    Cleo's apron stops at Dov's window

=== Round 11 of 12 ===
               [ YOU ]                      [ Bruno ]
   .----+---->----+---->----+---->----+---->----+---->----+----.
     C:shirt   D:apron    D:sock   D:shirt             B:scarf
  (O)                                                         (O)
      C:sock   C:apron              B:sock   B:apron   C:scarf
   '----+----<----+----<----+----<----+----<----+----<----+----'
               [ Dov ]                       [ Cleo ]
You love Cleo. Delivered: 0. Left to peg: 6 garments, 3 notes.
Your move? (note, decoy, haul N, search)
You haul +1.
    Cleo's shirt stops at your window
    Dov's shirt stops at Bruno's window
    Cleo's scarf stops at Cleo's window
Bruno hauls +2.
    Cleo's apron stops at your window
    Dov's apron stops at Bruno's window
    Bruno's apron stops at Dov's window
Cleo hauls +3.
    Bruno's apron stops at your window
    Cleo's apron stops at Bruno's window
    Dov's apron stops at Cleo's window
Dov pegs up a scarf.

=== Round 12 of 12 ===
               [ YOU ]                      [ Bruno ]
   .----+---->----+---->----+---->----+---->----+---->----+----.
     C:scarf   B:apron    B:sock             C:apron    C:sock
  (O)                                                         (O)
     B:scarf   D:scarf   D:shirt    D:sock   D:apron   C:shirt
   '----+----<----+----<----+----<----+----<----+----<----+----'
               [ Dov ]                       [ Cleo ]
You love Cleo. Delivered: 0. Left to peg: 6 garments, 3 notes.
Your move? (note, decoy, haul N, search)
You haul +1.
    Cleo's scarf stops at your window
    Cleo's shirt stops at Cleo's window
    Dov's shirt stops at Dov's window
Bruno hauls -2.
    Bruno's sock stops at your window
    Cleo's sock stops at Bruno's window
    Dov's sock stops at Cleo's window
    Bruno's scarf stops at Dov's window
Cleo hauls +3.
    Bruno's scarf stops at your window
    Bruno's sock stops at Bruno's window
    Cleo's sock stops at Cleo's window
    Dov's sock stops at Dov's window
Dov hauls +1.
    Dov's scarf stops at your window
    Bruno's apron stops at Bruno's window
    Cleo's apron stops at Cleo's window
    Dov's apron stops at Dov's window

=== Dusk: who loves whom? ===
Where they have hauled their own laundry (and in which round):
  Bruno
    to you:   sock (12)
    to Cleo:  apron (4), scarf (9)
    to Dov:   shirt (5), sock (9), apron (11), scarf (12)
  Cleo
    to you:   nothing
    to Bruno: apron (11)
    to Dov:   sock (4)
  Dov
    to you:   shirt (6), apron (10), scarf (12)
    to Bruno: sock (4)
    to Cleo:  nothing
You haven't searched anything.
Who does Bruno love? (me, Cleo, Dov)
Who does Cleo love? (me, Bruno, Dov)
Who does Dov love? (me, Bruno, Cleo)

=== The washing comes in ===

You love Cleo.
  Not a word was written.
  Bruno wrongly suspected Dov.
  Cleo wrongly suspected Dov.
  Dov wrongly expected to be the one.

Bruno loves Dov.
  "The extra loaf on your step was no mistake. None of them were."
      in the shirt, delivered in round 5 by Bruno's haul
  "I rise at four, like my dough, and think of you by five past."
      in the sock, delivered in round 4 by Dov's haul
  "I burned forty buns today. You had opened your shutters."
      in the scarf, delivered in round 12 by Bruno's haul
  Decoys: apron.
  You wrongly expected to be the one.
  Cleo wrongly expected to be the one.
  Dov wrongly suspected Cleo.

Cleo loves Bruno.
  "I know everything about everyone here, except what you think of me."
      in the apron, delivered in round 11 by Cleo's haul
  Decoys: shirt, sock, scarf.
  You wrongly expected to be the one.
  Bruno wrongly suspected you.
  Dov wrongly suspected you.

Dov loves you.
  "The slow piece that I practice every night has your name on it."
      in the shirt, delivered in round 4 by your haul
  "I own four socks. The rest of this laundry is an excuse."
      in the sock, delivered in round 4 by Cleo's haul
  "I've written a duet, and it sounds dreadful alone."
      in the scarf, delivered in round 12 by Dov's haul
  Decoys: apron.
  You guessed it.
  Bruno guessed it.
  Cleo guessed it.

Everyone is loved, and nobody is loved back. There's always next washday.

       Delivered  Named  Points
Bruno          3      1      11
Dov            3      0       9
Cleo           1      1       5
You            0      1       2

Bruno wins!
(To play this deal again: --seed 695)
