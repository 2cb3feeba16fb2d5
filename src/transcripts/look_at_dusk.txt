NOTES ON THE CLOTHESLINE

You are Ada. You, Bruno, Cleo and Dov share one looped clothesline, and each
of you secretly loves a different neighbor. Each turn, do one thing:

  note     peg up a garment with one of your 3 love notes inside
  decoy    peg up an empty one, which looks just the same
  haul N   move the whole line: +1 to +3 with the arrows, -1 to -3 against
  search   take down what hangs outside your window, and keep any note in it

A note is secretly delivered when anyone's haul STOPS it at the right window.
After 12 rounds, everyone guesses who loves whom. Each delivered note
scores 3, and each rival's sweetheart that you name scores 2.
The neighbors watch where you haul your laundry, so lay a false trail.

These don't take a turn: try N, look, clues, help, quit.

=== Round 1 of 12 ===
               [ YOU ]                      [ Bruno ]
   .----+---->----+---->----+---->----+---->----+---->----+----.

  (O)                                                         (O)

   '----+----<----+----<----+----<----+----<----+----<----+----'
               [ Dov ]                       [ Cleo ]
You love Dov. Delivered: 0. Left to peg: 6 garments, 3 notes.
Your move? (note, decoy, haul N, search)
You haul +1.
Bruno pegs up a shirt.
Cleo pegs up a shirt.
Dov pegs up a shirt.

=== Round 2 of 12 ===
               [ YOU ]                      [ Bruno ]
   .----+---->----+---->----+---->----+---->----+---->----+----.
                                             B:shirt
  (O)                                                         (O)
               D:shirt                       C:shirt
   '----+----<----+----<----+----<----+----<----+----<----+----'
               [ Dov ]                       [ Cleo ]
You love Dov. Delivered: 0. Left to peg: 6 garments, 3 notes.
Your move? (note, decoy, haul N, search)
You haul +1.
Bruno pegs up a sock.
Cleo pegs up a sock.
Dov pegs up a sock.

=== Round 3 of 12 ===
               [ YOU ]                      [ Bruno ]
   .----+---->----+---->----+---->----+---->----+---->----+----.
                                              B:sock   B:shirt
  (O)                                                         (O)
     D:shirt    D:sock             C:shirt    C:sock
   '----+----<----+----<----+----<----+----<----+----<----+----'
               [ Dov ]                       [ Cleo ]
You love Dov. Delivered: 0. Left to peg: 6 garments, 3 notes.
Your move? (note, decoy, haul N, search)
You haul +1.
Bruno pegs up an apron.
Cleo pegs up an apron.
Dov pegs up an apron.

=== Round 4 of 12 ===
               [ YOU ]                      [ Bruno ]
   .----+---->----+---->----+---->----+---->----+---->----+----.
     D:shirt                                 B:apron    B:sock
  (O)                                                         (O)
      D:sock   D:apron   C:shirt    C:sock   C:apron   B:shirt
   '----+----<----+----<----+----<----+----<----+----<----+----'
               [ Dov ]                       [ Cleo ]
You love Dov. Delivered: 0. Left to peg: 6 garments, 3 notes.
Your move? (note, decoy, haul N, search)
You haul +1.
    Dov's shirt stops at your window
    Bruno's shirt stops at Cleo's window
    Cleo's shirt stops at Dov's window
Bruno pegs up a scarf.
Cleo takes down Bruno's shirt and looks inside.
Dov takes down Cleo's shirt and looks inside.

=== Round 5 of 12 ===
               [ YOU ]                      [ Bruno ]
   .----+---->----+---->----+---->----+---->----+---->----+----.
      D:sock   D:shirt                       B:scarf   B:apron
  (O)                                                         (O)
     D:apron              C:sock   C:apron              B:sock
   '----+----<----+----<----+----<----+----<----+----<----+----'
               [ Dov ]                       [ Cleo ]
You love Dov. Delivered: 0. Left to peg: 6 garments, 3 notes.
Your move? (note, decoy, haul N, search)
You haul +1.
    Dov's sock stops at your window
    Bruno's sock stops at Cleo's window
    Cleo's sock stops at Dov's window
Bruno hauls -3.
    Bruno's sock stops at Bruno's window
    Cleo's sock stops at Cleo's window
    Dov's sock stops at Dov's window
Cleo hauls -2.
    Bruno's apron stops at your window
    Cleo's apron stops at Bruno's window
    Dov's apron stops at Cleo's window
Dov hauls -3.
    Cleo's apron stops at your window
    Dov's apron stops at Bruno's window
    Bruno's apron stops at Dov's window

=== Round 6 of 12 ===
               [ YOU ]                      [ Bruno ]
   .----+---->----+---->----+---->----+---->----+---->----+----.
               C:apron    C:sock             D:apron    D:sock
  (O)                                                         (O)
      B:sock   B:apron   B:scarf                       D:shirt
   '----+----<----+----<----+----<----+----<----+----<----+----'
               [ Dov ]                       [ Cleo ]
You love Dov. Delivered: 0. Left to peg: 6 garments, 3 notes.
Your move? (note, decoy, haul N, search)
You haul +1.
    Dov's shirt stops at Cleo's window
    Bruno's scarf stops at Dov's window
Bruno hauls +3.
    Bruno's scarf stops at your window
    Dov's shirt stops at Dov's window
Cleo pegs up a scarf.
Dov hauls +1.
    Bruno's sock stops at Bruno's window
    Cleo's sock stops at Cleo's window
    Dov's sock stops at Dov's window

=== Round 7 of 12 ===
               [ YOU ]                      [ Bruno ]
   .----+---->----+---->----+---->----+---->----+---->----+----.
                         B:scarf   B:apron    B:sock
  (O)                                                         (O)
     D:shirt    D:sock   D:apron   C:scarf    C:sock   C:apron
   '----+----<----+----<----+----<----+----<----+----<----+----'
               [ Dov ]                       [ Cleo ]
You love Dov. Delivered: 0. Left to peg: 6 garments, 3 notes.
Your move? (note, decoy, haul N, search)
You haul +1.
    Bruno's apron stops at Bruno's window
    Cleo's apron stops at Cleo's window
    Dov's apron stops at Dov's window
Bruno hauls -3.
    Bruno's apron stops at your window
    Cleo's apron stops at Bruno's window
    Dov's apron stops at Cleo's window
Cleo hauls -2.
    Cleo's scarf stops at Bruno's window
    Dov's shirt stops at Cleo's window
    Bruno's scarf stops at Dov's window
Dov hauls -3.
    Cleo's scarf stops at your window
    Dov's shirt stops at Bruno's window
    Bruno's scarf stops at Cleo's window

=== Round 8 of 12 ===
               [ YOU ]                      [ Bruno ]
   .----+---->----+---->----+---->----+---->----+---->----+----.
      C:sock   C:scarf   D:apron    D:sock   D:shirt
  (O)                                                         (O)
     C:apron              B:sock   B:apron   B:scarf
   '----+----<----+----<----+----<----+----<----+----<----+----'
               [ Dov ]                       [ Cleo ]
You love Dov. Delivered: 0. Left to peg: 6 garments, 3 notes.
Your move? (note, decoy, haul N, search)
You haul +1.
    Cleo's sock stops at your window
    Dov's sock stops at Bruno's window
    Bruno's sock stops at Dov's window
Bruno hauls +3.
    Bruno's sock stops at your window
    Cleo's sock stops at Bruno's window
    Dov's sock stops at Cleo's window
Cleo hauls -3.
    Cleo's sock stops at your window
    Dov's sock stops at Bruno's window
    Bruno's sock stops at Dov's window
Dov hauls -2.
    Dov's apron stops at your window
    Bruno's apron stops at Cleo's window
    Cleo's apron stops at Dov's window

=== Round 9 of 12 ===
               [ YOU ]                      [ Bruno ]
   .----+---->----+---->----+---->----+---->----+---->----+----.
     C:scarf   D:apron    D:sock   D:shirt
  (O)                                                         (O)
      C:sock   C:apron              B:sock   B:apron   B:scarf
   '----+----<----+----<----+----<----+----<----+----<----+----'
               [ Dov ]                       [ Cleo ]
You love Dov. Delivered: 0. Left to peg: 6 garments, 3 notes.
Your move? (note, decoy, haul N, search)
You haul +1.
    Cleo's scarf stops at your window
    Dov's shirt stops at Bruno's window
    Bruno's scarf stops at Cleo's window
Bruno hauls +3.
    Cleo's scarf stops at Bruno's window
    Dov's shirt stops at Cleo's window
    Bruno's scarf stops at Dov's window
Cleo hauls +3.
    Bruno's scarf stops at your window
    Cleo's scarf stops at Cleo's window
    Dov's shirt stops at Dov's window
Dov hauls +2.
    Bruno's apron stops at Bruno's window
    Cleo's apron stops at Cleo's window
    Dov's apron stops at Dov's window

=== Round 10 of 12 ===
               [ YOU ]                      [ Bruno ]
   .----+---->----+---->----+---->----+---->----+---->----+----.
     D:shirt                       B:scarf   B:apron    B:sock
  (O)                                                         (O)
      D:sock   D:apron   C:scarf    C:sock   C:apron
   '----+----<----+----<----+----<----+----<----+----<----+----'
               [ Dov ]                       [ Cleo ]
You love Dov. Delivered: 0. Left to peg: 6 garments, 3 notes.
Your move? (note, decoy, haul N, search)
You haul +1.
    Dov's shirt stops at your window
    Bruno's scarf stops at Bruno's window
    Cleo's scarf stops at Dov's window
Bruno hauls -2.
    Bruno's sock stops at Bruno's window
    Cleo's sock stops at Cleo's window
    Dov's sock stops at Dov's window
Cleo hauls -1.
    Bruno's scarf stops at your window
    Cleo's scarf stops at Cleo's window
    Dov's shirt stops at Dov's window
Dov hauls +2.
    Bruno's apron stops at Bruno's window
    Cleo's apron stops at Cleo's window
    Dov's apron stops at Dov's window

=== Round 11 of 12 ===
               [ YOU ]                      [ Bruno ]
   .----+---->----+---->----+---->----+---->----+---->----+----.
     D:shirt                       B:scarf   B:apron    B:sock
  (O)                                                         (O)
      D:sock   D:apron   C:scarf    C:sock   C:apron
   '----+----<----+----<----+----<----+----<----+----<----+----'
               [ Dov ]                       [ Cleo ]
You love Dov. Delivered: 0. Left to peg: 6 garments, 3 notes.
Your move? (note, decoy, haul N, search)
You haul +1.
    Dov's shirt stops at your window
    Bruno's scarf stops at Bruno's window
    Cleo's scarf stops at Dov's window
Bruno hauls +1.
    Dov's sock stops at your window
    Bruno's sock stops at Cleo's window
    Cleo's sock stops at Dov's window
Cleo hauls +1.
    Dov's apron stops at your window
    Bruno's apron stops at Cleo's window
    Cleo's apron stops at Dov's window
Dov hauls -3.
    Bruno's apron stops at Bruno's window
    Cleo's apron stops at Cleo's window
    Dov's apron stops at Dov's window

=== Round 12 of 12 ===
               [ YOU ]                      [ Bruno ]
   .----+---->----+---->----+---->----+---->----+---->----+----.
     D:shirt                       B:scarf   B:apron    B:sock
  (O)                                                         (O)
      D:sock   D:apron   C:scarf    C:sock   C:apron
   '----+----<----+----<----+----<----+----<----+----<----+----'
               [ Dov ]                       [ Cleo ]
You love Dov. Delivered: 0. Left to peg: 6 garments, 3 notes.
Your move? (note, decoy, haul N, search)
You peg up a shirt.
Bruno hauls +3.
    Dov's apron stops at your window
    your shirt stops at Bruno's window
    Bruno's apron stops at Cleo's window
    Cleo's apron stops at Dov's window
Cleo hauls -2.
    Dov's shirt stops at your window
    Bruno's scarf stops at Bruno's window
    Cleo's scarf stops at Dov's window
Dov hauls +3.
    Cleo's scarf stops at your window
    Dov's shirt stops at Bruno's window
    Bruno's scarf stops at Cleo's window

=== Dusk: who loves whom? ===
Where they have hauled their own laundry (and in which round):
  Bruno
    to you:   scarf (6), apron (7), sock (8)
    to Cleo:  sock (11), apron (12)
    to Dov:   scarf (9)
  Cleo
    to you:   sock (8)
    to Bruno: apron (5), scarf (7)
    to Dov:   apron (11), scarf (12)
  Dov
    to you:   apron (8)
    to Bruno: apron (5), shirt (7)
    to Cleo:  nothing
You haven't searched anything.
Who does Bruno love? (me, Cleo, Dov)

=== Dusk ===
               [ YOU ]                      [ Bruno ]
   .----+---->----+---->----+---->----+---->----+---->----+----.
      C:sock   C:scarf   D:apron    D:sock   D:shirt   my:shirt
  (O)                                                         (O)
     C:apron              B:sock   B:apron   B:scarf
   '----+----<----+----<----+----<----+----<----+----<----+----'
               [ Dov ]                       [ Cleo ]
You love Dov. Delivered: 0.
Who does Bruno love? (me, Cleo, Dov)
To name Dov, type his name in full.
Who does Bruno love? (me, Cleo, Dov)
Who does Cleo love? (me, Bruno, Dov)
Who does Dov love? (me, Bruno, Cleo)

=== Dusk ===
               [ YOU ]                      [ Bruno ]
   .----+---->----+---->----+---->----+---->----+---->----+----.
      C:sock   C:scarf   D:apron    D:sock   D:shirt   my:shirt
  (O)                                                         (O)
     C:apron              B:sock   B:apron   B:scarf
   '----+----<----+----<----+----<----+----<----+----<----+----'
               [ Dov ]                       [ Cleo ]
You love Dov. Delivered: 0.
Who does Dov love? (me, Bruno, Cleo)

=== The washing comes in ===

You love Dov.
  "I have washed this three times this week, just to see you."
      in the shirt, still on the line
  Bruno wrongly suspected Cleo.
  Cleo wrongly expected to be the one.
  Dov guessed it.

Bruno loves you.
  "The extra loaf on your step was no mistake. None of them were."
      in the sock, delivered in round 8 by Bruno's haul
  "I rise at four, like my dough, and think of you by five past."
      in the apron, delivered in round 5 by Cleo's haul
  "I burned forty buns today. You had opened your shutters."
      in the scarf, delivered in round 6 by Bruno's haul
  Decoys: shirt.
  You wrongly suspected Dov.
  Cleo guessed it.
  Dov guessed it.

Cleo loves Bruno.
  "I know everything about everyone here, except what you think of me."
      in the shirt, taken down in round 4 by Dov
  "I water my geraniums when you're home. They are drowning."
      in the apron, delivered in round 5 by Cleo's haul
  "This is the only secret that I have ever kept."
      in the scarf, delivered in round 7 by Cleo's haul
  Decoys: sock.
  You wrongly expected to be the one.
  Bruno wrongly suspected Dov.
  Dov guessed it.

Dov loves Cleo.
  "The slow piece that I practice every night has your name on it."
      in the shirt, delivered in round 6 by your haul
  "I own four socks. The rest of this laundry is an excuse."
      in the sock, delivered in round 8 by Bruno's haul
  Decoys: apron.
  You wrongly suspected Bruno.
  Bruno wrongly expected to be the one.
  Cleo wrongly suspected Bruno.

Everyone is loved, and nobody is loved back. There's always next washday.

       Delivered  Named  Points
Dov            2      3      12
Bruno          3      0       9
Cleo           2      1       8
You            0      0       0

Dov wins!
(To play this deal again: --seed 3)
