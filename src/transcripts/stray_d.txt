NOTES ON THE CLOTHESLINE

You are Ada. You, Bruno, Cleo and Dov share one looped clothesline, and each
of you secretly loves a different neighbor. Each turn, do one thing:

  note     peg up a garment with one of your 3 love notes inside
  decoy    peg up an empty one, which looks just the same
  haul N   move the whole line: +1 to +3 with the arrows, -1 to -3 against
  search   take down what hangs outside your window, and keep any note in it

A note is secretly delivered when anyone's haul STOPS it at the right window.
After 12 rounds, everyone guesses who loves whom. Each delivered note
scores 3, and each rival's sweetheart that you name scores 2.
The neighbors watch where you haul your laundry, so lay a false trail.

These don't take a turn: try N, look, clues, help, quit.

=== Round 1 of 12 ===
               [ YOU ]                      [ Bruno ]
   .----+---->----+---->----+---->----+---->----+---->----+----.

  (O)                                                         (O)

   '----+----<----+----<----+----<----+----<----+----<----+----'
               [ Dov ]                       [ Cleo ]
You love Dov. Delivered: 0. Left to peg: 6 garments, 3 notes.
Your move? (note, decoy, haul N, search)
You haul +1.
Bruno pegs up a shirt.
Cleo pegs up a shirt.
Dov pegs up a shirt.

=== Round 2 of 12 ===
               [ YOU ]                      [ Bruno ]
   .----+---->----+---->----+---->----+---->----+---->----+----.
                                             B:shirt
  (O)                                                         (O)
               D:shirt                       C:shirt
   '----+----<----+----<----+----<----+----<----+----<----+----'
               [ Dov ]                       [ Cleo ]
You love Dov. Delivered: 0. Left to peg: 6 garments, 3 notes.
Your move? (note, decoy, haul N, search)
You haul +1.
Bruno pegs up a sock.
Cleo pegs up a sock.
Dov pegs up a sock.

=== Round 3 of 12 ===
               [ YOU ]                      [ Bruno ]
   .----+---->----+---->----+---->----+---->----+---->----+----.
                                              B:sock   B:shirt
  (O)                                                         (O)
     D:shirt    D:sock             C:shirt    C:sock
   '----+----<----+----<----+----<----+----<----+----<----+----'
               [ Dov ]                       [ Cleo ]
You love Dov. Delivered: 0. Left to peg: 6 garments, 3 notes.
Your move? (note, decoy, haul N, search)
You haul +1.
Bruno pegs up an apron.
Cleo pegs up an apron.
Dov pegs up an apron.

=== Round 4 of 12 ===
               [ YOU ]                      [ Bruno ]
   .----+---->----+---->----+---->----+---->----+---->----+----.
     D:shirt                                 B:apron    B:sock
  (O)                                                         (O)
      D:sock   D:apron   C:shirt    C:sock   C:apron   B:shirt
   '----+----<----+----<----+----<----+----<----+----<----+----'
               [ Dov ]                       [ Cleo ]
You love Dov. Delivered: 0. Left to peg: 6 garments, 3 notes.
Your move? (note, decoy, haul N, search)
You haul +1.
    Dov's shirt stops at your window
    Bruno's shirt stops at Cleo's window
    Cleo's shirt stops at Dov's window
Bruno pegs up a scarf.
Cleo takes down Bruno's shirt and looks inside.
Dov takes down Cleo's shirt and looks inside.

=== Round 5 of 12 ===
               [ YOU ]                      [ Bruno ]
   .----+---->----+---->----+---->----+---->----+---->----+----.
      D:sock   D:shirt                       B:scarf   B:apron
  (O)                                                         (O)
     D:apron              C:sock   C:apron              B:sock
   '----+----<----+----<----+----<----+----<----+----<----+----'
               [ Dov ]                       [ Cleo ]
You love Dov. Delivered: 0. Left to peg: 6 garments, 3 notes.
Your move? (note, decoy, haul N, search)
You haul +1.
    Dov's sock stops at your window
    Bruno's sock stops at Cleo's window
    Cleo's sock stops at Dov's window
Bruno pegs up a vest.
Cleo takes down Bruno's sock and looks inside.
Dov hauls +2.
    Dov's shirt stops at Bruno's window
    Bruno's scarf stops at Cleo's window

=== Round 6 of 12 ===
               [ YOU ]                      [ Bruno ]
   .----+---->----+---->----+---->----+---->----+---->----+----.
      C:sock             D:apron    D:sock   D:shirt
  (O)                                                         (O)
     C:apron                       B:apron   B:scarf    B:vest
   '----+----<----+----<----+----<----+----<----+----<----+----'
               [ Dov ]                       [ Cleo ]
You love Dov. Delivered: 0. Left to peg: 6 garments, 3 notes.
Your move? (note, decoy, haul N, search)
You haul +1.
    Cleo's sock stops at your window
    Dov's sock stops at Bruno's window
    Bruno's vest stops at Cleo's window
Bruno hauls -3.
    Dov's sock stops at your window
    Bruno's vest stops at Bruno's window
    Cleo's sock stops at Dov's window
Cleo pegs up a scarf.
Dov hauls +1.
    Dov's apron stops at your window
    Bruno's apron stops at Cleo's window
    Cleo's apron stops at Dov's window

=== Round 7 of 12 ===
               [ YOU ]                      [ Bruno ]
   .----+---->----+---->----+---->----+---->----+---->----+----.
               D:apron    D:sock   D:shirt              B:vest
  (O)                                                         (O)
      C:sock   C:apron             C:scarf   B:apron   B:scarf
   '----+----<----+----<----+----<----+----<----+----<----+----'
               [ Dov ]                       [ Cleo ]
You love Dov. Delivered: 0. Left to peg: 6 garments, 3 notes.
Your move? (note, decoy, haul N, search)
You haul +1.
    Dov's shirt stops at Bruno's window
    Bruno's scarf stops at Cleo's window
Bruno hauls -2.
    Dov's sock stops at your window
    Bruno's vest stops at Bruno's window
    Cleo's scarf stops at Cleo's window
    Cleo's sock stops at Dov's window
Cleo hauls +3.
    Cleo's sock stops at your window
    Dov's sock stops at Bruno's window
    Bruno's vest stops at Cleo's window
    Cleo's scarf stops at Dov's window
Dov hauls +1.
    Cleo's apron stops at your window
    Dov's apron stops at Bruno's window
    Bruno's apron stops at Dov's window

=== Round 8 of 12 ===
               [ YOU ]                      [ Bruno ]
   .----+---->----+---->----+---->----+---->----+---->----+----.
               C:apron    C:sock             D:apron    D:sock
  (O)                                                         (O)
     C:scarf   B:apron   B:scarf    B:vest             D:shirt
   '----+----<----+----<----+----<----+----<----+----<----+----'
               [ Dov ]                       [ Cleo ]
You love Dov. Delivered: 0. Left to peg: 6 garments, 3 notes.
Your move? (note, decoy, haul N, search)
You haul +1.
    Dov's shirt stops at Cleo's window
    Bruno's scarf stops at Dov's window
Bruno hauls +2.
    Bruno's apron stops at your window
    Cleo's apron stops at Bruno's window
    Dov's apron stops at Cleo's window
Cleo takes down Dov's apron and looks inside.
Dov pegs up a scarf.

=== Round 9 of 12 ===
               [ YOU ]                      [ Bruno ]
   .----+---->----+---->----+---->----+---->----+---->----+----.
     B:scarf   B:apron   C:scarf             C:apron    C:sock
  (O)                                                         (O)
      B:vest   D:scarf   D:shirt    D:sock
   '----+----<----+----<----+----<----+----<----+----<----+----'
               [ Dov ]                       [ Cleo ]
You love Dov. Delivered: 0. Left to peg: 6 garments, 3 notes.
Your move? (note, decoy, haul N, search)
You haul +1.
    Bruno's scarf stops at your window
    Dov's shirt stops at Dov's window
Bruno pegs up a mitten.
Cleo pegs up a vest.
Dov hauls -2.
    Cleo's scarf stops at your window
    Cleo's sock stops at Bruno's window
    Dov's sock stops at Cleo's window
    Bruno's vest stops at Dov's window

=== Round 10 of 12 ===
               [ YOU ]                      [ Bruno ]
   .----+---->----+---->----+---->----+---->----+---->----+----.
     B:apron   C:scarf   B:mitten  C:apron    C:sock    C:vest
  (O)                                                         (O)
     B:scarf    B:vest   D:scarf   D:shirt    D:sock
   '----+----<----+----<----+----<----+----<----+----<----+----'
               [ Dov ]                       [ Cleo ]
You love Dov. Delivered: 0. Left to peg: 6 garments, 3 notes.
Your move? (note, decoy, haul N, search)
You haul +1.
    Bruno's apron stops at your window
    Cleo's apron stops at Bruno's window
    Dov's scarf stops at Dov's window
Bruno hauls -2.
    Bruno's mitten stops at your window
    Cleo's vest stops at Bruno's window
    Dov's shirt stops at Cleo's window
    Bruno's scarf stops at Dov's window
Cleo hauls -2.
    Cleo's sock stops at your window
    Dov's sock stops at Bruno's window
    Bruno's vest stops at Cleo's window
    Cleo's scarf stops at Dov's window
Dov hauls +1.
    Cleo's apron stops at your window
    Dov's scarf stops at Cleo's window
    Bruno's apron stops at Dov's window

=== Round 11 of 12 ===
               [ YOU ]                      [ Bruno ]
   .----+---->----+---->----+---->----+---->----+---->----+----.
     B:mitten  C:apron    C:sock    C:vest              D:sock
  (O)                                                         (O)
     C:scarf   B:apron   B:scarf    B:vest   D:scarf   D:shirt
   '----+----<----+----<----+----<----+----<----+----<----+----'
               [ Dov ]                       [ Cleo ]
You love Dov. Delivered: 0. Left to peg: 6 garments, 3 notes.
Your move? (note, decoy, haul N, search)
You haul +1.
    Bruno's mitten stops at your window
    Cleo's vest stops at Bruno's window
    Dov's shirt stops at Cleo's window
    Bruno's scarf stops at Dov's window
Bruno hauls +2.
    Bruno's apron stops at your window
    Cleo's apron stops at Bruno's window
    Dov's scarf stops at Dov's window
Cleo pegs up a mitten.
Dov hauls +3.
    Dov's scarf stops at your window
    Bruno's apron stops at Bruno's window
    Cleo's apron stops at Cleo's window
    Cleo's mitten stops at Dov's window

=== Round 12 of 12 ===
               [ YOU ]                      [ Bruno ]
   .----+---->----+---->----+---->----+---->----+---->----+----.
     D:shirt   D:scarf    B:vest   B:scarf   B:apron   C:scarf
  (O)                                                         (O)
      D:sock   C:mitten   C:vest    C:sock   C:apron   B:mitten
   '----+----<----+----<----+----<----+----<----+----<----+----'
               [ Dov ]                       [ Cleo ]
You love Dov. Delivered: 0. Left to peg: 6 garments, 3 notes.
Your move? (note, decoy, haul N, search)
You haul +1.
    Dov's shirt stops at your window
    Bruno's scarf stops at Bruno's window
    Bruno's mitten stops at Cleo's window
    Cleo's vest stops at Dov's window
Bruno hauls -2.
    Bruno's vest stops at your window
    Cleo's scarf stops at Bruno's window
    Cleo's sock stops at Cleo's window
    Dov's sock stops at Dov's window
Cleo hauls -1.
    Bruno's scarf stops at your window
    Bruno's mitten stops at Bruno's window
    Cleo's vest stops at Cleo's window
    Dov's shirt stops at Dov's window
Dov hauls +3.
    Dov's shirt stops at your window
    Bruno's scarf stops at Bruno's window
    Bruno's mitten stops at Cleo's window
    Cleo's vest stops at Dov's window

=== Dusk: who loves whom? ===
Where they have hauled their own laundry (and in which round):
  Bruno
    to you:   apron (8), mitten (10), vest (12)
    to Cleo:  nothing
    to Dov:   scarf (10)
  Cleo
    to you:   sock (7)
    to Bruno: nothing
    to Dov:   scarf (7)
  Dov
    to you:   apron (6), scarf (11), shirt (12)
    to Bruno: shirt (5), apron (7)
    to Cleo:  sock (9), scarf (10)
You haven't searched anything.
Who does Bruno love? (me, Cleo, Dov)
To name Dov, type his name in full.
Who does Bruno love? (me, Cleo, Dov)
Type one of those three.
Who does Bruno love? (me, Cleo, Dov)
To name Dov, type his name in full.
Who does Bruno love? (me, Cleo, Dov)
Who does Cleo love? (me, Bruno, Dov)
To name Dov, type his name in full.
Who does Cleo love? (me, Bruno, Dov)
Who does Dov love? (me, Bruno, Cleo)
Type one of those three.
Who does Dov love? (me, Bruno, Cleo)

=== The washing comes in ===

You love Dov.
  Not a word was written.
  Bruno wrongly suspected Cleo.
  Cleo wrongly expected to be the one.
  Dov guessed it.

Bruno loves you.
  "The extra loaf on your step was no mistake. None of them were."
      in the apron, delivered in round 8 by Bruno's haul
  "I rise at four, like my dough, and think of you by five past."
      in the vest, delivered in round 12 by Bruno's haul
  "I burned forty buns today. You had opened your shutters."
      in the mitten, delivered in round 10 by Bruno's haul
  Decoys: shirt, sock, scarf.
  You guessed it.
  Cleo guessed it.
  Dov guessed it.

Cleo loves Bruno.
  "I know everything about everyone here, except what you think of me."
      in the shirt, taken down in round 4 by Dov
  "I water my geraniums when you're home. They are drowning."
      in the apron, delivered in round 8 by Bruno's haul
  "This is the only secret that I have ever kept."
      in the vest, delivered in round 10 by Bruno's haul
  Decoys: sock, scarf, mitten.
  You wrongly suspected Dov.
  Bruno wrongly suspected Dov.
  Dov guessed it.

Dov loves Cleo.
  "The slow piece that I practice every night has your name on it."
      in the sock, delivered in round 9 by Dov's haul
  "I own four socks. The rest of this laundry is an excuse."
      in the scarf, delivered in round 10 by Dov's haul
  Decoys: shirt, apron.
  You wrongly suspected Bruno.
  Bruno wrongly expected to be the one.
  Cleo wrongly suspected Bruno.

Everyone is loved, and nobody is loved back. There's always next washday.

       Delivered  Named  Points
Dov            2      3      12
Bruno          3      0       9
Cleo           2      1       8
You            0      1       2

Dov wins!
(To play this deal again: --seed 7)
