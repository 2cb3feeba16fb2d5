NOTES ON THE CLOTHESLINE

You are Ada. You, Bruno, Cleo and Dov share one looped clothesline, and each
of you secretly loves a different neighbor. Each turn, do one thing:

  note     peg up a garment with one of your 3 love notes inside
  decoy    peg up an empty one, which looks just the same
  haul N   move the whole line: +1 to +3 with the arrows, -1 to -3 against
  search   take down what hangs outside your window, and keep any note in it

A note is secretly delivered when anyone's haul STOPS it at the right window.
After 12 rounds, everyone guesses who loves whom. Each delivered note
scores 3, and each rival's sweetheart that you name scores 2.
The neighbors watch where you haul your laundry, so lay a false trail.

These don't take a turn: try N, look, clues, help, quit.

=== Round 1 of 12 ===
               [ YOU ]                      [ Bruno ]
   .----+---->----+---->----+---->----+---->----+---->----+----.

  (O)                                                         (O)

   '----+----<----+----<----+----<----+----<----+----<----+----'
               [ Dov ]                       [ Cleo ]
You love Bruno. Delivered: 0. Left to peg: 6 garments, 3 notes.
Your move? (note, decoy, haul N, search)
You haul +1.
Bruno pegs up a shirt.
Cleo pegs up a shirt.
Dov pegs up a shirt.

=== Round 2 of 12 ===
               [ YOU ]                      [ Bruno ]
   .----+---->----+---->----+---->----+---->----+---->----+----.
                                             B:shirt
  (O)                                                         (O)
               D:shirt                       C:shirt
   '----+----<----+----<----+----<----+----<----+----<----+----'
               [ Dov ]                       [ Cleo ]
You love Bruno. Delivered: 0. Left to peg: 6 garments, 3 notes.
Your move? (note, decoy, haul N, search)
You haul +1.
Bruno pegs up a sock.
Cleo pegs up a sock.
Dov pegs up a sock.

=== Round 3 of 12 ===
               [ YOU ]                      [ Bruno ]
   .----+---->----+---->----+---->----+---->----+---->----+----.
                                              B:sock   B:shirt
  (O)                                                         (O)
     D:shirt    D:sock             C:shirt    C:sock
   '----+----<----+----<----+----<----+----<----+----<----+----'
               [ Dov ]                       [ Cleo ]
You love Bruno. Delivered: 0. Left to peg: 6 garments, 3 notes.
Your move? (note, decoy, haul N, search)
You haul +1.
Bruno pegs up an apron.
Cleo pegs up an apron.
Dov pegs up an apron.

=== Round 4 of 12 ===
               [ YOU ]                      [ Bruno ]
   .----+---->----+---->----+---->----+---->----+---->----+----.
     D:shirt                                 B:apron    B:sock
  (O)                                                         (O)
      D:sock   D:apron   C:shirt    C:sock   C:apron   B:shirt
   '----+----<----+----<----+----<----+----<----+----<----+----'
               [ Dov ]                       [ Cleo ]
You love Bruno. Delivered: 0. Left to peg: 6 garments, 3 notes.
Your move? (note, decoy, haul N, search)
You haul +1.
    Dov's shirt stops at your window
    Bruno's shirt stops at Cleo's window
    Cleo's shirt stops at Dov's window
Bruno hauls +2.
    Dov's apron stops at your window
    Bruno's apron stops at Cleo's window
    Cleo's apron stops at Dov's window
Cleo hauls +2.
    Cleo's sock stops at your window
    Dov's sock stops at Bruno's window
    Bruno's sock stops at Dov's window
Dov hauls +3.
    Bruno's sock stops at your window
    Cleo's sock stops at Bruno's window
    Dov's sock stops at Cleo's window

=== Round 5 of 12 ===
               [ YOU ]                      [ Bruno ]
   .----+---->----+---->----+---->----+---->----+---->----+----.
     B:apron    B:sock   B:shirt   C:apron    C:sock   C:shirt
  (O)                                                         (O)
                                   D:shirt    D:sock   D:apron
   '----+----<----+----<----+----<----+----<----+----<----+----'
               [ Dov ]                       [ Cleo ]
You love Bruno. Delivered: 0. Left to peg: 6 garments, 3 notes.
Your move? (note, decoy, haul N, search)
You haul +1.
    Bruno's apron stops at your window
    Cleo's apron stops at Bruno's window
    Dov's apron stops at Cleo's window
Bruno takes down Cleo's apron and looks inside.
Cleo takes down Dov's apron and looks inside.
Dov pegs up a scarf.

=== Round 6 of 12 ===
               [ YOU ]                      [ Bruno ]
   .----+---->----+---->----+---->----+---->----+---->----+----.
               B:apron    B:sock   B:shirt              C:sock
  (O)                                                         (O)
               D:scarf   D:shirt    D:sock             C:shirt
   '----+----<----+----<----+----<----+----<----+----<----+----'
               [ Dov ]                       [ Cleo ]
You love Bruno. Delivered: 0. Left to peg: 6 garments, 3 notes.
Your move? (note, decoy, haul N, search)
You haul +1.
    Bruno's shirt stops at Bruno's window
    Cleo's shirt stops at Cleo's window
    Dov's shirt stops at Dov's window
Bruno hauls +1.
    Bruno's sock stops at Bruno's window
    Cleo's sock stops at Cleo's window
    Dov's sock stops at Dov's window
Cleo hauls +3.
    Dov's sock stops at your window
    Bruno's sock stops at Cleo's window
    Cleo's sock stops at Dov's window
Dov hauls +1.
    Dov's scarf stops at Bruno's window
    Bruno's apron stops at Cleo's window

=== Round 7 of 12 ===
               [ YOU ]                      [ Bruno ]
   .----+---->----+---->----+---->----+---->----+---->----+----.
     C:shirt              D:sock   D:shirt   D:scarf
  (O)                                                         (O)
      C:sock             B:shirt    B:sock   B:apron
   '----+----<----+----<----+----<----+----<----+----<----+----'
               [ Dov ]                       [ Cleo ]
You love Bruno. Delivered: 0. Left to peg: 6 garments, 3 notes.
Your move? (note, decoy, haul N, search)
You haul +1.
    Cleo's shirt stops at your window
    Dov's shirt stops at Bruno's window
    Bruno's shirt stops at Dov's window
Bruno takes down Dov's shirt and looks inside.
Cleo pegs up a scarf.
Dov hauls -3.
    Cleo's scarf stops at Bruno's window
    Bruno's shirt stops at Cleo's window
    Cleo's shirt stops at Dov's window

=== Round 8 of 12 ===
               [ YOU ]                      [ Bruno ]
   .----+---->----+---->----+---->----+---->----+---->----+----.
      D:sock             D:scarf             C:scarf   B:apron
  (O)                                                         (O)
               C:shirt    C:sock             B:shirt    B:sock
   '----+----<----+----<----+----<----+----<----+----<----+----'
               [ Dov ]                       [ Cleo ]
You love Bruno. Delivered: 0. Left to peg: 6 garments, 3 notes.
Your move? (note, decoy, haul N, search)
You haul +1.
    Dov's sock stops at your window
    Bruno's sock stops at Cleo's window
    Cleo's sock stops at Dov's window
Bruno pegs up a scarf.
Cleo hauls -2.
    Dov's scarf stops at your window
    Bruno's apron stops at Bruno's window
Dov pegs up a vest.

=== Round 9 of 12 ===
               [ YOU ]                      [ Bruno ]
   .----+---->----+---->----+---->----+---->----+---->----+----.
               D:scarf   B:scarf   C:scarf   B:apron    B:sock
  (O)                                                         (O)
      D:sock    D:vest   C:shirt    C:sock             B:shirt
   '----+----<----+----<----+----<----+----<----+----<----+----'
               [ Dov ]                       [ Cleo ]
You love Bruno. Delivered: 0. Left to peg: 6 garments, 3 notes.
Your move? (note, decoy, haul N, search)
You haul +1.
    Cleo's scarf stops at Bruno's window
    Bruno's shirt stops at Cleo's window
    Cleo's shirt stops at Dov's window
Bruno takes down Cleo's scarf and looks inside.
Cleo takes down Bruno's shirt and looks inside.
Dov takes down Cleo's shirt and looks inside.

=== Round 10 of 12 ===
               [ YOU ]                      [ Bruno ]
   .----+---->----+---->----+---->----+---->----+---->----+----.
      D:sock             D:scarf   B:scarf             B:apron
  (O)                                                         (O)
      D:vest              C:sock                        B:sock
   '----+----<----+----<----+----<----+----<----+----<----+----'
               [ Dov ]                       [ Cleo ]
You love Bruno. Delivered: 0. Left to peg: 6 garments, 3 notes.
Your move? (note, decoy, haul N, search)
You haul +1.
    Dov's sock stops at your window
    Bruno's scarf stops at Bruno's window
    Bruno's sock stops at Cleo's window
    Cleo's sock stops at Dov's window
Bruno hauls -2.
    Dov's scarf stops at your window
    Bruno's apron stops at Bruno's window
    Dov's vest stops at Dov's window
Cleo pegs up a vest.
Dov hauls +3.
    Dov's vest stops at your window
    Dov's scarf stops at Bruno's window
    Bruno's apron stops at Cleo's window
    Cleo's vest stops at Dov's window

=== Round 11 of 12 ===
               [ YOU ]                      [ Bruno ]
   .----+---->----+---->----+---->----+---->----+---->----+----.
                D:vest    D:sock             D:scarf   B:scarf
  (O)                                                         (O)
      C:sock    C:vest              B:sock   B:apron
   '----+----<----+----<----+----<----+----<----+----<----+----'
               [ Dov ]                       [ Cleo ]
You love Bruno. Delivered: 0. Left to peg: 6 garments, 3 notes.
Your move? (note, decoy, haul N, search)
You haul +1.
Bruno pegs up a vest.
Cleo pegs up a mitten.
Dov pegs up a mitten.

=== Round 12 of 12 ===
               [ YOU ]                      [ Bruno ]
   .----+---->----+---->----+---->----+---->----+---->----+----.
      C:sock              D:vest    D:sock    B:vest   D:scarf
  (O)                                                         (O)
      C:vest   D:mitten   B:sock   B:apron   C:mitten  B:scarf
   '----+----<----+----<----+----<----+----<----+----<----+----'
               [ Dov ]                       [ Cleo ]
You love Bruno. Delivered: 0. Left to peg: 6 garments, 3 notes.
Your move? (note, decoy, haul N, search)
You haul +1.
    Cleo's sock stops at your window
    Dov's sock stops at Bruno's window
    Bruno's scarf stops at Cleo's window
    Bruno's sock stops at Dov's window
Bruno hauls +3.
    Bruno's sock stops at your window
    Cleo's sock stops at Bruno's window
    Dov's sock stops at Cleo's window
    Bruno's scarf stops at Dov's window
Cleo hauls +1.
    Bruno's apron stops at your window
    Cleo's vest stops at Bruno's window
    Dov's vest stops at Cleo's window
    Dov's scarf stops at Dov's window
Dov hauls -2.
    Dov's mitten stops at your window
    Bruno's vest stops at Cleo's window
    Cleo's mitten stops at Dov's window

=== Dusk: who loves whom? ===
Where they have hauled their own laundry (and in which round):
  Bruno
    to you:   sock (12)
    to Cleo:  apron (4)
    to Dov:   scarf (12)
  Cleo
    to you:   sock (4)
    to Bruno: vest (12)
    to Dov:   sock (6)
  Dov
    to you:   vest (10), mitten (12)
    to Bruno: scarf (6)
    to Cleo:  sock (4)
You haven't searched anything.
Who does Bruno love? (me, Cleo, Dov)
Who does Cleo love? (me, Bruno, Dov)
Who does Dov love? (me, Bruno, Cleo)

=== The washing comes in ===

You love Bruno.
  Not a word was written.
  Bruno guessed it.
  Cleo guessed it.
  Dov guessed it.

Bruno loves Dov.
  "The extra loaf on your step was no mistake. None of them were."
      in the shirt, delivered in round 7 by your haul
  "I rise at four, like my dough, and think of you by five past."
      in the sock, delivered in round 4 by Cleo's haul
  "I burned forty buns today. You had opened your shutters."
      in the scarf, delivered in round 12 by Bruno's haul
  Decoys: apron, vest.
  You wrongly expected to be the one.
  Cleo guessed it.
  Dov guessed it.

Cleo loves you.
  "I know everything about everyone here, except what you think of me."
      in the shirt, delivered in round 7 by your haul
  "I water my geraniums when you're home. They are drowning."
      in the sock, delivered in round 4 by Cleo's haul
  "This is the only secret that I have ever kept."
      in the scarf, taken down in round 9 by Bruno
  Decoys: apron, vest, mitten.
  You guessed it.
  Bruno guessed it.
  Dov guessed it.

Dov loves Cleo.
  "The slow piece that I practice every night has your name on it."
      in the shirt, taken down in round 7 by Bruno
  "I own four socks. The rest of this laundry is an excuse."
      in the sock, delivered in round 4 by Dov's haul
  "I've written a duet, and it sounds dreadful alone."
      in the apron, delivered in round 5 by your haul
  Decoys: scarf, vest, mitten.
  You wrongly suspected Bruno.
  Bruno guessed it.
  Cleo wrongly suspected you.

Everyone is loved, and nobody is loved back. There's always next washday.

       Delivered  Named  Points
Bruno          3      3      15
Dov            2      3      12
Cleo           2      2      10
You            0      1       2

Bruno wins!
(To play this deal again: --seed 420)
