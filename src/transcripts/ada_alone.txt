NOTES ON THE CLOTHESLINE

You are Ada. You, Bruno, Cleo and Dov share one looped clothesline, and each
of you secretly loves a different neighbor. Each turn, do one thing:

  note     peg up a garment with one of your 3 love notes inside
  decoy    peg up an empty one, which looks just the same
  haul N   move the whole line: +1 to +3 with the arrows, -1 to -3 against
  search   take down what hangs outside your window, and keep any note in it

A note is secretly delivered when anyone's haul STOPS it at the right window.
After 12 rounds, everyone guesses who loves whom. Each delivered note
scores 3, and each rival's sweetheart that you name scores 2.
The neighbors watch where you haul your laundry, so lay a false trail.

These don't take a turn: try N, look, clues, help, quit.

=== Round 1 of 12 ===
               [ YOU ]                      [ Bruno ]
   .----+---->----+---->----+---->----+---->----+---->----+----.

  (O)                                                         (O)

   '----+----<----+----<----+----<----+----<----+----<----+----'
               [ Dov ]                       [ Cleo ]
You love Dov. Delivered: 0. Left to peg: 6 garments, 3 notes.
Your move? (note, decoy, haul N, search)
You peg up a shirt.
Bruno pegs up a shirt.
Cleo pegs up a shirt.
Dov pegs up a shirt.

=== Round 2 of 12 ===
               [ YOU ]                      [ Bruno ]
   .----+---->----+---->----+---->----+---->----+---->----+----.
               my:shirt                      B:shirt
  (O)                                                         (O)
               D:shirt                       C:shirt
   '----+----<----+----<----+----<----+----<----+----<----+----'
               [ Dov ]                       [ Cleo ]
You love Dov. Delivered: 0. Left to peg: 5 garments, 2 notes.
The note in your shirt has -3 to go (one haul).
Your move? (note, decoy, haul N, search)
You haul +3.
    Dov's shirt stops at your window
    your shirt stops at Bruno's window
    Bruno's shirt stops at Cleo's window
    Cleo's shirt stops at Dov's window
Bruno takes down your shirt and looks inside.
  * Your note was in it! It has been read, and will never arrive.
Cleo takes down Bruno's shirt and looks inside.
Dov takes down Cleo's shirt and looks inside.

=== Round 3 of 12 ===
               [ YOU ]                      [ Bruno ]
   .----+---->----+---->----+---->----+---->----+---->----+----.
               D:shirt
  (O)                                                         (O)

   '----+----<----+----<----+----<----+----<----+----<----+----'
               [ Dov ]                       [ Cleo ]
You love Dov. Delivered: 0. Left to peg: 5 garments, 2 notes.
Your move? (note, decoy, haul N, search)
You take down Dov's shirt and look inside.
  * It's empty.
Bruno pegs up a sock.
Cleo pegs up a sock.
Dov pegs up a sock.

=== Round 4 of 12 ===
               [ YOU ]                      [ Bruno ]
   .----+---->----+---->----+---->----+---->----+---->----+----.
                                              B:sock
  (O)                                                         (O)
                D:sock                        C:sock
   '----+----<----+----<----+----<----+----<----+----<----+----'
               [ Dov ]                       [ Cleo ]
You love Dov. Delivered: 0. Left to peg: 5 garments, 2 notes.
Your move? (note, decoy, haul N, search)
You peg up a sock.
Bruno hauls -1.
Cleo pegs up an apron.
Dov pegs up an apron.

=== Round 5 of 12 ===
               [ YOU ]                      [ Bruno ]
   .----+---->----+---->----+---->----+---->----+---->----+----.
     my:sock                        B:sock
  (O)                                                         (O)
               D:apron    D:sock             C:apron    C:sock
   '----+----<----+----<----+----<----+----<----+----<----+----'
               [ Dov ]                       [ Cleo ]
You love Dov. Delivered: 0. Left to peg: 4 garments, 2 notes.
Your move? (note, decoy, haul N, search)
You haul +1.
    your sock stops at your window
    Bruno's sock stops at Bruno's window
    Cleo's sock stops at Cleo's window
    Dov's sock stops at Dov's window
Bruno hauls +2.
    Dov's apron stops at your window
    Cleo's apron stops at Dov's window
Cleo pegs up a scarf.
Dov hauls +3.
    Cleo's apron stops at your window
    Dov's apron stops at Bruno's window
    Cleo's scarf stops at Dov's window

=== Round 6 of 12 ===
               [ YOU ]                      [ Bruno ]
   .----+---->----+---->----+---->----+---->----+---->----+----.
      C:sock   C:apron              D:sock   D:apron
  (O)                                                         (O)
               C:scarf    B:sock                       my:sock
   '----+----<----+----<----+----<----+----<----+----<----+----'
               [ Dov ]                       [ Cleo ]
You love Dov. Delivered: 0. Left to peg: 4 garments, 2 notes.
Your move? (note, decoy, haul N, search)
You haul +1.
    Cleo's sock stops at your window
    Dov's sock stops at Bruno's window
    your sock stops at Cleo's window
    Bruno's sock stops at Dov's window
Bruno hauls -1.
    Cleo's apron stops at your window
    Dov's apron stops at Bruno's window
    Cleo's scarf stops at Dov's window
Cleo pegs up a vest.
Dov hauls -1.

=== Round 7 of 12 ===
               [ YOU ]                      [ Bruno ]
   .----+---->----+---->----+---->----+---->----+---->----+----.
     C:apron              D:sock   D:apron             my:sock
  (O)                                                         (O)
      C:sock             C:scarf    B:sock              C:vest
   '----+----<----+----<----+----<----+----<----+----<----+----'
               [ Dov ]                       [ Cleo ]
You love Dov. Delivered: 0. Left to peg: 4 garments, 2 notes.
Your move? (note, decoy, haul N, search)
You haul +1.
    Cleo's apron stops at your window
    Dov's apron stops at Bruno's window
    Cleo's vest stops at Cleo's window
    Cleo's scarf stops at Dov's window
Bruno takes down Dov's apron and looks inside.
Cleo hauls +2.
Dov pegs up a scarf.

=== Round 8 of 12 ===
               [ YOU ]                      [ Bruno ]
   .----+---->----+---->----+---->----+---->----+---->----+----.
     C:scarf              C:sock   C:apron              D:sock
  (O)                                                         (O)
      B:sock   D:scarf    C:vest   my:sock
   '----+----<----+----<----+----<----+----<----+----<----+----'
               [ Dov ]                       [ Cleo ]
You love Dov. Delivered: 0. Left to peg: 4 garments, 2 notes.
Your move? (note, decoy, haul N, search)
You haul +1.
    Cleo's scarf stops at your window
    Cleo's apron stops at Bruno's window
    Cleo's vest stops at Dov's window
Bruno hauls +1.
    Bruno's sock stops at your window
    Cleo's sock stops at Bruno's window
    Dov's sock stops at Cleo's window
    your sock stops at Dov's window
Cleo takes down Dov's sock and looks inside.
Dov hauls -3.
    Cleo's sock stops at your window
    your sock stops at Cleo's window
    Bruno's sock stops at Dov's window

=== Round 9 of 12 ===
               [ YOU ]                      [ Bruno ]
   .----+---->----+---->----+---->----+---->----+---->----+----.
                C:sock   C:apron
  (O)                                                         (O)
     C:scarf    B:sock   D:scarf    C:vest   my:sock
   '----+----<----+----<----+----<----+----<----+----<----+----'
               [ Dov ]                       [ Cleo ]
You love Dov. Delivered: 0. Left to peg: 4 garments, 2 notes.
Your move? (note, decoy, haul N, search)
You haul +1.
    Dov's scarf stops at Dov's window
Bruno pegs up an apron.
Cleo pegs up a mitten.
Dov hauls -3.
    Bruno's apron stops at your window
    Cleo's mitten stops at Bruno's window
    Dov's scarf stops at Cleo's window

=== Round 10 of 12 ===
               [ YOU ]                      [ Bruno ]
   .----+---->----+---->----+---->----+---->----+---->----+----.
     C:apron   B:apron                       C:mitten  my:sock
  (O)                                                         (O)
      C:sock             C:scarf    B:sock   D:scarf    C:vest
   '----+----<----+----<----+----<----+----<----+----<----+----'
               [ Dov ]                       [ Cleo ]
You love Dov. Delivered: 0. Left to peg: 4 garments, 2 notes.
Your move? (note, decoy, haul N, search)
You haul +1.
    Cleo's apron stops at your window
    Cleo's vest stops at Cleo's window
    Cleo's scarf stops at Dov's window
Bruno pegs up a scarf.
Cleo hauls +1.
    Cleo's sock stops at your window
    your sock stops at Cleo's window
    Bruno's sock stops at Dov's window
Dov hauls +2.
    Cleo's scarf stops at your window
    Cleo's apron stops at Bruno's window
    Bruno's scarf stops at Cleo's window
    Cleo's vest stops at Dov's window

=== Round 11 of 12 ===
               [ YOU ]                      [ Bruno ]
   .----+---->----+---->----+---->----+---->----+---->----+----.
      B:sock   C:scarf              C:sock   C:apron   B:apron
  (O)                                                         (O)
     D:scarf    C:vest   my:sock   C:mitten  B:scarf
   '----+----<----+----<----+----<----+----<----+----<----+----'
               [ Dov ]                       [ Cleo ]
You love Dov. Delivered: 0. Left to peg: 4 garments, 2 notes.
Your move? (note, decoy, haul N, search)
You haul +1.
    Bruno's sock stops at your window
    Cleo's sock stops at Bruno's window
    your sock stops at Dov's window
Bruno hauls +3.
    your sock stops at your window
    Bruno's sock stops at Bruno's window
    Cleo's sock stops at Cleo's window
Cleo hauls -2.
    Dov's scarf stops at your window
    Bruno's apron stops at Cleo's window
    Cleo's mitten stops at Dov's window
Dov hauls -3.
    Bruno's apron stops at Bruno's window
    Cleo's mitten stops at Cleo's window
    Dov's scarf stops at Dov's window

=== Round 12 of 12 ===
               [ YOU ]                      [ Bruno ]
   .----+---->----+---->----+---->----+---->----+---->----+----.
     C:scarf              C:sock   C:apron   B:apron
  (O)                                                         (O)
      B:sock   D:scarf    C:vest   my:sock   C:mitten  B:scarf
   '----+----<----+----<----+----<----+----<----+----<----+----'
               [ Dov ]                       [ Cleo ]
You love Dov. Delivered: 0. Left to peg: 4 garments, 2 notes.
Your move? (note, decoy, haul N, search)
You haul +1.
    Cleo's scarf stops at your window
    Cleo's apron stops at Bruno's window
    Bruno's scarf stops at Cleo's window
    Cleo's vest stops at Dov's window
Bruno hauls -3.
    Cleo's apron stops at your window
    Bruno's scarf stops at Bruno's window
    Cleo's vest stops at Cleo's window
    Cleo's scarf stops at Dov's window
Cleo hauls +3.
    Cleo's scarf stops at your window
    Cleo's apron stops at Bruno's window
    Bruno's scarf stops at Cleo's window
    Cleo's vest stops at Dov's window
Dov hauls -2.
    Cleo's sock stops at your window
    your sock stops at Cleo's window
    Bruno's sock stops at Dov's window

=== Dusk: who loves whom? ===
Where they have hauled their own laundry (and in which round):
  Bruno
    to you:   sock (8)
    to Cleo:  nothing
    to Dov:   nothing
  Cleo
    to you:   sock (10), scarf (12)
    to Bruno: apron (12)
    to Dov:   mitten (11), vest (12)
  Dov
    to you:   nothing
    to Bruno: apron (5)
    to Cleo:  scarf (9)
Your searches:
  Dov's shirt (3) held nothing
Who does Bruno love? (me, Cleo, Dov)
Type one of those three.
Who does Bruno love? (me, Cleo, Dov)
Type one of those three.
Who does Bruno love? (me, Cleo, Dov)
Type one of those three.
Who does Bruno love? (me, Cleo, Dov)
Type one of those three.
Who does Bruno love? (me, Cleo, Dov)
Who does Cleo love? (me, Bruno, Dov)
Who does Dov love? (me, Bruno, Cleo)

=== The washing comes in ===

You love Dov.
  "I have washed this three times this week, just to see you."
      in the shirt, taken down in round 2 by Bruno
  Decoys: sock.
  Bruno guessed it.
  Cleo wrongly expected to be the one.
  Dov guessed it.

Bruno loves you.
  "The extra loaf on your step was no mistake. None of them were."
      in the sock, delivered in round 8 by Bruno's haul
  "I rise at four, like my dough, and think of you by five past."
      in the apron, delivered in round 9 by Dov's haul
  "I burned forty buns today. You had opened your shutters."
      in the scarf, still on the line
  Decoys: shirt.
  You guessed it.
  Cleo guessed it.
  Dov guessed it.

Cleo loves Bruno.
  "I know everything about everyone here, except what you think of me."
      in the shirt, taken down in round 2 by Dov
  "I water my geraniums when you're home. They are drowning."
      in the sock, delivered in round 8 by Bruno's haul
  "This is the only secret that I have ever kept."
      in the mitten, delivered in round 9 by Dov's haul
  Decoys: apron, scarf, vest.
  You guessed it.
  Bruno guessed it.
  Dov guessed it.

Dov loves Cleo.
  "The slow piece that I practice every night has your name on it."
      in the sock, delivered in round 8 by Bruno's haul
  "I own four socks. The rest of this laundry is an excuse."
      in the scarf, delivered in round 9 by Dov's haul
  Decoys: shirt, apron.
  You guessed it.
  Bruno guessed it.
  Cleo wrongly suspected Bruno.

Everyone is loved, and nobody is loved back. There's always next washday.

       Delivered  Named  Points
Bruno          2      3      12
Dov            2      3      12
Cleo           2      1       8
You            0      3       6

Bruno and Dov share the win!
(To play this deal again: --seed 7)
