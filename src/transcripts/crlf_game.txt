NOTES ON THE CLOTHESLINE

You are Ada. You, Bruno, Cleo and Dov share one looped clothesline, and each
of you secretly loves a different neighbor. Each turn, do one thing:

  note     peg up a garment with one of your 3 love notes inside
  decoy    peg up an empty one, which looks just the same
  haul N   move the whole line: +1 to +3 with the arrows, -1 to -3 against
  search   take down what hangs outside your window, and keep any note in it

A note is secretly delivered when anyone's haul STOPS it at the right window.
After 12 rounds, everyone guesses who loves whom. Each delivered note
scores 3, and each rival's sweetheart that you name scores 2.
The neighbors watch where you haul your laundry, so lay a false trail.

These don't take a turn: try N, look, clues, help, quit.

=== Round 1 of 12 ===
               [ YOU ]                      [ Bruno ]
   .----+---->----+---->----+---->----+---->----+---->----+----.

  (O)                                                         (O)

   '----+----<----+----<----+----<----+----<----+----<----+----'
               [ Dov ]                       [ Cleo ]
You love Dov. Delivered: 0. Left to peg: 6 garments, 3 notes.
Your move? (note, decoy, haul N, search)
You peg up a shirt.
Bruno pegs up a shirt.
Cleo pegs up a shirt.
Dov pegs up a shirt.

=== Round 2 of 12 ===
               [ YOU ]                      [ Bruno ]
   .----+---->----+---->----+---->----+---->----+---->----+----.
               my:shirt                      B:shirt
  (O)                                                         (O)
               D:shirt                       C:shirt
   '----+----<----+----<----+----<----+----<----+----<----+----'
               [ Dov ]                       [ Cleo ]
You love Dov. Delivered: 0. Left to peg: 5 garments, 2 notes.
The note in your shirt has -3 to go (one haul).
Your move? (note, decoy, haul N, search)
You haul -3.
    Bruno's shirt stops at your window
    Cleo's shirt stops at Bruno's window
    Dov's shirt stops at Cleo's window
    your shirt stops at Dov's window
  * Unseen, your note slips in at Dov's window. Delivered!
Bruno takes down Cleo's shirt and looks inside.
Cleo takes down Dov's shirt and looks inside.
Dov takes down your shirt and looks inside.

=== Round 3 of 12 ===
               [ YOU ]                      [ Bruno ]
   .----+---->----+---->----+---->----+---->----+---->----+----.
               B:shirt
  (O)                                                         (O)

   '----+----<----+----<----+----<----+----<----+----<----+----'
               [ Dov ]                       [ Cleo ]
You love Dov. Delivered: 1. Left to peg: 5 garments, 2 notes.
Your move? (note, decoy, haul N, search)
You take down Bruno's shirt and look inside.
  * A note! Bruno is in love with Cleo.
Bruno pegs up a sock.
Cleo pegs up a sock.
Dov pegs up a sock.

=== Round 4 of 12 ===
               [ YOU ]                      [ Bruno ]
   .----+---->----+---->----+---->----+---->----+---->----+----.
                                              B:sock
  (O)                                                         (O)
                D:sock                        C:sock
   '----+----<----+----<----+----<----+----<----+----<----+----'
               [ Dov ]                       [ Cleo ]
You love Dov. Delivered: 1. Left to peg: 5 garments, 2 notes.
Your move? (note, decoy, haul N, search)
You peg up a sock.
Bruno hauls +3.
    Dov's sock stops at your window
    your sock stops at Bruno's window
    Bruno's sock stops at Cleo's window
    Cleo's sock stops at Dov's window
Cleo hauls +3.
    Cleo's sock stops at your window
    Dov's sock stops at Bruno's window
    your sock stops at Cleo's window
    Bruno's sock stops at Dov's window
Dov takes down Bruno's sock and looks inside.

=== Round 5 of 12 ===
               [ YOU ]                      [ Bruno ]
   .----+---->----+---->----+---->----+---->----+---->----+----.
                C:sock                        D:sock
  (O)                                                         (O)
                                             my:sock
   '----+----<----+----<----+----<----+----<----+----<----+----'
               [ Dov ]                       [ Cleo ]
You love Dov. Delivered: 1. Left to peg: 4 garments, 1 note.
The note in your sock has +3 to go (one haul).
Your move? (note, decoy, haul N, search)
You haul +3.
    Cleo's sock stops at Bruno's window
    Dov's sock stops at Cleo's window
    your sock stops at Dov's window
  * Unseen, your note slips in at Dov's window. Delivered!
Bruno hauls -2.
Cleo pegs up an apron.
Dov pegs up an apron.

=== Round 6 of 12 ===
               [ YOU ]                      [ Bruno ]
   .----+---->----+---->----+---->----+---->----+---->----+----.
                          C:sock                        D:sock
  (O)                                                         (O)
               D:apron             my:sock   C:apron
   '----+----<----+----<----+----<----+----<----+----<----+----'
               [ Dov ]                       [ Cleo ]
You love Dov. Delivered: 2. Left to peg: 4 garments, 1 note.
Your move? (note, decoy, haul N, search)
You peg up an apron.
Bruno pegs up an apron.
Cleo hauls -3.
    Bruno's apron stops at your window
    Cleo's apron stops at Bruno's window
    Dov's apron stops at Cleo's window
    your apron stops at Dov's window
  * Unseen, your note slips in at Dov's window. Delivered!
Dov hauls -3.
    Cleo's apron stops at your window
    Dov's apron stops at Bruno's window
    your apron stops at Cleo's window
    Bruno's apron stops at Dov's window

=== Round 7 of 12 ===
               [ YOU ]                      [ Bruno ]
   .----+---->----+---->----+---->----+---->----+---->----+----.
               C:apron   my:sock             D:apron
  (O)                                                         (O)
      D:sock   B:apron              C:sock   my:apron
   '----+----<----+----<----+----<----+----<----+----<----+----'
               [ Dov ]                       [ Cleo ]
You love Dov. Delivered: 3. Left to peg: 3 garments, 0 notes.
Your move? (note, decoy, haul N, search)
You take down Cleo's apron and look inside.
  * It's empty.
Bruno takes down Dov's apron and looks inside.
Cleo hauls +3.
    Bruno's apron stops at your window
    your apron stops at Dov's window
Dov takes down your apron and looks inside.

=== Round 8 of 12 ===
               [ YOU ]                      [ Bruno ]
   .----+---->----+---->----+---->----+---->----+---->----+----.
               B:apron    D:sock                       my:sock
  (O)                                                         (O)
      C:sock
   '----+----<----+----<----+----<----+----<----+----<----+----'
               [ Dov ]                       [ Cleo ]
You love Dov. Delivered: 3. Left to peg: 3 garments, 0 notes.
Your move? (note, decoy, haul N, search)
You take down Bruno's apron and look inside.
  * It's empty.
Bruno pegs up a scarf.
Cleo pegs up a scarf.
Dov pegs up a scarf.

=== Round 9 of 12 ===
               [ YOU ]                      [ Bruno ]
   .----+---->----+---->----+---->----+---->----+---->----+----.
                          D:sock             B:scarf   my:sock
  (O)                                                         (O)
      C:sock   D:scarf                       C:scarf
   '----+----<----+----<----+----<----+----<----+----<----+----'
               [ Dov ]                       [ Cleo ]
You love Dov. Delivered: 3. Left to peg: 3 garments, 0 notes.
Your move? (note, decoy, haul N, search)
You haul +2.
    Cleo's sock stops at your window
    Dov's sock stops at Bruno's window
    your sock stops at Cleo's window
Bruno hauls +1.
    Dov's scarf stops at your window
    Bruno's scarf stops at Cleo's window
    Cleo's scarf stops at Dov's window
Cleo hauls +2.
    Cleo's sock stops at Bruno's window
    Dov's sock stops at Cleo's window
    your sock stops at Dov's window
Dov hauls +1.
    Cleo's scarf stops at your window
    Dov's scarf stops at Bruno's window
    Bruno's scarf stops at Dov's window

=== Round 10 of 12 ===
               [ YOU ]                      [ Bruno ]
   .----+---->----+---->----+---->----+---->----+---->----+----.
               C:scarf                       D:scarf    C:sock
  (O)                                                         (O)
     my:sock   B:scarf              D:sock
   '----+----<----+----<----+----<----+----<----+----<----+----'
               [ Dov ]                       [ Cleo ]
You love Dov. Delivered: 3. Left to peg: 3 garments, 0 notes.
Your move? (note, decoy, haul N, search)
You take down Cleo's scarf and look inside.
  * A note! Cleo is in love with Bruno.
Bruno hauls +3.
    Bruno's scarf stops at your window
    Dov's scarf stops at Cleo's window
Cleo takes down Dov's scarf and looks inside.
Dov pegs up a vest.

=== Round 11 of 12 ===
               [ YOU ]                      [ Bruno ]
   .----+---->----+---->----+---->----+---->----+---->----+----.
               B:scarf   my:sock
  (O)                                                         (O)
      D:sock    D:vest              C:sock
   '----+----<----+----<----+----<----+----<----+----<----+----'
               [ Dov ]                       [ Cleo ]
You love Dov. Delivered: 3. Left to peg: 3 garments, 0 notes.
Your move? (note, decoy, haul N, search)
You take down Bruno's scarf and look inside.
  * It's empty.
Bruno pegs up a vest.
Cleo pegs up a vest.
Dov hauls +3.
    Dov's vest stops at your window
    Bruno's vest stops at Cleo's window
    Cleo's vest stops at Dov's window

=== Round 12 of 12 ===
               [ YOU ]                      [ Bruno ]
   .----+---->----+---->----+---->----+---->----+---->----+----.
                D:vest    D:sock                       my:sock
  (O)                                                         (O)
      C:sock    C:vest                        B:vest
   '----+----<----+----<----+----<----+----<----+----<----+----'
               [ Dov ]                       [ Cleo ]
You love Dov. Delivered: 3. Left to peg: 3 garments, 0 notes.
Your move? (note, decoy, haul N, search)
You take down Dov's vest and look inside.
  * It's empty.
Bruno hauls -2.
Cleo hauls -3.
Dov hauls -1.
    Bruno's vest stops at your window
    Cleo's vest stops at Bruno's window

=== Dusk: who loves whom? ===
Where they have hauled their own laundry (and in which round):
  Bruno
    to you:   scarf (10)
    to Cleo:  sock (4), scarf (9)
    to Dov:   nothing
  Cleo
    to you:   sock (4)
    to Bruno: apron (6), sock (9)
    to Dov:   nothing
  Dov
    to you:   vest (11)
    to Bruno: apron (6), scarf (9)
    to Cleo:  nothing
Your searches:
  Bruno's shirt (3) held a note for Cleo
  Cleo's apron (7) held nothing
  Bruno's apron (8) held nothing
  Cleo's scarf (10) held a note for Bruno
  Bruno's scarf (11) held nothing
  Dov's vest (12) held nothing
Who does Bruno love? (me, Cleo, Dov)
Who does Cleo love? (me, Bruno, Dov)
Who does Dov love? (me, Bruno, Cleo)

=== The washing comes in ===

You love Dov.
  "I have washed this three times this week, just to see you."
      in the shirt, delivered in round 2 by your haul
  "Your light is the last thing I look at before I sleep."
      in the sock, delivered in round 5 by your haul
  "I have two cups and only one of me. Come up for tea?"
      in the apron, delivered in round 6 by Cleo's haul
  Bruno guessed it.
  Cleo guessed it.
  Dov guessed it.

Bruno loves Cleo.
  "The extra loaf on your step was no mistake. None of them were."
      in the shirt, taken down in round 3 by you
  "I rise at four, like my dough, and think of you by five past."
      in the sock, delivered in round 4 by Bruno's haul
  "I burned forty buns today. You had opened your shutters."
      in the scarf, delivered in round 9 by Bruno's haul
  Decoys: apron, vest.
  You guessed it.
  Cleo guessed it.
  Dov guessed it.

Cleo loves Bruno.
  "I know everything about everyone here, except what you think of me."
      in the shirt, delivered in round 2 by your haul
  "I water my geraniums when you're home. They are drowning."
      in the apron, delivered in round 6 by Cleo's haul
  "This is the only secret that I have ever kept."
      in the scarf, taken down in round 10 by you
  Decoys: sock, vest.
  You guessed it.
  Bruno guessed it.
  Dov wrongly suspected you.

Dov loves you.
  "The slow piece that I practice every night has your name on it."
      in the shirt, taken down in round 2 by Cleo
  "I own four socks. The rest of this laundry is an excuse."
      in the apron, taken down in round 7 by Bruno
  "I've written a duet, and it sounds dreadful alone."
      in the vest, delivered in round 11 by Dov's haul
  Decoys: sock, scarf.
  You guessed it.
  Bruno guessed it.
  Cleo guessed it.

Dov loved you all along! Two couples walk out tonight.

       Delivered  Named  Points
You            3      3      15
Bruno          2      3      12
Cleo           2      3      12
Dov            1      2       7

You win!
(To play this deal again: --seed -4)
