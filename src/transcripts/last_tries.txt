NOTES ON THE CLOTHESLINE

You are Ada. You, Bruno, Cleo and Dov share one looped clothesline, and each
of you secretly loves a different neighbor. Each turn, do one thing:

  note     peg up a garment with one of your 3 love notes inside
  decoy    peg up an empty one, which looks just the same
  haul N   move the whole line: +1 to +3 with the arrows, -1 to -3 against
  search   take down what hangs outside your window, and keep any note in it

A note is secretly delivered when anyone's haul STOPS it at the right window.
After 12 rounds, everyone guesses who loves whom. Each delivered note
scores 3, and each rival's sweetheart that you name scores 2.
The neighbors watch where you haul your laundry, so lay a false trail.

These don't take a turn: try N, look, clues, help, quit.

=== Round 1 of 12 ===
               [ YOU ]                      [ Bruno ]
   .----+---->----+---->----+---->----+---->----+---->----+----.

  (O)                                                         (O)

   '----+----<----+----<----+----<----+----<----+----<----+----'
               [ Dov ]                       [ Cleo ]
You love Dov. Delivered: 0. Left to peg: 6 garments, 3 notes.
Your move? (note, decoy, haul N, search)
You peg up a shirt.
Bruno pegs up a shirt.
Cleo pegs up a shirt.
Dov pegs up a shirt.

=== Round 2 of 12 ===
               [ YOU ]                      [ Bruno ]
   .----+---->----+---->----+---->----+---->----+---->----+----.
               my:shirt                      B:shirt
  (O)                                                         (O)
               D:shirt                       C:shirt
   '----+----<----+----<----+----<----+----<----+----<----+----'
               [ Dov ]                       [ Cleo ]
You love Dov. Delivered: 0. Left to peg: 5 garments, 2 notes.
The note in your shirt has -3 to go (one haul).
Your move? (note, decoy, haul N, search)
You haul -3.
    Bruno's shirt stops at your window
    Cleo's shirt stops at Bruno's window
    Dov's shirt stops at Cleo's window
    your shirt stops at Dov's window
  * Unseen, your note slips in at Dov's window. Delivered!
Bruno takes down Cleo's shirt and looks inside.
Cleo takes down Dov's shirt and looks inside.
Dov takes down your shirt and looks inside.

=== Round 3 of 12 ===
               [ YOU ]                      [ Bruno ]
   .----+---->----+---->----+---->----+---->----+---->----+----.
               B:shirt
  (O)                                                         (O)

   '----+----<----+----<----+----<----+----<----+----<----+----'
               [ Dov ]                       [ Cleo ]
You love Dov. Delivered: 1. Left to peg: 5 garments, 2 notes.
Your move? (note, decoy, haul N, search)
You take down Bruno's shirt and look inside.
  * It's empty.
Bruno pegs up a sock.
Cleo pegs up a sock.
Dov pegs up a sock.

=== Round 4 of 12 ===
               [ YOU ]                      [ Bruno ]
   .----+---->----+---->----+---->----+---->----+---->----+----.
                                              B:sock
  (O)                                                         (O)
                D:sock                        C:sock
   '----+----<----+----<----+----<----+----<----+----<----+----'
               [ Dov ]                       [ Cleo ]
You love Dov. Delivered: 1. Left to peg: 5 garments, 2 notes.
Your move? (note, decoy, haul N, search)
You peg up a sock.
Bruno hauls -1.
Cleo pegs up an apron.
Dov pegs up an apron.

=== Round 5 of 12 ===
               [ YOU ]                      [ Bruno ]
   .----+---->----+---->----+---->----+---->----+---->----+----.
     my:sock                        B:sock
  (O)                                                         (O)
               D:apron    D:sock             C:apron    C:sock
   '----+----<----+----<----+----<----+----<----+----<----+----'
               [ Dov ]                       [ Cleo ]
You love Dov. Delivered: 1. Left to peg: 4 garments, 1 note.
The note in your sock has -2 to go (one haul).
Your move? (note, decoy, haul N, search)
You haul -2.
    Bruno's sock stops at your window
    Cleo's sock stops at Bruno's window
    Dov's sock stops at Cleo's window
    your sock stops at Dov's window
  * Unseen, your note slips in at Dov's window. Delivered!
Bruno takes down Cleo's sock and looks inside.
Cleo takes down Dov's sock and looks inside.
Dov hauls +3.
    your sock stops at your window
    Bruno's sock stops at Bruno's window

=== Round 6 of 12 ===
               [ YOU ]                      [ Bruno ]
   .----+---->----+---->----+---->----+---->----+---->----+----.
               my:sock                        B:sock
  (O)                                                         (O)
     D:apron                       C:apron
   '----+----<----+----<----+----<----+----<----+----<----+----'
               [ Dov ]                       [ Cleo ]
You love Dov. Delivered: 2. Left to peg: 4 garments, 1 note.
Your move? (note, decoy, haul N, search)
You take down your sock and look inside.
  * It's empty.
Bruno hauls +3.
    Bruno's sock stops at Cleo's window
Cleo hauls +2.
    Cleo's apron stops at your window
    Dov's apron stops at Bruno's window
Dov pegs up a scarf.

=== Round 7 of 12 ===
               [ YOU ]                      [ Bruno ]
   .----+---->----+---->----+---->----+---->----+---->----+----.
               C:apron                       D:apron
  (O)                                                         (O)
               D:scarf    B:sock
   '----+----<----+----<----+----<----+----<----+----<----+----'
               [ Dov ]                       [ Cleo ]
You love Dov. Delivered: 2. Left to peg: 4 garments, 1 note.
Your move? (note, decoy, haul N, search)
You take down Cleo's apron and look inside.
  * It's empty.
Bruno takes down Dov's apron and looks inside.
Cleo pegs up a scarf.
Dov hauls -3.
    Cleo's scarf stops at Bruno's window
    Dov's scarf stops at Cleo's window

=== Round 8 of 12 ===
               [ YOU ]                      [ Bruno ]
   .----+---->----+---->----+---->----+---->----+---->----+----.
                                             C:scarf
  (O)                                                         (O)
                                             D:scarf    B:sock
   '----+----<----+----<----+----<----+----<----+----<----+----'
               [ Dov ]                       [ Cleo ]
You love Dov. Delivered: 2. Left to peg: 4 garments, 1 note.
Your move? (note, decoy, haul N, search)
You peg up an apron.
Bruno hauls +3.
    your apron stops at Bruno's window
    Cleo's scarf stops at Cleo's window
    Dov's scarf stops at Dov's window
Cleo hauls +2.
Dov pegs up a vest.

=== Round 9 of 12 ===
               [ YOU ]                      [ Bruno ]
   .----+---->----+---->----+---->----+---->----+---->----+----.
     D:scarf
  (O)                                                         (O)
      B:sock    D:vest   C:scarf                       my:apron
   '----+----<----+----<----+----<----+----<----+----<----+----'
               [ Dov ]                       [ Cleo ]
You love Dov. Delivered: 2. Left to peg: 3 garments, 0 notes.
The note in your apron has +4 to go (two hauls).
Your move? (note, decoy, haul N, search)
If you haul +3:
    Dov's vest would stop at your window
Your move? (note, decoy, haul N, search)
You haul +3.
    Dov's vest stops at your window
Bruno pegs up an apron.
Cleo pegs up a vest.
Dov hauls -3.
    Bruno's apron stops at your window
    Cleo's vest stops at Bruno's window
    Dov's vest stops at Dov's window

=== Round 10 of 12 ===
               [ YOU ]                      [ Bruno ]
   .----+---->----+---->----+---->----+---->----+---->----+----.
     D:scarf   B:apron                        C:vest
  (O)                                                         (O)
      B:sock    D:vest   C:scarf                       my:apron
   '----+----<----+----<----+----<----+----<----+----<----+----'
               [ Dov ]                       [ Cleo ]
You love Dov. Delivered: 2. Left to peg: 3 garments, 0 notes.
The note in your apron has +4 to go (two hauls).
Your move? (note, decoy, haul N, search)
If you haul +3:
    Dov's vest would stop at your window
    Bruno's apron would stop at Bruno's window
    Cleo's vest would stop at Cleo's window
Your move? (note, decoy, haul N, search)
You haul +3.
    Dov's vest stops at your window
    Bruno's apron stops at Bruno's window
    Cleo's vest stops at Cleo's window
Bruno hauls +3.
    Dov's vest stops at Bruno's window
    Bruno's apron stops at Cleo's window
    Cleo's vest stops at Dov's window
Cleo hauls -2.
    Cleo's scarf stops at your window
    Dov's scarf stops at Bruno's window
    your apron stops at Dov's window
  * Unseen, your note slips in at Dov's window. Delivered!
Dov hauls +3.
    your apron stops at your window
    Cleo's scarf stops at Bruno's window
    Dov's scarf stops at Cleo's window

=== Round 11 of 12 ===
               [ YOU ]                      [ Bruno ]
   .----+---->----+---->----+---->----+---->----+---->----+----.
               my:apron                      C:scarf    D:vest
  (O)                                                         (O)
      C:vest                       B:apron   D:scarf    B:sock
   '----+----<----+----<----+----<----+----<----+----<----+----'
               [ Dov ]                       [ Cleo ]
You love Dov. Delivered: 3. Left to peg: 3 garments, 0 notes.
Your move? (note, decoy, haul N, search)
You take down your apron and look inside.
  * It's empty.
Bruno hauls -2.
    Bruno's sock stops at Bruno's window
Cleo pegs up a mitten.
Dov pegs up a mitten.

=== Round 12 of 12 ===
               [ YOU ]                      [ Bruno ]
   .----+---->----+---->----+---->----+---->----+---->----+----.
                         C:scarf    D:vest    B:sock   D:scarf
  (O)                                                         (O)
               D:mitten   C:vest             C:mitten  B:apron
   '----+----<----+----<----+----<----+----<----+----<----+----'
               [ Dov ]                       [ Cleo ]
You love Dov. Delivered: 3. Left to peg: 3 garments, 0 notes.
Your move? (note, decoy, haul N, search)
If you haul -1:
    Cleo's scarf would stop at your window
    Dov's scarf would stop at Bruno's window
Your move? (note, decoy, haul N, search)
You haul -1.
    Cleo's scarf stops at your window
    Dov's scarf stops at Bruno's window
Bruno takes down Dov's scarf and looks inside.
Cleo hauls -1.
    Dov's vest stops at your window
    Bruno's apron stops at Bruno's window
    Cleo's vest stops at Cleo's window
Dov hauls +2.
    Bruno's sock stops at Bruno's window
    Cleo's mitten stops at Cleo's window
    Dov's mitten stops at Dov's window

=== Dusk: who loves whom? ===
Where they have hauled their own laundry (and in which round):
  Bruno
    to you:   nothing
    to Cleo:  sock (6), apron (10)
    to Dov:   nothing
  Cleo
    to you:   apron (6), scarf (10)
    to Bruno: nothing
    to Dov:   nothing
  Dov
    to you:   nothing
    to Bruno: nothing
    to Cleo:  scarf (7)
Your searches:
  Bruno's shirt (3) held nothing
  your sock (6) held nothing
  Cleo's apron (7) held nothing
  your apron (11) held nothing
Who does Bruno love? (me, Cleo, Dov)
Type one of those three.
Who does Bruno love? (me, Cleo, Dov)
Who does Cleo love? (me, Bruno, Dov)
Who does Dov love? (me, Bruno, Cleo)

=== The washing comes in ===

You love Dov.
  "I have washed this three times this week, just to see you."
      in the shirt, delivered in round 2 by your haul
  "Your light is the last thing I look at before I sleep."
      in the sock, delivered in round 5 by your haul
  "I have two cups and only one of me. Come up for tea?"
      in the apron, delivered in round 10 by Cleo's haul
  Bruno guessed it.
  Cleo guessed it.
  Dov guessed it.

Bruno loves you.
  "The extra loaf on your step was no mistake. None of them were."
      in the sock, delivered in round 5 by your haul
  "I rise at four, like my dough, and think of you by five past."
      in the apron, delivered in round 9 by Dov's haul
  Decoys: shirt.
  You guessed it.
  Cleo guessed it.
  Dov wrongly suspected Cleo.

Cleo loves Bruno.
  "I know everything about everyone here, except what you think of me."
      in the shirt, delivered in round 2 by your haul
  "I water my geraniums when you're home. They are drowning."
      in the sock, delivered in round 5 by your haul
  "This is the only secret that I have ever kept."
      in the vest, delivered in round 9 by Dov's haul
  Decoys: apron, scarf, mitten.
  You guessed it.
  Bruno guessed it.
  Dov wrongly suspected you.

Dov loves Cleo.
  "The slow piece that I practice every night has your name on it."
      in the sock, delivered in round 5 by your haul
  "I own four socks. The rest of this laundry is an excuse."
      in the scarf, delivered in round 7 by Dov's haul
  "I've written a duet, and it sounds dreadful alone."
      in the vest, still on the line
  Decoys: shirt, apron, mitten.
  You guessed it.
  Bruno guessed it.
  Cleo guessed it.

Everyone is loved, and nobody is loved back. There's always next washday.

       Delivered  Named  Points
You            3      3      15
Cleo           3      3      15
Bruno          2      3      12
Dov            2      1       8

You and Cleo share the win!
(To play this deal again: --seed 7)
