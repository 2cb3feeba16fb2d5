NOTES ON THE CLOTHESLINE

You are Dov. You, Ada, Bruno and Cleo share one looped clothesline, and each
of you secretly loves a different neighbor. Each turn, do one thing:

  note     peg up a garment with one of your 3 love notes inside
  decoy    peg up an empty one, which looks just the same
  haul N   move the whole line: +1 to +3 with the arrows, -1 to -3 against
  search   take down what hangs outside your window, and keep any note in it

A note is secretly delivered when anyone's haul STOPS it at the right window.
After 12 rounds, everyone guesses who loves whom. Each delivered note
scores 3, and each rival's sweetheart that you name scores 2.
The neighbors watch where you haul your laundry, so lay a false trail.

These don't take a turn: try N, look, clues, help, quit.

Ada pegs up a shirt.
Bruno pegs up a shirt.
Cleo pegs up a shirt.

=== Round 1 of 12 ===
               [ Ada ]                      [ Bruno ]
   .----+---->----+---->----+---->----+---->----+---->----+----.
               A:shirt                       B:shirt
  (O)                                                         (O)
                                             C:shirt
   '----+----<----+----<----+----<----+----<----+----<----+----'
               [ YOU ]                       [ Cleo ]
You love Bruno. Delivered: 0. Left to peg: 6 garments, 3 notes.
Your move? (note, decoy, haul N, search)
You peg up a shirt.
Ada hauls +3.
    Cleo's shirt stops at your window
    your shirt stops at Ada's window
    Ada's shirt stops at Bruno's window
    Bruno's shirt stops at Cleo's window
Bruno hauls +3.
    Bruno's shirt stops at your window
    Cleo's shirt stops at Ada's window
    your shirt stops at Bruno's window
    Ada's shirt stops at Cleo's window
  * Unseen, your note slips in at Bruno's window. Delivered!
Cleo hauls -3.
    Cleo's shirt stops at your window
    your shirt stops at Ada's window
    Ada's shirt stops at Bruno's window
    Bruno's shirt stops at Cleo's window

=== Round 2 of 12 ===
               [ Ada ]                      [ Bruno ]
   .----+---->----+---->----+---->----+---->----+---->----+----.
               my:shirt                      A:shirt
  (O)                                                         (O)
               C:shirt                       B:shirt
   '----+----<----+----<----+----<----+----<----+----<----+----'
               [ YOU ]                       [ Cleo ]
You love Bruno. Delivered: 1. Left to peg: 5 garments, 2 notes.
Your move? (note, decoy, haul N, search)
You haul -2.
Ada pegs up a sock.
Bruno pegs up a sock.
Cleo pegs up a sock.

=== Round 3 of 12 ===
               [ Ada ]                      [ Bruno ]
   .----+---->----+---->----+---->----+---->----+---->----+----.
                A:sock   A:shirt              B:sock   B:shirt
  (O)                                                         (O)
     my:shirt                      C:shirt    C:sock
   '----+----<----+----<----+----<----+----<----+----<----+----'
               [ YOU ]                       [ Cleo ]
You love Bruno. Delivered: 1. Left to peg: 5 garments, 2 notes.
Your move? (note, decoy, haul N, search)
You peg up a sock.
Ada hauls +3.
    Cleo's sock stops at your window
    your sock stops at Ada's window
    Ada's sock stops at Bruno's window
    Bruno's sock stops at Cleo's window
Bruno hauls +1.
Cleo pegs up an apron.

=== Round 4 of 12 ===
               [ Ada ]                      [ Bruno ]
   .----+---->----+---->----+---->----+---->----+---->----+----.
     C:shirt             my:sock   my:shirt             A:sock
  (O)                                                         (O)
      C:sock             B:shirt    B:sock   C:apron   A:shirt
   '----+----<----+----<----+----<----+----<----+----<----+----'
               [ YOU ]                       [ Cleo ]
You love Bruno. Delivered: 1. Left to peg: 4 garments, 1 note.
The note in your sock has +2 to go (one haul).
Your move? (note, decoy, haul N, search)
You haul +1.
    Bruno's shirt stops at your window
    Cleo's shirt stops at Ada's window
    your shirt stops at Bruno's window
    Ada's shirt stops at Cleo's window
Ada hauls -3.
    Cleo's shirt stops at your window
    your shirt stops at Ada's window
    Ada's shirt stops at Bruno's window
    Bruno's shirt stops at Cleo's window
Bruno hauls -3.
    your shirt stops at your window
    Ada's shirt stops at Ada's window
    Bruno's shirt stops at Bruno's window
    Cleo's shirt stops at Cleo's window
Cleo hauls -1.
    Cleo's apron stops at Ada's window

=== Round 5 of 12 ===
               [ Ada ]                      [ Bruno ]
   .----+---->----+---->----+---->----+---->----+---->----+----.
     A:shirt   C:apron    B:sock   B:shirt              C:sock
  (O)                                                         (O)
      A:sock             my:shirt  my:sock             C:shirt
   '----+----<----+----<----+----<----+----<----+----<----+----'
               [ YOU ]                       [ Cleo ]
You love Bruno. Delivered: 1. Left to peg: 4 garments, 1 note.
The note in your sock has -4 to go (two hauls).
Your move? (note, decoy, haul N, search)
You haul +2.
    your sock stops at your window
    Ada's sock stops at Ada's window
    Bruno's sock stops at Bruno's window
    Cleo's sock stops at Cleo's window
Ada hauls +2.
    Cleo's shirt stops at your window
    your shirt stops at Ada's window
    Ada's shirt stops at Bruno's window
    Bruno's shirt stops at Cleo's window
Bruno hauls +2.
    Cleo's apron stops at Cleo's window
Cleo hauls +3.
    Cleo's apron stops at your window

=== Round 6 of 12 ===
               [ Ada ]                      [ Bruno ]
   .----+---->----+---->----+---->----+---->----+---->----+----.
     B:shirt              C:sock   C:shirt             my:sock
  (O)                                                         (O)
      B:sock   C:apron   A:shirt    A:sock             my:shirt
   '----+----<----+----<----+----<----+----<----+----<----+----'
               [ YOU ]                       [ Cleo ]
You love Bruno. Delivered: 1. Left to peg: 4 garments, 1 note.
The note in your sock has -1 to go (one haul).
Your move? (note, decoy, haul N, search)
You haul +2.
    Ada's sock stops at your window
    Bruno's sock stops at Ada's window
    Cleo's sock stops at Bruno's window
    your sock stops at Cleo's window
Ada takes down Bruno's sock and looks inside.
Bruno takes down Cleo's sock and looks inside.
Cleo hauls +3.
    your sock stops at your window
    Ada's sock stops at Ada's window

=== Round 7 of 12 ===
               [ Ada ]                      [ Bruno ]
   .----+---->----+---->----+---->----+---->----+---->----+----.
                A:sock   A:shirt   C:apron             B:shirt
  (O)                                                         (O)
     my:shirt  my:sock             C:shirt
   '----+----<----+----<----+----<----+----<----+----<----+----'
               [ YOU ]                       [ Cleo ]
You love Bruno. Delivered: 1. Left to peg: 4 garments, 1 note.
The note in your sock has +6 to go (two hauls).
Your move? (note, decoy, haul N, search)
You haul +2.
    Cleo's shirt stops at your window
    your shirt stops at Ada's window
    Ada's shirt stops at Bruno's window
    Bruno's shirt stops at Cleo's window
Ada takes down your shirt and looks inside.
Bruno hauls -2.
    your sock stops at your window
    Ada's sock stops at Ada's window
Cleo pegs up a scarf.

=== Round 8 of 12 ===
               [ Ada ]                      [ Bruno ]
   .----+---->----+---->----+---->----+---->----+---->----+----.
                A:sock   A:shirt   C:apron             B:shirt
  (O)                                                         (O)
               my:sock             C:shirt   C:scarf
   '----+----<----+----<----+----<----+----<----+----<----+----'
               [ YOU ]                       [ Cleo ]
You love Bruno. Delivered: 1. Left to peg: 4 garments, 1 note.
The note in your sock has +6 to go (two hauls).
Your move? (note, decoy, haul N, search)
You haul +2.
    Cleo's shirt stops at your window
    Ada's shirt stops at Bruno's window
    Bruno's shirt stops at Cleo's window
Ada pegs up an apron.
Bruno hauls -3.
    Ada's apron stops at your window
    Ada's shirt stops at Ada's window
    Bruno's shirt stops at Bruno's window
    Cleo's shirt stops at Cleo's window
Cleo hauls +2.
    Cleo's apron stops at Bruno's window

=== Round 9 of 12 ===
               [ Ada ]                      [ Bruno ]
   .----+---->----+---->----+---->----+---->----+---->----+----.
     A:apron              A:sock   A:shirt   C:apron
  (O)                                                         (O)
     my:sock             C:shirt   C:scarf             B:shirt
   '----+----<----+----<----+----<----+----<----+----<----+----'
               [ YOU ]                       [ Cleo ]
You love Bruno. Delivered: 1. Left to peg: 4 garments, 1 note.
The note in your sock has +5 to go (two hauls).
Your move? (note, decoy, haul N, search)
You haul +2.
    Cleo's scarf stops at your window
    your sock stops at Ada's window
    Ada's sock stops at Bruno's window
Ada takes down your sock and looks inside.
  * Your note was in it! It has been read, and will never arrive.
Bruno hauls -3.
    Ada's sock stops at Ada's window
    Cleo's scarf stops at Cleo's window
Cleo hauls +1.
    Cleo's apron stops at Bruno's window

=== Round 10 of 12 ===
               [ Ada ]                      [ Bruno ]
   .----+---->----+---->----+---->----+---->----+---->----+----.
     A:apron              A:sock   A:shirt   C:apron
  (O)                                                         (O)
                         C:shirt   C:scarf             B:shirt
   '----+----<----+----<----+----<----+----<----+----<----+----'
               [ YOU ]                       [ Cleo ]
You love Bruno. Delivered: 1. Left to peg: 4 garments, 1 note.
Your move? (note, decoy, haul N, search)
You haul +2.
    Cleo's scarf stops at your window
    Ada's sock stops at Bruno's window
Ada pegs up a scarf.
Bruno hauls -3.
    Ada's scarf stops at your window
    Ada's sock stops at Ada's window
    Cleo's scarf stops at Cleo's window
Cleo hauls -1.
    Ada's apron stops at your window
    Ada's shirt stops at Ada's window
    Bruno's shirt stops at Bruno's window
    Cleo's shirt stops at Cleo's window

=== Round 11 of 12 ===
               [ Ada ]                      [ Bruno ]
   .----+---->----+---->----+---->----+---->----+---->----+----.
      A:sock   A:shirt   C:apron             B:shirt
  (O)                                                         (O)
               A:apron   A:scarf             C:shirt   C:scarf
   '----+----<----+----<----+----<----+----<----+----<----+----'
               [ YOU ]                       [ Cleo ]
You love Bruno. Delivered: 1. Left to peg: 4 garments, 1 note.
Your move? (note, decoy, haul N, search)
You haul +2.
    Cleo's apron stops at Bruno's window
Ada hauls -3.
    Cleo's apron stops at Ada's window
Bruno hauls -2.
    Ada's shirt stops at your window
    Bruno's shirt stops at Ada's window
    Cleo's shirt stops at Bruno's window
    Ada's apron stops at Cleo's window
Cleo hauls -2.
    Cleo's scarf stops at Ada's window
    Ada's scarf stops at Bruno's window
    Ada's sock stops at Cleo's window

=== Round 12 of 12 ===
               [ Ada ]                      [ Bruno ]
   .----+---->----+---->----+---->----+---->----+---->----+----.
               C:scarf   C:shirt             A:scarf   A:apron
  (O)                                                         (O)
     B:shirt             C:apron   A:shirt    A:sock
   '----+----<----+----<----+----<----+----<----+----<----+----'
               [ YOU ]                       [ Cleo ]
You love Bruno. Delivered: 1. Left to peg: 4 garments, 1 note.
Your move? (note, decoy, haul N, search)
You haul +2.
    Ada's shirt stops at your window
    Bruno's shirt stops at Ada's window
    Cleo's shirt stops at Bruno's window
    Ada's apron stops at Cleo's window

=== Dusk: who loves whom? ===
Where they have hauled their own laundry (and in which round):
  Ada
    to you:   nothing
    to Bruno: shirt (2), sock (4)
    to Cleo:  nothing
  Bruno
    to you:   shirt (2)
    to Ada:   shirt (12)
    to Cleo:  nothing
  Cleo
    to you:   shirt (2), apron (6)
    to Ada:   apron (5), scarf (12)
    to Bruno: apron (9)
You haven't searched anything.
Who does Ada love? (me, Bruno, Cleo)
Type one of those three.
Who does Ada love? (me, Bruno, Cleo)
Type one of those three.
Who does Ada love? (me, Bruno, Cleo)
Type one of those three.
Who does Ada love? (me, Bruno, Cleo)
Type one of those three.
Who does Ada love? (me, Bruno, Cleo)
Type one of those three.
Who does Ada love? (me, Bruno, Cleo)
Type one of those three.
Who does Ada love? (me, Bruno, Cleo)
Type one of those three.
Who does Ada love? (me, Bruno, Cleo)
Who does Bruno love? (me, Ada, Cleo)
Type one of those three.
Who does Bruno love? (me, Ada, Cleo)
Who does Cleo love? (me, Ada, Bruno)

=== The washing comes in ===

You love Bruno.
  "The slow piece that I practice every night has your name on it."
      in the shirt, delivered in round 2 by Bruno's haul
  "I own four socks. The rest of this laundry is an excuse."
      in the sock, taken down in round 10 by Ada
  Ada guessed it.
  Bruno wrongly suspected Cleo.
  Cleo wrongly expected to be the one.

Ada loves Cleo.
  "I have washed this three times this week, just to see you."
      in the shirt, delivered in round 2 by Bruno's haul
  "Your light is the last thing I look at before I sleep."
      in the apron, delivered in round 12 by Bruno's haul
  "I have two cups and only one of me. Come up for tea?"
      in the scarf, still on the line
  Decoys: sock.
  You wrongly expected to be the one.
  Bruno wrongly expected to be the one.
  Cleo wrongly suspected Bruno.

Bruno loves you.
  "The extra loaf on your step was no mistake. None of them were."
      in the shirt, delivered in round 2 by Bruno's haul
  "I rise at four, like my dough, and think of you by five past."
      in the sock, taken down in round 7 by Ada
  You guessed it.
  Ada guessed it.
  Cleo guessed it.

Cleo loves Ada.
  "I know everything about everyone here, except what you think of me."
      in the shirt, delivered in round 2 by Bruno's haul
  "I water my geraniums when you're home. They are drowning."
      in the apron, delivered in round 5 by Cleo's haul
  "This is the only secret that I have ever kept."
      in the scarf, delivered in round 12 by Cleo's haul
  Decoys: sock.
  You guessed it.
  Ada guessed it.
  Bruno wrongly suspected you.

Bruno loved you all along! Two couples walk out tonight.

       Delivered  Named  Points
Ada            2      3      12
Cleo           3      1      11
You            1      2       7
Bruno          1      0       3

Ada wins!
(To play this deal again: --seed 187 --players dov)
