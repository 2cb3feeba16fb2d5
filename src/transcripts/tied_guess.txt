NOTES ON THE CLOTHESLINE

Pass the keyboard to Bruno. Bruno, type your name.
You are Bruno. You, Cleo, Dov and Ada share one looped clothesline, and each
of you secretly loves a different neighbor. Each turn, do one thing:

  note     peg up a garment with one of your 3 love notes inside
  decoy    peg up an empty one, which looks just the same
  haul N   move the whole line: +1 to +3 with the arrows, -1 to -3 against
  search   take down what hangs outside your window, and keep any note in it

A note is secretly delivered when anyone's haul STOPS it at the right window.
After 12 rounds, everyone guesses who loves whom. Each delivered note
scores 3, and each rival's sweetheart that you name scores 2.
The neighbors watch where you haul your laundry, so lay a false trail.

These don't take a turn: try N, look, clues, help, quit.

Ada pegs up a shirt.

=== Round 1 of 12 ===
               [ Ada ]                       [ YOU ]
   .----+---->----+---->----+---->----+---->----+---->----+----.
               A:shirt
  (O)                                                         (O)

   '----+----<----+----<----+----<----+----<----+----<----+----'
               [ Dov ]                       [ Cleo ]
You love Dov. Delivered: 0. Left to peg: 6 garments, 3 notes.
Your move? (note, decoy, haul N, search)
You haul +1.
Press Enter to hide your turn.
<wipe>
Pass the keyboard to Cleo. Cleo, type your name.
You are Cleo. You, Dov, Ada and Bruno share one looped clothesline, and each
of you secretly loves a different neighbor. Each turn, do one thing:

  note     peg up a garment with one of your 3 love notes inside
  decoy    peg up an empty one, which looks just the same
  haul N   move the whole line: +1 to +3 with the arrows, -1 to -3 against
  search   take down what hangs outside your window, and keep any note in it

A note is secretly delivered when anyone's haul STOPS it at the right window.
After 12 rounds, everyone guesses who loves whom. Each delivered note
scores 3, and each rival's sweetheart that you name scores 2.
The neighbors watch where you haul your laundry, so lay a false trail.

These don't take a turn: try N, look, clues, help, quit.

Ada pegs up a shirt.
Bruno hauls +1.

=== Round 1 of 12 ===
               [ Ada ]                      [ Bruno ]
   .----+---->----+---->----+---->----+---->----+---->----+----.
                         A:shirt
  (O)                                                         (O)

   '----+----<----+----<----+----<----+----<----+----<----+----'
               [ Dov ]                       [ YOU ]
You love Ada. Delivered: 0. Left to peg: 6 garments, 3 notes.
Your move? (note, decoy, haul N, search)
You haul +1.
Press Enter to hide your turn.
<wipe>
Pass the keyboard to Bruno. Bruno, type your name.
Cleo hauls +1.
Dov pegs up a shirt.
Ada hauls +1.
    Ada's shirt stops at your window

=== Round 2 of 12 ===
               [ Ada ]                       [ YOU ]
   .----+---->----+---->----+---->----+---->----+---->----+----.
                                             A:shirt
  (O)                                                         (O)
     D:shirt
   '----+----<----+----<----+----<----+----<----+----<----+----'
               [ Dov ]                       [ Cleo ]
You love Dov. Delivered: 0. Left to peg: 6 garments, 3 notes.
Your move? (note, decoy, haul N, search)
You haul +1.
Press Enter to hide your turn.
<wipe>
Pass the keyboard to Cleo. Cleo, type your name.
Dov pegs up a shirt.
Ada hauls +1.
    Ada's shirt stops at Bruno's window
Bruno hauls +1.

=== Round 2 of 12 ===
               [ Ada ]                      [ Bruno ]
   .----+---->----+---->----+---->----+---->----+---->----+----.
     D:shirt                                           A:shirt
  (O)                                                         (O)

   '----+----<----+----<----+----<----+----<----+----<----+----'
               [ Dov ]                       [ YOU ]
You love Ada. Delivered: 0. Left to peg: 6 garments, 3 notes.
Your move? (note, decoy, haul N, search)
You haul +1.
    Dov's shirt stops at Ada's window
Press Enter to hide your turn.
<wipe>
Pass the keyboard to Bruno. Bruno, type your name.
Cleo hauls +1.
    Dov's shirt stops at Ada's window
Dov pegs up a sock.
Ada takes down Dov's shirt and looks inside.

=== Round 3 of 12 ===
               [ Ada ]                       [ YOU ]
   .----+---->----+---->----+---->----+---->----+---->----+----.

  (O)                                                         (O)
                D:sock                                 A:shirt
   '----+----<----+----<----+----<----+----<----+----<----+----'
               [ Dov ]                       [ Cleo ]
You love Dov. Delivered: 0. Left to peg: 6 garments, 3 notes.
Your move? (note, decoy, haul N, search)
You haul +1.
    Ada's shirt stops at Cleo's window
Press Enter to hide your turn.
<wipe>
Pass the keyboard to Cleo. Cleo, type your name.
Dov pegs up a sock.
Ada takes down Dov's shirt and looks inside.
Bruno hauls +1.
    Ada's shirt stops at your window

=== Round 3 of 12 ===
               [ Ada ]                      [ Bruno ]
   .----+---->----+---->----+---->----+---->----+---->----+----.

  (O)                                                         (O)
      D:sock                                 A:shirt
   '----+----<----+----<----+----<----+----<----+----<----+----'
               [ Dov ]                       [ YOU ]
You love Ada. Delivered: 0. Left to peg: 6 garments, 3 notes.
Your move? (note, decoy, haul N, search)
You haul +1.
Press Enter to hide your turn.
<wipe>
Pass the keyboard to Bruno. Bruno, type your name.
Cleo hauls +1.
Dov pegs up an apron.
Ada pegs up a sock.

=== Round 4 of 12 ===
               [ Ada ]                       [ YOU ]
   .----+---->----+---->----+---->----+---->----+---->----+----.
      D:sock    A:sock
  (O)                                                         (O)
               D:apron             A:shirt
   '----+----<----+----<----+----<----+----<----+----<----+----'
               [ Dov ]                       [ Cleo ]
You love Dov. Delivered: 0. Left to peg: 6 garments, 3 notes.
Your move? (note, decoy, haul N, search)
You haul +1.
    Dov's sock stops at Ada's window
Press Enter to hide your turn.
<wipe>
Pass the keyboard to Cleo. Cleo, type your name.
Dov pegs up an apron.
Ada pegs up a sock.
Bruno hauls +1.
    Dov's sock stops at Ada's window

=== Round 4 of 12 ===
               [ Ada ]                      [ Bruno ]
   .----+---->----+---->----+---->----+---->----+---->----+----.
                D:sock    A:sock
  (O)                                                         (O)
     D:apron             A:shirt
   '----+----<----+----<----+----<----+----<----+----<----+----'
               [ Dov ]                       [ YOU ]
You love Ada. Delivered: 0. Left to peg: 6 garments, 3 notes.
Your move? (note, decoy, haul N, search)
You haul +1.
    Ada's shirt stops at Dov's window
Press Enter to hide your turn.
<wipe>
Pass the keyboard to Bruno. Bruno, type your name.
Cleo hauls +1.
    Ada's shirt stops at Dov's window
Dov hauls +2.
    Dov's sock stops at your window
Ada pegs up an apron.

=== Round 5 of 12 ===
               [ Ada ]                       [ YOU ]
   .----+---->----+---->----+---->----+---->----+---->----+----.
     A:shirt   A:apron   D:apron              D:sock    A:sock
  (O)                                                         (O)

   '----+----<----+----<----+----<----+----<----+----<----+----'
               [ Dov ]                       [ Cleo ]
You love Dov. Delivered: 0. Left to peg: 6 garments, 3 notes.
Your move? (note, decoy, haul N, search)
You haul +1.
    Ada's shirt stops at Ada's window
Press Enter to hide your turn.
<wipe>
Pass the keyboard to Cleo. Cleo, type your name.
Dov hauls +2.
    Dov's sock stops at Bruno's window
Ada pegs up an apron.
Bruno hauls +1.
    Ada's shirt stops at Ada's window

=== Round 5 of 12 ===
               [ Ada ]                      [ Bruno ]
   .----+---->----+---->----+---->----+---->----+---->----+----.
               A:shirt   A:apron   D:apron              D:sock
  (O)                                                         (O)
                                                        A:sock
   '----+----<----+----<----+----<----+----<----+----<----+----'
               [ Dov ]                       [ YOU ]
You love Ada. Delivered: 0. Left to peg: 6 garments, 3 notes.
Your move? (note, decoy, haul N, search)
You haul +1.
    Ada's sock stops at your window
    Dov's apron stops at Bruno's window
Press Enter to hide your turn.
<wipe>
Pass the keyboard to Bruno. Bruno, type your name.
Cleo hauls +1.
    Dov's apron stops at your window
    Ada's sock stops at Cleo's window
Dov hauls +3.
    Dov's apron stops at Cleo's window
    Ada's sock stops at Dov's window
Ada hauls -2.
    Ada's apron stops at your window
    Dov's sock stops at Cleo's window

=== Round 6 of 12 ===
               [ Ada ]                       [ YOU ]
   .----+---->----+---->----+---->----+---->----+---->----+----.
                                   A:shirt   A:apron   D:apron
  (O)                                                         (O)
                                    A:sock    D:sock
   '----+----<----+----<----+----<----+----<----+----<----+----'
               [ Dov ]                       [ Cleo ]
You love Dov. Delivered: 0. Left to peg: 6 garments, 3 notes.
Your move? (note, decoy, haul N, search)
You haul +1.
    Ada's shirt stops at your window
Press Enter to hide your turn.
<wipe>
Pass the keyboard to Cleo. Cleo, type your name.
Dov hauls +3.
    Dov's apron stops at your window
    Ada's sock stops at Dov's window
Ada hauls -2.
    Dov's sock stops at your window
    Ada's apron stops at Bruno's window
Bruno hauls +1.
    Ada's shirt stops at Bruno's window

=== Round 6 of 12 ===
               [ Ada ]                      [ Bruno ]
   .----+---->----+---->----+---->----+---->----+---->----+----.
                                             A:shirt   A:apron
  (O)                                                         (O)
                          A:sock    D:sock             D:apron
   '----+----<----+----<----+----<----+----<----+----<----+----'
               [ Dov ]                       [ YOU ]
You love Ada. Delivered: 0. Left to peg: 6 garments, 3 notes.
Your move? (note, decoy, haul N, search)
You haul +1.
    Dov's apron stops at your window
    Ada's sock stops at Dov's window
Press Enter to hide your turn.
<wipe>
Pass the keyboard to Bruno. Bruno, type your name.
Cleo hauls +1.
    Dov's apron stops at Cleo's window
    Ada's sock stops at Dov's window
Dov takes down Ada's sock and looks inside.
Ada pegs up a scarf.

=== Round 7 of 12 ===
               [ Ada ]                       [ YOU ]
   .----+---->----+---->----+---->----+---->----+---->----+----.
               A:scarf                                 A:shirt
  (O)                                                         (O)
                          D:sock             D:apron   A:apron
   '----+----<----+----<----+----<----+----<----+----<----+----'
               [ Dov ]                       [ Cleo ]
You love Dov. Delivered: 0. Left to peg: 6 garments, 3 notes.
Your move? (note, decoy, haul N, search)
You haul +1.
    Ada's apron stops at Cleo's window
    Dov's sock stops at Dov's window
Press Enter to hide your turn.
<wipe>
Pass the keyboard to Cleo. Cleo, type your name.
Dov takes down Ada's sock and looks inside.
Ada pegs up a scarf.
Bruno hauls +1.
    Ada's apron stops at your window
    Dov's sock stops at Dov's window

=== Round 7 of 12 ===
               [ Ada ]                      [ Bruno ]
   .----+---->----+---->----+---->----+---->----+---->----+----.
                         A:scarf
  (O)                                                         (O)
                D:sock             D:apron   A:apron   A:shirt
   '----+----<----+----<----+----<----+----<----+----<----+----'
               [ Dov ]                       [ YOU ]
You love Ada. Delivered: 0. Left to peg: 6 garments, 3 notes.
Your move? (note, decoy, haul N, search)
You haul +1.
    Ada's shirt stops at your window
Press Enter to hide your turn.
<wipe>
Pass the keyboard to Bruno. Bruno, type your name.
Cleo hauls +1.
    Ada's shirt stops at Cleo's window
Dov pegs up a scarf.
Ada pegs up a vest.

=== Round 8 of 12 ===
               [ Ada ]                       [ YOU ]
   .----+---->----+---->----+---->----+---->----+---->----+----.
                A:vest             A:scarf
  (O)                                                         (O)
      D:sock   D:scarf   D:apron   A:apron   A:shirt
   '----+----<----+----<----+----<----+----<----+----<----+----'
               [ Dov ]                       [ Cleo ]
You love Dov. Delivered: 0. Left to peg: 6 garments, 3 notes.
Your move? (note, decoy, haul N, search)
You haul +1.
    Ada's scarf stops at your window
    Dov's apron stops at Dov's window
Press Enter to hide your turn.
<wipe>
Pass the keyboard to Cleo. Cleo, type your name.
Dov pegs up a scarf.
Ada pegs up a vest.
Bruno hauls +1.
    Dov's apron stops at Dov's window
    Ada's scarf stops at Bruno's window

=== Round 8 of 12 ===
               [ Ada ]                      [ Bruno ]
   .----+---->----+---->----+---->----+---->----+---->----+----.
      D:sock              A:vest             A:scarf
  (O)                                                         (O)
     D:scarf   D:apron   A:apron   A:shirt
   '----+----<----+----<----+----<----+----<----+----<----+----'
               [ Dov ]                       [ YOU ]
You love Ada. Delivered: 0. Left to peg: 6 garments, 3 notes.
Your move? (note, decoy, haul N, search)
You haul +1.
    Ada's apron stops at Dov's window
    Dov's sock stops at Ada's window
Press Enter to hide your turn.
<wipe>
Pass the keyboard to Bruno. Bruno, type your name.
Cleo hauls +1.
    Ada's apron stops at Dov's window
    Dov's sock stops at Ada's window
Dov hauls -3.
    Ada's apron stops at Cleo's window
    Dov's sock stops at Dov's window
Ada pegs up a mitten.

=== Round 9 of 12 ===
               [ Ada ]                       [ YOU ]
   .----+---->----+---->----+---->----+---->----+---->----+----.
      A:vest   A:mitten  A:scarf
  (O)                                                         (O)
                D:sock   D:scarf   D:apron   A:apron   A:shirt
   '----+----<----+----<----+----<----+----<----+----<----+----'
               [ Dov ]                       [ Cleo ]
You love Dov. Delivered: 0. Left to peg: 6 garments, 3 notes.
Your move? (note, decoy, haul N, search)
You haul +1.
    Ada's shirt stops at Cleo's window
    Dov's scarf stops at Dov's window
    Ada's vest stops at Ada's window
Press Enter to hide your turn.
<wipe>
Pass the keyboard to Cleo. Cleo, type your name.
Dov hauls -3.
    Ada's apron stops at your window
    Dov's sock stops at Dov's window
Ada pegs up a mitten.
Bruno hauls +1.
    Ada's shirt stops at your window
    Dov's scarf stops at Dov's window
    Ada's vest stops at Ada's window

=== Round 9 of 12 ===
               [ Ada ]                      [ Bruno ]
   .----+---->----+---->----+---->----+---->----+---->----+----.
                A:vest   A:mitten  A:scarf
  (O)                                                         (O)
      D:sock   D:scarf   D:apron   A:apron   A:shirt
   '----+----<----+----<----+----<----+----<----+----<----+----'
               [ Dov ]                       [ YOU ]
You love Ada. Delivered: 0. Left to peg: 6 garments, 3 notes.
Your move? (note, decoy, haul N, search)
You haul +1.
    Dov's apron stops at Dov's window
    Ada's scarf stops at Bruno's window
Press Enter to hide your turn.
<wipe>
Pass the keyboard to Bruno. Bruno, type your name.
Cleo hauls +1.
    Ada's scarf stops at your window
    Dov's apron stops at Dov's window
Dov hauls +3.
    Ada's scarf stops at Cleo's window
    Dov's apron stops at Ada's window
Ada hauls +3.
    Dov's apron stops at your window
    Ada's scarf stops at Dov's window

=== Round 10 of 12 ===
               [ Ada ]                       [ YOU ]
   .----+---->----+---->----+---->----+---->----+---->----+----.
                         A:shirt   A:apron   D:apron   D:scarf
  (O)                                                         (O)
               A:scarf   A:mitten   A:vest              D:sock
   '----+----<----+----<----+----<----+----<----+----<----+----'
               [ Dov ]                       [ Cleo ]
You love Dov. Delivered: 0. Left to peg: 6 garments, 3 notes.
Your move? (note, decoy, haul N, search)
You haul +1.
    Ada's apron stops at your window
    Dov's sock stops at Cleo's window
    Ada's mitten stops at Dov's window
Press Enter to hide your turn.
<wipe>
Pass the keyboard to Cleo. Cleo, type your name.
Dov hauls +3.
    Ada's scarf stops at your window
    Dov's apron stops at Ada's window
Ada hauls +3.
    Ada's scarf stops at Dov's window
    Dov's apron stops at Bruno's window
Bruno hauls +1.
    Dov's sock stops at your window
    Ada's mitten stops at Dov's window
    Ada's apron stops at Bruno's window

=== Round 10 of 12 ===
               [ Ada ]                      [ Bruno ]
   .----+---->----+---->----+---->----+---->----+---->----+----.
                                   A:shirt   A:apron   D:apron
  (O)                                                         (O)
     A:scarf   A:mitten   A:vest              D:sock   D:scarf
   '----+----<----+----<----+----<----+----<----+----<----+----'
               [ Dov ]                       [ YOU ]
You love Ada. Delivered: 0. Left to peg: 6 garments, 3 notes.
Your move? (note, decoy, haul N, search)
You haul +1.
    Dov's scarf stops at your window
    Ada's vest stops at Dov's window
    Ada's shirt stops at Bruno's window
Press Enter to hide your turn.
<wipe>
Pass the keyboard to Bruno. Bruno, type your name.
Cleo hauls +1.
    Ada's shirt stops at your window
    Dov's scarf stops at Cleo's window
    Ada's vest stops at Dov's window
Dov hauls -3.
    Dov's scarf stops at your window
    Ada's vest stops at Cleo's window
    Ada's shirt stops at Ada's window
Ada hauls +1.
    Dov's apron stops at your window
    Ada's scarf stops at Dov's window

=== Round 11 of 12 ===
               [ Ada ]                       [ YOU ]
   .----+---->----+---->----+---->----+---->----+---->----+----.
                         A:shirt   A:apron   D:apron   D:scarf
  (O)                                                         (O)
               A:scarf   A:mitten   A:vest              D:sock
   '----+----<----+----<----+----<----+----<----+----<----+----'
               [ Dov ]                       [ Cleo ]
You love Dov. Delivered: 0. Left to peg: 6 garments, 3 notes.
Your move? (note, decoy, haul N, search)
You haul +1.
    Ada's apron stops at your window
    Dov's sock stops at Cleo's window
    Ada's mitten stops at Dov's window
Press Enter to hide your turn.
<wipe>
Pass the keyboard to Cleo. Cleo, type your name.
Dov hauls -3.
    Ada's vest stops at your window
    Ada's shirt stops at Ada's window
    Dov's scarf stops at Bruno's window
Ada hauls +1.
    Ada's scarf stops at Dov's window
    Dov's apron stops at Bruno's window
Bruno hauls +1.
    Dov's sock stops at your window
    Ada's mitten stops at Dov's window
    Ada's apron stops at Bruno's window

=== Round 11 of 12 ===
               [ Ada ]                      [ Bruno ]
   .----+---->----+---->----+---->----+---->----+---->----+----.
                                   A:shirt   A:apron   D:apron
  (O)                                                         (O)
     A:scarf   A:mitten   A:vest              D:sock   D:scarf
   '----+----<----+----<----+----<----+----<----+----<----+----'
               [ Dov ]                       [ YOU ]
You love Ada. Delivered: 0. Left to peg: 6 garments, 3 notes.
Your move? (note, decoy, haul N, search)
You haul +1.
    Dov's scarf stops at your window
    Ada's vest stops at Dov's window
    Ada's shirt stops at Bruno's window
Press Enter to hide your turn.
<wipe>
Pass the keyboard to Bruno. Bruno, type your name.
Cleo hauls +1.
    Ada's shirt stops at your window
    Dov's scarf stops at Cleo's window
    Ada's vest stops at Dov's window
Dov hauls +1.
    Dov's apron stops at Cleo's window
    Ada's scarf stops at Ada's window
Ada hauls -1.
    Ada's shirt stops at your window
    Dov's scarf stops at Cleo's window
    Ada's vest stops at Dov's window

=== Round 12 of 12 ===
               [ Ada ]                       [ YOU ]
   .----+---->----+---->----+---->----+---->----+---->----+----.
     A:scarf                                 A:shirt   A:apron
  (O)                                                         (O)
     A:mitten   A:vest              D:sock   D:scarf   D:apron
   '----+----<----+----<----+----<----+----<----+----<----+----'
               [ Dov ]                       [ Cleo ]
You love Dov. Delivered: 0. Left to peg: 6 garments, 3 notes.
Your move? (note, decoy, haul N, search)
You haul +1.
    Dov's apron stops at Cleo's window
    Ada's scarf stops at Ada's window
Press Enter to hide your turn.
<wipe>
Pass the keyboard to Cleo. Cleo, type your name.
Dov hauls +1.
    Dov's apron stops at your window
    Ada's scarf stops at Ada's window
Ada hauls -1.
    Dov's scarf stops at your window
    Ada's vest stops at Dov's window
    Ada's shirt stops at Bruno's window
Bruno hauls +1.
    Dov's apron stops at your window
    Ada's scarf stops at Ada's window

=== Round 12 of 12 ===
               [ Ada ]                      [ Bruno ]
   .----+---->----+---->----+---->----+---->----+---->----+----.
     A:mitten  A:scarf                                 A:shirt
  (O)                                                         (O)
      A:vest              D:sock   D:scarf   D:apron   A:apron
   '----+----<----+----<----+----<----+----<----+----<----+----'
               [ Dov ]                       [ YOU ]
You love Ada. Delivered: 0. Left to peg: 6 garments, 3 notes.
Your move? (note, decoy, haul N, search)
You haul +1.
    Ada's apron stops at your window
    Dov's sock stops at Dov's window
    Ada's mitten stops at Ada's window
Press Enter to hide your turn.
<wipe>
Pass the keyboard to Bruno. Bruno, type your name.
Cleo hauls +1.
    Ada's apron stops at Cleo's window
    Dov's sock stops at Dov's window
    Ada's mitten stops at Ada's window
Dov hauls +1.
    Ada's shirt stops at Cleo's window
    Dov's scarf stops at Dov's window
    Ada's vest stops at Ada's window

=== Dusk: who loves whom? ===
Where they have hauled their own laundry (and in which round):
  Cleo
    to you:   nothing
    to Dov:   nothing
    to Ada:   nothing
  Dov
    to you:   sock (4), scarf (10)
    to Cleo:  apron (5)
    to Ada:   apron (9)
  Ada
    to you:   shirt (2), apron (6)
    to Cleo:  nothing
    to Dov:   scarf (10), vest (12)
You haven't searched anything.
Who does Cleo love? (me, Dov, Ada)
Who does Dov love? (me, Cleo, Ada)
Who does Ada love? (me, Cleo, Dov)
Press Enter to hide your turn.
<wipe>
Pass the keyboard to Cleo. Cleo, type your name.
Dov hauls +1.
    Ada's shirt stops at your window
    Dov's scarf stops at Dov's window
    Ada's vest stops at Ada's window

=== Dusk: who loves whom? ===
Where they have hauled their own laundry (and in which round):
  Dov
    to you:   apron (5)
    to Ada:   apron (9)
    to Bruno: sock (4), scarf (10)
  Ada
    to you:   nothing
    to Dov:   scarf (10), vest (12)
    to Bruno: shirt (2), apron (6)
  Bruno
    to you:   nothing
    to Dov:   nothing
    to Ada:   nothing
You haven't searched anything.
Who does Dov love? (me, Ada, Bruno)
Who does Ada love? (me, Dov, Bruno)
Who does Bruno love? (me, Dov, Ada)
Press Enter to hide your turn.
<wipe>

=== The washing comes in ===

Ada loves Bruno.
  "I have washed this three times this week, just to see you."
      in the shirt, delivered in round 2 by Ada's haul
  "Your light is the last thing I look at before I sleep."
      in the sock, taken down in round 6 by Dov
  "I have two cups and only one of me. Come up for tea?"
      in the apron, delivered in round 6 by Ada's haul
  Decoys: scarf, vest, mitten.
  Bruno guessed it.
  Cleo wrongly expected to be the one.
  Dov guessed it.

Bruno loves Dov.
  Not a word was written.
  Ada wrongly expected to be the one.
  Cleo wrongly expected to be the one.
  Dov wrongly suspected Ada.

Cleo loves Ada.
  Not a word was written.
  Ada guessed it.
  Bruno wrongly expected to be the one.
  Dov wrongly expected to be the one.

Dov loves Cleo.
  "The slow piece that I practice every night has your name on it."
      in the shirt, taken down in round 3 by Ada
  "I own four socks. The rest of this laundry is an excuse."
      in the apron, delivered in round 5 by Dov's haul
  "I've written a duet, and it sounds dreadful alone."
      in the scarf, delivered in round 10 by Cleo's haul
  Decoys: sock.
  Ada guessed it.
  Bruno wrongly expected to be the one.
  Cleo guessed it.

Everyone is loved, and nobody is loved back. There's always next washday.

       Delivered  Named  Points
Ada            2      2      10
Dov            2      1       8
Bruno          0      1       2
Cleo           0      1       2

Ada wins!
(To play this deal again: --seed 51 --players bruno,cleo)
