NOTES ON THE CLOTHESLINE

Pass the keyboard to Ada. Ada, type your name.
You are Ada. You, Bruno, Cleo and Dov share one looped clothesline, and each
of you secretly loves a different neighbor. Each turn, do one thing:

  note     peg up a garment with one of your 3 love notes inside
  decoy    peg up an empty one, which looks just the same
  haul N   move the whole line: +1 to +3 with the arrows, -1 to -3 against
  search   take down what hangs outside your window, and keep any note in it

A note is secretly delivered when anyone's haul STOPS it at the right window.
After 12 rounds, everyone guesses who loves whom. Each delivered note
scores 3, and each rival's sweetheart that you name scores 2.
The neighbors watch where you haul your laundry, so lay a false trail.

These don't take a turn: try N, look, clues, help, quit.

=== Round 1 of 12 ===
               [ YOU ]                      [ Bruno ]
   .----+---->----+---->----+---->----+---->----+---->----+----.

  (O)                                                         (O)

   '----+----<----+----<----+----<----+----<----+----<----+----'
               [ Dov ]                       [ Cleo ]
You love Bruno. Delivered: 0. Left to peg: 6 garments, 3 notes.
Your move? (note, decoy, haul N, search)
You peg up a shirt.
Press Enter to hide your turn.
<wipe>
Pass the keyboard to Bruno. Bruno, type your name.
You are Bruno. You, Cleo, Dov and Ada share one looped clothesline, and each
of you secretly loves a different neighbor. Each turn, do one thing:

  note     peg up a garment with one of your 3 love notes inside
  decoy    peg up an empty one, which looks just the same
  haul N   move the whole line: +1 to +3 with the arrows, -1 to -3 against
  search   take down what hangs outside your window, and keep any note in it

A note is secretly delivered when anyone's haul STOPS it at the right window.
After 12 rounds, everyone guesses who loves whom. Each delivered note
scores 3, and each rival's sweetheart that you name scores 2.
The neighbors watch where you haul your laundry, so lay a false trail.

These don't take a turn: try N, look, clues, help, quit.

Ada pegs up a shirt.

=== Round 1 of 12 ===
               [ Ada ]                       [ YOU ]
   .----+---->----+---->----+---->----+---->----+---->----+----.
               A:shirt
  (O)                                                         (O)

   '----+----<----+----<----+----<----+----<----+----<----+----'
               [ Dov ]                       [ Cleo ]
You love Dov. Delivered: 0. Left to peg: 6 garments, 3 notes.
Your move? (note, decoy, haul N, search)
You peg up a shirt.
Press Enter to hide your turn.
<wipe>
Pass the keyboard to Cleo. Cleo, type your name.
You are Cleo. You, Dov, Ada and Bruno share one looped clothesline, and each
of you secretly loves a different neighbor. Each turn, do one thing:

  note     peg up a garment with one of your 3 love notes inside
  decoy    peg up an empty one, which looks just the same
  haul N   move the whole line: +1 to +3 with the arrows, -1 to -3 against
  search   take down what hangs outside your window, and keep any note in it

A note is secretly delivered when anyone's haul STOPS it at the right window.
After 12 rounds, everyone guesses who loves whom. Each delivered note
scores 3, and each rival's sweetheart that you name scores 2.
The neighbors watch where you haul your laundry, so lay a false trail.

These don't take a turn: try N, look, clues, help, quit.

Ada pegs up a shirt.
Bruno pegs up a shirt.

=== Round 1 of 12 ===
               [ Ada ]                      [ Bruno ]
   .----+---->----+---->----+---->----+---->----+---->----+----.
               A:shirt                       B:shirt
  (O)                                                         (O)

   '----+----<----+----<----+----<----+----<----+----<----+----'
               [ Dov ]                       [ YOU ]
You love Ada. Delivered: 0. Left to peg: 6 garments, 3 notes.
Your move? (note, decoy, haul N, search)
You peg up a shirt.
Press Enter to hide your turn.
<wipe>
Pass the keyboard to Dov. Dov, type your name.
You are Dov. You, Ada, Bruno and Cleo share one looped clothesline, and each
of you secretly loves a different neighbor. Each turn, do one thing:

  note     peg up a garment with one of your 3 love notes inside
  decoy    peg up an empty one, which looks just the same
  haul N   move the whole line: +1 to +3 with the arrows, -1 to -3 against
  search   take down what hangs outside your window, and keep any note in it

A note is secretly delivered when anyone's haul STOPS it at the right window.
After 12 rounds, everyone guesses who loves whom. Each delivered note
scores 3, and each rival's sweetheart that you name scores 2.
The neighbors watch where you haul your laundry, so lay a false trail.

These don't take a turn: try N, look, clues, help, quit.

Ada pegs up a shirt.
Bruno pegs up a shirt.
Cleo pegs up a shirt.

=== Round 1 of 12 ===
               [ Ada ]                      [ Bruno ]
   .----+---->----+---->----+---->----+---->----+---->----+----.
               A:shirt                       B:shirt
  (O)                                                         (O)
                                             C:shirt
   '----+----<----+----<----+----<----+----<----+----<----+----'
               [ YOU ]                       [ Cleo ]
You love Cleo. Delivered: 0. Left to peg: 6 garments, 3 notes.
Your move? (note, decoy, haul N, search)
You peg up a shirt.
Press Enter to hide your turn.
<wipe>
Pass the keyboard to Ada. Ada, type your name.
Bruno pegs up a shirt.
Cleo pegs up a shirt.
Dov pegs up a shirt.

=== Round 2 of 12 ===
               [ YOU ]                      [ Bruno ]
   .----+---->----+---->----+---->----+---->----+---->----+----.
               my:shirt                      B:shirt
  (O)                                                         (O)
               D:shirt                       C:shirt
   '----+----<----+----<----+----<----+----<----+----<----+----'
               [ Dov ]                       [ Cleo ]
You love Bruno. Delivered: 0. Left to peg: 5 garments, 2 notes.
The note in your shirt has +3 to go (one haul).
Your move? (note, decoy, haul N, search)
If you haul +3:
    Dov's shirt would stop at your window
    your shirt would stop at Bruno's window, delivering a note
    Bruno's shirt would stop at Cleo's window
    Cleo's shirt would stop at Dov's window
Your move? (note, decoy, haul N, search)
If you haul -3:
    Bruno's shirt would stop at your window
    Cleo's shirt would stop at Bruno's window
    Dov's shirt would stop at Cleo's window
    your shirt would stop at Dov's window
Your move? (note, decoy, haul N, search)
If you haul +1:
    nothing would stop at a window
Your move? (note, decoy, haul N, search)
You haul +3.
    Dov's shirt stops at your window
    your shirt stops at Bruno's window
    Bruno's shirt stops at Cleo's window
    Cleo's shirt stops at Dov's window
  * Unseen, your note slips in at Bruno's window. Delivered!
Press Enter to hide your turn.
<wipe>
Pass the keyboard to Bruno. Bruno, type your name.
Cleo pegs up a shirt.
Dov pegs up a shirt.
Ada hauls +3.
    Ada's shirt stops at your window
    your shirt stops at Cleo's window
    Cleo's shirt stops at Dov's window
    Dov's shirt stops at Ada's window

=== Round 2 of 12 ===
               [ Ada ]                       [ YOU ]
   .----+---->----+---->----+---->----+---->----+---->----+----.
               D:shirt                       A:shirt
  (O)                                                         (O)
               C:shirt                       my:shirt
   '----+----<----+----<----+----<----+----<----+----<----+----'
               [ Dov ]                       [ Cleo ]
You love Dov. Delivered: 0. Left to peg: 5 garments, 3 notes.
Your move? (note, decoy, haul N, search)
You haul -1.
Press Enter to hide your turn.
<wipe>
Pass the keyboard to Cleo. Cleo, type your name.
Dov pegs up a shirt.
Ada hauls +3.
    Bruno's shirt stops at your window
    your shirt stops at Dov's window
    Dov's shirt stops at Ada's window
    Ada's shirt stops at Bruno's window
Bruno hauls -1.

=== Round 2 of 12 ===
               [ Ada ]                      [ Bruno ]
   .----+---->----+---->----+---->----+---->----+---->----+----.
     D:shirt                       A:shirt
  (O)                                                         (O)
                         my:shirt                      B:shirt
   '----+----<----+----<----+----<----+----<----+----<----+----'
               [ Dov ]                       [ YOU ]
You love Ada. Delivered: 0. Left to peg: 5 garments, 3 notes.
Your move? (note, decoy, haul N, search)
You haul -1.
Press Enter to hide your turn.
<wipe>
Pass the keyboard to Dov. Dov, type your name.
Ada hauls +3.
    Cleo's shirt stops at your window
    your shirt stops at Ada's window
    Ada's shirt stops at Bruno's window
    Bruno's shirt stops at Cleo's window
Bruno hauls -1.
Cleo hauls -1.

=== Round 2 of 12 ===
               [ Ada ]                      [ Bruno ]
   .----+---->----+---->----+---->----+---->----+---->----+----.
                         A:shirt                       B:shirt
  (O)                                                         (O)
     my:shirt                      C:shirt
   '----+----<----+----<----+----<----+----<----+----<----+----'
               [ YOU ]                       [ Cleo ]
You love Cleo. Delivered: 0. Left to peg: 5 garments, 3 notes.
Your move? (note, decoy, haul N, search)
You haul -1.
    your shirt stops at your window
    Ada's shirt stops at Ada's window
    Bruno's shirt stops at Bruno's window
    Cleo's shirt stops at Cleo's window
Press Enter to hide your turn.
<wipe>
Pass the keyboard to Ada. Ada, type your name.
Bruno hauls -1.
Cleo hauls -1.
Dov hauls -1.
    your shirt stops at your window
    Bruno's shirt stops at Bruno's window
    Cleo's shirt stops at Cleo's window
    Dov's shirt stops at Dov's window

=== Round 3 of 12 ===
               [ YOU ]                      [ Bruno ]
   .----+---->----+---->----+---->----+---->----+---->----+----.
               my:shirt                      B:shirt
  (O)                                                         (O)
               D:shirt                       C:shirt
   '----+----<----+----<----+----<----+----<----+----<----+----'
               [ Dov ]                       [ Cleo ]
You love Bruno. Delivered: 1. Left to peg: 5 garments, 2 notes.
Your move? (note, decoy, haul N, search)
If you haul +3:
    Dov's shirt would stop at your window
    your shirt would stop at Bruno's window
    Bruno's shirt would stop at Cleo's window
    Cleo's shirt would stop at Dov's window
Your move? (note, decoy, haul N, search)
If you haul -3:
    Bruno's shirt would stop at your window
    Cleo's shirt would stop at Bruno's window
    Dov's shirt would stop at Cleo's window
    your shirt would stop at Dov's window
Your move? (note, decoy, haul N, search)

=== Round 3 of 12 ===
               [ YOU ]                      [ Bruno ]
   .----+---->----+---->----+---->----+---->----+---->----+----.
               my:shirt                      B:shirt
  (O)                                                         (O)
               D:shirt                       C:shirt
   '----+----<----+----<----+----<----+----<----+----<----+----'
               [ Dov ]                       [ Cleo ]
You love Bruno. Delivered: 1. Left to peg: 5 garments, 2 notes.
Your move? (note, decoy, haul N, search)
<wipe>
You close your shutters, and everyone keeps their secrets.
(To play this deal again: --seed 4 --players ada,bruno,cleo,dov)
