NOTES ON THE CLOTHESLINE

Pass the keyboard to Ada. Ada, type your name.
You are Ada. You, Bruno, Cleo and Dov share one looped clothesline, and each
of you secretly loves a different neighbor. Each turn, do one thing:

  note     peg up a garment with one of your 3 love notes inside
  decoy    peg up an empty one, which looks just the same
  haul N   move the whole line: +1 to +3 with the arrows, -1 to -3 against
  search   take down what hangs outside your window, and keep any note in it

A note is secretly delivered when anyone's haul STOPS it at the right window.
After 12 rounds, everyone guesses who loves whom. Each delivered note
scores 3, and each rival's sweetheart that you name scores 2.
The neighbors watch where you haul your laundry, so lay a false trail.

These don't take a turn: try N, look, clues, help, quit.

=== Round 1 of 12 ===
               [ YOU ]                      [ Bruno ]
   .----+---->----+---->----+---->----+---->----+---->----+----.

  (O)                                                         (O)

   '----+----<----+----<----+----<----+----<----+----<----+----'
               [ Dov ]                       [ Cleo ]
You love Bruno. Delivered: 0. Left to peg: 6 garments, 3 notes.
Your move? (note, decoy, haul N, search)
You peg up a shirt.
Press Enter to hide your turn.
<wipe>
Pass the keyboard to Bruno. Bruno, type your name.
You are Bruno. You, Cleo, Dov and Ada share one looped clothesline, and each
of you secretly loves a different neighbor. Each turn, do one thing:

  note     peg up a garment with one of your 3 love notes inside
  decoy    peg up an empty one, which looks just the same
  haul N   move the whole line: +1 to +3 with the arrows, -1 to -3 against
  search   take down what hangs outside your window, and keep any note in it

A note is secretly delivered when anyone's haul STOPS it at the right window.
After 12 rounds, everyone guesses who loves whom. Each delivered note
scores 3, and each rival's sweetheart that you name scores 2.
The neighbors watch where you haul your laundry, so lay a false trail.

These don't take a turn: try N, look, clues, help, quit.

Ada pegs up a shirt.

=== Round 1 of 12 ===
               [ Ada ]                       [ YOU ]
   .----+---->----+---->----+---->----+---->----+---->----+----.
               A:shirt
  (O)                                                         (O)

   '----+----<----+----<----+----<----+----<----+----<----+----'
               [ Dov ]                       [ Cleo ]
You love Dov. Delivered: 0. Left to peg: 6 garments, 3 notes.
Your move? (note, decoy, haul N, search)
You peg up a shirt.
Press Enter to hide your turn.
<wipe>
Pass the keyboard to Cleo. Cleo, type your name.
You are Cleo. You, Dov, Ada and Bruno share one looped clothesline, and each
of you secretly loves a different neighbor. Each turn, do one thing:

  note     peg up a garment with one of your 3 love notes inside
  decoy    peg up an empty one, which looks just the same
  haul N   move the whole line: +1 to +3 with the arrows, -1 to -3 against
  search   take down what hangs outside your window, and keep any note in it

A note is secretly delivered when anyone's haul STOPS it at the right window.
After 12 rounds, everyone guesses who loves whom. Each delivered note
scores 3, and each rival's sweetheart that you name scores 2.
The neighbors watch where you haul your laundry, so lay a false trail.

These don't take a turn: try N, look, clues, help, quit.

Ada pegs up a shirt.
Bruno pegs up a shirt.

=== Round 1 of 12 ===
               [ Ada ]                      [ Bruno ]
   .----+---->----+---->----+---->----+---->----+---->----+----.
               A:shirt                       B:shirt
  (O)                                                         (O)

   '----+----<----+----<----+----<----+----<----+----<----+----'
               [ Dov ]                       [ YOU ]
You love Ada. Delivered: 0. Left to peg: 6 garments, 3 notes.
Your move? (note, decoy, haul N, search)
You peg up a shirt.
Press Enter to hide your turn.
<wipe>
Pass the keyboard to Dov. Dov, type your name.
You are Dov. You, Ada, Bruno and Cleo share one looped clothesline, and each
of you secretly loves a different neighbor. Each turn, do one thing:

  note     peg up a garment with one of your 3 love notes inside
  decoy    peg up an empty one, which looks just the same
  haul N   move the whole line: +1 to +3 with the arrows, -1 to -3 against
  search   take down what hangs outside your window, and keep any note in it

A note is secretly delivered when anyone's haul STOPS it at the right window.
After 12 rounds, everyone guesses who loves whom. Each delivered note
scores 3, and each rival's sweetheart that you name scores 2.
The neighbors watch where you haul your laundry, so lay a false trail.

These don't take a turn: try N, look, clues, help, quit.

Ada pegs up a shirt.
Bruno pegs up a shirt.
Cleo pegs up a shirt.

=== Round 1 of 12 ===
               [ Ada ]                      [ Bruno ]
   .----+---->----+---->----+---->----+---->----+---->----+----.
               A:shirt                       B:shirt
  (O)                                                         (O)
                                             C:shirt
   '----+----<----+----<----+----<----+----<----+----<----+----'
               [ YOU ]                       [ Cleo ]
You love Cleo. Delivered: 0. Left to peg: 6 garments, 3 notes.
Your move? (note, decoy, haul N, search)
You peg up a shirt.
Press Enter to hide your turn.
<wipe>
Pass the keyboard to Ada. Ada, type your name.
Bruno pegs up a shirt.
Cleo pegs up a shirt.
Dov pegs up a shirt.

=== Round 2 of 12 ===
               [ YOU ]                      [ Bruno ]
   .----+---->----+---->----+---->----+---->----+---->----+----.
               my:shirt                      B:shirt
  (O)                                                         (O)
               D:shirt                       C:shirt
   '----+----<----+----<----+----<----+----<----+----<----+----'
               [ Dov ]                       [ Cleo ]
You love Bruno. Delivered: 0. Left to peg: 5 garments, 3 notes.
Your move? (note, decoy, haul N, search)
You haul +2.
Press Enter to hide your turn.
<wipe>
Pass the keyboard to Bruno. Bruno, type your name.
Cleo pegs up a shirt.
Dov pegs up a shirt.
Ada hauls +2.

=== Round 2 of 12 ===
               [ Ada ]                       [ YOU ]
   .----+---->----+---->----+---->----+---->----+---->----+----.
     D:shirt                       A:shirt
  (O)                                                         (O)
                         C:shirt                       my:shirt
   '----+----<----+----<----+----<----+----<----+----<----+----'
               [ Dov ]                       [ Cleo ]
You love Dov. Delivered: 0. Left to peg: 5 garments, 3 notes.
Your move? (note, decoy, haul N, search)
You haul +2.
Press Enter to hide your turn.
<wipe>
Pass the keyboard to Cleo. Cleo, type your name.
Dov pegs up a shirt.
Ada hauls +2.
Bruno hauls +2.

=== Round 2 of 12 ===
               [ Ada ]                      [ Bruno ]
   .----+---->----+---->----+---->----+---->----+---->----+----.
                         D:shirt                       A:shirt
  (O)                                                         (O)
     my:shirt                      B:shirt
   '----+----<----+----<----+----<----+----<----+----<----+----'
               [ Dov ]                       [ YOU ]
You love Ada. Delivered: 0. Left to peg: 5 garments, 2 notes.
The note in your shirt has +2 to go (one haul).
Your move? (note, decoy, haul N, search)
If you haul -1:
    Bruno's shirt would stop at your window
    your shirt would stop at Dov's window
    Dov's shirt would stop at Ada's window
    Ada's shirt would stop at Bruno's window
Your move? (note, decoy, haul N, search)
If you haul +3:
    nothing would stop at a window
Your move? (note, decoy, haul N, search)
If you haul +2:
    Ada's shirt would stop at your window
    Bruno's shirt would stop at Dov's window
    your shirt would stop at Ada's window, delivering a note
    Dov's shirt would stop at Bruno's window
Your move? (note, decoy, haul N, search)
Nothing hangs outside your window.
Your move? (note, decoy, haul N, search)
You haul +2.
    Ada's shirt stops at your window
    Bruno's shirt stops at Dov's window
    your shirt stops at Ada's window
    Dov's shirt stops at Bruno's window
  * Unseen, your note slips in at Ada's window. Delivered!
Press Enter to hide your turn.
<wipe>
Pass the keyboard to Dov. Dov, type your name.
Ada hauls +2.
Bruno hauls +2.
Cleo hauls +2.
    Bruno's shirt stops at your window
    Cleo's shirt stops at Ada's window
    your shirt stops at Bruno's window
    Ada's shirt stops at Cleo's window

=== Round 2 of 12 ===
               [ Ada ]                      [ Bruno ]
   .----+---->----+---->----+---->----+---->----+---->----+----.
               C:shirt                       my:shirt
  (O)                                                         (O)
               B:shirt                       A:shirt
   '----+----<----+----<----+----<----+----<----+----<----+----'
               [ YOU ]                       [ Cleo ]
You love Cleo. Delivered: 0. Left to peg: 5 garments, 3 notes.
Your move? (note, decoy, haul N, search)
If you haul +3:
    Ada's shirt would stop at your window
    Bruno's shirt would stop at Ada's window
    Cleo's shirt would stop at Bruno's window
    your shirt would stop at Cleo's window
Your move? (note, decoy, haul N, search)
You take down Bruno's shirt and look inside.
  * It's empty.
Press Enter to hide your turn.
<wipe>
Pass the keyboard to Ada. Ada, type your name.
Bruno hauls +2.
Cleo hauls +2.
    Cleo's shirt stops at your window
    Dov's shirt stops at Bruno's window
    your shirt stops at Cleo's window
    Bruno's shirt stops at Dov's window
Dov takes down Bruno's shirt and looks inside.

=== Round 3 of 12 ===
               [ YOU ]                      [ Bruno ]
   .----+---->----+---->----+---->----+---->----+---->----+----.
               C:shirt                       D:shirt
  (O)                                                         (O)
                                             my:shirt
   '----+----<----+----<----+----<----+----<----+----<----+----'
               [ Dov ]                       [ Cleo ]
You love Bruno. Delivered: 0. Left to peg: 5 garments, 3 notes.
Your move? (note, decoy, haul N, search)
If you haul -3:
    Dov's shirt would stop at your window
    your shirt would stop at Bruno's window
    Cleo's shirt would stop at Dov's window
Your move? (note, decoy, haul N, search)
<wipe>
You close your shutters, and everyone keeps their secrets.
(To play this deal again: --seed 4 --players ada,bruno,cleo,dov)
