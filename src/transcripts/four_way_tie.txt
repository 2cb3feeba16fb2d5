NOTES ON THE CLOTHESLINE

Pass the keyboard to Ada. Ada, type your name.
You are Ada. You, Bruno, Cleo and Dov share one looped clothesline, and each
of you secretly loves a different neighbor. Each turn, do one thing:

  note     peg up a garment with one of your 3 love notes inside
  decoy    peg up an empty one, which looks just the same
  haul N   move the whole line: +1 to +3 with the arrows, -1 to -3 against
  search   take down what hangs outside your window, and keep any note in it

A note is secretly delivered when anyone's haul STOPS it at the right window.
After 12 rounds, everyone guesses who loves whom. Each delivered note
scores 3, and each rival's sweetheart that you name scores 2.
The neighbors watch where you haul your laundry, so lay a false trail.

These don't take a turn: try N, look, clues, help, quit.

=== Round 1 of 12 ===
               [ YOU ]                      [ Bruno ]
   .----+---->----+---->----+---->----+---->----+---->----+----.

  (O)                                                         (O)

   '----+----<----+----<----+----<----+----<----+----<----+----'
               [ Dov ]                       [ Cleo ]
You love Bruno. Delivered: 0. Left to peg: 6 garments, 3 notes.
Your move? (note, decoy, haul N, search)
You peg up a shirt.
Press Enter to hide your turn.
<wipe>
Pass the keyboard to Bruno. Bruno, type your name.
You are Bruno. You, Cleo, Dov and Ada share one looped clothesline, and each
of you secretly loves a different neighbor. Each turn, do one thing:

  note     peg up a garment with one of your 3 love notes inside
  decoy    peg up an empty one, which looks just the same
  haul N   move the whole line: +1 to +3 with the arrows, -1 to -3 against
  search   take down what hangs outside your window, and keep any note in it

A note is secretly delivered when anyone's haul STOPS it at the right window.
After 12 rounds, everyone guesses who loves whom. Each delivered note
scores 3, and each rival's sweetheart that you name scores 2.
The neighbors watch where you haul your laundry, so lay a false trail.

These don't take a turn: try N, look, clues, help, quit.

Ada pegs up a shirt.

=== Round 1 of 12 ===
               [ Ada ]                       [ YOU ]
   .----+---->----+---->----+---->----+---->----+---->----+----.
               A:shirt
  (O)                                                         (O)

   '----+----<----+----<----+----<----+----<----+----<----+----'
               [ Dov ]                       [ Cleo ]
You love Cleo. Delivered: 0. Left to peg: 6 garments, 3 notes.
Your move? (note, decoy, haul N, search)
You peg up a shirt.
Press Enter to hide your turn.
<wipe>
Pass the keyboard to Cleo. Cleo, type your name.
You are Cleo. You, Dov, Ada and Bruno share one looped clothesline, and each
of you secretly loves a different neighbor. Each turn, do one thing:

  note     peg up a garment with one of your 3 love notes inside
  decoy    peg up an empty one, which looks just the same
  haul N   move the whole line: +1 to +3 with the arrows, -1 to -3 against
  search   take down what hangs outside your window, and keep any note in it

A note is secretly delivered when anyone's haul STOPS it at the right window.
After 12 rounds, everyone guesses who loves whom. Each delivered note
scores 3, and each rival's sweetheart that you name scores 2.
The neighbors watch where you haul your laundry, so lay a false trail.

These don't take a turn: try N, look, clues, help, quit.

Ada pegs up a shirt.
Bruno pegs up a shirt.

=== Round 1 of 12 ===
               [ Ada ]                      [ Bruno ]
   .----+---->----+---->----+---->----+---->----+---->----+----.
               A:shirt                       B:shirt
  (O)                                                         (O)

   '----+----<----+----<----+----<----+----<----+----<----+----'
               [ Dov ]                       [ YOU ]
You love Dov. Delivered: 0. Left to peg: 6 garments, 3 notes.
Your move? (note, decoy, haul N, search)
You peg up a shirt.
Press Enter to hide your turn.
<wipe>
Pass the keyboard to Dov. Dov, type your name.
You are Dov. You, Ada, Bruno and Cleo share one looped clothesline, and each
of you secretly loves a different neighbor. Each turn, do one thing:

  note     peg up a garment with one of your 3 love notes inside
  decoy    peg up an empty one, which looks just the same
  haul N   move the whole line: +1 to +3 with the arrows, -1 to -3 against
  search   take down what hangs outside your window, and keep any note in it

A note is secretly delivered when anyone's haul STOPS it at the right window.
After 12 rounds, everyone guesses who loves whom. Each delivered note
scores 3, and each rival's sweetheart that you name scores 2.
The neighbors watch where you haul your laundry, so lay a false trail.

These don't take a turn: try N, look, clues, help, quit.

Ada pegs up a shirt.
Bruno pegs up a shirt.
Cleo pegs up a shirt.

=== Round 1 of 12 ===
               [ Ada ]                      [ Bruno ]
   .----+---->----+---->----+---->----+---->----+---->----+----.
               A:shirt                       B:shirt
  (O)                                                         (O)
                                             C:shirt
   '----+----<----+----<----+----<----+----<----+----<----+----'
               [ YOU ]                       [ Cleo ]
You love Ada. Delivered: 0. Left to peg: 6 garments, 3 notes.
Your move? (note, decoy, haul N, search)
You peg up a shirt.
Press Enter to hide your turn.
<wipe>
Pass the keyboard to Ada. Ada, type your name.
Bruno pegs up a shirt.
Cleo pegs up a shirt.
Dov pegs up a shirt.

=== Round 2 of 12 ===
               [ YOU ]                      [ Bruno ]
   .----+---->----+---->----+---->----+---->----+---->----+----.
               my:shirt                      B:shirt
  (O)                                                         (O)
               D:shirt                       C:shirt
   '----+----<----+----<----+----<----+----<----+----<----+----'
               [ Dov ]                       [ Cleo ]
You love Bruno. Delivered: 0. Left to peg: 5 garments, 2 notes.
The note in your shirt has +3 to go (one haul).
Your move? (note, decoy, haul N, search)
You haul +3.
    Dov's shirt stops at your window
    your shirt stops at Bruno's window
    Bruno's shirt stops at Cleo's window
    Cleo's shirt stops at Dov's window
  * Unseen, your note slips in at Bruno's window. Delivered!
Press Enter to hide your turn.
<wipe>
Pass the keyboard to Bruno. Bruno, type your name.
Cleo pegs up a shirt.
Dov pegs up a shirt.
Ada hauls +3.
    Ada's shirt stops at your window
    your shirt stops at Cleo's window
    Cleo's shirt stops at Dov's window
    Dov's shirt stops at Ada's window
  * Unseen, your note slips in at Cleo's window. Delivered!

=== Round 2 of 12 ===
               [ Ada ]                       [ YOU ]
   .----+---->----+---->----+---->----+---->----+---->----+----.
               D:shirt                       A:shirt
  (O)                                                         (O)
               C:shirt                       my:shirt
   '----+----<----+----<----+----<----+----<----+----<----+----'
               [ Dov ]                       [ Cleo ]
You love Cleo. Delivered: 1. Left to peg: 5 garments, 2 notes.
Your move? (note, decoy, haul N, search)
You haul -1.
Press Enter to hide your turn.
<wipe>
Pass the keyboard to Cleo. Cleo, type your name.
Dov pegs up a shirt.
Ada hauls +3.
    Bruno's shirt stops at your window
    your shirt stops at Dov's window
    Dov's shirt stops at Ada's window
    Ada's shirt stops at Bruno's window
  * Unseen, your note slips in at Dov's window. Delivered!
Bruno hauls -1.

=== Round 2 of 12 ===
               [ Ada ]                      [ Bruno ]
   .----+---->----+---->----+---->----+---->----+---->----+----.
     D:shirt                       A:shirt
  (O)                                                         (O)
                         my:shirt                      B:shirt
   '----+----<----+----<----+----<----+----<----+----<----+----'
               [ Dov ]                       [ YOU ]
You love Dov. Delivered: 1. Left to peg: 5 garments, 2 notes.
Your move? (note, decoy, haul N, search)
You haul +1.
    Bruno's shirt stops at your window
    your shirt stops at Dov's window
    Dov's shirt stops at Ada's window
    Ada's shirt stops at Bruno's window
Press Enter to hide your turn.
<wipe>
Pass the keyboard to Dov. Dov, type your name.
Ada hauls +3.
    Cleo's shirt stops at your window
    your shirt stops at Ada's window
    Ada's shirt stops at Bruno's window
    Bruno's shirt stops at Cleo's window
  * Unseen, your note slips in at Ada's window. Delivered!
Bruno hauls -1.
Cleo hauls +1.
    Cleo's shirt stops at your window
    your shirt stops at Ada's window
    Ada's shirt stops at Bruno's window
    Bruno's shirt stops at Cleo's window

=== Round 2 of 12 ===
               [ Ada ]                      [ Bruno ]
   .----+---->----+---->----+---->----+---->----+---->----+----.
               my:shirt                      A:shirt
  (O)                                                         (O)
               C:shirt                       B:shirt
   '----+----<----+----<----+----<----+----<----+----<----+----'
               [ YOU ]                       [ Cleo ]
You love Ada. Delivered: 1. Left to peg: 5 garments, 2 notes.
Your move? (note, decoy, haul N, search)
You haul -1.
Press Enter to hide your turn.
<wipe>
Pass the keyboard to Ada. Ada, type your name.
Bruno hauls -1.
Cleo hauls +1.
    Dov's shirt stops at your window
    your shirt stops at Bruno's window
    Bruno's shirt stops at Cleo's window
    Cleo's shirt stops at Dov's window
Dov hauls -1.

=== Round 3 of 12 ===
               [ YOU ]                      [ Bruno ]
   .----+---->----+---->----+---->----+---->----+---->----+----.
     D:shirt                       my:shirt
  (O)                                                         (O)
                         C:shirt                       B:shirt
   '----+----<----+----<----+----<----+----<----+----<----+----'
               [ Dov ]                       [ Cleo ]
You love Bruno. Delivered: 1. Left to peg: 5 garments, 2 notes.
Your move? (note, decoy, haul N, search)
You haul +1.
    Dov's shirt stops at your window
    your shirt stops at Bruno's window
    Bruno's shirt stops at Cleo's window
    Cleo's shirt stops at Dov's window
Press Enter to hide your turn.
<wipe>
Pass the keyboard to Bruno. Bruno, type your name.
Cleo hauls +1.
    Ada's shirt stops at your window
    your shirt stops at Cleo's window
    Cleo's shirt stops at Dov's window
    Dov's shirt stops at Ada's window
Dov hauls -1.
Ada hauls +1.
    Ada's shirt stops at your window
    your shirt stops at Cleo's window
    Cleo's shirt stops at Dov's window
    Dov's shirt stops at Ada's window

=== Round 3 of 12 ===
               [ Ada ]                       [ YOU ]
   .----+---->----+---->----+---->----+---->----+---->----+----.
               D:shirt                       A:shirt
  (O)                                                         (O)
               C:shirt                       my:shirt
   '----+----<----+----<----+----<----+----<----+----<----+----'
               [ Dov ]                       [ Cleo ]
You love Cleo. Delivered: 1. Left to peg: 5 garments, 2 notes.
Your move? (note, decoy, haul N, search)
You haul -1.
Press Enter to hide your turn.
<wipe>
Pass the keyboard to Cleo. Cleo, type your name.
Dov hauls -1.
Ada hauls +1.
    Bruno's shirt stops at your window
    your shirt stops at Dov's window
    Dov's shirt stops at Ada's window
    Ada's shirt stops at Bruno's window
Bruno hauls -1.

=== Round 3 of 12 ===
               [ Ada ]                      [ Bruno ]
   .----+---->----+---->----+---->----+---->----+---->----+----.
     D:shirt                       A:shirt
  (O)                                                         (O)
                         my:shirt                      B:shirt
   '----+----<----+----<----+----<----+----<----+----<----+----'
               [ Dov ]                       [ YOU ]
You love Dov. Delivered: 1. Left to peg: 5 garments, 2 notes.
Your move? (note, decoy, haul N, search)
You haul +1.
    Bruno's shirt stops at your window
    your shirt stops at Dov's window
    Dov's shirt stops at Ada's window
    Ada's shirt stops at Bruno's window
Press Enter to hide your turn.
<wipe>
Pass the keyboard to Dov. Dov, type your name.
Ada hauls +1.
    Cleo's shirt stops at your window
    your shirt stops at Ada's window
    Ada's shirt stops at Bruno's window
    Bruno's shirt stops at Cleo's window
Bruno hauls -1.
Cleo hauls +1.
    Cleo's shirt stops at your window
    your shirt stops at Ada's window
    Ada's shirt stops at Bruno's window
    Bruno's shirt stops at Cleo's window

=== Round 3 of 12 ===
               [ Ada ]                      [ Bruno ]
   .----+---->----+---->----+---->----+---->----+---->----+----.
               my:shirt                      A:shirt
  (O)                                                         (O)
               C:shirt                       B:shirt
   '----+----<----+----<----+----<----+----<----+----<----+----'
               [ YOU ]                       [ Cleo ]
You love Ada. Delivered: 1. Left to peg: 5 garments, 2 notes.
Your move? (note, decoy, haul N, search)
You haul -1.
Press Enter to hide your turn.
<wipe>
Pass the keyboard to Ada. Ada, type your name.
Bruno hauls -1.
Cleo hauls +1.
    Dov's shirt stops at your window
    your shirt stops at Bruno's window
    Bruno's shirt stops at Cleo's window
    Cleo's shirt stops at Dov's window
Dov hauls -1.

=== Round 4 of 12 ===
               [ YOU ]                      [ Bruno ]
   .----+---->----+---->----+---->----+---->----+---->----+----.
     D:shirt                       my:shirt
  (O)                                                         (O)
                         C:shirt                       B:shirt
   '----+----<----+----<----+----<----+----<----+----<----+----'
               [ Dov ]                       [ Cleo ]
You love Bruno. Delivered: 1. Left to peg: 5 garments, 2 notes.
Your move? (note, decoy, haul N, search)
You haul +1.
    Dov's shirt stops at your window
    your shirt stops at Bruno's window
    Bruno's shirt stops at Cleo's window
    Cleo's shirt stops at Dov's window
Press Enter to hide your turn.
<wipe>
Pass the keyboard to Bruno. Bruno, type your name.
Cleo hauls +1.
    Ada's shirt stops at your window
    your shirt stops at Cleo's window
    Cleo's shirt stops at Dov's window
    Dov's shirt stops at Ada's window
Dov hauls -1.
Ada hauls +1.
    Ada's shirt stops at your window
    your shirt stops at Cleo's window
    Cleo's shirt stops at Dov's window
    Dov's shirt stops at Ada's window

=== Round 4 of 12 ===
               [ Ada ]                       [ YOU ]
   .----+---->----+---->----+---->----+---->----+---->----+----.
               D:shirt                       A:shirt
  (O)                                                         (O)
               C:shirt                       my:shirt
   '----+----<----+----<----+----<----+----<----+----<----+----'
               [ Dov ]                       [ Cleo ]
You love Cleo. Delivered: 1. Left to peg: 5 garments, 2 notes.
Your move? (note, decoy, haul N, search)
You haul -1.
Press Enter to hide your turn.
<wipe>
Pass the keyboard to Cleo. Cleo, type your name.
Dov hauls -1.
Ada hauls +1.
    Bruno's shirt stops at your window
    your shirt stops at Dov's window
    Dov's shirt stops at Ada's window
    Ada's shirt stops at Bruno's window
Bruno hauls -1.

=== Round 4 of 12 ===
               [ Ada ]                      [ Bruno ]
   .----+---->----+---->----+---->----+---->----+---->----+----.
     D:shirt                       A:shirt
  (O)                                                         (O)
                         my:shirt                      B:shirt
   '----+----<----+----<----+----<----+----<----+----<----+----'
               [ Dov ]                       [ YOU ]
You love Dov. Delivered: 1. Left to peg: 5 garments, 2 notes.
Your move? (note, decoy, haul N, search)
You haul +1.
    Bruno's shirt stops at your window
    your shirt stops at Dov's window
    Dov's shirt stops at Ada's window
    Ada's shirt stops at Bruno's window
Press Enter to hide your turn.
<wipe>
Pass the keyboard to Dov. Dov, type your name.
Ada hauls +1.
    Cleo's shirt stops at your window
    your shirt stops at Ada's window
    Ada's shirt stops at Bruno's window
    Bruno's shirt stops at Cleo's window
Bruno hauls -1.
Cleo hauls +1.
    Cleo's shirt stops at your window
    your shirt stops at Ada's window
    Ada's shirt stops at Bruno's window
    Bruno's shirt stops at Cleo's window

=== Round 4 of 12 ===
               [ Ada ]                      [ Bruno ]
   .----+---->----+---->----+---->----+---->----+---->----+----.
               my:shirt                      A:shirt
  (O)                                                         (O)
               C:shirt                       B:shirt
   '----+----<----+----<----+----<----+----<----+----<----+----'
               [ YOU ]                       [ Cleo ]
You love Ada. Delivered: 1. Left to peg: 5 garments, 2 notes.
Your move? (note, decoy, haul N, search)
You haul -1.
Press Enter to hide your turn.
<wipe>
Pass the keyboard to Ada. Ada, type your name.
Bruno hauls -1.
Cleo hauls +1.
    Dov's shirt stops at your window
    your shirt stops at Bruno's window
    Bruno's shirt stops at Cleo's window
    Cleo's shirt stops at Dov's window
Dov hauls -1.

=== Round 5 of 12 ===
               [ YOU ]                      [ Bruno ]
   .----+---->----+---->----+---->----+---->----+---->----+----.
     D:shirt                       my:shirt
  (O)                                                         (O)
                         C:shirt                       B:shirt
   '----+----<----+----<----+----<----+----<----+----<----+----'
               [ Dov ]                       [ Cleo ]
You love Bruno. Delivered: 1. Left to peg: 5 garments, 2 notes.
Your move? (note, decoy, haul N, search)
You haul +1.
    Dov's shirt stops at your window
    your shirt stops at Bruno's window
    Bruno's shirt stops at Cleo's window
    Cleo's shirt stops at Dov's window
Press Enter to hide your turn.
<wipe>
Pass the keyboard to Bruno. Bruno, type your name.
Cleo hauls +1.
    Ada's shirt stops at your window
    your shirt stops at Cleo's window
    Cleo's shirt stops at Dov's window
    Dov's shirt stops at Ada's window
Dov hauls -1.
Ada hauls +1.
    Ada's shirt stops at your window
    your shirt stops at Cleo's window
    Cleo's shirt stops at Dov's window
    Dov's shirt stops at Ada's window

=== Round 5 of 12 ===
               [ Ada ]                       [ YOU ]
   .----+---->----+---->----+---->----+---->----+---->----+----.
               D:shirt                       A:shirt
  (O)                                                         (O)
               C:shirt                       my:shirt
   '----+----<----+----<----+----<----+----<----+----<----+----'
               [ Dov ]                       [ Cleo ]
You love Cleo. Delivered: 1. Left to peg: 5 garments, 2 notes.
Your move? (note, decoy, haul N, search)
You haul -1.
Press Enter to hide your turn.
<wipe>
Pass the keyboard to Cleo. Cleo, type your name.
Dov hauls -1.
Ada hauls +1.
    Bruno's shirt stops at your window
    your shirt stops at Dov's window
    Dov's shirt stops at Ada's window
    Ada's shirt stops at Bruno's window
Bruno hauls -1.

=== Round 5 of 12 ===
               [ Ada ]                      [ Bruno ]
   .----+---->----+---->----+---->----+---->----+---->----+----.
     D:shirt                       A:shirt
  (O)                                                         (O)
                         my:shirt                      B:shirt
   '----+----<----+----<----+----<----+----<----+----<----+----'
               [ Dov ]                       [ YOU ]
You love Dov. Delivered: 1. Left to peg: 5 garments, 2 notes.
Your move? (note, decoy, haul N, search)
You haul +1.
    Bruno's shirt stops at your window
    your shirt stops at Dov's window
    Dov's shirt stops at Ada's window
    Ada's shirt stops at Bruno's window
Press Enter to hide your turn.
<wipe>
Pass the keyboard to Dov. Dov, type your name.
Ada hauls +1.
    Cleo's shirt stops at your window
    your shirt stops at Ada's window
    Ada's shirt stops at Bruno's window
    Bruno's shirt stops at Cleo's window
Bruno hauls -1.
Cleo hauls +1.
    Cleo's shirt stops at your window
    your shirt stops at Ada's window
    Ada's shirt stops at Bruno's window
    Bruno's shirt stops at Cleo's window

=== Round 5 of 12 ===
               [ Ada ]                      [ Bruno ]
   .----+---->----+---->----+---->----+---->----+---->----+----.
               my:shirt                      A:shirt
  (O)                                                         (O)
               C:shirt                       B:shirt
   '----+----<----+----<----+----<----+----<----+----<----+----'
               [ YOU ]                       [ Cleo ]
You love Ada. Delivered: 1. Left to peg: 5 garments, 2 notes.
Your move? (note, decoy, haul N, search)
You haul -1.
Press Enter to hide your turn.
<wipe>
Pass the keyboard to Ada. Ada, type your name.
Bruno hauls -1.
Cleo hauls +1.
    Dov's shirt stops at your window
    your shirt stops at Bruno's window
    Bruno's shirt stops at Cleo's window
    Cleo's shirt stops at Dov's window
Dov hauls -1.

=== Round 6 of 12 ===
               [ YOU ]                      [ Bruno ]
   .----+---->----+---->----+---->----+---->----+---->----+----.
     D:shirt                       my:shirt
  (O)                                                         (O)
                         C:shirt                       B:shirt
   '----+----<----+----<----+----<----+----<----+----<----+----'
               [ Dov ]                       [ Cleo ]
You love Bruno. Delivered: 1. Left to peg: 5 garments, 2 notes.
Your move? (note, decoy, haul N, search)
You haul +1.
    Dov's shirt stops at your window
    your shirt stops at Bruno's window
    Bruno's shirt stops at Cleo's window
    Cleo's shirt stops at Dov's window
Press Enter to hide your turn.
<wipe>
Pass the keyboard to Bruno. Bruno, type your name.
Cleo hauls +1.
    Ada's shirt stops at your window
    your shirt stops at Cleo's window
    Cleo's shirt stops at Dov's window
    Dov's shirt stops at Ada's window
Dov hauls -1.
Ada hauls +1.
    Ada's shirt stops at your window
    your shirt stops at Cleo's window
    Cleo's shirt stops at Dov's window
    Dov's shirt stops at Ada's window

=== Round 6 of 12 ===
               [ Ada ]                       [ YOU ]
   .----+---->----+---->----+---->----+---->----+---->----+----.
               D:shirt                       A:shirt
  (O)                                                         (O)
               C:shirt                       my:shirt
   '----+----<----+----<----+----<----+----<----+----<----+----'
               [ Dov ]                       [ Cleo ]
You love Cleo. Delivered: 1. Left to peg: 5 garments, 2 notes.
Your move? (note, decoy, haul N, search)
You haul -1.
Press Enter to hide your turn.
<wipe>
Pass the keyboard to Cleo. Cleo, type your name.
Dov hauls -1.
Ada hauls +1.
    Bruno's shirt stops at your window
    your shirt stops at Dov's window
    Dov's shirt stops at Ada's window
    Ada's shirt stops at Bruno's window
Bruno hauls -1.

=== Round 6 of 12 ===
               [ Ada ]                      [ Bruno ]
   .----+---->----+---->----+---->----+---->----+---->----+----.
     D:shirt                       A:shirt
  (O)                                                         (O)
                         my:shirt                      B:shirt
   '----+----<----+----<----+----<----+----<----+----<----+----'
               [ Dov ]                       [ YOU ]
You love Dov. Delivered: 1. Left to peg: 5 garments, 2 notes.
Your move? (note, decoy, haul N, search)
You haul +1.
    Bruno's shirt stops at your window
    your shirt stops at Dov's window
    Dov's shirt stops at Ada's window
    Ada's shirt stops at Bruno's window
Press Enter to hide your turn.
<wipe>
Pass the keyboard to Dov. Dov, type your name.
Ada hauls +1.
    Cleo's shirt stops at your window
    your shirt stops at Ada's window
    Ada's shirt stops at Bruno's window
    Bruno's shirt stops at Cleo's window
Bruno hauls -1.
Cleo hauls +1.
    Cleo's shirt stops at your window
    your shirt stops at Ada's window
    Ada's shirt stops at Bruno's window
    Bruno's shirt stops at Cleo's window

=== Round 6 of 12 ===
               [ Ada ]                      [ Bruno ]
   .----+---->----+---->----+---->----+---->----+---->----+----.
               my:shirt                      A:shirt
  (O)                                                         (O)
               C:shirt                       B:shirt
   '----+----<----+----<----+----<----+----<----+----<----+----'
               [ YOU ]                       [ Cleo ]
You love Ada. Delivered: 1. Left to peg: 5 garments, 2 notes.
Your move? (note, decoy, haul N, search)
You haul -1.
Press Enter to hide your turn.
<wipe>
Pass the keyboard to Ada. Ada, type your name.
Bruno hauls -1.
Cleo hauls +1.
    Dov's shirt stops at your window
    your shirt stops at Bruno's window
    Bruno's shirt stops at Cleo's window
    Cleo's shirt stops at Dov's window
Dov hauls -1.

=== Round 7 of 12 ===
               [ YOU ]                      [ Bruno ]
   .----+---->----+---->----+---->----+---->----+---->----+----.
     D:shirt                       my:shirt
  (O)                                                         (O)
                         C:shirt                       B:shirt
   '----+----<----+----<----+----<----+----<----+----<----+----'
               [ Dov ]                       [ Cleo ]
You love Bruno. Delivered: 1. Left to peg: 5 garments, 2 notes.
Your move? (note, decoy, haul N, search)
You haul +1.
    Dov's shirt stops at your window
    your shirt stops at Bruno's window
    Bruno's shirt stops at Cleo's window
    Cleo's shirt stops at Dov's window
Press Enter to hide your turn.
<wipe>
Pass the keyboard to Bruno. Bruno, type your name.
Cleo hauls +1.
    Ada's shirt stops at your window
    your shirt stops at Cleo's window
    Cleo's shirt stops at Dov's window
    Dov's shirt stops at Ada's window
Dov hauls -1.
Ada hauls +1.
    Ada's shirt stops at your window
    your shirt stops at Cleo's window
    Cleo's shirt stops at Dov's window
    Dov's shirt stops at Ada's window

=== Round 7 of 12 ===
               [ Ada ]                       [ YOU ]
   .----+---->----+---->----+---->----+---->----+---->----+----.
               D:shirt                       A:shirt
  (O)                                                         (O)
               C:shirt                       my:shirt
   '----+----<----+----<----+----<----+----<----+----<----+----'
               [ Dov ]                       [ Cleo ]
You love Cleo. Delivered: 1. Left to peg: 5 garments, 2 notes.
Your move? (note, decoy, haul N, search)
You haul -1.
Press Enter to hide your turn.
<wipe>
Pass the keyboard to Cleo. Cleo, type your name.
Dov hauls -1.
Ada hauls +1.
    Bruno's shirt stops at your window
    your shirt stops at Dov's window
    Dov's shirt stops at Ada's window
    Ada's shirt stops at Bruno's window
Bruno hauls -1.

=== Round 7 of 12 ===
               [ Ada ]                      [ Bruno ]
   .----+---->----+---->----+---->----+---->----+---->----+----.
     D:shirt                       A:shirt
  (O)                                                         (O)
                         my:shirt                      B:shirt
   '----+----<----+----<----+----<----+----<----+----<----+----'
               [ Dov ]                       [ YOU ]
You love Dov. Delivered: 1. Left to peg: 5 garments, 2 notes.
Your move? (note, decoy, haul N, search)
You haul +1.
    Bruno's shirt stops at your window
    your shirt stops at Dov's window
    Dov's shirt stops at Ada's window
    Ada's shirt stops at Bruno's window
Press Enter to hide your turn.
<wipe>
Pass the keyboard to Dov. Dov, type your name.
Ada hauls +1.
    Cleo's shirt stops at your window
    your shirt stops at Ada's window
    Ada's shirt stops at Bruno's window
    Bruno's shirt stops at Cleo's window
Bruno hauls -1.
Cleo hauls +1.
    Cleo's shirt stops at your window
    your shirt stops at Ada's window
    Ada's shirt stops at Bruno's window
    Bruno's shirt stops at Cleo's window

=== Round 7 of 12 ===
               [ Ada ]                      [ Bruno ]
   .----+---->----+---->----+---->----+---->----+---->----+----.
               my:shirt                      A:shirt
  (O)                                                         (O)
               C:shirt                       B:shirt
   '----+----<----+----<----+----<----+----<----+----<----+----'
               [ YOU ]                       [ Cleo ]
You love Ada. Delivered: 1. Left to peg: 5 garments, 2 notes.
Your move? (note, decoy, haul N, search)
You haul -1.
Press Enter to hide your turn.
<wipe>
Pass the keyboard to Ada. Ada, type your name.
Bruno hauls -1.
Cleo hauls +1.
    Dov's shirt stops at your window
    your shirt stops at Bruno's window
    Bruno's shirt stops at Cleo's window
    Cleo's shirt stops at Dov's window
Dov hauls -1.

=== Round 8 of 12 ===
               [ YOU ]                      [ Bruno ]
   .----+---->----+---->----+---->----+---->----+---->----+----.
     D:shirt                       my:shirt
  (O)                                                         (O)
                         C:shirt                       B:shirt
   '----+----<----+----<----+----<----+----<----+----<----+----'
               [ Dov ]                       [ Cleo ]
You love Bruno. Delivered: 1. Left to peg: 5 garments, 2 notes.
Your move? (note, decoy, haul N, search)
You haul +1.
    Dov's shirt stops at your window
    your shirt stops at Bruno's window
    Bruno's shirt stops at Cleo's window
    Cleo's shirt stops at Dov's window
Press Enter to hide your turn.
<wipe>
Pass the keyboard to Bruno. Bruno, type your name.
Cleo hauls +1.
    Ada's shirt stops at your window
    your shirt stops at Cleo's window
    Cleo's shirt stops at Dov's window
    Dov's shirt stops at Ada's window
Dov hauls -1.
Ada hauls +1.
    Ada's shirt stops at your window
    your shirt stops at Cleo's window
    Cleo's shirt stops at Dov's window
    Dov's shirt stops at Ada's window

=== Round 8 of 12 ===
               [ Ada ]                       [ YOU ]
   .----+---->----+---->----+---->----+---->----+---->----+----.
               D:shirt                       A:shirt
  (O)                                                         (O)
               C:shirt                       my:shirt
   '----+----<----+----<----+----<----+----<----+----<----+----'
               [ Dov ]                       [ Cleo ]
You love Cleo. Delivered: 1. Left to peg: 5 garments, 2 notes.
Your move? (note, decoy, haul N, search)
You haul -1.
Press Enter to hide your turn.
<wipe>
Pass the keyboard to Cleo. Cleo, type your name.
Dov hauls -1.
Ada hauls +1.
    Bruno's shirt stops at your window
    your shirt stops at Dov's window
    Dov's shirt stops at Ada's window
    Ada's shirt stops at Bruno's window
Bruno hauls -1.

=== Round 8 of 12 ===
               [ Ada ]                      [ Bruno ]
   .----+---->----+---->----+---->----+---->----+---->----+----.
     D:shirt                       A:shirt
  (O)                                                         (O)
                         my:shirt                      B:shirt
   '----+----<----+----<----+----<----+----<----+----<----+----'
               [ Dov ]                       [ YOU ]
You love Dov. Delivered: 1. Left to peg: 5 garments, 2 notes.
Your move? (note, decoy, haul N, search)
You haul +1.
    Bruno's shirt stops at your window
    your shirt stops at Dov's window
    Dov's shirt stops at Ada's window
    Ada's shirt stops at Bruno's window
Press Enter to hide your turn.
<wipe>
Pass the keyboard to Dov. Dov, type your name.
Ada hauls +1.
    Cleo's shirt stops at your window
    your shirt stops at Ada's window
    Ada's shirt stops at Bruno's window
    Bruno's shirt stops at Cleo's window
Bruno hauls -1.
Cleo hauls +1.
    Cleo's shirt stops at your window
    your shirt stops at Ada's window
    Ada's shirt stops at Bruno's window
    Bruno's shirt stops at Cleo's window

=== Round 8 of 12 ===
               [ Ada ]                      [ Bruno ]
   .----+---->----+---->----+---->----+---->----+---->----+----.
               my:shirt                      A:shirt
  (O)                                                         (O)
               C:shirt                       B:shirt
   '----+----<----+----<----+----<----+----<----+----<----+----'
               [ YOU ]                       [ Cleo ]
You love Ada. Delivered: 1. Left to peg: 5 garments, 2 notes.
Your move? (note, decoy, haul N, search)
You haul -1.
Press Enter to hide your turn.
<wipe>
Pass the keyboard to Ada. Ada, type your name.
Bruno hauls -1.
Cleo hauls +1.
    Dov's shirt stops at your window
    your shirt stops at Bruno's window
    Bruno's shirt stops at Cleo's window
    Cleo's shirt stops at Dov's window
Dov hauls -1.

=== Round 9 of 12 ===
               [ YOU ]                      [ Bruno ]
   .----+---->----+---->----+---->----+---->----+---->----+----.
     D:shirt                       my:shirt
  (O)                                                         (O)
                         C:shirt                       B:shirt
   '----+----<----+----<----+----<----+----<----+----<----+----'
               [ Dov ]                       [ Cleo ]
You love Bruno. Delivered: 1. Left to peg: 5 garments, 2 notes.
Your move? (note, decoy, haul N, search)
You haul +1.
    Dov's shirt stops at your window
    your shirt stops at Bruno's window
    Bruno's shirt stops at Cleo's window
    Cleo's shirt stops at Dov's window
Press Enter to hide your turn.
<wipe>
Pass the keyboard to Bruno. Bruno, type your name.
Cleo hauls +1.
    Ada's shirt stops at your window
    your shirt stops at Cleo's window
    Cleo's shirt stops at Dov's window
    Dov's shirt stops at Ada's window
Dov hauls -1.
Ada hauls +1.
    Ada's shirt stops at your window
    your shirt stops at Cleo's window
    Cleo's shirt stops at Dov's window
    Dov's shirt stops at Ada's window

=== Round 9 of 12 ===
               [ Ada ]                       [ YOU ]
   .----+---->----+---->----+---->----+---->----+---->----+----.
               D:shirt                       A:shirt
  (O)                                                         (O)
               C:shirt                       my:shirt
   '----+----<----+----<----+----<----+----<----+----<----+----'
               [ Dov ]                       [ Cleo ]
You love Cleo. Delivered: 1. Left to peg: 5 garments, 2 notes.
Your move? (note, decoy, haul N, search)
You haul -1.
Press Enter to hide your turn.
<wipe>
Pass the keyboard to Cleo. Cleo, type your name.
Dov hauls -1.
Ada hauls +1.
    Bruno's shirt stops at your window
    your shirt stops at Dov's window
    Dov's shirt stops at Ada's window
    Ada's shirt stops at Bruno's window
Bruno hauls -1.

=== Round 9 of 12 ===
               [ Ada ]                      [ Bruno ]
   .----+---->----+---->----+---->----+---->----+---->----+----.
     D:shirt                       A:shirt
  (O)                                                         (O)
                         my:shirt                      B:shirt
   '----+----<----+----<----+----<----+----<----+----<----+----'
               [ Dov ]                       [ YOU ]
You love Dov. Delivered: 1. Left to peg: 5 garments, 2 notes.
Your move? (note, decoy, haul N, search)
You haul +1.
    Bruno's shirt stops at your window
    your shirt stops at Dov's window
    Dov's shirt stops at Ada's window
    Ada's shirt stops at Bruno's window
Press Enter to hide your turn.
<wipe>
Pass the keyboard to Dov. Dov, type your name.
Ada hauls +1.
    Cleo's shirt stops at your window
    your shirt stops at Ada's window
    Ada's shirt stops at Bruno's window
    Bruno's shirt stops at Cleo's window
Bruno hauls -1.
Cleo hauls +1.
    Cleo's shirt stops at your window
    your shirt stops at Ada's window
    Ada's shirt stops at Bruno's window
    Bruno's shirt stops at Cleo's window

=== Round 9 of 12 ===
               [ Ada ]                      [ Bruno ]
   .----+---->----+---->----+---->----+---->----+---->----+----.
               my:shirt                      A:shirt
  (O)                                                         (O)
               C:shirt                       B:shirt
   '----+----<----+----<----+----<----+----<----+----<----+----'
               [ YOU ]                       [ Cleo ]
You love Ada. Delivered: 1. Left to peg: 5 garments, 2 notes.
Your move? (note, decoy, haul N, search)
You haul -1.
Press Enter to hide your turn.
<wipe>
Pass the keyboard to Ada. Ada, type your name.
Bruno hauls -1.
Cleo hauls +1.
    Dov's shirt stops at your window
    your shirt stops at Bruno's window
    Bruno's shirt stops at Cleo's window
    Cleo's shirt stops at Dov's window
Dov hauls -1.

=== Round 10 of 12 ===
               [ YOU ]                      [ Bruno ]
   .----+---->----+---->----+---->----+---->----+---->----+----.
     D:shirt                       my:shirt
  (O)                                                         (O)
                         C:shirt                       B:shirt
   '----+----<----+----<----+----<----+----<----+----<----+----'
               [ Dov ]                       [ Cleo ]
You love Bruno. Delivered: 1. Left to peg: 5 garments, 2 notes.
Your move? (note, decoy, haul N, search)
You haul +1.
    Dov's shirt stops at your window
    your shirt stops at Bruno's window
    Bruno's shirt stops at Cleo's window
    Cleo's shirt stops at Dov's window
Press Enter to hide your turn.
<wipe>
Pass the keyboard to Bruno. Bruno, type your name.
Cleo hauls +1.
    Ada's shirt stops at your window
    your shirt stops at Cleo's window
    Cleo's shirt stops at Dov's window
    Dov's shirt stops at Ada's window
Dov hauls -1.
Ada hauls +1.
    Ada's shirt stops at your window
    your shirt stops at Cleo's window
    Cleo's shirt stops at Dov's window
    Dov's shirt stops at Ada's window

=== Round 10 of 12 ===
               [ Ada ]                       [ YOU ]
   .----+---->----+---->----+---->----+---->----+---->----+----.
               D:shirt                       A:shirt
  (O)                                                         (O)
               C:shirt                       my:shirt
   '----+----<----+----<----+----<----+----<----+----<----+----'
               [ Dov ]                       [ Cleo ]
You love Cleo. Delivered: 1. Left to peg: 5 garments, 2 notes.
Your move? (note, decoy, haul N, search)
You haul -1.
Press Enter to hide your turn.
<wipe>
Pass the keyboard to Cleo. Cleo, type your name.
Dov hauls -1.
Ada hauls +1.
    Bruno's shirt stops at your window
    your shirt stops at Dov's window
    Dov's shirt stops at Ada's window
    Ada's shirt stops at Bruno's window
Bruno hauls -1.

=== Round 10 of 12 ===
               [ Ada ]                      [ Bruno ]
   .----+---->----+---->----+---->----+---->----+---->----+----.
     D:shirt                       A:shirt
  (O)                                                         (O)
                         my:shirt                      B:shirt
   '----+----<----+----<----+----<----+----<----+----<----+----'
               [ Dov ]                       [ YOU ]
You love Dov. Delivered: 1. Left to peg: 5 garments, 2 notes.
Your move? (note, decoy, haul N, search)
You haul +1.
    Bruno's shirt stops at your window
    your shirt stops at Dov's window
    Dov's shirt stops at Ada's window
    Ada's shirt stops at Bruno's window
Press Enter to hide your turn.
<wipe>
Pass the keyboard to Dov. Dov, type your name.
Ada hauls +1.
    Cleo's shirt stops at your window
    your shirt stops at Ada's window
    Ada's shirt stops at Bruno's window
    Bruno's shirt stops at Cleo's window
Bruno hauls -1.
Cleo hauls +1.
    Cleo's shirt stops at your window
    your shirt stops at Ada's window
    Ada's shirt stops at Bruno's window
    Bruno's shirt stops at Cleo's window

=== Round 10 of 12 ===
               [ Ada ]                      [ Bruno ]
   .----+---->----+---->----+---->----+---->----+---->----+----.
               my:shirt                      A:shirt
  (O)                                                         (O)
               C:shirt                       B:shirt
   '----+----<----+----<----+----<----+----<----+----<----+----'
               [ YOU ]                       [ Cleo ]
You love Ada. Delivered: 1. Left to peg: 5 garments, 2 notes.
Your move? (note, decoy, haul N, search)
You haul -1.
Press Enter to hide your turn.
<wipe>
Pass the keyboard to Ada. Ada, type your name.
Bruno hauls -1.
Cleo hauls +1.
    Dov's shirt stops at your window
    your shirt stops at Bruno's window
    Bruno's shirt stops at Cleo's window
    Cleo's shirt stops at Dov's window
Dov hauls -1.

=== Round 11 of 12 ===
               [ YOU ]                      [ Bruno ]
   .----+---->----+---->----+---->----+---->----+---->----+----.
     D:shirt                       my:shirt
  (O)                                                         (O)
                         C:shirt                       B:shirt
   '----+----<----+----<----+----<----+----<----+----<----+----'
               [ Dov ]                       [ Cleo ]
You love Bruno. Delivered: 1. Left to peg: 5 garments, 2 notes.
Your move? (note, decoy, haul N, search)
You haul +1.
    Dov's shirt stops at your window
    your shirt stops at Bruno's window
    Bruno's shirt stops at Cleo's window
    Cleo's shirt stops at Dov's window
Press Enter to hide your turn.
<wipe>
Pass the keyboard to Bruno. Bruno, type your name.
Cleo hauls +1.
    Ada's shirt stops at your window
    your shirt stops at Cleo's window
    Cleo's shirt stops at Dov's window
    Dov's shirt stops at Ada's window
Dov hauls -1.
Ada hauls +1.
    Ada's shirt stops at your window
    your shirt stops at Cleo's window
    Cleo's shirt stops at Dov's window
    Dov's shirt stops at Ada's window

=== Round 11 of 12 ===
               [ Ada ]                       [ YOU ]
   .----+---->----+---->----+---->----+---->----+---->----+----.
               D:shirt                       A:shirt
  (O)                                                         (O)
               C:shirt                       my:shirt
   '----+----<----+----<----+----<----+----<----+----<----+----'
               [ Dov ]                       [ Cleo ]
You love Cleo. Delivered: 1. Left to peg: 5 garments, 2 notes.
Your move? (note, decoy, haul N, search)
You haul -1.
Press Enter to hide your turn.
<wipe>
Pass the keyboard to Cleo. Cleo, type your name.
Dov hauls -1.
Ada hauls +1.
    Bruno's shirt stops at your window
    your shirt stops at Dov's window
    Dov's shirt stops at Ada's window
    Ada's shirt stops at Bruno's window
Bruno hauls -1.

=== Round 11 of 12 ===
               [ Ada ]                      [ Bruno ]
   .----+---->----+---->----+---->----+---->----+---->----+----.
     D:shirt                       A:shirt
  (O)                                                         (O)
                         my:shirt                      B:shirt
   '----+----<----+----<----+----<----+----<----+----<----+----'
               [ Dov ]                       [ YOU ]
You love Dov. Delivered: 1. Left to peg: 5 garments, 2 notes.
Your move? (note, decoy, haul N, search)
You haul +1.
    Bruno's shirt stops at your window
    your shirt stops at Dov's window
    Dov's shirt stops at Ada's window
    Ada's shirt stops at Bruno's window
Press Enter to hide your turn.
<wipe>
Pass the keyboard to Dov. Dov, type your name.
Ada hauls +1.
    Cleo's shirt stops at your window
    your shirt stops at Ada's window
    Ada's shirt stops at Bruno's window
    Bruno's shirt stops at Cleo's window
Bruno hauls -1.
Cleo hauls +1.
    Cleo's shirt stops at your window
    your shirt stops at Ada's window
    Ada's shirt stops at Bruno's window
    Bruno's shirt stops at Cleo's window

=== Round 11 of 12 ===
               [ Ada ]                      [ Bruno ]
   .----+---->----+---->----+---->----+---->----+---->----+----.
               my:shirt                      A:shirt
  (O)                                                         (O)
               C:shirt                       B:shirt
   '----+----<----+----<----+----<----+----<----+----<----+----'
               [ YOU ]                       [ Cleo ]
You love Ada. Delivered: 1. Left to peg: 5 garments, 2 notes.
Your move? (note, decoy, haul N, search)
You haul -1.
Press Enter to hide your turn.
<wipe>
Pass the keyboard to Ada. Ada, type your name.
Bruno hauls -1.
Cleo hauls +1.
    Dov's shirt stops at your window
    your shirt stops at Bruno's window
    Bruno's shirt stops at Cleo's window
    Cleo's shirt stops at Dov's window
Dov hauls -1.

=== Round 12 of 12 ===
               [ YOU ]                      [ Bruno ]
   .----+---->----+---->----+---->----+---->----+---->----+----.
     D:shirt                       my:shirt
  (O)                                                         (O)
                         C:shirt                       B:shirt
   '----+----<----+----<----+----<----+----<----+----<----+----'
               [ Dov ]                       [ Cleo ]
You love Bruno. Delivered: 1. Left to peg: 5 garments, 2 notes.
Your move? (note, decoy, haul N, search)
You haul +1.
    Dov's shirt stops at your window
    your shirt stops at Bruno's window
    Bruno's shirt stops at Cleo's window
    Cleo's shirt stops at Dov's window
Press Enter to hide your turn.
<wipe>
Pass the keyboard to Bruno. Bruno, type your name.
Cleo hauls +1.
    Ada's shirt stops at your window
    your shirt stops at Cleo's window
    Cleo's shirt stops at Dov's window
    Dov's shirt stops at Ada's window
Dov hauls -1.
Ada hauls +1.
    Ada's shirt stops at your window
    your shirt stops at Cleo's window
    Cleo's shirt stops at Dov's window
    Dov's shirt stops at Ada's window

=== Round 12 of 12 ===
               [ Ada ]                       [ YOU ]
   .----+---->----+---->----+---->----+---->----+---->----+----.
               D:shirt                       A:shirt
  (O)                                                         (O)
               C:shirt                       my:shirt
   '----+----<----+----<----+----<----+----<----+----<----+----'
               [ Dov ]                       [ Cleo ]
You love Cleo. Delivered: 1. Left to peg: 5 garments, 2 notes.
Your move? (note, decoy, haul N, search)
You haul -1.
Press Enter to hide your turn.
<wipe>
Pass the keyboard to Cleo. Cleo, type your name.
Dov hauls -1.
Ada hauls +1.
    Bruno's shirt stops at your window
    your shirt stops at Dov's window
    Dov's shirt stops at Ada's window
    Ada's shirt stops at Bruno's window
Bruno hauls -1.

=== Round 12 of 12 ===
               [ Ada ]                      [ Bruno ]
   .----+---->----+---->----+---->----+---->----+---->----+----.
     D:shirt                       A:shirt
  (O)                                                         (O)
                         my:shirt                      B:shirt
   '----+----<----+----<----+----<----+----<----+----<----+----'
               [ Dov ]                       [ YOU ]
You love Dov. Delivered: 1. Left to peg: 5 garments, 2 notes.
Your move? (note, decoy, haul N, search)
You haul +1.
    Bruno's shirt stops at your window
    your shirt stops at Dov's window
    Dov's shirt stops at Ada's window
    Ada's shirt stops at Bruno's window
Press Enter to hide your turn.
<wipe>
Pass the keyboard to Dov. Dov, type your name.
Ada hauls +1.
    Cleo's shirt stops at your window
    your shirt stops at Ada's window
    Ada's shirt stops at Bruno's window
    Bruno's shirt stops at Cleo's window
Bruno hauls -1.
Cleo hauls +1.
    Cleo's shirt stops at your window
    your shirt stops at Ada's window
    Ada's shirt stops at Bruno's window
    Bruno's shirt stops at Cleo's window

=== Round 12 of 12 ===
               [ Ada ]                      [ Bruno ]
   .----+---->----+---->----+---->----+---->----+---->----+----.
               my:shirt                      A:shirt
  (O)                                                         (O)
               C:shirt                       B:shirt
   '----+----<----+----<----+----<----+----<----+----<----+----'
               [ YOU ]                       [ Cleo ]
You love Ada. Delivered: 1. Left to peg: 5 garments, 2 notes.
Your move? (note, decoy, haul N, search)
You haul +1.
Press Enter to hide your turn.
<wipe>
Pass the keyboard to Ada. Ada, type your name.
Bruno hauls -1.
Cleo hauls +1.
    Dov's shirt stops at your window
    your shirt stops at Bruno's window
    Bruno's shirt stops at Cleo's window
    Cleo's shirt stops at Dov's window
Dov hauls +1.

=== Dusk: who loves whom? ===
Where they have hauled their own laundry (and in which round):
  Bruno
    to you:   nothing
    to Cleo:  nothing
    to Dov:   nothing
  Cleo
    to you:   nothing
    to Bruno: nothing
    to Dov:   shirt (2)
  Dov
    to you:   nothing
    to Bruno: nothing
    to Cleo:  nothing
You haven't searched anything.
Who does Bruno love? (me, Cleo, Dov)
Who does Cleo love? (me, Bruno, Dov)
Who does Dov love? (me, Bruno, Cleo)
Press Enter to hide your turn.
<wipe>
Pass the keyboard to Bruno. Bruno, type your name.
Cleo hauls +1.
    Ada's shirt stops at your window
    your shirt stops at Cleo's window
    Cleo's shirt stops at Dov's window
    Dov's shirt stops at Ada's window
Dov hauls +1.

=== Dusk: who loves whom? ===
Where they have hauled their own laundry (and in which round):
  Cleo
    to you:   nothing
    to Dov:   shirt (2)
    to Ada:   nothing
  Dov
    to you:   nothing
    to Cleo:  nothing
    to Ada:   nothing
  Ada
    to you:   shirt (2)
    to Cleo:  nothing
    to Dov:   nothing
You haven't searched anything.
Who does Cleo love? (me, Dov, Ada)
Who does Dov love? (me, Cleo, Ada)
Who does Ada love? (me, Cleo, Dov)
Press Enter to hide your turn.
<wipe>
Pass the keyboard to Cleo. Cleo, type your name.
Dov hauls +1.

=== Dusk: who loves whom? ===
Where they have hauled their own laundry (and in which round):
  Dov
    to you:   nothing
    to Ada:   nothing
    to Bruno: nothing
  Ada
    to you:   nothing
    to Dov:   nothing
    to Bruno: shirt (2)
  Bruno
    to you:   nothing
    to Dov:   nothing
    to Ada:   nothing
You haven't searched anything.
Who does Dov love? (me, Ada, Bruno)
Who does Ada love? (me, Dov, Bruno)
Who does Bruno love? (me, Dov, Ada)
Press Enter to hide your turn.
<wipe>
Pass the keyboard to Dov. Dov, type your name.

=== Dusk: who loves whom? ===
Where they have hauled their own laundry (and in which round):
  Ada
    to you:   nothing
    to Bruno: shirt (2)
    to Cleo:  nothing
  Bruno
    to you:   nothing
    to Ada:   nothing
    to Cleo:  nothing
  Cleo
    to you:   shirt (2)
    to Ada:   nothing
    to Bruno: nothing
You haven't searched anything.
Who does Ada love? (me, Bruno, Cleo)
Who does Bruno love? (me, Ada, Cleo)
Who does Cleo love? (me, Ada, Bruno)
Press Enter to hide your turn.
<wipe>

=== The washing comes in ===

Ada loves Bruno.
  "I have washed this three times this week, just to see you."
      in the shirt, delivered in round 2 by Ada's haul
  Bruno guessed it.
  Cleo wrongly expected to be the one.
  Dov wrongly expected to be the one.

Bruno loves Cleo.
  "The extra loaf on your step was no mistake. None of them were."
      in the shirt, delivered in round 2 by Ada's haul
  Ada wrongly expected to be the one.
  Cleo guessed it.
  Dov wrongly expected to be the one.

Cleo loves Dov.
  "I know everything about everyone here, except what you think of me."
      in the shirt, delivered in round 2 by Ada's haul
  Ada wrongly expected to be the one.
  Bruno wrongly expected to be the one.
  Dov guessed it.

Dov loves Ada.
  "The slow piece that I practice every night has your name on it."
      in the shirt, delivered in round 2 by Ada's haul
  Ada guessed it.
  Bruno wrongly expected to be the one.
  Cleo wrongly expected to be the one.

Everyone is loved, and nobody is loved back. There's always next washday.

       Delivered  Named  Points
Ada            1      1       5
Bruno          1      1       5
Cleo           1      1       5
Dov            1      1       5

Ada, Bruno, Cleo and Dov share the win!
(To play this deal again: --seed 28 --players ada,bruno,cleo,dov)
