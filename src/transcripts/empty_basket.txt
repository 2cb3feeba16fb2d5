NOTES ON THE CLOTHESLINE

Pass the keyboard to Ada. Ada, type your name.
You are Ada. You, Bruno, Cleo and Dov share one looped clothesline, and each
of you secretly loves a different neighbor. Each turn, do one thing:

  note     peg up a garment with one of your 3 love notes inside
  decoy    peg up an empty one, which looks just the same
  haul N   move the whole line: +1 to +3 with the arrows, -1 to -3 against
  search   take down what hangs outside your window, and keep any note in it

A note is secretly delivered when anyone's haul STOPS it at the right window.
After 12 rounds, everyone guesses who loves whom. Each delivered note
scores 3, and each rival's sweetheart that you name scores 2.
The neighbors watch where you haul your laundry, so lay a false trail.

These don't take a turn: try N, look, clues, help, quit.

=== Round 1 of 12 ===
               [ YOU ]                      [ Bruno ]
   .----+---->----+---->----+---->----+---->----+---->----+----.

  (O)                                                         (O)

   '----+----<----+----<----+----<----+----<----+----<----+----'
               [ Dov ]                       [ Cleo ]
You love Bruno. Delivered: 0. Left to peg: 6 garments, 3 notes.
Your move? (note, decoy, haul N, search)
You peg up a shirt.
Press Enter to hide your turn.
<wipe>
Pass the keyboard to Bruno. Bruno, type your name.
You are Bruno. You, Cleo, Dov and Ada share one looped clothesline, and each
of you secretly loves a different neighbor. Each turn, do one thing:

  note     peg up a garment with one of your 3 love notes inside
  decoy    peg up an empty one, which looks just the same
  haul N   move the whole line: +1 to +3 with the arrows, -1 to -3 against
  search   take down what hangs outside your window, and keep any note in it

A note is secretly delivered when anyone's haul STOPS it at the right window.
After 12 rounds, everyone guesses who loves whom. Each delivered note
scores 3, and each rival's sweetheart that you name scores 2.
The neighbors watch where you haul your laundry, so lay a false trail.

These don't take a turn: try N, look, clues, help, quit.

Ada pegs up a shirt.

=== Round 1 of 12 ===
               [ Ada ]                       [ YOU ]
   .----+---->----+---->----+---->----+---->----+---->----+----.
               A:shirt
  (O)                                                         (O)

   '----+----<----+----<----+----<----+----<----+----<----+----'
               [ Dov ]                       [ Cleo ]
You love Cleo. Delivered: 0. Left to peg: 6 garments, 3 notes.
Your move? (note, decoy, haul N, search)
You haul +1.
Press Enter to hide your turn.
<wipe>
Pass the keyboard to Cleo. Cleo, type your name.
You are Cleo. You, Dov, Ada and Bruno share one looped clothesline, and each
of you secretly loves a different neighbor. Each turn, do one thing:

  note     peg up a garment with one of your 3 love notes inside
  decoy    peg up an empty one, which looks just the same
  haul N   move the whole line: +1 to +3 with the arrows, -1 to -3 against
  search   take down what hangs outside your window, and keep any note in it

A note is secretly delivered when anyone's haul STOPS it at the right window.
After 12 rounds, everyone guesses who loves whom. Each delivered note
scores 3, and each rival's sweetheart that you name scores 2.
The neighbors watch where you haul your laundry, so lay a false trail.

These don't take a turn: try N, look, clues, help, quit.

Ada pegs up a shirt.
Bruno hauls +1.

=== Round 1 of 12 ===
               [ Ada ]                      [ Bruno ]
   .----+---->----+---->----+---->----+---->----+---->----+----.
                         A:shirt
  (O)                                                         (O)

   '----+----<----+----<----+----<----+----<----+----<----+----'
               [ Dov ]                       [ YOU ]
You love Dov. Delivered: 0. Left to peg: 6 garments, 3 notes.
Your move? (note, decoy, haul N, search)
You haul +1.
Press Enter to hide your turn.
<wipe>
Pass the keyboard to Dov. Dov, type your name.
You are Dov. You, Ada, Bruno and Cleo share one looped clothesline, and each
of you secretly loves a different neighbor. Each turn, do one thing:

  note     peg up a garment with one of your 3 love notes inside
  decoy    peg up an empty one, which looks just the same
  haul N   move the whole line: +1 to +3 with the arrows, -1 to -3 against
  search   take down what hangs outside your window, and keep any note in it

A note is secretly delivered when anyone's haul STOPS it at the right window.
After 12 rounds, everyone guesses who loves whom. Each delivered note
scores 3, and each rival's sweetheart that you name scores 2.
The neighbors watch where you haul your laundry, so lay a false trail.

These don't take a turn: try N, look, clues, help, quit.

Ada pegs up a shirt.
Bruno hauls +1.
Cleo hauls +1.

=== Round 1 of 12 ===
               [ Ada ]                      [ Bruno ]
   .----+---->----+---->----+---->----+---->----+---->----+----.
                                   A:shirt
  (O)                                                         (O)

   '----+----<----+----<----+----<----+----<----+----<----+----'
               [ YOU ]                       [ Cleo ]
You love Ada. Delivered: 0. Left to peg: 6 garments, 3 notes.
Your move? (note, decoy, haul N, search)
You haul -2.
    Ada's shirt stops at Ada's window
Press Enter to hide your turn.
<wipe>
Pass the keyboard to Ada. Ada, type your name.
Bruno hauls +1.
Cleo hauls +1.
Dov hauls -2.
    your shirt stops at your window

=== Round 2 of 12 ===
               [ YOU ]                      [ Bruno ]
   .----+---->----+---->----+---->----+---->----+---->----+----.
               my:shirt
  (O)                                                         (O)

   '----+----<----+----<----+----<----+----<----+----<----+----'
               [ Dov ]                       [ Cleo ]
You love Bruno. Delivered: 0. Left to peg: 5 garments, 2 notes.
The note in your shirt has +3 to go (one haul).
Your move? (note, decoy, haul N, search)
Something already hangs outside your window. Search it, or haul.
Your move? (note, decoy, haul N, search)
Something already hangs outside your window. Search it, or haul.
Your move? (note, decoy, haul N, search)
Type note, decoy, haul N or search, or help for the rules.
Your move? (note, decoy, haul N, search)
You haul +1.
Press Enter to hide your turn.
<wipe>
Pass the keyboard to Bruno. Bruno, type your name.
Cleo hauls +1.
Dov hauls -2.
    Ada's shirt stops at Ada's window
Ada hauls +1.

=== Round 2 of 12 ===
               [ Ada ]                       [ YOU ]
   .----+---->----+---->----+---->----+---->----+---->----+----.
                         A:shirt
  (O)                                                         (O)

   '----+----<----+----<----+----<----+----<----+----<----+----'
               [ Dov ]                       [ Cleo ]
You love Cleo. Delivered: 0. Left to peg: 6 garments, 3 notes.
Your move? (note, decoy, haul N, search)
You haul +1.
Press Enter to hide your turn.
<wipe>
Pass the keyboard to Cleo. Cleo, type your name.
Dov hauls -2.
    Ada's shirt stops at Ada's window
Ada hauls +1.
Bruno hauls +1.

=== Round 2 of 12 ===
               [ Ada ]                      [ Bruno ]
   .----+---->----+---->----+---->----+---->----+---->----+----.
                                   A:shirt
  (O)                                                         (O)

   '----+----<----+----<----+----<----+----<----+----<----+----'
               [ Dov ]                       [ YOU ]
You love Dov. Delivered: 0. Left to peg: 6 garments, 3 notes.
Your move? (note, decoy, haul N, search)
You haul +1.
    Ada's shirt stops at Bruno's window
Press Enter to hide your turn.
<wipe>
Pass the keyboard to Dov. Dov, type your name.
Ada hauls +1.
Bruno hauls +1.
Cleo hauls +1.
    Ada's shirt stops at Bruno's window

=== Round 2 of 12 ===
               [ Ada ]                      [ Bruno ]
   .----+---->----+---->----+---->----+---->----+---->----+----.
                                             A:shirt
  (O)                                                         (O)

   '----+----<----+----<----+----<----+----<----+----<----+----'
               [ YOU ]                       [ Cleo ]
You love Ada. Delivered: 0. Left to peg: 6 garments, 3 notes.
Your move? (note, decoy, haul N, search)
You haul -2.
Press Enter to hide your turn.
<wipe>
Pass the keyboard to Ada. Ada, type your name.
Bruno hauls +1.
Cleo hauls +1.
    your shirt stops at Bruno's window
  * Unseen, your note slips in at Bruno's window. Delivered!
Dov hauls -2.

=== Round 3 of 12 ===
               [ YOU ]                      [ Bruno ]
   .----+---->----+---->----+---->----+---->----+---->----+----.
                         my:shirt
  (O)                                                         (O)

   '----+----<----+----<----+----<----+----<----+----<----+----'
               [ Dov ]                       [ Cleo ]
You love Bruno. Delivered: 1. Left to peg: 5 garments, 2 notes.
Your move? (note, decoy, haul N, search)
You peg up a sock.
Press Enter to hide your turn.
<wipe>
Pass the keyboard to Bruno. Bruno, type your name.
Cleo hauls +1.
    Ada's shirt stops at your window
Dov hauls -2.
Ada pegs up a sock.

=== Round 3 of 12 ===
               [ Ada ]                       [ YOU ]
   .----+---->----+---->----+---->----+---->----+---->----+----.
                A:sock   A:shirt
  (O)                                                         (O)

   '----+----<----+----<----+----<----+----<----+----<----+----'
               [ Dov ]                       [ Cleo ]
You love Cleo. Delivered: 0. Left to peg: 6 garments, 3 notes.
Your move? (note, decoy, haul N, search)
You haul +1.
Press Enter to hide your turn.
<wipe>
Pass the keyboard to Cleo. Cleo, type your name.
Dov hauls -2.
Ada pegs up a sock.
Bruno hauls +1.

=== Round 3 of 12 ===
               [ Ada ]                      [ Bruno ]
   .----+---->----+---->----+---->----+---->----+---->----+----.
                          A:sock   A:shirt
  (O)                                                         (O)

   '----+----<----+----<----+----<----+----<----+----<----+----'
               [ Dov ]                       [ YOU ]
You love Dov. Delivered: 0. Left to peg: 6 garments, 3 notes.
Your move? (note, decoy, haul N, search)
You haul +1.
    Ada's shirt stops at Bruno's window
Press Enter to hide your turn.
<wipe>
Pass the keyboard to Dov. Dov, type your name.
Ada pegs up a sock.
Bruno hauls +1.
Cleo hauls +1.
    Ada's shirt stops at Bruno's window

=== Round 3 of 12 ===
               [ Ada ]                      [ Bruno ]
   .----+---->----+---->----+---->----+---->----+---->----+----.
                                    A:sock   A:shirt
  (O)                                                         (O)

   '----+----<----+----<----+----<----+----<----+----<----+----'
               [ YOU ]                       [ Cleo ]
You love Ada. Delivered: 0. Left to peg: 6 garments, 3 notes.
Your move? (note, decoy, haul N, search)
You haul -1.
Press Enter to hide your turn.
<wipe>
Pass the keyboard to Ada. Ada, type your name.
Bruno hauls +1.
Cleo hauls +1.
    your shirt stops at Bruno's window
Dov hauls -1.

=== Round 4 of 12 ===
               [ YOU ]                      [ Bruno ]
   .----+---->----+---->----+---->----+---->----+---->----+----.
                         my:sock   my:shirt
  (O)                                                         (O)

   '----+----<----+----<----+----<----+----<----+----<----+----'
               [ Dov ]                       [ Cleo ]
You love Bruno. Delivered: 1. Left to peg: 4 garments, 1 note.
The note in your sock has +2 to go (one haul).
Your move? (note, decoy, haul N, search)
You peg up an apron.
Press Enter to hide your turn.
<wipe>
Pass the keyboard to Bruno. Bruno, type your name.
Cleo hauls +1.
    Ada's shirt stops at your window
Dov hauls -1.
Ada pegs up an apron.

=== Round 4 of 12 ===
               [ Ada ]                       [ YOU ]
   .----+---->----+---->----+---->----+---->----+---->----+----.
               A:apron    A:sock   A:shirt
  (O)                                                         (O)

   '----+----<----+----<----+----<----+----<----+----<----+----'
               [ Dov ]                       [ Cleo ]
You love Cleo. Delivered: 0. Left to peg: 6 garments, 3 notes.
Your move? (note, decoy, haul N, search)
You haul +1.
    Ada's shirt stops at your window
Press Enter to hide your turn.
<wipe>
Pass the keyboard to Cleo. Cleo, type your name.
Dov hauls -1.
Ada pegs up an apron.
Bruno hauls +1.
    Ada's shirt stops at Bruno's window

=== Round 4 of 12 ===
               [ Ada ]                      [ Bruno ]
   .----+---->----+---->----+---->----+---->----+---->----+----.
                         A:apron    A:sock   A:shirt
  (O)                                                         (O)

   '----+----<----+----<----+----<----+----<----+----<----+----'
               [ Dov ]                       [ YOU ]
You love Dov. Delivered: 0. Left to peg: 6 garments, 3 notes.
Your move? (note, decoy, haul N, search)
You haul +1.
    Ada's sock stops at Bruno's window
Press Enter to hide your turn.
<wipe>
Pass the keyboard to Dov. Dov, type your name.
Ada pegs up an apron.
Bruno hauls +1.
    Ada's shirt stops at Bruno's window
Cleo hauls +1.
    Ada's sock stops at Bruno's window

=== Round 4 of 12 ===
               [ Ada ]                      [ Bruno ]
   .----+---->----+---->----+---->----+---->----+---->----+----.
                                   A:apron    A:sock   A:shirt
  (O)                                                         (O)

   '----+----<----+----<----+----<----+----<----+----<----+----'
               [ YOU ]                       [ Cleo ]
You love Ada. Delivered: 0. Left to peg: 6 garments, 3 notes.
Your move? (note, decoy, haul N, search)
You haul -1.
    Ada's shirt stops at Bruno's window
Press Enter to hide your turn.
<wipe>
Pass the keyboard to Ada. Ada, type your name.
Bruno hauls +1.
    your shirt stops at Bruno's window
Cleo hauls +1.
    your sock stops at Bruno's window
  * Unseen, your note slips in at Bruno's window. Delivered!
Dov hauls -1.
    your shirt stops at Bruno's window

=== Round 5 of 12 ===
               [ YOU ]                      [ Bruno ]
   .----+---->----+---->----+---->----+---->----+---->----+----.
                         my:apron  my:sock   my:shirt
  (O)                                                         (O)

   '----+----<----+----<----+----<----+----<----+----<----+----'
               [ Dov ]                       [ Cleo ]
You love Bruno. Delivered: 2. Left to peg: 3 garments, 0 notes.
The note in your apron has +2 to go (one haul).
Your move? (note, decoy, haul N, search)
You have no notes left, but you can still peg up a decoy.
Your move? (note, decoy, haul N, search)
You peg up a scarf.
Press Enter to hide your turn.
<wipe>
Pass the keyboard to Bruno. Bruno, type your name.
Cleo hauls +1.
    Ada's sock stops at your window
Dov hauls -1.
    Ada's shirt stops at your window
Ada pegs up a scarf.

=== Round 5 of 12 ===
               [ Ada ]                       [ YOU ]
   .----+---->----+---->----+---->----+---->----+---->----+----.
               A:scarf   A:apron    A:sock   A:shirt
  (O)                                                         (O)

   '----+----<----+----<----+----<----+----<----+----<----+----'
               [ Dov ]                       [ Cleo ]
You love Cleo. Delivered: 0. Left to peg: 6 garments, 3 notes.
Your move? (note, decoy, haul N, search)
You haul +1.
    Ada's sock stops at your window
Press Enter to hide your turn.
<wipe>
Pass the keyboard to Cleo. Cleo, type your name.
Dov hauls -1.
    Ada's shirt stops at Bruno's window
Ada pegs up a scarf.
Bruno hauls +1.
    Ada's sock stops at Bruno's window

=== Round 5 of 12 ===
               [ Ada ]                      [ Bruno ]
   .----+---->----+---->----+---->----+---->----+---->----+----.
                         A:scarf   A:apron    A:sock   A:shirt
  (O)                                                         (O)

   '----+----<----+----<----+----<----+----<----+----<----+----'
               [ Dov ]                       [ YOU ]
You love Dov. Delivered: 0. Left to peg: 6 garments, 3 notes.
Your move? (note, decoy, haul N, search)
You haul +1.
    Ada's apron stops at Bruno's window
Press Enter to hide your turn.
<wipe>
Pass the keyboard to Dov. Dov, type your name.
Ada pegs up a scarf.
Bruno hauls +1.
    Ada's sock stops at Bruno's window
Cleo hauls +1.
    Ada's apron stops at Bruno's window

=== Round 5 of 12 ===
               [ Ada ]                      [ Bruno ]
   .----+---->----+---->----+---->----+---->----+---->----+----.
                                   A:scarf   A:apron    A:sock
  (O)                                                         (O)
                                                       A:shirt
   '----+----<----+----<----+----<----+----<----+----<----+----'
               [ YOU ]                       [ Cleo ]
You love Ada. Delivered: 0. Left to peg: 6 garments, 3 notes.
Your move? (note, decoy, haul N, search)
You haul -1.
    Ada's sock stops at Bruno's window
Press Enter to hide your turn.
<wipe>
Pass the keyboard to Ada. Ada, type your name.
Bruno hauls +1.
    your sock stops at Bruno's window
Cleo hauls +1.
    your apron stops at Bruno's window
  * Unseen, your note slips in at Bruno's window. Delivered!
Dov hauls -1.
    your sock stops at Bruno's window

=== Round 6 of 12 ===
               [ YOU ]                      [ Bruno ]
   .----+---->----+---->----+---->----+---->----+---->----+----.
                         my:scarf  my:apron  my:sock   my:shirt
  (O)                                                         (O)

   '----+----<----+----<----+----<----+----<----+----<----+----'
               [ Dov ]                       [ Cleo ]
You love Bruno. Delivered: 3. Left to peg: 2 garments, 0 notes.
Your move? (note, decoy, haul N, search)
You peg up a vest.
Press Enter to hide your turn.
<wipe>
Pass the keyboard to Bruno. Bruno, type your name.
Cleo hauls +1.
    Ada's apron stops at your window
Dov hauls -1.
    Ada's sock stops at your window
Ada pegs up a vest.

=== Round 6 of 12 ===
               [ Ada ]                       [ YOU ]
   .----+---->----+---->----+---->----+---->----+---->----+----.
                A:vest   A:scarf   A:apron    A:sock   A:shirt
  (O)                                                         (O)

   '----+----<----+----<----+----<----+----<----+----<----+----'
               [ Dov ]                       [ Cleo ]
You love Cleo. Delivered: 0. Left to peg: 6 garments, 3 notes.
Your move? (note, decoy, haul N, search)
You haul +1.
    Ada's apron stops at your window
Press Enter to hide your turn.
<wipe>
Pass the keyboard to Cleo. Cleo, type your name.
Dov hauls -1.
    Ada's sock stops at Bruno's window
Ada pegs up a vest.
Bruno hauls +1.
    Ada's apron stops at Bruno's window

=== Round 6 of 12 ===
               [ Ada ]                      [ Bruno ]
   .----+---->----+---->----+---->----+---->----+---->----+----.
                          A:vest   A:scarf   A:apron    A:sock
  (O)                                                         (O)
                                                       A:shirt
   '----+----<----+----<----+----<----+----<----+----<----+----'
               [ Dov ]                       [ YOU ]
You love Dov. Delivered: 0. Left to peg: 6 garments, 3 notes.
Your move? (note, decoy, haul N, search)
You haul +1.
    Ada's shirt stops at your window
    Ada's scarf stops at Bruno's window
Press Enter to hide your turn.
<wipe>
Pass the keyboard to Dov. Dov, type your name.
Ada pegs up a vest.
Bruno hauls +1.
    Ada's apron stops at Bruno's window
Cleo hauls +1.
    Ada's scarf stops at Bruno's window
    Ada's shirt stops at Cleo's window

=== Round 6 of 12 ===
               [ Ada ]                      [ Bruno ]
   .----+---->----+---->----+---->----+---->----+---->----+----.
                                    A:vest   A:scarf   A:apron
  (O)                                                         (O)
                                             A:shirt    A:sock
   '----+----<----+----<----+----<----+----<----+----<----+----'
               [ YOU ]                       [ Cleo ]
You love Ada. Delivered: 0. Left to peg: 6 garments, 3 notes.
Your move? (note, decoy, haul N, search)
You haul -1.
    Ada's apron stops at Bruno's window
Press Enter to hide your turn.
<wipe>
Pass the keyboard to Ada. Ada, type your name.
Bruno hauls +1.
    your apron stops at Bruno's window
Cleo hauls +1.
    your scarf stops at Bruno's window
    your shirt stops at Cleo's window
Dov hauls -1.
    your apron stops at Bruno's window

=== Round 7 of 12 ===
               [ YOU ]                      [ Bruno ]
   .----+---->----+---->----+---->----+---->----+---->----+----.
                         my:vest   my:scarf  my:apron  my:sock
  (O)                                                         (O)
                                                       my:shirt
   '----+----<----+----<----+----<----+----<----+----<----+----'
               [ Dov ]                       [ Cleo ]
You love Bruno. Delivered: 3. Left to peg: 1 garment, 0 notes.
Your move? (note, decoy, haul N, search)
You peg up a mitten.
Press Enter to hide your turn.
<wipe>
Pass the keyboard to Bruno. Bruno, type your name.
Cleo hauls +1.
    Ada's scarf stops at your window
    Ada's shirt stops at Cleo's window
Dov hauls -1.
    Ada's apron stops at your window
Ada pegs up a mitten.

=== Round 7 of 12 ===
               [ Ada ]                       [ YOU ]
   .----+---->----+---->----+---->----+---->----+---->----+----.
               A:mitten   A:vest   A:scarf   A:apron    A:sock
  (O)                                                         (O)
                                                       A:shirt
   '----+----<----+----<----+----<----+----<----+----<----+----'
               [ Dov ]                       [ Cleo ]
You love Cleo. Delivered: 0. Left to peg: 6 garments, 3 notes.
Your move? (note, decoy, haul N, search)
You haul +1.
    Ada's scarf stops at your window
    Ada's shirt stops at Cleo's window
Press Enter to hide your turn.
<wipe>
Pass the keyboard to Cleo. Cleo, type your name.
Dov hauls -1.
    Ada's apron stops at Bruno's window
Ada pegs up a mitten.
Bruno hauls +1.
    Ada's shirt stops at your window
    Ada's scarf stops at Bruno's window

=== Round 7 of 12 ===
               [ Ada ]                      [ Bruno ]
   .----+---->----+---->----+---->----+---->----+---->----+----.
                         A:mitten   A:vest   A:scarf   A:apron
  (O)                                                         (O)
                                             A:shirt    A:sock
   '----+----<----+----<----+----<----+----<----+----<----+----'
               [ Dov ]                       [ YOU ]
You love Dov. Delivered: 0. Left to peg: 6 garments, 3 notes.
Your move? (note, decoy, haul N, search)
You haul +1.
    Ada's sock stops at your window
    Ada's vest stops at Bruno's window
Press Enter to hide your turn.
<wipe>
Pass the keyboard to Dov. Dov, type your name.
Ada pegs up a mitten.
Bruno hauls +1.
    Ada's scarf stops at Bruno's window
    Ada's shirt stops at Cleo's window
Cleo hauls +1.
    Ada's vest stops at Bruno's window
    Ada's sock stops at Cleo's window

=== Round 7 of 12 ===
               [ Ada ]                      [ Bruno ]
   .----+---->----+---->----+---->----+---->----+---->----+----.
                                   A:mitten   A:vest   A:scarf
  (O)                                                         (O)
                                   A:shirt    A:sock   A:apron
   '----+----<----+----<----+----<----+----<----+----<----+----'
               [ YOU ]                       [ Cleo ]
You love Ada. Delivered: 0. Left to peg: 6 garments, 3 notes.
Your move? (note, decoy, haul N, search)
You haul -1.
    Ada's scarf stops at Bruno's window
    Ada's shirt stops at Cleo's window
Press Enter to hide your turn.
<wipe>
Pass the keyboard to Ada. Ada, type your name.
Bruno hauls +1.
    your scarf stops at Bruno's window
    your shirt stops at Cleo's window
Cleo hauls +1.
    your vest stops at Bruno's window
    your sock stops at Cleo's window
Dov hauls -1.
    your scarf stops at Bruno's window
    your shirt stops at Cleo's window

=== Round 8 of 12 ===
               [ YOU ]                      [ Bruno ]
   .----+---->----+---->----+---->----+---->----+---->----+----.
                        my:mitten  my:vest   my:scarf  my:apron
  (O)                                                         (O)
                                             my:shirt  my:sock
   '----+----<----+----<----+----<----+----<----+----<----+----'
               [ Dov ]                       [ Cleo ]
You love Bruno. Delivered: 3. Left to peg: 0 garments, 0 notes.
Your move? (note, decoy, haul N, search)
You have no garments left to peg up.
Your move? (note, decoy, haul N, search)
You have no garments left to peg up.
Your move? (note, decoy, haul N, search)
You haul +1.
    your vest stops at Bruno's window
    your sock stops at Cleo's window
Press Enter to hide your turn.
<wipe>
You close your shutters, and everyone keeps their secrets.
(To play this deal again: --seed 28 --players ada,bruno,cleo,dov)
