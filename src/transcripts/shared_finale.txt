NOTES ON THE CLOTHESLINE

Pass the keyboard to Ada. Ada, type your name.
You are Ada. You, Bruno, Cleo and Dov share one looped clothesline, and each
of you secretly loves a different neighbor. Each turn, do one thing:

  note     peg up a garment with one of your 3 love notes inside
  decoy    peg up an empty one, which looks just the same
  haul N   move the whole line: +1 to +3 with the arrows, -1 to -3 against
  search   take down what hangs outside your window, and keep any note in it

A note is secretly delivered when anyone's haul STOPS it at the right window.
After 12 rounds, everyone guesses who loves whom. Each delivered note
scores 3, and each rival's sweetheart that you name scores 2.
The neighbors watch where you haul your laundry, so lay a false trail.

These don't take a turn: try N, look, clues, help, quit.

=== Round 1 of 12 ===
               [ YOU ]                      [ Bruno ]
   .----+---->----+---->----+---->----+---->----+---->----+----.

  (O)                                                         (O)

   '----+----<----+----<----+----<----+----<----+----<----+----'
               [ Dov ]                       [ Cleo ]
You love Bruno. Delivered: 0. Left to peg: 6 garments, 3 notes.
Your move? (note, decoy, haul N, search)
You peg up a shirt.
Press Enter to hide your turn.
<wipe>
Pass the keyboard to Bruno. Bruno, type your name.
You are Bruno. You, Cleo, Dov and Ada share one looped clothesline, and each
of you secretly loves a different neighbor. Each turn, do one thing:

  note     peg up a garment with one of your 3 love notes inside
  decoy    peg up an empty one, which looks just the same
  haul N   move the whole line: +1 to +3 with the arrows, -1 to -3 against
  search   take down what hangs outside your window, and keep any note in it

A note is secretly delivered when anyone's haul STOPS it at the right window.
After 12 rounds, everyone guesses who loves whom. Each delivered note
scores 3, and each rival's sweetheart that you name scores 2.
The neighbors watch where you haul your laundry, so lay a false trail.

These don't take a turn: try N, look, clues, help, quit.

Ada pegs up a shirt.

=== Round 1 of 12 ===
               [ Ada ]                       [ YOU ]
   .----+---->----+---->----+---->----+---->----+---->----+----.
               A:shirt
  (O)                                                         (O)

   '----+----<----+----<----+----<----+----<----+----<----+----'
               [ Dov ]                       [ Cleo ]
You love Ada. Delivered: 0. Left to peg: 6 garments, 3 notes.
Your move? (note, decoy, haul N, search)
You haul +3.
    Ada's shirt stops at your window
Press Enter to hide your turn.
<wipe>
Pass the keyboard to Cleo. Cleo, type your name.
You are Cleo. You, Dov, Ada and Bruno share one looped clothesline, and each
of you secretly loves a different neighbor. Each turn, do one thing:

  note     peg up a garment with one of your 3 love notes inside
  decoy    peg up an empty one, which looks just the same
  haul N   move the whole line: +1 to +3 with the arrows, -1 to -3 against
  search   take down what hangs outside your window, and keep any note in it

A note is secretly delivered when anyone's haul STOPS it at the right window.
After 12 rounds, everyone guesses who loves whom. Each delivered note
scores 3, and each rival's sweetheart that you name scores 2.
The neighbors watch where you haul your laundry, so lay a false trail.

These don't take a turn: try N, look, clues, help, quit.

Ada pegs up a shirt.
Bruno hauls +3.
    Ada's shirt stops at Bruno's window

=== Round 1 of 12 ===
               [ Ada ]                      [ Bruno ]
   .----+---->----+---->----+---->----+---->----+---->----+----.
                                             A:shirt
  (O)                                                         (O)

   '----+----<----+----<----+----<----+----<----+----<----+----'
               [ Dov ]                       [ YOU ]
You love Dov. Delivered: 0. Left to peg: 6 garments, 3 notes.
Your move? (note, decoy, haul N, search)
You peg up a shirt.
Press Enter to hide your turn.
<wipe>
Pass the keyboard to Dov. Dov, type your name.
You are Dov. You, Ada, Bruno and Cleo share one looped clothesline, and each
of you secretly loves a different neighbor. Each turn, do one thing:

  note     peg up a garment with one of your 3 love notes inside
  decoy    peg up an empty one, which looks just the same
  haul N   move the whole line: +1 to +3 with the arrows, -1 to -3 against
  search   take down what hangs outside your window, and keep any note in it

A note is secretly delivered when anyone's haul STOPS it at the right window.
After 12 rounds, everyone guesses who loves whom. Each delivered note
scores 3, and each rival's sweetheart that you name scores 2.
The neighbors watch where you haul your laundry, so lay a false trail.

These don't take a turn: try N, look, clues, help, quit.

Ada pegs up a shirt.
Bruno hauls +3.
    Ada's shirt stops at Bruno's window
Cleo pegs up a shirt.

=== Round 1 of 12 ===
               [ Ada ]                      [ Bruno ]
   .----+---->----+---->----+---->----+---->----+---->----+----.
                                             A:shirt
  (O)                                                         (O)
                                             C:shirt
   '----+----<----+----<----+----<----+----<----+----<----+----'
               [ YOU ]                       [ Cleo ]
You love Cleo. Delivered: 0. Left to peg: 6 garments, 3 notes.
Your move? (note, decoy, haul N, search)
You haul -3.
    Ada's shirt stops at Ada's window
    Cleo's shirt stops at Bruno's window
Press Enter to hide your turn.
<wipe>
Pass the keyboard to Ada. Ada, type your name.
Bruno hauls +3.
    your shirt stops at Bruno's window
Cleo pegs up a shirt.
Dov hauls -3.
    your shirt stops at your window
    Cleo's shirt stops at Bruno's window

=== Round 2 of 12 ===
               [ YOU ]                      [ Bruno ]
   .----+---->----+---->----+---->----+---->----+---->----+----.
               my:shirt                      C:shirt
  (O)                                                         (O)

   '----+----<----+----<----+----<----+----<----+----<----+----'
               [ Dov ]                       [ Cleo ]
You love Bruno. Delivered: 0. Left to peg: 5 garments, 3 notes.
Your move? (note, decoy, haul N, search)
You haul +3.
    your shirt stops at Bruno's window
    Cleo's shirt stops at Cleo's window
Press Enter to hide your turn.
<wipe>
Pass the keyboard to Bruno. Bruno, type your name.
Cleo pegs up a shirt.
Dov hauls -3.
    Cleo's shirt stops at your window
    Ada's shirt stops at Ada's window
Ada hauls +3.
    Ada's shirt stops at your window
    Cleo's shirt stops at Cleo's window

=== Round 2 of 12 ===
               [ Ada ]                       [ YOU ]
   .----+---->----+---->----+---->----+---->----+---->----+----.
                                             A:shirt
  (O)                                                         (O)
                                             C:shirt
   '----+----<----+----<----+----<----+----<----+----<----+----'
               [ Dov ]                       [ Cleo ]
You love Ada. Delivered: 0. Left to peg: 6 garments, 3 notes.
Your move? (note, decoy, haul N, search)
You haul -3.
    Cleo's shirt stops at your window
    Ada's shirt stops at Ada's window
Press Enter to hide your turn.
<wipe>
Pass the keyboard to Cleo. Cleo, type your name.
Dov hauls -3.
    Ada's shirt stops at Ada's window
    your shirt stops at Bruno's window
Ada hauls +3.
    your shirt stops at your window
    Ada's shirt stops at Bruno's window
Bruno hauls -3.
    Ada's shirt stops at Ada's window
    your shirt stops at Bruno's window

=== Round 2 of 12 ===
               [ Ada ]                      [ Bruno ]
   .----+---->----+---->----+---->----+---->----+---->----+----.
               A:shirt                       my:shirt
  (O)                                                         (O)

   '----+----<----+----<----+----<----+----<----+----<----+----'
               [ Dov ]                       [ YOU ]
You love Dov. Delivered: 0. Left to peg: 5 garments, 2 notes.
The note in your shirt has +6 to go (two hauls).
Your move? (note, decoy, haul N, search)
You haul -2.
Press Enter to hide your turn.
<wipe>
Pass the keyboard to Dov. Dov, type your name.
Ada hauls +3.
    Ada's shirt stops at Bruno's window
    Cleo's shirt stops at Cleo's window
Bruno hauls -3.
    Ada's shirt stops at Ada's window
    Cleo's shirt stops at Bruno's window
Cleo hauls -2.

=== Round 2 of 12 ===
               [ Ada ]                      [ Bruno ]
   .----+---->----+---->----+---->----+---->----+---->----+----.
                         C:shirt
  (O)                                                         (O)
     A:shirt
   '----+----<----+----<----+----<----+----<----+----<----+----'
               [ YOU ]                       [ Cleo ]
You love Cleo. Delivered: 0. Left to peg: 6 garments, 3 notes.
Your move? (note, decoy, haul N, search)
You peg up a shirt.
Press Enter to hide your turn.
<wipe>
Pass the keyboard to Ada. Ada, type your name.
Bruno hauls -3.
    your shirt stops at your window
    Cleo's shirt stops at Bruno's window
Cleo hauls -2.
Dov pegs up a shirt.

=== Round 3 of 12 ===
               [ YOU ]                      [ Bruno ]
   .----+---->----+---->----+---->----+---->----+---->----+----.
                         C:shirt
  (O)                                                         (O)
     my:shirt  D:shirt
   '----+----<----+----<----+----<----+----<----+----<----+----'
               [ Dov ]                       [ Cleo ]
You love Bruno. Delivered: 0. Left to peg: 5 garments, 3 notes.
Your move? (note, decoy, haul N, search)
You peg up a sock.
Press Enter to hide your turn.
<wipe>
Pass the keyboard to Bruno. Bruno, type your name.
Cleo hauls -2.
Dov pegs up a shirt.
Ada pegs up a sock.

=== Round 3 of 12 ===
               [ Ada ]                       [ YOU ]
   .----+---->----+---->----+---->----+---->----+---->----+----.
                A:sock   C:shirt
  (O)                                                         (O)
     A:shirt   D:shirt
   '----+----<----+----<----+----<----+----<----+----<----+----'
               [ Dov ]                       [ Cleo ]
You love Ada. Delivered: 0. Left to peg: 6 garments, 3 notes.
Your move? (note, decoy, haul N, search)
You peg up a shirt.
Press Enter to hide your turn.
<wipe>
Pass the keyboard to Cleo. Cleo, type your name.
Dov pegs up a shirt.
Ada pegs up a sock.
Bruno pegs up a shirt.

=== Round 3 of 12 ===
               [ Ada ]                      [ Bruno ]
   .----+---->----+---->----+---->----+---->----+---->----+----.
                A:sock   my:shirt            B:shirt
  (O)                                                         (O)
     A:shirt   D:shirt
   '----+----<----+----<----+----<----+----<----+----<----+----'
               [ Dov ]                       [ YOU ]
You love Dov. Delivered: 0. Left to peg: 5 garments, 2 notes.
The note in your shirt has -4 to go (two hauls).
Your move? (note, decoy, haul N, search)
You haul +1.
Press Enter to hide your turn.
<wipe>
Pass the keyboard to Dov. Dov, type your name.
Ada pegs up a sock.
Bruno pegs up a shirt.
Cleo hauls +1.

=== Round 3 of 12 ===
               [ Ada ]                      [ Bruno ]
   .----+---->----+---->----+---->----+---->----+---->----+----.
     A:shirt              A:sock   C:shirt             B:shirt
  (O)                                                         (O)
     my:shirt
   '----+----<----+----<----+----<----+----<----+----<----+----'
               [ YOU ]                       [ Cleo ]
You love Cleo. Delivered: 0. Left to peg: 5 garments, 2 notes.
The note in your shirt has -4 to go (two hauls).
Your move? (note, decoy, haul N, search)
You haul -3.
Press Enter to hide your turn.
<wipe>
Pass the keyboard to Ada. Ada, type your name.
Bruno pegs up a shirt.
Cleo hauls +1.
Dov hauls -3.

=== Round 4 of 12 ===
               [ YOU ]                      [ Bruno ]
   .----+---->----+---->----+---->----+---->----+---->----+----.
     C:shirt             B:shirt
  (O)                                                         (O)
     my:sock             my:shirt  D:shirt
   '----+----<----+----<----+----<----+----<----+----<----+----'
               [ Dov ]                       [ Cleo ]
You love Bruno. Delivered: 0. Left to peg: 4 garments, 2 notes.
The note in your sock has +5 to go (two hauls).
Your move? (note, decoy, haul N, search)
You haul -2.
    your shirt stops at Cleo's window
    Cleo's shirt stops at Dov's window
Press Enter to hide your turn.
<wipe>
Pass the keyboard to Bruno. Bruno, type your name.
Cleo hauls +1.
Dov hauls -3.
Ada hauls -2.
    Ada's shirt stops at Cleo's window
    Cleo's shirt stops at Dov's window

=== Round 4 of 12 ===
               [ Ada ]                       [ YOU ]
   .----+---->----+---->----+---->----+---->----+---->----+----.
     my:shirt
  (O)                                                         (O)
               C:shirt    A:sock             A:shirt   D:shirt
   '----+----<----+----<----+----<----+----<----+----<----+----'
               [ Dov ]                       [ Cleo ]
You love Ada. Delivered: 0. Left to peg: 5 garments, 2 notes.
The note in your shirt has +1 to go (one haul).
Your move? (note, decoy, haul N, search)
You peg up a sock.
Press Enter to hide your turn.
<wipe>
Pass the keyboard to Cleo. Cleo, type your name.
Dov hauls -3.
Ada hauls -2.
    Ada's shirt stops at your window
    your shirt stops at Dov's window
  * Unseen, your note slips in at Dov's window. Delivered!
Bruno pegs up a sock.

=== Round 4 of 12 ===
               [ Ada ]                      [ Bruno ]
   .----+---->----+---->----+---->----+---->----+---->----+----.
     B:shirt                                  B:sock
  (O)                                                         (O)
               my:shirt   A:sock             A:shirt   D:shirt
   '----+----<----+----<----+----<----+----<----+----<----+----'
               [ Dov ]                       [ YOU ]
You love Dov. Delivered: 1. Left to peg: 5 garments, 2 notes.
Your move? (note, decoy, haul N, search)
You haul +3.
    Bruno's sock stops at your window
    Ada's shirt stops at Dov's window
    your shirt stops at Ada's window
Press Enter to hide your turn.
<wipe>
Pass the keyboard to Dov. Dov, type your name.
Ada hauls -2.
    Cleo's shirt stops at your window
    Ada's shirt stops at Cleo's window
Bruno pegs up a sock.
Cleo hauls +3.
    Ada's shirt stops at your window
    Cleo's shirt stops at Ada's window
    Bruno's sock stops at Cleo's window

=== Round 4 of 12 ===
               [ Ada ]                      [ Bruno ]
   .----+---->----+---->----+---->----+---->----+---->----+----.
      A:sock   C:shirt             B:shirt
  (O)                                                         (O)
               A:shirt   my:shirt             B:sock
   '----+----<----+----<----+----<----+----<----+----<----+----'
               [ YOU ]                       [ Cleo ]
You love Cleo. Delivered: 0. Left to peg: 5 garments, 2 notes.
The note in your shirt has -2 to go (one haul).
Your move? (note, decoy, haul N, search)
You haul +2.
Press Enter to hide your turn.
<wipe>
Pass the keyboard to Ada. Ada, type your name.
Bruno pegs up a sock.
Cleo hauls +3.
    Cleo's shirt stops at your window
    Bruno's sock stops at Cleo's window
    your shirt stops at Dov's window
Dov hauls +2.

=== Round 5 of 12 ===
               [ YOU ]                      [ Bruno ]
   .----+---->----+---->----+---->----+---->----+---->----+----.
     my:shirt            my:sock   C:shirt             B:shirt
  (O)                                                         (O)
     D:shirt              B:sock
   '----+----<----+----<----+----<----+----<----+----<----+----'
               [ Dov ]                       [ Cleo ]
You love Bruno. Delivered: 0. Left to peg: 4 garments, 2 notes.
The note in your sock has +2 to go (one haul).
Your move? (note, decoy, haul N, search)
You peg up an apron.
Press Enter to hide your turn.
<wipe>
Pass the keyboard to Bruno. Bruno, type your name.
Cleo hauls +3.
    your sock stops at Cleo's window
    Ada's shirt stops at Dov's window
    Cleo's shirt stops at Ada's window
Dov hauls +2.
Ada pegs up an apron.

=== Round 5 of 12 ===
               [ Ada ]                       [ YOU ]
   .----+---->----+---->----+---->----+---->----+---->----+----.
     A:shirt   A:apron    A:sock   C:shirt             my:shirt
  (O)                                                         (O)
     D:shirt             my:sock
   '----+----<----+----<----+----<----+----<----+----<----+----'
               [ Dov ]                       [ Cleo ]
You love Ada. Delivered: 0. Left to peg: 4 garments, 1 note.
The note in your shirt has -4 to go (two hauls).
The note in your sock has +4 to go (two hauls).
Your move? (note, decoy, haul N, search)
You peg up an apron.
Press Enter to hide your turn.
<wipe>
Pass the keyboard to Cleo. Cleo, type your name.
Dov hauls +2.
Ada pegs up an apron.
Bruno pegs up an apron.

=== Round 5 of 12 ===
               [ Ada ]                      [ Bruno ]
   .----+---->----+---->----+---->----+---->----+---->----+----.
     A:shirt   A:apron    A:sock   my:shirt  B:apron   B:shirt
  (O)                                                         (O)
     D:shirt              B:sock
   '----+----<----+----<----+----<----+----<----+----<----+----'
               [ Dov ]                       [ YOU ]
You love Dov. Delivered: 1. Left to peg: 5 garments, 2 notes.
Your move? (note, decoy, haul N, search)
You haul +2.
    Bruno's shirt stops at your window
    Dov's shirt stops at Ada's window
    Ada's sock stops at Bruno's window
Press Enter to hide your turn.
<wipe>
Pass the keyboard to Dov. Dov, type your name.
Ada pegs up an apron.
Bruno pegs up an apron.
Cleo hauls +2.
    your shirt stops at Ada's window
    Ada's sock stops at Bruno's window
    Bruno's shirt stops at Cleo's window

=== Round 5 of 12 ===
               [ Ada ]                      [ Bruno ]
   .----+---->----+---->----+---->----+---->----+---->----+----.
               my:shirt  A:shirt   A:apron    A:sock   C:shirt
  (O)                                                         (O)
      B:sock                                 B:shirt   B:apron
   '----+----<----+----<----+----<----+----<----+----<----+----'
               [ YOU ]                       [ Cleo ]
You love Cleo. Delivered: 0. Left to peg: 5 garments, 2 notes.
The note in your shirt has +6 to go (two hauls).
Your move? (note, decoy, haul N, search)
You haul -3.
    your shirt stops at your window
    Ada's sock stops at Ada's window
    Bruno's shirt stops at Bruno's window
Press Enter to hide your turn.
<wipe>
Pass the keyboard to Ada. Ada, type your name.
Bruno pegs up an apron.
Cleo hauls +2.
    Dov's shirt stops at your window
    your sock stops at Bruno's window
    Bruno's shirt stops at Cleo's window
  * Unseen, your note slips in at Bruno's window. Delivered!
Dov hauls -3.
    your sock stops at your window
    Bruno's shirt stops at Bruno's window
    Dov's shirt stops at Dov's window

=== Round 6 of 12 ===
               [ YOU ]                      [ Bruno ]
   .----+---->----+---->----+---->----+---->----+---->----+----.
     my:apron  my:sock   C:shirt   B:apron   B:shirt
  (O)                                                         (O)
     my:shirt  D:shirt              B:sock
   '----+----<----+----<----+----<----+----<----+----<----+----'
               [ Dov ]                       [ Cleo ]
You love Bruno. Delivered: 1. Left to peg: 3 garments, 2 notes.
Your move? (note, decoy, haul N, search)
You haul -2.
    Bruno's apron stops at your window
    your apron stops at Dov's window
Press Enter to hide your turn.
<wipe>
Pass the keyboard to Bruno. Bruno, type your name.
Cleo hauls +2.
    Ada's sock stops at your window
    your shirt stops at Cleo's window
    Dov's shirt stops at Ada's window
Dov hauls -3.
    your shirt stops at your window
    Dov's shirt stops at Dov's window
    Ada's sock stops at Ada's window
Ada hauls -2.
    Ada's apron stops at Dov's window
    your apron stops at Ada's window
  * Unseen, your note slips in at Ada's window. Delivered!

=== Round 6 of 12 ===
               [ Ada ]                       [ YOU ]
   .----+---->----+---->----+---->----+---->----+---->----+----.
     C:shirt   my:apron  my:shirt
  (O)                                                         (O)
      A:sock   A:apron   A:shirt   D:shirt             my:sock
   '----+----<----+----<----+----<----+----<----+----<----+----'
               [ Dov ]                       [ Cleo ]
You love Ada. Delivered: 1. Left to peg: 3 garments, 0 notes.
The note in your shirt has -1 to go (one haul).
The note in your sock has -5 to go (two hauls).
Your move? (note, decoy, haul N, search)
You haul +3.
    your apron stops at your window
    Ada's apron stops at Ada's window
Press Enter to hide your turn.
<wipe>
Pass the keyboard to Cleo. Cleo, type your name.
Dov hauls -3.
    Dov's shirt stops at Dov's window
    Ada's sock stops at Ada's window
    Bruno's shirt stops at Bruno's window
Ada hauls -2.
    Ada's apron stops at Dov's window
    Bruno's apron stops at Ada's window
Bruno hauls +3.
    Ada's apron stops at Ada's window
    Bruno's apron stops at Bruno's window

=== Round 6 of 12 ===
               [ Ada ]                      [ Bruno ]
   .----+---->----+---->----+---->----+---->----+---->----+----.
     A:shirt   A:apron    A:sock   my:shirt  B:apron   B:shirt
  (O)                                                         (O)
     D:shirt              B:sock
   '----+----<----+----<----+----<----+----<----+----<----+----'
               [ Dov ]                       [ YOU ]
You love Dov. Delivered: 1. Left to peg: 5 garments, 2 notes.
Your move? (note, decoy, haul N, search)
You peg up a sock.
Press Enter to hide your turn.
<wipe>
Pass the keyboard to Dov. Dov, type your name.
Ada hauls -2.
    Ada's apron stops at your window
    Bruno's apron stops at Ada's window
Bruno hauls +3.
    Ada's apron stops at Ada's window
    Bruno's apron stops at Bruno's window
Cleo pegs up a sock.

=== Round 6 of 12 ===
               [ Ada ]                      [ Bruno ]
   .----+---->----+---->----+---->----+---->----+---->----+----.
     A:shirt   A:apron    A:sock   C:shirt   B:apron   B:shirt
  (O)                                                         (O)
     my:shirt             B:sock              C:sock
   '----+----<----+----<----+----<----+----<----+----<----+----'
               [ YOU ]                       [ Cleo ]
You love Cleo. Delivered: 0. Left to peg: 5 garments, 2 notes.
The note in your shirt has -4 to go (two hauls).
Your move? (note, decoy, haul N, search)
You peg up a sock.
Press Enter to hide your turn.
<wipe>
Pass the keyboard to Ada. Ada, type your name.
Bruno hauls +3.
    your apron stops at your window
    Bruno's apron stops at Bruno's window
Cleo pegs up a sock.
Dov pegs up a sock.

=== Round 7 of 12 ===
               [ YOU ]                      [ Bruno ]
   .----+---->----+---->----+---->----+---->----+---->----+----.
     my:shirt  my:apron  my:sock   C:shirt   B:apron   B:shirt
  (O)                                                         (O)
     D:shirt    D:sock    B:sock              C:sock
   '----+----<----+----<----+----<----+----<----+----<----+----'
               [ Dov ]                       [ Cleo ]
You love Bruno. Delivered: 1. Left to peg: 3 garments, 2 notes.
Your move? (note, decoy, haul N, search)
You haul +3.
    Dov's sock stops at your window
    your apron stops at Bruno's window
    Bruno's apron stops at Cleo's window
    Cleo's sock stops at Dov's window
Press Enter to hide your turn.
<wipe>
Pass the keyboard to Bruno. Bruno, type your name.
Cleo pegs up a sock.
Dov pegs up a sock.
Ada hauls +3.
    Ada's apron stops at your window
    your apron stops at Cleo's window
    Cleo's sock stops at Dov's window
    Dov's sock stops at Ada's window

=== Round 7 of 12 ===
               [ Ada ]                       [ YOU ]
   .----+---->----+---->----+---->----+---->----+---->----+----.
     my:sock    D:sock   D:shirt   A:shirt   A:apron    A:sock
  (O)                                                         (O)
                C:sock             my:shirt  my:apron  C:shirt
   '----+----<----+----<----+----<----+----<----+----<----+----'
               [ Dov ]                       [ Cleo ]
You love Ada. Delivered: 1. Left to peg: 3 garments, 0 notes.
The note in your shirt has +5 to go (two hauls).
The note in your sock has +1 to go (one haul).
Your move? (note, decoy, haul N, search)
You haul -3.
    your apron stops at your window
    Cleo's sock stops at Cleo's window
    Dov's sock stops at Dov's window
    Ada's apron stops at Ada's window
Press Enter to hide your turn.
<wipe>
Pass the keyboard to Cleo. Cleo, type your name.
Dov pegs up a sock.
Ada hauls +3.
    Bruno's apron stops at your window
    your sock stops at Dov's window
    Dov's sock stops at Ada's window
    Ada's apron stops at Bruno's window
Bruno hauls -3.
    your sock stops at your window
    Dov's sock stops at Dov's window
    Ada's apron stops at Ada's window
    Bruno's apron stops at Bruno's window

=== Round 7 of 12 ===
               [ Ada ]                      [ Bruno ]
   .----+---->----+---->----+---->----+---->----+---->----+----.
     A:shirt   A:apron    A:sock   my:shirt  B:apron   B:shirt
  (O)                                                         (O)
     D:shirt    D:sock    B:sock             my:sock
   '----+----<----+----<----+----<----+----<----+----<----+----'
               [ Dov ]                       [ YOU ]
You love Dov. Delivered: 1. Left to peg: 4 garments, 2 notes.
Your move? (note, decoy, haul N, search)
You take down your sock and look inside.
  * It's empty.
Press Enter to hide your turn.
<wipe>
Pass the keyboard to Dov. Dov, type your name.
Ada hauls +3.
    Cleo's sock stops at your window
    your sock stops at Ada's window
    Ada's apron stops at Bruno's window
    Bruno's apron stops at Cleo's window
Bruno hauls -3.
    your sock stops at your window
    Ada's apron stops at Ada's window
    Bruno's apron stops at Bruno's window
    Cleo's sock stops at Cleo's window
Cleo takes down Cleo's sock and looks inside.

=== Round 7 of 12 ===
               [ Ada ]                      [ Bruno ]
   .----+---->----+---->----+---->----+---->----+---->----+----.
     A:shirt   A:apron    A:sock   C:shirt   B:apron   B:shirt
  (O)                                                         (O)
     my:shirt  my:sock    B:sock
   '----+----<----+----<----+----<----+----<----+----<----+----'
               [ YOU ]                       [ Cleo ]
You love Cleo. Delivered: 0. Left to peg: 4 garments, 1 note.
The note in your shirt has -4 to go (two hauls).
The note in your sock has -3 to go (one haul).
Your move? (note, decoy, haul N, search)
You haul +3.
    your sock stops at Ada's window
    Ada's apron stops at Bruno's window
    Bruno's apron stops at Cleo's window
Press Enter to hide your turn.
<wipe>
Pass the keyboard to Ada. Ada, type your name.
Bruno hauls -3.
    your apron stops at your window
    Bruno's apron stops at Bruno's window
    Cleo's sock stops at Cleo's window
    Dov's sock stops at Dov's window
Cleo takes down Cleo's sock and looks inside.
Dov hauls +3.
    Dov's sock stops at your window
    your apron stops at Bruno's window
    Bruno's apron stops at Cleo's window

=== Round 8 of 12 ===
               [ YOU ]                      [ Bruno ]
   .----+---->----+---->----+---->----+---->----+---->----+----.
      B:sock    D:sock   D:shirt   my:shirt  my:apron  my:sock
  (O)                                                         (O)
                                   B:shirt   B:apron   C:shirt
   '----+----<----+----<----+----<----+----<----+----<----+----'
               [ Dov ]                       [ Cleo ]
You love Bruno. Delivered: 1. Left to peg: 3 garments, 2 notes.
Your move? (note, decoy, haul N, search)
You haul +3.
    Dov's sock stops at Bruno's window
    your apron stops at Cleo's window
    Bruno's apron stops at Dov's window
Press Enter to hide your turn.
<wipe>
Pass the keyboard to Bruno. Bruno, type your name.
Cleo takes down Cleo's sock and looks inside.
Dov hauls +3.
    Ada's apron stops at your window
    your apron stops at Cleo's window
    Dov's sock stops at Ada's window
Ada hauls +3.
    Dov's sock stops at your window
    Ada's apron stops at Cleo's window
    your apron stops at Dov's window

=== Round 8 of 12 ===
               [ Ada ]                       [ YOU ]
   .----+---->----+---->----+---->----+---->----+---->----+----.
                                   my:sock    D:sock   D:shirt
  (O)                                                         (O)
     my:shirt  my:apron  C:shirt    A:sock   A:apron   A:shirt
   '----+----<----+----<----+----<----+----<----+----<----+----'
               [ Dov ]                       [ Cleo ]
You love Ada. Delivered: 1. Left to peg: 3 garments, 0 notes.
The note in your shirt has +2 to go (one haul).
The note in your sock has -2 to go (one haul).
Your move? (note, decoy, haul N, search)
You haul -1.
    Dov's shirt stops at your window
    Ada's sock stops at Cleo's window
    your shirt stops at Dov's window
Press Enter to hide your turn.
<wipe>
Pass the keyboard to Cleo. Cleo, type your name.
Dov hauls +3.
    Bruno's apron stops at your window
    Dov's sock stops at Ada's window
    Ada's apron stops at Bruno's window
Ada hauls +3.
    Ada's apron stops at your window
    Bruno's apron stops at Dov's window
    Dov's sock stops at Bruno's window
Bruno hauls -1.
    Ada's sock stops at your window
    Bruno's shirt stops at Dov's window
    Dov's shirt stops at Bruno's window

=== Round 8 of 12 ===
               [ Ada ]                      [ Bruno ]
   .----+---->----+---->----+---->----+---->----+---->----+----.
                          B:sock    D:sock   D:shirt   A:shirt
  (O)                                                         (O)
               B:shirt   B:apron   my:shirt   A:sock   A:apron
   '----+----<----+----<----+----<----+----<----+----<----+----'
               [ Dov ]                       [ YOU ]
You love Dov. Delivered: 1. Left to peg: 4 garments, 2 notes.
Your move? (note, decoy, haul N, search)
You haul +2.
    Ada's shirt stops at your window
    your shirt stops at Dov's window
    Bruno's sock stops at Bruno's window
Press Enter to hide your turn.
<wipe>
Pass the keyboard to Dov. Dov, type your name.
Ada hauls +3.
    Bruno's apron stops at your window
    your sock stops at Bruno's window
    Ada's apron stops at Cleo's window
Bruno hauls -1.
    Bruno's shirt stops at your window
    your shirt stops at Bruno's window
    Ada's sock stops at Cleo's window
Cleo hauls +2.
    Cleo's shirt stops at your window
    Bruno's sock stops at Bruno's window
    Ada's shirt stops at Cleo's window

=== Round 8 of 12 ===
               [ Ada ]                      [ Bruno ]
   .----+---->----+---->----+---->----+---->----+---->----+----.
     B:shirt                                  B:sock   my:sock
  (O)                                                         (O)
     B:apron   C:shirt    A:sock   A:apron   A:shirt   my:shirt
   '----+----<----+----<----+----<----+----<----+----<----+----'
               [ YOU ]                       [ Cleo ]
You love Cleo. Delivered: 0. Left to peg: 4 garments, 1 note.
The note in your shirt has +1 to go (one haul).
The note in your sock has +2 to go (one haul).
Your move? (note, decoy, haul N, search)
You haul +3.
    Ada's shirt stops at your window
    Cleo's shirt stops at Ada's window
    Bruno's sock stops at Cleo's window
Press Enter to hide your turn.
<wipe>
Pass the keyboard to Ada. Ada, type your name.
Bruno hauls -1.
    Dov's shirt stops at Bruno's window
    your sock stops at Cleo's window
    Bruno's shirt stops at Dov's window
Cleo hauls +2.
    Bruno's sock stops at Bruno's window
    your shirt stops at Cleo's window
    Cleo's shirt stops at Dov's window
Dov hauls +3.
    Cleo's shirt stops at your window
    Bruno's sock stops at Cleo's window
    your shirt stops at Dov's window

=== Round 9 of 12 ===
               [ YOU ]                      [ Bruno ]
   .----+---->----+---->----+---->----+---->----+---->----+----.
     my:sock   C:shirt   B:apron   B:shirt
  (O)                                                         (O)
     my:apron  my:shirt  D:shirt    D:sock    B:sock
   '----+----<----+----<----+----<----+----<----+----<----+----'
               [ Dov ]                       [ Cleo ]
You love Bruno. Delivered: 1. Left to peg: 3 garments, 2 notes.
Your move? (note, decoy, haul N, search)
You take down Cleo's shirt and look inside.
  * It's empty.
Press Enter to hide your turn.
<wipe>
Pass the keyboard to Bruno. Bruno, type your name.
Cleo hauls +2.
    your sock stops at your window
    Ada's shirt stops at Cleo's window
    Cleo's shirt stops at Dov's window
Dov hauls +3.
    your sock stops at Cleo's window
    Ada's shirt stops at Dov's window
    Cleo's shirt stops at Ada's window
Ada takes down Cleo's shirt and looks inside.

=== Round 9 of 12 ===
               [ Ada ]                       [ YOU ]
   .----+---->----+---->----+---->----+---->----+---->----+----.
      A:sock             my:apron  my:shirt
  (O)                                                         (O)
     A:apron   A:shirt   D:shirt    D:sock   my:sock
   '----+----<----+----<----+----<----+----<----+----<----+----'
               [ Dov ]                       [ Cleo ]
You love Ada. Delivered: 1. Left to peg: 3 garments, 0 notes.
The note in your shirt has -2 to go (one haul).
The note in your sock has +6 to go (two hauls).
Your move? (note, decoy, haul N, search)
You haul -3.
    your sock stops at your window
    Ada's shirt stops at Cleo's window
Press Enter to hide your turn.
<wipe>
Pass the keyboard to Cleo. Cleo, type your name.
Dov hauls +3.
    Bruno's sock stops at your window
    Ada's shirt stops at Dov's window
    your shirt stops at Ada's window
Ada takes down your shirt and looks inside.
Bruno hauls -3.
    Ada's shirt stops at your window
    Bruno's sock stops at Bruno's window

=== Round 9 of 12 ===
               [ Ada ]                      [ Bruno ]
   .----+---->----+---->----+---->----+---->----+---->----+----.
     B:shirt                                  B:sock    D:sock
  (O)                                                         (O)
     B:apron              A:sock   A:apron   A:shirt   D:shirt
   '----+----<----+----<----+----<----+----<----+----<----+----'
               [ Dov ]                       [ YOU ]
You love Dov. Delivered: 1. Left to peg: 4 garments, 2 notes.
Your move? (note, decoy, haul N, search)
You haul -1.
    Ada's apron stops at your window
    Bruno's apron stops at Dov's window
    Dov's sock stops at Bruno's window
Press Enter to hide your turn.
<wipe>
Pass the keyboard to Dov. Dov, type your name.
Ada takes down Cleo's shirt and looks inside.
Bruno hauls -3.
    Bruno's sock stops at Bruno's window
    Ada's shirt stops at Cleo's window
Cleo hauls -1.
    Bruno's apron stops at your window
    your sock stops at Bruno's window
    Ada's apron stops at Cleo's window

=== Round 9 of 12 ===
               [ Ada ]                      [ Bruno ]
   .----+---->----+---->----+---->----+---->----+---->----+----.
                                    B:sock   my:sock   my:shirt
  (O)                                                         (O)
     B:shirt   B:apron              A:sock   A:apron   A:shirt
   '----+----<----+----<----+----<----+----<----+----<----+----'
               [ YOU ]                       [ Cleo ]
You love Cleo. Delivered: 0. Left to peg: 4 garments, 1 note.
The note in your shirt has +2 to go (one haul).
The note in your sock has +3 to go (one haul).
Your move? (note, decoy, haul N, search)
You take down Bruno's apron and look inside.
  * It's empty.
Press Enter to hide your turn.
<wipe>
Pass the keyboard to Ada. Ada, type your name.
Bruno hauls -3.
    Bruno's sock stops at Bruno's window
    your shirt stops at Cleo's window
Cleo hauls -1.
    Dov's sock stops at Bruno's window
    your apron stops at Cleo's window
    Bruno's apron stops at Dov's window
Dov takes down Bruno's apron and looks inside.

=== Round 10 of 12 ===
               [ YOU ]                      [ Bruno ]
   .----+---->----+---->----+---->----+---->----+---->----+----.
                                    B:sock    D:sock   D:shirt
  (O)                                                         (O)
     B:shirt                       my:sock   my:apron  my:shirt
   '----+----<----+----<----+----<----+----<----+----<----+----'
               [ Dov ]                       [ Cleo ]
You love Bruno. Delivered: 1. Left to peg: 3 garments, 2 notes.
Your move? (note, decoy, haul N, search)
You haul +1.
    Bruno's sock stops at Bruno's window
    your shirt stops at Cleo's window
Press Enter to hide your turn.
<wipe>
Pass the keyboard to Bruno. Bruno, type your name.
Cleo hauls -1.
    Dov's sock stops at your window
    Ada's apron stops at Cleo's window
    your apron stops at Dov's window
Dov takes down your apron and looks inside.
Ada hauls +1.
    your sock stops at your window
    Ada's shirt stops at Cleo's window

=== Round 10 of 12 ===
               [ Ada ]                       [ YOU ]
   .----+---->----+---->----+---->----+---->----+---->----+----.
     my:shirt                                my:sock    D:sock
  (O)                                                         (O)
                          A:sock   A:apron   A:shirt   D:shirt
   '----+----<----+----<----+----<----+----<----+----<----+----'
               [ Dov ]                       [ Cleo ]
You love Ada. Delivered: 1. Left to peg: 3 garments, 0 notes.
The note in your shirt has +1 to go (one haul).
The note in your sock has -3 to go (one haul).
Your move? (note, decoy, haul N, search)
You take down your sock and look inside.
  * You find your own note, which now will never arrive.
Press Enter to hide your turn.
<wipe>
Pass the keyboard to Cleo. Cleo, type your name.
Dov takes down Bruno's apron and looks inside.
Ada hauls +1.
    Ada's shirt stops at your window
    Bruno's sock stops at Bruno's window
Bruno takes down Bruno's sock and looks inside.

=== Round 10 of 12 ===
               [ Ada ]                      [ Bruno ]
   .----+---->----+---->----+---->----+---->----+---->----+----.
     B:shirt                                            D:sock
  (O)                                                         (O)
                          A:sock   A:apron   A:shirt   D:shirt
   '----+----<----+----<----+----<----+----<----+----<----+----'
               [ Dov ]                       [ YOU ]
You love Dov. Delivered: 1. Left to peg: 4 garments, 2 notes.
Your move? (note, decoy, haul N, search)
You haul +2.
    Dov's sock stops at your window
    Ada's apron stops at Dov's window
Press Enter to hide your turn.
<wipe>
Pass the keyboard to Dov. Dov, type your name.
Ada hauls +1.
    Bruno's sock stops at Bruno's window
    Ada's shirt stops at Cleo's window
Bruno takes down Bruno's sock and looks inside.
Cleo hauls +2.
    Ada's apron stops at your window
    your sock stops at Cleo's window
  * Unseen, your note slips in at Cleo's window. Delivered!

=== Round 10 of 12 ===
               [ Ada ]                      [ Bruno ]
   .----+---->----+---->----+---->----+---->----+---->----+----.
                         B:shirt
  (O)                                                         (O)
      A:sock   A:apron   A:shirt   my:shirt  my:sock
   '----+----<----+----<----+----<----+----<----+----<----+----'
               [ YOU ]                       [ Cleo ]
You love Cleo. Delivered: 1. Left to peg: 4 garments, 1 note.
The note in your shirt has -1 to go (one haul).
Your move? (note, decoy, haul N, search)
You haul -1.
    Ada's sock stops at your window
    Bruno's shirt stops at Ada's window
    your shirt stops at Cleo's window
  * Unseen, your note slips in at Cleo's window. Delivered!
Press Enter to hide your turn.
<wipe>
Pass the keyboard to Ada. Ada, type your name.
Bruno takes down Bruno's sock and looks inside.
Cleo hauls +2.
    Dov's sock stops at Cleo's window
    your apron stops at Dov's window
Dov hauls -1.
    Bruno's shirt stops at your window
    Dov's shirt stops at Cleo's window
    your sock stops at Dov's window

=== Round 11 of 12 ===
               [ YOU ]                      [ Bruno ]
   .----+---->----+---->----+---->----+---->----+---->----+----.
               B:shirt
  (O)                                                         (O)
               my:sock   my:apron  my:shirt  D:shirt    D:sock
   '----+----<----+----<----+----<----+----<----+----<----+----'
               [ Dov ]                       [ Cleo ]
You love Bruno. Delivered: 1. Left to peg: 3 garments, 2 notes.
Your move? (note, decoy, haul N, search)
You haul +3.
    your sock stops at your window
    Bruno's shirt stops at Bruno's window
    Dov's shirt stops at Dov's window
Press Enter to hide your turn.
<wipe>
Pass the keyboard to Bruno. Bruno, type your name.
Cleo hauls +2.
    Dov's sock stops at Cleo's window
    Ada's apron stops at Dov's window
Dov hauls -1.
    Dov's shirt stops at Cleo's window
    Ada's sock stops at Dov's window
    your shirt stops at Ada's window
  * Unseen, your note slips in at Ada's window. Delivered!
Ada hauls +3.
    your shirt stops at your window
    Dov's shirt stops at Dov's window
    Ada's sock stops at Ada's window

=== Round 11 of 12 ===
               [ Ada ]                       [ YOU ]
   .----+---->----+---->----+---->----+---->----+---->----+----.
     A:apron    A:sock                       my:shirt
  (O)                                                         (O)
     A:shirt   D:shirt    D:sock
   '----+----<----+----<----+----<----+----<----+----<----+----'
               [ Dov ]                       [ Cleo ]
You love Ada. Delivered: 2. Left to peg: 3 garments, 0 notes.
Your move? (note, decoy, haul N, search)
You haul +3.
    Ada's sock stops at your window
    your shirt stops at Cleo's window
    Dov's shirt stops at Ada's window
Press Enter to hide your turn.
<wipe>
Pass the keyboard to Cleo. Cleo, type your name.
Dov hauls -1.
    Dov's shirt stops at your window
    Ada's sock stops at Dov's window
    Bruno's shirt stops at Ada's window
Ada hauls +3.
    Dov's shirt stops at Dov's window
    Ada's sock stops at Ada's window
    Bruno's shirt stops at Bruno's window
Bruno hauls +3.
    Bruno's shirt stops at your window
    Dov's shirt stops at Ada's window
    Ada's sock stops at Bruno's window

=== Round 11 of 12 ===
               [ Ada ]                      [ Bruno ]
   .----+---->----+---->----+---->----+---->----+---->----+----.
      D:sock   D:shirt   A:shirt   A:apron    A:sock
  (O)                                                         (O)
                                             B:shirt
   '----+----<----+----<----+----<----+----<----+----<----+----'
               [ Dov ]                       [ YOU ]
You love Dov. Delivered: 1. Left to peg: 4 garments, 2 notes.
Your move? (note, decoy, haul N, search)
You take down Bruno's shirt and look inside.
  * It's empty.
Press Enter to hide your turn.
<wipe>
Pass the keyboard to Dov. Dov, type your name.
Ada hauls +3.
    your shirt stops at your window
    Ada's sock stops at Ada's window
    Bruno's shirt stops at Bruno's window
Bruno hauls +3.
    your shirt stops at Ada's window
    Ada's sock stops at Bruno's window
    Bruno's shirt stops at Cleo's window
Cleo takes down Bruno's shirt and looks inside.

=== Round 11 of 12 ===
               [ Ada ]                      [ Bruno ]
   .----+---->----+---->----+---->----+---->----+---->----+----.
     my:sock   my:shirt  A:shirt   A:apron    A:sock
  (O)                                                         (O)

   '----+----<----+----<----+----<----+----<----+----<----+----'
               [ YOU ]                       [ Cleo ]
You love Cleo. Delivered: 2. Left to peg: 4 garments, 1 note.
Your move? (note, decoy, haul N, search)
You haul +2.
    Ada's shirt stops at Bruno's window
Press Enter to hide your turn.
<wipe>
Pass the keyboard to Ada. Ada, type your name.
Bruno hauls +3.
    Dov's shirt stops at your window
    your sock stops at Bruno's window
    Bruno's shirt stops at Cleo's window
Cleo takes down Bruno's shirt and looks inside.
Dov hauls +2.
    your shirt stops at Bruno's window

=== Round 12 of 12 ===
               [ YOU ]                      [ Bruno ]
   .----+---->----+---->----+---->----+---->----+---->----+----.
                          D:sock   D:shirt   my:shirt  my:apron
  (O)                                                         (O)
                                                       my:sock
   '----+----<----+----<----+----<----+----<----+----<----+----'
               [ Dov ]                       [ Cleo ]
You love Bruno. Delivered: 1. Left to peg: 3 garments, 2 notes.
Your move? (note, decoy, haul N, search)
You haul +3.
    your shirt stops at Cleo's window
Press Enter to hide your turn.
<wipe>
Pass the keyboard to Bruno. Bruno, type your name.
Cleo takes down your shirt and looks inside.
Dov hauls +2.
    Ada's shirt stops at your window
Ada hauls +3.
    Ada's shirt stops at Cleo's window

=== Round 12 of 12 ===
               [ Ada ]                       [ YOU ]
   .----+---->----+---->----+---->----+---->----+---->----+----.
                                                        D:sock
  (O)                                                         (O)
                          A:sock   A:apron   A:shirt   D:shirt
   '----+----<----+----<----+----<----+----<----+----<----+----'
               [ Dov ]                       [ Cleo ]
You love Ada. Delivered: 2. Left to peg: 3 garments, 0 notes.
Your move? (note, decoy, haul N, search)
You haul +1.
    Dov's shirt stops at Cleo's window
    Ada's sock stops at Dov's window
Press Enter to hide your turn.
<wipe>
Pass the keyboard to Cleo. Cleo, type your name.
Dov hauls +2.
    Ada's shirt stops at Bruno's window
Ada hauls +3.
    Ada's shirt stops at your window
Bruno hauls +1.
    Dov's shirt stops at your window
    Ada's sock stops at Dov's window

=== Round 12 of 12 ===
               [ Ada ]                      [ Bruno ]
   .----+---->----+---->----+---->----+---->----+---->----+----.

  (O)                                                         (O)
                A:sock   A:apron   A:shirt   D:shirt    D:sock
   '----+----<----+----<----+----<----+----<----+----<----+----'
               [ Dov ]                       [ YOU ]
You love Dov. Delivered: 1. Left to peg: 4 garments, 2 notes.
Your move? (note, decoy, haul N, search)
You haul -1.
    Ada's shirt stops at your window
Press Enter to hide your turn.
<wipe>
Pass the keyboard to Dov. Dov, type your name.
Ada hauls +3.
    Ada's shirt stops at Cleo's window
Bruno hauls +1.
    Ada's sock stops at your window
    your shirt stops at Cleo's window
Cleo hauls -1.
    Ada's shirt stops at Cleo's window

=== Round 12 of 12 ===
               [ Ada ]                      [ Bruno ]
   .----+---->----+---->----+---->----+---->----+---->----+----.
                                                       my:sock
  (O)                                                         (O)
                          A:sock   A:apron   A:shirt   my:shirt
   '----+----<----+----<----+----<----+----<----+----<----+----'
               [ YOU ]                       [ Cleo ]
You love Cleo. Delivered: 2. Left to peg: 4 garments, 1 note.
Your move? (note, decoy, haul N, search)
You peg up an apron.
Press Enter to hide your turn.
<wipe>
Pass the keyboard to Ada. Ada, type your name.
Bruno hauls +1.
    Dov's shirt stops at Cleo's window
    your sock stops at Dov's window
Cleo hauls -1.
    your shirt stops at Cleo's window
Dov pegs up an apron.

=== Dusk: who loves whom? ===
Where they have hauled their own laundry (and in which round):
  Bruno
    to you:   nothing
    to Cleo:  shirt (11)
    to Dov:   shirt (8)
  Cleo
    to you:   shirt (4)
    to Bruno: nothing
    to Dov:   shirt (8)
  Dov
    to you:   sock (7)
    to Bruno: nothing
    to Cleo:  shirt (10)
Your searches:
  Cleo's shirt (9) held nothing
Who does Bruno love? (me, Cleo, Dov)
Who does Cleo love? (me, Bruno, Dov)
Where they have hauled their own laundry (and in which round):
  Bruno
    to you:   nothing
    to Cleo:  shirt (11)
    to Dov:   shirt (8)
  Cleo
    to you:   shirt (4)
    to Bruno: nothing
    to Dov:   shirt (8)
  Dov
    to you:   sock (7)
    to Bruno: nothing
    to Cleo:  shirt (10)
Your searches:
  Cleo's shirt (9) held nothing
Who does Cleo love? (me, Bruno, Dov)
Who does Dov love? (me, Bruno, Cleo)
Press Enter to hide your turn.
<wipe>
Pass the keyboard to Bruno. Bruno, type your name.
Cleo hauls -1.
    Ada's shirt stops at Cleo's window
Dov pegs up an apron.

=== Dusk: who loves whom? ===
Where they have hauled their own laundry (and in which round):
  Cleo
    to you:   nothing
    to Dov:   shirt (8)
    to Ada:   shirt (4)
  Dov
    to you:   nothing
    to Cleo:  shirt (10)
    to Ada:   sock (7)
  Ada
    to you:   shirt (2), apron (7)
    to Cleo:  shirt (4), apron (8)
    to Dov:   apron (6)
Your searches:
  your sock (10) held a note for Ada
Who does Cleo love? (me, Dov, Ada)
Who does Dov love? (me, Cleo, Ada)
Who does Ada love? (me, Cleo, Dov)
Press Enter to hide your turn.
<wipe>
Pass the keyboard to Cleo. Cleo, type your name.
Dov pegs up an apron.

=== Dusk: who loves whom? ===
Where they have hauled their own laundry (and in which round):
  Dov
    to you:   shirt (10)
    to Ada:   sock (7)
    to Bruno: nothing
  Ada
    to you:   shirt (4), apron (8)
    to Dov:   apron (6)
    to Bruno: shirt (2), apron (7)
  Bruno
    to you:   shirt (11)
    to Dov:   shirt (8)
    to Ada:   nothing
Your searches:
  your sock (7) held nothing
  Bruno's shirt (11) held nothing
Who does Dov love? (me, Ada, Bruno)
Where they have hauled their own laundry (and in which round):
  Dov
    to you:   shirt (10)
    to Ada:   sock (7)
    to Bruno: nothing
  Ada
    to you:   shirt (4), apron (8)
    to Dov:   apron (6)
    to Bruno: shirt (2), apron (7)
  Bruno
    to you:   shirt (11)
    to Dov:   shirt (8)
    to Ada:   nothing
Your searches:
  your sock (7) held nothing
  Bruno's shirt (11) held nothing
Who does Dov love? (me, Ada, Bruno)
Who does Ada love? (me, Dov, Bruno)

=== Dusk ===
               [ Ada ]                      [ Bruno ]
   .----+---->----+---->----+---->----+---->----+---->----+----.
                                                        D:sock
  (O)                                                         (O)
               D:apron    A:sock   A:apron   A:shirt   D:shirt
   '----+----<----+----<----+----<----+----<----+----<----+----'
               [ Dov ]                       [ YOU ]
You love Dov. Delivered: 1.
Who does Ada love? (me, Dov, Bruno)
Who does Bruno love? (me, Dov, Ada)
To name Dov, type his name in full.
Who does Bruno love? (me, Dov, Ada)
Press Enter to hide your turn.
<wipe>
Pass the keyboard to Dov. Dov, type your name.

=== Dusk: who loves whom? ===
Where they have hauled their own laundry (and in which round):
  Ada
    to you:   apron (6)
    to Bruno: shirt (2), apron (7)
    to Cleo:  shirt (4), apron (8)
  Bruno
    to you:   shirt (8)
    to Ada:   nothing
    to Cleo:  shirt (11)
  Cleo
    to you:   shirt (8)
    to Ada:   shirt (4)
    to Bruno: nothing
Your searches:
  Bruno's apron (9) held nothing
Who does Ada love? (me, Bruno, Cleo)
Who does Bruno love? (me, Ada, Cleo)
Type one of those three.
Who does Bruno love? (me, Ada, Cleo)
Who does Cleo love? (me, Ada, Bruno)
Press Enter to hide your turn.
<wipe>

=== The washing comes in ===

Ada loves Bruno.
  "I have washed this three times this week, just to see you."
      in the sock, delivered in round 5 by Cleo's haul
  Decoys: shirt, apron.
  Bruno guessed it.
  Cleo guessed it.
  Dov guessed it.

Bruno loves Ada.
  "The extra loaf on your step was no mistake. None of them were."
      in the shirt, delivered in round 10 by Dov's haul
  "I rise at four, like my dough, and think of you by five past."
      in the sock, taken down in round 10 by Bruno
  "I burned forty buns today. You had opened your shutters."
      in the apron, delivered in round 6 by Ada's haul
  Ada guessed it.
  Cleo wrongly suspected Dov.
  Dov guessed it.

Cleo loves Dov.
  "I know everything about everyone here, except what you think of me."
      in the shirt, delivered in round 4 by Ada's haul
  Decoys: sock.
  Ada wrongly suspected Bruno.
  Bruno guessed it.
  Dov wrongly suspected Ada.

Dov loves Cleo.
  "The slow piece that I practice every night has your name on it."
      in the shirt, delivered in round 10 by Dov's haul
  "I own four socks. The rest of this laundry is an excuse."
      in the sock, delivered in round 10 by Cleo's haul
  "I've written a duet, and it sounds dreadful alone."
      in the apron, still on the line
  Ada wrongly expected to be the one.
  Bruno wrongly suspected Ada.
  Cleo guessed it.

Two couples walk out tonight.

       Delivered  Named  Points
Bruno          2      2      10
Dov            2      2      10
Cleo           1      2       7
Ada            1      1       5

Bruno and Dov share the win!
(To play this deal again: --seed 2 --players ada,bruno,cleo,dov)
