NOTES ON THE CLOTHESLINE

Pass the keyboard to Bruno. Bruno, type your name.
You are Bruno. You, Cleo, Dov and Ada share one looped clothesline, and each
of you secretly loves a different neighbor. Each turn, do one thing:

  note     peg up a garment with one of your 3 love notes inside
  decoy    peg up an empty one, which looks just the same
  haul N   move the whole line: +1 to +3 with the arrows, -1 to -3 against
  search   take down what hangs outside your window, and keep any note in it

A note is secretly delivered when anyone's haul STOPS it at the right window.
After 12 rounds, everyone guesses who loves whom. Each delivered note
scores 3, and each rival's sweetheart that you name scores 2.
The neighbors watch where you haul your laundry, so lay a false trail.

These don't take a turn: try N, look, clues, help, quit.

Ada pegs up a shirt.

=== Round 1 of 12 ===
               [ Ada ]                       [ YOU ]
   .----+---->----+---->----+---->----+---->----+---->----+----.
               A:shirt
  (O)                                                         (O)

   '----+----<----+----<----+----<----+----<----+----<----+----'
               [ Dov ]                       [ Cleo ]
You love Dov. Delivered: 0. Left to peg: 6 garments, 3 notes.
Your move? (note, decoy, haul N, search)
You haul +1.
Press Enter to hide your turn.
<wipe>
Pass the keyboard to Cleo. Cleo, type your name.
You are Cleo. You, Dov, Ada and Bruno share one looped clothesline, and each
of you secretly loves a different neighbor. Each turn, do one thing:

  note     peg up a garment with one of your 3 love notes inside
  decoy    peg up an empty one, which looks just the same
  haul N   move the whole line: +1 to +3 with the arrows, -1 to -3 against
  search   take down what hangs outside your window, and keep any note in it

A note is secretly delivered when anyone's haul STOPS it at the right window.
After 12 rounds, everyone guesses who loves whom. Each delivered note
scores 3, and each rival's sweetheart that you name scores 2.
The neighbors watch where you haul your laundry, so lay a false trail.

These don't take a turn: try N, look, clues, help, quit.

Ada pegs up a shirt.
Bruno hauls +1.

=== Round 1 of 12 ===
               [ Ada ]                      [ Bruno ]
   .----+---->----+---->----+---->----+---->----+---->----+----.
                         A:shirt
  (O)                                                         (O)

   '----+----<----+----<----+----<----+----<----+----<----+----'
               [ Dov ]                       [ YOU ]
You love Ada. Delivered: 0. Left to peg: 6 garments, 3 notes.
Your move? (note, decoy, haul N, search)
You haul +1.
Press Enter to hide your turn.
<wipe>
Pass the keyboard to Dov. Dov, type your name.
You are Dov. You, Ada, Bruno and Cleo share one looped clothesline, and each
of you secretly loves a different neighbor. Each turn, do one thing:

  note     peg up a garment with one of your 3 love notes inside
  decoy    peg up an empty one, which looks just the same
  haul N   move the whole line: +1 to +3 with the arrows, -1 to -3 against
  search   take down what hangs outside your window, and keep any note in it

A note is secretly delivered when anyone's haul STOPS it at the right window.
After 12 rounds, everyone guesses who loves whom. Each delivered note
scores 3, and each rival's sweetheart that you name scores 2.
The neighbors watch where you haul your laundry, so lay a false trail.

These don't take a turn: try N, look, clues, help, quit.

Ada pegs up a shirt.
Bruno hauls +1.
Cleo hauls +1.

=== Round 1 of 12 ===
               [ Ada ]                      [ Bruno ]
   .----+---->----+---->----+---->----+---->----+---->----+----.
                                   A:shirt
  (O)                                                         (O)

   '----+----<----+----<----+----<----+----<----+----<----+----'
               [ YOU ]                       [ Cleo ]
You love Cleo. Delivered: 0. Left to peg: 6 garments, 3 notes.
Your move? (note, decoy, haul N, search)
You peg up a shirt.
Press Enter to hide your turn.
<wipe>
Pass the keyboard to Bruno. Bruno, type your name.
Cleo hauls +1.
Dov pegs up a shirt.
Ada pegs up a sock.

=== Round 2 of 12 ===
               [ Ada ]                       [ YOU ]
   .----+---->----+---->----+---->----+---->----+---->----+----.
                A:sock             A:shirt
  (O)                                                         (O)
               D:shirt
   '----+----<----+----<----+----<----+----<----+----<----+----'
               [ Dov ]                       [ Cleo ]
You love Dov. Delivered: 0. Left to peg: 6 garments, 3 notes.
Your move? (note, decoy, haul N, search)
You haul +3.
    Ada's sock stops at your window
    Dov's shirt stops at Ada's window
Press Enter to hide your turn.
<wipe>
Pass the keyboard to Cleo. Cleo, type your name.
Dov pegs up a shirt.
Ada pegs up a sock.
Bruno hauls +3.
    Dov's shirt stops at Ada's window
    Ada's sock stops at Bruno's window

=== Round 2 of 12 ===
               [ Ada ]                      [ Bruno ]
   .----+---->----+---->----+---->----+---->----+---->----+----.
               D:shirt                        A:sock
  (O)                                                         (O)
                                                       A:shirt
   '----+----<----+----<----+----<----+----<----+----<----+----'
               [ Dov ]                       [ YOU ]
You love Ada. Delivered: 0. Left to peg: 6 garments, 3 notes.
Your move? (note, decoy, haul N, search)
You haul +1.
    Ada's shirt stops at your window
Press Enter to hide your turn.
<wipe>
Pass the keyboard to Dov. Dov, type your name.
Ada pegs up a sock.
Bruno hauls +3.
    your shirt stops at Ada's window
    Ada's sock stops at Bruno's window
Cleo hauls +1.
    Ada's shirt stops at Cleo's window

=== Round 2 of 12 ===
               [ Ada ]                      [ Bruno ]
   .----+---->----+---->----+---->----+---->----+---->----+----.
                         my:shirt                       A:sock
  (O)                                                         (O)
                                             A:shirt
   '----+----<----+----<----+----<----+----<----+----<----+----'
               [ YOU ]                       [ Cleo ]
You love Cleo. Delivered: 0. Left to peg: 5 garments, 2 notes.
The note in your shirt has +5 to go (two hauls).
Your move? (note, decoy, haul N, search)
You haul -1.
    your shirt stops at Ada's window
    Ada's sock stops at Bruno's window
Press Enter to hide your turn.
<wipe>
Pass the keyboard to Bruno. Bruno, type your name.
Cleo hauls +1.
    Ada's shirt stops at Cleo's window
Dov hauls -1.
    Ada's sock stops at your window
    Dov's shirt stops at Ada's window
Ada takes down Dov's shirt and looks inside.

=== Round 3 of 12 ===
               [ Ada ]                       [ YOU ]
   .----+---->----+---->----+---->----+---->----+---->----+----.
                                              A:sock
  (O)                                                         (O)
                                                       A:shirt
   '----+----<----+----<----+----<----+----<----+----<----+----'
               [ Dov ]                       [ Cleo ]
You love Dov. Delivered: 0. Left to peg: 6 garments, 3 notes.
Your move? (note, decoy, haul N, search)
You haul +1.
    Ada's shirt stops at Cleo's window
Press Enter to hide your turn.
<wipe>
Pass the keyboard to Cleo. Cleo, type your name.
Dov hauls -1.
    Dov's shirt stops at Ada's window
    Ada's sock stops at Bruno's window
Ada takes down Dov's shirt and looks inside.
Bruno hauls +1.
    Ada's shirt stops at your window

=== Round 3 of 12 ===
               [ Ada ]                      [ Bruno ]
   .----+---->----+---->----+---->----+---->----+---->----+----.
                                                        A:sock
  (O)                                                         (O)
                                             A:shirt
   '----+----<----+----<----+----<----+----<----+----<----+----'
               [ Dov ]                       [ YOU ]
You love Ada. Delivered: 0. Left to peg: 6 garments, 3 notes.
Your move? (note, decoy, haul N, search)
You take down Ada's shirt and look inside.
  * A note! Ada is in love with Bruno.
Press Enter to hide your turn.
<wipe>
Pass the keyboard to Dov. Dov, type your name.
Ada takes down your shirt and looks inside.
  * Your note was in it! It has been read, and will never arrive.
Bruno hauls +1.
    Ada's shirt stops at Cleo's window
Cleo takes down Ada's shirt and looks inside.

=== Round 3 of 12 ===
               [ Ada ]                      [ Bruno ]
   .----+---->----+---->----+---->----+---->----+---->----+----.
                                                        A:sock
  (O)                                                         (O)

   '----+----<----+----<----+----<----+----<----+----<----+----'
               [ YOU ]                       [ Cleo ]
You love Cleo. Delivered: 0. Left to peg: 5 garments, 2 notes.
Your move? (note, decoy, haul N, search)
You haul +1.
Press Enter to hide your turn.
<wipe>
Pass the keyboard to Bruno. Bruno, type your name.
Cleo takes down Ada's shirt and looks inside.
Dov hauls +1.
Ada pegs up an apron.

=== Round 4 of 12 ===
               [ Ada ]                       [ YOU ]
   .----+---->----+---->----+---->----+---->----+---->----+----.
               A:apron
  (O)                                                         (O)
                                                        A:sock
   '----+----<----+----<----+----<----+----<----+----<----+----'
               [ Dov ]                       [ Cleo ]
You love Dov. Delivered: 0. Left to peg: 6 garments, 3 notes.
Your move? (note, decoy, haul N, search)
You haul +1.
    Ada's sock stops at Cleo's window
Press Enter to hide your turn.
<wipe>
Pass the keyboard to Cleo. Cleo, type your name.
Dov hauls +1.
Ada pegs up an apron.
Bruno hauls +1.
    Ada's sock stops at your window

=== Round 4 of 12 ===
               [ Ada ]                      [ Bruno ]
   .----+---->----+---->----+---->----+---->----+---->----+----.
                         A:apron
  (O)                                                         (O)
                                              A:sock
   '----+----<----+----<----+----<----+----<----+----<----+----'
               [ Dov ]                       [ YOU ]
You love Ada. Delivered: 0. Left to peg: 6 garments, 3 notes.
Your move? (note, decoy, haul N, search)
Where they have hauled their own laundry (and in which round):
  Dov
    to you:   nothing
    to Ada:   shirt (2)
    to Bruno: nothing
  Ada
    to you:   nothing
    to Dov:   nothing
    to Bruno: nothing
  Bruno
    to you:   nothing
    to Dov:   nothing
    to Ada:   nothing
Your searches:
  Ada's shirt (3) held a note for Bruno
Your move? (note, decoy, haul N, search)
You haul +1.
Press Enter to hide your turn.
<wipe>
Pass the keyboard to Dov. Dov, type your name.
<wipe>
You close your shutters, and everyone keeps their secrets.
(To play this deal again: --seed 4 --players bruno,cleo,dov)
