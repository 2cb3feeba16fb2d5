# Notes on the Clothesline

A hidden-destination game for the terminal. You and three computer neighbors share one pulley loop,
and each of you secretly loves someone at another window. Hauling your love note closer also carries
everyone else's notes past other windows.

                   [ YOU ]                      [ Bruno ]
       .----+---->----+---->----+---->----+---->----+---->----+----.
         D:shirt                       my:shirt   B:sock
      (O)                                                         (O)
                    D:sock   C:shirt              C:sock   B:shirt
       '----+----<----+----<----+----<----+----<----+----<----+----'
                   [ Dov ]                       [ Cleo ]

## Running it

    stet build
    tmp/main             # a new deal
    tmp/main --seed 7    # the same seed and the same moves give the same game

## Playing

You have six garments, three notes and twelve turns. Type one move on each line:

| Type | To |
|-|-|
| `note` or `n` | peg up a garment with a note inside, if the peg outside your window is free |
| `decoy` or `d` | peg up an empty one, which looks just the same |
| `haul +2`, `haul -1`, or just the number | move the whole line up to three pegs, with or against the arrows |
| `search` or `s` | take down what hangs outside your window, and read and keep any note in it |

`look`, `clues`, `help` and `quit` don't take a turn.

A note is secretly delivered when anyone's haul stops it at the right window. After the last round,
everyone names each rival's sweetheart, and the finale reveals every letter and decoy. A delivered
note scores 3, and a right name scores 2.

The computers watch whose laundry each haul helps, and bluff in their turn. Bruno likes to spoil
your plans, Cleo is nosy, and Dov covers his tracks.

## What's proved

- A haul of any length carries every garment the same distance, so order and spacing are kept.
  Pegging and searching touch only the peg outside the mover's window.
- A note is delivered only by a haul that stops it at its writer's sweetheart's window, and such a
  haul always delivers it.
- A computer's guess is the same in any two games with the same public moves, and the same results
  from its own searches.
- A note and a decoy leave the same public record, and only a neighbor's own search adds anything
  secret to their evidence.
- Everyone has a different sweetheart, and nobody is their own.
- A refused move changes nothing, and a haul is allowed until the game is over.

## What's only tested

- When pegging and searching are allowed, and what a search finds, against a plain model of the rules.
- Scores, commands, the picture and the finale, and that what's printed keeps your rivals' secrets.
- That the computers' moves are legal, sensible, and blind to what's in a rival's garment. Their
  legality is also checked on every turn.
- That the program doesn't crash.
