# Notes on the Clothesline

This is a game of bluff for the terminal, for one to four people at one keyboard. Four neighbors share a
looped clothesline, and each secretly loves one of the others. You hide love notes in your laundry and
haul them to your sweetheart's window, while trying not to give away whose window that is. Every haul
also moves everyone else's laundry.

## Starting a game

    stet build
    tmp/main                       # a new deal, with you as Ada against three computers
    tmp/main --seed 7              # the same seed and the same moves give the same game
    tmp/main --players cleo        # play from another window
    tmp/main --players ada,cleo    # two people and two computers

Each option can be given only once.

## How to play

You have six garments, three notes and twelve turns. Ada moves first, and the turns go clockwise. On your
turn, type one of these moves:

| Type | To |
|-|-|
| `note` or `n` | peg up a garment with a note inside, if the peg outside your window is free |
| `decoy` or `d` | peg up an empty one, which looks just the same |
| `haul +2`, `haul -1`, or just the number | move the whole line one to three pegs, with the arrows (+) or against them (-) |
| `search` or `s` | take down what hangs outside your window, and read and keep any note in it |

Your note is secretly delivered when anyone's haul stops it at your sweetheart's window. Passing the
window isn't enough.

These words are free, and don't take your turn:

| Type | To |
|-|-|
| `try -3` | see what that haul would do, and whether it would deliver a note of yours |
| `look` or `l` | see the line again |
| `clues` or `c` | open your notebook, which lists your searches and where your rivals have hauled their own laundry |
| `help` or `?` | read the rules again |
| `quit` | leave the game, as Ctrl-C does too |

After the last round comes dusk, when everyone guesses whom each rival loves. Answer each question with a
name, or `me`. An answer is final. You can shorten Ada and Bruno to `a` and `b`, but `c` and `d` are
commands, so type Cleo and Dov in full. Every free word but `try` still works.

The finale then reveals every letter and decoy. Each delivered note scores 3 and each right guess scores
2, and the most points win.

The computers watch whose laundry each haul helps, and bluff in their turn. Bruno likes to spoil your
plans, Cleo is nosy, and Dov covers his tracks. Ada is ordinary.

## An example

Run `tmp/main --seed 7`, and type `note`, `try -3` and `-3`. After the rules and a picture of the empty
line, your screen shows this:

```
Your move? (note, decoy, haul N, search)
note
You peg up a shirt.
Bruno pegs up a shirt.
Cleo pegs up a shirt.
Dov pegs up a shirt.

=== Round 2 of 12 ===
               [ YOU ]                      [ Bruno ]
   .----+---->----+---->----+---->----+---->----+---->----+----.
               my:shirt                      B:shirt
  (O)                                                         (O)
               D:shirt                       C:shirt
   '----+----<----+----<----+----<----+----<----+----<----+----'
               [ Dov ]                       [ Cleo ]
You love Dov. Delivered: 0. Left to peg: 5 garments, 2 notes.
The note in your shirt has -3 to go (one haul).
Your move? (note, decoy, haul N, search)
try -3
If you haul -3:
    Bruno's shirt would stop at your window
    Cleo's shirt would stop at Bruno's window
    Dov's shirt would stop at Cleo's window
    your shirt would stop at Dov's window, delivering a note
Your move? (note, decoy, haul N, search)
-3
You haul -3.
    Bruno's shirt stops at your window
    Cleo's shirt stops at Bruno's window
    Dov's shirt stops at Cleo's window
    your shirt stops at Dov's window
  * Unseen, your note slips in at Dov's window. Delivered!
```

The picture shows the loop from above, the same way up for everyone. Each `(O)` is a pulley, and each `+`
is one of the twelve pegs. There's a window at every third peg, with its neighbor's name in brackets. A
garment is written beside its peg, after its owner's initial, so `D:shirt` is Dov's shirt and `my:shirt`
is yours. Here, `haul -3` moves your shirt three pegs against the arrows, around the left pulley to Dov.

A line that starts with `*` is shown only to you.

## Playing together

Give `--players` one to four of `ada`, `bruno`, `cleo` and `dov`, with commas between them. Their order,
their letter case and spaces around them don't matter. Computers play the rest. With several people, each
turn is private:

1. At `Pass the keyboard to Cleo. Cleo, type your name.`, the others look away, and Cleo types her
   name in full.
2. She's told the moves that she has missed, and on her first turn the rules.
3. She makes her move, and sees its result.
4. She presses Enter, which wipes the screen and its scrollback.

At dusk each person has one more private turn, to make their guesses. Then everyone reads the finale
together. At any prompt, `quit` or Ctrl-C wipes the screen and ends the game for everyone.

The privacy has limits:

- The others have to look away. Nothing checks who types a name, or stops a player who wants to cheat.
- A terminal that ignores the wipe hides nothing, and nor does a log of the session.
- Ctrl-Z, `Ctrl-\`, `kill` and other ways of stopping the program don't wipe the screen, so leave by
  `quit` or Ctrl-C. If you pipe the game into a program such as `tee`, leave by `quit`, since Ctrl-C
  stops that program before it can pass the wipe on.
- Anyone who knows the seed can look up the deal. Leave out `--seed`, and it's only shown at the end.

## What's proved

`stet prove` proves these for every game, unless the program crashes:

- Garments keep their order and spacing, however far the line is hauled.
- A note is delivered when a haul stops it at its writer's sweetheart's window, and at no other time.
- Everyone has a different sweetheart, and nobody is their own.
- Every move that the rules allow is accepted. Any other changes nothing, and doesn't cost your turn.
- Trying a haul changes nothing, and making it has the stops, and the deliveries of your notes, that the
  try foresaw.
- A move or a free word is never taken as your answer at dusk.
- Only delivered notes and right guesses score, and the most points win.
- Until the finale, a rival's note looks just like a decoy unless you search it. The reports of moves,
  `look` and `try` depend on no secrets but your own and those that your searches found.
- A computer guesses from the public moves and its own searches alone, and its moves use nobody else's
  secrets. On its last turn, it delivers a note of its own if any haul can.
- With several people, a private turn starts only when its player's name is typed. A wipe follows each
  one, even if `quit` or the end of the input cuts it short.

## What's only tested

The proofs stop short of the screen, so `stet test --scripts` checks the rest:

- The right words are printed at the right time, and nothing else is. That covers the picture, the
  notebook, the finale and the wipe. You see every move once, in order, and before the finale you see no
  rival's guesses, and no secrets that you haven't found.
- Options and typed words mean what this page says, and the guesses that you type are the ones scored.
- The windows, the order of turns, the baskets and the game's length match a plain model of the rules.
  The proofs take those as given.
- Ctrl-C leaves the game as `quit` does.
- Every deal is about as likely as any other, and a seed repeats a game.
- The computers play and guess sensibly, and the program doesn't crash.

NOTES.md has the finer rules, and AGENTS.md has a map of the code.
