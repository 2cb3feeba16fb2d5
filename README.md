# Notes on the Clothesline

A hidden-destination game for the terminal, for one to four people at one keyboard. Four neighbors
share one pulley loop, and each secretly loves someone at another window. Hauling your love note
closer also carries everyone else's notes past other windows.

                   [ YOU ]                      [ Bruno ]
       .----+---->----+---->----+---->----+---->----+---->----+----.
         D:shirt                       my:shirt   B:sock
      (O)                                                         (O)
                    D:sock   C:shirt              C:sock   B:shirt
       '----+----<----+----<----+----<----+----<----+----<----+----'
                   [ Dov ]                       [ Cleo ]

## Running it

    stet build
    tmp/main                       # a new deal, with you as Ada against three computers
    tmp/main --seed 7              # the same seed and the same moves give the same game
    tmp/main --players cleo        # play from another window
    tmp/main --players ada,cleo    # two people and two computers

Giving `--seed` or `--players` twice is an error, even with the same value.

## Playing

You have six garments, three notes and twelve turns. Type one move on each line:

| Type | To |
|-|-|
| `note` or `n` | peg up a garment with a note inside, if the peg outside your window is free |
| `decoy` or `d` | peg up an empty one, which looks just the same |
| `haul +2`, `haul -1`, or just the number | move the whole line up to three pegs, with or against the arrows |
| `search` or `s` | take down what hangs outside your window, and read and keep any note in it |

`try N`, `look` or `l`, `clues` or `c`, `help` or `?`, and `quit` don't take a turn. Ctrl-C prints
what `quit` would, even with half a line typed, and a shell then shows the exit code 130.

`try -3` says what `haul -3` would do, and then asks for your move again. Try as often as you like:

    If you haul -3:
        Bruno's shirt would stop at your window
        your shirt would stop at Dov's window, delivering a note

It only marks your own notes, since a rival's are secret. At dusk there's nothing left to try.

A note is secretly delivered when anyone's haul stops it at the right window. After the last round,
everyone names each rival's sweetheart, and the finale reveals every letter and decoy. A delivered
note scores 3, and a right name scores 2.

At dusk, answer each question with a name, `me`, `a` or `b`. An answer is final. `look`, `clues` and
`help` work there too, and then the same question is asked again. `c` and `d` are short for `clues` and
`decoy`, and are never answers, so type Cleo's and Dov's names in full.

The computers watch whose laundry each haul helps, and bluff in their turn. Bruno likes to spoil
your plans, Cleo is nosy, and Dov covers his tracks. Ada is ordinary. On its last turn, a computer
always delivers a note of its own if a haul can.

## Playing together

`--players` names the neighbors that people play: one to four of `ada`, `bruno`, `cleo` and `dov`, in
any order and letter case, with commas between them. Spaces around a name don't matter, as in
`--players "ada, cleo"`. Computers play the rest. With several people, each turn is private:

1. At `Pass the keyboard to Cleo. Cleo, type your name.`, the others look away, and Cleo types her
   name in full.
2. She's told the moves that she has missed, and on her first turn the rules.
3. She makes her move, and sees its result.
4. She presses Enter, which wipes the screen and its scrollback.

At dusk each person has one more private turn, to name the sweethearts. Then everyone reads the
finale together. `quit` or Ctrl-C, at any prompt, wipes the screen and ends the game for everyone.

The privacy has limits:

- The others have to look away. Nothing checks who types a name, or stops a player who wants to cheat.
- A terminal that ignores the wipe hides nothing, and nor does a log of the session.
- Ctrl-Z, `Ctrl-\`, `kill` and other ways of stopping the program don't wipe the screen, so leave by
  `quit` or Ctrl-C. If you pipe the game into a program such as `tee`, leave by `quit`, since Ctrl-C
  stops that program before it can pass the wipe on.
- Anyone who knows the seed can look up the deal. Leave out `--seed`, and it's only shown at the end.

## What's proved

The proofs cover what the program works out. Its wording, and when and whether that reaches the screen,
are only tested.

The line and the notes:

- A haul of any length carries every garment the same distance, so order and spacing are kept.
  Pegging and searching touch only the peg outside the mover's window.
- A note is delivered only by a haul that stops it at its writer's sweetheart's window, and such a
  haul always delivers it. Until then it stays on the line, unless its garment is searched.
- In round 12, if any haul would deliver one of a computer's own notes, it makes such a haul.
- A search takes the garment down, and records for the searcher just what was in it.
- Until the game is over, a haul is always allowed, a search just when something hangs outside your
  window, and pegging just when that peg is free and you have a garment, and for a note, a note
  left. A refused move changes nothing, and your turn only ends with one move that was allowed.

Trying a haul:

- A try changes nothing in the game.
- If you then make that haul, it has just the stops that were worked out for the try, in the same
  order. It delivers a note of yours at each stop that was marked, and at no other.

The deal and the score:

- Everyone has a different sweetheart, nobody is their own, and no move changes that. The deal is a
  single draw from the nine possible ones.
- A score is 3 for each of your delivered notes and 2 for each rival that you named rightly, and the
  winners are those whom nobody outscores.
- Nothing that's a move or a free word on your turn, such as `d` or `c`, is ever taken as your answer
  to a question at dusk.

The secrets:

- A computer's guesses depend only on the public moves and on its own searches.
- A computer's move is always allowed, and depends only on those, its own sweetheart and notes, and
  random numbers. One computer's secrets never change the random numbers that the next one gets.
- What you're told at the start of your turn, about each move, and by `try` and `look` depends only on
  the public moves and on your own searches, sweetheart and notes. Your notebook is never given anyone
  else's searches.
- Every deal looks the same at the start, and each move is recorded as it was made.
- Pegging up a note looks just like pegging up a decoy, and only a search tells a rival which it was.
  What becomes of your own notes follows from the public moves, so it gives away nobody's secret.

Sharing the keyboard:

- With several people, your view of the courtyard, your tries, your notebook and your account of each
  move are only worked out after you've typed your full name, and before the next wipe. That they're
  also printed before that wipe, and that nothing else holds a secret, is only tested.
- Every private turn is followed by a wipe, before the next handover or the finale. So is one that's
  cut short by `quit`, or by input that ends or can't be read. That Ctrl-C ends a turn in the same way
  is only tested, and a crash or another signal leaves it on the screen.
- Your account of each move is worked out once, in order, before you next move or guess.

The proofs don't rule out a crash, or say which typed word means what. They take as given where the
windows are, who plays, whose turn it is, when the game is over and what's left in a basket.

## What's only tested

- The windows, the turns, the baskets and the reason for each refusal, against a plain model of the
  rules, in whole random games.
- That the program prints the narration, the notebook and the finale at the right times and nothing
  else, and scores the names that you typed. Whole games are compared with a plain script of them, for
  all fifteen ways to seat people.
- Reading `--players`, refusing a repeated option, the order of each list of neighbors, the bytes of the
  wipe, and that nothing you see before the finale depends on a rival's answers.
- That `quit`, the end of the input and Ctrl-C print the same wipe and goodbye, at prompts drawn from
  whole games, and that Ctrl-C does so in a real terminal and ends the program as interrupted.
- That each free word at dusk shows the right thing and leaves your earlier answers alone, and that
  nothing there tells you whether an answer was right.
- The wording of `try`, and that a game with tries prints all else just as it would without them.
- Commands, the picture, and the wording of the narration, the notebook and the finale, including
  that the finale reveals every letter and decoy, and shows the right scores.
- That the draw is even, by counting the deals of 450 seeds, and that a seed repeats a game.
- That the computers' random numbers come from the seed alone.
- That the computers play and guess sensibly, and never guess against a note that they've read.
- That the program doesn't crash.
