# Notes

## Rules that must always hold
1. Garments keep their order and spacing around the loop, however far it is hauled.
2. My note is delivered when it stops at my sweetheart's window, and never anywhere else.
3. Computer guesses rest on public moves and their own searches alone. A computer's moves also use its
   own sweetheart and notes, but nobody else's secrets.
4. Everyone has a different sweetheart, and nobody is their own.
5. Nobody can tell my note from a decoy without searching it. Nothing that I'm shown before the finale
   depends on a rival's secrets or answers, beyond what my own searches found, whether that rival is a
   person or a computer. Nor does it tell me whether an answer was right. (Rivals' moves are public,
   whatever their motives.)
6. I score for my delivered notes and the rivals' sweethearts that I name, and for nothing else.
7. A mistyped or impossible move never costs me my turn.
8. Nothing that's a move or a free word on my turn is ever taken as my answer at dusk. A word that shows
   me the notebook, the line or the rules does so at dusk too, and never spends or changes a guess.
9. With several people, my secrets are shown only between my typing my name and the next wipe, until the
   finale. That holds even if we leave by `quit`, the end of the input or Ctrl-C, unless the game is piped
   into another program.
10. Whichever window is mine, I'm told every move once, in order, before I next move or guess.
11. Trying a haul changes nothing, so the game goes on exactly as if I hadn't typed it. If I then make
    that haul, every garment stops where I was told that it would.
12. A computer never passes up a delivery of its own note on its last turn.

## Other rules

Starting and leaving:
- A bad option prints nothing on standard output, is named on standard error, and exits with code 2.
  A `--players` list is bad if it's empty, or has an empty, unknown or repeated name.
- Each of the nine ways to deal the sweethearts is equally likely, and a seed's deal is the same whoever
  plays.
- The closing line gives the seed, and `--players` in turn order unless Ada is the only person.
- `quit`, or the end of the input, ends the game with no finale and exit code 0. Input that can't be read
  exits with 1.
- Ctrl-C drops a half-typed line, and doesn't wait for lines that were typed ahead. After the goodbye, the
  program ends by that signal, so a shell shows the exit code 130.

Typing and reading:
- Letter case, and spaces around what you type, don't matter. A line has no limit on its length.
- Every list of neighbors, ties included, starts with the reader and goes clockwise.
- On your first turn, a blank line parts the rules from any moves that were made earlier.

Turns:
- Garments are pegged up in a fixed order, and one that's taken down doesn't come back.
- After a delivery, which only the note's writer is told of, the garment stays on the line, empty.
- Everyone sees a search, but only the searcher and the garment's owner know what it found.
- You may search your own garment to free the peg, and you lose any note that's in it.
- `try` takes the distances that `haul` does, and lists the stops in a haul's order. With none, it says
  `nothing would stop at a window`. Anything but one such distance gets advice on how to type it.

Dusk:
- A wrong name costs nothing, and you may give the same name for several rivals.
- `c` follows the notebook with `To name Cleo, type her name in full.`, and `d` gets the same advice about
  Dov. Neither hint is given if that neighbor is the one who's answering, or the one who's asked about.
- Any other line that's neither one of the three choices nor `look`, `clues`, `help`, `quit` or their
  short forms gets `Type one of those three.`
- `look` shows the line as the last move left it, whom you love and how many of your notes were
  delivered. It gives no round, nothing left to peg, and no distance for a hanging note.
- A tie for the most points is a shared win.

Computers:
- A computer may pass up a delivery before round 12, and may search a garment that it knows is empty,
  since that leaves the line still.
- A computer may guess that a rival loves its own sweetheart.
- Of two guesses that it finds equally likely, a computer gives the first of Ada, Bruno, Cleo and Dov.

With several people:
- At a handover, anything but that person's full name or `quit` repeats the prompt, even a free word.
- At `Press Enter to hide your turn.`, any line but `quit` goes on, and is never a move.
- A wipe is a line that holds only `ESC[H`, `ESC[2J` and `ESC[3J`. Input that can't be read gets one too.
- The private turns at dusk go in turn order.
- The finale calls everyone by name, and its lists start with Ada. One person alone is "you" there.
