# Notes

## Open questions about the spec
- **May a computer use its own sweetheart when it guesses?** The spec says "public moves and their
  own searches alone", so it doesn't. About one guess in eight therefore names the guesser's own
  sweetheart, which can't be right.
- **Does "a different window" mean different from your own, or from everyone else's?** Both hold.
- **Is a delivery announced?** Only to the note's writer, or the first one would give the secret away.
- **What does a search do to a note?** The garment comes down, and the note is read and never arrives.
- **When are sweethearts named?** Once, after the last round, since the spec doesn't list it as a move.
- **Should `look`, `clues` and `help` work while you name sweethearts?** Only a name or `quit` does.
  So `c`, which is short for `clues` on your turn, names Cleo there, and can't be taken back.
- **Should a computer always deliver a note on its last turn, if it can?** It weighs hauls and
  searches as on any other turn, and passes up about one such delivery in ten.

## Rules that must always hold
1. Garments keep their order and spacing around the loop, however far it is hauled.
2. My note is delivered when it stops at my sweetheart's window, and never anywhere else.
3. Computer guesses rest on public moves and their own searches alone.
4. Everyone has a different sweetheart, and nobody is their own.
5. Nobody can tell my note from a decoy without searching it.
6. I score for my delivered notes and the rivals' sweethearts that I name, and for nothing else.
7. A mistyped or impossible move never costs me my turn.

## Other rules
- You are Ada, and move first. Turns then go clockwise: Bruno, Cleo, Dov.
- The loop has twelve pegs, and a window at every third.
- Each of the nine ways to deal the sweethearts is equally likely.
- Garments are pegged up in a fixed order, and one that's taken down doesn't come back.
- After a delivery, the garment stays on the line, empty.
- You may search your own garment to free the peg, and you lose any note that's in it.
- Everyone sees a search, but only the searcher and the garment's owner know what it found.
- A computer's moves, unlike its guesses, also use its own sweetheart and its own notes.
- A wrong name costs nothing, and you may give the same name for several rivals.
- A tie for the most points is a shared win.
- `quit`, or the end of the input, ends the game with no finale and exit code 0.
