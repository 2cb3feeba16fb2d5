# Notes

## Open questions about the spec
- **May a computer use its own sweetheart when it guesses?** The spec says "public moves and their
  own searches alone", so it doesn't. It can therefore name a window that it could have ruled out.
- **Does "a different window" mean different from your own, or from everyone else's?** Both hold.
- **Is a delivery announced?** Only to the note's writer, or the first one would give the secret away.
- **What does a search do to a note?** The garment comes down, and the note is read and never arrives.
- **When are sweethearts named?** Once, after the last round, since the spec doesn't list it as a move.

## Rules that must always hold
1. Garments keep their order and spacing around the loop, however far it is hauled.
2. My note is delivered when it stops at my sweetheart's window, and never anywhere else.
3. Computer guesses rest on public moves and their own searches alone.
4. Everyone has a different sweetheart, and nobody is their own.
5. Nobody can tell my note from a decoy without searching it.
6. I score for my delivered notes and the rivals' sweethearts that I name, and for nothing else.
7. A mistyped or impossible move never costs me my turn.
