# Notes

## Open questions about the spec
None.

## Rules that must always hold
1. Garments keep their order and spacing around the loop, however far it is hauled.
2. My note is delivered when it stops at my sweetheart's window, and never anywhere else.
3. Computer guesses rest on public moves and their own searches alone.
4. Everyone has a different sweetheart, and nobody is their own.
5. Nobody can tell my note from a decoy without searching it.
6. I score for my delivered notes and the rivals' sweethearts that I name, and for nothing else.
7. A mistyped or impossible move never costs me my turn.
8. A word that shows me the notebook, the line or the rules on my turn does so at dusk too, and never
   spends or changes a guess.
9. Nothing that I'm shown before the finale depends on a rival's secrets, beyond what my own searches
   found, or tells me whether an answer was right. (Rivals' moves are public, whatever their motives.)

## Other rules
- You are Ada, and move first. Turns then go clockwise: Bruno, Cleo, Dov.
- The loop has twelve pegs, and a window at every third.
- The spec's "a different window" means different from your own, and from everyone else's choice.
- Each of the nine ways to deal the sweethearts is equally likely.
- Garments are pegged up in a fixed order, and one that's taken down doesn't come back.
- A delivery is announced only to the note's writer.
- After a delivery, the garment stays on the line, empty.
- A search takes the garment down, and any note in it is read and never arrives.
- You may search your own garment to free the peg, and you lose any note that's in it.
- Everyone sees a search, but only the searcher and the garment's owner know what it found.
- A computer's guess doesn't use its own sweetheart, so it may name that neighbor for a rival.
- A computer's moves, unlike its guesses, also use its own sweetheart and its own notes.
- A computer weighs its last turn like any other, and may pass up a delivery.
- Sweethearts are named once, after the last round.
- At dusk, `c` follows the notebook with `To name Cleo, type her name in full.`, unless the question
  is whom Cleo loves. `clues` never does.
- At dusk, `look` shows the line as the last move left it, whom you love and how many of your notes
  were delivered. It gives no round, nothing left to peg, and no distance for a hanging note.
- At dusk, anything but a free word or one of the three choices gets `Type one of those three.`
- Letter case, and spaces around what you type, don't matter.
- A wrong name costs nothing, and you may give the same name for several rivals.
- A tie for the most points is a shared win.
- A typed line has no limit on its length.
- `quit`, or the end of the input, ends the game with no finale and exit code 0.
