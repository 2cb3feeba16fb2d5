# Notes

## Open questions about the spec
- Does rule 14 cover a game that's piped into another program, such as `tee`? Ctrl-C stops that program
  too, so the wipe is printed but never reaches the screen. Getting it there would mean writing to the
  terminal directly, which `quit` doesn't do. So README.md gives it as a limit.

## Rules that must always hold
1. Garments keep their order and spacing around the loop, however far it is hauled.
2. My note is delivered when it stops at my sweetheart's window, and never anywhere else.
3. Computer guesses rest on public moves and their own searches alone.
4. Everyone has a different sweetheart, and nobody is their own.
5. Nobody can tell my note from a decoy without searching it.
6. I score for my delivered notes and the rivals' sweethearts that I name, and for nothing else.
7. A mistyped or impossible move never costs me my turn.
8. A word that shows me the notebook, the line or the rules on my turn does so at dusk too, and never
   spends or changes a guess.
9. Nothing that I'm shown before the finale depends on a rival's secrets or answers, beyond what my own
   searches found, whether that rival is a person or a computer. Nor does it tell me whether an answer
   was right. (Rivals' moves are public, whatever their motives.)
10. With several people, my secrets are shown only between my typing my name and the next wipe, until
    the finale.
11. Whichever window is mine, I'm told every move once, in order, before I next move or guess.
12. Trying a haul changes nothing. The game goes on exactly as if I hadn't typed it.
13. If I then make that haul, every garment stops where I was told that it would.
14. With several people, leaving by `quit`, the end of the input or Ctrl-C never leaves a private turn on
    the screen.
15. A computer never passes up a delivery of its own note on its last turn, and still uses nobody else's
    secrets.
16. Nothing that's a move or a free word on my turn is ever taken as my answer at dusk.

## Other rules
- Ada moves first, whoever plays her. Turns then go clockwise: Bruno, Cleo, Dov.
- An empty `--players` list, or an empty, unknown or repeated name in it, exits with code 2.
  Spaces around a name don't matter, and a name of only spaces is empty.
- A repeated option prints nothing on standard output, is named on standard error, and exits with code 2.
- A seed's deal is the same whoever plays.
- The closing line gives `--players`, in turn order, unless Ada is the only person.
- Every list of neighbors, ties included, starts with the reader and goes clockwise.
- The picture doesn't turn. `[ YOU ]` and `my:` mark the reader's window and laundry.
- The rules come on your first turn, with a blank line before any moves that were made earlier.
- The loop has twelve pegs, and a window at every third.
- The spec's "a different window" means different from your own, and from everyone else's choice.
- Each of the nine ways to deal the sweethearts is equally likely.
- Garments are pegged up in a fixed order, and one that's taken down doesn't come back.
- `try` takes the distances that `haul` does, and lists the stops in a haul's order. With none, it says
  `nothing would stop at a window`. Anything but one such distance gets advice on how to type it.
- A delivery is announced only to the note's writer.
- After a delivery, the garment stays on the line, empty.
- A search takes the garment down, and any note in it is read and never arrives.
- You may search your own garment to free the peg, and you lose any note that's in it.
- Everyone sees a search, but only the searcher and the garment's owner know what it found.
- A computer's guess doesn't use its own sweetheart, so it may name that neighbor for a rival.
- A computer's moves, unlike its guesses, also use its own sweetheart and its own notes.
- In round 12, a computer that has several ways to deliver weighs them as on any other turn. Before that
  round, it may pass up a delivery.
- A computer may search a garment that it knows is empty, since that leaves the line still.
- Sweethearts are named once, after the last round.
- At dusk, `c` follows the notebook with `To name Cleo, type her name in full.`, unless the question
  is whom Cleo loves, or Cleo is answering. `clues` never does.
- At dusk, `d` gets `To name Dov, type his name in full.`, unless the question is whom Dov loves, or
  Dov is answering.
- At dusk, `me` is whoever is answering.
- At dusk, `look` shows the line as the last move left it, whom you love and how many of your notes
  were delivered. It gives no round, nothing left to peg, and no distance for a hanging note.
- At dusk, any other line but `look`, `clues`, `help`, `quit`, their short forms or one of the three
  choices gets `Type one of those three.` That includes `try`, since there's nothing left to haul.
- Letter case, and spaces around what you type, don't matter.
- A wrong name costs nothing, and you may give the same name for several rivals.
- A tie for the most points is a shared win.
- A typed line has no limit on its length.
- `quit`, or the end of the input, ends the game for everyone, with no finale and exit code 0.
- Ctrl-C prints just what `quit` would, and the program then ends by that signal. It drops a half-typed
  line, and doesn't wait for lines that were typed ahead.
- Other signals get no wipe and no closing lines. At `Ctrl-\`, Stet's runtime lists where the program was
  waiting on standard error, as it does for any program that catches a signal.

With several people:
- At a handover, anything but that person's full name or `quit` repeats the prompt, even a free word.
- At `Press Enter to hide your turn.`, any line but `quit` goes on, and is never a move.
- A wipe is a line that holds only `ESC[H`, `ESC[2J` and `ESC[3J`.
- Leaving wipes the screen first, at any prompt. So does input that can't be read, which exits with 1.
- A computer's move is told only inside each person's next private turn.
- At dusk each person, in turn order, has one more private turn, for their notebook and questions.
- The finale comes once, after the last wipe. It calls everyone by name, and its lists start with Ada.
  One person alone is "you" there.
