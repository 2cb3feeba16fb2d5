# Reviews

## 2027-01-08, at 591340c: no bug found

What was tried, on the built program:

- 10,000 random whole games, with one to four people in any seats, against a separately written model.
  It checked each move, picture, notebook, note's fate, score and winner, and all six tries before every
  move (4.9 million in all). Each game, replayed without its tries and other free words, had the same
  finale. Nothing but a wipe was printed between private turns.
- The given cases. All 15 in ticket.jsonl and turns.jsonl match. The 12 in examples.jsonl match but for
  the rules' last line, which the `try` ticket changed.
- Odd distances (`-0`, `003`, `++1`, `+ 3`, `1.0`, 20 digits), tabs, CR LF and a NUL; negative and huge
  seeds; and odd `--players` lists. Also `try`, moves and wrong names at a handover and at dusk.
- In a pseudo-terminal: Ctrl-C, Ctrl-D on an empty and a half-typed line, and extra Enters after a move.
  Also a closed input, and an output that can't be written.

For the owner to decide. README.md or NOTES.md names each of these, and each was seen:

1. **`try` doesn't mark a rival's delivery,** though the ticket marks any "stop that would deliver a
   note". With `--seed 0`, type `1` three times and then `try 1`. It says `Dov's shirt would stop at your
   window`, unmarked, and that haul delivers Dov's note. Marking it would give away whom he loves, so
   this looks right. It's the open question in NOTES.md.
2. **Ctrl-C leaves a private turn on the screen.** With `--seed 7 --players ada,bruno`, type `ada` and
   press Ctrl-C. `You love Dov.` stays in view, which matters if that seed is played again.
3. **A computer can throw away a sure delivery on the game's last move.** With `--seed 695`, type `1` on
   every turn. Dov ends with `+2`, where `+1` would have delivered the note in his scarf, and loses by 3
   points. In seeds 0 to 999, played that way, he passed up 4 of 68 such chances.
4. **A computer can name its own sweetheart for a rival,** which it could know is wrong. With `--seed 0`
   and `1` on every turn, Dov loves you, and guesses that Cleo does. One in eight of the computers'
   guesses in the random games was like that. The spec's "public moves and their own searches alone"
   asks for it, but it gives people an edge.
