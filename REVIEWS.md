# Reviews

## 2027-01-08, at 591340c: no bug found

What was tried, on the built program:

- 10,000 random whole games, with one to four people in any seats, against a separately written model.
  It checked each move, picture, notebook, note's fate, score and winner, and all six tries before every
  move (4.9 million in all). Each game, replayed without its tries and other free words, had the same
  finale. Nothing but a wipe was printed between private turns.
- The given cases. All 15 in ticket.jsonl and turns.jsonl match. The 12 in examples.jsonl match but for
  the rules' last line, which the `try` ticket changed.
- Odd distances (`-0`, `003`, `++1`, `+ 3`, `1.0`, 20 digits), tabs, CR LF and a NUL; negative and huge
  seeds; and odd `--players` lists. Also `try`, moves and wrong names at a handover and at dusk.
- In a pseudo-terminal: Ctrl-C, Ctrl-D on an empty and a half-typed line, and extra Enters after a move.
  Also a closed input, and an output that can't be written.

For the owner to decide. README.md or NOTES.md names each of these, and each was seen:

1. **`try` doesn't mark a rival's delivery,** though the ticket marks any "stop that would deliver a
   note". With `--seed 0`, type `1` three times and then `try 1`. It says `Dov's shirt would stop at your
   window`, unmarked, and that haul delivers Dov's note. Marking it would give away whom he loves, so
   this looks right. It's the open question in NOTES.md.
2. **Ctrl-C leaves a private turn on the screen.** With `--seed 7 --players ada,bruno`, type `ada` and
   press Ctrl-C. `You love Dov.` stays in view, which matters if that seed is played again.
3. **A computer can throw away a sure delivery on the game's last move.** With `--seed 695`, type `1` on
   every turn. Dov ends with `+2`, where `+1` would have delivered the note in his scarf, and loses by 3
   points. In seeds 0 to 999, played that way, he passed up 4 of 68 such chances.
4. **A computer can name its own sweetheart for a rival,** which it could know is wrong. With `--seed 0`
   and `1` on every turn, Dov loves you, and guesses that Cleo does. One in eight of the computers'
   guesses in the random games was like that. The spec's "public moves and their own searches alone"
   asks for it, but it gives people an edge.

## 2027-01-08, at 2e716c2: no bug found

A second review, of what the first left out. What was tried, on the built program:

- The computers' reasoning, in 20,000 games against one person, in every seat and with five styles of
  play. None of their 180,000 guesses was ruled out by the notes that the guesser had read, even by way
  of everyone having a different sweetheart. They were right 62% of the time, and 40% of their garments
  were decoys. Bruno, Cleo and Dov each won about as often as Ada. Cleo searched the most, and Dov was
  the hardest computer to guess, as README.md says.
- Those games ran through pipes, and each answer waited for its prompt, so no prompt is held back.
- The wipe in a real terminal (tmux), reading back its scrollback: after a turn longer than the screen,
  in a 40 by 8 window through a pipe, after Ctrl-Z and `fg`, with lines typed ahead, and on `quit`. No
  secret was left. The message about unreadable input comes after the wipe, and stays in view.
- 300 games with no `--seed`, for one to four people. Each closing line's options replayed it exactly.
- Pasted text (a byte order mark, a no-break space, a Unicode minus, an arrow key), near misses (`try+3`,
  `try haul 2`, `note 2`) and distances that might wrap (`257`, 2^64 + 1). The mark is skipped, and the
  rest get advice and cost no turn.
- Options with no value, an unquoted space or bytes that aren't text, which all exit with 2. Of a repeated
  option the last counts, so `--players ada --players cleo` seats only Cleo.
- The program piped into itself, non-blocking pipes, a line of ten million words, and 300,000 `clues`.

For the owner to decide, besides the four above. Each was seen, and README.md names the first:

1. **A player who wants to cheat can.** With `--seed 7 --players ada,bruno`, Ada types `ada`, `note`, Enter
   and then `bruno`, and reads whom Bruno loves. `--seed 7 --players bruno` in another window shows it
   too, and a log made by `tee` keeps every turn.
2. **An answer at dusk can't be taken back.** With `--seed 7`, type `1` twelve times and then `d`, which
   meant `decoy` a moment ago. It names Dov for Bruno, and the next question follows. So one line too
   many can cost 2 points.
3. **A computer can search a garment that it knows is empty.** With `--seed 1300`, type `-1`, `-3`, `2`,
   `-1`, `-1`, `1`, `-1`, `-3`, `-3`, `3`. Cleo has read all three of Dov's notes by round 7, and still
   searches his vest in round 10. It only wastes her turn, and came up in 12 of about 123,000 searches.
