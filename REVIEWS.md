# Reviews

## 2027-01-07, at 7af5602
I found no bug.

### What I tried
All of this was in the built program, on a terminal.
- 242 whole games (968 rounds), playing the lightest team, picking at random or passing whenever
  allowed, with seeds that included 0 and the largest. I read every line of each log and its table
  from the screen, and compared them and the scores with a separate model of the rules. The longest
  log had 127 lines. No pile had more than 8 teams, so I didn't see a crowded board.
- Logs of rounds under way, against the same logs once the round was over. They showed no hidden
  card and no opponent's reason for passing. In 80 of the games I also worked out, from the visible
  lines alone, when "Nobody can top it." was certain. The words were on just those lines.
- Held keys, pasted text, bursts of random keys, Esc twice, Ctrl-Z, and the wait before a forced pass.
- The rules and the question about quitting on top of the log, and shrinking the terminal in the log
  and at that question.
- Other terminal types, NO_COLOR, seeds that are out of range, and no terminal.

### For the owner to decide
NOTES.md describes each of these, so they're deliberate.
1. **"Nobody can top it." often comes late.** With `--seed 1`, press Enter, Enter, Space and l.
   Line 6, Marge's 9+9+9, doesn't have the words until the round is over, though the ticket asks for
   them as soon as a line is listed. In the logs that I opened during a round, 645 of the 1,515
   plays that qualified had them. So until a round is over, a line without the words doesn't mean
   that somebody could top it. Showing them all at once would give away hidden cards, which is the
   open question in NOTES.md.
2. **On a terminal that's too small, q gives up the game without asking.** Play a card, shrink the
   terminal to 80×23, and press q. The game is lost, where at 80×24 it would have asked first.
3. **q can lose the final scores.** In round 4, press q while the news says "Bruno has no cards
   left!" It quits at once, and the final scores are never shown.
