# Reviews

## 2027-01-07, at 7af5602
I found no bug.

### What I tried
All of this was in the built program, on a terminal.
- 242 whole games (968 rounds), playing the lightest team, picking at random or passing whenever
  allowed, with seeds that included 0 and the largest. I read every line of each log and its table
  from the screen, and compared them and the scores with a separate model of the rules. The longest
  log had 127 lines. No pile had more than 8 teams, so I didn't see a crowded board.
- Logs of rounds under way, against the same logs once the round was over. They showed no hidden
  card and no opponent's reason for passing. In 80 of the games I also worked out, from the visible
  lines alone, when "Nobody can top it." was certain. The words were on just those lines.
- Held keys, pasted text, bursts of random keys, Esc twice, Ctrl-Z, and the wait before a forced pass.
- The rules and the question about quitting on top of the log, and shrinking the terminal in the log
  and at that question.
- Other terminal types, NO_COLOR, seeds that are out of range, and no terminal.

### For the owner to decide
NOTES.md describes each of these, so they're deliberate.
1. **"Nobody can top it." often comes late.** With `--seed 1`, press Enter, Enter, Space and l.
   Line 6, Marge's 9+9+9, doesn't have the words until the round is over, though the ticket asks for
   them as soon as a line is listed. In the logs that I opened during a round, 645 of the 1,515
   plays that qualified had them. So until a round is over, a line without the words doesn't mean
   that somebody could top it. Showing them all at once would give away hidden cards, which is the
   open question in NOTES.md.
2. **On a terminal that's too small, q gives up the game without asking.** Play a card, shrink the
   terminal to 80×23, and press q. The game is lost, where at 80×24 it would have asked first.
3. **q can lose the final scores.** In round 4, press q while the news says "Bruno has no cards
   left!" It quits at once, and the final scores are never shown.

## 2027-01-07, at 630fd19
I found no bug. The review above read the log and never saw a crowded board, so I looked at crowded
boards, the game's own screen and the terminal.

### What I tried
To find rare positions, I ran 12,000 games through a scratch copy that had no screen. None panicked,
and 538 had a board so crowded that the divers stand on each other's shoulders. The rest was in the
built program, on a terminal.
- 132 whole games, nearly all chosen for a crowded board, a bounce that throws five teams or a
  four-way tie. On each of my turns I counted all 40 cards on the screen, and picked every playable
  team, 13,871 in all. Their arrows, hits and words matched a separate model of the bounce. The
  totals and the winners matched the cards that were left.
- n after each of those games. It gave the next seed's opening screen, and seed 0's after the largest.
- The biggest pile that I found, which has 11 teams (`--seed 5069`, round 4, always playing the team
  that's picked at first). The board and the log's table showed it whole, and its sweep fit its line.
- 13 rounds watched without skipping. The news was readable in all 8,861 frames.
- SIGTERM, SIGHUP, SIGINT and SIGQUIT, which all put the terminal back. Closing the terminal, piping
  the input or the output, and sizes from 1×1 to 1000×500.
- Keypad Enter, Caps Lock, control keys, mouse and focus reports, and bytes that aren't UTF-8.
- A long pause during a dive, in the log or by SIGSTOP. The game didn't jump ahead afterwards.
- Game after game in one run. Memory stayed near 6 MB, no key took over 20 ms, and waiting used no CPU.

### For the owner to decide
The three points above still stand. An owner could fairly want each of these too, but NOTES.md
doesn't mention them.
1. **The first press of a digit can pick two cards.** With `--seed 1`, press Enter, 2 and Enter. That
   plays 2+2, because the turn began with one 2 picked. For any other diver, the first press picks
   the smallest team, and README.md says that it's "the same digit again" that adds a card. The
   preview does show the pair, but someone who types quickly plays a team that they didn't mean to,
   and can't take it back.
2. **A crowded board has no "hit" numbers.** With `--seed 6669`, press Enter twice, Space, Enter,
   Space and 9. The arrows and the words are right, but "hit 8" and "hit 5", which the rules page
   teaches you to look for, aren't shown.
3. **The line of keys offers ↑↓ when they do nothing.** With `--seed 3`, press Enter. Your only 1 is
   picked, and the line still says "↑↓ team size". NOTES.md says that it "offers what works", and in
   the log it does drop an arrow that can't move.
