# Notes

## Open questions
None.

## Rules that must always hold
1. Every card is always in exactly one place: a hand, the board or the pool.
2. A play is one diver or a matched team from my own hand, and it weighs more than the play before.
   Every such play is allowed and can be picked, and no other can.
3. The bounce goes from the lightest team to the heaviest, and does exactly what the preview showed.
4. My opponents never see my hand, and can't tell a forced pass from one that I chose. They do
   remember the cards that they watched fly back into it, and never believe that I hold one that I
   don't.
5. A round can't get stuck or go on for ever, however many cards fly back.
6. I score one point for each card left in my hand, whatever it weighs, and the lowest total wins.
7. The log tells exactly what happened, in order, and its table at each line is the one that stood
   then. It never says that nobody can top a play when somebody can.
8. Until a round is over, its log gives away nothing that was hidden from me.
9. Reading the log changes nothing in the game.
10. No card is ever played for me, and I'm passed only when I have nothing to play.
11. A digit picks its diver's smallest playable team, unless it made the present pick in this turn.
    Then it goes on to the next size, or from the largest back to the smallest. A key that leaves the
    pick alone makes no difference between two presses.
12. From a game's first move until its final scores appear, q asks before it quits, on any page and
    at any size of terminal. At other times it quits at once, as Ctrl-C always does.

## Other rules
### The game
- A round is over as soon as its winning card is played, or if that throws something, when the last
  team lands. From then the points are up and its log is face up, though the scores take a moment to
  appear.
- Cards of one weight can't be told apart. So playing a 7 makes the others forget a 7 that they
  remembered, even if you hold another.
- A seed is a whole number from 0 to 18446744073709551615. A new game has the deals of the next
  seed, which after the largest is 0, and doesn't show the rules again.
- Quitting exits with 0, Ctrl-C with 130, having no terminal with 1, and a wrong option with 2.

### The keys and the screen
- The game waits while the log or the rules are showing, while it asks about quitting, and while the
  terminal is too small. Keys for playing do nothing until it's your turn.
- With nothing to play, Enter or p passes without the second's wait, and that still counts as forced.
- The line of keys offers what works. So it offers ↑ or ↓ only if the picked diver has a larger or a
  smaller team that you may play, and the keys that choose a diver only if you may play another.
- An opponent's panel has a heavy border while that opponent thinks. It shows their last move until
  the board is cleared or the next round begins, and at the scores, the cards that they were left with.
- A card in your hand is faint unless it's your turn and you can play it.
- Everything fits 80 by 24, and nothing in flight covers the news. Where there's no room, "4×9" is
  four 9s, and the owners' names under the board are cut short.
- Every arrow has its hit, which covers nothing, not even a flag of the bunting. Where "hit 8" won't
  fit, it's the bare number. Over a tower of four, that stands beside the arrow, in place of "home" or
  "pool".
- On a terminal that's too small, the question about quitting takes the place of the message about
  the size, as far as it fits. Resizing neither answers it nor drops it.

### The log
- l does nothing on the rules page, at the question about quitting, or on a terminal that's too
  small. In the log, ? and q come back to the same line.
- A round has one numbered line, oldest first, for the deal, each play, pass, thrown team and sweep,
  and the end. A play or pass is listed once it's made, and a throw or sweep once it lands, whether
  you watch or skip ahead.
- It opens on this round's newest line, and another round opens at its last. Nothing wraps around,
  so ← in the first round and → in the latest leave the selection where it is.
- Your last choice is your last play or unforced pass, and before your first, every line has a •. No
  line has one once the round is over, and the rule above the list explains the • only if one does.
- Until a round is over, an opponent's hand shows only its size and the cards remembered at that line.
- During a round, "Nobody can top it." goes by your hand, the board, the pool, the sizes of the hands
  and every card that you've seen played or fly home. So a later play can add it to an earlier line.
