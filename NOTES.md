# Notes

## Open questions
None.

## Rules that must always hold
1. Every card is always in exactly one place: a hand, the board or the pool.
2. A play is one diver or a matched team from my own hand, and it weighs more than the play before.
   Every such play is allowed.
3. The bounce goes from the lightest team to the heaviest, and does exactly what the preview showed.
4. My opponents never see my hand, apart from the cards that they watched fly back into it. They
   can't tell a forced pass from one that I chose.
5. My opponents do remember those cards, and never believe that I hold one that I don't.
6. A round can't get stuck or go on for ever, however many cards fly back.
7. I score one point for each card left in my hand, whatever it weighs, and the lowest total wins.
8. The log tells exactly what happened, in order, and its table at each line is the one that stood
   then.
9. Until a round is over, its log gives away nothing that was hidden from me.
10. Reading the log changes nothing in the game.
11. No card is ever played for me, and I'm passed only when I have nothing to play.
12. The log never says that nobody can top a play when somebody can.
13. A digit that didn't make the present pick always picks its diver's smallest playable team, and
    every allowed play can be picked.
14. q never ends a game between its first move and its final scores without asking.

## Other rules
### The game
- A team is thrown if the bounce that's left is at least its weight, and throwing it uses up that
  much. It goes home if the bounce that reached it is at least twice its weight, and otherwise into
  the pool.
- Players may pass. After three passes in a row the board is tipped into the pool, and whoever
  played last starts a new pile.
- A player is out only if their hand is empty once the bounce has finished.
- A round is over as soon as its winning card is played, or if that throws something, when the last
  team lands. From then the points are up and its log is face up, though the scores take a moment to
  appear.
- You lead the first round, and then Pip, Bruno and Marge each lead one. Play goes in that order.
- Players with the same lowest total share the win.
- Cards of one weight can't be told apart. So playing a 7 makes the others forget a 7 that they
  remembered, even if you hold another.
- After `--seed N`, a new game has the deals of seed N + 1.

### The keys and the screen
- Only playable teams can be picked, and your turn begins with the lightest one picked.
- A digit goes on to the next size only if it made the present pick, in this turn. A key that leaves
  the pick alone, such as l, a refused digit or an arrow that can't move, makes no difference between
  two presses.
- With nothing to play, Enter or p passes without the second's wait, and that still counts as forced.
- The game waits while the log or the rules are showing, while it asks about quitting, and while
  the terminal is too small. Keys for playing do nothing until it's your turn.
- Everything fits 80 by 24, and the line of keys offers what works. Where there's no room to spell
  cards out, "4×9" is four 9s. Nothing in flight covers the news.
- On your turn, that line offers ↑ or ↓ only if the picked diver has a larger or a smaller team that
  you may play, and the keys that choose a diver only if there's another that you may play.
- Every arrow has its hit, which covers nothing, not even a flag of the bunting. Where "hit 8" won't
  fit, it's the bare number. Over a tower of four, that stands beside the arrow, in place of "home" or
  "pool".
- The panels above the scores show the cards that your opponents were left with.
- On a terminal that's too small, the question about quitting takes the place of the message about
  the size, as far as it fits. Resizing neither answers it nor drops it.
- Before a game's first move, and once its final scores have appeared, q quits at once. Ctrl-C always
  does. Nothing is saved.
- Quitting exits with 0, Ctrl-C with 130, having no terminal with 1, and a wrong option with 2.

### The log
- l opens it, except on the rules page, at the question about quitting, or on a terminal that's too
  small. l or Esc closes it. ? and q work as usual, and come back to the same line.
- It lists one round, oldest first, with one numbered line for the deal, each play, pass, thrown
  team and sweep, and the end. A play or pass is listed once it's made, and a throw or sweep once it
  lands. Skipping ahead lists just what watching would.
- In a round under way, the lines after your last play or unforced pass stand out, even without
  color. Before your first, they all do.
- It opens on this round's newest line. Another round opens at its last line. Nothing wraps around,
  so ← in the first round and → in the latest leave the selection where it is.
- It shows the table as it stood just after the selected line. Until a round is over, an opponent's
  hand shows only its size and the cards remembered at that line, and their passes don't say
  whether they were forced. Once it's over, every line shows everything.
- A play's line ends with "Nobody can top it." if none of the other three has a heavier team once
  its bounce has finished, whatever they then do. The play that wins the round never has the words.
- Until a round is over, a line has those words only if they'd be true however the cards that are
  still hidden lay. That goes by your hand, the board, the pool, the sizes of the hands and every
  card that you've seen played or fly home, so a later play can add the words to an earlier line.
- A new game starts an empty log.
