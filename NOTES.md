# Notes

## Open questions
SPEC.md is a short brief. These are the readings that were chosen, for the owner to confirm.

- **When does a thrown team go back to its owner, and when into the pool?** A team is thrown if the
  bounce that's left is at least its weight, and throwing it uses up that much. It goes back to its
  owner if the bounce that reached it is at least twice its weight, and otherwise into the pool.
- **What does a card left in hand cost?** One point, whatever it weighs. The lowest total wins.
- **What if nobody can outweigh the last play?** Players may pass. After three passes in a row the
  board is tipped into the pool, and whoever played last starts a new pile.
- **Is a player out if their last play flings their own cards back?** No. A hand has to be empty
  once the bounce has finished.
- **Does a round end when its winning card is played, or when it lands?** When it's played, unless
  it throws something. So the points go up about a second before it lands. In the last round, q
  stops asking as soon as the points go up, which is up to two seconds or so before the final
  scores appear. The alternative is to hold both back until the scores are shown.

## Rules that must always hold
1. Every card is always in exactly one place: a hand, the board or the pool.
2. A play is one diver or a matched team from my own hand, and it weighs more than the play before.
   Every such play is allowed.
3. The bounce goes from the lightest team to the heaviest, and does exactly what the preview showed.
4. My opponents never see my hand, apart from the cards that they watched fly back into it.
5. My opponents do remember those cards, and never believe that I hold one that I don't.
6. A round can't get stuck or go on for ever, however many cards fly back.
7. I score one point for each card left in my hand, and the lowest total wins.

## Other rules
- You lead the first round, and then Pip, Bruno and Marge each lead one. Play goes in that order.
- Players with the same lowest total share the win.
- Cards of one weight can't be told apart. So playing a 7 makes the others forget a 7 that they
  remembered, even if you hold another.
- Only playable teams can be picked, and your turn begins with the lightest one picked.
- The game waits while the rules are showing, while it asks about quitting, and while the terminal
  is too small. Keys for playing do nothing until it's your turn.
- q asks first if a game is under way, unless the terminal is too small. Nothing is saved.
- After `--seed N`, a new game has the deals of seed N + 1.
- Quitting exits with 0, Ctrl-C with 130, having no terminal with 1, and a wrong option with 2.
