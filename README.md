# Ever Heavier Divers

A card-shedding game for the terminal. You and three computer players pile animals onto a
springboard, each play heavier than the last. Too big a jump flings earlier cards back into
people's hands.

```
                                           hit 6  hit 4
                                           ↑home  ↓pool             =o= =o=
                                            (o>    ^.^    )o(        5   5
                                             2      3      4        / \ / \
                                            / \    / \    / \
██▀▀▀▀▀▀▀▀▀▀▀▀▀▀▀▀▀▀▀▀▀▀▀▀▀▀▀▀▀▀▀▀▀▀▀▀▀▀▀▀▀▀▀▀▀▀▀▀▀▀▀▀▀▀▀▀▀▀▀▀▀
██                                           2      3      4
██                                          Pip   Bruno  Marge
```

## Running it
It needs a UTF-8 terminal of at least 80 by 24.

    stet build
    tmp/main              # a new game
    tmp/main --seed 7     # the same deals each time

| Key | What it does |
|-|-|
| ← →, or 1 to 9 and 0 for 10 | Picks a diver's smallest playable team. The same digit again goes on to the next size, and from the largest back to the smallest |
| ↑ ↓ | Makes the team larger or smaller |
| Enter | Plays the team, passes if you have none, or starts the next round |
| p | Passes |
| Space | Skips ahead to your next turn with something to play, or to the scores |
| l | Opens or closes the log |
| n | Starts a new game, after the final scores |
| ? | Shows the rules |
| q | Quits. From your first move until the final scores appear, it asks first |

When you have nothing to play, the game says so and passes for you after a second.

## The log
The log lists what has happened in a round, under the table as it stood just after the selected
line. A • marks the lines since your last choice. Once a round is over, it shows everyone's cards.

A play's line ends with "Nobody can top it." when none of the other three has a heavier team once
its bounce has finished, unless it wins the round. The log gives away no hidden cards, so during a
round the words appear as soon as the cards that you've seen prove them. The rest appear when the
round is over.

| Key | What it does |
|-|-|
| ↑ ↓, Page Up, Page Down | Moves by a line or a page |
| ← → | Changes to the round before or after |
| l or Esc | Goes back to the game, which has waited |

## The rules
- There are four cards of each weight from 1 to 10, and everyone is dealt ten.
- On your turn, play one diver or a team of the same weight. Together they have to weigh more than
  the last play. Or pass, unless the board is empty. You may play again after passing.
- The **bounce** is your play's weight minus the last play's. It hits the lightest team first:
  - At least twice that team's weight flings it **home** to its owner's hand.
  - Otherwise, at least its weight throws it into the **pool**, where it stays for the round.
  - Any less stops the bounce.

  A thrown team uses up its own weight, and what's left hits the next team. Above, two 5s make a
  bounce of 10 − 4 = 6. That sends the 2 home, the 4 that's left throws the 3 into the pool, and
  the last 1 can't move the 4. The arrows preview this for whichever team you've picked.
- After three passes in a row, the board is tipped into the pool and the last player starts again.
- Everyone remembers the cards that fly home. Your opponents' are face up, and yours say "seen".
- The round ends when a hand is empty after the bounce, so mind your own cards on the board. Each
  card left in a hand is a point, and the lowest total after four rounds wins.

Pip rushes in with light divers, Bruno loves to fling your cards back, and Marge thinks hardest.

## What's proved
These proofs are about the game behind the screen. Which key does what, and how things are drawn and
worded, is only tested, except where this list says otherwise. That includes showing the round and
line that you chose in the log.

The game:
- Everyone is dealt ten cards, and every card is always in one hand, on the board or in the pool.
- On their turn, a player may play exactly those teams in their hand that outweigh everything on the
  board. They may pass, unless the board is empty.
- The team that's picked is always one that you may play, and there's one picked whenever you can
  play. Picking changes nothing in the game, confirming plays that team, and passing plays nothing.
- Picking a diver by its number gives its smallest playable team, unless that number made the present
  pick, in this turn. That the same number then goes on to the next size is only tested.
- Waiting or skipping ahead never plays a card for you, and passes for you only when you have
  nothing to play.
- The bounce throws teams from lightest to heaviest by the rule above, exactly as previewed. Playing
  your last cards wins exactly when the preview sends none back to you.
- The game can't get stuck. There's always a move to make, an opponent always finds one that's
  allowed, and every round ends. Skipping ahead always reaches the scores, or a turn where you have
  something to play.
- A round's score is the number of cards left in hand, and isn't changed or lost before the game is
  over. After four rounds, whoever has the lowest total wins.
- From the first move until the final scores, the game only quits for a y to its question, on any
  page and at any size of terminal. Ctrl-C and signals are handled apart from that, and leave at
  once. That the question is drawn, and that q quits at once at other times, is only tested.

Your opponents:
- They can't cheat. An opponent's move doesn't depend on who holds the cards that it can't see, on
  what will be dealt next, or on whether a pass was forced. Its random numbers owe nothing to the
  deals either.
- A card is remembered from when it flies home until one like it is played from that hand, and
  nobody is remembered to hold a card that they don't.
- An opponent plans by guessing at the other hands. Every guess fits all that it sees and remembers.

The log:
- A round's log has the deal, then one line for each play, pass, throw and sweep, in order, and then
  who is out. Each line records what really happened, including whether a pass was forced, and the
  table as it stood just after. That record isn't changed or lost until a new game.
- A play is marked "Nobody can top it." only if none of the other three has a heavier team once its
  bounce has finished, and it doesn't win the round. Once the round is over, every such play is
  marked. That it's marked sooner, whenever the cards you've seen prove it, is only tested.
- Until a round is over, its log gives away neither who holds the hidden cards nor which of your
  opponents' passes were forced. Once it's over, the log hides nothing.
- Opening the log changes nothing in the game, and while it's open, no key or timer changes the
  game, your pick or the animation.

## What's only tested, or checked as it runs
Each move is also checked against the rules as it's made.

Eight whole games are played, and at each step the screen is read back and compared with the round:
- Your hand, the board and the pool show the right cards. Your opponents' remembered cards are face
  up, and until the scores show the rest, no character or color changes if those are dealt again,
  either then or in the news or warning that comes next.
- The log's words, its table and the lines that stand out match what was watched. Until the round is
  over, no character or color of it changes with the hidden cards or the reasons for a pass.
- A team that flies home to you leaves the news readable.
- The line of keys offers a dive or a pass just when it's allowed.
- The arrows and hits show the throws that then happen, before a play, after it and during its
  bounce. A thrown team is seen to land where its cards go.
- The words about each team that you could pick are true, including whether it wins the round.
- Everyone's points, the table of scores and the winners match the cards that were left.

On random piles of up to 18 teams, each arrow has its hit, which covers nothing else. In three whole
games, the keys offered for picking, playing and the log are pressed and have to do something, and
the arrows and digits have to be offered whenever they'd pick another size or diver.

Other tests cover the keys, which have to reach every play that's allowed, quitting, moving through
the log, the wait before a forced pass, the animations, the fairness of the deal, that each round
and each run has a new one, and how well the opponents play.
Whole rounds are also compared with a plain model that follows each card.
