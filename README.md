# Ever Heavier Divers

Ever Heavier Divers is a card game for the terminal. You and three computer players try to empty
your hands by piling animals onto a springboard, and each play has to be heavier than the last. Too
big a jump flings earlier cards back into people's hands.

## Running it
You need Stet, and a UTF-8 terminal of at least 80 columns by 24 rows.

    stet build
    tmp/main --seed 1

A seed gives the same deals each time. Leave it out for a game that you haven't seen.

The game opens on its rules. Press Enter to close them, Enter to play the 2 that's picked, and Space
to skip to your next turn. Press Enter and Space once more, and you'll see this:

```
 EVER HEAVIER DIVERS              Round 1 of 4           You: 8 cards, 0 points
╭ Pip ───────── 0 points ╮ ╭ Bruno ─────── 0 points ╮ ╭ Marge ─────── 0 points ╮
│ 3 ▒ ▒ ▒ ▒ ▒ ▒ ▒ ▒      │ │ 7 ▒ ▒ ▒ ▒ ▒ ▒ ▒        │ │ ▒ ▒ ▒ ▒ ▒              │
╰ 9 cards ───── played 5 ╯ ╰ 8 cards ─── played 3+3 ╯ ╰ 5 cards ──── played 10 ╯
 ▾   ▾   ▾   ▾   ▾   ▾   ▾   ▾   ▾   ▾   ▾   ▾   ▾   ▾   ▾   ▾   ▾   ▾   ▾   ▾

                                 hit 4
                                 ↓pool                              @v@ @v@
                                (o> (o>   =o=   ^.^ ^.^   ><>        7   7
                                 2   2     5     3   3     10       / \ / \
                                / \ / \   / \   / \ / \   / \
██▀▀▀▀▀▀▀▀▀▀▀▀▀▀▀▀▀▀▀▀▀▀▀▀▀▀▀▀▀▀▀▀▀▀▀▀▀▀▀▀▀▀▀▀▀▀▀▀▀▀▀▀▀▀▀▀▀▀▀▀▀
██                                 4       5       6      10
██                                You     Pip    Bruno   Marge
 Pool     ~ ~    ~   ~~    ~ ~    ~   ~~    ~ ~    ~   ~~    ~ ~    ~   ~~    ~
 1 ····  2 ····  3 ●···  4 ····  5 ····  6 ····  7 ····  8 ····  9 ●●●· 10 ····
 Play two Bears, weighing 14. The bounce is 14 − 10 = 4.
 It throws your 2+2 into the pool.
                                ╭ 5 ───╮╭ 6 ───╮┏ 7 ━━━┓╭ 8 ───╮╭ 9 ───╮╭ 10 ──╮
                                │  =o= ││  ^@^ │┃  @v@ ┃│  YoY ││  (") ││  ><> │
    ·       ·       ·       ·   │ Seal ││  Pig │┃ Bear ┃│ Moose││ Hippo││ Whale│
                                │   ○  ││   ○  │┃  ●●  ┃│  ○○  ││   ○  ││   ○  │
                                ╰──────╯╰──────╯┗━━━━━━┛╰──────╯╰──────╯╰──────╯
 ←→ or 1-9,0 diver  Enter dive  p pass  l log  ? rules  q quit
```

Your opponents are along the top, the pile is on the board, and your hand is along the bottom. Two
7s are picked to top Marge's 10, and the arrow shows that they would throw your two 2s into the pool.

## The rules
- There are four cards, called divers, of each weight from 1 to 10. Everyone is dealt ten.
- You lead the first round, and then Pip, Bruno and Marge each lead one. Play goes in that order.
- On your turn, you play one diver or a team of matching divers, which together have to weigh more
  than the last play. You may pass instead, unless the board is empty, and still play on a later turn.
- The **bounce** is your play's weight minus the last play's. It hits the lightest team first.
  - At least twice that team's weight flings it **home** to its owner's hand.
  - Otherwise, at least its weight throws it into the **pool**, where it stays for the round.
  - Any less stops the bounce.

  A thrown team uses up its own weight, and what's left hits the next team. Above, the bounce is
  14 − 10 = 4. Throwing the two 2s uses all of that, so Pip's 5 stays where it is.
- After three passes in a row, the board is tipped into the pool, and whoever played last starts a
  new pile.
- Everyone remembers the cards that fly home. Your opponents' are face up, and yours say "seen".
- The round ends when a hand is empty after the bounce, so mind your own cards on the board.
- Each card left in a hand is a point. The lowest total after four rounds wins, and a tie is shared.

Pip rushes in with light divers, Bruno loves to fling your cards back, and Marge thinks hardest.

## Playing
Your turn begins with your lightest playable team picked, and the arrows over the board preview the
bounce of whichever team you pick. When you have nothing to play, the game says so, and passes for
you after a second.

| Key | What it does |
|-|-|
| ← →, or 1 to 9 and 0 for 10 | Picks a diver's smallest playable team. The same digit again goes on to the next size |
| ↑ ↓ | Makes the team larger or smaller |
| Enter | Plays the team, passes if you have none, or starts the next round |
| p | Passes |
| Space | Skips ahead to your next turn with something to play, or to the scores |
| l | Opens or closes the log |
| n | Starts a new game, after the final scores |
| ? | Shows the rules |
| q | Quits, and asks first if a game is under way. Nothing is saved |

The log lists what has happened in each round of this game, under the table as it stood just after
the selected line. ↑, ↓, Page Up and Page Down move through it, ← and → change the round, and l or
Esc closes it. A • marks the lines since your last choice. Once a round is over, its log shows
everyone's cards, and which passes were forced.

A play's line ends with "Nobody can top it." if none of the other three has a heavier team once its
bounce has finished, unless it wins the round. During a round, the words appear as soon as the cards
that you've seen prove them. The rest appear when the round is over.

## What's proved
`stet prove` proves these things about the game behind the screen, for every deal and every move.

- **The cards.** Everyone is dealt ten, and every card is always in one hand, on the board or in the
  pool.
- **The rules.** The plays and passes that are allowed are exactly those above. The bounce throws
  teams by its rule, and just as its preview worked out. A round's score is the cards left in hand,
  no score is changed or lost during a game, and the lowest total wins.
- **Your turn.** Whenever you can play, a team that you may play is picked, and confirming plays that
  team. Picking a diver by its number gives its smallest playable team, unless that number made the
  present pick. Waiting or skipping never plays a card for you, and passes only when you have
  nothing to play.
- **The game can't get stuck.** An opponent always finds a move that's allowed, and every round ends.
- **Your opponents can't cheat.** Their moves don't depend on who holds the cards that they can't
  see, on what will be dealt next, or on whether a pass was forced. They remember a card from when it
  flies home until one like it is played from that hand, and never remember one that isn't there.
- **The log is true.** It records every step in order, with the table as it then stood, and loses
  none until a new game. It marks a play as one that nobody can top only if that's so, and once the
  round is over, it marks every such play. Until then, it gives away no hidden card and no opponent's
  reason for passing.
- **Your game is safe.** Nothing in it changes while the log or the rules are open. From the first
  move until the final scores, the program only quits for a y to its question. The proof doesn't
  cover Ctrl-C or signals, which end it at once.

## What's only tested
`stet test --scripts` tests the rest, and compares rounds of random moves with a plain model.

- **The screen.** All of the drawing and wording is only tested. Eight whole games are read back
  from the screen at each step, to check that the cards, arrows, previews and scores are right, and
  that nothing shown depends on hidden cards. Crowded boards are tested on random piles of up to 18
  teams.
- **The keys.** Tests check what each key does, that every allowed play can be picked, that a digit
  goes on to the next size, when q asks, and that the bottom line offers the keys that work.
- **The log's page.** Its words, its table and the line that it selects are compared with a separate
  model. That includes saying "Nobody can top it." as soon as the cards that you've seen prove it.
- **Time and luck.** Tests cover the animations, the wait before a forced pass, the fairness of the
  deal, and how well the opponents play.
