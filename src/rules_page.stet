// The page that explains the game. It's shown at the start, and again for `?`.
import extra/tui { Frame }
import ./art { plain, put_centered, screen_width, title_style }
import ./bounce { Dive, preview }
import ./cards { Team }
import ./springboard { draw_board, draw_pile, draw_waiting }

const introduction = [
  "Empty your hand first. Play one diver or a matched team, and outweigh the last",
  "play, or else pass. After three passes the whole pile jumps into the pool.",
  "The bounce is how much heavier your play is. Here it's 10 − 4 = 6.",
]

const bounce_rules = [
  "The bounce hits the lightest team first, and goes on with what's left over:",
  "  ↑ at least twice the team's weight flings it back to its owner's hand,",
  "  ↓ at least its weight throws it into the pool, out of the round,",
  "    and any less stops the bounce. A thrown team uses up its own weight.",
  "",
  "When a hand is empty after the bounce, each card left costs a point.",
  "The lowest total after four rounds wins.",
]

// These go beside the example.
const marks = [
  "\"hit 6\" means that 6 of the bounce is",
  "left when it reaches that team.",
  "Everyone remembers cards that fly back:",
  "\"1 seen\" means they know one of yours.",
]

const example_pile = [
  Dive { owner: 1, team: Team { diver: 2, size: 1 } },
  Dive { owner: 2, team: Team { diver: 3, size: 1 } },
  Dive { owner: 3, team: Team { diver: 4, size: 1 } },
]

const example_play = Dive { owner: 0, team: Team { diver: 5, size: 2 } }

pub fn draw_rules(edit frame: Frame) {
  put_centered(
    edit frame,
    screen_width / 2,
    0,
    "E V E R   H E A V I E R   D I V E R S",
    title_style,
  )

  for at, line in introduction { frame.put(1, 2 + at, line, plain) }

  for at, line in marks { frame.put(1, 6 + at, line, plain) }

  draw_board(edit frame)
  draw_pile(edit frame, example_pile, preview(example_pile, 6))
  draw_waiting(edit frame, example_play)

  for at, line in bounce_rules { frame.put(1, 15 + at, line, plain) }
}
