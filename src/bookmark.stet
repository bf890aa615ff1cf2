// Your place in the log while it's open.
import ./game { Game }

// How many lines are listed at once.
pub const page_size = 13

// These all count from 0. `line` is selected, and `top` is the first that's listed.
pub type Bookmark {
  pub readonly round_index: Size,
  pub readonly line: Size,
  pub readonly top: Size,
}

pub fn Bookmark.at_newest(played: Game) -> Bookmark { at_end_of(played, played.round_number() - 1) }

fn at_end_of(played: Game, round_index: Size) -> Bookmark {
  size = played.log_of(round_index).size()
  Bookmark { round_index, line: size - 1, top: max(size - page_size, 0) }
}

// Goes down this many lines, or as far as there are any, and scrolls no more than it has to.
pub fn Bookmark.moved(self, played: Game, lines: Int) -> Bookmark {
  line = (@line + lines).clamp(0, played.log_of(@round_index).size() - 1)
  Bookmark { ..self, line, top: @top.clamp(line - page_size + 1, line) }
}

// Goes to the next round for 1, or the one before for -1, if there is one.
pub fn Bookmark.turned(self, played: Game, direction: Int) -> Bookmark {
  round_index = @round_index + direction
  if 0 <= round_index < played.round_number() { at_end_of(played, round_index) } else { self }
}
