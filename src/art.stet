// The names, faces and colors that the screen is made of.
import extra/tui { Color, Frame, Style }
import ./cards { Cards, Diver, Seat, Team }
import ./game { opponent_at, round_count }

pub const screen_width = 80
pub const screen_height = 24

pub const plain = Style {}
pub const bold = Style { bold: true }
pub const faint = Style { dim: true }
pub const title_style = Style { color: :yellow, bold: true }
pub const alert = Style { color: :red, bold: true }

pub data Animal { name: Str, plural: Str, face: Str }

pub table animal(diver: Diver) -> Animal {
  1    => Animal { name: "Frog", plural: "Frogs", face: "o_o" }
  2    => Animal { name: "Duck", plural: "Ducks", face: "(o>" }
  3    => Animal { name: "Otter", plural: "Otters", face: "^.^" }
  4    => Animal { name: "Goat", plural: "Goats", face: ")o(" }
  5    => Animal { name: "Seal", plural: "Seals", face: "=o=" }
  6    => Animal { name: "Pig", plural: "Pigs", face: "^@^" }
  7    => Animal { name: "Bear", plural: "Bears", face: "@v@" }
  8    => Animal { name: "Moose", plural: "Moose", face: "YoY" }
  9    => Animal { name: "Hippo", plural: "Hippos", face: "(\")" }
  else => Animal { name: "Whale", plural: "Whales", face: "><>" }
}

table seat_color(seat: Seat) -> Color {
  0    => :green
  1    => :magenta
  2    => :red
  else => :cyan
}

pub fn seat_style(seat: Seat) -> Style { Style { color: seat_color(seat) } }

pub fn seat_name(seat: Seat) -> Str {
  if opponent_at(seat) is some(opponent) { opponent.title } else { "You" }
}

// Such as "7" or "4+4".
pub fn team_label(team: Team) -> Text { List.filled(team.size, "{team.diver}").join("+") }

// Such as "4×9" for four 9s, where there's no room to spell them out.
pub fn short_label(team: Team) -> Text { "{team.size}×{team.diver}" }

// Such as "2 7 7 10".
pub fn cards_label(cards: Cards) -> Text {
  teams_in(cards).flat_map(team => List.filled(team.size, "{team.diver}")).join(" ")
}

// Such as "2 2×7 10", which is never wider than 40 columns.
pub fn short_cards_label(cards: Cards) -> Text {
  teams_in(cards)
    .map(team => if team.size == 1 { "{team.diver}" } else { short_label(team) })
    .join(" ")
}

// Each diver's cards as one team, from lightest to heaviest.
fn teams_in(cards: Cards) -> List<Team> {
  cards.teams_over(0).filter(team => team.size == cards.count(team.diver))
}

// The hand and the pool have a column for each diver, so that cards are easy to count.
pub fn diver_column(diver: Diver) -> Int { (diver - 1) * 8 }

pub fn put_centered(edit frame: Frame, middle: Int, row: Int, text: Str, style: Style) {
  frame.put(middle - text.char_count() / 2, row, text, style)
}

// `end` is the column after the text's last.
pub fn put_before(edit frame: Frame, end: Int, row: Int, text: Str, style: Style) {
  frame.put(end - text.char_count(), row, text, style)
}

// The top row of the table and of the log.
pub fn put_heading(
  edit frame: Frame,
  title: Str,
  round_number: Int,
  status: Str,
  status_style: Style,
) {
  frame.put(1, 0, title, title_style)
  frame.put(34, 0, "Round {round_number} of {round_count}", plain)
  put_before(edit frame, screen_width - 1, 0, status, status_style)
}

pub data Area { left: Int, top: Int, width: Size, height: Size }

// Draws a border, and blanks what's inside it.
pub fn put_box(edit frame: Frame, area: Area, style: Style, is_heavy: Bool = false) {
  [top_left, top_right, bottom_left, bottom_right, across, down] = if is_heavy {
    ["┏", "┓", "┗", "┛", "━", "┃"]
  } else {
    ["╭", "╮", "╰", "╯", "─", "│"]
  }

  edge = across.repeat(area.width - 2)
  bottom = area.top + area.height - 1
  frame.put(area.left, area.top, "{top_left}{edge}{top_right}", style)
  for row in area.top + 1..bottom {
    frame.put(area.left, row, "{down}{" ".repeat(area.width - 2)}{down}", style)
  }

  frame.put(area.left, bottom, "{bottom_left}{edge}{bottom_right}", style)
}
