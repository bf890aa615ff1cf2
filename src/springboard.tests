import ./bounce { preview }
import ./cards { Team }
import ./helpers { cards_of, team }
import ./reader { Screen }

fn picture(board: [Dive], bounce: Int) -> List<Text> {
  var frame = Frame.new((80, 24))
  draw_board(edit frame)
  draw_pile(edit frame, board, preview(board, bounce))
  draw_pool(edit frame, cards_of([1, 1, 10]))
  frame.text().lines().map(line => Text(line.trim_end()))
}

fn last_columns(line: Str, from: Size) -> Text {
  line.char_list()[from..].map(char => "{char}").join("")
}

test "the board shows each team, its weight and owner, and where it would land" {
  lines = picture(
    [
      Dive { owner: 1, team: team(2) },
      Dive { owner: 0, team: team(3) },
      Dive { owner: 2, team: team(2, 2) },
    ],
    6,
  )
  expect lines[6..14].map(line => last_columns(line, from: 40)) == [
    " hit 6  hit 4",
    " ↑home  ↓pool",
    "  (o>    ^.^   (o> (o>",
    "   2      3     2   2",
    "  / \\    / \\   / \\ / \\",
    "▀▀▀▀▀▀▀▀▀▀▀▀▀▀▀▀▀▀▀▀▀▀▀",
    "   2      3       4",
    "  Pip    You    Bruno",
  ]
}

test "on a crowded board, the tallest towers have bare numbers between the flags" {
  teams = [team(1, 4), team(5), team(2, 3), team(4, 2), team(9), team(10), team(6, 2), team(7, 2)]
  board = teams.map(each_team => Dive { owner: 0, team: each_team })
  var frame = Frame.new((80, 24))
  draw_bunting(edit frame)
  draw_pile(edit frame, board, preview(board, 26))
  lines = frame.text().lines().map(line => Text(line.pad_end(80)))
  for at, start in [
    " ▾   ▾   ▾↑26▾   ▾   ▾ 17▾   ▾   ▾ ",
    "         o_o          ↑home hit 11 ",
    "          1   hit 22   (o>   ↓pool ",
    "          1    ↑home    2     )o(  ",
    "          1     =o=     2      4   ",
  ] {
    expect lines[4 + at].starts_with(start)
  }
}

test "the pool counts each diver" {
  tally = picture([], 0)[water_row + 1]
  expect tally.starts_with(" 1 ●●··  2 ····") and tally.ends_with("10 ●···")
}

test "up to twenty teams fit on the board without overlapping" {
  board = List.filled(each(1..=20), Dive { owner: 0, team: team(5, each(1..=4)) })
  placed = spots(board)
  reach = if placed[0].is_tower { 1 } else { 2 * board[0].team.size - 1 }
  expect placed[0].middle - reach >= 2 and placed[board.size - 1].middle + reach < tip
  for at in 1..board.size {
    expect placed[at - 1].middle + reach < placed[at].middle - reach
  }

  expect picture(board, 0)[..4].all(line => line.is_empty())
}

// Seventeen teams, each heavier than the last.
pub fn tall_pile() -> List<Dive> {
  var teams = List<Team>()
  for diver in 1..=10 { teams.extend([team(diver), team(diver, 3)]) }
  teams.sort_by(each_team => each_team.weight())
  teams.dedup_by(each_team => each_team.weight())
  List.filled_by(teams.size, at => Dive { owner: at % 4, team: teams[at] })
}

test "a crowded board still shows every diver, and puts each arrow over its own team" {
  board = tall_pile().last_items(each(1..=17))
  flights = preview(board, 39)
  var frame = Frame.new((80, 24))
  draw_pile(edit frame, board, flights)
  screen = Screen(frame)
  expect screen.arrows() == flights.map(flight => (flight.dive.team.weight(), flight.landing))
  expect screen.labels().map(label => label.0) == board.map(dive => dive.team.weight())
  expect screen.divers_on_board()
    == board.flat_map(dive => List.filled(dive.team.size, (Int(dive.team.diver), Int(dive.owner))))
}
