import random { Rng }
import ./bounce { preview }
import ./cards { Team }
import ./helpers { cards_of, dive, seventeen_teams, team }
import ./reader { Screen, divers_of, lines_of }

const opponents_row = "#".repeat(80)

// The pile on the board, marked for this bounce. The four rows above the bunting are filled in, to
// show whether anything covers the opponents.
fn frame_with_pile(board: [Dive], bounce: Int) -> Frame {
  var frame = Frame.new((80, 24))
  for row in 0..4 { frame.put(0, row, opponents_row, Style {}) }
  draw_bunting(edit frame)
  draw_board(edit frame)
  draw_pile(edit frame, board, preview(board, bounce))
  frame
}

fn last_columns(line: Str, from: Size) -> Text {
  line.char_list()[from..].map(char => "{char}").join("")
}

test "the board shows each team, its weight and owner, and where it would land" {
  lines = lines_of(frame_with_pile([dive(1, 2), dive(0, 3), dive(2, 2, 2)], 6))
  expect lines[6..14].map(line => last_columns(line, from: 40)) == [
    " hit 6  hit 4",
    " ↑home  ↓pool",
    "  (o>    ^.^   (o> (o>",
    "   2      3     2   2",
    "  / \\    / \\   / \\ / \\",
    "▀▀▀▀▀▀▀▀▀▀▀▀▀▀▀▀▀▀▀▀▀▀▀",
    "   2      3       4",
    "  Pip    You    Bruno",
  ]
}

test "on a crowded board, the tallest towers have bare numbers between the flags" {
  teams = [team(1, 4), team(5), team(2, 3), team(4, 2), team(9), team(10), team(6, 2), team(7, 2)]
  board = teams.map(each_team => Dive { owner: 0, team: each_team })
  lines = lines_of(frame_with_pile(board, 26))
  for at, start in [
    " ▾   ▾   ▾↑26▾   ▾   ▾ 17▾   ▾   ▾ ",
    "         o_o          ↑home hit 11 ",
    "          1   hit 22   (o>   ↓pool ",
    "          1    ↑home    2     )o(  ",
    "          1     =o=     2      4   ",
  ] {
    expect lines[4 + at].pad_end(80).starts_with(start)
  }
}

test "the pool counts each diver" {
  var frame = Frame.new((80, 24))
  draw_pool(edit frame, cards_of([1, 1, 10]))
  tally = lines_of(frame)[water_row + 1]
  expect tally.starts_with(" 1 ●●··  2 ····") and tally.ends_with("10 ●···")
}

test "up to twenty teams fit on the board without overlapping" {
  board = List.filled(each(1..=20), dive(0, 5, each(1..=4)))
  placed = spots(board)
  reach = if placed[0].is_tower { 1 } else { 2 * board[0].team.size - 1 }
  expect placed[0].middle - reach >= 2 and placed[board.size - 1].middle + reach < tip
  for at in 1..board.size {
    expect placed[at - 1].middle + reach < placed[at].middle - reach
  }

  expect lines_of(frame_with_pile(board, 0))[..4].all(line => line == opponents_row)
}

test "a crowded board still shows every diver, and puts each arrow over its own team" {
  board = seventeen_teams().last_items(each(1..=17))
  flights = preview(board, 39)
  screen = Screen(frame_with_pile(board, 39))
  expect screen.arrows() == flights.map(flight => (flight.dive.team.weight(), flight.landing))
  expect screen.labels().map(label => label.0) == board.map(dive => dive.team.weight())
  expect screen.divers_on_board() == divers_of(board)
}

// Up to this many teams from one deck, each heavier than the last. Single divers are the likeliest,
// since they leave room for the longest piles.
fn random_pile(most: Size, edit rng: Rng) -> List<Dive> {
  var deck = Cards.full_deck(), teams = List<Team>()
  for _ in 0..200 {
    next = team(1 + rng.below(10), if rng.below(2) == 0 { 1 } else { 1 + rng.below(4) })
    if teams.size < most
        and deck.has(next)
        and teams.all(other => other.weight() != next.weight()) {
      deck.remove(next)
      teams.push(next)
    }
  }

  teams.sorted_by(next => next.weight()).map(next => Dive { owner: 1, team: next })
}

test "on any pile, each arrow has its hit, which covers nothing" (seed: u64) {
  set_time_limit(120s)
  var rng = random.new(seed)
  for most in 1..=18 {
    board = random_pile(most, edit rng)
    unmarked = Screen(frame_with_pile(board, 0))
    for bounce in [rng.below(40), 39] {
      flights = preview(board, bounce)
      screen = Screen(frame_with_pile(board, bounce))
      expect screen.arrows() == flights.map(flight => (flight.dive.team.weight(), flight.landing))
      expect screen.hits() == flights.map(flight => flight.force)
      expect screen.covered_in(unmarked) == []
    }
  }
}
