import ./game { Game }
import ./helpers { dive, seventeen_teams, team }
import ./reader { Screen }

test "the most crowded board fits above the pool, even if all its owners had long names" {
  board = seventeen_teams().last_items(each(1..=17)).map(dive => Dive { ..dive, owner: 3 })
  var frame = Frame.new((80, 24))
  draw_board_rows(edit frame, board)
  teams = board.map(dive => "Marge {team_label(dive.team)}")
  expect Screen(frame).logged_table()[4..] == ["Board {teams.join(", ")}", ""]
}

test "a pool that's too full to spell out is counted" {
  var frame = Frame.new((80, 24)), pool = Cards.full_deck()
  pool.remove(team(1, 3))
  draw_pool_row(edit frame, pool)
  expect Screen(frame).logged_table()[5] == "Pool 1 4×2 4×3 4×4 4×5 4×6 4×7 4×8 4×9 4×10"
}

test "the longest line about a play fits in 80 columns" {
  line = Line { ..Game.new(1).log.line(0), event: :played(dive(3, 10, 4), 39), is_unbeatable: true }

  var frame = Frame.new((80, 24))
  draw_line(edit frame, list_row, 1000, line, is_selected: true)
  expect Screen(frame).listed()[0].words
    == "Marge plays 10+10+10+10, weighing 40, bounce 39. Nobody can top it."
}
