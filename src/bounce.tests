import ./helpers { dive, team }

const three_teams = [dive(0, 2), dive(1, 3), dive(2, 2, 2)]

fn landings(bounce: Int) -> List<Landing> {
  preview(three_teams, bounce).map(flight => flight.landing)
}

test "the bounce is the difference from the last play" {
  expect bounce_from(three_teams, team(5)) == 1
  expect bounce_from(three_teams, team(6, 2)) == 8
  expect bounce_from([], team(10, 4)) == 0
}

test "a team is thrown by its own weight, and sent home by twice that" {
  expect landings(1).is_empty()
  expect landings(2) == [:pool] and landings(3) == [:pool]
  expect landings(4) == [:home]
}

test "each team that's thrown uses up some of the bounce, lightest first" {
  expect landings(5) == [:home, :pool]
  expect landings(8) == [:home, :home]
  expect landings(9) == [:home, :home, :pool]
  expect landings(13) == [:home, :home, :home]
  expect preview(three_teams, 9).map(flight => (flight.dive.owner, flight.force))
    == [(0, 9), (1, 7), (2, 4)]
}

expect preview([], 39).is_empty()
