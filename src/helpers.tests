// Short ways to write cards in tests.
import ./cards { Cards, Diver, Team, TeamSize }

pub fn team(diver: Diver, size: TeamSize = 1) -> Team { Team { diver, size } }

pub fn cards_of(divers: [Diver]) -> Cards {
  var all = Cards {}
  for diver in divers { all.add(team(diver)) }
  all
}
