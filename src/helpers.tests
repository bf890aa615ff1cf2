// Short ways to write cards and piles in tests.
import ./bounce { Dive }
import ./cards { Cards, Diver, Seat, Team, TeamSize }

pub fn team(diver: Diver, size: TeamSize = 1) -> Team { Team { diver, size } }

pub fn dive(owner: Seat, diver: Diver, size: TeamSize = 1) -> Dive {
  Dive { owner, team: team(diver, size) }
}

pub fn cards_of(divers: [Diver]) -> Cards {
  var all = Cards {}
  for diver in divers { all.add(team(diver)) }
  all
}

// A pile from one deck, in which each team is heavier than the last.
pub fn seventeen_teams() -> List<Dive> {
  var teams = List<Team>()
  for diver in 1..=10 { teams.extend([team(diver), team(diver, 3)]) }
  teams.sort_by(each_team => each_team.weight())
  teams.dedup_by(each_team => each_team.weight())
  List.filled_by(teams.size, at => Dive { owner: at % 4, team: teams[at] })
}

// These two repeat art.stet on purpose, so that a slip there can't change what a test expects.
pub const seat_names: List<Text> = ["You", "Pip", "Bruno", "Marge"]

// Such as "4+4".
pub fn spelled_out(divers: Team) -> Text { "{divers.diver}+".repeat(divers.size).trim_suffix("+") }
