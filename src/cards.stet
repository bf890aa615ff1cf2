// The cards, the teams that they form, and the seats at the table.

pub const heaviest_diver = 10
pub const copies_of_each = 4
pub const seat_count = 4
pub const hand_size = heaviest_diver * copies_of_each / seat_count

pub type Seat = Int where 0 <= it < seat_count

pub fn next_seat(seat: Seat) -> Seat { (seat + 1) % seat_count }

// A diver is known by its weight, and cards of one weight can't be told apart.
pub type Diver = Int where 1 <= it <= heaviest_diver

pub type Count = Int where 0 <= it <= copies_of_each
pub type TeamSize = Int where 1 <= it <= copies_of_each

// One diver, or several that match.
pub data Team { diver: Diver, size: TeamSize }

pub fn Team.weight(self) -> Int { @diver * @size }

// How many of this diver are in the team.
pub fn Team.count(self, diver: Diver) -> Count {
  if diver == @diver { @size } else { 0 }
}

// Some cards in no order, such as a hand or the pool.
pub data Cards { counts: [Count; heaviest_diver] = [0; heaviest_diver] }

pub fn Cards.full_deck() -> Cards { Cards { counts: [copies_of_each; heaviest_diver] } }

pub fn Cards.count(self, diver: Diver) -> Count { @counts[diver - 1] }

pub fn Cards.size(self) -> Int { @counts.sum() }

pub fn Cards.has(self, team: Team) -> Bool { @count(team.diver) >= team.size }

pub fn Cards.add(edit self, team: Team) {
  require @count(team.diver) + team.size <= copies_of_each

  @counts[team.diver - 1] += team.size
}

pub fn Cards.remove(edit self, team: Team) {
  require @has(team)

  @counts[team.diver - 1] -= team.size
}

// Removes as many of the team's cards as there are.
pub fn Cards.remove_up_to(edit self, team: Team) {
  @counts[team.diver - 1] -= min(team.size, @count(team.diver))
}

// Lists the teams that these cards can form and that weigh more than `weight`, by diver and then by
// size.
pub fn Cards.teams_over(self, weight: Int) -> List<Team> {
  claim every team: Team { result.has(team) == (@has(team) and team.weight() > weight) }

  var teams = List<Team>()
  for diver in 1..heaviest_diver + 1 {
    for size in 1..@count(diver) + 1 {
      invariant every team: Team {
        teams.has(team)
          == ((team.diver < diver or (team.diver == diver and team.size < size))
            and @has(team)
            and team.weight() > weight)
      }

      if diver * size > weight { teams.push(Team { diver, size }) }
    }
  }

  teams
}
