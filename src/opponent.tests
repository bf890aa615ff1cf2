import ./cards { seat_count }

// Returns the cards that each seat was left with, over many rounds. An empty seat always plays the
// lightest team that it can.
fn cards_left(seats: [Opponent?; seat_count], rounds: Int) -> [Int; seat_count] {
  var rng = random.new(7), totals = [0; seat_count]
  for number in 0..rounds {
    var current = Round.deal(number % seat_count, edit rng)
    loop {
      match current.stage() {
        :choosing => current.make(match seats[current.turn] {
          some(opponent) => opponent.choose(current.sight(), rng.next())
          none => lightest_move(current)
        })
        :bouncing(_) => current.throw_next()
        :sweeping => current.sweep()
        :won(_) => break
      }
    }

    for seat, hand in current.hands { totals[seat] += hand.size() }
  }

  totals
}

fn lightest_move(current: Round) -> Move {
  :dive(current.playable_teams().min_by(team => team.weight()) else return :pass)
}

// `Round.make` also panics at a move that isn't allowed.
test "each opponent does far better than players who always play their lightest team" {
  set_time_limit(120s)
  totals = cards_left([each(Opponent.all), none, none, none], 24)
  expect totals[1..].all(total => totals[0] < total)
  expect 3 * totals[0] < totals[1..].sum() * 3 / 4
}
