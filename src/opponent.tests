import ./cards { seat_count }

data Tally { cards_left: [Int; seat_count] = [0; seat_count], flights_home: Int = 0 }

// An empty seat always plays the lightest team that it can.
fn play_rounds(seats: [Opponent?; seat_count], rounds: Int) -> Tally {
  var rng = random.new(7), tally = Tally {}
  for number in 0..rounds {
    var current = Round.deal(number % seat_count, edit rng)
    loop {
      match current.stage() {
        :choosing => current.make(match seats[current.turn] {
          some(opponent) => opponent.choose(current.sight(), rng.next())
          none => lightest_move(current)
        })
        :bouncing(flight) => {
          if flight.landing is :home { tally.flights_home += 1 }
          current.throw_next()
        }
        :sweeping => current.sweep()
        :won(_) => break
      }
    }

    for seat, hand in current.hands { tally.cards_left[seat] += hand.size() }
  }

  tally
}

fn lightest_move(current: Round) -> Move {
  :dive(current.playable_teams().min_by(team => team.weight()) else return :pass)
}

// `Round.make` also panics at a move that isn't allowed.
test "each opponent does far better than players who always play their lightest team" {
  set_time_limit(120s)
  totals = play_rounds([each(Opponent.all), none, none, none], 24).cards_left
  expect totals[1..].all(total => totals[0] < total)
  expect 3 * totals[0] < totals[1..].sum() * 3 / 4
}

test "the opponents are bold enough that several teams fly home in a round" {
  set_time_limit(120s)
  expect play_rounds([none, :pip, :bruno, :marge], 12).flights_home >= 4 * 12
}
