import ./cards { Diver }
import ./helpers { team }
import ./round { Hands, reshuffle_round }
import ./round_log { reshuffle_log }

// The same game as far as you can tell, with other hidden cards and other deals to come.
pub fn reshuffle_game(game: Game, edit rng: Rng) -> Game {
  Game {
    ..game,
    round: reshuffle_round(game.round, edit rng),
    log: reshuffle_log(game.log, edit rng),
    dealer: random.new(rng.next()),
  }
}

// You play your lightest team whenever you can.
fn Game.finish_round(edit self) {
  loop {
    match @round.stage() {
      :choosing if @is_your_turn() => {
        lightest = @round.playable_teams().min_by(team => team.weight())
        @make_your_move(if lightest is some(team) { :dive(team) } else { :pass })
      }
      :choosing => _ = @make_opponent_move()
      :bouncing(_) => @throw_next()
      :sweeping => @sweep()
      :won(_) => return
    }
  }
}

test "a game has four rounds, everyone leads one, and the cards left add up to the totals" {
  set_time_limit(120s)
  var game = Game.new(11), totals = [0; seat_count]
  for leader in 0..4 {
    if leader > 0 { game.start_next_round() }
    expect game.round.turn == leader and game.round.hand_sizes() == [10, 10, 10, 10]
    expect game.score_sheet().size == leader and not game.is_over()

    game.finish_round()
    for seat, hand in game.round.hands { totals[seat] += hand.size() }
    expect game.round.hand_sizes().count(size => size == 0) == 1
    expect [game.total(0), game.total(1), game.total(2), game.total(3)] == totals
  }

  expect game.is_over()
}

test "the lowest total leads, and a tie is shared" {
  expect Game { ..Game.new(1), earlier_scores: [[3, 0, 5, 2], [0, 4, 1, 2]] }.leaders() == [0]
  expect Game { ..Game.new(1), earlier_scores: [[3, 0, 5, 2], [1, 2, 1, 0]] }.leaders() == [1, 3]
}

test "a seed gives the same deal each time, and another seed gives another" {
  expect Game.new(5).round.hands == Game.new(5).round.hands
  expect Game.new(5).round.hands != Game.new(6).round.hands
}

// The hands that are dealt in each round, if you lead this diver first.
fn deals_of(seed: u64, first_diver: Diver) -> List<Hands> {
  var game = Game.new(seed), deals = List<Hands>()
  deals.push(game.round.hands)
  game.make_your_move(:dive(team(first_diver)))
  while deals.size < round_count {
    game.finish_round()
    game.start_next_round()
    deals.push(game.round.hands)
  }

  deals
}

test "each round has a new deal, and a seed gives the same four however they're played" {
  set_time_limit(120s)
  deals = deals_of(1, first_diver: 2)
  expect deals.all(deal => deals.count(other => other == deal) == 1)
  expect deals_of(1, first_diver: 10) == deals
}
