import ./opponent { Opponent }
import ./helpers { cards_of, team }
import ./cards { Diver }

// Seat 0 leads, and the cards that nobody holds are in the pool.
pub fn round_with(divers: [List<Diver>; seat_count]) -> Round {
  var pool = Cards.full_deck(), hands: Hands = [Cards {}; seat_count]
  for seat, hand in divers {
    hands[seat] = cards_of(hand)
    for diver in hand { pool.remove(team(diver)) }
  }

  Round { hands, pool, turn: 0 }
}

// Makes each move, and lets its bounce finish.
fn Round.play_out(edit self, moves: [Move]) {
  for move in moves {
    @make(move)
    while @stage() is :bouncing(_) { @throw_next() }
  }
}

// The same round as far as seat 0 can tell, with the cards that it can't see dealt again.
pub fn reshuffle_round(round: Round, edit rng: Rng) -> Round {
  var hidden = List<Diver>(), hands = round.remembered
  hands[0] = round.hands[0]
  for seat in 1..seat_count {
    for diver in 1..=heaviest_diver {
      hidden.grow_by(round.hands[seat].count(diver) - hands[seat].count(diver), diver)
    }
  }

  rng.shuffle(edit hidden)
  for seat in 1..seat_count {
    while hands[seat].size() < round.hands[seat].size() {
      hands[seat].add(team(hidden.pop() else never))
    }
  }

  Round { ..round, hands }
}

test "a deal gives everyone ten cards" (seed: u64, leader: Seat) {
  var rng = random.new(seed)
  round = Round.deal(leader, edit rng)
  expect round.hands.all(hand => hand.size() == 10)
  expect round.turn == leader and round.stage() is :choosing and round.pool.size() == 0
}

test "every seat is as likely to be dealt each diver" {
  var rng = random.new(1), dealt = [[0; heaviest_diver]; seat_count]
  for _ in 0..2000 {
    for seat, hand in Round.deal(0, edit rng).hands {
      for at, count in hand.counts { dealt[seat][at] += count }
    }
  }

  expect dealt.all(totals => totals.all(total => 1850 < total < 2150))
}

test "the leader has to play, and the next play has to be heavier" {
  var round = round_with([[4, 9], [2, 2, 4, 5], [1], [1]])
  expect not round.allows(:pass) and not round.allows(:dive(team(4, 2)))
  round.play_out([:dive(team(4))])
  expect round.playable_teams() == [team(5)]
  expect round.allows(:pass) and not round.allows(:dive(team(2, 2)))
}

test "a big jump sends the lightest team home, and the next into the pool" {
  var round = round_with([[2, 9], [3, 9], [4, 9], [10, 9]])
  round.play_out([:dive(team(2)), :dive(team(3)), :dive(team(4))])
  pool_before = round.pool
  round.make(:dive(team(10)))
  expect not round.allows(:pass)  // Nobody moves until the bounce has finished.

  round.throw_next()
  expect round.hands[0] == cards_of([2, 9]) and round.pool == pool_before
  round.throw_next()
  expect round.hands[1] == cards_of([9]) and round.pool.count(3) == pool_before.count(3) + 1
  expect round.board.map(dive => dive.team) == [team(4), team(10)] and round.stage() is :choosing
}

test "after three passes the board is cleared, and its last player leads" {
  var round = round_with([[5, 9], [6, 9], [1], [1]])
  round.play_out([:dive(team(5)), :dive(team(6)), :pass, :pass])
  expect round.stage() is :choosing
  round.play_out([:pass])
  expect round.stage() is :sweeping
  round.sweep()
  expect round.board.is_empty() and round.turn == 1 and round.pool.size() == 36
}

test "a player who has passed may play on a later turn" {
  var round = round_with([[5, 9], [8, 9], [6, 1], [1]])
  round.play_out([:dive(team(5)), :pass, :dive(team(6)), :pass, :pass])
  expect round.allows(:dive(team(8)))
}

test "an empty hand wins, but not if its last play flings its own cards back" {
  moves: List<Move> = [:dive(team(2)), :dive(team(3)), :pass, :pass]
  var gentle = round_with([[2, 6], [3, 1], [1], [1]])
  gentle.play_out(moves + [:dive(team(6))])
  expect gentle.stage() == :won(0)

  var rough = round_with([[2, 7], [3, 1], [1], [1]])
  rough.play_out(moves + [:dive(team(7))])
  expect rough.stage() is :choosing and rough.hands[0] == cards_of([2])
}

// Seat 0's pair of 1s has been flung back, and it's seat 3's turn.
fn round_with_returned_pair() -> Round {
  var round = round_with([[1, 1, 1, 9], [3, 5, 6], [7, 8, 10], [2, 4]])
  round.play_out([:dive(team(1, 2)), :dive(team(3)), :dive(team(7))])
  round
}

test "returned cards are remembered, and the rest of that hand stays hidden" {
  sight = round_with_returned_pair().sight()
  expect sight.known == [cards_of([1, 1]), Cards {}, Cards {}, cards_of([2, 4])]
  expect sight.hand_sizes == [4, 2, 2, 2]
  expect sight.unseen() == cards_of([1, 5, 6, 8, 9, 10])
}

test "a remembered card is forgotten when one like it is played" {
  var round = round_with_returned_pair()
  round.play_out([:pass, :dive(team(9)), :pass, :pass, :pass])
  round.sweep()
  expect round.remembered[0] == cards_of([1, 1])
  round.play_out([:dive(team(1))])
  expect round.remembered[0] == cards_of([1]) and round.hands[0] == cards_of([1, 1])
}

test "a guess at the round looks the same to the player who made it" (seed: u64) {
  sight = round_with_returned_pair().sight()
  var rng = random.new(seed)
  expect sight.imagine(edit rng).sight() == sight
}

test "guesses try each unseen card in each of the other hands" {
  sight = round_with_returned_pair().sight()
  var rng = random.new(1), places = Set<(Int, Int)>()
  for _ in 0..100 {
    for seat, hand in sight.imagine(edit rng).hands[..3] {
      for single in hand.teams_over(0) { places.add((seat, single.diver)) }
    }
  }

  expect places.size == 3 * 6
}

test "an opponent leads just heavily enough to shut out a last card that it remembers" {
  (last_card, elsewhere) = each((8, 9), (9, 8))
  var round = round_with([[8, 9, 10], [last_card], [4, elsewhere], [1, 1]])
  round.remembered[1] = round.hands[1]
  move = each(Opponent.bruno, Opponent.marge).choose(round.sight(), each(0, 1, 2))
  expect move == :dive(team(last_card))
}

test "an opponent who can go out does, however much it likes to lead a light diver" {
  round = round_with([[2, 2], [1], [1], [1]])
  expect each(Opponent.all).choose(round.sight(), 0) == :dive(team(2, 2))
}
