// One round, from the deal until someone's hand is empty.
part round_proofs, sight

import random { Rng }
import ./bounce {
  Dive, Flight, bounce_from, comes_back_to, flights_by_rule, heavier_team_stays, preview, throw,
  top_weight,
}
import ./cards {
  Cards, Diver, Seat, Team, copies_of_each, hand_size, heaviest_diver, next_seat, seat_count,
}

pub type Hands = [Cards; seat_count]

pub type Move = dive(Team) | pass

// What has to happen next.
pub type Stage =
  | choosing          // The player whose turn it is makes a move.
  | bouncing(Flight)  // This team is thrown.
  | sweeping          // Everyone else has passed, so the board is tipped into the pool.
  | won(Seat)

pub type Round {
  pub readonly hands: Hands,
  // The cards that everyone saw fly back into each hand, and that must still be there.
  pub readonly remembered: Hands = [Cards {}; seat_count],
  pub readonly board: List<Dive> = [],
  pub readonly pool: Cards = Cards {},
  pub readonly turn: Seat,
  // What's left of the last play's bounce.
  pub readonly bounce: Int = 0,
}
  // Every card is in one hand, on the board or in the pool.
  claim every diver: Diver {
    held(@hands, diver) + on_board(@board, diver) + @pool.count(diver) == copies_of_each
  }
  // Nobody is remembered to hold a card that they don't.
  claim is_part_of(@remembered, @hands)
  // Each team on the board outweighs all those before it.
  claim is_ever_heavier(@board)
  // A team never throws itself.
  claim @bounce == 0 or 0 < @bounce < top_weight(@board)

spec fn held(hands: Hands, diver: Diver) -> Int {
  hands[0].count(diver) + hands[1].count(diver) + hands[2].count(diver) + hands[3].count(diver)
}

spec fn cards_held(hands: Hands) -> Int {
  hands[0].size() + hands[1].size() + hands[2].size() + hands[3].size()
}

spec fn on_board(board: [Dive], diver: Diver) -> Int { board.sum(dive => dive.team.count(diver)) }

spec fn is_part_of(part: Hands, whole: Hands) -> Bool {
  every seat: Seat {
    every diver: Diver { part[seat].count(diver) <= whole[seat].count(diver) }
  }
}

spec fn is_ever_heavier(board: [Dive]) -> Bool {
  every later in 0..board.size {
    every earlier in 0..later { board[earlier].team.weight() < board[later].team.weight() }
  }
}

pub fn Round.deal(leader: Seat, edit rng: Rng) -> Round {
  claim result.remembered.all(cards => cards == Cards {})
  claim every seat: Seat { result.hands[seat].size() == 10 }
  claim result.turn == leader and result.board.is_empty()

  var hands: Hands = [Cards {}; seat_count]
  deal_out(Cards.full_deck(), edit hands, [hand_size; seat_count], edit rng)
  Round { hands, turn: leader }
}

// Deals out all of these cards at random, so that each hand grows to the given size.
fn deal_out(deck: Cards, edit hands: Hands, sizes: [Int; seat_count], edit rng: Rng) {
  proved require every seat: Seat { hands[seat].size() <= sizes[seat] }
  proved require sizes.sum() == cards_held(hands) + deck.size()
  claim every diver: Diver {
    held(hands, diver) == held(old hands, diver) + deck.count(diver)
  }

  claim every seat: Seat { hands[seat].size() == sizes[seat] }

  var gaps = List<Seat>()
  for seat in 0..seat_count {
    invariant gaps.size == sizes[..seat].sum() - hands[..seat].sum(hand => hand.size())
    invariant every other: Seat {
      gaps.count(gap => gap == other)
        == if other < seat { sizes[other] - hands[other].size() } else { 0 }
    }

    gaps.grow_by(sizes[seat] - hands[seat].size(), seat)
  }

  rng.shuffle(edit gaps)

  for diver in 1..heaviest_diver + 1 {
    invariant is_part_of(old hands, hands)
    invariant fills(gaps, hands, sizes)
    invariant gaps.size == deck.counts[diver - 1..].sum()

    for dealt in 0..deck.count(diver) {
      invariant is_part_of(old hands, hands)
      invariant fills(gaps, hands, sizes)
      invariant gaps.size == deck.counts[diver - 1..].sum() - dealt
      invariant every other: Diver {
        held(hands, other)
          == held(old hands, other)
            + if other < diver { deck.count(other) } else if other == diver { dealt } else { 0 }
      }

      seat = gaps.pop() else panic("the hands have room for every card that's dealt")
      hands[seat].add(Team { diver, size: 1 })
    }
  }
}

// Whether a card for each of these gaps would bring every hand to its size.
spec fn fills(gaps: [Seat], hands: Hands, sizes: [Int; seat_count]) -> Bool {
  every seat: Seat {
    hands[seat].size() + gaps.count(gap => gap == seat) == sizes[seat]
  }
}

pub fn Round.hand_sizes(self) -> [Int; seat_count] {
  [@hands[0].size(), @hands[1].size(), @hands[2].size(), @hands[3].size()]
}

pub fn Round.stage(self) -> Stage {
  // The next team to be thrown is the first of those that are still due.
  claim match result {
    :bouncing(flight) => @flights_due().first() == flight
    else => @flights_due().is_empty()
  }

  // A round is won by an empty hand, once the bounce has finished.
  claim if result is :won(seat) { @hands[seat].size() == 0 }
  claim if result is :choosing | :sweeping {
    every seat: Seat { @hands[seat].size() > 0 }
  }

  // The board is cleared just when the turn comes back to its last player.
  claim if result is :choosing | :sweeping {
    (result is :sweeping) == (@board.size > 0 and @board[@board.size - 1].owner == @turn)
  }

  if @board.first() is some(lightest) and throw(lightest, @bounce) is some(flight) {
    return :bouncing(flight)
  }

  if @hands.find_where(hand => hand.size() == 0) is some(seat) { return :won(seat) }
  if @board.last() is some(top) and top.owner == @turn { :sweeping } else { :choosing }
}

pub spec fn Round.flights_due(self) -> [Flight] { flights_by_rule(@board, @bounce) }

// What would be thrown if this team were played now.
pub fn Round.preview(self, team: Team) -> List<Flight> {
  preview(@board, bounce_from(@board, team))
}

pub fn Round.allows(self, move: Move) -> Bool {
  claim if move is :pass { result == (@stage() is :choosing and @board.size > 0) }
  claim if move is :dive(team) {
    result
      == (@stage() is :choosing
        and team.size <= @hands[@turn].counts[team.diver - 1]
        and every dive in @board { team.diver * team.size > dive.team.diver * dive.team.size })
  }

  @stage() is :choosing and match move {
    :dive(team) => @hands[@turn].has(team) and team.weight() > top_weight(@board)
    :pass => not @board.is_empty()
  }
}

// The teams that the player whose turn it is could play.
pub fn Round.playable_teams(self) -> List<Team> {
  claim if @stage() is :choosing {
    every team: Team { result.has(team) == @allows(:dive(team)) }
  }

  @hands[@turn].teams_over(top_weight(@board))
}

pub fn Round.make(edit self, move: Move) {
  require @allows(move)
  claim @steps_left() < (old self).steps_left()
  claim @turn == (old @turn + 1) % seat_count and @pool == old @pool
  claim match move {
    :dive(team) => @board == old @board + [Dive { owner: old @turn, team }]
      and gains(@hands, old @hands, old @turn, team)
    :pass => @board == old @board and @hands == old @hands and @flights_due().is_empty()
  }

  // A card is forgotten only when one like it is played from that hand.
  claim every seat: Seat {
    every diver: Diver {
      played = if move is :dive(team) and seat == old @turn { team.count(diver) } else { 0 }
      @remembered[seat].count(diver) == max((old @remembered)[seat].count(diver) - played, 0)
    }
  }

  // The bounce is the difference in weight from the play before.
  claim if move is :dive(team) and (old @board).last() is some(previous) {
    @bounce == team.diver * team.size - previous.team.diver * previous.team.size
  }

  // The bounce that's now due is the one that was previewed.
  claim if move is :dive(team) { @flights_due() == (old self).preview(team) }

  if move is :dive(team) {
    @bounce = bounce_from(@board, team)
    dive = Dive { owner: @turn, team }
    proof heavier_team_stays(@board, dive, @bounce)
    @hands[@turn].remove(team)
    @remembered[@turn].remove_up_to(team)
    @board.push(dive)
  }

  @turn = next_seat(@turn)
}

// Throws the lightest team off the board.
pub fn Round.throw_next(edit self) {
  require @stage() is :bouncing(_)
  claim @steps_left() < (old self).steps_left()
  claim @flights_due() == (old self).flights_due()[1..]
  claim @turn == old @turn
  claim if (old self).stage() is :bouncing(flight) {
    old @board == [flight.dive] + @board and match flight.landing {
      :home => gains(old @hands, @hands, flight.dive.owner, flight.dive.team)
        and gains(old @remembered, @remembered, flight.dive.owner, flight.dive.team)
        and @pool == old @pool
      :pool => @hands == old @hands and @remembered == old @remembered
    }
  }

  :bouncing(flight) = @stage() else never
  Dive { owner, team } = @board.remove(0)
  @bounce -= team.weight()
  match flight.landing {
    :home => {
      @hands[owner].add(team)
      @remembered[owner].add(team)
    }
    :pool => @pool.add(team)
  }
}

// Tips the whole board into the pool.
pub fn Round.sweep(edit self) {
  require @stage() is :sweeping
  claim @steps_left() < (old self).steps_left()
  claim @board.is_empty() and @hands == old @hands and @turn == old @turn
  claim @remembered == old @remembered

  for at, dive in @board {
    invariant every diver: Diver {
      @pool.count(diver) == (old @pool).count(diver) + on_board(@board[..at], diver)
    }

    @pool.add(dive.team)
  }

  @board.clear()
  @bounce = 0
}
