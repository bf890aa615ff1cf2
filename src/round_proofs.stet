// The terms that claims use for a round's steps, and the proofs that span several steps. None of
// this runs in the game.
part of round

// Whether this move has been made, and nothing else has happened yet.
pub spec fn is_after_move(before: Round, after: Round, move: Move) -> Bool {
  after.turn == next_seat(before.turn) and after.pool == before.pool and match move {
    :dive(team) => after.board == before.board + [Dive { owner: before.turn, team }]
      and after.flights_due() == before.preview(team)
    :pass => after.board == before.board and after.hands == before.hands
  }
}

// Whether the only change from `before` to `after` is that this seat has gained the team.
pub spec fn gains(before: Hands, after: Hands, owner: Seat, team: Team) -> Bool {
  every seat: Seat {
    every diver: Diver {
      after[seat].count(diver)
        == before[seat].count(diver) + if seat == owner { team.count(diver) } else { 0 }
    }
  }
}

// Whether the player whose turn it is has no team to play, so that a pass is forced.
pub spec fn has_nothing_to_play(current: Round) -> Bool {
  every team: Team { not current.allows(:dive(team)) }
}

// Someone who can't pass always has a team to play.
pub proof fn there_is_always_a_move(round: Round) {
  require round.stage() is :choosing
  claim round.allows(:pass) or any diver: Diver { round.allows(:dive(Team { diver, size: 1 })) }
}

// A play adds one team to the board and up to three passes to come. So each unit that it adds to
// the top weight has to count for more than those four.
const steps_per_weight = 5

// A sweep takes the top weight from as much as 40 back to 0. So each card that it adds to the pool
// has to count for more than 40 × 5, and any such number would do.
const steps_per_card = 250

// Every step of a round makes this smaller, and it's never negative, so every round ends. The pool
// only grows. Until the board is next tipped into it, the top weight only rises. Between two plays,
// teams only leave the board, and the turn comes round to the last player.
pub spec fn Round.steps_left(self) -> Int {
  claim result >= 0

  cards_left = 40 - @pool.size()
  weight_left = 40 - top_weight(@board)  // Four 10s are the heaviest team.
  passes_left = if @board.last() is some(top) {
    (top.owner - @turn + seat_count) % seat_count
  } else {
    0
  }

  steps_per_card * cards_left + steps_per_weight * weight_left + @board.size + passes_left
}

// Playing all that's left in a hand wins the round, just when the preview shows nothing coming back
// to it.
pub fn last_play_wins_as_previewed(edit round: Round, team: Team) -> Bool {
  require round.allows(:dive(team)) and round.hands[round.turn].size() == team.size
  claim result

  player = round.turn
  is_promised = not comes_back_to(player, round.preview(team))
  round.make(:dive(team))
  while round.stage() is :bouncing(_) {
    invariant every seat: Seat { seat == player or round.hands[seat].size() > 0 }
    invariant is_promised
      == (round.hands[player].size() == 0 and every flight in round.flights_due() {
        flight.landing is :pool or flight.dive.owner != player
      })

    round.throw_next()
  }

  is_promised == (round.stage() == :won(player))
}
