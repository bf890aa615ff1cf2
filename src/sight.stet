// What one player can know about a round.
part of round

// All that one player can see or remember.
pub type Sight {
  pub readonly seat: Seat,
  // This player's whole hand, and the cards that were seen to fly back into each of the others.
  pub readonly known: Hands,
  pub readonly hand_sizes: [Int; seat_count],
  remembered: Hands,
  board: List<Dive>,
  pool: Cards,
}
  claim every diver: Diver {
    held(@known, diver) + on_board(@board, diver) + @pool.count(diver) <= copies_of_each
  }
  claim is_part_of(@remembered, @known)
  claim every seat: Seat { seat == @seat or @known[seat] == @remembered[seat] }
  claim is_ever_heavier(@board)
  // The other hands have just enough room for the cards that this player can't place.
  claim every seat: Seat { @known[seat].size() <= @hand_sizes[seat] }
  claim @known[@seat].size() == @hand_sizes[@seat]
  claim @hand_sizes.sum() + cards_on(@board) + @pool.size() == 40

spec fn cards_on(board: [Dive]) -> Int {
  on_board(board, 1)
    + on_board(board, 2)
    + on_board(board, 3)
    + on_board(board, 4)
    + on_board(board, 5)
    + on_board(board, 6)
    + on_board(board, 7)
    + on_board(board, 8)
    + on_board(board, 9)
    + on_board(board, 10)
}

// Whether it looks as if this player has to move.
pub spec fn Sight.is_choosing(self) -> Bool {
  (every seat: Seat { @hand_sizes[seat] > 0 })
    and not (@board.last() is some(top) and top.owner == @seat)
}

// Whether this player can tell that the move is allowed.
pub spec fn Sight.allows(self, move: Move) -> Bool {
  match move {
    :dive(team) => @known[@seat].has(team) and team.weight() > top_weight(@board)
    :pass => not @board.is_empty()
  }
}

// The sight of the player whose turn it is.
pub fn Round.sight(self) -> Sight {
  claim if @stage() is :choosing {
    result.is_choosing() and every move: Move { result.allows(move) == @allows(move) }
  }

  claim result.seat == @turn
  claim every seat: Seat {
    result.known[seat] == if seat == @turn { @hands[seat] } else { @remembered[seat] }
  }

  @sight_of(@turn)
}

pub fn Round.sight_of(self, viewer: Seat) -> Sight {
  var known = @remembered
  known[viewer] = @hands[viewer]
  Sight {
    seat: viewer,
    known,
    hand_sizes: @hand_sizes(),
    remembered: @remembered,
    board: @board,
    pool: @pool,
  }
}

// Whether the rounds differ only in how the cards that this seat can't see are shared among the
// other hands.
pub spec fn look_alike(a: Round, b: Round, viewer: Seat) -> Bool {
  a.turn == b.turn and a.bounce == b.bounce and show_same_cards(a, b, viewer)
}

spec fn show_same_cards(a: Round, b: Round, viewer: Seat) -> Bool {
  a.board == b.board
    and a.pool == b.pool
    and a.remembered == b.remembered
    and a.hands[viewer] == b.hands[viewer]
    and every seat: Seat { a.hands[seat].size() == b.hands[seat].size() }
}

// However the hidden cards are shared among the other hands, a player's sight is the same. This is
// why it's safe to give an opponent its sight, and to let the log reason from yours.
pub proof fn hidden_cards_are_unseen(a: Round, b: Round, viewer: Seat) {
  require show_same_cards(a, b, viewer)
  claim a.sight_of(viewer) == b.sight_of(viewer)
  claim if a.turn == viewer and b.turn == viewer { a.sight() == b.sight() }
}

// Nobody holds more of a diver than another player can tell that they might.
pub proof fn most_held_is_enough(round: Round, viewer: Seat, seat: Seat, diver: Diver) {
  claim round.hands[seat].count(diver) <= round.sight_of(viewer).most_held(seat, diver)

  sight = round.sight_of(viewer)
  part_leaves_room(sight.known[seat], round.hands[seat], diver)
}

proof fn part_leaves_room(part: Cards, whole: Cards, diver: Diver) {
  require every other: Diver { part.count(other) <= whole.count(other) }
  claim whole.count(diver) - part.count(diver) <= whole.size() - part.size()
}

// The cards that are somewhere in the other hands, though this player can't tell whose.
fn Sight.unseen(self) -> Cards {
  claim every diver: Diver {
    result.count(diver)
      == copies_of_each - held(@known, diver) - on_board(@board, diver) - @pool.count(diver)
  }

  var unseen = Cards.full_deck()
  for diver in 1..heaviest_diver + 1 {
    invariant every done in 1..diver {
      unseen.count(done)
        == copies_of_each - held(@known, done) - on_board(@board, done) - @pool.count(done)
    }

    seen = @known.sum(hand => hand.count(diver))
      + @board.sum(dive => dive.team.count(diver))
      + @pool.count(diver)
    unseen.counts[diver - 1] = copies_of_each - seen
  }

  unseen
}

// The most of this diver that this seat's hand might have, however the unseen cards lie.
pub fn Sight.most_held(self, seat: Seat, diver: Diver) -> Int {
  claim never panics
  claim terminates

  room = @hand_sizes[seat] - @known[seat].size()
  @known[seat].count(diver) + min(room, @unseen().count(diver))
}

// Guesses at the whole round, by dealing the unseen cards at random among the other hands.
pub fn Sight.imagine(self, edit rng: Rng) -> Round {
  // Every guess puts the remembered cards where they are.
  claim is_part_of(@known, result.hands)

  // It agrees with everything else that this player can see.
  claim result.sight() == self
  claim if @is_choosing() { result.stage() is :choosing }

  var hands = @known
  deal_out(@unseen(), edit hands, @hand_sizes, edit rng)
  proof same_size_part_is_whole(@known[@seat], hands[@seat])
  Round { hands, remembered: @remembered, board: @board, pool: @pool, turn: @seat }
}

proof fn same_size_part_is_whole(part: Cards, whole: Cards) {
  require every diver: Diver { part.count(diver) <= whole.count(diver) }
  require part.size() == whole.size()
  claim part == whole
}
