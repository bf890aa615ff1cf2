// Plays whole rounds against a plain model, which follows each of the forty cards by itself. The
// model is written from the rules in README.md, and calls none of the game's code.
import random
import ./cards { Team }
import ./round { Move, Round }

// On the board, cards that were played together have the same `team_weight`.
type Place = hand(Int) | board(owner: Int, team_weight: Int) | pool

type Card { weight: Int, place: Place, was_returned: Bool = false }
type Model { cards: List<Card>, turn: Int, passes: Int = 0 }

fn Model.team_weights(self) -> List<Int> {
  var weights = List<Int>()
  for card in @cards {
    if card.place is :board(_, weight) { weights.push_unique(weight) }
  }

  weights.sorted()
}

fn Model.count(self, weight: Int, place: Place) -> Int {
  @cards.count(card => card.weight == weight and card.place == place)
}

fn Model.winner(self) -> Int? {
  [0, 1, 2, 3].find_where(seat => not @cards.any(card => card.place == :hand(seat)))
}

fn Model.moves(self) -> List<Move> {
  var moves = List<Move>()
  weights = @team_weights()
  for diver in 1..=10 {
    for size in 1..=@count(diver, :hand(@turn)) {
      if weights.all(weight => diver * size > weight) { moves.push(:dive(Team { diver, size })) }
    }
  }

  if not weights.is_empty() { moves.push(:pass) }
  moves
}

// Returns the weight of each team that was thrown, and whether it went home.
fn Model.dive(edit self, diver: Int, size: Int) -> List<(Int, Bool)> {
  weights = @team_weights()
  var thrown = List<(Int, Bool)>(), left = size

  // For all that the others know, the cards that they remember are the ones being played.
  for was_returned in [true, false] {
    for edit card in @cards {
      if left > 0 and card == Card { weight: diver, place: :hand(@turn), was_returned } {
        card = Card { weight: diver, place: :board(@turn, diver * size) }
        left -= 1
      }
    }
  }

  var bounce = diver * size - (weights.last() else 0)
  for weight in weights {
    if weight > bounce { break }
    goes_home = bounce >= weight + weight
    for edit card in @cards {
      if card.place is :board(owner, team_weight) and team_weight == weight {
        (card.place, card.was_returned) =
          (if goes_home { Place.hand(owner) } else { Place.pool }, goes_home)
      }
    }

    thrown.push((weight, goes_home))
    bounce -= weight
  }

  (@turn, @passes) = ((@turn + 1) % 4, 0)
  thrown
}

fn Model.pass(edit self) {
  (@turn, @passes) = ((@turn + 1) % 4, @passes + 1)
  if @passes < 3 { return }
  for edit card in @cards {
    if card.place is :board(_, _) { card.place = :pool }
  }
}

fn model_of(dealt: Round) -> Model {
  var deck = List<Card>()
  for seat, hand in dealt.hands {
    for at, count in hand.counts {
      deck.grow_by(count, Card { weight: at + 1, place: :hand(seat) })
    }
  }

  Model { cards: deck, turn: dealt.turn }
}

fn Model.matches(self, real: Round) -> Bool {
  for weight in 1..=10 {
    if real.pool.count(weight) != @count(weight, :pool) { return false }
    for seat in 0..4 {
      returned = Card { weight, place: :hand(seat), was_returned: true }
      if real.hands[seat].count(weight) != @count(weight, :hand(seat)) { return false }
      if real.remembered[seat].count(weight) != @cards.count(card => card == returned) {
        return false
      }
    }
  }

  real.turn == @turn
    and real.board.map(dive => dive.team.weight()) == @team_weights()
    and real.board.all(
      dive => @count(dive.team.diver, :board(dive.owner, dive.team.weight())) == dive.team.size
    )
}

test "a round of random moves agrees with the model, and with each preview" (seed: u64) {
  var rng = random.new(seed)
  var real = Round.deal(rng.below(4), edit rng)
  var model = model_of(real)
  while model.winner() is none {
    moves = model.moves()
    expect real.playable_teams().map(team => Move.dive(team))
      == moves.filter(move => move is :dive(_))
    expect real.allows(:pass) == moves.has(:pass)

    // Leaning toward the lighter divers builds taller piles.
    move = moves[min(rng.below(moves.size), rng.below(moves.size))]
    previewed = if move is :dive(team) { real.preview(team) } else { [] }
    real.make(move)
    for flight in previewed {
      expect real.stage() == :bouncing(flight)
      real.throw_next()
    }

    if real.stage() is :sweeping { real.sweep() }
    match move {
      :dive(team) => expect model.dive(team.diver, team.size)
        == previewed.map(flight => (flight.dive.team.weight(), flight.landing is :home))
      :pass => model.pass()
    }

    expect model.matches(real)
  }

  expect real.stage() is :won(seat) and model.winner() == seat
}
