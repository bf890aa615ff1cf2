// A whole game: several rounds, their scores and logs, and who sits where.
import random { Rng }
import ./cards { Seat, seat_count }
import ./opponent { Opponent }
import ./round { Move, Round, is_after_move, look_alike }
import ./round_log { RoundLog, event_of }

// Everyone leads once.
pub const round_count = seat_count

pub const your_seat = 0

pub table opponent_at(seat: Seat) -> Opponent? {
  0    => none
  1    => :pip
  2    => :bruno
  else => :marge
}

pub type Scores = [Int; seat_count]

pub type Game {
  pub readonly round: Round,
  pub readonly log: RoundLog,
  // These have an item for each round before this one.
  pub readonly earlier_scores: List<Scores> = [],
  pub readonly earlier_logs: List<RoundLog> = [],
  dealer: Rng,
  // The opponents have their own random numbers, which say nothing about the deal.
  hunches: Rng,
}
  claim @earlier_scores.size < round_count
  claim every scores in @earlier_scores {
    every seat: Seat { 0 <= scores[seat] <= 40 }
  }
  // Scores that are written down stay as they are.
  claim every method except [start_next_round] { @earlier_scores == old @earlier_scores }
  // The log is never behind the round, and no line of it is changed or lost.
  claim @log.ends_at(@round) and @earlier_logs.size == @earlier_scores.size
  claim every method except [start_next_round] {
    @log.is_one_step_after(old @log) and @earlier_logs == old @earlier_logs
  }
  // Only an opponent's move draws on the hunches, so nothing else can leave a hint in them.
  claim every method except [make_opponent_move] { identical(@hunches, old @hunches) }

pub fn Game.new(seed: u64) -> Game {
  claim result.earlier_scores.is_empty() and result.log.size() == 1
  claim every seat: Seat { result.round.hands[seat].size() == 10 }

  // Every game begins with the same hunches, so they can't give away the seed of its deals.
  claim identical(result.hunches, random.stream(1, 1))

  var dealer = random.stream(seed, 0)
  first = Round.deal(your_seat, edit dealer)
  Game { round: first, log: RoundLog.new(first), dealer, hunches: random.stream(1, 1) }
}

pub fn Game.round_number(self) -> Int { @earlier_scores.size + 1 }

// The first round's index is 0.
pub fn Game.log_of(self, round_index: Size) -> read RoundLog {
  require round_index <= @earlier_logs.size

  if round_index == @earlier_logs.size { @log } else { @earlier_logs[round_index] }
}

pub fn Game.is_your_turn(self) -> Bool { @round.stage() is :choosing and @round.turn == your_seat }

pub fn Game.is_round_over(self) -> Bool { @round.stage() is :won(_) }

pub fn Game.is_over(self) -> Bool {
  claim result == (@score_sheet().size == 4)

  @is_round_over() and @round_number() == round_count
}

// Whether anything has happened since the first deal.
pub fn Game.has_begun(self) -> Bool { @round_number() > 1 or @log.size() > 1 }

pub fn Game.make_your_move(edit self, move: Move) {
  require @is_your_turn() and @round.allows(move)
  claim is_after_move(old @round, @round, move)

  @make(move)
}

fn Game.make(edit self, move: Move) {
  proved require @round.allows(move)
  claim is_after_move(old @round, @round, move)

  event = event_of(@round, move)

  // allow(slow-guard): this referees the opponents, and looks at no more than forty cards.
  @round.make(move)
  @log.record(event, @round)
}

// Asks the opponent whose turn it is for a move, and makes it.
pub fn Game.make_opponent_move(edit self) -> Move {
  require @round.stage() is :choosing and not @is_your_turn()

  // An opponent always comes up with a move, and the rules allow it.
  claim never panics
  claim terminates

  // The move that's reported is the one that was made.
  claim is_after_move(old @round, @round, result)

  // An opponent is shown its own sight, and nobody else's.
  claim before Opponent.choose(_, sight, _) {
    sight == (old @round).sight() and sight.seat != your_seat
  }

  player = opponent_at(@round.turn) else never
  move = player.choose(@round.sight(), @hunches.next())
  @make(move)
  move
}

// However the hidden cards lie, whatever the log says about a pass, and whatever will be dealt
// next, an opponent makes the same move and is left with the same random numbers. Only the prover
// uses this.
pub fn hidden_cards_change_no_move(edit a: Game, edit b: Game) -> ProofOnly<Bool> {
  proved require look_alike(a.round, b.round, a.round.turn) and identical(a.hunches, b.hunches)
  claim result

  move_in_a = a.make_opponent_move()
  move_in_b = b.make_opponent_move()
  proof_only(move_in_a == move_in_b and identical(a.hunches, b.hunches))
}

pub fn Game.throw_next(edit self) {
  require @round.stage() is :bouncing(_)

  // Just one team is thrown, so each can be shown in its turn.
  claim @round.board == (old @round.board)[1..]
  claim @round.flights_due() == (old @round).flights_due()[1..] and @round.turn == old @round.turn

  :bouncing(flight) = @round.stage() else never
  @round.throw_next()
  @log.record(:thrown(flight), @round)
}

pub fn Game.sweep(edit self) {
  require @round.stage() is :sweeping
  claim @round.board.is_empty()
    and @round.hands == old @round.hands
    and @round.turn == old @round.turn

  pile = @round.board
  @round.sweep()
  @log.record(:swept(pile, @round.turn), @round)
}

pub fn Game.start_next_round(edit self) {
  require @is_round_over() and not @is_over()
  claim @score_sheet() == (old self).score_sheet()
  claim @round_number() == (old self).round_number() + 1 and @round.turn == @round_number() - 1
  claim every seat: Seat { @round.hands[seat].size() == 10 }
  claim @earlier_logs == old @earlier_logs + [old @log] and @log.size() == 1

  @earlier_scores = @score_sheet()
  @round = Round.deal(@earlier_scores.size, edit @dealer)
  @earlier_logs.push(replace(edit @log, RoundLog.new(@round)))
}

// Has a row for each round that's over. Each card left in a hand is one point.
pub fn Game.score_sheet(self) -> List<Scores> {
  claim result.size == @earlier_scores.size + Int(@is_round_over())
  claim result[..@earlier_scores.size] == @earlier_scores
  claim every scores in result {
    every seat: Seat { 0 <= scores[seat] <= 40 }
  }

  claim if @is_round_over() {
    every seat: Seat {
      result[@earlier_scores.size][seat] == @round.hands[seat].counts.sum()
    }
  }

  if @is_round_over() { @earlier_scores + [@round.hand_sizes()] } else { @earlier_scores }
}

pub fn Game.total(self, seat: Seat) -> Int {
  claim never panics
  claim result
    == @earlier_scores.sum(scores => scores[seat])
      + if @round.stage() is :won(_) { @round.hands[seat].counts.sum() } else { 0 }

  @score_sheet().sum(scores => scores[seat])
}

// The seats with the lowest total, who share the win if there are several.
pub fn Game.leaders(self) -> List<Seat> {
  claim every seat: Seat {
    result.has(seat) == every other: Seat { @total(seat) <= @total(other) }
  }

  lowest = min(min(@total(0), @total(1)), min(@total(2), @total(3)))
  seats: List<Seat> = [0, 1, 2, 3]
  seats.filter(seat => @total(seat) == lowest)
}
