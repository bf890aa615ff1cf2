// The computer players. Each is given only a `Sight`. It imagines some deals that fit what it can
// see and remember, plays each move out to the end in every one, and picks the move that did best.
import random
import ./cards { Seat, Team }
import ./round { Move, Round, Sight, there_is_always_a_move }

// More `guesses` make a steadier player. The other two are tastes, in the units of `outcome`:
// `mischief` for each card that's flung back at someone else, and `haste` for each unit that a team
// is lighter than `light_weight`. Without them everyone plays safe, and hardly anything bounces.
pub table Opponent | title: Str | guesses: Int | mischief: Int | haste: Int {
  pip              | "Pip"      | 4            | 2             | 2
  bruno            | "Bruno"    | 20           | 5             | 1
  marge            | "Marge"    | 100          | 2             | 1
}

const light_weight = 6

pub fn Opponent.choose(self, sight: Sight, seed: u64) -> Move uses nothing {
  proved require sight.is_choosing()
  claim sight.allows(result)
  claim never panics
  claim terminates

  guesses = imagine_deals(sight, @guesses, seed)

  // A player's own moves are the same in every guess.
  teams = guesses[0].playable_teams()
  if teams.first_where(team => wins_at_once(guesses[0], team)) is some(team) { return :dive(team) }

  proof there_is_always_a_move(guesses[0])
  var moves = teams.map(team => Move.dive(team))
  if guesses[0].allows(:pass) { moves.push(:pass) }

  prove every move in moves { sight.allows(move) }
  prove every guess in guesses {
    every move in moves { guess.allows(move) }
  }

  moves.max_by(move => guesses.sum(guess => @value_of(move, guess)))
    else panic("there's always a move")
}

fn imagine_deals(sight: Sight, count: Size, seed: u64) -> List<Round> {
  claim result.size == count
  claim every guess in result { guess.sight() == sight }
  claim if sight.is_choosing() {
    every guess in result { guess.stage() is :choosing }
  }

  var rng = random.new(seed), guesses = List<Round>()
  for _ in 0..count { guesses.push(sight.imagine(edit rng)) }
  guesses
}

fn Opponent.value_of(self, move: Move, guess: Round) -> Int {
  proved require guess.allows(move)
  claim never panics
  claim -1000 < result < 1000  // This is only so that a sum of them can't overflow.

  var future = copy guess
  future.make(move)  // allow(slow-guard): the check looks at no more than forty cards.
  finish_quickly(edit future)
  outcome(future, guess.turn) + if move is :dive(team) { @taste_for(team, guess) } else { 0 }
}

fn Opponent.taste_for(self, team: Team, guess: Round) -> Int {
  @mischief * cards_flung_home(guess, team).at_others
    + @haste * max(light_weight - team.weight(), 0)
}

fn wins_at_once(guess: Round, team: Team) -> Bool {
  team.size == guess.hands[guess.turn].size() and cards_flung_home(guess, team).at_self == 0
}

// How many fewer cards this seat is left with than each of the others, added up.
fn outcome(finished: Round, seat: Seat) -> Int {
  finished.hands.sum(hand => hand.size() - finished.hands[seat].size())
}

fn finish_quickly(edit future: Round) {
  claim never panics

  loop {
    decreases future.steps_left()

    match future.stage() {
      // allow(slow-guard): the check looks at no more than forty cards.
      :choosing => future.make(quick_move(future))
      :bouncing(_) => future.throw_next()
      :sweeping => future.sweep()
      :won(_) => return
    }
  }
}

// A rule of thumb, which everyone follows in an imagined round.
fn quick_move(guess: Round) -> Move {
  claim if guess.stage() is :choosing { guess.allows(result) }
  claim never panics

  proof if guess.stage() is :choosing { there_is_always_a_move(guess) }
  best = guess.playable_teams().max_by(team => appeal(guess, team)) else return :pass
  if appeal(guess, best) < -10 and guess.allows(:pass) { :pass } else { :dive(best) }
}

// It's good to shed a whole set, to save heavy teams for later, and to fling other people's cards.
fn appeal(guess: Round, team: Team) -> Int {
  is_whole_set = guess.hands[guess.turn].count(team.diver) == team.size
  flung = cards_flung_home(guess, team)
  (if is_whole_set { 20 } else { -10 })
    + 2 * team.size
    - team.weight()
    + 9 * flung.at_others
    - 25 * flung.at_self
}

data Flung { at_self: Int = 0, at_others: Int = 0 }

fn cards_flung_home(guess: Round, team: Team) -> Flung {
  claim never panics

  // These loose bounds are only so that the scores that use them can't overflow.
  claim 0 <= result.at_self <= 160 and 0 <= result.at_others <= 160

  var flung = Flung {}
  for flight in guess.preview(team) {
    if flight.landing is :pool { continue }
    edit count = if flight.dive.owner == guess.turn { flung.at_self } else { flung.at_others }
    count += flight.dive.team.size
  }

  flung
}
