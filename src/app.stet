// A game as you play it: the team that you've picked, the news, and how far along the current
// animation is. This module knows nothing about the screen's pages or the keys.
import ./art { animal }
import ./bounce { Dive, Flight, top_weight }
import ./cards { Diver, Seat, Team, TeamSize, seat_count }
import ./commentary { describe_flight, describe_play, does }
import ./game { Game, your_seat }
import ./round { Move, Round, has_nothing_to_play, is_after_move, there_is_always_a_move }

// What is happening at the table. A flight or a sweep changes the round when its animation ends, so
// the cards are counted in their new place as they land.
pub type Phase =
  | your_turn(picked: Team?)  // With nothing to play, none is picked, and you're soon passed.
  | thinking
  | diving(Dive)  // This team has been played, and is jumping onto the board.
  | throwing(Flight)
  | sweeping
  | cheering(Seat)
  | scores

// How many ticks a phase takes, or none if it waits for a key.
table length(phase: Phase) -> Int? {
  :your_turn(some(_)) or :scores => none
  :your_turn(none)               => 25
  :thinking                      => 14
  :diving(_)                     => 22
  :throwing(_)                   => 30
  :sweeping                      => 26
  :cheering(_)                   => 36
}

pub type App {
  seed: u64,
  pub readonly game: Game,
  pub readonly phase: Phase = :thinking,
  pub readonly ticks: Size = 0,
  // Whether you made the present pick by giving its diver's number.
  pub readonly is_picked_by_number: Bool = false,
  // What each seat last did, since the board was cleared.
  pub readonly last_moves: [Move?; seat_count] = [none; seat_count],
  // The latest thing that happened.
  pub readonly news: Text = "",
  // Why your last key did nothing.
  pub readonly warning: Text = "",
}
  // A new app is in step with its round, and nothing that another module does can put it out.
  claim every pub method {
    if is_in_step(old @phase, old @game) { is_in_step(@phase, @game) }
  }
  // Picking a team changes nothing in the game.
  claim every pub method except [tick, skip_ahead, confirm, pass, deal_again] {
    identical(@game, old @game)
  }
  // No other pick counts as made by a number, and nor does one from an earlier turn.
  claim every pub method except [pick_diver] {
    if @is_picked_by_number {
      old @is_picked_by_number and @phase == old @phase and identical(@game, old @game)
    }
  }
  // Only dealing again leaves a round, and a round that's over stays as it ended.
  claim every pub method except [deal_again] {
    @game.earlier_scores == old @game.earlier_scores
      and if is_in_step(old @phase, old @game) and (old @game).is_round_over() {
        identical(@game, old @game)
      }
  }
  // The logs only grow.
  claim every pub method except [deal_again] {
    @game.log.carries_on(old @game.log) and @game.earlier_logs == old @game.earlier_logs
  }

// Whether the phase is the right one for the round. It never waits for a key that can't move the
// game on, and never shows a throw other than the one that's due.
spec fn is_in_step(phase: Phase, played: Game) -> Bool {
  current = played.round
  match phase {
    :your_turn(some(team)) => played.is_your_turn() and current.allows(:dive(team))
    :your_turn(none) =>
      played.is_your_turn() and current.allows(:pass) and has_nothing_to_play(current)
    :thinking => current.stage() is :choosing and current.turn != your_seat
    :diving(dive) => current.board.last() == dive
    :throwing(flight) => current.stage() == :bouncing(flight)
    :sweeping => current.stage() is :sweeping
    :cheering(seat) => current.stage() == :won(seat)
    :scores => current.stage() is :won(_)
  }
}

pub fn App.new(seed: u64) -> App {
  claim is_in_step(result.phase, result.game) and not result.is_picked_by_number

  var app = App { seed, game: Game.new(seed) }
  app.follow_round()
  app
}

fn App.begin(edit self, phase: Phase) {
  (@phase, @ticks, @is_picked_by_number, @warning) = (phase, 0, false, "")
}

// Begins the phase for whatever the round has to do next.
fn App.follow_round(edit self) {
  claim is_in_step(@phase, @game) and @phase is not :diving(_) and identical(@game, old @game)

  proof if @game.is_your_turn() { there_is_always_a_move(@game.round) }
  match @game.round.stage() {
    :choosing if @game.is_your_turn() =>
      @begin(:your_turn(@playable_teams().min_by(team => team.weight())))
    :choosing => @begin(:thinking)
    :bouncing(flight) => {
      @news = describe_flight(flight)
      @begin(:throwing(flight))
    }
    :sweeping => {
      @news = "Everyone in! {does(@game.round.turn, "start", "starts")} a new pile."
      @begin(:sweeping)
    }
    :won(seat) => {
      @news = "{does(seat, "have", "has")} no cards left!"
      @begin(:cheering(seat))
    }
  }
}

// Shows a move that has just been made.
fn App.announce(edit self, seat: Seat, move: Move) {
  @last_moves[seat] = move
  match move {
    :dive(team) => {
      dive = Dive { owner: seat, team }
      @news = describe_play(@game.round.board[..@game.round.board.size - 1], dive)
      @begin(:diving(dive))
    }
    :pass => {
      @news = "{does(seat, "pass", "passes")}."
      @follow_round()
    }
  }
}

// Is true from the first move until the final scores appear, which is a little after the game is
// over.
pub fn App.is_under_way(self) -> Bool {
  @game.has_begun() and not (@game.is_over() and @phase is :scores)
}

pub fn App.is_animating(self) -> Bool { length(@phase) is not none }

// How much of the animation has been shown, from 0 to 1.
pub fn App.progress(self) -> F64 {
  if length(@phase) is some(total) { F64(@ticks) / F64(total) } else { 0.0 }
}

// Whether this move of yours is a pass with nothing to play.
spec fn is_forced_pass(current: Round, move: Move) -> Bool {
  move is :pass and has_nothing_to_play(current)
}

pub fn App.tick(edit self) {
  // However long you wait, no card is played for you, and you're passed only if you have to be.
  claim before Game.make_your_move(played, move) {
    if is_in_step(old @phase, old @game) { is_forced_pass(played.round, move) }
  }

  total = length(@phase) else return
  @ticks += 1
  if @ticks >= total { @finish_phase() }
}

// Runs the game on until it needs a key.
pub fn App.skip_ahead(edit self) {
  claim terminates
  claim @phase is :your_turn(some(_)) | :scores
  claim before Game.make_your_move(played, move) {
    if is_in_step(old @phase, old @game) { is_forced_pass(played.round, move) }
  }

  while @is_animating() {
    invariant if is_in_step(old @phase, old @game) { is_in_step(@phase, @game) }
    decreases @steps_left()

    @finish_phase()
  }
}

// Finishing an animation takes the round a step on, or else leads to a phase that does. The phase
// adds at most 2, so a step of the round counts for 3.
spec fn App.steps_left(self) -> Int {
  3 * @game.round.steps_left() + match @phase {
    :diving(_) => 2
    :scores => 0
    else => 1
  }
}

// allow(slow-guard): checking a step looks at no more than forty cards.
fn App.finish_phase(edit self) {
  claim if is_in_step(old @phase, old @game) { is_in_step(@phase, @game) }
  claim if (old self).is_animating() { @steps_left() < (old self).steps_left() }

  match @phase {
    :your_turn(some(_)) | :scores => {}
    :your_turn(none) => @make(:pass)
    :thinking => {
      seat = @game.round.turn
      move = @game.make_opponent_move()
      @announce(seat, move)
    }
    :diving(_) => @follow_round()
    :throwing(_) => {
      @game.throw_next()
      @follow_round()
    }
    :sweeping => {
      @game.sweep()
      @last_moves = [none; seat_count]
      @follow_round()
    }
    :cheering(_) => @begin(:scores)
  }
}

// Is empty unless it's your turn.
pub fn App.playable_teams(self) -> List<Team> {
  if @game.is_your_turn() { @game.round.playable_teams() } else { [] }
}

pub fn App.picked(self) -> Team? {
  if @phase is :your_turn(picked) { picked } else { none }
}

// From left to right.
pub fn App.playable_divers(self) -> List<Diver> {
  var divers = @playable_teams().map(team => team.diver)
  divers.dedup()
  divers
}

// Is none if this diver has no team that you may play.
fn App.smallest_team_of(self, diver: Diver) -> Team? {
  @playable_teams().filter(team => team.diver == diver).min_by(team => team.size)
}

// Picks the smallest playable team of the diver with this number. If the same number made the
// present pick, the team grows by one, or else goes back to the smallest.
pub fn App.pick_diver(edit self, diver: Diver) {
  // Unless this number made the present pick, you get no more cards than you have to play.
  claim if old @phase is :your_turn(before)
      and @game.is_your_turn()
      and not (old @is_picked_by_number and before?.diver == diver) {
    every size: TeamSize {
      if @game.round.allows(:dive(Team { diver, size })) {
        @picked() is some(team) and team.diver == diver and team.size <= size
      }
    }
  }

  :your_turn(picked) = @phase else return
  smallest = @smallest_team_of(diver) else return @refuse(diver)
  is_again = @is_picked_by_number and picked?.diver == diver
  @begin(:your_turn(if is_again { @resized_team(1) else smallest } else { smallest }))
  @is_picked_by_number = true
}

fn App.refuse(edit self, diver: Diver) {
  @warning = if @game.round.hands[your_seat].count(diver) == 0 {
    "You have no {animal(diver).plural}."
  } else {
    "You have too few {animal(diver).plural} to outweigh {top_weight(@game.round.board)}."
  }
}

// Moves to the next playable diver to the right for 1, or to the left for -1, and wraps around.
pub fn App.pick_beside(edit self, direction: Int) {
  picked = @picked() else return
  divers = @playable_divers()
  at = divers.find(picked.diver) else panic("only playable teams are picked")
  beside = divers[(at + direction).floor_mod(divers.size)]
  if beside != picked.diver { @begin(:your_turn(@smallest_team_of(beside))) }
}

// The picked team with this many more divers, if you may play that.
pub fn App.resized_team(self, change: Int) -> Team? {
  picked = try @picked()
  @playable_teams()
    .first_where(team => team.diver == picked.diver and team.size == picked.size + change)
}

pub fn App.resize_team(edit self, change: Int) {
  if @resized_team(change) is some(resized) { @begin(:your_turn(resized)) }
}

// Plays the team that's picked, or passes if there's none.
pub fn App.confirm(edit self) {
  // On your turn, this always moves the round on.
  claim if old @phase is :your_turn(_) { @game.round.steps_left() < (old @game.round).steps_left() }

  // The team that's played is the one that was picked, and its bounce is the one that was
  // previewed.
  claim if (old self).picked() is some(team) {
    @game.round.board == old @game.round.board + [Dive { owner: your_seat, team }]
      and @game.round.flights_due() == (old @game.round).preview(team)
  }

  claim if old @phase is :your_turn(none) { is_after_move(old @game.round, @game.round, :pass) }
  claim if old @phase is not :your_turn(_) { identical(@game, old @game) }

  :your_turn(picked) = @phase else return
  @make(if picked is some(team) { :dive(team) } else { :pass })
}

pub fn App.pass(edit self) {
  // This passes whenever you may, and never costs you a card.
  claim if old @phase is :your_turn(_) and (old @game.round).allows(:pass) {
    is_after_move(old @game.round, @game.round, :pass)
  } else {
    identical(@game, old @game)
  }

  if @phase is not :your_turn(_) { return }
  if @game.round.allows(:pass) {
    @make(:pass)
  } else {
    @warning = "The board is empty, so you have to play."
  }
}

// allow(slow-guard): checking a step looks at no more than forty cards.
fn App.make(edit self, move: Move) {
  @game.make_your_move(move)
  @announce(your_seat, move)
}

// Goes on from the scores to the next round, or after the last one to a new game.
// allow(slow-guard): checking a step looks at no more than forty cards.
pub fn App.deal_again(edit self) {
  claim if old @phase is :scores {
    @game.round.stage() is :choosing
  } else {
    identical(@game, old @game)
  }

  // No score is lost until all four rounds have been played.
  claim if (old @game).score_sheet().size < 4 { @game.score_sheet() == (old @game).score_sheet() }

  // Nor is any log, and a new game's has only its deal.
  claim if old @phase is :scores {
    @game.log.size() == 1
      and @game.earlier_logs
        == if (old @game).is_over() { [] } else { old @game.earlier_logs + [old @game.log] }
  }

  if @phase is not :scores { return }
  if @game.is_over() {
    self = App.new(@seed +% 1)
    return
  }

  @game.start_next_round()
  @last_moves = [none; seat_count]
  @news = "Round {@game.round_number()}. {does(@game.round.turn, "lead", "leads")}."
  @follow_round()
}

// From anywhere, the game can run on until it needs a key, and then take that key. Only the prover
// uses this.
pub fn never_gets_stuck(edit app: App) {
  proved require is_in_step(app.phase, app.game)
  claim never panics
  claim terminates

  app.skip_ahead()
  app.confirm()
  app.deal_again()
}
