// Plays whole games, reads the screen back at each step, and compares it with the round.
import random
import ./app { App, reshuffle, tick_through_phase }
import ./bookmark { Bookmark }
import ./bounce { Dive, Landing }
import ./cards { Team }
import ./helpers { seat_names, spelled_out }
import ./layers { Page }
import ./log_model { LogModel }
import ./reader { Screen, divers_of }
import ./springboard { spots }
import ./view { screenshot }

// A game has a few hundred moments, and takes most of a second to play and draw.
const seeds: List<u64> = [1, 2, 3, 4, 5, 6, 7, 8]

// The app as each phase of a game begins. You play at random, but lean toward light divers, which
// builds taller piles.
fn moments_of_game(seed: u64) -> List<App> {
  var app = App.new(seed), rng = random.new(seed), moments = List<App>()
  loop {
    if app.picked() is not none {
      for _ in 0..min(rng.below(4), rng.below(4)) { app.pick_beside(1) }
      app.resize_team(rng.below(2))
    }

    moments.push(app)
    match app.phase {
      :scores if app.game.is_over() => return moments
      :scores => app.deal_again()
      :your_turn(_) => if rng.below(6) == 0 { app.pass() } else { app.confirm() }
      else => tick_through_phase(edit app)
    }
  }
}

// The screen once this share of the current animation has been shown.
fn screen_at(take app: App, progress: F64) -> Screen {
  while app.progress() < progress { app.tick() }
  Screen(screenshot(app))
}

// The screen with nobody in the air, where they could cover something. A team that's thrown or
// swept hasn't left the board yet, and one that's played has landed on it.
fn screen_at_rest(app: App) -> Screen {
  screen_at(app, if app.phase is :diving(_) { 0.9 } else { 0.0 })
}

test "the cards on the screen are those of the round" {
  set_time_limit(120s)
  for app in moments_of_game(each(seeds)) {
    screen = screen_at_rest(app)
    real = app.game.round
    expect screen.your_hand() == real.hands[0] and screen.pool() == real.pool
    for seat, hand in real.hands { expect screen.hand_size(seat) == hand.size() }

    // Until the scores, only the cards that flew back are face up, or are marked as seen.
    expect screen.seen() == real.remembered[0]
    for seat in 1..4 {
      shown = if app.phase is :scores { real.hands[seat] } else { real.remembered[seat] }
      expect screen.face_up(seat) == shown
      expect screen.face_down(seat) == real.hands[seat].size() - shown.size()
    }

    if app.phase is :scores { continue }  // The scores cover the board.
    expect screen.divers_on_board() == divers_of(real.board)
    expect screen.divers_waiting()
      == if app.picked() is some(team) { divers_of([Dive { owner: 0, team }]) } else { [] }
  }
}

test "no character or color on the screen depends on your opponents' hidden cards" {
  set_time_limit(120s)
  var rng = random.new(1), changed = 0
  moments = moments_of_game(each(seeds))
  for moment in moments {
    if moment.phase is :scores { continue }  // Nothing is hidden any more.
    var app = copy moment
    if app.is_animating() {
      progress = 0.9 * rng.float()
      while app.progress() < progress { app.tick() }
    }

    other = reshuffle(app, edit rng)
    expect screenshot(other).runs() == screenshot(app).runs()
    changed += Int(other.game.round.hands != app.game.round.hands)
  }

  expect changed > moments.size / 2
}

// What this moment can lead to: each thing that you can do on your turn, and waiting.
fn next_moments(app: App) -> List<App> {
  var waited = copy app
  tick_through_phase(edit waited)
  if app.phase is not :your_turn(_) { return [waited] }

  var moments = List.filled(12, app)
  for diver in 1..=10 { moments[diver - 1].pick_diver(diver) }
  moments[10].pass()
  moments[11].confirm()
  moments + [waited]
}

test "no news or warning depends on your opponents' hidden cards" {
  set_time_limit(120s)
  var rng = random.new(1), moves_compared = 0
  for app in moments_of_game(each(seeds)) {
    others = next_moments(reshuffle(app, edit rng))
    for at, next in next_moments(app) {
      if next.phase is :scores { continue }  // Nothing is hidden any more.

      // An opponent with other cards may rightly make another move.
      if app.phase is :thinking and others[at].game.round.board != next.game.round.board {
        continue
      }

      expect screenshot(others[at]).runs() == screenshot(next).runs()
      moves_compared += Int(app.phase is :thinking)
    }
  }

  expect moves_compared > 20
}

test "the line of keys offers just the moves that you may make" {
  set_time_limit(120s)
  for app in moments_of_game(each(seeds)) {
    offered = screen_at_rest(app).actions_offered()
    is_waiting_for_you = app.phase is :your_turn(_)
    real = app.game.round
    expect offered.has("pass") == (is_waiting_for_you and real.allows(:pass))
    expect offered.has("dive") == (is_waiting_for_you and not real.playable_teams().is_empty())
    expect offered.has("skip") == app.is_animating()
  }
}

data Throw { dive: Dive, force: Int, landing: Landing }

// Plays any team that's picked, lets the bounce finish, and watches where the cards go.
fn throws_to_come(app: App) -> List<Throw> {
  var future = copy app.game.round, throws = List<Throw>()
  if app.picked() is some(team) { future.make(:dive(team)) }
  while future.stage() is :bouncing(_) {
    before = future
    future.throw_next()
    throws.push(Throw {
      dive: before.board[0],
      force: before.bounce,
      landing: if future.pool == before.pool { :home } else { :pool },
    })
  }

  throws
}

test "the arrows are the throws to come, before a play, after it and all through its bounce" {
  set_time_limit(120s)
  var landings = Set<Landing>()
  for app in moments_of_game(each(seeds)) {
    if app.phase is :scores | :sweeping { continue }
    screen = screen_at_rest(app)

    // A team that's taking off has lost its arrow and its label.
    leaving = Int(app.phase is :throwing(_))
    throws = throws_to_come(app)[leaving..]
    expect screen.arrows() == throws.map(throw => (throw.dive.team.weight(), throw.landing))
    expect screen.hits() == throws.map(throw => throw.force)
    landings.extend(throws.map(throw => throw.landing))

    board = app.game.round.board
    if spots(board).any(spot => spot.is_tower) { continue }  // See springboard.tests.
    expect screen.labels()
      == board[leaving..].map(dive => (dive.team.weight(), seat_names[dive.owner]))
  }

  expect landings.size == 2
}

test "the team in the air is the one that was played, or lands where its cards then go" {
  set_time_limit(120s)
  for app in moments_of_game(each(seeds)) {
    board = app.game.round.board
    if app.phase is :diving(_) {
      just_before_landing = screen_at(app, 0.65)
      expect just_before_landing.divers_on_board() == divers_of(board)
    } else if app.phase is :throwing(_) {
      landed = screen_at(app, 0.9)
      goes_home = throws_to_come(app)[0].landing is :home
      expect landed.divers_on_board() == divers_of(board[1..])
      expect landed.has_splash() == not goes_home
      expect landed.seats_landed_on() == if goes_home { [Int(board[0].owner)] } else { [] }
    }
  }
}

test "a team that flies home to you never covers the news that explains it" {
  set_time_limit(120s)
  var flights = 0
  for moment in moments_of_game(each(seeds)) {
    :throwing(flight) = moment.phase else continue
    if flight.landing is :pool or flight.dive.owner != 0 { continue }
    flights += 1
    for step in 0..30 {
      expect screen_at(moment, F64(step) / 30.0).message().starts_with(moment.news)
    }
  }

  expect flights > 0
}

test "everyone's points are the cards that they've been left with, and the lowest total wins" {
  set_time_limit(120s)
  var left_over = List.filled(4, List<Int>())  // for each seat, after each round
  for app in moments_of_game(each(seeds)) {
    if app.game.is_round_over() and left_over[0].size < app.game.round_number() {
      for seat, hand in app.game.round.hands { left_over[seat].push(hand.size()) }
    }

    screen = screen_at_rest(app)
    totals = left_over.map(scores => scores.sum())
    for seat in 0..4 { expect screen.points(seat) == totals[seat] }
    if app.phase is not :scores { continue }

    for seat in 0..4 {
      is_lowest = totals[seat] == totals.min()
      var row: List<Text> = if is_lowest { ["★", seat_names[seat]] } else { [seat_names[seat]] }
      for score in left_over[seat] {
        row.push(if score == 0 { "out" } else { "{score}" })
      }

      row.push("{totals[seat]}")
      expect screen.score_row(seat) == row
      expect screen.verdict().contains(seat_names[seat]) == is_lowest
    }

    expect screen.verdict().contains(" win") == (left_over[0].size == 4)
  }

  expect left_over[0].size == 4
}

// Such as "Pip's 4+4 home".
fn in_words(throw: Throw) -> Text {
  Dive { owner, team } = throw.dive
  whose = if owner == 0 { "your" } else { "{seat_names[owner]}'s" }
  where_to = if throw.landing is :home { "home" } else { "into the pool" }
  "{whose} {spelled_out(team)} {where_to}"
}

fn picking(take app: App, team: Team) -> App {
  for _ in 0..4 {
    app.pick_diver(team.diver)
    if app.picked() == team { return app }
  }

  panic("the team can't be picked")
}

test "the words about each team that you could pick are what it would then do" {
  set_time_limit(120s)
  var wins = 0
  for seed in seeds {
    for moment in moments_of_game(seed).filter(app => app.picked() is not none) {
      for team in moment.playable_teams() {
        app = picking(moment, team)
        message = screen_at_rest(app).message()
        throws = throws_to_come(app)
        is_last = app.game.round.hands[0].size() == team.size
        is_out =
          is_last and not throws.any(throw => throw.dive.owner == 0 and throw.landing is :home)
        wins += Int(is_out)

        expect message.contains("weighing {team.diver * team.size}")
        expect message.contains("wins the round") == is_out
        expect message.contains("won't be out") == (is_last and not is_out)
        if is_last { continue }
        expect message.contains("It throws") == not throws.is_empty()

        // A list that's too long for the line is summed up, which commentary.tests covers.
        if throws.is_empty() or message.contains("as marked above") { continue }
        expect message.ends_with("It throws {throws.map(in_words).join(", then ")}.")
      }
    }
  }

  expect wins > 0
}

// The log, with a line of this round selected, counting from 0.
fn log_page_at(app: App, line: Int) -> Page {
  newest = Bookmark.at_newest(app.game)
  :log(newest.moved(app.game, line - newest.line))
}

test "until a round is over, nothing in its log depends on what's hidden from you" {
  set_time_limit(120s)
  var rng = random.new(1), changed = 0
  moments = moments_of_game(each(seeds))
  for app in moments {
    if app.game.is_round_over() { continue }
    page = log_page_at(app, rng.below(app.game.log.size()))
    other = reshuffle(app, edit rng)
    expect screenshot(other, page).runs() == screenshot(app, page).runs()
    changed += Int(other.game.log != app.game.log)
  }

  expect changed > moments.size / 2
}

test "the log's lines and tables are those that were watched, during a round and after it" {
  set_time_limit(120s)
  var rng = random.new(1), model = LogModel.new()
  for app in moments_of_game(each(seeds)) {
    model.watch(app.game.round)
    expect Bookmark.at_newest(app.game).line == model.size() - 1
    lines: List<Int> = if app.phase is :scores {
      List.filled_by(model.size(), at => at)
    } else {
      [model.size() - 1, rng.below(model.size())]
    }

    for line in lines {
      screen = Screen(screenshot(app, log_page_at(app, line)))
      expect screen.logged_table() == model.table_rows(line)
      expect screen.listed().size == min(model.size(), 13)
      for row in screen.listed() {
        at = row.number - 1
        expect row.is_selected == (at == line)
        expect row.stands_out == model.stands_out(at)
        expect row.words == model.words(at)
      }
    }
  }
}
