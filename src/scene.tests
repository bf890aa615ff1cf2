import random { Rng }
import ./cards { Cards, Team }
import ./helpers { team }
import ./reader { Screen }

fn picture(app: App) -> List<Text> {
  var frame = Frame.new((80, 24))
  draw_scene(edit frame, app)
  frame.text().lines().map(line => Text(line))
}

// The row that shows this face, if any does.
fn row_of(face: Str, app: App) -> Int? { picture(app).find_where(line => line.contains(face)) }

test "an arc starts and ends where it should, and rises in between" {
  expect arc((10, 10), (30, 14), 5.0, 0.0) == (10, 10)
  expect arc((10, 10), (30, 14), 5.0, 0.5) == (20, 7)
  expect arc((10, 10), (30, 14), 5.0, 1.0) == (30, 14)
}

test "your Duck waits, jumps, bends the board, and is then flung back to your hand" {
  var app = App.new(1)
  expect row_of("(o>", app) == 7
  app.confirm()
  while app.progress() < air_time { app.tick() }
  expect row_of("(o>", app) == 8 and picture(app)[board_row].contains("▀▄")

  while app.phase is not :throwing(_) { app.tick() }
  var rows = List<Int>()
  while app.phase is :throwing(_) {
    rows.push(row_of("(o>", app) else panic("the Duck is always in sight"))
    app.tick()
  }

  expect rows.first() == 8 and rows.any(row => row < 8) and rows.last() == 19
  expect row_of("(o>", app) is none
}

test "every frame of a round can be drawn, and the sweep makes a splash" (seed: u64) {
  set_time_limit(120s)
  var app = App.new(seed)
  while app.phase is not :scores {
    lines = picture(app)
    if app.phase is :sweeping and app.progress() > air_time {
      expect lines[water_row - 1].contains("|")
    }

    if app.is_animating() { app.tick() } else { app.confirm() }
  }

  expect app.game.is_round_over()
}

// Up to this many teams from one deck, each heavier than the last. Single divers are the likeliest,
// since they leave room for the longest piles.
fn random_pile(most: Size, edit rng: Rng) -> List<Dive> {
  var deck = Cards.full_deck(), teams = List<Team>()
  for _ in 0..200 {
    next = team(1 + rng.below(10), if rng.below(2) == 0 { 1 } else { 1 + rng.below(4) })
    if teams.size < most
        and deck.has(next)
        and teams.all(other => other.weight() != next.weight()) {
      deck.remove(next)
      teams.push(next)
    }
  }

  teams.sorted_by(next => next.weight()).map(next => Dive { owner: 1, team: next })
}

// The pile under the bunting, with the opponents' rows filled in above that.
fn pile_on_screen(board: [Dive], flights: [Flight]) -> Screen {
  var frame = Frame.new((80, 24))
  for row in 0..4 { frame.put(0, row, "#".repeat(80), Style {}) }
  draw_bunting(edit frame)
  draw_pile(edit frame, board, flights)
  Screen(frame)
}

test "on any pile, each arrow has its hit, which covers nothing" (seed: u64) {
  set_time_limit(120s)
  var rng = random.new(seed)
  for most in 1..=18 {
    board = random_pile(most, edit rng)
    unmarked = pile_on_screen(board, [])
    for bounce in [rng.below(40), 39] {
      flights = preview(board, bounce)
      screen = pile_on_screen(board, flights)
      expect screen.arrows() == flights.map(flight => (flight.dive.team.weight(), flight.landing))
      expect screen.hits() == flights.map(flight => flight.force)
      expect screen.covered_in(unmarked) == []
    }
  }
}
