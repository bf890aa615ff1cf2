import ./reader { lines_of }
import ./springboard { board_row }

fn scene_lines(app: App) -> List<Text> {
  var frame = Frame.new((80, 24))
  draw_scene(edit frame, app)
  lines_of(frame)
}

// The row that shows this face, if any does.
fn row_of(face: Str, app: App) -> Int? { scene_lines(app).find_where(line => line.contains(face)) }

test "an arc starts and ends where it should, and rises in between" {
  expect arc((10, 10), (30, 14), 5.0, 0.0) == (10, 10)
  expect arc((10, 10), (30, 14), 5.0, 0.5) == (20, 7)
  expect arc((10, 10), (30, 14), 5.0, 1.0) == (30, 14)
}

test "your Duck waits, jumps, bends the board, and is then flung back to your hand" {
  var app = App.new(1)
  expect row_of("(o>", app) == 7
  app.confirm()
  while app.progress() < air_time { app.tick() }
  expect row_of("(o>", app) == 8 and scene_lines(app)[board_row].contains("▀▄")

  while app.phase is not :throwing(_) { app.tick() }
  var rows = List<Int>()
  while app.phase is :throwing(_) {
    rows.push(row_of("(o>", app) else panic("the Duck is always in sight"))
    app.tick()
  }

  expect rows.first() == 8 and rows.any(row => row < 8) and rows.last() == 19
  expect row_of("(o>", app) is none
}

test "every frame of a round can be drawn, and the sweep makes a splash" (seed: u64) {
  set_time_limit(120s)
  var app = App.new(seed)
  while app.phase is not :scores {
    lines = scene_lines(app)
    if app.phase is :sweeping and app.progress() > air_time {
      expect lines[water_row - 1].contains("|")
    }

    if app.is_animating() { app.tick() } else { app.confirm() }
  }

  expect app.game.is_round_over()
}
