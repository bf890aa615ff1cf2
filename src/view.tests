// What lies on top of the table, and terminals of other sizes.
import ./player { Player, after, at_forced_pass }

// The whole screen, drawn without a Session, which is quicker.
pub fn screenshot(app: App, page: Page = :table) -> Frame {
  var frame = Frame.new((80, 24))
  draw_centered(edit frame, app, page, key_line(app, page))
  frame
}

test "the rules page has an example, and closing it doesn't play a card" {
  expect after("?").screen.contains(" hit 6  hit 4") and after("?").screen.contains("↑home  ↓pool")
  expect after(each("??", "?\r", "?\x1b")).screen == Player().screen
}

test "the rules page explains the marks on the table" {
  expect after("?").screen.contains(each("\"hit 6\" means", "\"1 seen\" means"))
}

test "the game waits behind the rules and the question about quitting" {
  var player = after(each("\r?", "\rq"))
  for _ in 0..50 { player.wait_one_tick() }
  player.press(" ")
  expect player.app.phase is :diving(_) and player.app.ticks == 0
}

test "a forced pass waits behind the rules and the question about quitting" {
  var player = at_forced_pass()
  player.press(each("?", "q"))
  player.wait(2s)
  expect player.app.phase is :your_turn(none) and player.app.ticks == 0
}

test "the game waits on a terminal that's too small, and is centered on a large one" {
  var player = Player()
  player.session.resize(each((79, 24), (80, 23)))
  player.press("")
  player.press("\r")
  expect player.screen.contains("The game needs 80×24") and player.app.game.round.board.is_empty()

  player.session.resize((100, 30))
  player.press("")
  expect player.screen.lines()[3].starts_with(" ".repeat(11) + "EVER HEAVIER DIVERS")
}
