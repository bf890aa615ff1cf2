// When q asks first, and how its question is shown and answered.
import ./app { tick_through_phase }
import ./player { Player, after, escape }

test "q quits at once before the first play, and asks after it" {
  expect after("q").session.has_quit()
  expect after("\rq").screen.contains("Give up this game?") and not after("\rq").session.has_quit()
  expect after("\rqy").session.has_quit()
  expect after("\rqn").screen == after("\r").screen
}

test "q asks while the last round's winner is cheered, and the final scores then come as usual" {
  set_time_limit(120s)
  var player = Player()
  player.play_until(app => app.game.round_number() == 4)
  player.play_slowly_until("Bruno has no cards left!")

  (open, close) = each(("", ""), ("l", "l"), ("?", "?"))
  player.press(open + "q")
  expect player.screen.contains("Give up this game?") and not player.session.has_quit()
  player.press("n" + close)
  expect not player.screen.contains("Final scores")
  player.wait(2s)
  expect player.screen.contains("Final scores")
  expect [0, 1, 2, 3].map(seat => player.read().points(seat)) == [13, 16, 5, 10]
  player.press(open + "q")
  expect player.session.has_quit()
}

// Whether q would ask now, on the table, in the log and on the rules page, with and without room.
fn Player.expect_q_to_ask(self, should_ask: Bool) {
  for page in ["", "l", "?"] {
    for rows in [24, 23] {
      var other = @trying(page)
      other.resize(80, rows)
      other.press("q")
      expect other.screen.contains("Give up this game?") == should_ask
      expect other.session.has_quit() == not should_ask
    }
  }
}

test "q asks at every step from the first move until the final scores appear, and at no other" {
  set_time_limit(120s)
  var player = Player(each(1, 2))
  player.press("7")
  player.expect_q_to_ask(false)
  player.press("\r")
  while not player.screen.contains("Final scores") {
    player.expect_q_to_ask(true)
    if player.app.is_animating() {
      tick_through_phase(edit player.app)
      player.press("")
    } else {
      player.press("\r")
    }
  }

  player.expect_q_to_ask(false)
  player.press("n")
  player.expect_q_to_ask(false)
}

test "q asks first on a terminal that's too small, and resizing keeps the question" {
  var player = after("\r")
  player.resize(80, 23)
  player.press("q")
  expect player.screen.contains("Give up this game?") and not player.session.has_quit()
  player.press(each("n", escape))
  expect player.screen.contains("The game needs 80×24") and not player.screen.contains("Give up")

  player.press("q")
  player.resize(80, 24)
  expect player.screen.contains("Give up this game?")
  player.press("n")
  expect player.screen == after("\r").screen

  player.resize(80, 23)
  player.press("qy")
  expect player.session.has_quit()
}

test "the question about quitting shows as far as it fits, and can be answered at any size" {
  (columns, rows, shown) = each(
    (79, 24, "Give up this game?   y quit  n keep playing"),
    (18, 1, "Give up this game?"),
    (10, 2, "Give up\nthis game?"),
    (1, 1, "G"),
    (0, 0, ""),
  )
  before = each("\r", "\r l", "\r ?")
  var player = after(before)
  player.resize(columns, rows)
  player.press("q")
  expect player.screen.trim_end() == shown

  // No other key gets through, at the question or behind it.
  player.press("ql?\r ")
  player.press("nl?\r ")
  player.resize(80, 24)
  expect player.screen == after(before).screen

  player.press("q")
  player.resize(columns, rows)
  expect player.screen.trim_end() == shown and not player.session.has_quit()
  player.press("y")
  expect player.session.has_quit()
}

test "before the first move, q quits at once on a terminal that's too small" {
  var player = Player()
  player.resize(80, 23)
  player.press("q")
  expect player.session.has_quit()
}
