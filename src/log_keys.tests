// Opening the log, moving through it and closing it, while the game waits.
import ./helpers { team }
import ./keys { tick }
import ./player {
  Player, after, at_first_scores, at_forced_pass, down, escape, left, page_down, page_up,
  reading_first_round, right, up,
}
import ./view { screenshot }

test "the log's selection moves by a line or a page, scrolls only as needed, and doesn't wrap" {
  var player = reading_first_round()
  for (keys, first_listed, selected) in [
    (down + page_down, 42, 54),
    (up.repeat(12), 42, 42),
    (up, 41, 41),
    (page_up, 28, 28),
    (page_up.repeat(3) + up, 1, 1),
    (page_down, 2, 14),
    (up + down + down, 3, 15),
    (page_down.repeat(4), 42, 54),
  ] {
    player.press(keys)
    expect player.place() == (1, selected)
    expect player.read().listed().map(row => row.number)
      == List.filled_by(13, at => first_listed + at)
  }
}

test "the arrows change the round that the log shows, and a new game starts an empty log" {
  set_time_limit(120s)
  var player = at_first_scores()
  player.press("\rl")
  expect player.place() == (2, 1) and player.selected() == "The cards are dealt. Pip leads."
  player.press(left)
  expect player.place() == (1, 54)
  player.press(right)
  expect player.place() == (2, 1)

  player.press("l")
  player.play_until(app => app.phase is :scores and app.game.is_over())
  player.press("ln")
  for number in reverse 1..=4 {
    expect player.place().0 == number and player.selected().ends_with(" out.")
    player.press(left)
  }

  player.press("lnl")
  first_line = player.screen
  player.press(left)
  expect player.read().listed().size == 1 and player.place() == (1, 1)
  expect player.screen == first_line
}

test "? and q work in the log, and come back to the same line" {
  expect after("\r l?").screen.contains("Empty your hand first.")
  expect after("\r lq").screen.contains("Give up this game?") and after("\r lqy").session.has_quit()
  expect after("lq").session.has_quit()
  expect after("\r l" + up + each("??", "?\r", "?\x1b", "qn", "q\x1b")).screen
    == after("\r l" + up).screen
}

test "l does nothing on the rules page or at the question about quitting" {
  (open, close) = each(("?", "?"), ("q", "n"))
  before = each("\r ", "\r l")
  expect after(before + open + "l" + close).screen == after(before).screen
}

test "the keys for playing do nothing in the log, and closing it shows the table as it was" {
  var player = after("\r l")
  player.press(up.repeat(20) + left + right + "\rp7 ")
  expect player.place() == (1, 1)
  player.press(each(escape, "l"))
  expect player.screen == after("\r ").screen and player.app.picked() == team(2, 2)

  player.press("pl")
  expect player.place() == (1, 14) and player.selected() == "You pass by choice."
  expect player.standing_out() == []
  player.select(1)
  expect player.standing_out() == []
}

test "a flight waits behind the log, and isn't listed until it lands" {
  var player = after("\r")
  player.wait_until(now => now.app.phase is :throwing(_))
  player.wait(400ms)
  in_flight = player.screen
  player.press("l ")
  expect player.read().listed().size == 4
  player.wait(10s)
  expect player.read().listed().size == 4

  player.press("l")
  expect player.screen == in_flight
  player.wait(800ms)
  player.press("l")
  expect player.read().listed().size == 5
}

test "a forced pass waits behind the log" {
  var player = at_forced_pass()
  player.press("l\rp ")
  player.wait(2s)
  expect player.place() == (1, 8) and player.app.phase is :your_turn(none)
}

test "any keys in the log, at any pace, change nothing in the game" (
  seed: u64,
  turns: u8,
  choices: List<u8>,
) {
  set_time_limit(120s)
  keys: List<Text> = [up, down, left, right, page_up, page_down, "\r", " ", "p", "n", "7", "??"]
  var player = Player(seed)
  player.press("\r ".repeat(turns % 16) + "\r")
  player.wait(tick * Int(turns / 4))
  var unread = copy player.app
  player.press("l")
  for choice in choices.first_items(60) {
    player.press(keys[choice % keys.size])
    player.wait_one_tick()
  }

  player.press("l")
  expect player.frame.runs() == screenshot(unread).runs()
  expect player.app.phase == unread.phase and player.app.ticks == unread.ticks

  // The opponents go on as they would have.
  player.press(" ")
  unread.skip_ahead()
  expect player.app.game.log == unread.game.log
}
