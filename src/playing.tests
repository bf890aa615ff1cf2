// Passing, waiting and skipping ahead, and playing whole games.
import ./helpers { dive, team }
import ./player { Player, after, at_final_scores, at_forced_pass }

test "p passes, even with a team picked" {
  var player = Player()
  player.play_until(app => app.picked() is not none and not app.game.round.board.is_empty())
  before = player.app.game.round
  player.press("p")
  now = player.app.game.round
  expect now.turn == 1 and now.hands == before.hands and now.board == before.board
  expect player.screen.contains("You pass.")
}

test "the opponents take their turns as time passes, and your keys wait for yours" {
  var player = after("\r\rp7")
  expect player.app.game.round.board.size == 1 and player.app.game.round.turn == 1
  player.watch()
  expect player.screen == after("\r ").screen
  expect player.screen.contains("1 seen")
}

test "with nothing to play, you're told so for a second and then passed" {
  var player = at_forced_pass()
  player.wait(960ms)
  expect player.screen.contains("Nothing in your hand weighs more than 27.")
  expect player.screen.contains("9+9+9") and player.app.game.is_your_turn()
  player.wait(40ms)
  expect player.screen.contains("You pass.") and player.app.game.round.turn == 1
}

test "Enter or p makes a forced pass at once" {
  var player = at_forced_pass()
  player.press(each("\r", "p"))
  expect player.screen.contains("You pass.") and player.app.game.round.turn == 1
}

test "Space runs through a forced pass, and stops when you have something to play" {
  var player = at_forced_pass()
  player.press(" ")
  expect player.screen == after("\r ").screen and player.app.picked() == team(2, 2)
  expect player.app.game.round.board == [dive(3, 3)]

  player.wait(10s)
  player.press(" ")
  expect player.screen == after("\r ").screen
}

test "Enter and Space are enough to play a whole game, and n starts another" {
  set_time_limit(120s)
  var player = at_final_scores()
  player.press("\r")
  expect player.app.game.is_over() and player.screen.contains("Final scores")
  player.press("n")
  expect player.screen.contains("Round 1 of 4") and player.screen != Player().screen
}

// You always play the team that's picked at first.
fn final_scores(seed: u64) -> List<[Int; 4]> { at_final_scores(seed).app.game.score_sheet() }

test "the same seed and moves give the scores that they always have" {
  set_time_limit(120s)
  expect final_scores(1) == [[1, 4, 3, 0], [4, 3, 0, 3], [0, 2, 2, 2], [8, 7, 0, 5]]
  expect final_scores(2) == [[6, 0, 5, 1], [4, 4, 0, 5], [2, 0, 3, 3], [1, 3, 4, 0]]
  expect final_scores(3) == [[3, 3, 1, 0], [0, 8, 4, 4], [0, 8, 6, 2], [8, 4, 0, 5]]
}
