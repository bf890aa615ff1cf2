// What the table shows at particular moments.
import random
import ./bounce { Landing }
import ./player { Player, at_first_scores, right, up }

test "the arrows on the screen are what then happens, in that order" {
  set_time_limit(120s)
  var player = Player(3), rng = random.new(3), checked = List<Landing>()
  while not player.app.game.is_over() {
    if player.app.phase is :scores { player.press("\r ") }
    player.press(right.repeat(rng.below(4)) + up.repeat(rng.below(2)))
    arrows = player.read().arrows()
    player.press("\r")

    var thrown = List<(Int, Landing)>()
    while player.app.phase is :diving(_) | :throwing(_) {
      before = player.app.game.round
      player.app.tick()
      now = player.app.game.round
      if now.board.size == before.board.size { continue }

      lightest = before.board[0]
      went_home = now.hands[lightest.owner].size() > before.hands[lightest.owner].size()
      expect now.board == before.board[1..]
      thrown.push((lightest.team.weight(), if went_home { :home } else { :pool }))
    }

    expect thrown == arrows
    checked.extend(arrows.map(((_, landing)) => landing))
    player.press(" ")
  }

  expect checked.has(:home) and checked.has(:pool)
}

test "a crowded board has a hit over each arrow" {
  var player = Player(6669)
  player.press("\r \r 9")
  screen = player.read()
  expect screen.labels().size == 8 and screen.labels()[..2] == [(3, "You"), (4, "Pip")]
  expect screen.arrows() == [(3, :home), (4, :pool)]
  expect player.screen.contains("↑home  ↓pool")
  expect player.screen.contains("hit 8  hit 5") and screen.hits() == [8, 5]
}

test "the scores after a round show the cards that each player had left" {
  var player = at_first_scores()
  lines = player.screen.lines()
  expect lines[4].contains("After round 1")
  for seat, left_over in player.app.game.round.hand_sizes() {
    row = lines[7 + seat].split_text("│").list()[1].words().list()
    expect row.last_items(2) == [if left_over == 0 { "out" } else { "{left_over}" }, "{left_over}"]
    expect (row[0] == "★") == (left_over == 0)
  }

  player.press("\r")
  expect player.screen.contains("Round 2. Pip leads.") and not player.screen.contains("After round")
}
