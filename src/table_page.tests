import random
import ./bounce { Landing }
import ./helpers { cards_of, team }
import ./player { Player, after, at_first_scores, right, up }

test "the arrows on the screen are what then happens, in that order" {
  set_time_limit(120s)
  var player = Player(3), rng = random.new(3), checked = List<Landing>()
  while not player.app.game.is_over() {
    if player.app.phase is :scores { player.press("\r ") }
    player.press(right.repeat(rng.below(4)) + up.repeat(rng.below(2)))
    arrows = player.read().arrows()
    player.press("\r")

    var thrown = List<(Int, Landing)>()
    while player.app.phase is :diving(_) | :throwing(_) {
      before = player.app.game.round
      player.app.tick()
      now = player.app.game.round
      if now.board.size == before.board.size { continue }

      lightest = before.board[0]
      went_home = now.hands[lightest.owner].size() > before.hands[lightest.owner].size()
      expect now.board == before.board[1..]
      thrown.push((lightest.team.weight(), if went_home { :home } else { :pool }))
    }

    expect thrown == arrows
    checked.extend(arrows.map(((_, landing)) => landing))
    player.press(" ")
  }

  expect checked.has(:home) and checked.has(:pool)
}

test "a crowded board has a hit over each arrow" {
  var player = Player(6669)
  player.press("\r \r 9")
  screen = player.read()
  expect screen.labels().size == 8 and screen.labels()[..2] == [(3, "You"), (4, "Pip")]
  expect screen.arrows() == [(3, :home), (4, :pool)]
  expect player.screen.contains("↑home  ↓pool")
  expect player.screen.contains("hit 8  hit 5") and screen.hits() == [8, 5]
}

test "the scores after a round show the cards that each player had left" {
  var player = at_first_scores()
  lines = player.screen.lines()
  expect lines[4].contains("After round 1")
  for seat, left_over in player.app.game.round.hand_sizes() {
    row = lines[7 + seat].split_text("│").list()[1].words().list()
    expect row.last_items(2) == [if left_over == 0 { "out" } else { "{left_over}" }, "{left_over}"]
    expect (row[0] == "★") == (left_over == 0)
  }

  player.press("\r")
  expect player.screen.contains("Round 2. Pip leads.") and not player.screen.contains("After round")
}

test "the panels show everyone's last move, until the board is cleared or the next round begins" {
  var player = after("\r")
  player.wait_for("Nothing in your hand weighs more than 27.")
  expect player.read().last_moves() == ["played 3", "played 7", "played 9+9+9"]
  player.wait_for("Everyone in!")
  expect player.read().last_moves() == ["passed", "passed", "played 9+9+9"]
  player.watch()
  expect player.read().last_moves() == ["", "", "played 3"]

  player.play_until(app => app.phase is :scores)
  player.press("\r")
  expect player.screen.contains("Round 2. Pip leads.")
    and player.read().last_moves() == ["", "", ""]
}

test "an opponent's panel has a heavy border just while that opponent thinks" {
  var player = Player()
  expect player.read().heavy_panels() == []
  player.press("\r")
  player.wait_until(now => not now.read().heavy_panels().is_empty())
  while not player.screen.contains("Pip plays") {
    expect player.app.phase is :thinking and player.read().heavy_panels() == [1]
    player.wait_one_tick()
  }

  expect player.read().message().trim()
    == "Pip plays an Otter, weighing 3. The bounce is 3 − 2 = 1."
  expect player.read().heavy_panels() == []
  player.wait_until(now => not now.read().heavy_panels().is_empty())
  expect player.read().heavy_panels() == [2]
}

test "the cards that you can't play are faint, and so is your whole hand once you've played" {
  var player = after("\r \r ")
  expect player.app.picked() == team(7, 2) and player.read().labels().last() == (10, "Marge")
  expect player.read().your_hand() == cards_of([5, 6, 7, 7, 8, 8, 9, 10])
  expect player.read().faint_divers() == [5, 6, 9, 10]
  player.press("\r")
  expect player.read().your_hand() == cards_of([5, 6, 8, 8, 9, 10])
  expect player.read().faint_divers() == [5, 6, 8, 9, 10]
}

test "a board of eleven teams shows every weight, and as much of each owner's name as fits" {
  set_time_limit(120s)
  var player = Player(5069)
  player.play_until(app => app.game.round_number() == 4)
  player.play_slowly_until("Nothing in your hand weighs more than 20.")

  labels = player.read().labels()
  expect labels.map(((weight, _)) => weight) == [5, 6, 7, 8, 9, 10, 12, 14, 16, 18, 20]
  expect labels.map(((_, owner)) => owner).join(" ")
    == "You Pip Brun Marg You Marg You Pip Marg Pip Marg"
}

test "README.md's example previews the throw that it describes" {
  screen = after("\r \r ").read()
  expect screen.labels() == [(4, "You"), (5, "Pip"), (6, "Bruno"), (10, "Marge")]
  expect screen.arrows() == [(4, :pool)] and screen.hits() == [4]
  expect screen.message()
    == "Play two Bears, weighing 14. The bounce is 14 − 10 = 4. It throws your 2+2 into the pool."
}
