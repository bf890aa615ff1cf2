import random
import ./bounce { Dive, Landing }
import ./cards { Diver, Team }
import ./helpers { cards_of, team }
import ./player {
  Player, after, at_final_scores, at_first_scores, at_forced_pass, down, left, right, up,
}

// The whole screen, drawn without a Session, which is quicker.
pub fn screenshot(app: App) -> Frame {
  var frame = Frame.new((80, 24))
  draw_centered(edit frame, app)
  frame
}

test "the game begins with your lightest diver picked" {
  player = Player()
  expect player.app.game.round.hands[your_seat] == cards_of([2, 2, 5, 6, 7, 7, 8, 8, 9, 10])
  expect player.screen.contains("Play a Duck, weighing 2, on the empty board.")
  expect player.screen.contains("Round 1 of 4")
    and player.screen.contains("You: 10 cards, 0 points")
}

test "the arrows pick a diver and the size of its team" {
  expect after(right).app.picked() == team(5)
  expect after(left).app.picked() == team(10)
  expect after(up + up).app.picked() == team(2, 2)
  expect after(up + down + down).app.picked() == team(2)
}

test "a digit picks its diver, and then adds to the team" {
  expect after("0").app.picked() == team(10)
  expect after("77").app.picked() == team(7, 2)
  expect after("777").app.picked() == team(7)
}

test "the first press of a digit picks one card, though the turn began with that diver picked" {
  expect after("2").app.picked() == team(2)
  expect after("22").app.picked() == team(2, 2)
  expect after("222").app.picked() == team(2)
  expect after("2\r").app.game.round.board == [Dive { owner: 0, team: team(2) }]
  expect after("2ll2\r").app.game.round.board == [Dive { owner: 0, team: team(2, 2) }]
}

test "a pick that an arrow made doesn't count as a press of its digit" {
  var player = Player()
  for (keys, size) in [(right.repeat(3), 1), ("7", 1), ("7", 2), (down, 1), ("7", 1)] {
    player.press(keys)
    expect player.app.picked() == team(7, size)
  }
}

test "a key that leaves the pick alone makes no difference between two presses of a digit" {
  expect after("7" + each("ll", "??", "3", "p", down) + "7").app.picked() == team(7, 2)
}

test "a key that can't be obeyed says why" {
  expect after("3").screen.contains("You have no Otters.") and after("3").app.picked() == team(2)
  expect after("p").screen.contains("The board is empty, so you have to play.")
  expect not after("p5").screen.contains("have to play")

  var player = at_forced_pass()
  player.press("2")
  expect player.screen.contains("You have too few Ducks to outweigh 27.")
}

// The teams that are picked along the way, as each of these keys is pressed in turn.
fn Player.picks(edit self, keys: [Text]) -> Set<Team> {
  var picked = Set<Team>()
  for key in keys {
    @press(key)
    if @app.picked() is some(found) { picked.add(found) }
  }

  picked
}

test "on each turn, the digits reach just the teams that are allowed, and so do the arrows" {
  set_time_limit(120s)
  var digits = List<Text>(), arrows = List<Text>()
  for digit in "1234567890".chars {
    digits.grow_by(4, "{digit}")
    arrows.extend([down, down, down, up, up, up, right])
  }

  var player = Player(126)
  expect player.app.game.round.hands[your_seat].counts.has(4)
  while not player.app.game.is_over() {
    if player.app.phase is :scores { player.press("\r ") }
    allowed = Set.of(player.app.game.round.playable_teams())
    expect player.picks(arrows) == allowed and player.picks(digits) == allowed
    player.press("\r ")
  }
}

// The sizes of this diver's teams that you may play, from the smallest.
fn Player.sizes_allowed(self, diver: Diver) -> List<Int> {
  if @app.phase is not :your_turn(_) { return [] }
  [1, 2, 3, 4].filter(size => @app.game.round.allows(:dive(team(diver, size))))
}

test "a digit picks its smallest team, or the next size if it made this turn's pick" (seed: u64) {
  set_time_limit(120s)

  // The last two press a digit behind the log and the rules.
  other_keys: List<Text> = [up, down, left, right, "\r", "p", " ", "\r ", "l2l", "?7?"]
  var player = Player(seed), rng = random.new(seed), picked_by: Int? = none
  for _ in 0..300 {
    (before, lines_before) = (player.app.picked(), player.app.game.log.size())
    if rng.below(2) == 0 {
      player.press(other_keys[rng.below(other_keys.size)])
      player.wait_one_tick()
      if player.app.picked() != before or player.app.game.log.size() != lines_before {
        picked_by = none
      }

      continue
    }

    diver = if before is some(picked) and rng.below(2) == 0 {
      picked.diver
    } else {
      1 + rng.below(10)
    }

    sizes = player.sizes_allowed(diver)
    player.press("{diver % 10}")
    if sizes.is_empty() {
      expect player.app.picked() == before
    } else {
      size = if picked_by == diver {
        sizes.first_where(larger => larger > (before?.size else 0))
      } else {
        none
      }

      expect player.app.picked() == team(diver, size else sizes[0])
      picked_by = diver
    }
  }
}

test "p passes, even with a team picked" {
  var player = Player()
  player.play_until(app => app.picked() is not none and not app.game.round.board.is_empty())
  before = player.app.game.round
  player.press("p")
  now = player.app.game.round
  expect now.turn == 1 and now.hands == before.hands and now.board == before.board
  expect player.screen.contains("You pass.")
}

test "the opponents take their turns as time passes, and your keys wait for yours" {
  var player = after("\r\rp7")
  expect player.app.game.round.board.size == 1 and player.app.game.round.turn == 1
  player.watch()
  expect player.screen == after("\r ").screen
  expect player.screen.contains("1 seen")
}

test "with nothing to play, you're told so for a second and then passed" {
  var player = at_forced_pass()
  player.wait(960ms)
  expect player.screen.contains("Nothing in your hand weighs more than 27.")
  expect player.screen.contains("9+9+9") and player.app.game.is_your_turn()
  player.wait(40ms)
  expect player.screen.contains("You pass.") and player.app.game.round.turn == 1
}

test "Enter or p makes a forced pass at once" {
  var player = at_forced_pass()
  player.press(each("\r", "p"))
  expect player.screen.contains("You pass.") and player.app.game.round.turn == 1
}

test "Space runs through a forced pass, and stops when you have something to play" {
  var player = at_forced_pass()
  player.press(" ")
  expect player.screen == after("\r ").screen and player.app.picked() == team(2, 2)
  expect player.app.game.round.board == [Dive { owner: 3, team: team(3) }]

  player.wait(10s)
  player.press(" ")
  expect player.screen == after("\r ").screen
}

test "the arrows on the screen are what then happens, in that order" {
  set_time_limit(120s)
  var player = Player(3), rng = random.new(3), checked = List<Landing>()
  while not player.app.game.is_over() {
    if player.app.phase is :scores { player.press("\r ") }
    player.press(right.repeat(rng.below(4)) + up.repeat(rng.below(2)))
    arrows = player.read().arrows()
    player.press("\r")

    var thrown = List<(Int, Landing)>()
    while player.app.phase is :diving(_) | :throwing(_) {
      before = player.app.game.round
      player.app.tick()
      now = player.app.game.round
      if now.board.size == before.board.size { continue }

      lightest = before.board[0]
      went_home = now.hands[lightest.owner].size() > before.hands[lightest.owner].size()
      expect now.board == before.board[1..]
      thrown.push((lightest.team.weight(), if went_home { :home } else { :pool }))
    }

    expect thrown == arrows
    checked.extend(arrows.map(((_, landing)) => landing))
    player.press(" ")
  }

  expect checked.has(:home) and checked.has(:pool)
}

test "a crowded board has a hit over each arrow" {
  var player = Player(6669)
  player.press("\r \r 9")
  screen = player.read()
  expect screen.labels().size == 8 and screen.labels()[..2] == [(3, "You"), (4, "Pip")]
  expect screen.arrows() == [(3, :home), (4, :pool)]
  expect player.screen.contains("↑home  ↓pool")
  expect player.screen.contains("hit 8  hit 5") and screen.hits() == [8, 5]
}

test "the scores after a round show the cards that each player had left" {
  var player = at_first_scores()
  lines = player.screen.lines()
  expect lines[4].contains("After round 1")
  for seat, left_over in player.app.game.round.hand_sizes() {
    row = lines[7 + seat].split_text("│").list()[1].words().list()
    expect row.last_items(2) == [if left_over == 0 { "out" } else { "{left_over}" }, "{left_over}"]
    expect (row[0] == "★") == (left_over == 0)
  }

  player.press("\r")
  expect player.screen.contains("Round 2. Pip leads.") and not player.screen.contains("After round")
}

test "Enter and Space are enough to play a whole game, and n starts another" {
  set_time_limit(120s)
  var player = at_final_scores()
  player.press("\r")
  expect player.app.game.is_over() and player.screen.contains("Final scores")
  player.press("n")
  expect player.screen.contains("Round 1 of 4") and player.screen != Player().screen
}

// You always play the team that's picked at first.
fn final_scores(seed: u64) -> List<[Int; 4]> { at_final_scores(seed).app.game.score_sheet() }

test "the same seed and moves give the scores that they always have" {
  set_time_limit(120s)
  expect final_scores(1) == [[1, 4, 3, 0], [4, 3, 0, 3], [0, 2, 2, 2], [8, 7, 0, 5]]
  expect final_scores(2) == [[6, 0, 5, 1], [4, 4, 0, 5], [2, 0, 3, 3], [1, 3, 4, 0]]
  expect final_scores(3) == [[3, 3, 1, 0], [0, 8, 4, 4], [0, 8, 6, 2], [8, 4, 0, 5]]
}

test "the rules page has an example, and closing it doesn't play a card" {
  expect after("?").screen.contains(" hit 6  hit 4") and after("?").screen.contains("↑home  ↓pool")
  expect after(each("??", "?\r", "?\x1b")).screen == Player().screen
}

test "the rules page explains the marks on the table" {
  expect after("?").screen.contains(each("\"hit 6\" means", "\"1 seen\" means"))
}

test "the game waits behind the rules and the question about quitting" {
  var player = after(each("\r?", "\rq"))
  for _ in 0..50 { player.wait_one_tick() }
  player.press(" ")
  expect player.app.phase is :diving(_) and player.app.ticks == 0
}

test "a forced pass waits behind them too" {
  var player = at_forced_pass()
  player.press(each("?", "q"))
  player.wait(2s)
  expect player.app.phase is :your_turn(none) and player.app.ticks == 0
}

test "the game waits on a terminal that's too small, and is centered on a large one" {
  var player = Player()
  player.session.resize(each((79, 24), (80, 23)))
  player.press("")
  player.press("\r")
  expect player.screen.contains("The game needs 80×24") and player.app.game.round.board.is_empty()

  player.session.resize((100, 30))
  player.press("")
  expect player.screen.lines()[3].starts_with(" ".repeat(11) + "EVER HEAVIER DIVERS")
}

// A panic in a Session fails the test.
test "any keys, at any pace, leave a playable team picked" (seed: u64, choices: List<u8>) {
  set_time_limit(120s)
  var player = Player(seed)
  for choice in choices.first_items(150) {
    events = player.session.active_events()
    player.session.send_event(events[choice % events.size])
    player.wait_one_tick()
    if player.session.has_quit() { break }
    if player.app.phase is :your_turn(picked) {
      expect player.app.game.round.allows(if picked is some(team) { :dive(team) } else { :pass })
    }
  }
}
