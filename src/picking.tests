// Picking a team with the arrows and the digits.
import random
import ./cards { Diver, Team }
import ./game { your_seat }
import ./helpers { cards_of, dive, team }
import ./player { Player, after, at_forced_pass, down, left, right, up }

test "the game begins with your lightest diver picked" {
  player = Player()
  expect player.app.game.round.hands[your_seat] == cards_of([2, 2, 5, 6, 7, 7, 8, 8, 9, 10])
  expect player.screen.contains("Play a Duck, weighing 2, on the empty board.")
  expect player.screen.contains("Round 1 of 4")
    and player.screen.contains("You: 10 cards, 0 points")
}

test "the arrows pick a diver and the size of its team" {
  expect after(right).app.picked() == team(5)
  expect after(left).app.picked() == team(10)
  expect after(up + up).app.picked() == team(2, 2)
  expect after(up + down + down).app.picked() == team(2)
}

test "a digit picks its diver, and then adds to the team" {
  expect after("0").app.picked() == team(10)
  expect after("77").app.picked() == team(7, 2)
  expect after("777").app.picked() == team(7)
}

test "the first press of a digit picks one card, though the turn began with that diver picked" {
  expect after("2").app.picked() == team(2)
  expect after("22").app.picked() == team(2, 2)
  expect after("222").app.picked() == team(2)
  expect after("2\r").app.game.round.board == [dive(0, 2)]
  expect after("2ll2\r").app.game.round.board == [dive(0, 2, 2)]
}

test "a pick that an arrow made doesn't count as a press of its digit" {
  var player = Player()
  for (keys, size) in [(right.repeat(3), 1), ("7", 1), ("7", 2), (down, 1), ("7", 1)] {
    player.press(keys)
    expect player.app.picked() == team(7, size)
  }
}

test "a key that leaves the pick alone makes no difference between two presses of a digit" {
  expect after("7" + each("ll", "??", "3", "p", down) + "7").app.picked() == team(7, 2)
}

test "a key that can't be obeyed says why" {
  expect after("3").screen.contains("You have no Otters.") and after("3").app.picked() == team(2)
  expect after("p").screen.contains("The board is empty, so you have to play.")
  expect not after("p5").screen.contains("have to play")

  var player = at_forced_pass()
  player.press("2")
  expect player.screen.contains("You have too few Ducks to outweigh 27.")
}

// The teams that are picked along the way, as each of these keys is pressed in turn.
fn Player.picks(edit self, keys: [Text]) -> Set<Team> {
  var picked = Set<Team>()
  for key in keys {
    @press(key)
    if @app.picked() is some(found) { picked.add(found) }
  }

  picked
}

test "on each turn, the digits reach just the teams that are allowed, and so do the arrows" {
  set_time_limit(120s)
  var digits = List<Text>(), arrows = List<Text>()
  for digit in "1234567890".chars {
    digits.grow_by(4, "{digit}")
    arrows.extend([down, down, down, up, up, up, right])
  }

  var player = Player(126)
  expect player.app.game.round.hands[your_seat].counts.has(4)
  while not player.app.game.is_over() {
    if player.app.phase is :scores { player.press("\r ") }
    allowed = Set.of(player.app.game.round.playable_teams())
    expect player.picks(arrows) == allowed and player.picks(digits) == allowed
    player.press("\r ")
  }
}

// The sizes of this diver's teams that you may play, from the smallest.
fn Player.sizes_allowed(self, diver: Diver) -> List<Int> {
  if @app.phase is not :your_turn(_) { return [] }
  [1, 2, 3, 4].filter(size => @app.game.round.allows(:dive(team(diver, size))))
}

test "a digit picks its smallest team, or the next size if it made this turn's pick" (seed: u64) {
  set_time_limit(120s)

  // The last two press a digit behind the log and the rules.
  other_keys: List<Text> = [up, down, left, right, "\r", "p", " ", "\r ", "l2l", "?7?"]
  var player = Player(seed), rng = random.new(seed), picked_by: Int? = none
  for _ in 0..300 {
    (before, lines_before) = (player.app.picked(), player.app.game.log.size())
    if rng.below(2) == 0 {
      player.press(other_keys[rng.below(other_keys.size)])
      player.wait_one_tick()
      if player.app.picked() != before or player.app.game.log.size() != lines_before {
        picked_by = none
      }

      continue
    }

    diver = if before is some(picked) and rng.below(2) == 0 {
      picked.diver
    } else {
      1 + rng.below(10)
    }

    sizes = player.sizes_allowed(diver)
    player.press("{diver % 10}")
    if sizes.is_empty() {
      expect player.app.picked() == before
    } else {
      size = if picked_by == diver {
        sizes.first_where(larger => larger > (before?.size else 0))
      } else {
        none
      }

      expect player.app.picked() == team(diver, size else sizes[0])
      picked_by = diver
    }
  }
}

// A panic in a Session fails the test.
test "any keys, at any pace, leave a playable team picked" (seed: u64, choices: List<u8>) {
  set_time_limit(120s)
  var player = Player(seed)
  for choice in choices.first_items(150) {
    events = player.session.active_events()
    player.session.send_event(events[choice % events.size])
    player.wait_one_tick()
    if player.session.has_quit() { break }
    if player.app.phase is :your_turn(picked) {
      expect player.app.game.round.allows(if picked is some(team) { :dive(team) } else { :pass })
    }
  }
}
