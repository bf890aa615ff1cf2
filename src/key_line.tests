import ./helpers { cards_of, team }
import ./player { Player, after, at_first_scores, at_forced_pass, down, left, page_up, right, up }

test "passing isn't offered to the player who has to lead" {
  expect not Player().screen.contains("p pass")
}

test "the line of keys offers the log, and in the log just the keys that do something" {
  expect at_forced_pass().read().key_line()
    == "Enter or p pass  Space skip ahead  l log  ? rules  q quit"
  expect at_first_scores().read().key_line() == "Enter next round  l log  ? rules  q quit"
  expect after("l?").read().key_line() == "Enter back to the log  q quit"

  var player = at_first_scores()
  for (keys, offered) in [
    ("l", "↑ line  PgUp page  "),
    (up, "↑↓ line  PgUp PgDn page  "),
    (page_up.repeat(4), "↓ line  PgDn page  "),
    ("l\rl", "← round  "),
    (left, "↑ line  PgUp page  → round  "),
  ] {
    player.press(keys)
    expect player.read().key_line() == "{offered}l or Esc close  ? rules  q quit"
  }
}

test "the line of keys offers an arrow only if the team has another size that way" {
  var player = Player(3)
  expect player.app.picked() == team(1)
  for (keys, offered) in [("", ""), ("6", "↑ team size  "), (up, "↓ team size  ")] {
    player.press(keys)
    expect player.read().key_line()
      == "←→ or 1-9,0 diver  {offered}Enter dive  l log  ? rules  q quit"
  }
}

test "the line of keys offers no team that's too light, and no diver if there's just one to play" {
  var player = after("\r ")
  expect player.app.picked() == team(2, 2)
  expect player.read().key_line() == "←→ or 1-9,0 diver  Enter dive  p pass  l log  ? rules  q quit"

  player.press("\r ".repeat(3))
  expect player.read().your_hand() == cards_of([5, 8, 8, 9, 10])
    and player.app.picked() == team(8, 2)
  expect player.read().key_line() == "Enter dive  p pass  l log  ? rules  q quit"
}

// Presses each key, and compares what it does with what the line of keys says.
fn Player.expect_offers_to_be_true(self) {
  offered = @read().keys_offered()
  for (name, key) in [("↑", up), ("↓", down), ("←", left), ("→", right)] {
    expect offered.any(word => word.contains(name)) == (@trying(key).screen != @screen)
  }

  for (name, key) in [("Enter", "\r"), ("Space", " "), ("p", "p"), ("n", "n"), ("l", "l")] {
    if offered.has(name) { expect @trying(key).screen != @screen }
  }

  diver = @app.picked()?.diver
  expect offered.has("1-9,0")
    == "1234567890".char_list().any(digit => @trying("{digit}").app.picked()?.diver != diver)
}

test "every key that's offered does something, and arrows and digits are offered when they do" {
  set_time_limit(120s)
  var player = Player(each(1, 3, 126))
  while not player.screen.contains("Final scores") {
    for allowed in player.app.playable_teams() {
      var picker = player.trying("")
      while picker.app.picked() != allowed { picker.press("{allowed.diver % 10}") }
      picker.expect_offers_to_be_true()
    }

    player.expect_offers_to_be_true()
    player.trying("l").expect_offers_to_be_true()
    player.press(if player.app.is_animating() { " " } else { "\r" })
  }

  player.expect_offers_to_be_true()
}
