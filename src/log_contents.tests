// What the log says about particular rounds.
import ./helpers { cards_of }
import ./player { Player, after, at_first_scores, left, reading_first_round }

test "the log lists what happened, whether you skipped it or watched" {
  var player = after(each("\r ", "\r"))
  player.watch()
  player.press("l")
  expect player.read().listed().map(row => "{row.number} {row.words}") == [
    "1 The cards are dealt. You lead.",
    "2 You play 2, weighing 2.",
    "3 Pip plays 3, weighing 3, bounce 1.",
    "4 Bruno plays 7, weighing 7, bounce 4.",
    "5 Your 2 is hit by 4, and flies home.",
    "6 Marge plays 9+9+9, weighing 27, bounce 20.",
    "7 Pip's 3 is hit by 20, and flies home.",
    "8 Bruno's 7 is hit by 17, and flies home.",
    "9 You pass, forced, with nothing to play.",
    "10 Pip passes.",
    "11 Bruno passes.",
    "12 Tipped into the pool: 9+9+9. Marge starts again.",
    "13 Marge plays 3, weighing 3.",
  ]
  expect player.place() == (1, 13)
    and player.standing_out() == [3, 4, 5, 6, 7, 8, 9, 10, 11, 12, 13]
}

test "the log's heading counts its lines, and its rule explains the • only if a line has one" {
  var player = after("\r l")
  expect player.read().heading().ends_with("Line 13 of 13")
  expect player.read().rule_above_list().contains(" • since your last choice ")
  player.press("lpl")
  expect player.read().heading().ends_with("Line 14 of 14")
  expect player.read().rule_above_list() == "─".repeat(80)
}

test "the log shows the table as it stood just after the selected line" {
  var player = after("\r l")
  player.select(4)
  expect player.read().logged_table() == [
    "You 9 cards 2 5 6 7 7 8 8 9 10",
    "Pip 9 cards ▒ ▒ ▒ ▒ ▒ ▒ ▒ ▒ ▒",
    "Bruno 9 cards ▒ ▒ ▒ ▒ ▒ ▒ ▒ ▒ ▒",
    "Marge 10 cards ▒ ▒ ▒ ▒ ▒ ▒ ▒ ▒ ▒ ▒",
    "Board You 2, Pip 3, Bruno 7",
    "Pool empty",
  ]

  player.select(8)
  expect player.read().logged_table() == [
    "You 10 cards 2 2 5 6 7 7 8 8 9 10 seen: 2",
    "Pip 10 cards 3 ▒ ▒ ▒ ▒ ▒ ▒ ▒ ▒ ▒ seen: 3",
    "Bruno 10 cards 7 ▒ ▒ ▒ ▒ ▒ ▒ ▒ ▒ ▒ seen: 7",
    "Marge 7 cards ▒ ▒ ▒ ▒ ▒ ▒ ▒",
    "Board Marge 9+9+9",
    "Pool empty",
  ]

  player.select(12)
  expect player.read().logged_table()[4..] == ["Board empty", "Pool 9 9 9"]
}

test "a round that's over stays face up, while the next is face down" {
  var player = reading_first_round()
  player.select(1)
  dealt = player.read().logged_table()
  expect dealt[1..4] == [
    "Pip 10 cards 1 2 3 4 4 5 6 6 7 10",
    "Bruno 10 cards 1 1 1 2 3 3 4 4 5 7",
    "Marge 10 cards 3 5 6 8 8 9 9 9 10 10",
  ]

  player.press("l\rl")
  expect player.read().logged_table()[1..4].all(row => row.ends_with("cards" + " ▒".repeat(10)))
  player.press(left)
  expect player.read().logged_table()[1].starts_with("Pip 4 cards 1 2 3 10")
  player.select(1)
  expect player.read().logged_table() == dealt
}

test "at the scores, the log has the whole round, and says whose passes were forced" {
  var player = at_first_scores()
  expect player.app.game.score_sheet() == [[1, 4, 3, 0]]
  expect player.read().face_up(1) == cards_of([1, 2, 3, 10])
  expect player.read().face_up(2) == cards_of([2, 5, 7])

  player.press("l\r")
  expect player.place() == (1, 54) and player.standing_out() == []
  var lines = List<Text>()
  for number in 1..=54 {
    player.select(number)
    lines.push(player.selected())
  }

  expect lines[51].starts_with("Marge plays 6,")
  expect lines[52..] == ["Bruno's 1+1+1 is hit by 3, and goes into the pool.", "Marge is out."]
  expect lines.count(line => line.starts_with("You pass")) == 3
  expect [9, 24, 47].all(number => lines[number - 1].starts_with("You pass, forced"))
  expect lines[9].starts_with("Pip passes, forced")
    and lines[10].starts_with("Bruno passes, forced")
}

fn Player.words_of(edit self, number: Int) -> Text {
  @select(number)
  @selected()
}

// The numbers of the lines that say "Nobody can top it.", up to the selected one.
fn Player.said_unbeatable(edit self) -> List<Int> {
  List
    .filled_by(@place().1, at => at + 1)
    .filter(number => @words_of(number).ends_with(". Nobody can top it."))
}

test "the log says which plays nobody could top, and still does in the next round" {
  var player = reading_first_round(1)
  expect player.place() == (1, 54) and player.said_unbeatable() == [6, 23, 33, 44]
  expect player.words_of(6).starts_with("Marge plays 9+9+9,")
  expect player.words_of(33).starts_with("You play 8+8,")
  expect player.words_of(44) == "Pip plays 6+6, weighing 12, bounce 3. Nobody can top it."

  // Your own 8+8 only equals this one.
  expect player.words_of(23).starts_with("Marge plays 8+8,")
  expect player.read().logged_table()[0].contains(" 8 8")

  player.press("l\rl" + left)
  expect player.app.game.round_number() == 2
  expect player.place() == (1, 54) and player.said_unbeatable() == [6, 23, 33, 44]
}

test "an equal team doesn't top a play, and nor does one that its own player holds" {
  var player = reading_first_round(5)
  words = player.words_of(7)
  expect words.starts_with("You play 6+6+6,") and words.ends_with(". Nobody can top it.")
  hands = player.read().logged_table()
  expect hands[0].contains(" 10 10 10") and hands[3].contains(" 9 9")
}

test "a play that could have been topped isn't called unbeatable, though everyone passed" {
  var player = reading_first_round(4)
  words = player.words_of(8)
  expect words.starts_with("You play 8+8,") and not words.contains("Nobody")
  hands = player.read().logged_table()
  expect hands[1].contains(" 10 10") and hands[2].contains(" 9 9")
}

test "the play that wins the round isn't called unbeatable" {
  var player = reading_first_round(4)
  words = player.words_of(60)
  expect words.starts_with("Bruno plays 7+7,") and not words.contains("Nobody")
  expect player.app.game.round.stage() == :won(2)
  expect player.app.game.round.hands.all(hand => hand.teams_over(10).is_empty())
}

test "in a round under way, a play is called unbeatable at once if what you see proves it" {
  var player = Player(26)
  player.press("\r l")
  expect not player.app.game.is_round_over() and player.place() == (1, 13)
  expect player.said_unbeatable() == [7]
  expect player.words_of(7) == "Marge plays 9+9+9+9, weighing 36, bounce 24. Nobody can top it."

  // It's there while the team is still in the air.
  var watcher = Player(26)
  watcher.press("\r")
  watcher.wait_until(now => now.app.game.log.size() >= 7)
  watcher.press("l")
  expect watcher.app.phase is :diving(_) and watcher.selected() == player.words_of(7)
}

test "a play isn't called unbeatable while that would give away hidden cards" {
  // For all that you know, Pip or Bruno has the other three 10s.
  var player = after("\r l")
  expect player.words_of(6) == "Marge plays 9+9+9, weighing 27, bounce 20."

  player = reading_first_round(1)
  expect player.words_of(6) == "Marge plays 9+9+9, weighing 27, bounce 20. Nobody can top it."
}
