import ./helpers { cards_of, team }
import ./reader { lines_of }

fn pip_with(hand_size: Size, face_up: [Diver], last_move: Move?) -> List<Text> {
  var frame = Frame.new((80, 24))
  draw_panel(edit frame, Panel {
    seat: 1,
    hand_size,
    face_up: cards_of(face_up),
    points: 3,
    last_move,
    is_active: false,
  })

  copy lines_of(frame)[1..4]
}

test "an opponent's returned cards are face up, and the rest are face down" {
  expect pip_with(5, [2, 2, 7], :dive(team(4, 2)))
    == ["╭ Pip ───────── 3 points ╮", "│ 2 2 7 ▒ ▒              │", "╰ 5 cards ─── played 4+4 ╯"]
}

test "the widest hand and the longest move fit in a panel" {
  expect pip_with(10, [10, 10, 10, 10], :dive(team(10, 4)))[1..]
    == ["│10 10 10 10 ▒ ▒ ▒ ▒ ▒ ▒ │", "╰ 10 cards ─ played 4×10 ╯"]
}

test "ten leftover cards fit in a panel, all face up" {
  expect pip_with(10, [1, 2, 3, 4, 5, 6, 10, 10, 10, 10], none)[1] == "│1 2 3 4 5 6 10 10 10 10 │"
  expect pip_with(10, [1, 2, 3, 4, 5, 6, 7, 10, 10, 10], none)[1] == "│ 1 2 3 4 5 6 7 10 10 10 │"
}

test "a last play says that it's a play, and never covers the count of cards" {
  expect pip_with(9, [], :dive(team(9)))[2] == "╰ 9 cards ───── played 9 ╯"
  expect pip_with(7, [], :dive(team(9, 3)))[2] == "╰ 7 cards ─ played 9+9+9 ╯"
  expect pip_with(9, [], :pass)[2] == "╰ 9 cards ─────── passed ╯"

  border = pip_with(10, [], :dive(team(each(1..=10), each(1..=4))))[2]
  expect border.starts_with("╰ 10 cards ") and border.contains(" played ")
}

test "your hand shows the team that you've picked, and the cards that the others have seen" {
  var frame = Frame.new((24, 24))
  draw_hand(edit frame, cards_of([1, 3, 3, 3]), cards_of([1]), [team(3, 2)], team(3, 2))
  expect lines_of(frame)[18..23] == [
    "╭ 1 ───╮        ┏ 3 ━━━┓",
    "│  o_o │        ┃  ^.^ ┃",
    "│ Frog │    ·   ┃ Otter┃",
    "│   ○  │        ┃  ●●○ ┃",
    "╰1 seen╯        ┗━━━━━━┛",
  ]
}
