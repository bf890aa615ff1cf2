import ./helpers { cards_of, team }

expect Cards.full_deck().size() == 40 and hand_size == 10
expect team(7).weight() == 7 and team(4, 3).weight() == 12
expect next_seat(0) == 1 and next_seat(3) == 0

test "a team can be added and removed" {
  var hand = cards_of([3, 9])
  hand.add(team(3, 2))
  expect hand == cards_of([3, 3, 3, 9])
  hand.remove(team(3, 3))
  expect hand == cards_of([9])
}

test "a team has to be heavier, and not just as heavy" {
  hand = cards_of([2, 2, 2, 4, 5])
  expect hand.teams_over(4) == [team(2, 3), team(5)]
  expect hand.teams_over(6).is_empty()
  expect hand.teams_over(0).size == 5
}
