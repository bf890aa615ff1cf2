import ./helpers { cards_of, dive, team }

const pile = [dive(0, 2), dive(1, 3)]
const full_hand = cards_of([4, 4, 5, 8, 9])

test "a choice says what it weighs and what it throws" {
  expect describe_choice(pile, full_hand, team(4, 2))
    == (
      "Play two Goats, weighing 8. The bounce is 8 − 3 = 5.",
      "It throws your 2 home, then Pip's 3 into the pool.",
    )
  expect describe_choice(pile, full_hand, team(4)).1 == "That's too gentle to throw your 2."
  expect describe_choice([], full_hand, team(5)).0 == "Play a Seal, weighing 5, on the empty board."
  expect describe_choice(pile, cards_of([1]), none).0 == "Nothing in your hand weighs more than 3."
}

test "a last play says whether it really wins" {
  expect describe_choice(pile, cards_of([6]), team(6)).1.contains("wins the round")
  expect describe_choice(pile, cards_of([7]), team(7)).1.contains("won't be out")
}

test "a last play still wins if it only flings other people's cards home" {
  others_first = [dive(1, 2), dive(0, 3)]

  // Pip's 2 goes home each time. Your 3 stays, then goes into the pool, and then comes back.
  expect describe_choice(others_first, cards_of([7]), team(7)).1.contains("wins the round")
  expect describe_choice(others_first, cards_of([9]), team(9)).1.contains("wins the round")
  expect describe_choice(others_first, cards_of([6, 6]), team(6, 2)).1.contains("won't be out")
}

test "a play that leaves a card in your hand promises nothing" {
  expect describe_choice(pile, cards_of([6, each(1, 6)]), team(6)).1
    == "It throws your 2 into the pool."
}

test "a bounce that's too long for one line is summed up" {
  seven_singles = List.filled_by(7, at => dive(3, at + 2))
  expect describe_choice(seven_singles, cards_of([1, 7, 7, 7, 7]), team(7, 4)).1
    == "It throws 5 teams: 4 home and 1 into the pool, as marked above."
}

test "plays and flights are described as they happen" {
  expect describe_play(pile, dive(2, 3, 3))
    == "Bruno plays three Otters, weighing 9. The bounce is 9 − 3 = 6."
  expect preview(pile, 6).map(describe_flight) == [
    "A bounce of 6 is at least twice 2, so your 2 flies home.",
    "A bounce of 4 throws Pip's 3 into the pool.",
  ]
}

const bruno_ones = dive(2, 1, 3)

test describe_event {
  :dealt(0)                        => "The cards are dealt. You lead."
  :dealt(1)                        => "The cards are dealt. Pip leads."
  :played(pile[0], 0)              => "You play 2, weighing 2."
  :played(bruno_ones, 1)           => "Bruno plays 1+1+1, weighing 3, bounce 1."
  :passed(0, :forced)              => "You pass, forced, with nothing to play."
  :passed(3, :chosen)              => "Marge passes by choice."
  :passed(3, :untold)              => "Marge passes."
  :thrown(Flight { dive: pile[0], force: 4, landing: :home }) => "Your 2 is hit by 4, and flies home."
  :swept([pile[0], bruno_ones], 2) => "Tipped into the pool: 2, 1+1+1. Bruno starts again."
  :ended(0)                        => "You are out."
  :ended(3)                        => "Marge is out."
}

test "a sweep that's too long for one line is counted, and even the whole deck fits" {
  ten_teams = List.filled_by(10, at => dive(3, at + 1, at / 4 + 1))
  expect describe_event(:swept(ten_teams, 3))
    == "Tipped in: 1 2 3 4 2×5 2×6 2×7 2×8 3×9 3×10. Marge starts again."

  deck = List.filled_by(10, at => dive(3, at + 1, 4))
  expect describe_event(:swept(deck, 3)).char_count() <= event_width
}
