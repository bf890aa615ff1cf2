// Which plays the log says that nobody can top. `is_unbeatable` is the code that decides, and it's
// proved against two rules:
// - `looks_unbeatable` goes by what you know. The code always agrees with it, which is how
//   `log_gives_nothing_away` shows that the words give away no hidden card.
// - `is_really_unbeatable` goes by the real hands. The code never says more than this, and once the
//   round is over it says just as much.
//
// The code and both rules predict what the bounce will send home. `unbeatable_is_true` checks that
// prediction, by letting the bounce really finish and then looking at the hands.
part of round_log

// Whether this line is a play that doesn't win the round, and that you can be sure none of the
// other three can top once its bounce has finished.
fn RoundLog.is_unbeatable(self, at: Size) -> Bool {
  require at < @size()
  claim result == @looks_unbeatable(at)
  claim if result { @is_really_unbeatable(at) }
  claim if @is_over() and @is_really_unbeatable(at) { result }

  Entry { event, table } = @entries[at]
  :played(Dive { owner, team }, _) = event else return false
  flights = preview(table.board, table.bounce)
  if table.hands[owner].size() == 0 and not comes_back_to(owner, flights) { return false }

  rivals = Cards.full_deck().teams_over(team.weight())
  for seat in 0..seat_count {
    invariant every earlier in 0..seat {
      every rival in rivals { earlier == owner or @is_ruled_out(at, earlier, rival) }
    }

    if seat == owner { continue }
    for tried, rival in rivals {
      invariant every earlier in rivals[..tried] { @is_ruled_out(at, seat, earlier) }

      returned = flights.sum(flight => flight.returns(seat, rival.diver))
      if @most_held_then(at, seat, rival.diver) + returned >= rival.size {
        prove @might_have(at, seat, rival) and rival.weight() > team.weight()
        return false
      }
    }
  }

  true
}

// The rule as far as you can tell.
spec fn RoundLog.looks_unbeatable(self, at: Size) -> Bool {
  require at < @entries.size

  @entries[at].event is :played(play, _)
    and not will_be_out(@entries[at].table, play.owner)
    and every seat: Seat {
      every rival: Team {
        seat == play.owner
          or rival.weight() <= play.team.weight()
          or not @might_have(at, seat, rival)
      }
    }
}

// The rule by the real hands.
spec fn RoundLog.is_really_unbeatable(self, at: Size) -> Bool {
  require at < @entries.size

  @entries[at].event is :played(play, _)
    and not will_be_out(@entries[at].table, play.owner)
    and every seat: Seat {
      every rival: Team {
        seat == play.owner
          or rival.weight() <= play.team.weight()
          or not will_have(@entries[at].table, seat, rival)
      }
    }
}

// Whether this seat might have had the team once this line's bounce had finished.
spec fn RoundLog.might_have(self, at: Size, seat: Seat, team: Team) -> Bool {
  opaque

  require at < @entries.size

  team.size
    <= @most_held_then(at, seat, team.diver) + due_back(@entries[at].table, seat, team.diver)
}

// Whether this seat lacks the team by both rules. It's what the code's loops establish.
spec fn RoundLog.is_ruled_out(self, at: Size, seat: Seat, team: Team) -> Bool {
  require at < @entries.size

  not @might_have(at, seat, team) and not will_have(@entries[at].table, seat, team)
}

// These three look ahead to when the bounce at this table has finished.
spec fn will_have(table: Round, seat: Seat, team: Team) -> Bool {
  team.size <= table.hands[seat].count(team.diver) + due_back(table, seat, team.diver)
}

spec fn will_be_out(table: Round, seat: Seat) -> Bool {
  table.hands[seat].size() == 0
    and every flight in table.flights_due() { flight.landing is :pool or flight.dive.owner != seat }
}

spec fn due_back(table: Round, seat: Seat, diver: Diver) -> Int {
  table.flights_due().sum(flight => flight.returns(seat, diver))
}

// The most of this diver that this seat might have held just after this line, for all that you know
// by now. Until the round is over, going by the real hands would give their hidden cards away. So
// this asks `Sight.most_held` about the hand as it is now, and takes off what it has gained since.
fn RoundLog.most_held_then(self, at: Size, seat: Seat, diver: Diver) -> Int {
  require at < @size()
  claim never panics
  claim terminates
  claim result >= @entries[at].table.hands[seat].count(diver)

  proof gains_add_up(self, at, seat, diver)
  proof most_held_is_enough(@entries[@entries.size - 1].table, your_seat, seat, diver)
  if @is_over() { return @entries[at].table.hands[seat].count(diver) }

  most_now = @entries[@entries.size - 1].table.sight_of(your_seat).most_held(seat, diver)
  most_now - @entries[at + 1..].sum(entry => gain_from(entry.event, seat, diver))
}

// How many of this diver the event put into this seat's hand, or minus how many it took out.
fn gain_from(event: Event, seat: Seat, diver: Diver) -> Int {
  match event {
    :played(dive, _) => if dive.owner == seat { -dive.team.count(diver) } else { 0 }
    :thrown(flight) => flight.returns(seat, diver)
    :dealt(_) | :passed(_, _) | :swept(_, _) | :ended(_) => 0
  }
}

// A hand is what it was at any line, plus what it has gained since.
proof fn gains_add_up(log: RoundLog, at: Size, seat: Seat, diver: Diver) {
  require at < log.entries.size
  claim log.entries[log.entries.size - 1].table.hands[seat].count(diver)
    == log.entries[at].table.hands[seat].count(diver)
      + log.entries[at + 1..].sum(entry => gain_from(entry.event, seat, diver))
  decreases log.entries.size - at

  if at + 1 < log.entries.size { gains_add_up(log, at + 1, seat, diver) }
}

// Lets a play's bounce really finish, and looks at the hands. If its line says that nobody can top
// it, then nobody can, and it doesn't win. Once the round is over, every such play's line says so,
// and no other kind of line ever does. Only the prover uses this.
pub fn unbeatable_is_true(log: RoundLog, at: Size) -> ProofOnly<Bool> {
  require at < log.size()
  claim result

  is_said = log.line(at).is_unbeatable
  Entry { event, table } = log.entries[at]
  :played(play, _) = event else return proof_only(not is_said)

  var after = copy table
  while after.stage() is :bouncing(_) {
    invariant every seat: Seat { seat == play.owner or after.hands[seat].size() > 0 }
    invariant will_be_out(after, play.owner) == will_be_out(table, play.owner)
    invariant every seat: Seat {
      every diver: Diver {
        after.hands[seat].count(diver) + due_back(after, seat, diver)
          == table.hands[seat].count(diver) + due_back(table, seat, diver)
      }
    }

    after.throw_next()
  }

  spec is_true = after.stage() is not :won(_) and every seat: Seat {
    every team: Team {
      seat == play.owner or not after.hands[seat].has(team) or team.weight() <= play.team.weight()
    }
  }

  prove (after.stage() is :won(_)) == will_be_out(table, play.owner)
  prove every seat: Seat {
    every diver: Diver {
      after.hands[seat].count(diver)
        == table.hands[seat].count(diver) + due_back(table, seat, diver)
    }
  }

  proof_only(if log.is_over() { is_said == is_true } else { is_true or not is_said })
}

proof fn might_have_gives_nothing_away(a: RoundLog, b: RoundLog, at: Size, seat: Seat, team: Team) {
  require a.entries.size == b.entries.size and at < a.entries.size
  require not a.is_over() and not b.is_over()
  require look_alike(
    a.entries[a.entries.size - 1].table,
    b.entries[a.entries.size - 1].table,
    your_seat,
  )
  require every step in 1..a.entries.size {
    without_secrets(a.entries[step].event) == without_secrets(b.entries[step].event)
  }

  require look_alike(a.entries[at].table, b.entries[at].table, your_seat)
  claim a.might_have(at, seat, team) == b.might_have(at, seat, team)

  last = a.entries.size - 1
  hidden_cards_are_unseen(a.entries[last].table, b.entries[last].table, your_seat)
  gains_give_nothing_away(a.entries[at + 1..], b.entries[at + 1..], seat, team.diver)
  prove a.most_held_then(at, seat, team.diver) == b.most_held_then(at, seat, team.diver)
}

proof fn gains_give_nothing_away(a: [Entry], b: [Entry], seat: Seat, diver: Diver) {
  require a.size == b.size
  require every step in 0..a.size {
    without_secrets(a[step].event) == without_secrets(b[step].event)
  }

  claim a.sum(entry => gain_from(entry.event, seat, diver))
    == b.sum(entry => gain_from(entry.event, seat, diver))

  if a.size > 0 { gains_give_nothing_away(a[1..], b[1..], seat, diver) }
}
