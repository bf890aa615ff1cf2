// The log of one round: each thing that has happened, and the table as it stood just after.
// Other modules can only read it as `Line`s, which leave out what's still hidden from you.
part unbeatable

import ./bounce { Dive, Flight, bounce_from, comes_back_to, preview }
import ./cards { Cards, Diver, Seat, Team, seat_count }
import ./game { your_seat }
import ./round {
  Hands, Move, Round, gains, has_nothing_to_play, hidden_cards_are_unseen, is_after_move,
  look_alike, most_held_is_enough,
}

// Why someone passed. An opponent's reason is untold until the round is over.
pub type Reason = forced | chosen | untold

pub type Event =
  | dealt(leader: Seat)
  | played(Dive, bounce: Int)
  | passed(Seat, Reason)
  | thrown(Flight)
  | swept(pile: List<Dive>, starter: Seat)
  | ended(winner: Seat)

data Entry { event: Event, table: Round }

pub type RoundLog { entries: List<Entry> }
  // The first line is the deal.
  claim @entries.size > 0 and @entries[0].event == :dealt(@entries[0].table.turn)
  // Each later line tells how the table before it became its own.
  claim every at in 1..@entries.size {
    tells(@entries[at].event, @entries[at - 1].table, @entries[at].table)
  }
  // The last line is the end just when the round has been won.
  claim (@entries[@entries.size - 1].event is :ended(_))
    == (@entries[@entries.size - 1].table.stage() is :won(_))

// Whether the event is a true account of one step, from `before` to `after`.
spec fn tells(event: Event, before: Round, after: Round) -> Bool {
  match event {
    :dealt(_) => false
    :played(Dive { owner, team }, bounce) => owner == before.turn
      and before.allows(:dive(team))
      and is_after_move(before, after, :dive(team))
      and gains(after.hands, before.hands, owner, team)
      and bounce
        == if before.board.last() is some(top) { team.weight() - top.team.weight() } else { 0 }
    :passed(seat, reason) => seat == before.turn
      and before.allows(:pass)
      and is_after_move(before, after, :pass)
      and reason == if has_nothing_to_play(before) { :forced } else { :chosen }
    :thrown(flight) => before.stage() == :bouncing(flight)
      and before.board == [flight.dive] + after.board
      and match flight.landing {
        :home => gains(before.hands, after.hands, flight.dive.owner, flight.dive.team)
        :pool => after.hands == before.hands
      }
    :swept(pile, starter) => before.stage() is :sweeping
      and pile == before.board
      and after.board.is_empty()
      and after.hands == before.hands
      and starter == after.turn
    :ended(winner) => after == before and after.stage() == :won(winner)
  }
}

pub spec fn RoundLog.table_at(self, at: Int) -> Round? { @entries.get(at)?.table }

pub spec fn RoundLog.ends_at(self, table: Round) -> Bool { @table_at(@entries.size - 1) == table }

// Whether this log has all the lines of the other, and then perhaps more.
pub spec fn RoundLog.carries_on(self, other: RoundLog) -> Bool {
  other.entries.size <= @entries.size
    and every at in 0..other.entries.size { @entries[at] == other.entries[at] }
}

// Whether it has just one more line, apart from the end.
pub spec fn RoundLog.is_one_step_after(self, other: RoundLog) -> Bool {
  @carries_on(other) and @entries.size == other.entries.size + 1 + Int(@is_over())
}

// What there will be to tell, once this move has been made.
pub fn event_of(current: Round, move: Move) -> Event {
  claim if move is :pass and current.stage() is :choosing {
    result == :passed(current.turn, if has_nothing_to_play(current) { :forced } else { :chosen })
  }

  match move {
    :dive(team) => :played(Dive { owner: current.turn, team }, bounce_from(current.board, team))
    :pass =>
      :passed(current.turn, if current.playable_teams().is_empty() { :forced } else { :chosen })
  }
}

pub fn RoundLog.new(dealt: Round) -> RoundLog {
  proved require dealt.stage() is :choosing

  RoundLog { entries: [Entry { event: :dealt(dealt.turn), table: dealt }] }
}

// Adds an event that has left the table like this, and then the end if that was the round's last.
pub fn RoundLog.record(edit self, take event: Event, table: Round) {
  proved require event is not :ended(_) and tells(event, @entries[@entries.size - 1].table, table)
  claim @is_one_step_after(old self) and @ends_at(table)

  @entries.push(Entry { event, table })
  if table.stage() is :won(winner) { @entries.push(Entry { event: :ended(winner), table }) }
}

pub fn RoundLog.size(self) -> Size { @entries.size }

fn RoundLog.is_over(self) -> Bool {
  claim result == (@entries[@entries.size - 1].table.stage() is :won(_))

  @entries[@entries.size - 1].event is :ended(_)
}

// What you may know about one event, and about the table just after it.
pub data Line {
  event: Event,
  stands_out: Bool,
  is_unbeatable: Bool,
  face_up: Hands,
  hand_sizes: [Int; seat_count],
  remembered: Hands,
  board: List<Dive>,
  pool: Cards,
}

pub fn RoundLog.line(self, at: Size) -> Line {
  require at < @size()

  // The line has the table that stood then, and once the round is over it hides nothing.
  claim @table_at(at) is some(stood)
    and result.board == stood.board
    and result.pool == stood.pool
    and result.remembered == stood.remembered
    and every seat: Seat {
      result.hand_sizes[seat] == stood.hands[seat].size()
        and result.face_up[seat]
          == if seat == your_seat or @is_over() {
            stood.hands[seat]
          } else {
            stood.remembered[seat]
          }
    }

  // It has the event as it happened, apart from why an opponent passed.
  claim match @entries[at].event {
    :passed(seat, _) if seat != your_seat and not @is_over() =>
      result.event == :passed(seat, :untold)
    else => result.event == @entries[at].event
  }

  // In a round under way, it stands out unless you've made a choice at it or since.
  claim result.stands_out
    == (not @is_over()
      and every later in at..@entries.size { not is_your_choice(@entries[later].event) })

  // It calls a play unbeatable only if that's so, and once the round is over, whenever it is.
  claim result.is_unbeatable == @looks_unbeatable(at)
  claim if result.is_unbeatable { @is_really_unbeatable(at) }
  claim if @is_over() and @is_really_unbeatable(at) { result.is_unbeatable }

  Entry { event, table } = @entries[at]
  is_over = @is_over()
  var face_up = if is_over { table.hands } else { table.remembered }
  face_up[your_seat] = table.hands[your_seat]
  Line {
    event: if is_over { event } else { without_secrets(event) },
    stands_out: not is_over and not @entries[at..].any(entry => is_your_choice(entry.event)),
    is_unbeatable: @is_unbeatable(at),
    face_up,
    hand_sizes: table.hand_sizes(),
    remembered: table.remembered,
    board: table.board,
    pool: table.pool,
  }
}

fn without_secrets(event: Event) -> Event {
  if event is :passed(seat, _) and seat != your_seat { :passed(seat, :untold) } else { event }
}

fn is_your_choice(event: Event) -> Bool {
  match event {
    :played(dive, _) => dive.owner == your_seat
    :passed(seat, reason) => seat == your_seat and reason is :chosen
    :dealt(_) | :thrown(_) | :swept(_, _) | :ended(_) => false
  }
}

// If two rounds have looked the same to you at every step, and aren't over, then so does each line
// of their logs, however the hidden cards lay and whoever was forced to pass.
pub proof fn log_gives_nothing_away(a: RoundLog, b: RoundLog, at: Size) {
  require a.entries.size == b.entries.size and at < a.entries.size
  require a.entries[a.entries.size - 1].table.stage() is not :won(_)
  require every step in 0..a.entries.size {
    look_alike(a.entries[step].table, b.entries[step].table, your_seat)
  }

  claim a.line(at) == b.line(at)

  prove not a.is_over() and not b.is_over()
  prove every step in 1..a.entries.size {
    without_secrets(a.entries[step].event) == without_secrets(b.entries[step].event)
  } by {
    step_gives_nothing_away(
      a.entries[step - 1].table,
      a.entries[step],
      b.entries[step - 1].table,
      b.entries[step],
    )
  }

  prove every seat: Seat {
    every team: Team { a.might_have(at, seat, team) == b.might_have(at, seat, team) }
  } by {
    might_have_gives_nothing_away(a, b, at, seat, team)
  }

  prove a.looks_unbeatable(at) == b.looks_unbeatable(at)
}

proof fn step_gives_nothing_away(before_a: Round, a: Entry, before_b: Round, b: Entry) {
  require tells(a.event, before_a, a.table) and tells(b.event, before_b, b.table)
  require look_alike(before_a, before_b, your_seat) and look_alike(a.table, b.table, your_seat)
  claim without_secrets(a.event) == without_secrets(b.event)
}
