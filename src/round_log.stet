// The log of one round: each thing that has happened, and the table as it stood just after.
// Other modules can only read it as `Line`s, which leave out what's still hidden from you.
import ./bounce { Dive, Flight, bounce_from }
import ./cards { Cards, Seat, seat_count }
import ./game { your_seat }
import ./round { Hands, Move, Round }

// Why someone passed. An opponent's reason is untold until the round is over.
pub type Reason = forced | chosen | untold

pub type Event =
  | dealt(leader: Seat)
  | played(Dive, bounce: Int)
  | passed(Seat, Reason)
  | thrown(Flight)
  | swept(pile: List<Dive>, starter: Seat)
  | ended(winner: Seat)

data Entry { event: Event, table: Round }

pub type RoundLog { entries: List<Entry> }

// What there will be to tell, once this move has been made.
pub fn event_of(current: Round, move: Move) -> Event {
  match move {
    :dive(team) => :played(Dive { owner: current.turn, team }, bounce_from(current.board, team))
    :pass =>
      :passed(current.turn, if current.playable_teams().is_empty() { :forced } else { :chosen })
  }
}

pub fn RoundLog.new(dealt: Round) -> RoundLog {
  RoundLog { entries: [Entry { event: :dealt(dealt.turn), table: dealt }] }
}

// Adds an event that has left the table like this, and then the end if that was the round's last.
pub fn RoundLog.record(edit self, take event: Event, table: Round) {
  @entries.push(Entry { event, table })
  if table.stage() is :won(winner) { @entries.push(Entry { event: :ended(winner), table }) }
}

pub fn RoundLog.size(self) -> Size { @entries.size }

fn RoundLog.is_over(self) -> Bool { @entries[@entries.size - 1].event is :ended(_) }

// What you may know about one event, and about the table just after it.
pub data Line {
  event: Event,
  stands_out: Bool,
  face_up: Hands,
  hand_sizes: [Int; seat_count],
  remembered: Hands,
  board: List<Dive>,
  pool: Cards,
}

pub fn RoundLog.line(self, at: Size) -> Line {
  require at < @size()

  Entry { event, table } = @entries[at]
  is_over = @is_over()
  var face_up = if is_over { table.hands } else { table.remembered }
  face_up[your_seat] = table.hands[your_seat]
  Line {
    event: if is_over { event } else { without_secrets(event) },
    stands_out: not is_over and not @entries[at..].any(entry => is_your_choice(entry.event)),
    face_up,
    hand_sizes: table.hand_sizes(),
    remembered: table.remembered,
    board: table.board,
    pool: table.pool,
  }
}

fn without_secrets(event: Event) -> Event {
  if event is :passed(seat, _) and seat != your_seat { :passed(seat, :untold) } else { event }
}

fn is_your_choice(event: Event) -> Bool {
  match event {
    :played(dive, _) => dive.owner == your_seat
    :passed(seat, reason) => seat == your_seat and reason is :chosen
    :dealt(_) | :thrown(_) | :swept(_, _) | :ended(_) => false
  }
}
