// The log of one round: each thing that has happened, and the table as it stood just after.
import ./bounce { Dive, Flight, bounce_from }
import ./cards { Seat }
import ./round { Move, Round }

// Why someone passed.
pub type Reason = forced | chosen

pub type Event =
  | dealt(leader: Seat)
  | played(Dive, bounce: Int)
  | passed(Seat, Reason)
  | thrown(Flight)
  | swept(pile: List<Dive>, starter: Seat)
  | ended(winner: Seat)

data Entry { event: Event, table: Round }

pub type RoundLog { entries: List<Entry> }

// What there will be to tell, once this move has been made.
pub fn event_of(current: Round, move: Move) -> Event {
  match move {
    :dive(team) => :played(Dive { owner: current.turn, team }, bounce_from(current.board, team))
    :pass =>
      :passed(current.turn, if current.playable_teams().is_empty() { :forced } else { :chosen })
  }
}

pub fn RoundLog.new(dealt: Round) -> RoundLog {
  RoundLog { entries: [Entry { event: :dealt(dealt.turn), table: dealt }] }
}

// Adds an event that has left the table like this, and then the end if that was the round's last.
pub fn RoundLog.record(edit self, take event: Event, table: Round) {
  @entries.push(Entry { event, table })
  if table.stage() is :won(winner) { @entries.push(Entry { event: :ended(winner), table }) }
}

pub fn RoundLog.size(self) -> Size { @entries.size }
