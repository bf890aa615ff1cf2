// A plain model of one round's log, which screen.tests compares with the real one. It watches the
// tables that stand, and works out each line from those alone. It lets a `Round` finish a bounce,
// but has to stay independent of the code that records, words and draws the log.
import ./bounce { Dive }
import ./cards { Cards }
import ./helpers { seat_names, spelled_out }
import ./round { Round }

// There's a table for each line. The last of a round that's over is there twice, since the end has
// a line of its own. Lines count from 0.
pub type LogModel { tables: List<Round> = [], first_standing_out: Int = 0 }

pub fn LogModel.new() -> LogModel { LogModel {} }

// Call this at least once after each step of a game. A new round starts the model again.
pub fn LogModel.watch(edit self, now: Round) {
  if @tables.last() == now { return }
  if @is_over() { self = LogModel.new() }
  if @tables.last() is some(before) and before.turn == 0 and now.turn == 1 and had_a_play(before) {
    @first_standing_out = @tables.size + 1
  }

  @tables.grow_by(if now.stage() is :won(_) { 2 } else { 1 }, now)
}

pub fn LogModel.size(self) -> Size { @tables.size }

fn LogModel.is_over(self) -> Bool { @tables.last() is some(latest) and latest.stage() is :won(_) }

pub fn LogModel.stands_out(self, at: Int) -> Bool { not @is_over() and at >= @first_standing_out }

// What this line should say, going by how its table differs from the one before.
pub fn LogModel.words(self, at: Int) -> Text {
  now = @tables[at]
  if at == 0 {
    return "The cards are dealt. {with_verb(now.turn, "lead", "s")}."
  }

  before = @tables[at - 1]
  if now == before { return words_for_end(now) }
  if now.board.size > before.board.size {
    return words_for_play(before, now)
      + if @is_sure_to_stand(at) { " Nobody can top it." } else { "" }
  }

  if now.board.is_empty() { return words_for_sweep(before, now) }
  if now.board.size < before.board.size { return words_for_throw(before, now) }
  words_for_pass(before, is_reason_told: before.turn == 0 or @is_over())
}

fn words_for_end(now: Round) -> Text {
  winner = now.hands.find_where(hand => hand.size() == 0) else panic("nobody is out")
  "{seat_names[winner]} {if winner == 0 { "are" } else { "is" }} out."
}

fn words_for_play(before: Round, now: Round) -> Text {
  team = now.board[before.board.size].team
  bounce = before.board.last().map(top => ", bounce {team.weight() - top.team.weight()}") else ""
  "{with_verb(before.turn, "play", "s")} {spelled_out(team)}, weighing {team.weight()}{bounce}."
}

fn words_for_sweep(before: Round, now: Round) -> Text {
  pile = before.board.map(dive => spelled_out(dive.team)).join(", ")
  restart = "{with_verb(now.turn, "start", "s")} again."
  in_full = "Tipped into the pool: {pile}. {restart}"
  var tipped = now.pool
  for index, count in before.pool.counts { tipped.counts[index] -= count }
  if in_full.size <= 72 { in_full } else { "Tipped in:{cards_in_short(tipped)}. {restart}" }
}

fn words_for_throw(before: Round, now: Round) -> Text {
  Dive { owner, team } = before.board[0]
  whose = if owner == 0 { "Your" } else { "{seat_names[owner]}'s" }
  where_to = if now.pool == before.pool { "flies home" } else { "goes into the pool" }
  "{whose} {spelled_out(team)} is hit by {before.bounce}, and {where_to}."
}

fn words_for_pass(before: Round, is_reason_told: Bool) -> Text {
  passes = with_verb(before.turn, "pass", "es")
  if not is_reason_told { return "{passes}." }
  if had_a_play(before) { "{passes} by choice." } else { "{passes}, forced, with nothing to play." }
}

// Such as "You pass" or "Pip passes".
fn with_verb(seat: Int, verb: Str, ending: Str) -> Text {
  "{seat_names[seat]} {verb}{if seat == 0 { "" } else { ending }}"
}

// Whether the player whose turn it was held a team that outweighed the board.
fn had_a_play(table: Round) -> Bool {
  top = table.board.last()?.team.weight() else 0
  counts = table.hands[table.turn].counts
  List.filled_by(10, at => (at + 1) * counts[at]).any(weight => weight > top)
}

// Lets the bounce of the play at this line finish, and looks in the other three hands. Until the
// round is over, an opponent may first swap cards that you've never seen with the other two.
fn LogModel.is_sure_to_stand(self, at: Int) -> Bool {
  var table = copy @tables[at]
  play = table.board[table.board.size - 1]
  while table.stage() is :bouncing(_) { table.throw_next() }
  if table.stage() is :won(_) { return false }

  latest = @tables[@tables.size - 1]
  for seat in 0..4 {
    if seat == play.owner { continue }
    for diver in 1..=10 {
      var count = Int(table.hands[seat].count(diver))
      if seat != 0 and not @is_over() {
        to_give = never_seen(latest, seat).count(card => card != diver)
        to_take = [1, 2, 3]
          .filter(other => other != seat)
          .sum(other => never_seen(latest, other).count(card => card == diver))
        count += min(to_give, to_take)
      }

      if diver * count > play.team.weight() { return false }
    }
  }

  true
}

// The cards in this hand that you didn't watch fly into it.
fn never_seen(table: Round, seat: Int) -> List<Int> {
  var cards = List<Int>()
  for at, count in table.hands[seat].counts {
    cards.grow_by(count - table.remembered[seat].counts[at], at + 1)
  }

  cards
}

// What should be above the list when this line is selected, as `Screen.logged_table` reads it.
pub fn LogModel.table_rows(self, at: Int) -> List<Text> {
  table = @tables[at]
  hands = List.filled_by(4, seat => {
    (hand, seen) = (table.hands[seat], table.remembered[seat])
    cards = if seat == 0 or @is_over() {
      cards_in_full(hand)
    } else {
      cards_in_full(seen) + " ▒".repeat(hand.size() - seen.size())
    }

    mark = if seen.size() > 0 { " seen:{cards_in_full(seen)}" } else { "" }
    "{seat_names[seat]} {hand.size().with_noun("card", "cards")}{cards}{mark}"
  })

  teams = table.board.map(dive => "{seat_names[dive.owner]} {spelled_out(dive.team)}").join(", ")
  in_full = cards_in_full(table.pool)
  pool = if in_full.size <= 73 { in_full } else { cards_in_short(table.pool) }
  hands + [
    "Board {if teams.is_empty() { "empty" } else { teams }}",
    "Pool{if pool.is_empty() { " empty" } else { pool }}",
  ]
}

// Such as " 2 9 9 9", with a space before each card.
fn cards_in_full(cards: Cards) -> Text {
  List.filled_by(10, at => " {at + 1}".repeat(cards.counts[at])).join("")
}

// Such as " 2 3×9".
fn cards_in_short(cards: Cards) -> Text {
  List
    .filled_by(10, at => match cards.counts[at] {
      0 => ""
      1 => " {at + 1}"
      count => " {count}×{at + 1}"
    })
    .join("")
}
