import random { Rng }
import ./app { App }
import ./cards { Diver }
import ./helpers { cards_of, dive, team }
import ./round { reshuffle_round, round_with }

// The same log as far as you could tell at the time, with other hidden cards and reasons.
pub fn reshuffle_log(take log: RoundLog, edit rng: Rng) -> RoundLog {
  for edit entry in log.entries {
    entry.table = reshuffle_round(entry.table, edit rng)
    if entry.event is :passed(seat, _) and seat != 0 {
      entry.event = :passed(seat, if rng.below(2) == 0 { :forced } else { :chosen })
    }
  }

  log
}

fn events_of(app: App) -> List<Event> { app.game.log.entries.map(entry => entry.event) }

// With seed 1, you've played a 2 and the game has run on to your next real choice.
fn at_second_choice() -> App {
  var app = App.new(1)
  app.confirm()
  app.skip_ahead()
  app
}

// You always play the team that's picked at first.
fn finish_round(edit app: App) {
  while app.phase is not :scores {
    app.confirm()
    app.skip_ahead()
  }
}

test "the log has each thing that happened, in order" {
  expect events_of(at_second_choice()) == [
    :dealt(0),
    :played(dive(0, 2), 0),
    :played(dive(1, 3), 1),
    :played(dive(2, 7), 4),
    :thrown(Flight { dive: dive(0, 2), force: 4, landing: :home }),
    :played(dive(3, 9, 3), 20),
    :thrown(Flight { dive: dive(1, 3), force: 20, landing: :home }),
    :thrown(Flight { dive: dive(2, 7), force: 17, landing: :home }),
    :passed(0, :forced),
    :passed(1, :forced),
    :passed(2, :forced),
    :swept([dive(3, 9, 3)], 3),
    :played(dive(3, 3), 0),
  ]
}

test "a pass with something to play isn't forced" {
  var app = at_second_choice()
  app.pass()
  expect events_of(app)[13..] == [:passed(0, :chosen)]
}

test "the log ends with who is out, and is kept until a new game" {
  var app = App.new(1)
  finish_round(edit app)
  expect app.game.log.size() == 54 and events_of(app)[53] == :ended(3)

  first = app.game.log
  app.deal_again()
  expect events_of(app) == [:dealt(1)] and app.game.log_of(0) == first

  while not app.game.is_over() {
    app.deal_again()
    finish_round(edit app)
  }

  expect app.game.log_of(0) == first and app.game.log_of(3) == app.game.log
  app.deal_again()
  expect events_of(app) == [:dealt(0)] and app.game.log_of(0) == app.game.log
}

test "the log has every table that stood, from the tick when it did, and skipping lists the same" {
  set_time_limit(120s)
  var watched = App.new(each(1, 2, 3, 4))
  var skipped = copy watched, tables: List<Round> = [watched.game.round]
  while watched.phase is not :scores {
    if watched.is_animating() { watched.tick() } else { watched.confirm() }
    now = watched.game.round
    if tables.last() != now {
      tables.grow_by(if watched.game.is_round_over() { 2 } else { 1 }, now)
    }

    expect watched.game.log.entries.map(entry => entry.table) == tables
  }

  finish_round(edit skipped)
  expect skipped.game.log == watched.game.log
}

// The numbers of the lines that stand out, counting from 1.
fn standing_out(app: App) -> List<Int> {
  List
    .filled_by(app.game.log.size(), at => at + 1)
    .filter(number => app.game.log.line(number - 1).stands_out)
}

test "the lines after your last play or unforced pass stand out, until the round is over" {
  expect standing_out(App.new(1)) == [1]

  var app = at_second_choice()
  expect standing_out(app) == [3, 4, 5, 6, 7, 8, 9, 10, 11, 12, 13]
  app.pass()
  expect standing_out(app) == []

  finish_round(edit app)
  expect standing_out(app) == []

  // Pip leads the second round, so there are several lines before your first move.
  app.deal_again()
  app.skip_ahead()
  expect app.game.log.size() > 3 and standing_out(app).size == app.game.log.size()
}

test "an opponent's hidden cards and reasons are left out until the round is over" {
  var app = at_second_choice()
  log = app.game.log
  yours = cards_of([2, 2, 5, 6, 7, 7, 8, 8, 9, 10])
  expect log.line(0).face_up == [yours, Cards {}, Cards {}, Cards {}]
  expect log.line(7).face_up == [yours, cards_of([3]), cards_of([7]), Cards {}]
  expect log.line(7).hand_sizes == [10, 10, 10, 7]
  expect log.line(8).event == :passed(0, :forced) and log.line(9).event == :passed(1, :untold)

  finish_round(edit app)
  expect app.game.log.line(9).event == :passed(1, :forced)
  expect app.game.log.line(0).face_up == App.new(1).game.round.hands
}

// The log of a round in which you lead and these moves are made, with all that they set off.
fn log_after(hands: [List<Diver>; seat_count], moves: [Move]) -> RoundLog {
  var table = round_with(hands)
  var log = RoundLog.new(table)
  for move in moves {
    event = event_of(table, move)
    table.make(move)
    log.record(event, table)
    while table.stage() is :bouncing(flight) {
      table.throw_next()
      log.record(:thrown(flight), table)
    }

    if table.stage() is :sweeping {
      pile = table.board
      table.sweep()
      log.record(:swept(pile, table.turn), table)
    }
  }

  log
}

fn RoundLog.unbeatable_plays(self) -> List<Dive> {
  List.filled_by(@size(), at => @line(at)).filter(line => line.is_unbeatable).map(line => {
    :played(play, _) = line.event else panic("only a play can be unbeatable")
    play
  })
}

test "cards that a play flings home count against it" {
  // Pip plays a 3 on the empty board, and Bruno's 9 flings it home. Bruno later goes out with a 1.
  threes = each(3, 4)
  passes = List.filled(3, Move.pass)
  moves = [Move.dive(team(2)), :dive(team(4))]
    + passes
    + [:dive(team(3)), :dive(team(9))]
    + passes
    + [:dive(team(1))]
  log = log_after([[2, 5], List.filled(threes, 3) + [4], [1, 9], [8]], moves)
  expect log.is_over()
  expect log.unbeatable_plays() == if threes == 4 { [] } else { [dive(2, 9)] }
}

test "cards that a play throws into the pool don't count against it" {
  moves: List<Move> = [:dive(team(4)), :dive(team(9)), :pass, :pass, :pass, :dive(team(1))]
  log = log_after([[4, 4, 4], [1, 9], [2], [2]], moves)
  expect log.is_over() and log.unbeatable_plays() == [dive(1, 9)]
}

test "a hand's last play is unbeatable if it doesn't win, since its own cards fly back" {
  passes = List.filled(3, Move.pass)
  moves =
    [Move.dive(team(2)), :dive(team(3)), :pass, :pass, :dive(team(7))] + passes + [:dive(team(2))]
  log = log_after([[2, 7], [3, 1], [1], [1]], moves)
  expect log.is_over() and log.unbeatable_plays() == [dive(0, 7)]
}

test "until a round is over, a play isn't called unbeatable if hidden cards might top it" {
  // You can't tell whether the two 6s that you don't see are in one hand.
  hands: [List<Diver>; seat_count] =
    each([[1, 10], [6, 6], [2, 3], [4, 5]], [[1, 10], [2, 6], [3, 6], [4, 5]])
  log = log_after(hands, [:dive(team(10))])
  expect not log.is_over() and log.unbeatable_plays() == []
}

test "a play is called unbeatable at once if no other hand has room for a heavier team" {
  expect log_after([[1, 10], [6], [6], [6]], [:dive(team(10))]).unbeatable_plays() == [dive(0, 10)]
  expect log_after([[1, 2], [6, 6, 6, 7], [3], [6]], [:dive(team(2)), :dive(team(7))])
      .unbeatable_plays()
    == [dive(1, 7)]
}

test "a card that's played later can show that an earlier play was unbeatable" {
  hands: [List<Diver>; seat_count] = [[1, 2, 10], [2, 6], [3, 6], [4, 5]]
  moves: List<Move> = [:dive(team(10)), :pass, :pass, :pass, :dive(team(1))]
  expect log_after(hands, moves).unbeatable_plays() == []

  // If Pip plays a 6, nobody can top that, but Pip may have held both 6s when you played the 10.
  expect log_after(hands, moves + [:dive(team(6))]).unbeatable_plays() == [dive(1, 6)]

  // Once all three have shown some other card, nobody can have held both.
  shown: List<Move> = [:dive(team(2)), :dive(team(3)), :dive(team(4))]
  expect log_after(hands, moves + shown).unbeatable_plays() == [dive(0, 10)]
}
