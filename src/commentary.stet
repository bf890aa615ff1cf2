// Says in words what a play would do, what's happening, and what has happened.
import ./art { animal, screen_width, seat_name, short_cards_label, team_label }
import ./bounce { Dive, Flight, bounce_from, comes_back_to, preview, top_weight }
import ./cards { Cards, Seat, Team }
import ./game { your_seat }
import ./round_log { Event, Line }

fn team_name(team: Team) -> Text {
  plural = animal(team.diver).plural
  match team.size {
    1 => if team.diver == 3 { "an Otter" } else { "a {animal(team.diver).name}" }
    2 => "two {plural}"
    3 => "three {plural}"
    else => "four {plural}"
  }
}

// Such as "You pass" or "Pip passes".
pub fn does(seat: Seat, you_form: Str, other_form: Str) -> Text {
  "{seat_name(seat)} {if seat == your_seat { you_form } else { other_form }}"
}

// Such as "your 4+4" or "Pip's 7".
fn whose(dive: Dive) -> Text {
  owner = if dive.owner == your_seat { "your" } else { "{seat_name(dive.owner)}'s" }
  "{owner} {team_label(dive.team)}"
}

fn weigh_in(board: [Dive], team: Team) -> Text {
  if board.is_empty() {
    return "{team_name(team)}, weighing {team.weight()}, on the empty board."
  }

  "{team_name(team)}, weighing {team.weight()}. The bounce is {team.weight()} − {top_weight(board)} = {bounce_from(board, team)}."
}

// `board` is the board before the play.
pub fn describe_play(board: [Dive], dive: Dive) -> Text {
  "{does(dive.owner, "play", "plays")} {weigh_in(board, dive.team)}"
}

pub fn describe_flight(flight: Flight) -> Text {
  weight = flight.dive.team.weight()
  match flight.landing {
    :home =>
      "A bounce of {flight.force} is at least twice {weight}, so {whose(flight.dive)} flies home."
    :pool => "A bounce of {flight.force} throws {whose(flight.dive)} into the pool."
  }
}

// Two lines about the team that you've picked, or about having to pass.
pub fn describe_choice(board: [Dive], hand: Cards, picked: Team?) -> (Text, Text) {
  team = picked
    else return (
      "Nothing in your hand weighs more than {top_weight(board)}.",
      "So you have to pass.",
    )
  flights = preview(board, bounce_from(board, team))
  headline = "Play {weigh_in(board, team)}"
  if hand.size() > team.size { return (headline, describe_flights(board, flights)) }

  (
    headline,
    if comes_back_to(your_seat, flights) {
      "You won't be out, since it flings your own cards back to you."
    } else {
      "That empties your hand, and wins the round!"
    },
  )
}

fn describe_flights(board: [Dive], flights: [Flight]) -> Text {
  lightest = board.first() else return "The next player will have to outweigh it."
  if flights.is_empty() { return "That's too gentle to throw {whose(lightest)}." }

  parts = flights.map(
    flight => "{whose(flight.dive)} {if flight.landing is :home { "home" } else { "into the pool" }}"
  )
  in_full = "It throws {parts.join(", then ")}."
  if in_full.char_count() <= screen_width - 2 { return in_full }

  going_home = flights.count(flight => flight.landing is :home)
  "It throws {flights.size} teams: {going_home} home and {flights.size - going_home} into the pool, as marked above."
}

// How many columns the words of a line in the log may take.
pub const event_width = 72

pub fn describe_line(line: Line) -> Text {
  describe_event(line.event) + if line.is_unbeatable { " Nobody can top it." } else { "" }
}

fn describe_event(event: Event) -> Text {
  match event {
    :dealt(leader) => "The cards are dealt. {does(leader, "lead", "leads")}."
    :played(Dive { owner, team }, bounce) => {
      any_bounce = if bounce > 0 { ", bounce {bounce}" } else { "" }
      "{does(owner, "play", "plays")} {team_label(team)}, weighing {team.weight()}{any_bounce}."
    }
    :passed(seat, reason) => does(seat, "pass", "passes") + match reason {
      :forced => ", forced, with nothing to play."
      :chosen => " by choice."
      :untold => "."
    }
    :thrown(Flight { dive, force, landing }) => {
      subject = if dive.owner == your_seat { "Your {team_label(dive.team)}" } else { whose(dive) }
      outcome = if landing is :home { "flies home" } else { "goes into the pool" }
      "{subject} is hit by {force}, and {outcome}."
    }
    :swept(pile, starter) => describe_sweep(pile, starter)
    :ended(winner) => "{does(winner, "are", "is")} out."
  }
}

fn describe_sweep(pile: [Dive], starter: Seat) -> Text {
  restart = "{does(starter, "start", "starts")} again."
  teams = pile.map(dive => team_label(dive.team))
  in_full = "Tipped into the pool: {teams.join(", ")}. {restart}"
  if in_full.char_count() <= event_width { return in_full }

  var tipped = Cards {}
  for dive in pile { tipped.add(dive.team) }
  "Tipped in: {short_cards_label(tipped)}. {restart}"
}
