// Words the bottom line of the screen, which offers the keys that work now.
import extra/tui { Run }
import ./app { App }
import ./art { alert, bold, faint }
import ./bookmark { Bookmark }
import ./game { Game }
import ./layers { Page }

// Some keys, and what they do.
data Offer { keys: Text, action: Text }

pub fn key_line(app: App, page: Page) -> List<Run> {
  (rules, quit) = (Offer { keys: "?", action: "rules" }, Offer { keys: "q", action: "quit" })
  runs_of(match page {
    :table => table_offers(app) + [Offer { keys: "l", action: "log" }, rules, quit]
    :log(place) => log_offers(app.game, place) + [rules, quit]
    :rules(none) => [Offer { keys: "Enter", action: "play" }, quit]
    :rules(some(_)) => [Offer { keys: "Enter", action: "back to the log" }, quit]
  })
}

// This takes the place of the line of keys.
pub fn question_line() -> List<Run> {
  [Run { text: "Give up this game?   ", style: alert }]
    + runs_of([Offer { keys: "y", action: "quit" }, Offer { keys: "n", action: "keep playing" }])
}

fn runs_of(offers: [Offer]) -> List<Run> {
  var runs = List<Run>()
  for offer in offers {
    runs.push(Run { text: offer.keys, style: bold })
    runs.push(Run { text: " {offer.action}  ", style: faint })
  }

  runs
}

fn table_offers(app: App) -> List<Offer> {
  skip = Offer { keys: "Space", action: "skip ahead" }
  match app.phase {
    :your_turn(some(_)) => diving_offers(app)
    :your_turn(none) => [Offer { keys: "Enter or p", action: "pass" }, skip]
    :scores if app.game.is_over() => [Offer { keys: "n", action: "new game" }]
    :scores => [Offer { keys: "Enter", action: "next round" }]
    else => [skip]
  }
}

fn diving_offers(app: App) -> List<Offer> {
  var offers = List<Offer>()
  if app.playable_divers().size > 1 { offers.push(Offer { keys: "←→ or 1-9,0", action: "diver" }) }
  (can_grow, can_shrink) = (app.resized_team(1) is not none, app.resized_team(-1) is not none)
  offer_pair(edit offers, [("↑", can_grow), ("↓", can_shrink)], "team size")
  offers.push(Offer { keys: "Enter", action: "dive" })
  if app.game.round.allows(:pass) { offers.push(Offer { keys: "p", action: "pass" }) }
  offers
}

fn log_offers(played: Game, place: Bookmark) -> List<Offer> {
  (can_go_up, can_go_down) = (place.moved(played, -1) != place, place.moved(played, 1) != place)
  (has_earlier, has_later) = (place.turned(played, -1) != place, place.turned(played, 1) != place)
  var offers = List<Offer>()
  offer_pair(edit offers, [("↑", can_go_up), ("↓", can_go_down)], "line")
  offer_pair(edit offers, [("PgUp", can_go_up), ("PgDn", can_go_down)], "page", separator: " ")
  offer_pair(edit offers, [("←", has_earlier), ("→", has_later)], "round")
  offers.push(Offer { keys: "l or Esc", action: "close" })
  offers
}

// Offers the action with whichever of its two keys work, unless neither does.
fn offer_pair(edit offers: List<Offer>, pair: [(Str, Bool); 2], action: Str, separator: Str = "") {
  working = pair.filter(((_, does_work)) => does_work).map(((key, _)) => key)
  if not working.is_empty() { offers.push(Offer { keys: working.join(separator), action }) }
}
