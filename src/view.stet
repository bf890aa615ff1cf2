// What the screen shows, and what each key does.
import extra/term_ui as ui
import extra/tui { Frame, Run, Style }
import ./app { App }
import ./art { bold, faint, plain, put_before, screen_height, screen_width, seat_style }
import ./bookmark { Bookmark, page_size }
import ./cards { seat_count }
import ./commentary { describe_choice }
import ./game { Game, round_count, your_seat }
import ./layers { Layers, Page }
import ./log_page { draw_log }
import ./rules_page { draw_rules }
import ./scene { draw_scene }
import ./scoreboard { draw_scores }
import ./seats { Panel, draw_hand, draw_panel }

pub const tick = 40ms
const message_row = 16
const alert = Style { color: :red, bold: true }

// Whether a move has been made, and the scores of all four rounds have yet to appear.
spec fn has_something_to_lose(app: App) -> Bool {
  (app.game.earlier.size > 0 or app.game.log.size() > 1)
    and not (app.phase is :scores and app.game.earlier.size == 3)
}

// This runs again after every key or timer, so it changes the state only inside handlers.
pub fn show(edit app: App, edit layers: Layers) {
  // Whatever is on the screen, only a y to the question gives up a game.
  claim before ui.quit() {
    if has_something_to_lose(old app) {
      old layers.is_asking_to_quit and last ui.is_pressed(key: :char('y')) returned true
    }
  }

  // While the log or the rules are open, no key or timer changes the game, your pick or the
  // animation. Nor does opening them.
  claim if old layers.page is not :table or layers.page is not :table { identical(app, old app) }

  ui.with_size((columns, rows) => {
    has_room = columns >= screen_width and rows >= screen_height
    if layers.is_asking_to_quit {
      ui.canvas((edit frame) => if has_room {
        draw_centered(edit frame, app, layers.page, question_line())
      } else {
        draw_question_alone(edit frame)
      })

      handle_answer(edit layers)
    } else if has_room {
      ui.canvas(
        (edit frame) => draw_centered(edit frame, app, layers.page, key_line(app, layers.page))
      )
      handle_quit_key(app, edit layers)
      layers.page = handle_page_keys(edit app, layers.page)
    } else {
      // The game waits, since nobody could see their cards or the preview.
      ask_for_room(columns, rows)
      handle_quit_key(app, edit layers)
    }
  })
}

fn ask_for_room(columns: Size, rows: Size) {
  ui.text(
    "The game needs {screen_width}×{screen_height}, and this terminal is {columns}×{rows}. Make it larger, or press q to quit."
  )
}

// Shows as much of the question about quitting as fits.
fn draw_question_alone(edit frame: Frame) {
  for row, runs in tui.wrap(question_line(), frame.columns) { frame.put_row(0, row, runs) }
}

fn handle_quit_key(app: App, edit layers: Layers) {
  if ui.is_pressed(:char('q')) {
    if app.is_under_way() { layers.is_asking_to_quit = true } else { ui.quit() }
  }
}

fn handle_answer(edit layers: Layers) {
  if ui.is_pressed(:char('y')) { ui.quit() }
  if ui.is_pressed(:char('n')) or ui.is_pressed(:escape) { layers.is_asking_to_quit = false }
}

// This and the next three return the page that's then on top.
fn handle_page_keys(edit app: App, page: Page) -> Page {
  match page {
    :table => handle_table_keys(edit app)
    :log(place) => handle_log_keys(app.game, place)
    :rules(log_below) => handle_rules_keys(log_below)
  }
}

fn handle_rules_keys(log_below: Bookmark?) -> Page {
  is_closed = ui.is_pressed(:char('?')) or ui.is_pressed(:enter) or ui.is_pressed(:escape)
  if not is_closed { return :rules(log_below) }
  if log_below is some(place) { :log(place) } else { :table }
}

fn handle_log_keys(played: Game, place: Bookmark) -> Page {
  if ui.is_pressed(:char('?')) { return :rules(place) }
  if ui.is_pressed(:char('l')) or ui.is_pressed(:escape) { return :table }
  if ui.is_pressed(:up) { return :log(place.moved(played, -1)) }
  if ui.is_pressed(:down) { return :log(place.moved(played, 1)) }
  if ui.is_pressed(:page_up) { return :log(place.moved(played, -page_size)) }
  if ui.is_pressed(:page_down) { return :log(place.moved(played, page_size)) }
  if ui.is_pressed(:left) { return :log(place.turned(played, -1)) }
  if ui.is_pressed(:right) { return :log(place.turned(played, 1)) }
  :log(place)
}

fn handle_table_keys(edit app: App) -> Page {
  if ui.is_pressed(:char('?')) { return :rules(none) }
  if ui.is_pressed(:char('l')) { return :log(Bookmark.at_newest(app.game)) }
  handle_game_keys(edit app)
  :table
}

fn handle_game_keys(edit app: App) {
  if app.is_animating() {
    if ui.every("tick", tick) { app.tick() }
    if ui.is_pressed(:char(' ')) { app.skip_ahead() }
  }

  if app.phase is :scores {
    // A new game has its own key, so that an extra Enter can't hide the final scores.
    if ui.is_pressed(if app.game.is_over() { :char('n') } else { :enter }) { app.deal_again() }
    return
  }

  if app.phase is not :your_turn(_) { return }
  for at, digit in "1234567890".char_list() {
    if ui.is_pressed(:char(digit)) { app.pick_diver(at + 1) }
  }

  if ui.is_pressed(:left) { app.pick_beside(-1) }
  if ui.is_pressed(:right) { app.pick_beside(1) }
  if ui.is_pressed(:up) { app.resize_team(1) }
  if ui.is_pressed(:down) { app.resize_team(-1) }
  if ui.is_pressed(:enter) { app.confirm() }
  if ui.is_pressed(:char('p')) { app.pass() }
}

fn draw_centered(edit frame: Frame, app: App, page: Page, bottom_line: [Run]) {
  var picture = Frame.new((screen_width, screen_height))
  match page {
    :table => draw_game(edit picture, app)
    :log(place) => draw_log(edit picture, app.game.log_of(place.round_index), place)
    :rules(_) => draw_rules(edit picture)
  }

  picture.put_row(1, screen_height - 1, bottom_line)
  frame.put_frame(
    max(frame.columns - screen_width, 0) / 2,
    max(frame.rows - screen_height, 0) / 2,
    picture,
  )
}

fn draw_game(edit frame: Frame, app: App) {
  current = app.game.round
  draw_heading(edit frame, app)
  for seat in 1..seat_count {
    draw_panel(edit frame, Panel {
      seat,
      hand_size: current.hands[seat].size(),
      face_up: if app.phase is :scores { current.hands[seat] } else { current.remembered[seat] },
      points: app.game.total(seat),
      last_move: app.last_moves[seat],
      is_active: app.phase is :thinking and current.turn == seat,
    })
  }

  draw_hand(
    edit frame,
    current.hands[your_seat],
    current.remembered[your_seat],
    if app.phase is :your_turn(_) { app.playable_teams() } else { [] },
    app.picked(),
  )

  // Divers fly over the seats, but behind the news.
  draw_scene(edit frame, app)
  draw_messages(edit frame, app)
  if app.phase is :scores { draw_scores(edit frame, app.game) }
}

fn draw_heading(edit frame: Frame, app: App) {
  frame.put(1, 0, "EVER HEAVIER DIVERS", Style { color: :yellow, bold: true })
  frame.put(34, 0, "Round {app.game.round_number()} of {round_count}", plain)
  cards_left = app.game.round.hands[your_seat].size().with_noun("card", "cards")
  points = app.game.total(your_seat).with_noun("point", "points")
  put_before(edit frame, screen_width - 1, 0, "You: {cards_left}, {points}", seat_style(your_seat))
}

fn draw_messages(edit frame: Frame, app: App) {
  :your_turn(picked) = app.phase else return frame.put(1, message_row, app.news, plain)
  (headline, detail) =
    describe_choice(app.game.round.board, app.game.round.hands[your_seat], picked)
  frame.put(1, message_row, headline, bold)
  if app.warning.is_empty() {
    frame.put(1, message_row + 1, detail, plain)
  } else {
    frame.put(1, message_row + 1, app.warning, alert)
  }
}

// Some keys, and what they do.
data Offer { keys: Text, action: Text }

// The keys that work now on this page.
fn key_line(app: App, page: Page) -> List<Run> {
  (rules, quit) = (Offer { keys: "?", action: "rules" }, Offer { keys: "q", action: "quit" })
  runs_of(match page {
    :table => table_offers(app) + [Offer { keys: "l", action: "log" }, rules, quit]
    :log(place) => log_offers(app.game, place) + [rules, quit]
    :rules(none) => [Offer { keys: "Enter", action: "play" }, quit]
    :rules(some(_)) => [Offer { keys: "Enter", action: "back to the log" }, quit]
  })
}

// This takes the place of the line of keys.
fn question_line() -> List<Run> {
  [Run { text: "Give up this game?   ", style: alert }]
    + runs_of([Offer { keys: "y", action: "quit" }, Offer { keys: "n", action: "keep playing" }])
}

fn runs_of(offers: [Offer]) -> List<Run> {
  var runs = List<Run>()
  for offer in offers {
    runs.push(Run { text: offer.keys, style: bold })
    runs.push(Run { text: " {offer.action}  ", style: faint })
  }

  runs
}

fn table_offers(app: App) -> List<Offer> {
  skip = Offer { keys: "Space", action: "skip ahead" }
  match app.phase {
    :your_turn(some(_)) => diving_offers(app)
    :your_turn(none) => [Offer { keys: "Enter or p", action: "pass" }, skip]
    :scores if app.game.is_over() => [Offer { keys: "n", action: "new game" }]
    :scores => [Offer { keys: "Enter", action: "next round" }]
    else => [skip]
  }
}

fn diving_offers(app: App) -> List<Offer> {
  var offers = List<Offer>()
  if app.playable_divers().size > 1 { offers.push(Offer { keys: "←→ or 1-9,0", action: "diver" }) }
  (can_grow, can_shrink) = (app.resized_team(1) is not none, app.resized_team(-1) is not none)
  offer_pair(edit offers, [("↑", can_grow), ("↓", can_shrink)], "team size")
  offers.push(Offer { keys: "Enter", action: "dive" })
  if app.game.round.allows(:pass) { offers.push(Offer { keys: "p", action: "pass" }) }
  offers
}

fn log_offers(played: Game, place: Bookmark) -> List<Offer> {
  (can_go_up, can_go_down) = (place.moved(played, -1) != place, place.moved(played, 1) != place)
  (has_earlier, has_later) = (place.turned(played, -1) != place, place.turned(played, 1) != place)
  var offers = List<Offer>()
  offer_pair(edit offers, [("↑", can_go_up), ("↓", can_go_down)], "line")
  offer_pair(edit offers, [("PgUp", can_go_up), ("PgDn", can_go_down)], "page", separator: " ")
  offer_pair(edit offers, [("←", has_earlier), ("→", has_later)], "round")
  offers.push(Offer { keys: "l or Esc", action: "close" })
  offers
}

// Offers the action with whichever of its two keys work, unless neither does.
fn offer_pair(edit offers: List<Offer>, pair: [(Str, Bool); 2], action: Str, separator: Str = "") {
  working = pair.filter(((_, does_work)) => does_work).map(((key, _)) => key)
  if not working.is_empty() { offers.push(Offer { keys: working.join(separator), action }) }
}
