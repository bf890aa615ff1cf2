// What each key does, and the timer that moves the game on.
import extra/term_ui as ui
import ./app { App }
import ./bookmark { Bookmark, page_size }
import ./game { Game }
import ./layers { Layers, Page }

pub const tick = 40ms

pub fn handle_quit_key(app: App, edit layers: Layers) {
  if ui.is_pressed(:char('q')) {
    if app.is_under_way() { layers.is_asking_to_quit = true } else { ui.quit() }
  }
}

pub fn handle_answer(edit layers: Layers) {
  if ui.is_pressed(:char('y')) { ui.quit() }
  if ui.is_pressed(:char('n')) or ui.is_pressed(:escape) { layers.is_asking_to_quit = false }
}

// This and the next three return the page that's then on top.
pub fn handle_page_keys(edit app: App, page: Page) -> Page {
  match page {
    :table => handle_table_keys(edit app)
    :log(place) => handle_log_keys(app.game, place)
    :rules(log_below) => handle_rules_keys(log_below)
  }
}

fn handle_rules_keys(log_below: Bookmark?) -> Page {
  is_closed = ui.is_pressed(:char('?')) or ui.is_pressed(:enter) or ui.is_pressed(:escape)
  if not is_closed { return :rules(log_below) }
  if log_below is some(place) { :log(place) } else { :table }
}

fn handle_log_keys(played: Game, place: Bookmark) -> Page {
  if ui.is_pressed(:char('?')) { return :rules(place) }
  if ui.is_pressed(:char('l')) or ui.is_pressed(:escape) { return :table }
  if ui.is_pressed(:up) { return :log(place.moved(played, -1)) }
  if ui.is_pressed(:down) { return :log(place.moved(played, 1)) }
  if ui.is_pressed(:page_up) { return :log(place.moved(played, -page_size)) }
  if ui.is_pressed(:page_down) { return :log(place.moved(played, page_size)) }
  if ui.is_pressed(:left) { return :log(place.turned(played, -1)) }
  if ui.is_pressed(:right) { return :log(place.turned(played, 1)) }
  :log(place)
}

fn handle_table_keys(edit app: App) -> Page {
  if ui.is_pressed(:char('?')) { return :rules(none) }
  if ui.is_pressed(:char('l')) { return :log(Bookmark.at_newest(app.game)) }
  handle_game_keys(edit app)
  :table
}

fn handle_game_keys(edit app: App) {
  if app.is_animating() {
    if ui.every("tick", tick) { app.tick() }
    if ui.is_pressed(:char(' ')) { app.skip_ahead() }
  }

  if app.phase is :scores {
    // A new game has its own key, so that an extra Enter can't hide the final scores.
    if ui.is_pressed(if app.game.is_over() { :char('n') } else { :enter }) { app.deal_again() }
    return
  }

  if app.phase is not :your_turn(_) { return }
  for at, digit in "1234567890".char_list() {
    if ui.is_pressed(:char(digit)) { app.pick_diver(at + 1) }
  }

  if ui.is_pressed(:left) { app.pick_beside(-1) }
  if ui.is_pressed(:right) { app.pick_beside(1) }
  if ui.is_pressed(:up) { app.resize_team(1) }
  if ui.is_pressed(:down) { app.resize_team(-1) }
  if ui.is_pressed(:enter) { app.confirm() }
  if ui.is_pressed(:char('p')) { app.pass() }
}
