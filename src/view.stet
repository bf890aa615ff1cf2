// Puts the screen together: draws whatever is on top, and gives it the keys.
import extra/term_ui as ui
import extra/tui { Frame, Run }
import ./app { App }
import ./art { screen_height, screen_width }
import ./key_line { key_line, question_line }
import ./keys { handle_answer, handle_page_keys, handle_quit_key }
import ./layers { Layers, Page }
import ./log_page { draw_log }
import ./rules_page { draw_rules }
import ./table_page { draw_table }

// Whether a move has been made, and the scores of all four rounds have yet to appear.
spec fn has_something_to_lose(app: App) -> Bool {
  (app.game.earlier_scores.size > 0 or app.game.log.size() > 1)
    and not (app.phase is :scores and app.game.earlier_scores.size == 3)
}

// This runs again after every key or timer, so it changes the state only inside handlers.
pub fn show(edit app: App, edit layers: Layers) {
  // Whatever is on the screen, only a y to the question gives up a game.
  claim before ui.quit() {
    if has_something_to_lose(old app) {
      old layers.is_asking_to_quit and last ui.is_pressed(key: :char('y')) returned true
    }
  }

  // While the log or the rules are open, no key or timer changes the game, your pick or the
  // animation. Nor does opening them.
  claim if old layers.page is not :table or layers.page is not :table { identical(app, old app) }

  ui.with_size((columns, rows) => {
    has_room = columns >= screen_width and rows >= screen_height
    if layers.is_asking_to_quit {
      ui.canvas((edit frame) => if has_room {
        draw_centered(edit frame, app, layers.page, question_line())
      } else {
        draw_question_alone(edit frame)
      })

      handle_answer(edit layers)
    } else if has_room {
      ui.canvas(
        (edit frame) => draw_centered(edit frame, app, layers.page, key_line(app, layers.page))
      )
      handle_quit_key(app, edit layers)
      layers.page = handle_page_keys(edit app, layers.page)
    } else {
      // The game waits, since nobody could see their cards or the preview.
      ask_for_room(columns, rows)
      handle_quit_key(app, edit layers)
    }
  })
}

fn ask_for_room(columns: Size, rows: Size) {
  ui.text(
    "The game needs {screen_width}×{screen_height}, and this terminal is {columns}×{rows}. Make it larger, or press q to quit."
  )
}

// Shows as much of the question about quitting as fits.
fn draw_question_alone(edit frame: Frame) {
  for row, runs in tui.wrap(question_line(), frame.columns) { frame.put_row(0, row, runs) }
}

fn draw_centered(edit frame: Frame, app: App, page: Page, bottom_line: [Run]) {
  var picture = Frame.new((screen_width, screen_height))
  match page {
    :table => draw_table(edit picture, app)
    :log(place) => draw_log(edit picture, app.game.log_of(place.round_index), place)
    :rules(_) => draw_rules(edit picture)
  }

  picture.put_row(1, screen_height - 1, bottom_line)
  frame.put_frame(
    max(frame.columns - screen_width, 0) / 2,
    max(frame.rows - screen_height, 0) / 2,
    picture,
  )
}
