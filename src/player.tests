// A player who presses keys, waits and reads the screen. A Session runs the view with no terminal.
import extra/term_ui as ui
import extra/tui { Frame }
import ./app { App }
import ./keys { tick }
import ./layers { Layers }
import ./reader { Screen }
import ./view { show }

pub const up = "\x1b[A"
pub const down = "\x1b[B"
pub const right = "\x1b[C"
pub const left = "\x1b[D"
pub const page_up = "\x1b[5~"
pub const page_down = "\x1b[6~"
pub const escape = "\x1b"

// `frame` is what was last drawn, and `screen` is its text.
pub data Player {
  app: App,
  layers: Layers = Layers {},
  session: ui.Session,
  frame: Frame = Frame.new((80, 24)),
  screen: Text = "",
}

// With seed 1, your hand is 2 2 5 6 7 7 8 8 9 10.
pub fn Player.new(seed: u64 = 1) -> Player {
  var player = Player { app: App.new(seed), session: ui.Session.new((80, 24)) }
  player.press("")
  player
}

pub fn Player.press(edit self, keys: Str) {
  @session.send_keys(keys)
  @frame = @session.render((edit provider) => with ui.View = edit provider {
    show(edit @app, edit @layers)
  })

  @screen = @frame.text()
}

// The same moment, after these keys.
pub fn Player.trying(self, keys: Str) -> Player {
  var other = Player { app: @app, layers: @layers, session: ui.Session.new((80, 24)) }
  other.press(keys)
  other
}

pub fn Player.resize(edit self, columns: Int, rows: Int) {
  @session.resize((columns, rows))
  @press("")
}

pub fn Player.wait_one_tick(edit self) {
  @session.advance(tick)
  @press("")
}

pub fn Player.wait(edit self, time: Duration) {
  for _ in 0..time.ms() / tick.ms() { @wait_one_tick() }
}

pub fn Player.wait_until(edit self, is_done: fn(Player) -> Bool) {
  while not is_done(self) { @wait_one_tick() }
}

pub fn Player.wait_for(edit self, words: Str) { @wait_until(now => now.screen.contains(words)) }

// Watches until the game needs a key.
pub fn Player.watch(edit self) { @wait_until(now => not now.app.is_animating()) }

// Enter plays the team that's picked at first, or starts the next round, and Space skips ahead.
pub fn Player.play_until(edit self, is_done: fn(App) -> Bool) {
  while not is_done(@app) { @press("\r ") }
}

// Plays the same teams without skipping anything, until these words are on the screen.
pub fn Player.play_slowly_until(edit self, words: Str) {
  while not @screen.contains(words) {
    if @app.is_animating() { @wait_one_tick() } else { @press("\r") }
  }
}

pub fn Player.read(self) -> Screen { Screen(@frame) }

// Reading the log

// The round's number, and the selected line's.
pub fn Player.place(self) -> (Int, Int) {
  [selected] = @read().listed().filter(row => row.is_selected) else panic("one line is selected")
  (@screen.cut_text("Round ").1?.first_bytes(1).to_int() else panic("no round"), selected.number)
}

// The words of the selected line.
pub fn Player.selected(self) -> Text {
  @read().listed().first_where(row => row.is_selected)?.words else panic("none is selected")
}

pub fn Player.select(edit self, number: Int) {
  now = @place().1
  @press(if number < now { up.repeat(now - number) } else { down.repeat(number - now) })
}

pub fn Player.standing_out(self) -> List<Int> {
  @read().listed().filter(row => row.stands_out).map(row => row.number)
}

// Places to start from

pub fn after(keys: Str) -> Player {
  var player = Player()
  player.press(keys)
  player
}

// You've played a 2, and have just been told that you can't outweigh Marge's 27.
pub fn at_forced_pass() -> Player {
  var player = after("\r")
  player.wait_until(now => now.app.phase is :your_turn(_))
  player
}

pub fn at_first_scores(seed: u64 = 1) -> Player {
  var player = Player(seed)
  player.play_until(app => app.phase is :scores)
  player
}

pub fn at_final_scores(seed: u64 = 1) -> Player {
  var player = Player(seed)
  player.play_until(app => app.phase is :scores and app.game.is_over())
  player
}

pub fn reading_first_round(seed: u64 = 1) -> Player {
  var player = at_first_scores(seed)
  player.press("l")
  player
}
