import random { Rng }
import ./game { reshuffle_game }

// The same moment of the same game as far as you can tell, with other hidden cards.
pub fn reshuffle(app: App, edit rng: Rng) -> App {
  App { ..app, game: reshuffle_game(app.game, edit rng) }
}

// Ticks until the next phase begins. A phase that waits for a key stays as it is.
pub fn tick_through_phase(edit app: App) {
  app.tick()
  while app.ticks > 0 { app.tick() }
}
