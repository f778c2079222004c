// Plays a game by its hints, with no screen and with all the time that a search needs.
import ./game { Game }

pub fn wait_for_hint(edit game: Game) {
  game.ask_for_hint(0s)
  while game.is_thinking() { game.think(100_000, 0s) }
}

// Asks for a hint, which has to show a place, and sets its block down there.
pub fn set_down_by_hint(edit game: Game) {
  wait_for_hint(edit game)
  expect game.suggestion() is not none
  game.follow_hint()
  game.set_down_or_lift()
}
