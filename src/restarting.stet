// Starts the open puzzle again, but asks first if it has a block set down.
import extra/term_ui as ui
import ./app { App }
import ./game { Game }
import ./question

const words = "Start this puzzle again? Press y to clear the box, or n to go on."

pub fn request(edit app: App) {
  claim if (old app).game().board.placed.size > 0 {
    app.asks_to_restart and app.games == old app.games
  } else {
    Game.restart called
  }

  if app.game().board.placed.is_empty() { app.game().restart() } else { app.asks_to_restart = true }
}

pub fn dialog(edit is_open: Bool, edit game: Game) {
  claim before Game.restart(_) { ui.is_pressed(:char('y'), :plain, _) returned true }

  question.ask("Start again", words, edit is_open, () => game.restart())
}
