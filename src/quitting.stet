// Ends the program when the player wants to, but asks first if that would lose any progress.
import extra/term_ui as ui
import ./app { App }
import ./question

const words = "Quit and lose your progress? Press y to quit, or n to go on."

pub fn request(edit app: App) {
  claim app.games == old app.games
  claim if app.games.any(game => game.board.placed.size > 0) {
    app.asks_to_quit and ui.quit never called
  } else {
    ui.quit called
  }

  if app.has_block_down() { app.asks_to_quit = true } else { ui.quit() }
}

pub fn dialog(edit is_open: Bool) {
  claim before ui.quit() { ui.is_pressed(:char('y'), :plain, _) returned true }

  question.ask("Quit", words, edit is_open, () => ui.quit())
}
