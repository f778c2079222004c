// Saves and ends the program when the player wants to, but asks first if progress would be lost.
import extra/term_ui as ui
import ./app { App }
import ./autosave
import ./question

const words = "Quit and lose your progress? Press y to quit, or n to go on."

pub fn request(edit app: App) {
  claim app.games == old app.games
  claim autosave.save_now.calls.size == 1
  claim before autosave.save_now(position) { position == (old app).position() }
  claim if autosave.save_now returned false
      and app.games.any(game => game.board.placed.size > 0 or game.is_solved) {
    app.asks_to_quit and ui.quit never called
  } else {
    ui.quit called
  }

  is_saved = autosave.save_now(app.position())
  if not is_saved and app.has_progress() { app.asks_to_quit = true } else { ui.quit() }
}

pub fn dialog(edit is_open: Bool) {
  claim before ui.quit() { ui.is_pressed(:char('y'), :plain, _) returned true }

  question.ask("Quit", words, edit is_open, () => ui.quit())
}
