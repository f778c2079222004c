// Saves and ends the program when the player wants to, but asks first if progress would be lost.
import extra/term_ui as ui
import ./autosave
import ./question { Question }
import ./view_state { ViewState }

const words = "Quit and lose your progress? Press y to quit, or n to go on."

pub fn request(edit state: ViewState) {
  claim state.app.games == old state.app.games
  claim autosave.save_now.calls.size == 1
  claim before autosave.save_now(position) { position == (old state.app).position() }
  claim if autosave.save_now returned false
      and state.app.games.any(game => game.board.placed.size > 0 or game.is_solved) {
    state.question == :quit and ui.quit never called
  } else {
    ui.quit called
  }

  is_saved = autosave.save_now(state.app.position())
  if not is_saved and state.app.has_progress() { state.question = :quit } else { ui.quit() }
}

pub fn dialog(edit asked: Question?) {
  claim before ui.quit() { ui.is_pressed(:char('y'), :plain, _) returned true }

  question.ask("Quit", words, edit asked, () => ui.quit())
}
