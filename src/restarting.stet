// Starts the open puzzle again, but asks first if it has a block set down.
import extra/term_ui as ui
import ./game { Game }
import ./question { Question }
import ./view_state { ViewState }

const words = "Start this puzzle again? Press y to clear the box, or n to go on."

pub fn request(edit state: ViewState) {
  claim if (old state.app).game().board.placed.size > 0 {
    state.question == :restart and state.app.games == old state.app.games
  } else {
    Game.restart called
  }

  if state.app.game().board.placed.is_empty() {
    state.app.game().restart()
  } else {
    state.question = :restart
  }
}

pub fn dialog(edit asked: Question?, edit game: Game) {
  claim before Game.restart(_) { ui.is_pressed(:char('y'), :plain, _) returned true }

  question.ask("Start again", words, edit asked, () => game.restart())
}
