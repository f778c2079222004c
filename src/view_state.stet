// The games, and what the screen is showing on top of them.
import ./app { App }
import ./question { Question }
import ./store { Notice }

pub data ViewState { app: App, notice: Notice?, shows_help: Bool, question: Question? }

pub fn ViewState.new(app: App, notice: Notice? = none) -> ViewState {
  // A sitting begins with the game that was opened, and with no help page or question.
  claim result.app == app and not result.shows_help and result.question is none

  ViewState { app, notice, shows_help: false, question: none }
}
