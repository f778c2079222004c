// The games, and what the screen is showing on top of them.
import ./app { App }
import ./question { Question }
import ./store { Notice }

pub data ViewState { app: App, notice: Notice?, shows_help: Bool, question: Question? }

pub fn ViewState.new(app: App, notice: Notice? = none) -> ViewState {
  // A sitting begins with the game that was opened, and with no help page or question.
  claim result.app == app and not result.shows_help and result.question is none

  ViewState { app, notice, shows_help: false, question: none }
}

// The words about damage hide the advice and any hint, so they last only until the first key. Those
// about another copy stay, since they're true for the whole sitting.
pub fn ViewState.dismiss_damage(edit self) {
  if @notice == :was_set_aside { @notice = none }
}
