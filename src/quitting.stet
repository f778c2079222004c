// Ends the program when the player wants to, but asks first if that would lose any progress.
import extra/term_ui as ui
import ./app { App }

const question = "Quit and lose your progress? Press y to quit, or n to go on."

pub fn request(edit app: App) {
  claim app.games == old app.games
  claim if app.games.any(game => game.board.placed.size > 0) {
    app.asks_to_quit and ui.quit never called
  } else {
    ui.quit called
  }

  if app.has_block_down() { app.asks_to_quit = true } else { ui.quit() }
}

// Draw this last, so that it's on top and takes all the keys.
pub fn dialog(edit is_open: Bool) {
  claim before ui.quit() { ui.is_pressed(:char('y'), :plain, _) returned true }

  ui.dialog("quit", "Quit", width: :fit, () => {
    ui.text(question)
    if ui.is_pressed(:char('y')) { ui.quit() }
    if ui.is_pressed(:char('n')) { is_open = false }
    if ui.is_pressed(:escape) { is_open = false }

    // No other key does anything here, and Ctrl-Z would suspend the program if it weren't taken.
    _ = ui.is_pressed(:char('z'), mods: :ctrl)
  })
}
