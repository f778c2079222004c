// A question that has to be answered before play goes on.
import extra/term_ui as ui

pub type Question = quit | restart

// Calls `on_yes` at y, and closes at y, n or Esc. Draw this last, so that it's on top and takes all
// the keys.
pub fn ask(title: Str, words: Str, edit asked: Question?, on_yes: fn()) {
  ui.dialog(title, title, width: :fit, () => {
    ui.text(words)
    if ui.is_pressed(:char('y')) {
      asked = none
      on_yes()
    }

    if ui.is_pressed(:char('n')) { asked = none }
    if ui.is_pressed(:escape) { asked = none }

    // No other key does anything here, and Ctrl-Z would suspend the program if it weren't taken.
    _ = ui.is_pressed(:char('z'), mods: :ctrl)
  })
}
