// What each key does.
import extra/term_ui as ui
import ./autosave
import ./game { Game }
import ./puzzles
import ./quitting
import ./restarting
import ./space { Plane, Turn }
import ./view_state { ViewState }

// The backward keys are Shift and the same digit on a US keyboard.
pub table turn_key(plane: Plane, is_backward: Bool) -> Char {
  :xy | false => '1'
  :xz | false => '2'
  :xw | false => '3'
  :yz | false => '4'
  :yw | false => '5'
  :zw | false => '6'
  :xy | true  => '!'
  :xz | true  => '@'
  :xw | true  => '#'
  :yz | true  => '$'
  :yw | true  => '%'
  :zw | true  => '^'
}

pub fn handle(edit state: ViewState) {
  dismiss_damage_at_any_key(edit state)
  save_before_suspending()
  play(edit state.app.game())
  if ui.is_pressed(:char('h')) { state.app.ask_for_hint(ui.elapsed()) }
  if ui.is_pressed(:char('n')) { state.app.open_next(is_backward: false, now: ui.elapsed()) }
  if ui.is_pressed(:char('p')) { state.app.open_next(is_backward: true, now: ui.elapsed()) }
  if ui.is_pressed(:char('r')) { restarting.request(edit state) }
  if ui.is_pressed(:char('?')) { state.shows_help = true }
  if ui.is_pressed(:char('q')) { quitting.request(edit state) }
}

// The words about damage hide the advice and any hint, so they last only until the first key. That
// key still does its usual job.
fn dismiss_damage_at_any_key(edit state: ViewState) {
  ui.intercept_keys(_ => {
    if state.notice == :was_set_aside { state.notice = none }
    false
  })
}

// Nothing can be saved while the program is suspended. Ctrl-Z is passed on, and suspends it.
fn save_before_suspending() {
  ui.intercept_keys(event => {
    if event is :key(:char('z'), :ctrl) { autosave.catch_up() }
    false
  })
}

fn play(edit game: Game) {
  if ui.is_pressed(:left) { game.slide(:x, is_backward: true) }
  if ui.is_pressed(:right) { game.slide(:x, is_backward: false) }
  if ui.is_pressed(:up) { game.slide(:y, is_backward: true) }
  if ui.is_pressed(:down) { game.slide(:y, is_backward: false) }
  if ui.is_pressed(:char('a')) { game.slide(:z, is_backward: true) }
  if ui.is_pressed(:char('d')) { game.slide(:z, is_backward: false) }
  if ui.is_pressed(:char('w')) { game.slide(:w, is_backward: true) }
  if ui.is_pressed(:char('s')) { game.slide(:w, is_backward: false) }
  for turn in space.all_turns {
    if ui.is_pressed(:char(turn_key(turn.plane, turn.is_backward))) { game.turn(turn) }
  }

  // A British keyboard has these in place of @ and #.
  if ui.is_pressed(:char('"')) { game.turn(Turn { plane: :xz, is_backward: true }) }
  if ui.is_pressed(:char('£')) { game.turn(Turn { plane: :xw, is_backward: true }) }

  if ui.is_pressed(:tab) { game.pick_next(is_backward: false) }
  if ui.is_pressed(:tab, mods: :shift) { game.pick_next(is_backward: true) }
  for index in 0..game.board.blocks.size {
    if ui.is_pressed(:char(puzzles.letter(index))) { game.pick(index) }
  }

  if ui.is_pressed(:char(' ')) { game.set_down_or_lift() }
  if ui.is_pressed(:enter) { game.set_down_or_lift() }
  if ui.is_pressed(:char('u')) { game.take_back() }
  if ui.is_pressed(:char('f')) { game.follow_hint() }
}
