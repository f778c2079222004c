// What each key does.
import extra/term_ui as ui
import extra/tui { Event, Key }
import ./autosave
import ./game { Game }
import ./puzzles
import ./quitting
import ./restarting
import ./space { Axis, Plane, Turn }
import ./view_state { ViewState }

// Each slide's key, and how the screen writes it.
table slide_key(axis: Axis, is_backward: Bool) -> (Key, Char) {
  :x | true  => (:left, '←')
  :x | false => (:right, '→')
  :y | true  => (:up, '↑')
  :y | false => (:down, '↓')
  :z | true  => letter_key('a')
  :z | false => letter_key('d')
  :w | true  => letter_key('w')
  :w | false => letter_key('s')
}

fn letter_key(letter: Char) -> (Key, Char) { (:char(letter), letter) }

pub fn slide_label(axis: Axis, is_backward: Bool) -> Char { slide_key(axis, is_backward).1 }

// The backward keys are Shift and the same digit on a US keyboard.
pub table turn_key(plane: Plane, is_backward: Bool) -> Char {
  :xy | false => '1'
  :xz | false => '2'
  :xw | false => '3'
  :yz | false => '4'
  :yw | false => '5'
  :zw | false => '6'
  :xy | true  => '!'
  :xz | true  => '@'
  :xw | true  => '#'
  :yz | true  => '$'
  :yw | true  => '%'
  :zw | true  => '^'
}

pub fn handle(edit state: ViewState) {
  // These share one hook, since each hook makes every key slower. The key is then passed on.
  ui.intercept_keys(event => {
    state.dismiss_damage()
    save_before_suspending(event)
    false
  })

  play(edit state.app.game())
  if ui.is_pressed(:char('h')) { state.app.ask_for_hint(ui.elapsed()) }
  if ui.is_pressed(:char('n')) { state.app.open_next(is_backward: false, now: ui.elapsed()) }
  if ui.is_pressed(:char('p')) { state.app.open_next(is_backward: true, now: ui.elapsed()) }
  if ui.is_pressed(:char('r')) { restarting.request(edit state) }
  if ui.is_pressed(:char('?')) { state.shows_help = true }
  if ui.is_pressed(:char('q')) { quitting.request(edit state) }
}

// Nothing can be saved while the program is suspended.
fn save_before_suspending(event: Event) {
  if event is :key(:char('z'), :ctrl) { autosave.catch_up() }
}

fn play(edit game: Game) {
  for axis in Axis.all {
    for is_backward in [true, false] {
      (key, _) = slide_key(axis, is_backward)
      if ui.is_pressed(key) { game.slide(axis, is_backward) }
    }
  }

  for turn in space.all_turns {
    if ui.is_pressed(:char(turn_key(turn.plane, turn.is_backward))) { game.turn(turn) }
  }

  // A British keyboard has these in place of @ and #.
  if ui.is_pressed(:char('"')) { game.turn(Turn { plane: :xz, is_backward: true }) }
  if ui.is_pressed(:char('£')) { game.turn(Turn { plane: :xw, is_backward: true }) }

  if ui.is_pressed(:tab) { game.pick_next(is_backward: false) }
  if ui.is_pressed(:tab, mods: :shift) { game.pick_next(is_backward: true) }
  for index in 0..game.board.blocks.size {
    if ui.is_pressed(:char(puzzles.letter(index))) { game.pick(index) }
  }

  if ui.is_pressed(:char(' ')) { game.set_down_or_lift() }
  if ui.is_pressed(:enter) { game.set_down_or_lift() }
  if ui.is_pressed(:char('u')) { game.take_back() }
  if ui.is_pressed(:char('f')) { game.follow_hint() }
}
