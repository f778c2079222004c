// Compares the screen with a plain model of the box, after every key.
import ./contrast { faint_text }
import ./game { Game }
import ./player { Player }
import ./puzzles { letter }
import ./screen_reader { marks_on }
import ./space { Point }
import ./typing { Moves }

// A plain model of a box: the cells of each block that's set down, oldest first.
type Packed = List<(Size, List<Point>)>

fn filler_of(packed: Packed, cell: Point) -> Size? {
  packed.first_where(((_, cells)) => cells.has(cell))?.0
}

fn packed_after(packed: Packed, typed: Str, before: Game) -> Packed {
  if typed == "u" { return copy packed.first_items(max(packed.size - 1, 0)) }
  if typed is not " " | "\r" { return packed }
  others = packed.filter(((index, _)) => index != before.selected)
  if others.size < packed.size { return others }
  held = before.board.blocks[before.selected].cells
  fits = held.all(cell => cell.is_inside(before.board.size) and filler_of(packed, cell) is none)
  if fits { packed + [(before.selected, held)] } else { packed }
}

fn expected_mark(packed: Packed, game: Game, cell: Point) -> Char {
  if game.suggestion() is some(hinted) and hinted.target.cells.has(cell) { return '◆' }
  is_held = game.board.blocks[game.selected].cells.has(cell)
  match filler_of(packed, cell) {
    some(index) => if is_held and index != game.selected { '×' } else { letter(index) }
    none => if is_held { letter(game.selected) } else { '·' }
  }
}

// Types one key, and checks the screen against the model.
fn Player.press_beside(edit self, edit packed: Packed, typed: Str) {
  before = copy @game()
  screen = if typed == "h" { @wait_for_hint(frame_time: 2s) } else { @press(typed) }
  expect faint_text(@frame()) == []
  earlier = replace(edit packed, packed_after(packed, typed, before))
  game = @game()
  marks = marks_on(screen, game.board.size)
  for cell, mark in marks { expect mark == expected_mark(packed, game, cell) }
  expect screen.contains("is full") == marks.all((cell, _) => filler_of(packed, cell) is not none)
  has_no_plan = game.hint?.plan is none
  expect screen.contains("has to come") == (has_no_plan and game.hint?.status is some(:settled))
  expect screen.contains("out of time") == (has_no_plan and game.hint?.status is some(:out_of_time))
  expect packed == earlier or game.hint is none
  expect game.suggestion()?.target.cells.all(cell => filler_of(packed, cell) is none) else true
}

// Random keys seldom fill much of a box, so hints first take the play part of the way.
test "after any keys, the screen agrees with a plain model" (number: u8, start: u8, moves: Moves) {
  set_time_limit(120s)
  var player = Player(), packed: Packed = []
  _ = player.press("p".repeat(1 + number % puzzles.all.size))
  count = player.block_count()
  for _ in 0..count - start % (count + 1) {
    for typed in ["h", "f", " "] { player.press_beside(edit packed, typed) }
  }

  for move in moves { player.press_beside(edit packed, move.typed()) }
}

test "each block of a full box is lifted and put back, and then all are taken back" {
  set_time_limit(120s)
  var player = Player(), packed: Packed = []
  _ = player.press("n".repeat(each(0..puzzles.all.size)))
  key = each(" ", "\r")
  count = player.block_count()
  for _ in 0..count {
    for typed in ["h", "f", key] { player.press_beside(edit packed, typed) }
  }

  for index in reverse 0..count {
    for typed in ["{letter(index)}", "d", "1", key, key] { player.press_beside(edit packed, typed) }
  }

  expect packed.size == count
  for _ in 0..=count { player.press_beside(edit packed, "u") }
  expect packed.is_empty()
}
