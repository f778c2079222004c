// One puzzle as it's being played. This module knows nothing about keys or the screen.
import ./board { Board }
import ./space { Axis, Turn }

pub type Game { pub readonly board: Board, pub readonly selected: Size = 0 }
  claim @selected < @board.blocks.size

pub fn Game.new(board: Board) -> Game {
  require board.blocks.size > 0

  Game { board }
}

// Does nothing if the puzzle has no such block.
pub fn Game.pick(edit self, index: Size) {
  if index < @board.blocks.size { @selected = index }
}

pub fn Game.pick_next(edit self, is_backward: Bool) {
  step = if is_backward { -1 } else { 1 }
  @selected = (@selected + step).floor_mod(@board.blocks.size)
}

pub fn Game.slide(edit self, axis: Axis, is_backward: Bool) {
  @board.slide(@selected, axis, is_backward)
}

pub fn Game.turn(edit self, turn: Turn) { @board.turn(@selected, turn) }

// Sets the selected block down and picks the next loose one, or lifts it if it's already down.
pub fn Game.set_down_or_lift(edit self) {
  if @board.is_placed(@selected) { return @lift(@selected) }

  // The screen already says why a block doesn't fit, so a refusal needs no message.
  @board.set_down(@selected) catch _ { return }
  loose = @board.loose()
  if (loose.first_where(index => index > @selected) else loose.first()) is some(next) {
    @pick(next)
  }
}

// Lifts the block that was set down last.
pub fn Game.take_back(edit self) {
  if @board.placed.last() is some(latest) { @lift(latest) }
}

fn Game.lift(edit self, index: Size) {
  @board.lift(index)
  @pick(index)
}
