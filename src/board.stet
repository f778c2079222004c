// The box and its blocks, with the moves that the player has. A block is known by its index.
import ./block { Block, are_on_same_cells, is_congruent, is_reachable }
import ./space { Axis, Point, Turn }

pub type Board {
  pub readonly size: Point,
  // The blocks as the puzzle gave them.
  pub readonly dealt: List<Block>,
  // Where each block is now. One that isn't placed hovers, and takes up no room.
  pub readonly blocks: List<Block>,
  // The blocks that have been set down, oldest first.
  pub readonly placed: List<Size>,
}
  // No block is ever lost, bent or mirrored.
  claim @blocks.size == @dealt.size and every i, block in @blocks { is_congruent(@dealt[i], block) }
  // However it's been turned, it's in an orientation that the search tries.
  claim every i, block in @blocks { is_reachable(@dealt[i], block) }
  // What's been set down is inside the box.
  claim every index in @placed {
    index < @blocks.size and every cell in @blocks[index].cells { cell.is_inside(@size) }
  }
  // No cell holds two blocks.
  claim every a in @placed {
    every b in @placed {
      a == b or every cell in @blocks[a].cells { not @blocks[b].cells.has(cell) }
    }
  }
  // No block is listed twice, so taking back the last one leaves all the others.
  claim @placed.all_distinct(index => index)
  // No method moves a block that's set down, so each one's own claims only say what else it keeps.
  claim every method { moves_no_placed(old self, self) }

pub type Refusal = sticks_out | overlaps

// Whatever was set down on `before` is still set down on `after`, in the same cells of the same
// box.
pub spec fn keeps_placed(before: Board, after: Board) -> Bool {
  after.size == before.size and after.dealt == before.dealt and every index in before.placed {
    after.placed.has(index) and after.blocks[index] == before.blocks[index]
  }
}

// Whatever was set down on `before` is in the same cells of the same box, though it may be lifted.
pub spec fn moves_no_placed(before: Board, after: Board) -> Bool {
  after.size == before.size
    and after.dealt == before.dealt
    and every index in before.placed { after.blocks[index] == before.blocks[index] }
}

// Every block but this one is where it was.
pub spec fn moves_only(before: Board, after: Board, index: Size) -> Bool {
  after.blocks.size == before.blocks.size
    and every other, block in before.blocks { other == index or after.blocks[other] == block }
}

// The boards differ at most in which blocks are set down.
pub spec fn moves_nothing(before: Board, after: Board) -> Bool {
  after.size == before.size and after.dealt == before.dealt and after.blocks == before.blocks
}

// Every cell of this block is in the box, and isn't in any other block that's set down.
pub spec fn is_on_free_cells(board: Board, index: Size) -> Bool {
  require index < board.blocks.size

  every cell in board.blocks[index].cells {
    cell.is_inside(board.size)
      and every other in board.placed { other == index or not board.blocks[other].cells.has(cell) }
  }
}

// `end` is a full box that has every block in it, and has kept those that are set down on `board`.
pub spec fn is_finish_of(end: Board, board: Board) -> Bool {
  opaque
  keeps_placed(board, end)
    and every index in 0..end.blocks.size { end.placed.has(index) }
    and is_filled(end)
}

pub spec fn is_filled(board: Board) -> Bool {
  every cell: Point {
    if cell.is_inside(board.size) {
      any index in board.placed { board.blocks[index].cells.has(cell) }
    }
  }
}

// Something has to come out. Whatever the player's moves lead to is a Board, so this covers every
// way to play on.
pub spec fn is_hopeless(board: Board) -> Bool {
  opaque
  every end: Board { not is_finish_of(end, board) }
}

// Some full box has this block on the cells that it has now, whichever way round.
pub spec fn can_stay(board: Board, index: Size) -> Bool {
  opaque
  index < board.blocks.size and any end: Board {
    is_finish_of(end, board) and are_on_same_cells(end.blocks[index], board.blocks[index])
  }
}

pub proof fn staying_is_on_free_cells(board: Board, index: Size) {
  require index < board.blocks.size
  claim if can_stay(board, index) { is_on_free_cells(board, index) }

  prove every end: Board {
    if is_finish_of(end, board) and are_on_same_cells(end.blocks[index], board.blocks[index]) {
      is_on_free_cells(board, index)
    }
  } by {
    prove every cell in board.blocks[index].cells { end.blocks[index].cells.has(cell) }
    prove is_on_free_cells(end, index)
  }
}

// Setting down a block that can stay leaves a way to a full box. `tried` is the board after that.
pub proof fn staying_is_not_hopeless(board: Board, tried: Board, index: Size) {
  require index < board.blocks.size, moves_nothing(board, tried)
  require every other in tried.placed { other == index or board.placed.has(other) }
  claim if can_stay(board, index) { not is_hopeless(tried) }

  // The full box stays full if the block is put on its cells the way round that it is now.
  prove every end: Board {
    if is_finish_of(end, board) and are_on_same_cells(end.blocks[index], board.blocks[index]) {
      not is_hopeless(tried)
    }
  } by {
    prove is_finish_of(with_block(end, index, board.blocks[index]), tried)
  }
}

spec fn with_block(board: Board, index: Size, block: Block) -> Board {
  require index < board.blocks.size and are_on_same_cells(board.blocks[index], block)
  require is_congruent(board.dealt[index], block) and is_reachable(board.dealt[index], block)

  var blocks = board.blocks
  blocks[index] = block
  Board { ..board, blocks }
}

pub fn Board.new(size: Point, blocks: [Block]) -> Board {
  Board { size, dealt: blocks, blocks, placed: [] }
}

// The same puzzle with its blocks in these places, and these set down in this order. Returns none
// if no play leads to that.
pub fn Board.restored(self, blocks: [Block], placed: [Size]) -> Board? {
  claim if result is some(board) {
    board.size == @size
      and board.dealt == @dealt
      and board.blocks == blocks
      and board.placed == placed
  }

  if blocks.size != @dealt.size { return none }
  for index, block in blocks {
    if not @dealt[index].can_become(block, @size) { return none }
  }

  var board = Board { size: @size, dealt: @dealt, blocks, placed: [] }
  for index in placed {
    if index >= blocks.size or board.is_placed(index) { return none }
    board.set_down(index) catch _ { return none }
  }

  board
}

pub fn Board.is_placed(self, index: Size) -> Bool { @placed.has(index) }

// The blocks that aren't set down.
pub fn Board.loose(self) -> List<Size> {
  claim every index: Size {
    result.has(index) == (index < @blocks.size and not @placed.has(index))
  }

  claim result.is_sorted()

  var loose = List<Size>()
  for index in 0..@blocks.size {
    if not @is_placed(index) { loose.push(index) }
  }

  loose
}

// The placed block that fills this cell.
pub fn Board.owner(self, cell: Point) -> Size? {
  claim match result {
    some(index) => @placed.has(index) and @blocks[index].cells.has(cell)
    none => every index in @placed { not @blocks[index].cells.has(cell) }
  }

  @placed.first_where(index => @blocks[index].cells.has(cell))
}

pub fn Board.is_full(self) -> Bool {
  claim result == is_filled(self)

  space.cells_in(@size).all(cell => @owner(cell) is not none)
}

// Slides a loose block by one cell, unless it's against the wall.
pub fn Board.slide(edit self, index: Size, axis: Axis, is_backward: Bool) {
  require index < @blocks.size
  claim @placed == old @placed
  claim moves_only(old self, self, index)

  if @is_placed(index) { return }
  step = axis.step(if is_backward { -1 } else { 1 })
  @blocks[index] = @blocks[index].moved(step).nudged_into(@size)
}

// Turns a loose block. The walls never stop a turn, so every orientation is always within reach.
pub fn Board.turn(edit self, index: Size, turn: Turn) {
  require index < @blocks.size
  claim @placed == old @placed
  claim moves_only(old self, self, index)

  if @is_placed(index) { return }
  @blocks[index] = @blocks[index].turned(turn).nudged_into(@size)
}

// Why this block can't be set down where it is.
pub fn Board.refusal(self, index: Size) -> Refusal? {
  require index < @blocks.size

  held = @blocks[index]
  if not held.is_inside(@size) { return :sticks_out }
  if @placed.any(other => other != index and held.overlaps(@blocks[other])) { return :overlaps }
  none
}

pub fn Board.set_down(edit self, index: Size) {
  require index < @blocks.size
  claim @blocks == old @blocks

  // A block can always be set down on free cells.
  claim succeeds == is_on_free_cells(old self, index)
  claim @placed
    == if fails or (old @placed).has(index) { old @placed } else { old @placed + [index] }

  if @refusal(index) is some(reason) { fail reason }
  @placed.push_unique(index)
}

// Takes a block out. It hovers where it was.
pub fn Board.lift(edit self, index: Size) {
  claim moves_nothing(old self, self)
  claim @placed == (old @placed).filter(other => other != index)

  @placed.retain(other => other != index)
}

// Brings a loose block to the cells of `target` by the player's own turns and slides. Returns
// whether the block is on those cells now.
pub fn Board.steer(edit self, index: Size, target: Block) -> Bool {
  require index < @blocks.size
  claim @placed == old @placed
  claim moves_only(old self, self, index)
  claim if result { are_on_same_cells(@blocks[index], target) }

  shape = target.shape()
  turns = @blocks[index].turns_to(shape) else return false
  for turn in turns { @turn(index, turn) }

  gap = target.corner().minus(@blocks[index].corner())
  for axis in Axis.all {
    for _ in 0..gap.along(axis).abs() { @slide(index, axis, gap.along(axis) < 0) }
  }

  @blocks[index].has_cells_of(target)
}
