import ./mirror { mirrored }

fn titled(title: Str) -> Puzzle {
  all.first_where(puzzle => puzzle.title == title) else panic("there's no such puzzle")
}

// Tries every way to slide the blocks from `index` on into the box, without turning any.
fn fills_by_sliding(board: Board, index: Size) -> Bool {
  if index == board.blocks.size { return board.is_full() }
  space.cells_in(board.size).any(corner => {
    var next = copy board
    if not next.steer(index, board.dealt[index].moved(corner)) { return false }
    next.set_down(index) catch _ { return false }
    fills_by_sliding(next, index + 1)
  })
}

test "the player's moves fill every box, with no block left over" {
  puzzle = each(all)
  var board = puzzle.deal()
  for index, target in puzzle.solution() {
    expect board.steer(index, target)
    board.set_down(index)
  }

  expect board.is_full() and board.loose().is_empty()
}

test "every block is in one piece, and starts inside the box" {
  board = each(all).deal()
  for block in board.blocks {
    expect block.is_inside(board.size)
    var joined = Set.of([block.cells[0]])
    for _ in block.cells {
      for cell in block.cells {
        touches = space.Axis.all.any(axis => {
          joined.has(cell.plus(axis.step(1))) or joined.has(cell.plus(axis.step(-1)))
        })

        if touches { joined.add(cell) }
      }
    }

    expect joined.size == block.cells.size
  }
}

test "the first two puzzles need no turns, and the next four do" {
  index = each(0..6)
  expect fills_by_sliding(all[index].deal(), 0) == (index < 2)
}

test "the advice for Through the Mirror works for either screw" {
  var board = titled("Through the Mirror").deal()
  expect board.blocks[0].turns_to(board.blocks[1].shape()) is some(before)
    and before.any(turn => turn.plane.to == :w)
  index = each(0..2)
  board.turn(index, Turn { plane: :xw })
  board.turn(index, Turn { plane: :xw })
  expect board.blocks[0].turns_to(board.blocks[1].shape()) is some(after)
    and after.all(turn => turn.plane.to != :w)
}

test "Left and Right has true mirror twins" {
  blocks = titled("Left and Right").deal().blocks
  expect blocks[0].turns_to(blocks[3].shape()) is none
  expect mirrored(blocks[0]).turns_to(blocks[3].shape()) is not none
}
