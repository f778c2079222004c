const bar = Block([Point(0, 0, 0, 0), Point(1, 0, 0, 0), Point(2, 0, 0, 0)])

fn four_bars() -> Board { Board(Point(3, 1, 2, 2), [bar, bar, bar, bar]) }

test "a block slides one cell at a time, and stops at the walls" {
  axis = each(Axis.all)
  var board = Board(Point(3, 3, 3, 3), [Block([space.origin])])
  for (is_backward, expected) in [(true, 0), (false, 1), (false, 2), (false, 2), (true, 1)] {
    board.slide(0, axis, is_backward)
    expect board.blocks[0].corner() == axis.step(expected)
  }
}

test "a block can turn where it doesn't fit, but can't be set down there" {
  var board = four_bars()
  board.turn(0, Turn { plane: :xw })
  expect board.blocks[0].extent() == Point(1, 1, 1, 3)
  expect board.set_down(0) fails :sticks_out
}

test "a placed block is in the way until it's lifted" {
  var board = four_bars()
  board.set_down(0)
  expect board.set_down(1) fails :overlaps
  expect board.owner(space.origin) == 0 and board.loose() == [1, 2, 3]
  board.lift(0)
  board.set_down(1)
  expect board.owner(space.origin) == 1 and board.placed == [1]
}

test "the box is full only after the last block" {
  var board = four_bars()
  for index, corner in space.cells_in(Point(1, 1, 2, 2)) {
    expect not board.is_full()
    expect board.steer(index, bar.moved(corner))
    board.set_down(index)
  }

  expect board.is_full()
}

test "a block can't be steered into another shape, out of the box, or once it's placed" {
  var board = four_bars()
  expect not board.steer(0, Block([Point(0, 0, 0, 0), Point(1, 0, 0, 0), Point(1, 0, 1, 0)]))
  expect not board.steer(0, bar.moved(Point(0, 1, 0, 0)))
  board.set_down(0)
  expect board.steer(0, bar) and not board.steer(0, bar.moved(Point(0, 0, 1, 0)))
}

test "a block can be steered back from wherever turns have left it" (turns: List<Turn>) {
  hook = Block(bar.cells + [Point(2, 0, 1, 0), Point(2, 0, 1, 1)])
  var board = Board(Point(3, 1, 2, 2), [hook])
  for turn in turns { board.turn(0, turn) }
  expect board.steer(0, hook)
}
