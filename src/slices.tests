import ./space { Turn }

fn drawn(board: Board, selected: Size, size: (Int, Int), suggested: Suggestion? = none) -> Text {
  var frame = Frame(size)
  draw(edit frame, board, selected, suggested)
  frame.text().lines().map(line => line.trim_end()).join("\n")
}

test "z runs across the grid and w down it, and an overlap is crossed out" {
  var board = puzzles.all[1].deal()
  board.set_down(0)
  expect drawn(board, 1, (21, 9)) == """
          z=1      z=2
        ┌──────┐ ┌──────┐
    w=1 │ A [×]│ │ A  · │
        │[B][×]│ │ ·  · │
        └──────┘ └──────┘
        ┌──────┐ ┌──────┐
    w=2 │ ·  · │ │ ·  · │
        │ · [B]│ │ ·  · │
        └──────┘ └──────┘
    """
}

test "with more room the cells grow, and the outline joins up" {
  expect drawn(puzzles.all[0].deal(), 0, (39, 7)) == """
               z=1               z=2
        ┌───────────────┐ ┌───────────────┐
        │┏━A━━━━A━┓  ·  │ │  ·    ·    ·  │
    w=1 │┃   ┏━━━━┛     │ │               │
        │┃ A ┃  ·    ·  │ │  ·    ·    ·  │
        │┗━━━┛          │ │               │
        └───────────────┘ └───────────────┘
    """
}

test "the part of a block that sticks out is drawn beyond the box" {
  var board = puzzles.all[0].deal()
  board.turn(0, Turn { plane: :yw })
  expect drawn(board, 0, (27, 9)).trim_end() == """
            z=1         z=2
        ┌─────────┐ ┌─────────┐
    w=1 │[A][A] · │ │ ·  ·  · │
        │ ·  ·  · │ │ ·  ·  · │
        └─────────┘ └─────────┘

         [!]
    """
}

test "a hint's cells are shaded, and show through the outline" {
  puzzle = puzzles.all[0]
  suggested = Suggestion { index: 1, target: puzzle.solution()[1] }
  expect drawn(puzzle.deal(), 1, (27, 5), suggested) == """
            z=1         z=2
        ┌─────────┐ ┌─────────┐
    w=1 │ · [B]░◆░│ │ · [B]░◆░│
        │[B][◆]░◆░│ │ ·  ·  · │
        └─────────┘ └─────────┘
    """
}

test "a full box has no outline" {
  puzzle = puzzles.all[0]
  var board = Board(puzzle.deal().size, puzzle.solution())
  for index in 0..3 { board.set_down(index) }
  expect drawn(board, 2, (27, 5)) == """
            z=1         z=2
        ┌─────────┐ ┌─────────┐
    w=1 │ A  A  B │ │ C  C  B │
        │ A  B  B │ │ C  C  C │
        └─────────┘ └─────────┘
    """
}

test "a frame that's too small says so" {
  expect drawn(puzzles.all[1].deal(), 0, (30, 8)).trim() == "Make the terminal larger."
}

test "an overlap has a style of its own" {
  var board = puzzles.all[1].deal()
  board.set_down(0)
  expect look_of(board, 1, none, Point(1, 0, 0, 0)) == Look { mark: '×', style: overlap_style }
}

test "every block fits in the room that 80 by 24 leaves, however it's turned" {
  board = each(puzzles.all).deal()
  for shape in board.blocks.flat_map(block => block.shapes()) {
    expect largest_layout(span_of(board, Block(shape)), 55, 19) is not none
  }
}
