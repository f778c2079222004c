// Draws the box as a grid of flat slices, as large as the frame allows.
import extra/tui { Frame, Style }
import ./block { Block }
import ./board { Board }
import ./game { Suggestion }
import ./puzzles { letter }
import ./space { Point }
import ./styles { bad, line_style, muted, overlap_style, solid_style, strong }

// The columns at the left for the labels of w. The labels of z take one row at the top.
const label_columns = 4

// Cells any taller than this only make the box harder to take in.
const max_cell_rows = 5

// `span` is the cells that are drawn, which is more than the box if the held block sticks out.
type Layout { span: Point, cell_rows: Int, left: Int = 0, top: Int = 0 }

// A character is about twice as tall as it's wide, and an odd width has a middle.
fn Layout.cell_columns(self) -> Int { 2 * @cell_rows + 1 }

// A slice has a wall on each side, and a blank column before the next one.
fn Layout.slice_columns(self) -> Int { @span.x * @cell_columns() + 3 }
fn Layout.slice_rows(self) -> Int { @span.y * @cell_rows + 2 }
fn Layout.columns(self) -> Int { label_columns + @span.z * @slice_columns() - 1 }
fn Layout.rows(self) -> Int { 1 + @span.w * @slice_rows() }

// The column and row of a cell's top left character.
fn Layout.position(self, cell: Point) -> (Int, Int) {
  column = @left + label_columns + cell.z * @slice_columns() + 1 + cell.x * @cell_columns()
  (column, @top + 1 + cell.w * @slice_rows() + 1 + cell.y * @cell_rows)
}

fn span_of(board: Board, held: Block) -> Point {
  extent = held.extent()
  Point.from_axes(axis => max(board.size.along(axis), extent.along(axis)))
}

fn largest_layout(span: Point, columns: Int, rows: Int) -> Layout? {
  for cell_rows in reverse 1..=max_cell_rows {
    layout = Layout { span, cell_rows }
    (spare_columns, spare_rows) = (columns - layout.columns(), rows - layout.rows())
    if spare_columns >= 0 and spare_rows >= 0 {
      return Layout { ..layout, left: spare_columns / 2, top: spare_rows / 2 }
    }
  }

  none
}

// Draws the placed blocks as solids, the selected one as an outline, and a hint's cells shaded.
pub fn draw(edit frame: Frame, board: Board, selected: Size, suggested: Suggestion?) {
  held = board.blocks[selected]
  span = span_of(board, held)
  layout = largest_layout(span, frame.columns, frame.rows) else {
    frame.put(0, frame.rows / 2, "Make the terminal larger.", strong)
    return
  }

  draw_walls(edit frame, layout, board.size)
  outlined = if board.is_full() { none } else { some(held) }
  for cell in space.cells_in(span) {
    look = look_of(board, selected, suggested, cell) else continue
    draw_cell(edit frame, layout, cell, look, outlined)
  }
}

fn draw_walls(edit frame: Frame, layout: Layout, size: Point) {
  (columns, rows) = (size.x * layout.cell_columns(), size.y * layout.cell_rows)
  line = "─".repeat(Size(columns))
  for slice in space.cells_in(Point { ..size, x: 1, y: 1 }) {
    (left, top) = layout.position(slice)
    if slice.w == 0 {
      frame.put(left + (columns - 3) / 2, top - 2, "z={slice.z + 1}", muted)
    }

    if slice.z == 0 {
      frame.put(layout.left, top + (rows - 1) / 2, "w={slice.w + 1}", muted)
    }

    frame.put(left - 1, top - 1, "┌{line}┐", muted)
    frame.put(left - 1, top + rows, "└{line}┘", muted)
    for row in top..top + rows {
      frame.put(left - 1, row, "│", muted)
      frame.put(left + columns, row, "│", muted)
    }
  }
}

// `mark` goes in the middle of the cell, and `fill` in the rest of it.
type Look { mark: Char, style: Style, fill: Char = ' ' }

fn look_of(board: Board, selected: Size, suggested: Suggestion?, cell: Point) -> Look? {
  // The cells that are marked as the hint's are just those of the suggestion.
  claim (result?.mark == '◆')
    == (cell.is_inside(board.size) and suggested is some(hinted) and hinted.target.cells.has(cell))

  is_held = board.blocks[selected].cells.has(cell)
  if not cell.is_inside(board.size) {
    return if is_held { Look { mark: '!', style: bad } } else { none }
  }

  if suggested is some(hinted) and hinted.target.cells.has(cell) {
    return Look {
      mark: '◆',
      style: line_style(if is_held { selected } else { hinted.index }),
      fill: '░',
    }
  }

  match board.owner(cell) {
    some(owner) if is_held and owner != selected => Look { mark: '×', style: overlap_style }
    some(owner) => Look { mark: letter(owner), style: solid_style(owner) }
    none if is_held => Look { mark: letter(selected), style: line_style(selected) }
    none => Look { mark: '·', style: muted }
  }
}

fn draw_cell(edit frame: Frame, layout: Layout, cell: Point, look: Look, outlined: Block?) {
  (left, top) = layout.position(cell)
  for row in 0..layout.cell_rows {
    var text = ""
    for column in 0..layout.cell_columns() {
      is_middle = column == layout.cell_columns() / 2 and row == (layout.cell_rows - 1) / 2
      outline = if outlined is some(held) {
        outline_at(layout, held, cell, column, row)
      } else {
        none
      }

      text.push_char(if is_middle { look.mark } else { outline else look.fill })
    }

    frame.put(left, top + row, text, look.style)
  }
}

// The piece of the held block's outline at this character of a cell, if it passes there.
fn outline_at(layout: Layout, held: Block, cell: Point, column: Int, row: Int) -> Char? {
  if not held.cells.has(cell) { return none }
  if layout.cell_rows == 1 {
    return if column == 0 { '[' } else { ']' }
  }

  // The way to the nearest other cell along each direction, or 0 in the middle of this one.
  across = if column == 0 { -1 } else { Int(column == layout.cell_columns() - 1) }
  down = if row == 0 { -1 } else { Int(row == layout.cell_rows - 1) }
  ends_across = not held.cells.has(cell.plus(Point(across, 0, 0, 0)))
  ends_down = not held.cells.has(cell.plus(Point(0, down, 0, 0)))
  ends_diagonally = not held.cells.has(cell.plus(Point(across, down, 0, 0)))
  match (ends_across, ends_down) {
    (true, false) => '┃'
    (false, true) => '━'
    (false, false) if not ends_diagonally => none
    (true, true) => corner(across < 0, down < 0)
    (false, false) => corner(across > 0, down > 0)
  }
}

table corner(goes_right: Bool, goes_down: Bool) -> Char {
  true  | true  => '┏'
  false | true  => '┓'
  true  | false => '┗'
  false | false => '┛'
}
