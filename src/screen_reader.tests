// Reads the box and the words back from the text of a whole screen, as a player does. It shares no
// code with the drawing.
import ./space { Point }

// The character in the middle of each cell of a box of this size.
pub fn marks_on(screen: Str, size: Point) -> Map<Point, Char> {
  grid = screen.lines().map(line => line.char_list())
  tops = rows_with(grid, '┌')
  expect tops.size == size.w
  var marks = Map<Point, Char>()
  for w, top in tops {
    lefts = columns_with(grid[top], '┌')
    expect lefts.size == size.z
    cell_rows = (rows_with(grid, '└')[w] - top - 1) / size.y
    for z, left in lefts {
      cell_columns = (columns_with(grid[top], '┐')[z] - left - 1) / size.x
      for y in 0..size.y {
        for x in 0..size.x {
          row = top + 1 + y * cell_rows + (cell_rows - 1) / 2
          marks[Point { x, y, z, w }] = grid[row][left + 1 + x * cell_columns + cell_columns / 2]
        }
      }
    }
  }

  marks
}

pub fn cells_marked(screen: Str, size: Point, wanted: Char) -> Set<Point> {
  Set.of(marks_on(screen, size)
    .filter_map((cell, mark) => if mark == wanted { cell } else { none }))
}

// The advice, or whatever is in its place, as one line. It's below the blocks and their status.
pub fn words_on(screen: Str) -> Text {
  lines = screen.lines()
  tray = lines.find_last_where(line => line.starts_with(" Blocks ")) else panic("there's no tray")
  lines[tray + 2..].flat_map(line => line.words().map(word => "{word}")).join(" ")
}

fn rows_with(grid: [List<Char>], wanted: Char) -> List<Int> {
  var rows = List<Int>()
  for row, line in grid {
    if line.has(wanted) { rows.push(row) }
  }

  rows
}

fn columns_with(line: [Char], wanted: Char) -> List<Int> {
  var columns = List<Int>()
  for column, found in line {
    if found == wanted { columns.push(column) }
  }

  columns
}
