// Turns a position into an exact-cover problem, and a cover back into a full box.
//
// There's an item for each empty cell and for each loose block. An option is one way to set one
// block down, and holds that block's item and those of its cells.
import ./block { Block }
import ./board { Board, keeps_placed }
import ./exact_cover { Search }
import ./item_set { Item, ItemSet }
import ./space { Point }

// Where every block is in a full box, in the order of the board's blocks.
pub type Plan = List<Block>

// A cell's item is its position in `space.cells_in`.
fn cell_item(size: Point, cell: Point) -> Item {
  ((cell.w * size.z + cell.z) * size.y + cell.y) * size.x + cell.x
}

fn block_item(size: Point, index: Size) -> Item { size.x * size.y * size.z * size.w + index }

fn open_items(board: Board) -> ItemSet {
  empty_cells = space.cells_in(board.size).filter(cell => board.owner(cell) is none)
  cell_items = empty_cells.map(cell => cell_item(board.size, cell))
  ItemSet.of(cell_items + board.loose().map(index => block_item(board.size, index)))
}

// Every way to set this block down in an empty box.
fn options_for(board: Board, index: Size) -> List<ItemSet> {
  var options = List<ItemSet>()
  for shape in board.dealt[index].shapes() {
    room = board.size.minus(Block(shape).extent())
    for corner in space.cells_in(room.plus(Point(1, 1, 1, 1))) {
      var option = ItemSet.empty().including(block_item(board.size, index))
      for cell in shape {
        option = option.including(cell_item(board.size, cell.plus(corner)))
      }

      options.push(option)
    }
  }

  options
}

fn all_options(board: Board) -> List<ItemSet> {
  board.loose().flat_map(index => options_for(board, index))
}

// Starts a search for the ways to fill the box around the blocks that are placed.
pub fn search_from(board: Board) -> Search {
  claim is_search_from(result, board)

  Search(open_items(board), all_options(board))
}

pub spec fn is_search_from(search: Search, board: Board) -> Bool {
  search.items == open_items(board) and search.options.value == all_options(board)
}

// Reads a cover that `search_from(board)` has found.
pub fn plan_from(board: Board, cover: [ItemSet]) -> Plan {
  cells = space.cells_in(board.size)
  List.filled_by(board.blocks.size, index => {
    match cover.first_where(option => option.has(block_item(board.size, index))) {
      some(option) => Block(cells.filter(cell => option.has(cell_item(board.size, cell))))
      none => board.blocks[index]
    }
  })
}

// Follows a plan by the player's own moves, or returns none if they can't follow it.
pub fn played_out(board: Board, plan: Plan) -> Board? {
  claim if result is some(end) {
    keeps_placed(board, end) and plan.size == end.blocks.size and every index, target in plan {
      end.placed.has(index) and end.blocks[index].has_cells_of(target)
    }
  }

  if plan.size != board.blocks.size { return none }
  var end = board
  for index, target in plan {
    invariant every done in 0..index {
      end.placed.has(done) and end.blocks[done].has_cells_of(plan[done])
    }

    if not end.steer(index, target) { return none }
    end.set_down(index) catch _ { return none }
  }

  end
}

pub fn leads_to_full_box(board: Board, plan: Plan) -> Bool {
  played_out(board, plan) is some(end) and end.is_full()
}
