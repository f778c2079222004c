// Turns a position into an exact-cover problem, and a cover back into a full box.
//
// There's an item for each empty cell and for each loose block. An option is one way to set one
// block down, and holds that block's item and those of its cells.
part proofs/packing

import ./block { Block, are_on_same_cells, has_shape, is_reachable, lies_on }
import ./board { Board, is_finish_of, is_hopeless, keeps_placed }
import ./exact_cover { Search, is_cover, is_disjoint }
import ./item_set { Item, ItemSet }
import ./space { Axis, Point, arrow, origin }

// Where every block is in a full box, in the order of the board's blocks.
pub type Plan = List<Block>

spec fn cell_number(size: Point, cell: Point) -> Int {
  opaque
  ((cell.w * size.z + cell.z) * size.y + cell.y) * size.x + cell.x
}

spec fn cell_count(size: Point) -> Int {
  opaque
  size.x * size.y * size.z * size.w
}

// A cell's item is its position in `space.cells_in`.
fn cell_item(size: Point, cell: Point) -> Item {
  claim result == cell_number(size, cell)

  ((cell.w * size.z + cell.z) * size.y + cell.y) * size.x + cell.x
}

fn block_item(size: Point, index: Size) -> Item {
  claim result == cell_count(size) + index

  size.x * size.y * size.z * size.w + index
}

// The item stands for an empty cell or a loose block.
spec fn is_open(board: Board, item: Item) -> Bool {
  opaque
  any cell: Point {
    is_empty(board, cell) and item == cell_number(board.size, cell)
  }
    or any index in 0..board.blocks.size {
      not board.placed.has(index) and item == cell_count(board.size) + index
    }
}

spec fn is_empty(board: Board, cell: Point) -> Bool {
  cell.is_inside(board.size)
    and every index in board.placed { not board.blocks[index].cells.has(cell) }
}

fn open_items(board: Board) -> ItemSet {
  claim every item: Item { result.has(item) == is_open(board, item) }

  empty_cells = space.cells_in(board.size).filter(cell => board.owner(cell) is none)
  cell_items = empty_cells.map(cell => cell_item(board.size, cell))
  block_items = board.loose().map(index => block_item(board.size, index))
  prove every cell: Point { empty_cells.has(cell) == is_empty(board, cell) }
  prove every item in cell_items { is_open(board, item) }
  prove every item in block_items { is_open(board, item) }
  prove every item: Item {
    if is_open(board, item) { cell_items.has(item) or block_items.has(item) }
  }

  ItemSet.of(cell_items + block_items)
}

// The option holds just the items of block `index` and of these cells.
spec fn stands_for(option: ItemSet, size: Point, index: Int, cells: [Point]) -> Bool {
  opaque
  every item: Item {
    option.has(item)
      == (item == cell_count(size) + index or any cell in cells { item == cell_number(size, cell) })
  }
}

spec fn is_offered(options: [ItemSet], size: Point, index: Int, block: Block) -> Bool {
  any option in options { stands_for(option, size, index, block.cells) }
}

fn option_at(size: Point, index: Size, shape: [Point], corner: Point) -> ItemSet {
  claim every block: Block {
    if lies_on(shape, corner, block.cells) { stands_for(result, size, index, block.cells) }
  }

  var option = ItemSet.empty().including(block_item(size, index))
  spec var cells: [Point] = []
  for at, step in shape {
    invariant stands_for(option, size, index, cells) and cells.size == at
    invariant every i in 0..at { arrow(corner, cells[i]) == arrow(origin, shape[i]) }

    cell = step.plus(corner)
    option = option.including(cell_item(size, cell))
    spec cells += [cell]
  }

  option
}

// Every way to lay this shape in an empty box.
fn options_in_shape(size: Point, index: Size, shape: [Point]) -> List<ItemSet> {
  claim every block: Block {
    if has_shape(block, shape) and block.is_inside(size) { is_offered(result, size, index, block) }
  }

  extent = Block(shape).extent()
  corners = space.cells_in(size.minus(extent).plus(Point(1, 1, 1, 1)))
  prove every block: Block {
    if has_shape(block, shape) and block.is_inside(size) { corners.has(block.corner()) }
  } by {
    prove every axis: Axis {
      0 <= block.corner().along(axis) <= size.along(axis) - extent.along(axis)
    }
  }

  corners.map(corner => option_at(size, index, shape, corner))
}

// Every way to set this block down in an empty box.
fn options_for(board: Board, index: Size) -> List<ItemSet> {
  require index < board.dealt.size
  claim every block: Block {
    if is_reachable(board.dealt[index], block) and block.is_inside(board.size) {
      is_offered(result, board.size, index, block)
    }
  }

  board.dealt[index].shapes().flat_map(shape => options_in_shape(board.size, index, shape))
}

// Wherever the player could set a loose block down, one of the options stands for that.
spec fn offers_all(options: [ItemSet], board: Board) -> Bool {
  opaque
  every index, dealt in board.dealt {
    every block: Block {
      if not board.placed.has(index)
          and is_reachable(dealt, block)
          and block.is_inside(board.size) {
        is_offered(options, board.size, index, block)
      }
    }
  }
}

fn all_options(board: Board) -> List<ItemSet> {
  claim offers_all(result, board)

  board.loose().flat_map(index => options_for(board, index))
}

// Starts a search for the ways to fill the box around the blocks that are placed.
pub fn search_from(board: Board) -> Search {
  claim is_search_from(result, board)

  Search(open_items(board), all_options(board))
}

pub spec fn is_search_from(search: Search, board: Board) -> Bool {
  every item: Item { search.items.has(item) == is_open(board, item) }
    and offers_all(search.options.value, board)
}

// If the problem has no cover, then no play fills the box.
pub proof fn no_cover_is_hopeless(search: Search, board: Board) {
  require is_search_from(search, board)
  require every cover: List<ItemSet> { not is_cover(cover, search.items, search.options.value) }
  claim is_hopeless(board)

  prove every end: Board { not is_finish_of(end, board) } by {
    if is_finish_of(end, board) {
      finish_has_cover(search.items, search.options.value, board, end)
    }
  }
}

// Reads a cover that `search_from(board)` has found.
pub fn plan_from(board: Board, cover: [ItemSet]) -> Plan {
  cells = space.cells_in(board.size)
  List.filled_by(board.blocks.size, index => {
    match cover.first_where(option => option.has(block_item(board.size, index))) {
      some(option) => Block(cells.filter(cell => option.has(cell_item(board.size, cell))))
      none => board.blocks[index]
    }
  })
}

// Follows a plan by the player's own moves, or returns none if they can't follow it.
pub fn played_out(board: Board, plan: Plan) -> Board? {
  claim if result is some(end) {
    keeps_placed(board, end) and plan.size == end.blocks.size and every index, target in plan {
      end.placed.has(index) and are_on_same_cells(end.blocks[index], target)
    }
  }

  if plan.size != board.blocks.size { return none }
  var end = board
  for index, target in plan {
    // The blocks that have had their turn stay where the plan has them.
    invariant every done in 0..index {
      end.placed.has(done) and are_on_same_cells(end.blocks[done], plan[done])
    }

    if not end.steer(index, target) { return none }
    end.set_down(index) catch _ { return none }
  }

  end
}

// The board can be finished with this block on the cells of `target`.
pub spec fn is_good_place(board: Board, index: Size, target: Block) -> Bool {
  opaque
  any end: Board {
    is_finish_of(end, board)
      and index < end.blocks.size
      and are_on_same_cells(end.blocks[index], target)
  }
}

pub fn leads_to_full_box(board: Board, plan: Plan) -> Bool {
  claim if result {
    not is_hopeless(board)
      and plan.size == board.blocks.size
      and every index, target in plan { is_good_place(board, index, target) }
  }

  played_out(board, plan) is some(end) and end.is_full()
}
