// Why every full box is a cover of the problem that the search is given.
part of packing

// The cover is the options that stand for where the loose blocks end up.
proof fn finish_has_cover(items: ItemSet, options: List<ItemSet>, board: Board, end: Board) {
  require every item: Item { items.has(item) == is_open(board, item) }
  require offers_all(options, board), is_finish_of(end, board)
  claim any cover: List<ItemSet> { is_cover(cover, items, options) }

  cover = options.filter(option => is_used(option, board, end))

  // Each loose block ends up inside the box, in an orientation that's tried, so it has an option.
  prove every index, block in end.blocks {
    if not board.placed.has(index) { is_offered(cover, board.size, index, block) }
  }

  // The options share no item, because the blocks share no cell.
  prove every a in cover {
    every b in cover {
      a == b or every item: Item { not (a.has(item) and b.has(item)) }
    }
  } by {
    used_are_disjoint(a, b, board, end)
  }

  prove is_disjoint(cover)

  // Between them they have just the open items, because the box is full.
  prove every item: Item {
    is_open(board, item) == any option in cover { option.has(item) }
  } by {
    if is_open(board, item) { open_is_covered(item, cover, board, end) }
    prove every option in cover {
      if option.has(item) { is_open(board, item) }
    } by {
      used_is_open(option, item, board, end)
    }
  }

  // So these options are the cover that was claimed.
  prove is_cover(cover, items, options)
}

// The option stands for where a block that's loose on `board` is on `end`.
spec fn is_used(option: ItemSet, board: Board, end: Board) -> Bool {
  opaque
  any index, block in end.blocks {
    not board.placed.has(index) and stands_for(option, board.size, index, block.cells)
  }
}

proof fn used_is_open(option: ItemSet, item: Item, board: Board, end: Board) {
  require is_finish_of(end, board), is_used(option, board, end), option.has(item)
  claim is_open(board, item)

  prove every index, block in end.blocks {
    if not board.placed.has(index) {
      every cell in block.cells { is_empty(board, cell) }
    }
  }
}

proof fn open_is_covered(item: Item, cover: [ItemSet], board: Board, end: Board) {
  require is_finish_of(end, board), is_open(board, item)
  require every index, block in end.blocks {
    if not board.placed.has(index) { is_offered(cover, board.size, index, block) }
  }

  claim any option in cover { option.has(item) }
}

proof fn used_are_disjoint(a: ItemSet, b: ItemSet, board: Board, end: Board) {
  require is_finish_of(end, board), is_used(a, board, end), is_used(b, board, end)
  claim a == b or every item: Item { not (a.has(item) and b.has(item)) }

  size = board.size
  prove every i, first in end.blocks {
    every j, second in end.blocks {
      if stands_for(a, size, i, first.cells) and stands_for(b, size, j, second.cells) {
        a == b or every item: Item { not (a.has(item) and b.has(item)) }
      }
    }
  } by {
    if i == j {
      item_set.same_items_are_equal(a, b)
    } else {
      apart_are_disjoint(a, b, size, i, j, first.cells, second.cells)
    }
  }
}

proof fn apart_are_disjoint(
  a: ItemSet,
  b: ItemSet,
  size: Point,
  i: Size,
  j: Size,
  first: [Point],
  second: [Point],
) {
  require stands_for(a, size, i, first), stands_for(b, size, j, second), i != j
  require every cell in first { cell.is_inside(size) and not second.has(cell) }
  require every cell in second { cell.is_inside(size) }
  claim every item: Item { not (a.has(item) and b.has(item)) }

  // No cell has a block's item.
  prove every cell in first { cell_number(size, cell) < cell_count(size) }

  prove every cell in first {
    every other in second { cell_number(size, cell) != cell_number(size, other) }
  } by {
    cells_differ(size, cell, other)
  }
}

// No two cells have the same item.
proof fn cells_differ(size: Point, a: Point, b: Point) {
  require a.is_inside(size), b.is_inside(size), a != b
  claim cell_number(size, a) != cell_number(size, b)
}
