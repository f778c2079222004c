// Why every full box is a cover of the problem that the search is given.
part of packing

// The cover is the options that stand for where the loose blocks end up.
proof fn finish_has_cover(items: ItemSet, options: List<ItemSet>, board: Board, end: Board) {
  require every item: Item { items.has(item) == is_open(board, item) }
  require offers_all(options, board), is_finish_of(end, board)
  claim any cover: List<ItemSet> { is_cover(cover, items, options) }

  cover = options.filter(option => is_used(option, board, end))
  prove every index, block in end.blocks {
    if not board.placed.has(index) { is_offered(cover, board.size, index, block) }
  } by {
    prove end.placed.has(index)
    prove block.is_inside(board.size)
    prove is_reachable(board.dealt[index], block)
    prove is_offered(options, board.size, index, block)
  }

  prove every a in cover {
    every b in cover {
      a == b or every item: Item { not (a.has(item) and b.has(item)) }
    }
  } by {
    used_are_disjoint(a, b, board, end)
  }

  prove is_disjoint(cover)

  prove every item: Item {
    is_open(board, item) == any option in cover { option.has(item) }
  } by {
    if is_open(board, item) { open_is_covered(item, cover, board, end) }
    prove every option in cover {
      if option.has(item) { is_open(board, item) }
    } by {
      used_is_open(option, item, board, end)
    }
  }

  prove is_cover(cover, items, options)
}

// The option stands for where a block that's loose on `board` is on `end`.
spec fn is_used(option: ItemSet, board: Board, end: Board) -> Bool {
  opaque
  any index, block in end.blocks {
    not board.placed.has(index) and stands_for(option, board.size, index, block.cells)
  }
}

proof fn used_is_open(option: ItemSet, item: Item, board: Board, end: Board) {
  require is_finish_of(end, board), is_used(option, board, end), option.has(item)
  claim is_open(board, item)

  prove every index, block in end.blocks {
    if not board.placed.has(index) {
      every cell in block.cells { is_empty(board, cell) }
    }
  } by {
    prove end.placed.has(index)
  }
}

proof fn open_is_covered(item: Item, cover: [ItemSet], board: Board, end: Board) {
  require is_finish_of(end, board), is_open(board, item)
  require every index, block in end.blocks {
    if not board.placed.has(index) { is_offered(cover, board.size, index, block) }
  }

  claim any option in cover { option.has(item) }

  prove every cell: Point {
    if is_empty(board, cell) {
      any index, block in end.blocks { not board.placed.has(index) and block.cells.has(cell) }
    }
  }

  prove any index, block in end.blocks {
    not board.placed.has(index)
      and (item == cell_count(board.size) + index
        or any cell in block.cells { item == cell_number(board.size, cell) })
  }
}

proof fn used_are_disjoint(a: ItemSet, b: ItemSet, board: Board, end: Board) {
  require is_finish_of(end, board), is_used(a, board, end), is_used(b, board, end)
  claim a == b or every item: Item { not (a.has(item) and b.has(item)) }

  size = board.size
  prove every i, first in end.blocks {
    every j, second in end.blocks {
      if stands_for(a, size, i, first.cells) and stands_for(b, size, j, second.cells) {
        a == b or every item: Item { not (a.has(item) and b.has(item)) }
      }
    }
  } by {
    prove end.placed.has(i) and end.placed.has(j)
    if i == j {
      item_set.same_items_are_equal(a, b)
    } else {
      apart_are_disjoint(a, b, size, i, j, first.cells, second.cells)
    }
  }
}

proof fn apart_are_disjoint(
  a: ItemSet,
  b: ItemSet,
  size: Point,
  i: Size,
  j: Size,
  first: [Point],
  second: [Point],
) {
  require stands_for(a, size, i, first), stands_for(b, size, j, second), i != j
  require every cell in first { cell.is_inside(size) and not second.has(cell) }
  require every cell in second { cell.is_inside(size) }
  claim every item: Item { not (a.has(item) and b.has(item)) }

  prove every cell in first { cell_number(size, cell) < cell_count(size) } by {
    cells_come_first(size, cell)
  }

  prove every cell in second { cell_number(size, cell) < cell_count(size) } by {
    cells_come_first(size, cell)
  }

  prove every cell in first {
    every other in second { cell_number(size, cell) != cell_number(size, other) }
  } by {
    cells_differ(size, cell, other)
  }
}

// No cell has a block's item.
proof fn cells_come_first(size: Point, cell: Point) {
  require cell.is_inside(size)
  claim cell_number(size, cell) < cell_count(size)

  digit_fits(cell.w, size.w, cell.z, size.z)
  digit_fits(cell.w * size.z + cell.z, size.w * size.z, cell.y, size.y)
  digit_fits((cell.w * size.z + cell.z) * size.y + cell.y, size.w * size.z * size.y, cell.x, size.x)
}

proof fn digit_fits(high: Int, limit: Int, digit: Int, base: Int) {
  require high < limit, 0 <= digit < base
  claim high * base + digit < limit * base
}

// No two cells have the same item.
proof fn cells_differ(size: Point, a: Point, b: Point) {
  require a.is_inside(size), b.is_inside(size), a != b
  claim cell_number(size, a) != cell_number(size, b)

  digits_match(
    (a.w * size.z + a.z) * size.y + a.y,
    a.x,
    (b.w * size.z + b.z) * size.y + b.y,
    b.x,
    size.x,
  )
  digits_match(a.w * size.z + a.z, a.y, b.w * size.z + b.z, b.y, size.y)
  digits_match(a.w, a.z, b.w, b.z, size.z)
}

proof fn digits_match(high: Int, digit: Int, other_high: Int, other_digit: Int, base: Int) {
  require 0 <= digit < base, 0 <= other_digit < base
  claim if high * base + digit == other_high * base + other_digit {
    high == other_high and digit == other_digit
  }
}
