// A block is some cells that move as one. Sliding and turning are the only ways to change one.
import json { Json }
import ./orientations { orientation_after, oriented }
import ./space { Arrow, Axis, Point, Turn, arrow, origin }

// The first cell is the pivot, which stays where it is in a turn.
pub type Block { pub readonly cells: List<Point> } where cells.size > 0
pub Block is Json

// Returns a block of these cells, whose pivot is the one nearest to all the others.
pub fn Block.new(cells: [Point]) -> Block {
  require cells.size > 0
  claim every cell: Point { result.cells.has(cell) == cells.has(cell) }

  Block { cells: cells.sorted_by(cell => cells.sum(other => steps_between(cell, other))) }
}

fn steps_between(a: Point, b: Point) -> Int {
  Axis.all.sum(axis => (a.along(axis) - b.along(axis)).abs())
}

// One block could be carried onto the other, with no bending and no mirror.
pub spec fn is_congruent(a: Block, b: Block) -> Bool {
  opaque
  count = a.cells.size
  b.cells.size == count
    and every i in 0..count {
      every j in 0..count { span(a, i, j) == span(b, i, j) }
    }
    and every i in 0..count {
      every j in 0..count {
        every k in 0..count {
          every l in 0..count { twist(a, i, j, k, l) == twist(b, i, j, k, l) }
        }
      }
    }
}

spec fn span(block: Block, i: Int, j: Int) -> Int {
  require 0 <= i < block.cells.size, 0 <= j < block.cells.size

  space.squared_length(arrow(block.cells[i], block.cells[j]))
}

spec fn twist(block: Block, i: Int, j: Int, k: Int, l: Int) -> Int {
  require 0 <= i < block.cells.size, 0 <= j < block.cells.size
  require 0 <= k < block.cells.size, 0 <= l < block.cells.size

  cells = block.cells
  space.signed_volume(
    arrow(cells[0], cells[i]),
    arrow(cells[0], cells[j]),
    arrow(cells[0], cells[k]),
    arrow(cells[0], cells[l]),
  )
}

// `b` is `a` in this orientation, and slid anywhere.
pub spec fn is_oriented(a: Block, b: Block, orientation: Arrow) -> Bool {
  opaque
  b.cells.size == a.cells.size and every i in 0..a.cells.size {
    arrow(b.cells[0], b.cells[i]) == oriented(arrow(a.cells[0], a.cells[i]), orientation)
  }
}

// `b` is `a` after slides and one of the listed ways to turn.
pub spec fn is_reachable(a: Block, b: Block) -> Bool {
  opaque
  any turns in orientations.all.turn_lists { is_oriented(a, b, orientation_after(turns)) }
}

pub fn Block.moved(self, step: Point) -> Block {
  claim is_congruent(self, result)
  claim every start: Block {
    if is_reachable(start, self) { is_reachable(start, result) }
  }

  Block { cells: @cells.map(cell => cell.plus(step)) }
}

pub fn Block.turned(self, turn: Turn) -> Block {
  claim is_congruent(self, result)
  claim every start: Block {
    if is_reachable(start, self) { is_reachable(start, result) }
  }

  claim every start: Block {
    every orientation: Arrow {
      if is_oriented(start, self, orientation) {
        is_oriented(start, result, space.turned_arrow(orientation, turn))
      }
    }
  }

  pivot = @cells[0]
  turned = Block { cells: @cells.map(cell => cell.minus(pivot).turned(turn).plus(pivot)) }
  prove every i, a in @cells {
    every j, b in @cells {
      arrow(turned.cells[i], turned.cells[j]) == space.turned_arrow(arrow(a, b), turn)
    }
  }

  prove every start: Block {
    if is_reachable(start, self) { is_reachable(start, turned) }
  } by {
    prove every turns in orientations.all.turn_lists {
      if is_oriented(start, self, orientation_after(turns)) { is_reachable(start, turned) }
    } by {
      orientations.none_is_missing(orientations.all, turns, turn)
      prove is_oriented(start, turned, space.turned_arrow(orientation_after(turns), turn))
    }
  }

  turned
}

// The lowest coordinate along each axis.
pub fn Block.corner(self) -> Point {
  claim every axis: Axis {
    every cell in @cells { result.along(axis) <= cell.along(axis) }
  }

  claim every axis: Axis {
    any cell in @cells { result.along(axis) == cell.along(axis) }
  }

  var low = @cells[0]
  for cell in @cells {
    low = Point.from_axes(axis => min(low.along(axis), cell.along(axis)))
  }

  low
}

// The size of the smallest box that holds the block as it's turned now.
pub fn Block.extent(self) -> Point {
  claim every axis: Axis {
    any cell in @cells {
      result.along(axis) == cell.along(axis) - @corner().along(axis) + 1
    }
  }

  var high = @cells[0]
  for cell in @cells {
    high = Point.from_axes(axis => max(high.along(axis), cell.along(axis)))
  }

  high.minus(@corner()).plus(Point(1, 1, 1, 1))
}

// Returns the block, slid as little as it takes to be inside a box of this size. Along an axis
// where it's too long, it starts at the near wall and sticks out of the far one.
pub fn Block.nudged_into(self, size: Point) -> Block {
  claim is_congruent(self, result)
  claim every start: Block {
    if is_reachable(start, self) { is_reachable(start, result) }
  }

  corner = @corner()
  room = size.minus(@extent())
  wanted = Point.from_axes(axis => max(0, min(corner.along(axis), room.along(axis))))
  @moved(wanted.minus(corner))
}

pub fn Block.is_inside(self, size: Point) -> Bool { @cells.all(cell => cell.is_inside(size)) }

pub fn Block.overlaps(self, other: Block) -> Bool { @cells.any(cell => other.cells.has(cell)) }

pub spec fn are_on_same_cells(a: Block, b: Block) -> Bool {
  opaque
  a.cells.size == b.cells.size and every cell: Point { a.cells.has(cell) == b.cells.has(cell) }
}

pub fn Block.has_cells_of(self, other: Block) -> Bool {
  claim result == are_on_same_cells(self, other)

  @cells.size == other.cells.size
    and @cells.all(cell => other.cells.has(cell))
    and other.cells.all(cell => @cells.has(cell))
}

// Starting from `corner`, the shape covers just these cells.
pub spec fn lies_on(shape: [Point], corner: Point, cells: [Point]) -> Bool {
  opaque
  every cell in cells {
    any step in shape { arrow(corner, cell) == arrow(origin, step) }
  }
    and every step in shape {
      any cell in cells { arrow(corner, cell) == arrow(origin, step) }
    }
}

pub spec fn has_shape(block: Block, shape: [Point]) -> Bool {
  lies_on(shape, block.corner(), block.cells)
}

// The cells measured from the corner, in order. Blocks that differ only by slides have one shape.
pub fn Block.shape(self) -> List<Point> {
  claim has_shape(self, result)

  corner = @corner()
  @cells.map(cell => cell.minus(corner)).sorted_by(cell => cell.rank())
}

fn Block.after_turns(self, turns: [Turn]) -> Block {
  claim is_oriented(self, result, orientation_after(turns))
  claim is_congruent(self, result)

  var block = self
  for turn in turns { block = block.turned(turn) }
  block
}

// Every shape that the player can turn this block into, once each.
pub fn Block.shapes(self) -> List<List<Point>> {
  claim every other: Block {
    if is_reachable(self, other) {
      any shape in result { has_shape(other, shape) }
    }
  }

  shapes = orientations.all.turn_lists.map(turns => @shape_after(turns))
  prove every other: Block {
    if is_reachable(self, other) {
      any shape in shapes { has_shape(other, shape) }
    }
  }

  Set.of(shapes).keys()
}

fn Block.shape_after(self, turns: [Turn]) -> List<Point> {
  claim every other: Block {
    if is_oriented(self, other, orientation_after(turns)) { has_shape(other, result) }
  }

  turned = @after_turns(turns)
  shape = turned.shape()
  prove every other: Block {
    if is_oriented(self, other, orientation_after(turns)) { has_shape(other, shape) }
  } by {
    slides_keep_shape(turned, other, shape)
  }

  shape
}

proof fn slides_keep_shape(a: Block, b: Block, shape: [Point]) {
  require has_shape(a, shape), b.cells.size == a.cells.size
  require every i in 0..a.cells.size {
    arrow(a.cells[0], a.cells[i]) == arrow(b.cells[0], b.cells[i])
  }

  claim has_shape(b, shape)

  prove every i in 0..a.cells.size {
    arrow(a.corner(), a.cells[i]) == arrow(b.corner(), b.cells[i])
  }
}

// The fewest turns that give this block that shape, or none if no turns do.
pub fn Block.turns_to(self, shape: [Point]) -> List<Turn>? {
  orientations.all.turn_lists.first_where(turns => @shape_after(turns) == shape)
}

// Whether turns and slides in a box of this size could make this block into `target`, cell for
// cell.
pub fn Block.can_become(self, target: Block, size: Point) -> Bool {
  claim if result { is_congruent(self, target) and is_reachable(self, target) }

  // The target may have any numbers at all, so this comes before any arithmetic.
  corner = target.corner()
  if not corner.is_inside(size) { return false }

  for turns in orientations.all.turn_lists {
    turned = @after_turns(turns)
    slid = turned.moved(corner.minus(turned.corner()))
    nudged = slid.nudged_into(size)
    prove is_congruent(self, nudged)  // Neither the turns nor the slides have bent it.
    if nudged == target { return true }
  }

  false
}
