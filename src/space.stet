// Points in four dimensions, and the quarter turns that move them.

// x and y run within a slice. z runs across the grid of slices, and w runs down it.
pub type Axis = x | y | z | w

// A cell's position, a step between two cells, or the size of a box.
pub data Point { x: Int, y: Int, z: Int, w: Int }

pub const origin = Point { x: 0, y: 0, z: 0, w: 0 }

pub fn Point.new(x: Int, y: Int, z: Int, w: Int) -> Point { Point { x, y, z, w } }

// Returns the point that has `coordinate(axis)` along each axis.
pub fn Point.from_axes(coordinate: fn(Axis) -> Int) -> Point {
  Point(coordinate(:x), coordinate(:y), coordinate(:z), coordinate(:w))
}

pub fn Axis.step(self, distance: Int) -> Point {
  Point.from_axes(axis => if axis == self { distance } else { 0 })
}

pub fn Point.along(self, axis: Axis) -> Int {
  match axis {
    :x => @x
    :y => @y
    :z => @z
    :w => @w
  }
}

pub fn Point.plus(self, other: Point) -> Point {
  Point(@x + other.x, @y + other.y, @z + other.z, @w + other.w)
}

pub fn Point.minus(self, other: Point) -> Point {
  Point(@x - other.x, @y - other.y, @z - other.z, @w - other.w)
}

// Returns whether this is a cell of a box that has this size and starts at the origin.
pub fn Point.is_inside(self, size: Point) -> Bool {
  0 <= @x < size.x and 0 <= @y < size.y and 0 <= @z < size.z and 0 <= @w < size.w
}

// Returns the cells of a box of this size, with x changing fastest and w slowest.
pub fn cells_in(size: Point) -> List<Point> {
  claim every cell: Point { result.has(cell) == cell.is_inside(size) }

  var cells = List<Point>()
  for w in 0..size.w {
    for z in 0..size.z {
      // The earlier slices are listed in full.
      invariant lists_up_to(cells, size, Point(0, 0, z, w))

      for y in 0..size.y {
        for x in 0..size.x {
          invariant lists_up_to(cells, size, Point(x, y, z, w))

          cells.push(Point { x, y, z, w })
        }
      }
    }
  }

  cells
}

spec fn lists_up_to(cells: [Point], size: Point, end: Point) -> Bool {
  every cell: Point {
    cells.has(cell) == (cell.is_inside(size) and cell.rank() < end.rank())
  }
}

// A key that sorts points in the order of `cells_in`.
pub fn Point.rank(self) -> (Int, Int, Int, Int) { (@w, @z, @y, @x) }

// A forward turn takes the direction `from` to the direction `to`.
pub table Plane | from: Axis | to: Axis {
  xy            | :x         | :y
  xz            | :x         | :z
  xw            | :x         | :w
  yz            | :y         | :z
  yw            | :y         | :w
  zw            | :z         | :w
}

pub data Turn { plane: Plane, is_backward: Bool = false }

// The player's twelve quarter turns, with the forward ones first.
pub const all_turns: List<Turn> =
  Plane.all.map(plane => Turn { plane }) + Plane.all.map(plane => Turn { plane, is_backward: true })

// Returns where a quarter turn about the origin takes this point.
pub fn Point.turned(self, turn: Turn) -> Point {
  claim arrow(origin, result) == turned_arrow(arrow(origin, self), turn)

  plane = turn.plane
  (from, to) = if turn.is_backward { (plane.to, plane.from) } else { (plane.from, plane.to) }
  Point.from_axes(axis => {
    if axis == to { @along(from) } else if axis == from { -@along(to) } else { @along(axis) }
  })
}

// The step from one point to another, in exact arithmetic.
pub spec data Arrow { x: Int, y: Int, z: Int, w: Int }

pub spec fn arrow(from: Point, to: Point) -> Arrow {
  Arrow { x: to.x - from.x, y: to.y - from.y, z: to.z - from.z, w: to.w - from.w }
}

pub spec fn squared_length(a: Arrow) -> Int { a.x * a.x + a.y * a.y + a.z * a.z + a.w * a.w }

// The determinant of four arrows. A mirror changes its sign, so this is what tells a shape from its
// mirror image.
pub spec fn signed_volume(a: Arrow, b: Arrow, c: Arrow, d: Arrow) -> Int {
  opaque
  (a.x * b.y - a.y * b.x) * (c.z * d.w - c.w * d.z)
    - (a.x * b.z - a.z * b.x) * (c.y * d.w - c.w * d.y)
    + (a.x * b.w - a.w * b.x) * (c.y * d.z - c.z * d.y)
    + (a.y * b.z - a.z * b.y) * (c.x * d.w - c.w * d.x)
    - (a.y * b.w - a.w * b.y) * (c.x * d.z - c.z * d.x)
    + (a.z * b.w - a.w * b.z) * (c.x * d.y - c.y * d.x)
}

// The claims about mirrors would hold of a `signed_volume` that was always 0, so this shows that it
// does notice one.
pub proof fn mirror_changes_handedness(a: Arrow, b: Arrow, c: Arrow, d: Arrow) {
  claim signed_volume(mirrored(a), mirrored(b), mirrored(c), mirrored(d))
    == -signed_volume(a, b, c, d)
  claim signed_volume(
    Arrow { x: 1, y: 0, z: 0, w: 0 },
    Arrow { x: 0, y: 1, z: 0, w: 0 },
    Arrow { x: 0, y: 0, z: 1, w: 0 },
    Arrow { x: 0, y: 0, z: 0, w: 1 },
  ) == 1
}

spec fn mirrored(a: Arrow) -> Arrow { Arrow { ..a, x: -a.x } }

pub spec fn turned_arrow(a: Arrow, turn: Turn) -> Arrow {
  opaque
  match (turn.plane, turn.is_backward) {
    (:xy, false) => Arrow { ..a, x: -a.y, y: a.x }
    (:xz, false) => Arrow { ..a, x: -a.z, z: a.x }
    (:xw, false) => Arrow { ..a, x: -a.w, w: a.x }
    (:yz, false) => Arrow { ..a, y: -a.z, z: a.y }
    (:yw, false) => Arrow { ..a, y: -a.w, w: a.y }
    (:zw, false) => Arrow { ..a, z: -a.w, w: a.z }
    (:xy, true) => Arrow { ..a, x: a.y, y: -a.x }
    (:xz, true) => Arrow { ..a, x: a.z, z: -a.x }
    (:xw, true) => Arrow { ..a, x: a.w, w: -a.x }
    (:yz, true) => Arrow { ..a, y: a.z, z: -a.y }
    (:yw, true) => Arrow { ..a, y: a.w, w: -a.y }
    (:zw, true) => Arrow { ..a, z: a.w, w: -a.z }
  }
}

// A quarter turn doesn't bend or stretch anything.
pub proof fn turn_keeps_length(turn: Turn, a: Arrow) {
  claim squared_length(turned_arrow(a, turn)) == squared_length(a)
}

// A quarter turn doesn't mirror anything.
pub proof fn turn_keeps_handedness(turn: Turn, a: Arrow, b: Arrow, c: Arrow, d: Arrow) {
  about signed_volume(
    turned_arrow(a, turn),
    turned_arrow(b, turn),
    turned_arrow(c, turn),
    turned_arrow(d, turn),
  )
  claim signed_volume(
    turned_arrow(a, turn),
    turned_arrow(b, turn),
    turned_arrow(c, turn),
    turned_arrow(d, turn),
  ) == signed_volume(a, b, c, d) by {
    cases turn.plane
  }
}
