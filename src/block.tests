import ./mirror { mirrored }

const ell = Block([Point(0, 0, 0, 0), Point(1, 0, 0, 0), Point(2, 0, 0, 0), Point(2, 1, 0, 0)])

// One step along each axis in turn, which is the smallest kind of block that has a handedness.
const stairs = Block([
  Point(0, 0, 0, 0),
  Point(1, 0, 0, 0),
  Point(1, 1, 0, 0),
  Point(1, 1, 1, 0),
  Point(1, 1, 1, 1),
])

test "a block turns about its most central cell" {
  turned = ell.turned(Turn { plane: :xw })
  expect Set.of(turned.cells)
    == Set.of([Point(1, 0, 0, -1), Point(1, 0, 0, 0), Point(1, 0, 0, 1), Point(1, 1, 0, 1)])
  expect turned.corner() == Point(1, 0, 0, -1) and turned.extent() == Point(1, 2, 1, 3)
}

test "a nudge moves a block no further than the wall" {
  size = Point(4, 4, 2, 2)
  expect ell.moved(Point(1, 1, 1, 0)).nudged_into(size).corner() == Point(1, 1, 1, 0)
  expect ell.moved(Point(5, -3, 2, -1)).nudged_into(size).corner() == Point(1, 0, 1, 0)
}

test "a block that's too long starts at the near wall" {
  size = Point(2, 2, 2, 2)
  nudged = ell.moved(Point(each(-2..3), 0, 0, 0)).nudged_into(size)
  expect nudged.corner() == space.origin and not nudged.is_inside(size)
}

test "the turns reach all 192 rotations of four dimensions, in at most four turns" {
  turn_lists = orientations.all.turn_lists
  expect turn_lists.size == 192 and turn_lists.all(turns => turns.size <= 4)
}

test "a symmetrical block has fewer shapes" {
  expect Block([space.origin]).shapes().size == 1
  expect Block([space.origin, Point(1, 0, 0, 0)]).shapes().size == 4
  expect ell.shapes().size == 48 and stairs.shapes().size == 96
}

test "no turns make the stairs into their mirror image" {
  expect stairs.turns_to(mirrored(stairs).shape()) is none
}

test "a solid screw can be turned over through the fourth dimension" {
  screw = Block(stairs.cells.filter(cell => cell.w == 0))
  turns = screw.turns_to(mirrored(screw).shape()) else panic("there are no such turns")
  expect turns.any(turn => turn.plane.to == :w)
}

test "the way to a shape is no longer than the way that made it" (turns: List<Turn>) {
  shape = stairs.after_turns(turns).shape()
  found = stairs.turns_to(shape) else panic("there are no such turns")
  expect found.size <= turns.size and stairs.after_turns(found).shape() == shape
}

test "a block can become whatever turns and slides make of it, even if it sticks out" (
  turns: List<Turn>,
) {
  size = Point(3, 2, 2, 1)
  var block = stairs
  for turn in turns {
    block = block.turned(turn).moved(turn.plane.to.step(1)).nudged_into(size)
  }

  expect stairs.can_become(block, size) and not mirrored(stairs).can_become(block, size)
}
