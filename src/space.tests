const sample = Point(1, 2, 3, 4)

test "a turn moves the two coordinates of its plane, and leaves the others" {
  expect sample.turned(Turn { plane: :xy }) == Point(-2, 1, 3, 4)
  expect sample.turned(Turn { plane: :xz }) == Point(-3, 2, 1, 4)
  expect sample.turned(Turn { plane: :xw }) == Point(-4, 2, 3, 1)
  expect sample.turned(Turn { plane: :yz }) == Point(1, -3, 2, 4)
  expect sample.turned(Turn { plane: :yw }) == Point(1, -4, 3, 2)
  expect sample.turned(Turn { plane: :zw }) == Point(1, 2, -4, 3)
}

test "a backward turn undoes a forward one, as three more forward ones do" {
  plane = each(Plane.all)
  forward = Turn { plane }
  once = sample.turned(forward)
  expect once.turned(Turn { plane, is_backward: true }) == sample
  expect once.turned(forward).turned(forward).turned(forward) == sample
}

test "a box lists each of its cells once" {
  size = Point(2, 3, 4, 5)
  cells = cells_in(size)
  expect cells.size == 120 and Set.of(cells).size == 120
  expect cells.all(cell => cell.is_inside(size))
}

test "a cell just past any wall is outside" {
  axis = each(Axis.all)
  expect not axis.step(-1).is_inside(sample)
  expect not axis.step(sample.along(axis)).is_inside(sample)
  expect axis.step(sample.along(axis) - 1).is_inside(sample)
}
