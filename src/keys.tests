import ./player { Player, screen_after }
import ./space { Axis, Point }
import ./typing { down, first_solution, left, right, up }

test "the first puzzle can be played to the end" {
  expect screen_after("").contains("A fits here.")
  expect screen_after(" ").contains("B overlaps A.")
  expect screen_after(" {right} d").contains("C fits here.")
  expect screen_after(first_solution).contains("The box is full! Press n")
}

test "each slide key goes its own way" {
  var player = Player()
  _ = player.press("pL")
  start = player.game().board.blocks[11]
  expect start.extent().is_inside(Point(3, 3, 3, 3))
  (there, back, axis) =
    each((right, left, Axis.x), (down, up, Axis.y), ("d", "a", :z), ("s", "w", :w))
  _ = player.press(there)
  expect player.game().board.blocks[11].corner() == axis.step(1)
  _ = player.press(back)
  expect player.game().board.blocks[11] == start
}

test "each turn key turns in its own plane" {
  index = each(0..12)
  var player = Player()
  _ = player.press("p")
  start = player.game().board.blocks[0]
  _ = player.press("123456!@#$%^"[index..index + 1])
  turn = space.Turn { plane: space.Plane.all[index % 6], is_backward: index >= 6 }
  expect player.game().board.blocks[0].shape() == start.turned(turn).shape()
}

test "a British Shift-2 and Shift-3 turn a block back" {
  (british, american) = each(("\"", "@"), ("£", "#"))
  screen = screen_after("p{british}")
  expect screen == screen_after("p{american}") and screen != screen_after("p")
}

test "Tab, Shift-Tab and capitals pick a block" {
  expect screen_after("\t").contains("Blocks  A [B] C")
  expect screen_after("\x1b[Z").contains("Blocks  A  B [C]")
  expect screen_after("CD").contains("Blocks  A  B [C]")
}

test "a placed block can be lifted or taken back" {
  expect screen_after("\rA").contains("A is set down.")
  expect screen_after(" A ").contains("A fits here.")
  expect screen_after("{first_solution}uu").contains("B fits here.")
}

test "a block that sticks out isn't set down" {
  expect screen_after("3 ").contains("A sticks out of the box along w.")
}

test "a puzzle is as it was left" {
  expect screen_after("{first_solution}n").contains("2. The Fourth Way")
  expect screen_after("{first_solution}np").contains("The box is full!")
}

test "f picks the hinted block and moves it, and does nothing without a hint" {
  var player = Player()
  expect player.press("Cf") == screen_after("C")
  _ = player.wait_for_hint()
  expect player.press("A").contains("Pick it with C")
  screen = player.press("f")
  expect screen.contains("C fits here") and screen.contains("It's there now")
  expect not player.press(" ").contains("◆")
}
