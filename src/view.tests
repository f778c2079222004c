// A Session runs the view with no terminal.

const up = "\x1b[A"
const down = "\x1b[B"
const right = "\x1b[C"
const left = "\x1b[D"
const first_solution = " {right} d "

type Player { app: App, session: ui.Session }

fn Player.new(size: (Int, Int) = (80, 24)) -> Player {
  Player { app: App.new(), session: ui.Session.new(size) }
}

// Types these keys, and returns the text on the screen.
fn Player.press(edit self, typed: Str) -> Text {
  @session.send_keys(typed)
  edit app = @app
  @session.render((edit provider) => with ui.View = edit provider { show(edit app) }).text()
}

fn screen_after(typed: Str) -> Text {
  var player = Player()
  player.press(typed)
}

test "the first puzzle can be played to the end" {
  expect screen_after("").contains("A fits here.")
  expect screen_after(" ").contains("B overlaps A.")
  expect screen_after(" {right} d").contains("C fits here.")
  expect screen_after(first_solution).contains("The box is full! Press n")
}

test "each slide key goes its own way" {
  var player = Player()
  _ = player.press("pL")
  start = player.app.game().board.blocks[11]
  expect start.extent().is_inside(space.Point(3, 3, 3, 3))
  (there, back, axis) =
    each((right, left, Axis.x), (down, up, Axis.y), ("d", "a", :z), ("s", "w", :w))
  _ = player.press(there)
  expect player.app.game().board.blocks[11].corner() == axis.step(1)
  _ = player.press(back)
  expect player.app.game().board.blocks[11] == start
}

test "each turn key turns in its own plane" {
  index = each(0..12)
  var player = Player()
  _ = player.press("p")
  start = player.app.game().board.blocks[0]
  _ = player.press("123456!@#$%^"[index..index + 1])
  turn = space.Turn { plane: space.Plane.all[index % 6], is_backward: index >= 6 }
  expect player.app.game().board.blocks[0].shape() == start.turned(turn).shape()
}

test "Tab, Shift-Tab and capitals pick a block" {
  expect screen_after("\t").contains("Blocks  A [B] C")
  expect screen_after("\x1b[Z").contains("Blocks  A  B [C]")
  expect screen_after("CD").contains("Blocks  A  B [C]")
}

test "a placed block can be lifted or taken back" {
  expect screen_after("\rA").contains("A is set down.")
  expect screen_after(" A ").contains("A fits here.")
  expect screen_after("{first_solution}uu").contains("B fits here.")
}

test "a block that sticks out isn't set down" {
  expect screen_after("3 ").contains("A sticks out of the box along w.")
}

test "a puzzle is as it was left" {
  expect screen_after("{first_solution}n").contains("2. The Fourth Way")
  expect screen_after("{first_solution}np").contains("The box is full!")
}

test "the keys are listed beside the box, unless the box needs the room" {
  expect screen_after("").contains("3 xw")
  var player = Player((60, 24))
  screen = player.press("p")
  expect screen.contains("w=3") and not screen.contains("3 xw")
  expect player.press("?").contains("3 xw")
}

test "the help page keeps keys from the game until it's closed" {
  var player = Player()
  expect player.press("?dn").contains("Fill the box with the blocks.")
  expect player.press(each("?", " ", "\r")).contains("A fits here.")
  expect player.app == App.new()
}
