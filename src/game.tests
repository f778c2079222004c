import ./puzzles

fn first_game() -> Game { Game(puzzles.all[0].deal()) }

test "picking goes round in both directions, and ignores a block that isn't there" {
  var game = first_game()
  game.pick_next(true)
  expect game.selected == 2
  game.pick(3)
  expect game.selected == 2
  game.pick_next(false)
  expect game.selected == 0
}

test "setting a block down picks the next loose one, and a refusal changes nothing" {
  var game = first_game()
  game.pick(2)
  game.set_down_or_lift()
  expect game.board.placed == [2] and game.selected == 0
  game.set_down_or_lift()
  expect game.board.placed == [2] and game.selected == 0
}

test "blocks are taken back newest first, and any of them can be lifted" {
  var game = first_game()
  game.set_down_or_lift()
  game.slide(:x, false)
  game.set_down_or_lift()
  game.take_back()
  expect game.board.placed == [0] and game.selected == 1
  game.pick(0)
  game.set_down_or_lift()
  game.take_back()
  expect game.board.placed.is_empty() and game.selected == 0
}
