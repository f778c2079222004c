import ./player { Player }
import ./screen_reader { cells_marked, words_on }
import ./typing { Move, Moves, down, hard_position, right }
import ./view { effort_per_frame }

const time_ran_out = "Time ran out on whether it can stay. Press h to search further."

test "every puzzle is solved by typing just the turns and slides that the hints name" {
  set_time_limit(120s)
  var player = Player()
  _ = player.press("n".repeat(each(0..puzzles.all.size)))
  for _ in 0..player.block_count() {
    _ = player.wait_for_hint()
    screen = player.type_hinted_keys()
    expect screen.contains("It's there now") and screen.contains("fits here")
    _ = player.press(" ")
  }

  expect player.press("").contains("The box is full!")
}

test "from wherever a block is left, a hint's keys lead to the ◆ cells" (number: u8, moves: Moves) {
  var player = Player()
  _ = player.press("n".repeat(number % puzzles.all.size))
  size = player.game().board.size
  marked = cells_marked(player.wait_for_hint(), size, '◆')
  _ = player.press("{right}{right}{down}{down}ddss")
  for move in moves {
    if move is :slide(_) | :turn(_) { _ = player.press(move.typed()) }
  }

  expect player.type_hinted_keys().contains("It's there now")
  expect cells_marked(player.press(" A"), size, 'A') == marked
}

test "a dead end is reported until a block comes out" {
  var player = Player()
  _ = player.press("4{right} ")
  expect player.wait_for_hint().contains("something has to come")
  expect not player.press("u").contains("something has to come")
  expect player.wait_for_hint().contains("Hint: A goes")
}

test "a search that runs out of time admits it, and can be given more" {
  var player = Player()
  _ = player.press(hard_position)
  for _ in 0..2 {
    expect player.press("h").contains("Searching")
    screen = player.wait_for_hint(frame_time: 2s)
    expect screen.contains("The search ran out of time")
    expect not screen.contains("come out") and not screen.contains("◆")
  }
}

test "a hint admits that time ran out, until h has settled that the block can stay" {
  set_time_limit(120s)
  var player = Player()
  _ = player.press("pN134aw B444s K23215")
  board = copy player.game().board
  var screen = player.wait_for_hint(frame_time: 100ms)
  expect cells_marked(screen, board.size, '◆') != Set.of(board.blocks[10].cells)
  expect words_on(screen)
    == "Hint: K goes on the ◆ cells. Turn it with 1 1 3, or press f to move it there. "
      + time_ran_out
  while words_on(screen).ends_with(time_ran_out) { screen = player.wait_for_hint() }
  expect words_on(screen) == "Hint: K goes on the ◆ cells. It's there now, so set it down."
}

test "the admission shows just while that block is in hand on the cells that were asked about" {
  set_time_limit(120s)
  var player = Player()
  _ = player.press("pL4d")
  _ = player.expect_to_stay('L')
  _ = player.press(" I2sd")
  board = copy player.game().board
  asked = player.wait_for_hint(frame_time: 1s)
  marked = cells_marked(asked, board.size, '◆')
  expect marked != Set.of(board.blocks[8].cells) and words_on(asked).ends_with(time_ran_out)
  for (away, back) in [("w", "s"), ("A", "I")] {
    screen = player.press(away)
    expect cells_marked(screen, board.size, '◆') == marked
    expect words_on(screen).ends_with(", or press f to move it there.")
    expect player.press(back) == asked
  }

  expect words_on(player.press("f"))
    == "Hint: I goes on the ◆ cells. It's there now, so set it down."
  _ = player.press(" ")
  expect player.wait_for_hint(frame_time: 1s).contains("Hint: J goes on the ◆ cells.")
}

test "wherever time runs out on a block, that's admitted in full, and just there" (
  number: u8,
  before: Moves,
  after: Moves,
) {
  set_time_limit(120s)
  var player = Player()
  _ = player.press("p".repeat(1 + number % puzzles.all.size))
  expect not words_on(player.wait_for_hint()).ends_with(time_ran_out)
  settled = player.in_hand()
  for move in before { _ = player.hover(move) }

  player.effort = 0  // So it's never settled whether a block on other free cells can stay.
  var screen = player.wait_for_hint(frame_time: 5s)
  asked = player.in_hand()
  hinted = player.game().suggestion() else panic("it has no place to show")
  is_unsettled =
    screen.contains("fits here") and asked != settled and asked.1 != Set.of(hinted.target.cells)
  for move in after + [Move.follow] {
    expect words_on(screen).ends_with(
      if is_unsettled and player.in_hand() == asked {
        "to move it there. {time_ran_out}"
      } else if screen.contains("It's there now") {
        "so set it down."
      } else {
        "to move it there."
      }
    )

    screen = player.hover(move)
  }
}

test "a hint falls back on the earlier place after five seconds, and h searches further" {
  var player = Player()
  size = player.game().board.size
  marked = player.expect_to_stay('A')
  player.effort = 0
  _ = player.press("dh")
  expect player.wait(3s).contains("Searching") and player.press("h").contains("Searching")
  expect player.wait(1999ms).contains("Searching")
  screen = player.wait(1ms)
  expect cells_marked(screen, size, '◆') == marked and not screen.contains("out of time")
  expect words_on(screen).ends_with(time_ran_out)
  player.effort = effort_per_frame
  expect player.expect_to_stay('A') != marked
}
