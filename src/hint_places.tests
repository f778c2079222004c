// Which cells a hint marks, as a player sees them.
import ./player { Player }
import ./puzzles { letter }
import ./screen_reader { cells_marked, marks_on, words_on }
import ./space { Axis, Point }
import ./typing { Moves, down, left, right }
import ./view { effort_per_frame }

test "every box is filled by setting each block down on the ◆ cells, at any size of screen" {
  set_time_limit(120s)
  var player = Player(each((80, 24), (60, 24), (150, 50)))
  _ = player.press("n".repeat(each(0..puzzles.all.size)))
  size = player.game().board.size
  var filled = Map<Point, Char>()
  for index in reverse 0..player.block_count() {
    name = letter(index)
    _ = player.press("{name}")
    screen = player.wait_for_hint()
    marked = cells_marked(screen, size, '◆')
    expect screen.contains("Hint: {name} goes on the ◆ cells.")
    expect screen.count("◆") == marked.size + 1 and not screen.contains("is full")

    // The marks stay where they are while the block moves, and go once it's down.
    expect cells_marked(player.press("3{right}"), size, '◆') == marked
    expect cells_marked(player.press("f"), size, '◆') == marked
    expect not player.press(" ").contains("◆")
    expect cells_marked(player.press("{name}"), size, name) == marked
    for cell in marked { filled[cell] = name }
  }

  screen = player.press("")
  expect marks_on(screen, size) == filled and screen.contains("The box is full!")
}

test "hints leave each block of the first puzzle where it's been lined up" {
  var player = Player()
  marked = player.expect_to_stay('A')
  expect marked.size == 3 and marked.all(cell => cell.z == 0)
  screen = player.press("")
  expect player.press("f") == screen
  _ = player.press(" {right}")
  _ = player.expect_to_stay('B')
  _ = player.press(" d")
  _ = player.expect_to_stay('C')
  expect player.press(" ").contains("The box is full!")
}

test "each h prefers the cells that the block has been moved or turned to" {
  var player = Player()
  _ = player.press("n")
  _ = player.expect_to_stay('A')
  expect player.press("pp").contains("12. Eighty-One")
  dealt = player.expect_to_stay('A')
  _ = player.press(right)
  slid = player.expect_to_stay('A')
  expect slid == Set.of(dealt.map(cell => cell.plus(Axis.x.step(1))))
  _ = player.press("1")
  expect player.expect_to_stay('A') != slid
}

test "the ◆ cells stay behind when the block moves, until h is pressed again" {
  var player = Player()
  size = player.game().board.size
  marked = player.expect_to_stay('A')
  screen = player.press("d")
  expect cells_marked(screen, size, '◆') == marked and screen.contains("Slide it with a,")
  expect player.expect_to_stay('A') == Set.of(marked.map(cell => Point { ..cell, z: 1 }))
}

test "moving or picking a block during a search doesn't change the cells that it prefers" {
  var player = Player { ..Player(), effort: 0 }
  board = copy player.game().board
  expect player.press(each("hd", "hdh", "hBhAdh")).contains("Searching")
  if each(false, true) {
    expect player.wait(5s).contains("out of time") and player.press("h").contains("Searching")
  }

  player.effort = effort_per_frame
  expect cells_marked(player.wait(1ms), board.size, '◆') == Set.of(board.blocks[0].cells)
}

test "h searches further for a block that has been turned over onto the same cells" {
  var player = Player()
  _ = player.expect_to_stay('A')
  player.effort = 1
  _ = player.press("d")
  asked = player.wait_for_hint(frame_time: 5s)
  before = copy player.game()
  expect player.press("122{left}d") == asked and player.game().board != before.board
  expect player.press("h").contains("Searching")
  has_kept_work = player.game().hint?.trial?.search == before.hint?.trial?.search
  expect has_kept_work
}

test "h needs no new search once it has settled that the block can't stay" {
  var player = Player()
  _ = player.press("4{right}")
  hinted = player.wait_for_hint()
  expect player.press("h") == hinted
}

test "if the block in hand is set down, a hint leaves the next loose one where it is" {
  var player = Player()
  expect player.press("n dA").contains("A is set down.")
  _ = player.expect_to_stay('B')
  expect player.game().board.placed == [0]
}

test "a block that overlaps another is sent elsewhere" {
  var player = Player()
  _ = player.press(" ")
  screen = player.wait_for_hint()
  expect screen.contains("B overlaps A.")
  expect words_on(screen)
    == "Hint: B goes on the ◆ cells. Slide it with →, or press f to move it there."
}

test "a block on free cells that lead nowhere is sent elsewhere, and the box isn't a dead end" {
  var player = Player()
  _ = player.press(each("4{right}", right))
  screen = player.wait_for_hint()
  expect screen.contains("A fits here.") and screen.contains("Hint: A goes")
  expect words_on(screen).ends_with(", or press f to move it there.")
}

test "a hint is drawn only in its own puzzle, and is still there on return" {
  var player = Player()
  hinted = player.wait_for_hint()
  expect not player.press("n").contains("◆")
  expect player.press("p") == hinted
}

test "in the largest box, following hints always gets a place, however slow the search is" {
  set_time_limit(120s)
  var player = Player()
  _ = player.press("p")
  _ = player.wait_for_hint()
  player.effort = each(0, effort_per_frame)
  for _ in 0..player.block_count() {
    _ = player.press("{right}{right}{down}{down}ddss")
    expect player.wait_for_hint(frame_time: 2s).contains("goes on the ◆ cells.")
    _ = player.press("f ")
  }

  expect player.press("").contains("The box is full!")
}

type Asks = List<Moves> where 1 <= it.size <= 3
type Rounds = List<(Asks, Bool)> where it.size <= 3

test "after any hints, following just the newest one always gets another place" (
  number: u8,
  rounds: Rounds,
) {
  set_time_limit(120s)
  var player = Player()
  _ = player.press("p".repeat(1 + number % puzzles.all.size))
  _ = player.wait_for_hint()
  for (asks, is_slow) in rounds {
    if player.game().board.is_full() { break }
    player.effort = if is_slow { 0 } else { effort_per_frame }
    for moves in asks {
      for move in moves { _ = player.hover(move) }
      screen = player.wait_for_hint(frame_time: 2s)
      expect words_on(screen).starts_with("Hint: ")
      expect not cells_marked(screen, player.game().board.size, '◆').is_empty()
    }

    expect player.press("f").contains("It's there now, so set it down.")
    _ = player.press(" ")
  }
}

test "h with another block during a search is for that block, but doesn't ask if it can stay" {
  var player = Player { ..Player(), effort: 0 }
  expect player.press("hCh").contains("Searching")
  player.effort = effort_per_frame
  expect words_on(player.wait(1ms))
    == "Hint: C goes on the ◆ cells. Slide it with d, or press f to move it there."
  _ = player.expect_to_stay('C')
}
