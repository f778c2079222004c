import ./space
import ./puzzles

const plenty = 10_000_000

// Asks about the first loose block.
fn ask(board: Board, earlier: Plan?, now: Duration) -> Hint {
  Hint(board, board.loose()[0], earlier, now)
}

fn finished(board: Board, earlier: Plan? = none) -> Verdict {
  var hint = ask(board, earlier, 0s)
  hint.think(plenty, 0s)
  hint.verdict
}

// The first puzzle, with its smallest block, A, in the way of the others.
fn blocked() -> Board {
  var board = puzzles.all[0].deal()
  board.turn(0, space.Turn { plane: :yz })
  board.slide(0, :x, false)
  board.set_down(0)
  board
}

test "an open position has a plan, and a blocked one doesn't" {
  expect finished(puzzles.all[0].deal()) is :plan(_)
  expect finished(blocked()) == :dead_end
}

test "a search that runs out of time says so, whether or not there's a way" {
  (board, has_way) = each((puzzles.all[8].deal(), true), (blocked(), false))
  var hint = ask(board, none, 10s)
  hint.think(0, 14999ms)
  expect hint.verdict == :searching(15s)
  hint.think(0, 15s)
  expect hint.verdict == :out_of_time
  hint.think(plenty, 16s)
  expect hint.verdict == :out_of_time

  hint.allow_more_time(20s)
  expect hint.verdict == :searching(25s)
  hint.think(plenty, 21s)
  expect if has_way { hint.verdict is :plan(_) } else { hint.verdict is :dead_end }
}

test "more time carries on from where the search stopped" {
  board = puzzles.all[8].deal()
  var hint = ask(board, none, 0s), now = 0s, rounds = 0
  while hint.verdict is not :plan(_) {
    hint.allow_more_time(now)
    now += time_limit
    hint.think(1, now)
    rounds += 1
    expect hint.verdict is not :dead_end and rounds < 10_000
  }

  expect rounds > 1 and hint.verdict == finished(board)
}

test "an earlier plan gives way to one that leaves the block where it is" {
  puzzle = puzzles.all[0]
  var board = puzzle.deal()
  board.slide(0, :z, false)
  expect finished(board, puzzle.solution()) is :plan(plan) and plan[0].has_cells_of(board.blocks[0])
}

test "if time doesn't settle whether the block can stay, the earlier plan is the answer" {
  puzzle = puzzles.all[0]
  var board = puzzle.deal()
  board.slide(0, :z, false)
  var hint = ask(board, puzzle.solution(), 10s)
  hint.think(0, 14999ms)
  expect hint.verdict == :searching(15s)
  hint.think(0, 15s)
  expect hint.verdict == :plan(puzzle.solution())
}

test "an earlier plan is kept only while it works" {
  puzzle = puzzles.all[0]
  expect ask(puzzle.deal(), puzzle.solution(), 0s).verdict == :plan(puzzle.solution())
  expect finished(blocked(), puzzle.solution()) == :dead_end
}
