import ./space
import ./puzzles

const plenty = 10_000_000

// Asks about the first loose block.
fn ask(board: Board, earlier: Plan?, now: Duration) -> Hint {
  Hint(board, board.loose()[0], earlier, now)
}

// The plan that a hint settles on, which is none at a dead end.
fn settled_plan(board: Board, earlier: Plan? = none) -> Plan? {
  var hint = ask(board, earlier, 0s)
  hint.think(plenty, 0s)
  expect hint.status is :settled
  hint.plan
}

// The first puzzle, with its smallest block, A, in the way of the others.
fn blocked() -> Board {
  var board = puzzles.all[0].deal()
  board.turn(0, space.Turn { plane: :yz })
  board.slide(0, :x, false)
  board.set_down(0)
  board
}

test "an open position has a plan, and a blocked one doesn't" {
  expect settled_plan(puzzles.all[0].deal()) is not none
  expect settled_plan(blocked()) is none
}

test "a search that runs out of time says so, whether or not there's a way" {
  (board, has_way) = each((puzzles.all[8].deal(), true), (blocked(), false))
  var hint = ask(board, none, 10s)
  hint.think(0, 14999ms)
  expect hint.status == :searching(15s)
  hint.think(0, 15s)
  expect hint.status == :out_of_time and hint.plan is none
  hint.think(plenty, 16s)
  expect hint.status == :out_of_time and hint.plan is none

  hint.ask_again(hint.held, 20s)
  expect hint.status == :searching(25s)
  hint.think(plenty, 21s)
  expect hint.status is :settled and (hint.plan is not none) == has_way
}

test "more time carries on from where the search stopped" {
  board = puzzles.all[8].deal()
  var hint = ask(board, none, 0s), now = 0s, rounds = 0
  while hint.shown_plan() is none {
    hint.ask_again(hint.held, now)
    now += time_limit
    hint.think(1, now)
    rounds += 1
    expect (hint.status is :out_of_time or hint.plan is not none) and rounds < 10_000
  }

  expect rounds > 1 and hint.plan == settled_plan(board)
}

test "an earlier plan gives way to one that leaves the block where it is" {
  puzzle = puzzles.all[0]
  var board = puzzle.deal()
  board.slide(0, :z, false)
  expect settled_plan(board, puzzle.solution()) is some(plan)
    and plan[0].has_cells_of(board.blocks[0])
}

test "if time doesn't settle whether the block can stay, the earlier plan is the answer" {
  puzzle = puzzles.all[0]
  var board = puzzle.deal()
  board.slide(0, :z, false)
  var hint = ask(board, puzzle.solution(), 10s)
  hint.think(0, 14999ms)
  expect hint.status == :searching(15s)
  hint.think(0, 15s)
  expect hint.status is :out_of_time and hint.shown_plan() == puzzle.solution()
}

test "an earlier plan is kept only while it works" {
  puzzle = puzzles.all[0]
  expect ask(puzzle.deal(), puzzle.solution(), 0s).shown_plan() == puzzle.solution()
  expect settled_plan(blocked(), puzzle.solution()) is none
}
