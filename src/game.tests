import ./following { set_down_by_hint, wait_for_hint }
import ./packing
import ./puzzles

fn first_game() -> Game { Game(puzzles.all[0].deal()) }

test "picking goes round in both directions, and ignores a block that isn't there" {
  var game = first_game()
  game.pick_next(true)
  expect game.selected == 2
  game.pick(3)
  expect game.selected == 2
  game.pick_next(false)
  expect game.selected == 0
}

test "setting a block down picks the next loose one, and a refusal changes nothing" {
  var game = first_game()
  game.pick(2)
  game.set_down_or_lift()
  expect game.board.placed == [2] and game.selected == 0
  game.set_down_or_lift()
  expect game.board.placed == [2] and game.selected == 0
}

test "blocks are taken back newest first, and any of them can be lifted" {
  var game = first_game()
  game.set_down_or_lift()
  game.slide(:x, false)
  game.set_down_or_lift()
  game.take_back()
  expect game.board.placed == [0] and game.selected == 1
  game.pick(0)
  game.set_down_or_lift()
  game.take_back()
  expect game.board.placed.is_empty() and game.selected == 0
}

// The largest box, filled as in its picture, but from the last block to the first.
fn full_game() -> Game {
  puzzle = puzzles.all[11]
  var board = Board(puzzle.deal().size, puzzle.solution())
  for index in reverse 0..board.blocks.size { board.set_down(index) }
  Game(board)
}

test "lifting a block leaves every other one down, whatever its age" {
  var game = full_game()
  before = game.board
  lifted = Size(each(0..14))
  game.pick(lifted)
  game.set_down_or_lift()
  expect game.board.loose() == [lifted] and game.selected == lifted
  expect game.board.blocks == before.blocks
}

test "a full box is taken back one block at a time" {
  var game = full_game()
  before = game.board
  for count in 1..=14 {
    game.take_back()
    expect game.board.placed == before.placed[..14 - count] and game.selected == count - 1
    expect game.board.blocks == before.blocks
  }
}

// Asks for a hint that the latest plan has to answer. That takes a search only if the block is on
// free cells where the plan doesn't have it, and then the search gets nowhere in its time.
fn Game.fall_back_on_plan(edit self) {
  plan = copy @latest_plan else panic("there's no plan")
  @ask_for_hint(0s)
  is_elsewhere = not @board.blocks[@selected].has_cells_of(plan[@selected])
  expect @is_thinking() == (is_elsewhere and @board.refusal(@selected) is none)
  @think(0, hint.time_limit)
  expect @board.is_full() or @suggestion()?.target == plan[@selected]
}

test "following hints fills every box, in either order of the blocks" {
  set_time_limit(120s)
  var game = Game(each(puzzles.all).deal())
  is_backward = each(false, true)
  for placed_count in 1..=game.board.blocks.size {
    if is_backward { game.pick(game.board.blocks.size - placed_count) }
    set_down_by_hint(edit game)
    expect game.board.placed.size == placed_count

    // After the first search, there's always a plan to answer with.
    var asked = copy game
    asked.fall_back_on_plan()
  }

  expect game.board.is_full() and game.hint is none
}

test "a hint lasts while blocks hover, and goes when one is set down or lifted" {
  var game = first_game()
  wait_for_hint(edit game)
  suggested = game.suggestion()
  game.pick(2)
  game.slide(:z, false)
  expect suggested is not none and game.suggestion() == suggested
  game.set_down_or_lift()
  expect game.hint is none
  wait_for_hint(edit game)
  game.take_back()
  expect game.hint is none
}

test "a hint is for a loose block, even if a placed one is selected" {
  var game = first_game()
  game.set_down_or_lift()
  game.pick(0)
  wait_for_hint(edit game)
  expect game.selected == 1 and game.suggestion()?.index == 1
}

type Step =
  | slide(Axis, Bool)
  | turn(Turn)
  | pick_next
  | space
  | take_back
  | restart
  | ask
  | think
  | follow

type Steps = List<Step> where it.size <= 60

fn Game.play(edit self, steps: Steps) {
  for step in steps {
    match step {
      :slide(axis, is_backward) => @slide(axis, is_backward)
      :turn(turn) => @turn(turn)
      :pick_next => @pick_next(false)
      :space => @set_down_or_lift()
      :take_back => @take_back()
      :restart => @restart()
      :ask => @ask_for_hint(0s)
      :think => @think(1000, 0s)
      :follow => @follow_hint()
    }
  }
}

test "after any play, what a hint says is true of the box as it is" (number: u8, steps: Steps) {
  var game = Game(puzzles.all[number % 8].deal())
  game.play(steps)

  // Whatever was left running or showing has to agree with a new search.
  wait_for_hint(edit game)
  if game.board.is_full() { return }
  var search = packing.search_from(game.board)
  expect (game.suggestion() is none) == (search.advance(Size.largest()) is :impossible)
  if game.suggestion() is none { return }

  before = game.board
  for _ in before.loose() { set_down_by_hint(edit game) }
  expect game.board.is_full()
  expect before.placed.all(index => game.board.blocks[index] == before.blocks[index])
}

type Rounds = List<(Steps, u16)> where it.size <= 8

// Each search gets nowhere, or only a little way, before its time is up.
test "a player who follows just the newest hint is always shown a place" (
  number: u8,
  rounds: Rounds,
) {
  set_time_limit(120s)
  start = puzzles.all[number % puzzles.all.size].deal()
  var game = Game(start), now = 0s
  wait_for_hint(edit game)
  for (steps, effort) in rounds {
    game.play(steps.filter(step => step is not :space))
    if effort % 3 == 0 {
      game = Game.restored(start, game.kept()) else panic("it was refused")
    }

    before = copy game.board
    game.ask_for_hint(now)
    now += hint.time_limit
    game.think(effort, now)
    expect game.board == before
    expect game.board.is_full() or game.suggestion() is not none
    game.follow_hint()
    game.set_down_or_lift()
  }
}

test "after any play, a game is restored just as it was" (number: u8, steps: Steps) {
  start = puzzles.all[number % puzzles.all.size].deal()
  var game = Game(start)
  game.play(steps)
  restored = Game.restored(start, game.kept()) else panic("it was refused")
  expect restored.board == game.board and restored.selected == game.selected
  expect restored.is_solved == game.is_solved and restored.latest_plan == game.latest_plan
}

test "every puzzle is restored at each step of following its hints, with its newest plan" {
  set_time_limit(120s)
  start = each(puzzles.all).deal()
  var game = Game(start)
  wait_for_hint(edit game)
  while game.suggestion() is some(suggested) {
    game = Game.restored(start, game.kept()) else panic("it was refused")
    game.fall_back_on_plan()
    expect game.suggestion() == suggested
    game.follow_hint()
    game.set_down_or_lift()
    wait_for_hint(edit game)
  }

  expect game.board.is_full() and Game.restored(start, game.kept())?.board == game.board
}
