import random
import ./hint { Hint }
import ./puzzles

// A plain model of the rules, which shares no code with the search. It makes rotations from their
// definition, as the signed orders of the axes that have determinant 1, and not from quarter turns.
type Cell = [Int; 4]

fn cell_from(value: fn(Int) -> Int) -> Cell { [value(0), value(1), value(2), value(3)] }

fn model_rotations() -> List<(Cell, Cell)> {
  var found = List<(Cell, Cell)>()
  for code in 0..256 {
    order = [code % 4, code / 4 % 4, code / 16 % 4, code / 64]
    if Set.of(order).size < 4 { continue }
    var swaps = 0
    for i in 0..4 { swaps += order[..i].count(earlier => earlier > order[i]) }
    for flips in 0..16 {
      signs = cell_from(i => if ((flips >> i) & 1) == 0 { 1 } else { -1 })
      if (swaps + flips.count_ones()) % 2 == 0 { found.push((order, signs)) }
    }
  }

  found
}

const rotations = model_rotations()

fn coordinates(point: Point) -> Cell { [point.x, point.y, point.z, point.w] }

// Every way to lay the block on these cells, as the sorted positions of the cells that it takes.
fn model_placements(block: Block, free: [Cell]) -> List<List<Int>> {
  var placements = Set<List<Int>>()
  for (order, signs) in rotations {
    turned = block.cells.map(cell => cell_from(i => signs[i] * coordinates(cell)[order[i]]))
    for anchor in free {
      taken = turned.filter_map(cell => {
        free.find(cell_from(i => cell[i] - turned[0][i] + anchor[i]))
      })

      if taken.size == turned.size { placements.add(taken.sorted()) }
    }
  }

  placements.keys()
}

fn model_fits(choices: [List<List<Int>>], taken: [Int]) -> Bool {
  first = choices.first() else return true
  first.any(
    cells => not cells.any(cell => taken.has(cell)) and model_fits(choices[1..], taken + cells)
  )
}

fn free_cells(board: Board) -> List<Cell> {
  taken = board.placed.flat_map(index => board.blocks[index].cells)
  space.cells_in(board.size).filter(cell => not taken.has(cell)).map(coordinates)
}

fn model_can_finish(board: Board) -> Bool {
  free = free_cells(board)
  model_fits(board.loose().map(index => model_placements(board.blocks[index], free)), [])
}

fn solved(board: Board) -> Plan? {
  var search = search_from(board)
  match search.advance(Size.largest()) {
    :found(cover) => plan_from(board, cover)
    :impossible => none
    :unfinished => panic("the search had no limit")
  }
}

// A puzzle with all but its last `loose_count` blocks set down as in its picture.
fn nearly_solved(puzzle: puzzles.Puzzle, loose_count: Size) -> Board {
  var board = puzzle.deal()
  for index, target in puzzle.solution() {
    if index + loose_count >= board.blocks.size { break }
    expect board.steer(index, target)
    board.set_down(index)
  }

  board
}

fn set_down_on(edit board: Board, index: Size, cells: [Cell]) {
  expect board.steer(index, Block(cells.map(cell => Point(cell[0], cell[1], cell[2], cell[3]))))
  board.set_down(index)
}

test "the search is offered just the placements that the model has" {
  set_time_limit(120s)
  board = each(puzzles.all).deal()
  cells = space.cells_in(board.size)
  for index, block in board.blocks {
    offered = options_for(board, index).map(option => {
      var items = items_in(option)
      expect items.pop() == cells.size + index
      items
    })

    expected = model_placements(block, cells.map(coordinates))
    expect offered.size == expected.size and Set.of(offered) == Set.of(expected)
  }
}

fn items_in(set: ItemSet) -> List<Int> {
  var items = List<Int>()
  set.for_each(item => items.push(item))
  items
}

test "at every stage of a puzzle, a new search has the model's cells, blocks and placements" {
  set_time_limit(120s)
  puzzle = each(puzzles.all)
  board = nearly_solved(puzzle, Size(each(0..=puzzle.scramble.size)))
  search = search_from(board)
  cells = space.cells_in(board.size).map(coordinates)
  free = free_cells(board)
  free_items = free.map(cell => cells.find(cell) else panic("it isn't in the box"))
  expect items_in(search.items) == free_items + board.loose().map(index => cells.size + index)

  fitting = search.options.value.filter(option => option.is_within(search.items))
  expected = board.loose().flat_map(index => {
    placements = model_placements(board.blocks[index], free)
    placements.map(taken => taken.map(at => free_items[at]) + [cells.size + index])
  })

  expect Set.of(fitting.map(items_in)) == Set.of(expected)
}

test "a position on the way to a puzzle's picture can be finished" {
  set_time_limit(120s)
  puzzle = each(puzzles.all)
  board = nearly_solved(puzzle, Size(each(0..=puzzle.scramble.size)))
  expect solved(board) is some(plan) and leads_to_full_box(board, plan)
}

test "after any placements, the search and the model agree" (number: u8, choices: [u16; 3]) {
  set_time_limit(120s)
  var board = nearly_solved(puzzles.all[number % puzzles.all.size], 4)
  for choice in choices {
    index = board.loose()[choice % board.loose().size]
    free = free_cells(board)
    placements = model_placements(board.blocks[index], free)
    if placements.is_empty() { break }
    set_down_on(edit board, index, placements[choice / 4 % placements.size].map(at => free[at]))

    found = solved(board)
    expect (found is not none) == model_can_finish(board)
    if found is some(plan) { expect leads_to_full_box(board, plan) }
    if board.is_full() { break }
  }
}

test "a hint leaves a block where it is just if the model can finish from there" (
  number: u8,
  choices: [u16; 3],
  has_earlier_plan: Bool,
) {
  set_time_limit(120s)
  puzzle = puzzles.all[number % puzzles.all.size]
  var board = nearly_solved(puzzle, 4)
  for choice in choices {
    index = board.loose()[choice % board.loose().size]
    free = free_cells(board)
    placements = model_placements(board.blocks[index], free)
    if placements.is_empty() { break }
    set_down_on(edit board, index, placements[choice / 4 % placements.size].map(at => free[at]))
    var hovering = copy board
    hovering.lift(index)

    var asked = Hint(hovering, index, if has_earlier_plan { puzzle.solution() } else { none }, 0s)
    while asked.status is :searching(_) { asked.think(100, 0s) }
    stays = asked.shown_plan() is some(plan) and plan[index].has_cells_of(board.blocks[index])
    expect stays == model_can_finish(board)
    expect asked.status is :settled and (asked.plan is none) == not model_can_finish(hovering)
    if board.is_full() { break }
  }
}

test "a gap that only a block's mirror image would fill is a dead end" {
  puzzle = puzzles.all.first_where(found => found.title == "Left and Right") else panic("it's gone")
  picture = puzzle.solution()
  size = puzzle.deal().size
  var board = Board(size, [picture[3]] + picture[1..])
  for index in 1..picture.size { board.set_down(index) }
  expect solved(board) is none
  expect not leads_to_full_box(board, picture)
}

test "a plan is refused if it overlaps, leaves a block out or moves a placed one" {
  puzzle = puzzles.all[0]
  picture = puzzle.solution()
  var board = puzzle.deal()
  expect leads_to_full_box(board, picture)
  expect not leads_to_full_box(board, board.blocks)
  expect not leads_to_full_box(board, picture[..2])
  expect not leads_to_full_box(Board(board.size, picture[..2]), picture[..2])
  board.slide(0, :z, false)
  board.set_down(0)
  expect not leads_to_full_box(board, picture)
}

test "every empty box is solved within a million options" {
  board = each(puzzles.all).deal()
  var search = search_from(board)
  expect search.advance(1_000_000) is :found(cover)
    and leads_to_full_box(board, plan_from(board, cover))
}

// A hint's five seconds are about 200 million options, so this leaves room for a slower machine.
const quick_effort = 50_000_000

// A search that strays does so in only a few positions, so each block is tried in many places.
test "wherever the first block is set down, the search soon has an answer" {
  set_time_limit(120s)
  empty = each(puzzles.all).deal()
  index = Size(each(0..empty.blocks.size))
  free = free_cells(empty)
  placements = model_placements(empty.blocks[index], free)
  var rng = random.new(u64(index))
  for _ in 0..20 {
    var board = copy empty
    set_down_on(edit board, index, placements[rng.below(placements.size)].map(at => free[at]))
    var search = search_from(board)
    match search.advance(quick_effort) {
      :found(cover) => expect leads_to_full_box(board, plan_from(board, cover))
      :impossible => {}  // It's proved that this is true whenever it's said.
      :unfinished => panic("no answer with {puzzles.letter(index)} on {board.blocks[index].cells}")
    }
  }
}
