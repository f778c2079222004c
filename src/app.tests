import ./block { Block }
import ./following { set_down_by_hint }
import ./mirror { mirrored }
import ./space { Point, Turn }

// The first puzzle is solved by its hints, and the second is open.
fn played() -> App {
  var app = App.new()
  while not app.game().is_solved { set_down_by_hint(edit app.game()) }
  app.open_next(is_backward: false, now: 0s)
  app
}

test "a position is restored with every puzzle as it was" {
  app = each(App.new(), played())
  restored = App.restored(app.position()) else panic("it was refused")
  expect restored.current == app.current and restored.position() == app.position()
  expect restored.games.map(game => game.board) == app.games.map(game => game.board)
}

type Fault =
  | bent
  | mirrored
  | cell_missing
  | cell_repeated
  | block_missing
  | block_added
  | blocks_swapped
  | loose_beyond_the_wall
  | set_down_outside
  | set_down_over_another
  | set_down_twice
  | no_such_block_down
  | no_such_block_in_hand
  | full_but_unsolved
  | plan_overlaps
  | plan_too_short
  | plan_far_away
  | puzzle_missing
  | puzzle_added
  | no_such_puzzle_open

fn Position.spoil(edit self, fault: Fault) {
  // This is puzzle 7's A, which no turn makes into its mirror image.
  block = copy @games[6].blocks[0]
  plan = copy @games[0].latest_plan else panic("there's no plan")
  match fault {
    :bent => @games[6].blocks[0] = Block(block.cells[1..] + [Point(2, 1, 1, 1)])
    :mirrored => @games[6].blocks[0] = mirrored(block)
    :cell_missing => @games[6].blocks[0] = Block(block.cells[1..])
    :cell_repeated => @games[6].blocks[0] = Block(block.cells + [block.cells[0]])
    :block_missing => _ = @games[6].blocks.pop()
    :block_added => @games[6].blocks.push(block)
    :blocks_swapped => @games[6].blocks.swap(0, 3)
    :loose_beyond_the_wall =>
      @games[6].blocks[0] = block.moved(Point(0, 0, 0, each(-1, 1, 1 << 62)))
    :set_down_outside => {
      var game = Game(puzzles.all[0].deal())
      game.turn(Turn { plane: :xw })
      @games[0] = Kept { ..game.kept(), placed: [0] }
    }
    :set_down_over_another => @games[0] = Kept { ..App.new().games[0].kept(), placed: [0, 1] }
    :set_down_twice => @games[0].placed.push(0)
    :no_such_block_down => @games[0].placed.push(3)
    :no_such_block_in_hand => @games[0].selected = 3
    :full_but_unsolved => @games[0].is_solved = false
    :plan_overlaps => @games[0].latest_plan = App.new().games[0].board.blocks
    :plan_too_short => @games[0].latest_plan = copy plan[1..]
    :plan_far_away =>
      @games[0].latest_plan = plan.map(target => target.moved(Point(1 << 62, 0, 0, 0)))
    :puzzle_missing => _ = @games.pop()
    :puzzle_added => @games.push(@games[0])
    :no_such_puzzle_open => @current = 12
  }
}

test "a position with any one fault isn't used at all" {
  var position = played().position()
  position.spoil(each(Fault.all))
  expect App.restored(position) is none
}

test "whatever one puzzle holds, it's refused or can be played on" (kept: Kept, parts: [Bool; 5]) {
  var position = played().position()
  edit first = position.games[0]
  if parts[0] { first.blocks = kept.blocks }
  if parts[1] { first.placed = kept.placed }
  if parts[2] { first.selected = kept.selected }
  if parts[3] { first.is_solved = kept.is_solved }
  if parts[4] { first.latest_plan = kept.latest_plan }
  var app = App.restored(Position { ..position, current: 0 }) else return
  for _ in 0..app.game().board.loose().size { set_down_by_hint(edit app.game()) }
  expect app.game().board.is_full()
}
