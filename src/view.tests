import ./contrast { faint_text }
import ./player { Player, screen_after }
import ./screen_reader { cells_marked, marks_on, words_on }
import ./space { Point }
import ./typing { Choices, Moves, down, first_solution, hard_position, left, right, up }
import ./view { effort_per_frame }

test "the tray shows just the placed blocks as solid" {
  var player = Player()
  _ = player.press(" {right} ")
  frame = player.frame()
  tray_runs = frame.runs().first_where(runs => runs.any(run => run.text.contains("Blocks")))
    else panic("there's no tray")
  expect tray_runs.filter(run => run.style.reverse).map(run => run.text) == [" A ", " B "]
}

test "a narrow heading keeps the title and the way to help" {
  var player = Player((45, 14))
  heading_line = player.press("").lines()[0]
  expect heading_line.contains("1. Two Slices  3×2×2×1") and heading_line.contains("? help")
  expect heading_line.contains("Not saved")
  expect screen_after("{first_solution}n").contains("● ◉ ○")
}

test "every box is filled by setting each block down on the ◆ cells, at any size of screen" {
  set_time_limit(120s)
  var player = Player(each((80, 24), (60, 24), (150, 50)))
  _ = player.press("n".repeat(each(0..puzzles.all.size)))
  size = player.game().board.size
  var filled = Map<Point, Char>()
  for index in reverse 0..player.app.puzzle().scramble.size {
    name = letter(index)
    _ = player.press("{name}")
    screen = player.wait_for_hint()
    marked = cells_marked(screen, size, '◆')
    expect screen.contains("Hint: {name} goes on the ◆ cells.")
    expect screen.count("◆") == marked.size + 1 and not screen.contains("is full")

    // The marks stay where they are while the block moves, and go once it's down.
    expect cells_marked(player.press("3{right}"), size, '◆') == marked
    expect cells_marked(player.press("f"), size, '◆') == marked
    expect not player.press(" ").contains("◆")
    expect cells_marked(player.press("{name}"), size, name) == marked
    for cell in marked { filled[cell] = name }
  }

  screen = player.press("")
  expect marks_on(screen, size) == filled and screen.contains("The box is full!")
}

test "hints leave each block of the first puzzle where it's been lined up" {
  var player = Player()
  marked = player.expect_to_stay('A')
  expect marked.size == 3 and marked.all(cell => cell.z == 0)
  screen = player.press("")
  expect player.press("f") == screen
  _ = player.press(" {right}")
  _ = player.expect_to_stay('B')
  _ = player.press(" d")
  _ = player.expect_to_stay('C')
  expect player.press(" ").contains("The box is full!")
}

test "each h prefers the cells that the block has been moved or turned to" {
  var player = Player()
  _ = player.press("n")
  _ = player.expect_to_stay('A')
  expect player.press("pp").contains("12. Eighty-One")
  dealt = player.expect_to_stay('A')
  _ = player.press(right)
  slid = player.expect_to_stay('A')
  expect slid == Set.of(dealt.map(cell => cell.plus(Axis.x.step(1))))
  _ = player.press("1")
  expect player.expect_to_stay('A') != slid
}

test "the ◆ cells stay behind when the block moves, until h is pressed again" {
  var player = Player()
  size = player.game().board.size
  marked = player.expect_to_stay('A')
  screen = player.press("d")
  expect cells_marked(screen, size, '◆') == marked and screen.contains("Slide it with a,")
  expect player.expect_to_stay('A') == Set.of(marked.map(cell => Point { ..cell, z: 1 }))
}

test "moving or picking a block during a search doesn't change the cells that it prefers" {
  var player = Player { ..Player(), effort: 0 }
  board = copy player.game().board
  expect player.press(each("hd", "hdh", "hBhAdh")).contains("Searching")
  if each(false, true) {
    expect player.wait(5s).contains("out of time") and player.press("h").contains("Searching")
  }

  player.effort = effort_per_frame
  expect cells_marked(player.wait(1ms), board.size, '◆') == Set.of(board.blocks[0].cells)
}

test "h searches further for a block that has been turned over onto the same cells" {
  var player = Player()
  _ = player.expect_to_stay('A')
  player.effort = 1
  _ = player.press("d")
  asked = player.wait_for_hint(frame_time: 5s)
  before = copy player.game()
  expect player.press("122{left}d") == asked and player.game().board != before.board
  expect player.press("h").contains("Searching")
  has_kept_work = player.game().hint?.trial?.search == before.hint?.trial?.search
  expect has_kept_work
}

test "h needs no new search once it has settled that the block can't stay" {
  var player = Player()
  _ = player.press("4{right}")
  hinted = player.wait_for_hint()
  expect player.press("h") == hinted
}

test "if the block in hand is set down, a hint leaves the next loose one where it is" {
  var player = Player()
  expect player.press("n dA").contains("A is set down.")
  _ = player.expect_to_stay('B')
  expect player.game().board.placed == [0]
}

test "a block that overlaps another is sent elsewhere" {
  var player = Player()
  _ = player.press(" ")
  screen = player.wait_for_hint()
  expect screen.contains("B overlaps A.")
  expect words_on(screen)
    == "Hint: B goes on the ◆ cells. Slide it with →, or press f to move it there."
}

test "a block on free cells that lead nowhere is sent elsewhere, and the box isn't a dead end" {
  var player = Player()
  _ = player.press(each("4{right}", right))
  screen = player.wait_for_hint()
  expect screen.contains("A fits here.") and screen.contains("Hint: A goes")
  expect words_on(screen).ends_with(", or press f to move it there.")
}

test "a hint for E can be read on a white terminal and on a black one" {
  var player = Player()
  _ = player.press("nnnnnnE")
  expect player.wait_for_hint().contains("Hint: E goes on the ◆ cells.")
  expect faint_text(player.frame()) == []
}

test "every block can be read when it's in hand, hinted, set down and overlapped" {
  set_time_limit(120s)
  var player = Player(each((80, 24), (160, 50)))
  _ = player.press("p")
  _ = player.wait_for_hint()
  player.effort = 0  // The first hint's plan has a place for every block.
  for name in "ABCDEFGHIJKLMN".chars {
    expect player.press("{name}").contains("{name} fits here.") and faint_text(player.frame()) == []
    expect player.wait_for_hint(frame_time: 5s).contains("Hint: {name} goes")
    expect faint_text(player.frame()) == []
    expect player.press(" {name}").contains("{name} is set down.")
    expect faint_text(player.frame()) == []

    // The blocks are all dealt in one corner, so some other one overlaps it.
    var screen = ""
    for _ in 0..13 {
      screen = player.press("\t")
      if screen.contains("overlaps {name}.") { break }
    }

    expect not cells_marked(screen, Point(3, 3, 3, 3), '×').is_empty()
    expect faint_text(player.frame()) == []
    _ = player.press("u")
  }
}

test "a hint is drawn only in its own puzzle, and is still there on return" {
  var player = Player()
  hinted = player.wait_for_hint()
  expect not player.press("n").contains("◆")
  expect player.press("p") == hinted
}

test "filling the last box says that all are done" {
  set_time_limit(120s)
  var player = Player()
  for solved_count in 0..puzzles.all.size {
    screen = player.press("n")
    expect not screen.contains("Well packed!") and screen.count("●") == solved_count
    for _ in player.app.puzzle().scramble {
      _ = player.wait_for_hint()
      _ = player.press("f ")
    }
  }

  well_packed = "The box is full, and every puzzle is solved. Well packed!"
  expect player.press("hf").contains(well_packed)

  // It's said of any box that's full, whatever has come out of the others.
  screen = player.press("u")
  expect not screen.contains("is full") and not screen.contains("Well packed!")
  expect player.press("n").contains(well_packed)
}

test "a puzzle stays solved when blocks come up, but its box isn't called full" {
  var player = Player()
  expect not player.press("{first_solution}{each("u", "A ", "uuu")}").contains("is full")
  expect player.press("n").contains("● ◉ ○")
  expect screen_after(" {right} dn").contains("○ ◉ ○")
}

test "a hint arrives in time, even where the search's first choice leads nowhere" {
  set_time_limit(120s)
  var player = Player()
  expect player.press("pB115${up}dw B").contains("B is set down.")
  screen = player.wait_for_hint(frame_time: 10ms)  // This is about how long a real frame takes.
  expect screen.contains("Hint: C goes on the ◆ cells.")
}

test "a search has five seconds each time h sets it going, however long the game has been open" {
  var player = Player()
  _ = player.press(hard_position)
  for _ in 0..2 {
    player.session.advance(1m)
    _ = player.press("h")
    player.session.advance(4990ms)
    screen = player.press("")
    expect screen.contains("Searching") and not screen.contains("come out")
    player.session.advance(10ms)
    expect player.press("").contains("The search ran out of time")
  }
}

test "in the largest box, following hints always gets a place, however slow the search is" {
  set_time_limit(120s)
  var player = Player()
  _ = player.press("p")
  _ = player.wait_for_hint()
  player.effort = each(0, effort_per_frame)
  for _ in player.app.puzzle().scramble {
    _ = player.press("{right}{right}{down}{down}ddss")
    expect player.wait_for_hint(frame_time: 2s).contains("goes on the ◆ cells.")
    _ = player.press("f ")
  }

  expect player.press("").contains("The box is full!")
}

test "a search that's left at once gives its hint on return" {
  var player = Player()
  _ = player.press("phn")
  _ = player.wait(6s)
  var screen = player.press("p")
  while screen.contains("Searching") { screen = player.wait(10ms) }
  expect screen.contains("Hint: A goes on the ◆ cells.")
}

test "a search's five seconds count only while its puzzle is open" {
  var player = Player()
  _ = player.press("{hard_position}h")
  for stay in [1s, 2s] {
    _ = player.wait(stay)
    _ = player.press("n")
    _ = player.wait(1m)
    expect player.press("p").contains("Searching")
  }

  expect player.wait(1.5s).contains("Searching")
  expect player.wait(1s).contains("The search ran out of time")
  expect player.press("np").contains("The search ran out of time")
  expect player.press("h").contains("Searching")
  expect player.wait(4990ms).contains("Searching")
  expect player.wait(10ms).contains("The search ran out of time")
}

type Errand = ask | next | previous | there_and_back | wait(u8) | read_help(u8)
type Errands = List<Errand> where it.size <= 30

test "each search has just five seconds with its own puzzle open" (errands: Errands) {
  var player = Player { ..Player(), effort: 0 }  // With no effort, no search can finish.
  _ = player.press("hnh")
  var open = 1, time_left = Map.of_pairs([(0, 5s), (1, 5s)])
  for errand in errands {
    var stay = 250ms
    match errand {
      :ask => {
        _ = player.press("h")
        if (time_left.get(open) else 0s) <= 0s { time_left[open] = 5s }
      }
      :next | :previous => {
        _ = player.press(if errand is :next { "n" } else { "p" })
        open = (open + if errand is :next { 1 } else { -1 }).floor_mod(puzzles.all.size)
      }
      :there_and_back => _ = player.press("np")
      :wait(count) => stay *= 1 + count % 24
      :read_help(count) => {
        _ = player.press("?")
        stay *= 1 + count % 24
      }
    }

    var screen = player.wait(stay)
    if errand is :read_help(_) { screen = player.press("?") }
    if edit time_left.get(open) is some(time) { time -= stay }
    expect screen.contains("Searching") == (time_left.get(open) is some(time) and time > 0s)
    expect screen.contains("out of time") == (time_left.get(open) is some(time) and time <= 0s)
  }

  // Each search that's still running stops on the very millisecond that the model says.
  for index, time in time_left {
    _ = player.press("p".repeat((open - index).floor_mod(puzzles.all.size)))
    open = index
    if time > 0s { expect player.wait(time - 1ms).contains("Searching") }
    expect player.wait(1ms).contains("out of time")
  }
}

test "keys work during a search, and changing the box ends it" {
  var player = Player()
  expect player.press("{hard_position}hC").contains("Searching")
  expect player.game().selected == 2
  expect not player.press("u").contains("Searching")
  expect player.session.next_timeout() is none
}

test "any keys can be drawn on a screen of any size" (choices: Choices, columns: u8, rows: u8) {
  var player = Player((Int(columns) / 2, Int(rows) / 4))
  _ = player.press("")
  for choice in choices {
    events = player.session.active_events()
    player.session.send_event(events[choice % events.size])
    player.session.advance(1s)
    expect player.press("").lines().size <= Int(rows) / 4
  }
}

// A plain model of a box: the cells of each block that's set down, oldest first.
type Packed = List<(Size, List<Point>)>

fn filler_of(packed: Packed, cell: Point) -> Size? {
  packed.first_where(((_, cells)) => cells.has(cell))?.0
}

fn packed_after(packed: Packed, typed: Str, before: Game) -> Packed {
  if typed == "u" { return copy packed.first_items(max(packed.size - 1, 0)) }
  if typed is not " " | "\r" { return packed }
  others = packed.filter(((index, _)) => index != before.selected)
  if others.size < packed.size { return others }
  held = before.board.blocks[before.selected].cells
  fits = held.all(cell => cell.is_inside(before.board.size) and filler_of(packed, cell) is none)
  if fits { packed + [(before.selected, held)] } else { packed }
}

fn expected_mark(packed: Packed, game: Game, cell: Point) -> Char {
  if game.suggestion() is some(hinted) and hinted.target.cells.has(cell) { return '◆' }
  is_held = game.board.blocks[game.selected].cells.has(cell)
  match filler_of(packed, cell) {
    some(index) => if is_held and index != game.selected { '×' } else { letter(index) }
    none => if is_held { letter(game.selected) } else { '·' }
  }
}

// Types one key, and checks the screen against the model.
fn Player.press_beside(edit self, edit packed: Packed, typed: Str) {
  before = copy @game()
  screen = if typed == "h" { @wait_for_hint(frame_time: 2s) } else { @press(typed) }
  expect faint_text(@frame()) == []
  earlier = replace(edit packed, packed_after(packed, typed, before))
  game = @game()
  marks = marks_on(screen, game.board.size)
  for cell, mark in marks { expect mark == expected_mark(packed, game, cell) }
  expect screen.contains("is full") == marks.all((cell, _) => filler_of(packed, cell) is not none)
  expect screen.contains("has to come") == (game.hint?.verdict is some(:dead_end))
  expect screen.contains("out of time") == (game.hint?.verdict is some(:out_of_time))
  expect packed == earlier or game.hint is none
  expect game.suggestion()?.target.cells.all(cell => filler_of(packed, cell) is none) else true
}

// Random keys seldom fill much of a box, so hints first take the play part of the way.
test "after any keys, the screen agrees with a plain model" (number: u8, start: u8, moves: Moves) {
  set_time_limit(120s)
  var player = Player(), packed: Packed = []
  _ = player.press("p".repeat(1 + number % puzzles.all.size))
  count = player.app.puzzle().scramble.size
  for _ in 0..count - start % (count + 1) {
    for typed in ["h", "f", " "] { player.press_beside(edit packed, typed) }
  }

  for move in moves { player.press_beside(edit packed, move.typed()) }
}

test "each block of a full box is lifted and put back, and then all are taken back" {
  set_time_limit(120s)
  var player = Player(), packed: Packed = []
  _ = player.press("n".repeat(each(0..puzzles.all.size)))
  key = each(" ", "\r")
  count = player.app.puzzle().scramble.size
  for _ in 0..count {
    for typed in ["h", "f", key] { player.press_beside(edit packed, typed) }
  }

  for index in reverse 0..count {
    for typed in ["{letter(index)}", "d", "1", key, key] { player.press_beside(edit packed, typed) }
  }

  expect packed.size == count
  for _ in 0..=count { player.press_beside(edit packed, "u") }
  expect packed.is_empty()
}

type Asks = List<Moves> where 1 <= it.size <= 3
type Rounds = List<(Asks, Bool)> where it.size <= 3

test "after any hints, following just the newest one always gets another place" (
  number: u8,
  rounds: Rounds,
) {
  set_time_limit(120s)
  var player = Player()
  _ = player.press("p".repeat(1 + number % puzzles.all.size))
  _ = player.wait_for_hint()
  for (asks, is_slow) in rounds {
    if player.game().board.is_full() { break }
    player.effort = if is_slow { 0 } else { effort_per_frame }
    for moves in asks {
      for move in moves { _ = player.hover(move) }
      screen = player.wait_for_hint(frame_time: 2s)
      expect words_on(screen).starts_with("Hint: ")
      expect not cells_marked(screen, player.game().board.size, '◆').is_empty()
    }

    expect player.press("f").contains("It's there now, so set it down.")
    _ = player.press(" ")
  }
}
