import ./contrast { faint_text }
import ./player { Player, screen_after }
import ./screen_reader { cells_marked, marks_on }
import ./space { Point }
import ./typing { Choices, Moves, first_solution, right }

test "the tray shows just the placed blocks as solid" {
  var player = Player()
  _ = player.press(" {right} ")
  frame = player.frame()
  tray_runs = frame.runs().first_where(runs => runs.any(run => run.text.contains("Blocks")))
    else panic("there's no tray")
  expect tray_runs.filter(run => run.style.reverse).map(run => run.text) == [" A ", " B "]
}

test "a narrow heading keeps the title and the way to help" {
  var player = Player((45, 14))
  heading_line = player.press("").lines()[0]
  expect heading_line.contains("1. Two Slices  3×2×2×1") and heading_line.contains("? help")
  expect heading_line.contains("Not saved")
  expect screen_after("{first_solution}n").contains("● ◉ ○")
}

test "a hint for E can be read on a white terminal and on a black one" {
  var player = Player()
  _ = player.press("nnnnnnE")
  expect player.wait_for_hint().contains("Hint: E goes on the ◆ cells.")
  expect faint_text(player.frame()) == []
}

test "every block can be read when it's in hand, hinted, set down and overlapped" {
  set_time_limit(120s)
  var player = Player(each((80, 24), (160, 50)))
  _ = player.press("p")
  _ = player.wait_for_hint()
  player.effort = 0  // The first hint's plan has a place for every block.
  for name in "ABCDEFGHIJKLMN".chars {
    expect player.press("{name}").contains("{name} fits here.") and faint_text(player.frame()) == []
    expect player.wait_for_hint(frame_time: 5s).contains("Hint: {name} goes")
    expect faint_text(player.frame()) == []
    expect player.press(" {name}").contains("{name} is set down.")
    expect faint_text(player.frame()) == []

    // The blocks are all dealt in one corner, so some other one overlaps it.
    var screen = ""
    for _ in 0..13 {
      screen = player.press("\t")
      if screen.contains("overlaps {name}.") { break }
    }

    expect not cells_marked(screen, Point(3, 3, 3, 3), '×').is_empty()
    expect faint_text(player.frame()) == []
    _ = player.press("u")
  }
}

test "filling the last box says that all are done" {
  set_time_limit(120s)
  var player = Player()
  for solved_count in 0..puzzles.all.size {
    screen = player.press("n")
    expect not screen.contains("Well packed!") and screen.count("●") == solved_count
    for _ in player.app.puzzle().scramble {
      _ = player.wait_for_hint()
      _ = player.press("f ")
    }
  }

  well_packed = "The box is full, and every puzzle is solved. Well packed!"
  expect player.press("hf").contains(well_packed)

  // It's said of any box that's full, whatever has come out of the others.
  screen = player.press("u")
  expect not screen.contains("is full") and not screen.contains("Well packed!")
  expect player.press("n").contains(well_packed)
}

test "a puzzle stays solved when blocks come up, but its box isn't called full" {
  var player = Player()
  expect not player.press("{first_solution}{each("u", "A ", "uuu")}").contains("is full")
  expect player.press("n").contains("● ◉ ○")
  expect screen_after(" {right} dn").contains("○ ◉ ○")
}

test "any keys can be drawn on a screen of any size" (choices: Choices, columns: u8, rows: u8) {
  var player = Player((Int(columns) / 2, Int(rows) / 4))
  _ = player.press("")
  for choice in choices {
    events = player.session.active_events()
    player.session.send_event(events[choice % events.size])
    player.session.advance(1s)
    expect player.press("").lines().size <= Int(rows) / 4
  }
}

// A plain model of a box: the cells of each block that's set down, oldest first.
type Packed = List<(Size, List<Point>)>

fn filler_of(packed: Packed, cell: Point) -> Size? {
  packed.first_where(((_, cells)) => cells.has(cell))?.0
}

fn packed_after(packed: Packed, typed: Str, before: Game) -> Packed {
  if typed == "u" { return copy packed.first_items(max(packed.size - 1, 0)) }
  if typed is not " " | "\r" { return packed }
  others = packed.filter(((index, _)) => index != before.selected)
  if others.size < packed.size { return others }
  held = before.board.blocks[before.selected].cells
  fits = held.all(cell => cell.is_inside(before.board.size) and filler_of(packed, cell) is none)
  if fits { packed + [(before.selected, held)] } else { packed }
}

fn expected_mark(packed: Packed, game: Game, cell: Point) -> Char {
  if game.suggestion() is some(hinted) and hinted.target.cells.has(cell) { return '◆' }
  is_held = game.board.blocks[game.selected].cells.has(cell)
  match filler_of(packed, cell) {
    some(index) => if is_held and index != game.selected { '×' } else { letter(index) }
    none => if is_held { letter(game.selected) } else { '·' }
  }
}

// Types one key, and checks the screen against the model.
fn Player.press_beside(edit self, edit packed: Packed, typed: Str) {
  before = copy @game()
  screen = if typed == "h" { @wait_for_hint(frame_time: 2s) } else { @press(typed) }
  expect faint_text(@frame()) == []
  earlier = replace(edit packed, packed_after(packed, typed, before))
  game = @game()
  marks = marks_on(screen, game.board.size)
  for cell, mark in marks { expect mark == expected_mark(packed, game, cell) }
  expect screen.contains("is full") == marks.all((cell, _) => filler_of(packed, cell) is not none)
  expect screen.contains("has to come") == (game.hint?.verdict is some(:dead_end))
  expect screen.contains("out of time") == (game.hint?.verdict is some(:out_of_time))
  expect packed == earlier or game.hint is none
  expect game.suggestion()?.target.cells.all(cell => filler_of(packed, cell) is none) else true
}

// Random keys seldom fill much of a box, so hints first take the play part of the way.
test "after any keys, the screen agrees with a plain model" (number: u8, start: u8, moves: Moves) {
  set_time_limit(120s)
  var player = Player(), packed: Packed = []
  _ = player.press("p".repeat(1 + number % puzzles.all.size))
  count = player.app.puzzle().scramble.size
  for _ in 0..count - start % (count + 1) {
    for typed in ["h", "f", " "] { player.press_beside(edit packed, typed) }
  }

  for move in moves { player.press_beside(edit packed, move.typed()) }
}

test "each block of a full box is lifted and put back, and then all are taken back" {
  set_time_limit(120s)
  var player = Player(), packed: Packed = []
  _ = player.press("n".repeat(each(0..puzzles.all.size)))
  key = each(" ", "\r")
  count = player.app.puzzle().scramble.size
  for _ in 0..count {
    for typed in ["h", "f", key] { player.press_beside(edit packed, typed) }
  }

  for index in reverse 0..count {
    for typed in ["{letter(index)}", "d", "1", key, key] { player.press_beside(edit packed, typed) }
  }

  expect packed.size == count
  for _ in 0..=count { player.press_beside(edit packed, "u") }
  expect packed.is_empty()
}
