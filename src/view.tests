import ./player { Player, screen_after }
import ./typing { Choices, first_solution, right }

test "the tray shows just the placed blocks as solid" {
  var player = Player()
  _ = player.press(" {right} ")
  frame = player.frame()
  tray_runs = frame.runs().first_where(runs => runs.any(run => run.text.contains("Blocks")))
    else panic("there's no tray")
  expect tray_runs.filter(run => run.style.reverse).map(run => run.text) == [" A ", " B "]
}

test "a narrow heading keeps the title and the way to help" {
  var player = Player((45, 14))
  heading_line = player.press("").lines()[0]
  expect heading_line.contains("1. Two Slices  3×2×2×1") and heading_line.contains("? help")
  expect heading_line.contains("Not saved")
  expect screen_after("{first_solution}n").contains("● ◉ ○")
}

test "filling the last box says that all are done" {
  set_time_limit(120s)
  var player = Player()
  for solved_count in 0..puzzles.all.size {
    screen = player.press("n")
    expect not screen.contains("Well packed!") and screen.count("●") == solved_count
    for _ in 0..player.block_count() {
      _ = player.wait_for_hint()
      _ = player.press("f ")
    }
  }

  well_packed = "The box is full, and every puzzle is solved. Well packed!"
  expect player.press("hf").contains(well_packed)

  // It's said of any box that's full, whatever has come out of the others.
  screen = player.press("u")
  expect not screen.contains("is full") and not screen.contains("Well packed!")
  expect player.press("n").contains(well_packed)
}

test "a puzzle stays solved when blocks come up, but its box isn't called full" {
  var player = Player()
  expect not player.press("{first_solution}{each("u", "A ", "uuu")}").contains("is full")
  expect player.press("n").contains("● ◉ ○")
  expect screen_after(" {right} dn").contains("○ ◉ ○")
}

test "any keys can be drawn on a screen of any size" (choices: Choices, columns: u8, rows: u8) {
  var player = Player((Int(columns) / 2, Int(rows) / 4))
  _ = player.press("")
  for choice in choices {
    events = player.session.active_events()
    player.session.send_event(events[choice % events.size])
    player.session.advance(1s)
    expect player.press("").lines().size <= Int(rows) / 4
  }
}

test "the status names the overlapped blocks in the order of their letters" {
  expect screen_after("B{right} A ").contains("C overlaps A, B.")
}

test "the status names each axis that a block sticks out along, and Space then changes nothing" {
  var player = Player()
  screen = player.press("C13")
  expect screen.contains("C sticks out of the box along y and w. Keep turning it.")
  expect player.press(" ") == screen
}
