import colors
import ./contrast { faint_text, shade_of }
import ./player { Player }
import ./screen_reader { cells_marked }
import ./space { Point }
import ./puzzles

test "every block has a color of its own" {
  expect each(puzzles.all).scramble.size <= Set.of(block_colors).size
}

fn shade(color: tui.Color) -> colors.Color { shade_of(color) else panic("it's the terminal's") }

// About 0.02 is the least that the eye can see.
fn difference(first: colors.Color, second: colors.Color) -> F64 {
  (a, b) = (first.to_oklab(), second.to_oklab())
  ((a.0 - b.0).powi(2) + (a.1 - b.1).powi(2) + (a.2 - b.2).powi(2)).sqrt()
}

test "any two blocks' colors are easy to tell apart" {
  shades = List.filled_by(block_colors.size, index => shade(line_style(index).color))
  for index, first in shades {
    for second in shades[..index] { expect difference(first, second) >= 0.08 }
  }
}

// Its hue is within 20 degrees of pure red's.
fn is_red(color: colors.Color) -> Bool {
  (red, green, blue) = (Int(color.red()), Int(color.green()), Int(color.blue()))
  3 * (green - blue).abs() < red - min(green, blue)
}

test "an overlap is red, and no block is" {
  expect is_red(shade(overlap_style.color)) or is_red(shade(overlap_style.background))
  for index in 0..block_colors.size { expect not is_red(shade(line_style(index).color)) }
}

test "a hint for E can be read on a white terminal and on a black one" {
  var player = Player()
  _ = player.press("nnnnnnE")
  expect player.wait_for_hint().contains("Hint: E goes on the ◆ cells.")
  expect faint_text(player.frame()) == []
}

test "every block can be read when it's in hand, hinted, set down and overlapped" {
  set_time_limit(120s)
  var player = Player(each((80, 24), (160, 50)))
  _ = player.press("p")
  _ = player.wait_for_hint()
  player.effort = 0  // The first hint's plan has a place for every block.
  for name in "ABCDEFGHIJKLMN".chars {
    expect player.press("{name}").contains("{name} fits here.") and faint_text(player.frame()) == []
    expect player.wait_for_hint(frame_time: 5s).contains("Hint: {name} goes")
    expect faint_text(player.frame()) == []
    expect player.press(" {name}").contains("{name} is set down.")
    expect faint_text(player.frame()) == []

    // The blocks are all dealt in one corner, so some other one overlaps it.
    var screen = ""
    for _ in 0..13 {
      screen = player.press("\t")
      if screen.contains("overlaps {name}.") { break }
    }

    expect not cells_marked(screen, Point(3, 3, 3, 3), '×').is_empty()
    expect faint_text(player.frame()) == []
    _ = player.press("u")
  }
}
