import ./contrast { faint_text }
import ./player { Player }
import ./screen_reader { cells_marked }
import ./space { Point }

test "a hint for E can be read on a white terminal and on a black one" {
  var player = Player()
  _ = player.press("nnnnnnE")
  expect player.wait_for_hint().contains("Hint: E goes on the ◆ cells.")
  expect faint_text(player.frame()) == []
}

test "every block can be read when it's in hand, hinted, set down and overlapped" {
  set_time_limit(120s)
  var player = Player(each((80, 24), (160, 50)))
  _ = player.press("p")
  _ = player.wait_for_hint()
  player.effort = 0  // The first hint's plan has a place for every block.
  for name in "ABCDEFGHIJKLMN".chars {
    expect player.press("{name}").contains("{name} fits here.") and faint_text(player.frame()) == []
    expect player.wait_for_hint(frame_time: 5s).contains("Hint: {name} goes")
    expect faint_text(player.frame()) == []
    expect player.press(" {name}").contains("{name} is set down.")
    expect faint_text(player.frame()) == []

    // The blocks are all dealt in one corner, so some other one overlaps it.
    var screen = ""
    for _ in 0..13 {
      screen = player.press("\t")
      if screen.contains("overlaps {name}.") { break }
    }

    expect not cells_marked(screen, Point(3, 3, 3, 3), '×').is_empty()
    expect faint_text(player.frame()) == []
    _ = player.press("u")
  }
}
