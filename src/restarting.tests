import ./player { Player, player_after, screen_after }
import ./typing { down, first_solution, right }

const restart_question = "Start this puzzle again? Press y to clear the box, or n to go on."

test "r starts again at once if the open puzzle has no block set down" {
  expect screen_after("{right}1r") == screen_after("")
  expect screen_after(" nC{down}2r") == screen_after(" n")
  expect screen_after(" nrp") == screen_after(" ")
}

test "r ends a hint or a search, and h then leads to the same box with no new search" {
  var player = Player()
  start = player.press("p")
  expect player.press("hr") == start and player.session.next_timeout() is none
  hinted = player.wait_for_hint()
  expect player.press(each("fr", "f hry")) == start
  expect player.press("h") == hinted
}

test "r asks before it clears a box, and the puzzle stays solved" {
  var player = Player()
  full = player.press("n p{first_solution}")
  asked = player.press("r")
  expect asked.contains(restart_question)
  for typed in [" ", "u", "r", "q", "p"] { expect player.press(typed) == asked }
  expect player.press("n") == full and full.contains("The box is full")
  expect player.press("ry") == screen_after("")
  screen = player.press("n")
  expect screen.contains("B overlaps A.") and screen.contains("● ◉ ○")
}

test "only y at r's question changes anything, and just in the open puzzle" {
  set_time_limit(120s)
  var player = player_after(each(0, 6, 11), [])
  _ = player.press("n p")
  before = copy player.state.app
  player.expect_question("r", restart_question)
  _ = player.press("y")
  expect not player.session.has_quit()
  for index, game in player.state.app.games {
    is_open = index == before.current
    expect game.board == if is_open { before.puzzle().deal() } else { before.games[index].board }
  }
}
