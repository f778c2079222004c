// A Player can't save, so here q has something to ask about. sittings.tests has the q that saves.
import ./player { Player, player_after }
import ./typing { Choices, escape, every_key, first_solution, hard_position, right }

const quit_question = "Quit and lose your progress? Press y to quit, or n to go on."

test "q quits at once if no block is set down and no puzzle is solved" {
  var player = Player()
  expect not player.press(each("{right}1q", " uq", "?q", "phq")).contains(quit_question)
  expect player.session.has_quit()
}

test "q asks first if a block is set down, even in another puzzle" {
  var player = Player()
  before = player.press(" n")
  asked = player.press("q")
  expect not player.session.has_quit() and asked.contains(quit_question)
  for typed in ["q", " ", "\r", right, "1", "u", "p"] { expect player.press(typed) == asked }
  expect player.press("n") == before
  expect player.press("y") == before
  expect player.press("p").contains("B overlaps A.") and not player.session.has_quit()
  _ = player.press("qy")
  expect player.session.has_quit()
}

test "q asks first if a puzzle is solved, though its box has been cleared" {
  var player = Player()
  expect player.press("{first_solution}{each("uuu", "ryn")}q").contains(quit_question)
  expect not player.session.has_quit()
}

test "q on the help page asks about a full box, and going on leads back to the help" {
  var player = Player()
  help_page = player.press("{first_solution}?")
  expect player.press("q").contains(quit_question)
  expect player.press(each(escape, "n")) == help_page and not player.session.has_quit()
}

test "a search goes on behind the question, and its time counts" {
  var player = Player()
  _ = player.press(" hq")
  expect player.wait(1ms).contains(quit_question) and player.game().suggestion() is not none
  _ = player.press("n{hard_position}hq")
  expect player.wait(4990ms).contains(quit_question)
  expect player.press("n").contains("Searching")
  expect player.wait(10ms).contains("The search ran out of time")
}

test "the whole question is shown on a narrow screen" {
  var player = Player((40, 14))
  screen = player.press(" q")
  expect screen.contains("Quit and lose your progress?") and screen.contains("n to go on.")
}

test "with progress to lose, only y at the question quits" (number: u8, choices: Choices) {
  set_time_limit(120s)
  var player = player_after(number, choices)
  can_lose = player.state.app.games.any(game => game.board.placed.size > 0 or game.is_solved)
  for typed in every_key() {
    var trial = copy player
    _ = trial.press(typed)
    expect trial.session.has_quit() == (typed == "q" and not can_lose)
  }

  if not can_lose { return }
  player.expect_question("q", quit_question)
  _ = player.press("y")
  expect player.session.has_quit()
}
