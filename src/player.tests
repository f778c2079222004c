// A Player types at the view with no terminal, and on a clock that moves only when it waits.
import extra/term_ui as ui
import extra/tui
import ./app { App }
import ./autosave { Outbox, Saves }
import ./game { Game }
import ./puzzles { letter }
import ./screen_reader { cells_marked, words_on }
import ./space { Point }
import ./typing { Choices, Move, down, escape, every_key, left, right, up }
import ./view { effort_per_frame }
import ./view_state { ViewState }

// `effort` is the work that a search does in each frame. With none, no search can finish.
pub data Player { state: ViewState, session: ui.Session, effort: Size = effort_per_frame }

pub fn Player.new(size: (Int, Int) = (80, 24)) -> Player {
  Player { state: ViewState(App.new()), session: ui.Session.new(size) }
}

pub fn Player.game(self) -> read Game { @state.app.game() }

pub fn Player.block_count(self) -> Size { @state.app.puzzle().scramble.size }

// The block in hand, and the cells that it's on.
pub fn Player.in_hand(self) -> (Size, Set<Point>) {
  game = @game()
  (game.selected, Set.of(game.board.blocks[game.selected].cells))
}

pub fn Player.frame(edit self) -> tui.Frame {
  edit state = @state
  effort = @effort

  // Nothing can be saved here. sittings.tests has the games that are.
  with Saves = Outbox(state.app.position(), can_save: false) {
    @session.render((edit provider) => with ui.View = edit provider {
      view.show(edit state, effort)
    })
  }
}

// Types these keys, and returns the text on the screen.
pub fn Player.press(edit self, typed: Str) -> Text {
  @session.send_keys(typed)
  @frame().text()
}

pub fn screen_after(typed: Str) -> Text {
  var player = Player()
  player.press(typed)
}

// Slides, turns and picks, but does nothing that would end a hint.
pub fn Player.hover(edit self, move: Move) -> Text {
  @press(if move is :slide(_) | :turn(_) | :pick(_) | :follow { move.typed() } else { "" })
}

// Lets this much time pass in a single frame, and returns the text on the screen.
pub fn Player.wait(edit self, time: Duration) -> Text {
  @session.advance(time)
  @press("")
}

// Asks for a hint, and returns the screen once the search has stopped.
pub fn Player.wait_for_hint(edit self, frame_time: Duration = 1ms) -> Text {
  var screen = @press("h")
  while screen.contains("Searching") { screen = @wait(frame_time) }
  screen
}

// Asks for a hint, which has to be just the cells that this block is on, and returns those.
pub fn Player.expect_to_stay(edit self, name: Char) -> Set<Point> {
  before = copy @game().board
  screen = @wait_for_hint()
  game = @game()
  marked = cells_marked(screen, before.size, '◆')
  expect game.board == before and letter(game.selected) == name
  expect marked == Set.of(before.blocks[game.selected].cells)
  expect words_on(screen) == "Hint: {name} goes on the ◆ cells. It's there now, so set it down."
  marked
}

// Types the turns and then the slides that the hint names, and returns the screen.
pub fn Player.type_hinted_keys(edit self) -> Text {
  var screen = @press("")
  for words in ["Turn it with ", "Slide it with "] {
    if keys_after(screen, words) is some(typed) { screen = @press(typed) }
  }

  screen
}

// The keys that the hint on the screen tells the player to type, if it starts with these words.
fn keys_after(screen: Str, words: Str) -> Text? {
  (_, rest) = screen.cut_text(words)
  (listed, _) = (try rest).cut(',')
  listed.replace(" ", "").replace("←", left).replace("→", right).replace("↑", up).replace("↓", down)
}

// Sets a block down in one of the puzzles, and then plays on.
pub fn player_after(number: u8, choices: Choices) -> Player {
  var player = Player()
  _ = player.press("n".repeat(number % puzzles.all.size))
  _ = player.wait_for_hint()
  _ = player.press("f ")
  for choice in choices {
    _ = player.press(["n", "?", "u", "p", " ", "h", "1", right][choice % 8])
  }

  player
}

// Opens a question with `key`, and tries every key but y at it. None may quit or change anything,
// and just n and Esc go back. The question is left open.
pub fn Player.expect_question(edit self, key: Str, words: Str) {
  (screen, state) = (@press(""), @state)
  asked = @press(key)
  expect asked.contains(words)
  for typed in every_key().filter(typed => typed != "y") {
    var trial = copy self
    answered = trial.press(typed)
    if typed == "n" or typed == escape {
      expect answered == screen
    } else {
      expect answered == asked and trial.press("n") == screen
    }

    expect not trial.session.has_quit() and trial.state == state
  }
}
