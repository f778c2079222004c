// Every puzzle's game, so that the player can leave one and come back to it.
import ./game { Game }
import ./puzzles { Puzzle }

pub type App { games: List<Game>, pub readonly current: Size = 0, pub shows_help: Bool = false }

pub fn App.new() -> App {
  App { games: puzzles.all.map(puzzle => Game(puzzle.deal())) }
}

pub fn App.puzzle(self) -> read Puzzle { puzzles.all[@current] }

pub fn App.game(self) -> edit Game { @games[@current] }

pub fn App.open_next(edit self, is_backward: Bool) {
  claim @games == old @games

  step = if is_backward { -1 } else { 1 }
  @current = (@current + step).floor_mod(@games.size)
}

// Whether each puzzle's box is full.
pub fn App.progress(self) -> List<Bool> {
  claim result.size == @games.size and every i, game in @games { result[i] == game.board.is_full() }

  @games.map(game => game.board.is_full())
}
