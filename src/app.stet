// Every puzzle's game, so that the player can leave one and come back to it.
import json { Json }
import ./game { Game, Kept }
import ./hint { carries_on, is_about, keeps_to_deadline }
import ./puzzles { Puzzle }

pub type App {
  pub readonly games: List<Game>,
  pub readonly current: Size = 0,
  // When the current puzzle was opened, and how long each one had been open before that.
  opened_at: Duration = 0s,
  earlier_time: List<Duration>,
}
  claim @current < @games.size and @earlier_time.size == @games.size
  // Only opening another puzzle stops or starts a clock.
  claim every method except [open_next, game] {
    @current == old @current and @opened_at == old @opened_at and @earlier_time == old @earlier_time
  }

// All that's kept from one sitting to the next.
pub data Position { current: Size, games: List<Kept> }
pub Position is Json { is_saved = true }

pub fn App.new() -> App {
  games = puzzles.all.map(puzzle => Game(puzzle.deal()))
  App { earlier_time: List.filled(games.size, 0s), games }
}

pub fn App.position(self) -> Position {
  Position { current: @current, games: @games.map(game => game.kept()) }
}

// Returns none unless play could lead to all of this position.
pub fn App.restored(position: Position) -> App? {
  claim if result is some(app) { app.position() == position }
  claim if result is some(app) { app.games.all(game => game.hint is none) }

  if position.games.size != puzzles.all.size or position.current >= position.games.size {
    return none
  }

  var games = List<Game>()
  for index, kept in position.games {
    games.push(try Game.restored(puzzles.all[index].deal(), kept))
  }

  App { current: position.current, earlier_time: List.filled(games.size, 0s), games }
}

pub fn App.puzzle(self) -> read Puzzle { puzzles.all[@current] }

pub fn App.game(self) -> edit Game { @games[@current] }

// Each puzzle has its own clock, which runs only while it's open. Its searches are timed by that.
fn App.time_open(self, index: Size, now: Duration) -> Duration {
  require index < @games.size

  @earlier_time[index] + if index == @current { now - @opened_at } else { 0s }
}

pub fn App.open_next(edit self, is_backward: Bool, now: Duration) {
  claim @games == old @games

  // Leaving a puzzle, or coming back to it, neither costs time nor adds any.
  claim every index in 0..@games.size { @time_open(index, now) == (old self).time_open(index, now) }

  @earlier_time[@current] = @time_open(@current, now)
  @opened_at = now
  step = if is_backward { -1 } else { 1 }
  @current = (@current + step).floor_mod(@games.size)
}

pub fn App.ask_for_hint(edit self, now: Duration) {
  claim if (old self).game().hint is some(before)
      and (before.shown_plan() is none or is_about(before, @game().board, @game().selected)) {
    @game().hint is some(after) and carries_on(before, after, @time_open(@current, now))
  }

  @game().ask_for_hint(@time_open(@current, now))
}

pub fn App.think(edit self, effort: Size, now: Duration) {
  claim if (old self).game().hint is some(before) {
    @game().hint is some(after)
      and keeps_to_deadline(before.status, after.status, @time_open(@current, now))
  }

  @game().think(effort, @time_open(@current, now))
}

// Progress is a block set down or a puzzle solved, whether or not that puzzle is open.
pub fn App.has_progress(self) -> Bool {
  @games.any(game => game.is_solved or not game.board.placed.is_empty())
}

// Whether each puzzle has been solved.
pub fn App.solved_flags(self) -> List<Bool> {
  claim result.size == @games.size and every i, game in @games { result[i] == game.is_solved }

  @games.map(game => game.is_solved)
}
