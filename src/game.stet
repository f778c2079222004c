// One puzzle as it's being played. This module knows nothing about keys or the screen.
import ./block { Block, are_on_same_cells }
import ./board {
  Board, is_filled, is_hopeless, is_on_free_cells, keeps_placed, moves_no_placed, moves_nothing,
  moves_only,
}
import ./hint { Hint, carries_on, is_about, keeps_to_deadline, sends_away_needlessly }
import ./packing { Plan }
import ./space { Axis, Turn }

pub type Game {
  pub readonly board: Board,
  pub readonly selected: Size = 0,
  pub readonly is_solved: Bool,
  pub readonly hint: Hint? = none,
  // The plan of the newest hint that showed a place. It outlasts that hint, and is saved.
  latest_plan: Plan? = none,
}
  claim @selected < @board.blocks.size
  // A hint is always about the blocks that are set down now.
  claim if @hint is some(asked) {
    keeps_placed(asked.board, @board) and asked.board.placed == @board.placed
  }
  // It says that something has to come out only if that's true of the box as it is now.
  claim if @hint is some(asked) and asked.status is :settled and asked.plan is none {
    is_hopeless(@board)
  }
  // The plan that's kept for later hints is that of the newest one.
  claim if @hint is some(asked) and asked.shown_plan() is some(plan) { @latest_plan == plan }
  // While that plan works, every hint has a place to show.
  claim if @hint is some(asked) and @latest_plan is some(plan) {
    if packing.leads_to_full_box(asked.board, plan) { asked.plan is not none }
  }
  // It's for a block that's still loose.
  claim if @hint is some(asked) {
    asked.hinted < @board.blocks.size and not @board.is_placed(asked.hinted)
  }
  // A puzzle is solved for good once its box has been full, and not before.
  claim if is_filled(@board) { @is_solved }
  claim every pub method { @is_solved == (old @is_solved or is_filled(@board)) }
  // Blocks never move by themselves, and only Space, u and r change which ones are down.
  claim every method except [restart] { moves_no_placed(old @board, @board) }
  claim every pub method except [set_down_or_lift, take_back, restart] {
    @board.placed == old @board.placed
  }
  // Picking and moving blocks leaves a hint and its search alone.
  claim every pub method except [set_down_or_lift, take_back, restart, ask_for_hint, think] {
    @hint == old @hint
  }

// Where one block should go.
pub data Suggestion { index: Size, target: Block }

// What's kept of a game from one sitting to the next. Nothing checks it until it's restored.
pub data Kept {
  blocks: List<Block>,
  placed: List<Size>,
  selected: Size,
  is_solved: Bool,
  latest_plan: Plan?,
}

pub fn Game.new(board: Board) -> Game {
  require board.blocks.size > 0
  claim result.is_solved == is_filled(board)

  Game { board, is_solved: board.is_full() }
}

pub fn Game.kept(self) -> Kept {
  Kept {
    blocks: @board.blocks,
    placed: @board.placed,
    selected: @selected,
    is_solved: @is_solved,
    latest_plan: @latest_plan,
  }
}

// Takes up a game of the puzzle that's dealt as `start`. Returns none if no play leads to `kept`.
pub fn Game.restored(start: Board, kept: Kept) -> Game? {
  claim if result is some(game) {
    game.board.size == start.size
      and game.board.dealt == start.dealt
      and game.board.blocks == kept.blocks
      and game.board.placed == kept.placed
      and game.selected == kept.selected
      and game.is_solved == kept.is_solved
      and game.latest_plan == kept.latest_plan
      and game.hint is none
  }

  board = try start.restored(kept.blocks, kept.placed)
  if kept.selected >= board.blocks.size { return none }
  if board.is_full() and not kept.is_solved { return none }
  if kept.latest_plan is some(plan) {
    // Following a plan to a place far outside the box could overflow, or take forever.
    if not plan.all(target => target.is_inside(start.size)) { return none }
    if not packing.leads_to_full_box(start, plan) { return none }
  }

  Game { board, selected: kept.selected, is_solved: kept.is_solved, latest_plan: kept.latest_plan }
}

// Does nothing if the puzzle has no such block.
pub fn Game.pick(edit self, index: Size) {
  claim @board == old @board

  if index < @board.blocks.size { @selected = index }
}

pub fn Game.pick_next(edit self, is_backward: Bool) {
  claim @board == old @board

  step = if is_backward { -1 } else { 1 }
  @selected = (@selected + step).floor_mod(@board.blocks.size)
}

pub fn Game.slide(edit self, axis: Axis, is_backward: Bool) {
  // Only the block in hand moves.
  claim moves_only(old @board, @board, old @selected)

  @board.slide(@selected, axis, is_backward)
}

pub fn Game.turn(edit self, turn: Turn) {
  // Only the block in hand moves.
  claim moves_only(old @board, @board, old @selected)

  @board.turn(@selected, turn)
}

// Sets the selected block down and picks the next loose one, or lifts it if it's already down.
pub fn Game.set_down_or_lift(edit self) {
  claim moves_nothing(old @board, @board)

  // Only the selected block goes up or down, and the others keep their order.
  claim @board.placed
    == if (old @board).placed.has(old @selected) {
      (old @board).placed.filter(index => index != old @selected)
    } else if is_on_free_cells(old @board, old @selected) {
      old @board.placed + [old @selected]
    } else {
      old @board.placed
    }

  if @board.is_placed(@selected) { return @lift(@selected) }

  // The screen already says why a block doesn't fit, so a refusal needs no message.
  @board.set_down(@selected) catch _ { return }
  if @board.is_full() { @is_solved = true }
  @hint = none
  @pick_loose()
}

// Picks the first loose block from the selected one on, going round.
fn Game.pick_loose(edit self) {
  claim @board == old @board

  // A loose block stays in hand, and a placed one does only if none is loose.
  claim @board.is_placed(old @selected) or @selected == old @selected
  claim if @board.is_placed(@selected) {
    every index in 0..@board.blocks.size { @board.is_placed(index) }
  }

  loose = @board.loose()
  if (loose.first_where(index => index >= @selected) else loose.first()) is some(next) {
    @pick(next)
  }
}

// Lifts the block that was set down last.
pub fn Game.take_back(edit self) {
  claim moves_nothing(old @board, @board)

  // The newest block comes up into the player's hand, and all the others stay down.
  claim if (old @board).placed.is_empty() {
    @board.placed.is_empty()
  } else {
    @board.placed + [@selected] == old @board.placed
  }

  if @board.placed.last() is some(latest) { @lift(latest) }
}

fn Game.lift(edit self, index: Size) {
  @board.lift(index)
  @hint = none
  @pick(index)
}

// Puts the blocks back as they were dealt. The latest plan is kept, since it still works.
pub fn Game.restart(edit self) {
  claim @board.size == old @board.size and @board.dealt == old @board.dealt
  claim @board.blocks == @board.dealt and @board.placed.is_empty()
  claim @selected == 0 and @hint is none

  @board = Board(@board.size, @board.dealt)
  @selected = 0
  @hint = none
}

// Asks where the selected block goes, or the next loose one if that's set down.
pub fn Game.ask_for_hint(edit self, now: Duration) {
  claim @board == old @board

  // There's a hint for as long as any block is loose, and it's for the one in hand.
  claim if any index in 0..@board.blocks.size { not @board.is_placed(index) } {
    @hint?.hinted == @selected
  }

  claim @board.is_placed(old @selected) or @selected == old @selected

  // Asking again never starts a search over, unless a place has been shown and it's now about
  // another block or other cells.
  claim if old @hint is some(before)
      and (before.shown_plan() is none or is_about(before, @board, @selected)) {
    @hint is some(after) and carries_on(before, after, now)
  }

  // Unless it carries a search on or repeats a dead end, it's about where the block is now.
  claim if (old @hint is none or (old @hint)?.shown_plan() is not none)
      and not @board.is_placed(@selected) {
    @hint is some(after) and is_about(after, @board, @selected) and not sends_away_needlessly(after)
  }

  @pick_loose()
  if @board.is_placed(@selected) { return }
  if edit @hint is some(asked) and not asked.is_outdated(@board, @selected) {
    asked.ask_again(@selected, now)
  } else {
    @hint = Hint(@board, @selected, @latest_plan, now)
  }
}

pub fn Game.is_thinking(self) -> Bool { @hint?.status is some(:searching(_)) }

pub fn Game.think(edit self, effort: Size, now: Duration) {
  claim @board == old @board
  claim if old @hint is some(before) {
    @hint is some(after) and keeps_to_deadline(before.status, after.status, now)
  }

  // Only running out of time makes it give up on a place that the block could stay in.
  claim if old @hint is some(before) and before.status is :searching(until) and now < until {
    @hint is some(after)
      and is_about(after, before.board, before.held)
      and not sends_away_needlessly(after)
  }

  edit asked = @hint else return
  asked.think(effort, now)
  if asked.shown_plan() is some(plan) { @latest_plan = plan }
}

pub fn Game.suggestion(self) -> Suggestion? {
  // A suggestion is for a loose block, and is part of a plan that fills the box.
  claim if result is some(suggested) {
    not @board.is_placed(suggested.index)
      and @hint is some(asked)
      and asked.plan is some(plan)
      and packing.leads_to_full_box(asked.board, plan)
      and plan[suggested.index] == suggested.target
  }

  // Setting the block down there leads to a full box that keeps what's set down now.
  claim if result is some(suggested) {
    packing.is_good_place(@board, suggested.index, suggested.target)
  }

  // A plan is never held back once the search has stopped, even if it ran out of time.
  claim (result is not none) == (@hint?.plan is not none and not @is_thinking())

  asked = try @hint
  plan = try asked.shown_plan()
  Suggestion { index: asked.hinted, target: plan[asked.hinted] }
}

// Turns and slides the hinted block to its place, and leaves the player to set it down.
pub fn Game.follow_hint(edit self) {
  // The hinted block ends up in hand on its cells, and no other moves.
  claim moves_only(old @board, @board, @selected)
  claim if (old self).suggestion() is some(suggested) {
    @selected == suggested.index and are_on_same_cells(@board.blocks[@selected], suggested.target)
  }

  suggested = @suggestion() else return
  @selected = suggested.index
  if not @board.steer(suggested.index, suggested.target) { panic("the hint is out of reach") }
}
