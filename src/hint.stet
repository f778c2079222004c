// One request for a hint: its searches, its time limit and what it has found out.
import ./block { are_on_same_cells }
import ./board {
  Board, can_stay, is_hopeless, is_on_free_cells, staying_is_not_hopeless, staying_is_on_free_cells,
}
import ./exact_cover { Search }
import ./packing { Plan }

pub const time_limit = 5s

pub type Verdict = searching(until: Duration) | out_of_time | dead_end | plan(Plan)

// A search on a copy of the board, which has the held block set down where it hovers.
pub type Trial { board: Board, search: Search }
  claim packing.is_search_from(@search, @board)

pub type Hint {
  // The position that the hint is about, and the block that was in hand.
  pub readonly board: Board,
  pub readonly held: Size,
  pub readonly verdict: Verdict,
  // This looks for any full box, until one is known.
  pub readonly search: Search,
  pub readonly best_plan: Plan?,
  // This looks for one that leaves the held block where it is, until that's settled.
  pub readonly trial: Trial?,
}
  claim @held < @board.blocks.size
  claim packing.is_search_from(@search, @board)
  // A plan can be followed to a full box that keeps what's placed.
  claim if @verdict is :plan(plan) { packing.leads_to_full_box(@board, plan) }
  claim if @best_plan is some(plan) { packing.leads_to_full_box(@board, plan) }
  // Running out of time never hides a place that's known.
  claim if @verdict is :out_of_time { @best_plan is none }
  claim if @verdict is :plan(plan) { @best_plan == plan }
  // If the block can stay, the trial goes on until a plan leaves it there.
  claim if can_stay(@board, @held) {
    match @trial {
      some(trial) => not is_hopeless(trial.board)
      none => leaves_in_place(@best_plan, @board, @held)
    }
  }
  // A position is called hopeless only if it is, however little time the search had.
  claim if @verdict is :dead_end { is_hopeless(@board) }

// The hint shows another place for the held block, though some full box has it where it is.
pub spec fn sends_away_needlessly(hint: Hint) -> Bool {
  hint.verdict is :plan(plan)
    and can_stay(hint.board, hint.held)
    and not are_on_same_cells(hint.board.blocks[hint.held], plan[hint.held])
}

// `earlier` is the last plan that was found. It's kept if it still works, so that a player who
// follows hints always has a place to fall back on.
pub fn Hint.new(board: Board, held: Size, earlier: Plan?, now: Duration) -> Hint {
  require held < board.blocks.size
  claim result.board == board and result.held == held
  claim result.verdict is :plan(_) or result.verdict == :searching(now + time_limit)
  claim not sends_away_needlessly(result)
  claim if earlier is some(plan) and packing.leads_to_full_box(board, plan) {
    result.best_plan == plan and (is_on_free_cells(board, held) or result.verdict == :plan(plan))
  }

  best_plan: Plan? = match earlier {
    some(plan) if packing.leads_to_full_box(board, plan) => plan
    else => none
  }

  trial = if leaves_in_place(best_plan, board, held) { none } else { start_trial(board, held) }
  verdict: Verdict = match best_plan {
    some(plan) if trial is none => :plan(plan)
    else => :searching(now + time_limit)
  }

  Hint { board, held, verdict, search: packing.search_from(board), best_plan, trial }
}

fn leaves_in_place(plan: Plan?, board: Board, held: Size) -> Bool {
  plan is some(targets) and board.blocks[held].has_cells_of(targets[held])
}

// Returns none if the block overlaps another or sticks out.
fn start_trial(board: Board, held: Size) -> Trial? {
  require held < board.blocks.size
  claim (result is not none) == is_on_free_cells(board, held)
  claim if can_stay(board, held) { result is some(trial) and not is_hopeless(trial.board) }

  proof staying_is_on_free_cells(board, held)
  var tried = board
  tried.set_down(held) catch _ { return none }
  proof staying_is_not_hopeless(board, tried, held)
  Trial { search: packing.search_from(tried), board: tried }
}

// A search is out of time only once its deadline has come, and never runs on after that.
pub spec fn keeps_to_deadline(before: Verdict, after: Verdict, now: Duration) -> Bool {
  match before {
    :searching(until) if now < until => after is :plan(_) | :dead_end or after == before
    :searching(_) => after is not :searching(_)
    else => after == before
  }
}

// Takes each search that's running a little further.
pub fn Hint.think(edit self, effort: Size, now: Duration) {
  claim @board == old @board and @held == old @held
  claim keeps_to_deadline(old @verdict, @verdict, now)
  claim old @best_plan is none or @best_plan is not none
  claim if old @verdict is :searching(until) and now < until { not sends_away_needlessly(self) }

  :searching(deadline) = @verdict else return

  // Either search may take minutes where the other takes a moment, so each has a turn. Until a plan
  // is known, the trial's is short, so that it hardly slows a dead end's verdict or the keys.
  trial_effort = if @best_plan is none { effort.ceil_div(4) } else { effort }
  if edit @trial is some(trial) {
    match trial.search.advance(trial_effort) {
      :found(cover) => @best_plan = checked(@board, packing.plan_from(trial.board, cover))
      :impossible => {
        proof packing.no_cover_is_hopeless(trial.search, trial.board)
        @trial = none
      }
      :unfinished => {}
    }
  }

  if @best_plan is none {
    match @search.advance(effort) {
      :found(cover) => @best_plan = checked(@board, packing.plan_from(@board, cover))
      :impossible => {
        // Every full box would be a cover, so there's none.
        proof packing.no_cover_is_hopeless(@search, @board)
        @verdict = :dead_end
        return
      }
      :unfinished => {}
    }
  }

  if leaves_in_place(@best_plan, @board, @held) { @trial = none }
  match @best_plan {
    some(plan) => if @trial is none or now >= deadline { @verdict = :plan(plan) }
    none => if now >= deadline { @verdict = :out_of_time }
  }
}

fn checked(board: Board, take plan: Plan) -> Plan {
  if not packing.leads_to_full_box(board, plan) { panic("the search's plan doesn't work") }
  plan
}

// The hint was asked for with this block in hand, on the cells that it has on this board.
pub spec fn is_about(hint: Hint, board: Board, held: Size) -> Bool {
  hint.held == held
    and held < board.blocks.size
    and are_on_same_cells(hint.board.blocks[held], board.blocks[held])
}

// Whether this is the block that was asked about, on the cells that it had then.
pub fn Hint.was_asked_at(self, board: Board, held: Size) -> Bool {
  require held < board.blocks.size

  held == @held and board.blocks[held].has_cells_of(@board.blocks[held])
}

// Whether it shows another place because time ran out on whether the held block can stay.
pub fn Hint.is_unsettled(self) -> Bool { @verdict is :plan(_) and @trial is not none }

// Whether asking with this block in hand calls for a new hint. It does only once this one has shown
// a place, so an unfinished search is never started over.
pub fn Hint.is_outdated(self, board: Board, held: Size) -> Bool {
  require held < board.blocks.size

  @verdict is :plan(_) and not @was_asked_at(board, held)
}

// The searches have all of their work still, and a new deadline if time had stopped either.
pub spec fn carries_on(before: Hint, after: Hint, now: Duration) -> Bool {
  was_stopped =
    before.verdict is :out_of_time or before.verdict is :plan(_) and before.trial is not none
  after.board == before.board
    and after.held == before.held
    and after.search == before.search
    and after.best_plan == before.best_plan
    and after.trial == before.trial
    and after.verdict == if was_stopped { :searching(now + time_limit) } else { before.verdict }
}

// Lets a search that ran out of time carry on from where it stopped, even if a plan stood in for
// its answer.
pub fn Hint.allow_more_time(edit self, now: Duration) {
  claim carries_on(old self, self, now)

  if @verdict is :out_of_time or @is_unsettled() { @verdict = :searching(now + time_limit) }
}
