// One request for a hint: its searches, its time limit and what it has found out.
import ./block { are_on_same_cells }
import ./board {
  Board, can_stay, is_hopeless, is_on_free_cells, staying_is_not_hopeless, staying_is_on_free_cells,
}
import ./exact_cover { Search }
import ./packing { Plan }

pub const time_limit = 5s

// `settled` means that nothing is left to search for.
pub type Status = searching(until: Duration) | out_of_time | settled

// A search on a copy of the board, which has the held block set down where it hovers.
pub type Trial { board: Board, search: Search }
  claim packing.is_search_from(@search, @board)

// Once a hint has stopped searching, it shows a place from its plan, whether it has settled or run
// out of time. One that has settled with no plan is a dead end.
pub type Hint {
  // The position, and the block that was in hand, at the h that began the search.
  pub readonly board: Board,
  pub readonly held: Size,
  // The block whose place is shown, which is the one that was in hand at the latest h. It differs
  // from `held` only if h was pressed for another block while no place was showing, since that
  // doesn't start the search over.
  pub readonly hinted: Size,
  pub readonly status: Status,
  // The best full box that's known so far.
  pub readonly plan: Plan?,
  // This looks for any full box, and is none once that's settled.
  pub readonly search: Search?,
  // This looks for one that leaves the held block where it is, and is none once that's settled.
  pub readonly trial: Trial?,
}
  claim @held < @board.blocks.size
  // A plan can be followed to a full box that keeps what's placed.
  claim if @plan is some(plan) { packing.leads_to_full_box(@board, plan) }
  // The search goes on just until there's a plan, or there can't be one. So a position is called a
  // dead end only if it is one, however little time the search had.
  claim match @search {
    some(search) => @plan is none and packing.is_search_from(search, @board)
    none => @plan is not none or is_hopeless(@board)
  }
  // If the block can stay, the trial goes on until a plan leaves it there.
  claim if can_stay(@board, @held) {
    match @trial {
      some(trial) => not is_hopeless(trial.board)
      none => leaves_in_place(@plan, @board, @held)
    }
  }
  // Stopping with a search unfinished always counts as running out of time, and nothing else does.
  claim if @status is not :searching(_) {
    (@status is :out_of_time) == (@search is not none or @trial is not none)
  }

// While a search runs, the plan may yet give way to a better one, so it isn't shown.
pub fn Hint.shown_plan(self) -> read Plan? {
  if @status is not :searching(_) and @plan is some(plan) { plan } else { none }
}

// The hint shows another place for the held block, though some full box has it where it is.
pub spec fn sends_away_needlessly(hint: Hint) -> Bool {
  hint.status is not :searching(_)
    and hint.plan is some(plan)
    and can_stay(hint.board, hint.held)
    and not are_on_same_cells(hint.board.blocks[hint.held], plan[hint.held])
}

// `earlier` is the last plan that was shown. It's kept if it still works, so that a player who
// follows hints always has a place to fall back on.
pub fn Hint.new(board: Board, held: Size, earlier: Plan?, now: Duration) -> Hint {
  require held < board.blocks.size
  claim result.board == board and result.held == held and result.hinted == held
  claim result.shown_plan() is not none or result.status == :searching(now + time_limit)
  claim not sends_away_needlessly(result)
  claim if earlier is some(kept) and packing.leads_to_full_box(board, kept) {
    result.plan == kept and (is_on_free_cells(board, held) or result.status is :settled)
  }

  plan: Plan? = match earlier {
    some(kept) if packing.leads_to_full_box(board, kept) => kept
    else => none
  }

  search: Search? = if plan is none { packing.search_from(board) } else { none }
  trial = if leaves_in_place(plan, board, held) { none } else { start_trial(board, held) }
  status: Status = if search is none and trial is none {
    :settled
  } else {
    :searching(now + time_limit)
  }

  Hint { board, held, hinted: held, status, plan, search, trial }
}

fn leaves_in_place(plan: Plan?, board: Board, held: Size) -> Bool {
  plan is some(targets) and board.blocks[held].has_cells_of(targets[held])
}

// Returns none if the block overlaps another or sticks out.
fn start_trial(board: Board, held: Size) -> Trial? {
  require held < board.blocks.size
  claim (result is not none) == is_on_free_cells(board, held)
  claim if can_stay(board, held) { result is some(trial) and not is_hopeless(trial.board) }

  proof staying_is_on_free_cells(board, held)
  var tried = board
  tried.set_down(held) catch _ { return none }
  proof staying_is_not_hopeless(board, tried, held)
  Trial { search: packing.search_from(tried), board: tried }
}

// A search is out of time only once its deadline has come, and never runs on after that.
pub spec fn keeps_to_deadline(before: Status, after: Status, now: Duration) -> Bool {
  match before {
    :searching(until) if now < until => after is :settled or after == before
    :searching(_) => after is not :searching(_)
    else => after == before
  }
}

// Takes each search that's running a little further.
pub fn Hint.think(edit self, effort: Size, now: Duration) {
  claim @board == old @board and @held == old @held and @hinted == old @hinted
  claim keeps_to_deadline(old @status, @status, now)
  claim old @plan is none or @plan is not none
  claim if old @status is :searching(until) and now < until { not sends_away_needlessly(self) }

  :searching(deadline) = @status else return

  // Either search may take minutes where the other takes a moment, so each has a turn. Until a plan
  // is known, the trial's is short, so that it hardly slows the news of a dead end, or the keys.
  @advance_trial(if @plan is none { effort.ceil_div(4) } else { effort })
  @advance_search(effort)
  @status = @status_at(now, deadline)
}

fn Hint.status_at(self, now: Duration, deadline: Duration) -> Status {
  if @search is none and @trial is none { return :settled }
  if now >= deadline { :out_of_time } else { :searching(deadline) }
}

fn Hint.advance_trial(edit self, effort: Size) {
  require @status is :searching(_)

  edit trial = @trial else return
  match trial.search.advance(effort) {
    :found(cover) => @adopt(packing.plan_from(trial.board, cover))
    :impossible => {
      proof packing.no_cover_is_hopeless(trial.search, trial.board)
      @trial = none
    }
    :unfinished => {}
  }
}

fn Hint.advance_search(edit self, effort: Size) {
  require @status is :searching(_)

  edit search = @search else return
  match search.advance(effort) {
    :found(cover) => @adopt(packing.plan_from(@board, cover))
    :impossible => {
      // Every full box would be a cover, so there's none, wherever the held block goes.
      proof packing.no_cover_is_hopeless(search, @board)
      @search = none
      @trial = none
    }
    :unfinished => {}
  }
}

// Checks a plan that has been found, and ends each search that it answers.
fn Hint.adopt(edit self, take plan: Plan) {
  require @status is :searching(_), @search is not none or @trial is not none

  if not packing.leads_to_full_box(@board, plan) { panic("the search's plan doesn't work") }
  @plan = plan
  @search = none
  if leaves_in_place(@plan, @board, @held) { @trial = none }
}

// The hint was asked for with this block in hand, on the cells that it has on this board.
pub spec fn is_about(hint: Hint, board: Board, held: Size) -> Bool {
  hint.held == held
    and held < board.blocks.size
    and are_on_same_cells(hint.board.blocks[held], board.blocks[held])
}

// Whether this is the block that was asked about, on the cells that it had then.
pub fn Hint.was_asked_at(self, board: Board, held: Size) -> Bool {
  require held < board.blocks.size

  held == @held and board.blocks[held].has_cells_of(@board.blocks[held])
}

// Whether asking with this block in hand calls for a new hint. It does only once this one has shown
// a place, so an unfinished search is never started over.
pub fn Hint.is_outdated(self, board: Board, held: Size) -> Bool {
  require held < board.blocks.size

  @shown_plan() is not none and not @was_asked_at(board, held)
}

// The searches have all of their work still, and a new deadline if time had stopped either.
pub spec fn carries_on(before: Hint, after: Hint, now: Duration) -> Bool {
  after.board == before.board
    and after.held == before.held
    and after.search == before.search
    and after.plan == before.plan
    and after.trial == before.trial
    and after.status
      == if before.status is :out_of_time { :searching(now + time_limit) } else { before.status }
}

// Makes the hint be for this block. A search that ran out of time carries on from where it stopped.
pub fn Hint.ask_again(edit self, hinted: Size, now: Duration) {
  claim carries_on(old self, self, now) and @hinted == hinted

  @hinted = hinted
  if @status is :out_of_time { @status = :searching(now + time_limit) }
}
