// One request for a hint: its search, its time limit and what it has found out.
import ./board { Board, is_hopeless }
import ./exact_cover { Search }
import ./packing { Plan }

pub const time_limit = 5s

pub type Verdict = searching(until: Duration) | out_of_time | dead_end | plan(Plan)

pub type Hint {
  // The position that the hint is about.
  pub readonly board: Board,
  pub readonly verdict: Verdict,
  pub readonly search: Search,
}
  claim packing.is_search_from(@search, @board)
  // A plan can be followed to a full box that keeps what's placed.
  claim if @verdict is :plan(plan) { packing.leads_to_full_box(@board, plan) }
  // A position is called hopeless only if it is, however little time the search had.
  claim if @verdict is :dead_end { is_hopeless(@board) }

// `earlier` is the last plan that was found. It's kept if it still works, so that a player who
// follows hints is led to one box, and never meets a search that runs out of time.
pub fn Hint.new(board: Board, earlier: Plan?, now: Duration) -> Hint {
  claim result.board == board
  claim result.verdict is :plan(_) or result.verdict == :searching(now + time_limit)

  verdict: Verdict = match earlier {
    some(plan) if packing.leads_to_full_box(board, plan) => :plan(plan)
    else => :searching(now + time_limit)
  }

  Hint { board, verdict, search: packing.search_from(board) }
}

// A search is out of time only once its deadline has come, and never runs on after that.
pub spec fn keeps_to_deadline(before: Verdict, after: Verdict, now: Duration) -> Bool {
  match before {
    :searching(until) if now < until => after is :plan(_) | :dead_end or after == before
    :searching(_) => after is not :searching(_)
    else => after == before
  }
}

// Takes the search a little further, if it's running.
pub fn Hint.think(edit self, effort: Size, now: Duration) {
  claim @board == old @board
  claim keeps_to_deadline(old @verdict, @verdict, now)

  :searching(deadline) = @verdict else return
  match @search.advance(effort) {
    :found(cover) => {
      plan = packing.plan_from(@board, cover)
      if not packing.leads_to_full_box(@board, plan) { panic("the search's plan doesn't work") }
      @verdict = :plan(plan)
    }
    :impossible => {
      proof packing.no_cover_is_hopeless(@search, @board)
      @verdict = :dead_end
    }
    :unfinished => if now >= deadline { @verdict = :out_of_time }
  }
}

// The search has all of its work still, and a new deadline if it had run out of time.
pub spec fn carries_on(before: Hint, after: Hint, now: Duration) -> Bool {
  after.board == before.board
    and after.search == before.search
    and after.verdict
      == if before.verdict is :out_of_time { :searching(now + time_limit) } else { before.verdict }
}

// Lets a search that ran out of time carry on from where it stopped.
pub fn Hint.allow_more_time(edit self, now: Duration) {
  claim carries_on(old self, self, now)

  if @verdict is :out_of_time { @verdict = :searching(now + time_limit) }
}
