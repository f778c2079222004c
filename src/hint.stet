// One request for a hint: its search, its time limit and what it has found out.
import ./board { Board, is_hopeless }
import ./exact_cover { Search }
import ./packing { Plan }

pub const time_limit = 5s

pub type Verdict = searching(until: Duration) | out_of_time | dead_end | plan(Plan)

pub type Hint {
  // The position that the hint is about.
  pub readonly board: Board,
  pub readonly verdict: Verdict,
  search: Search,
}
  claim packing.is_search_from(@search, @board)
  // A plan can be followed to a full box that keeps what's placed.
  claim if @verdict is :plan(plan) { packing.leads_to_full_box(@board, plan) }
  // A position is called hopeless only if it is, however little time the search had.
  claim if @verdict is :dead_end { is_hopeless(@board) }

// `earlier` is the last plan that was found. It's kept if it still works, so that a player who
// follows hints is led to one box, and never meets a search that runs out of time.
pub fn Hint.new(board: Board, earlier: Plan?, now: Duration) -> Hint {
  claim result.board == board
  claim result.verdict is :plan(_) or result.verdict == :searching(now + time_limit)

  verdict: Verdict = match earlier {
    some(plan) if packing.leads_to_full_box(board, plan) => :plan(plan)
    else => :searching(now + time_limit)
  }

  Hint { board, verdict, search: packing.search_from(board) }
}

// Takes the search a little further, if it's running.
pub fn Hint.think(edit self, effort: Size, now: Duration) {
  claim @board == old @board

  // A search is out of time only once its deadline has come, and never runs on after that.
  claim match old @verdict {
    :searching(until) if now < until => @verdict is :plan(_) | :dead_end or @verdict == old @verdict
    :searching(_) => @verdict is not :searching(_)
    else => @verdict == old @verdict
  }

  :searching(deadline) = @verdict else return
  match @search.advance(effort) {
    :found(cover) => {
      plan = packing.plan_from(@board, cover)
      if not packing.leads_to_full_box(@board, plan) { panic("the search's plan doesn't work") }
      @verdict = :plan(plan)
    }
    :impossible => {
      proof packing.no_cover_is_hopeless(@search, @board)
      @verdict = :dead_end
    }
    :unfinished => if now >= deadline { @verdict = :out_of_time }
  }
}

// Lets a search that ran out of time carry on from where it stopped.
pub fn Hint.allow_more_time(edit self, now: Duration) {
  claim @board == old @board and @search == old @search
  claim @verdict
    == if old @verdict is :out_of_time { :searching(now + time_limit) } else { old @verdict }

  if @verdict is :out_of_time { @verdict = :searching(now + time_limit) }
}
