// Chooses options so that each item is in exactly one of them, by Knuth's Algorithm X. The search
// keeps its own stack, so it can stop after any step and carry on later.
import ./item_set { Item, ItemSet }

pub type Outcome = found(List<ItemSet>) | impossible | unfinished

// A part of the search that hasn't been tried: what's been chosen, and what's still to cover.
// `candidates` is shared with the branch's siblings, so it also has options that no longer fit.
type Branch { chosen: List<ItemSet>, open: ItemSet, candidates: Frozen<List<ItemSet>> }

// How many options the search looks at before it first changes course.
const first_patience = 1_000_000

pub type Search {
  pub readonly items: ItemSet,
  pub readonly options: Frozen<List<ItemSet>>,
  pending: List<Branch>,
  // How many options it has looked at in all.
  spent: Int = 0,
  // It changes course once `spent` reaches this.
  next_change: Int = first_patience,
}
  // No cover is ever ruled out.
  claim every cover: List<ItemSet> {
    if is_cover(cover, @items, @options.value) {
      any branch in @pending { leads_to(branch, cover) }
    }
  }

// `cover` is some of the options, which share no item, and between them have just `items`.
pub spec fn is_cover(cover: [ItemSet], items: ItemSet, options: [ItemSet]) -> Bool {
  every option in cover { options.has(option) } and is_disjoint(cover) and every item: Item {
    items.has(item) == any option in cover { option.has(item) }
  }
}

pub spec fn is_disjoint(cover: [ItemSet]) -> Bool {
  opaque
  every a in cover {
    every b in cover {
      a == b or every item: Item { not (a.has(item) and b.has(item)) }
    }
  }
}

// The rest of this cover can still be chosen from the branch.
spec fn leads_to(branch: Branch, cover: [ItemSet]) -> Bool {
  opaque
  every item: Item {
    if branch.open.has(item) {
      any option in cover {
        option.has(item) and option.is_within(branch.open) and branch.candidates.value.has(option)
      }
    }
  }
}

pub fn Search.new(items: ItemSet, take options: List<ItemSet>) -> Search {
  claim result.items == items and result.options.value == options

  shared = Frozen.of(options)
  Search {
    items,
    options: shared,
    pending: [Branch { chosen: [], open: items, candidates: shared }],
  }
}

// Searches until it has an answer, or has looked at about `effort` options.
pub fn Search.advance(edit self, effort: Size) -> Outcome {
  claim @items == old @items and @options == old @options

  // It gives up on the problem only if there's no cover at all.
  claim if result is :impossible {
    every cover: List<ItemSet> { not is_cover(cover, @items, @options.value) }
  }

  pause_at = @spent + effort
  while @pending.last() is some(branch) {
    if branch.open.first() is none { return :found(branch.chosen) }
    if @spent >= pause_at { return :unfinished }
    if @spent >= @next_change { @change_course() } else { @split_last() }
  }

  :impossible
}

// One bad early choice can take minutes to rule out, when nearly any other would soon lead to a
// cover. So this turns to the earliest choice that hasn't been tried. The rest only wait, so no
// work is lost or done twice. Each try is longer than the last, so that few are ever left waiting.
fn Search.change_course(edit self) {
  claim @items == old @items and @options == old @options

  @pending.sort_by(branch => -branch.chosen.size)
  @next_change = @spent + first_patience + @spent / 4
}

fn Search.split_last(edit self) {
  require @pending.size > 0
  claim @items == old @items and @options == old @options

  last = @pending.size - 1
  @spent += 1 + @pending[last].candidates.value.size
  next = children(@pending[last])
  @pending.truncate(last)
  @pending.append(next)
}

// Splits a branch by the ways to cover one item. The item with the fewest ways makes the fewest
// branches, and none at all if it's been cut off.
fn children(branch: Branch) -> List<Branch> {
  claim every cover: List<ItemSet> {
    if is_disjoint(cover) and leads_to(branch, cover) {
      any child in result { leads_to(child, cover) }
    }
  }

  fitting = branch.candidates.value.filter(option => option.is_within(branch.open))
  counts = count_options(fitting)
  item = scarcest_item(branch.open, counts)
  candidates = Frozen.of(fitting.filter(option => not option.has(item)))

  // The last child is tried first. Choosing the option with the fewest rivals leaves the most ways
  // to go on, which finds a cover far sooner in a roomy box.
  ways = fitting.filter(option => option.has(item)).sorted_by(option => -rivals(option, counts))
  split = ways.map(option => {
    Branch { chosen: branch.chosen + [option], open: branch.open.without(option), candidates }
  })

  // A cover has some option for the item, and carries on in that option's child.
  prove every cover: List<ItemSet> {
    if is_disjoint(cover) and leads_to(branch, cover) {
      any child in split { leads_to(child, cover) }
    }
  } by {
    prove any option in cover { option.has(item) and ways.has(option) }

    prove every at, option in ways {
      if cover.has(option) { leads_to(split[at], cover) }
    } by {
      cover_carries_on(branch, split[at], option, item, cover)
    }
  }

  split
}

proof fn cover_carries_on(
  branch: Branch,
  child: Branch,
  chosen: ItemSet,
  item: Item,
  cover: [ItemSet],
) {
  require is_disjoint(cover), leads_to(branch, cover), cover.has(chosen), chosen.has(item)
  require child.open == branch.open.without(chosen)
  require every option in branch.candidates.value {
    if option.is_within(branch.open) and not option.has(item) { child.candidates.value.has(option) }
  }

  claim leads_to(child, cover)
}

// How many options have each item.
type Counts = [Int; item_set.capacity]

fn count_options(options: [ItemSet]) -> Counts {
  var counts = [0; item_set.capacity]
  for option in options { option.for_each(item => counts[item] += 1) }
  counts
}

// Roughly how many options this one rules out.
fn rivals(option: ItemSet, counts: Counts) -> Int {
  var total = 0
  option.for_each(item => total += counts[item])
  total
}

fn scarcest_item(open: ItemSet, counts: Counts) -> Item {
  claim open.has(result)

  var best = open.first() else panic("a branch with nothing open is a cover, and isn't split")
  for item in 0..item_set.capacity {
    if open.has(item) and counts[item] < counts[best] { best = item }
  }

  best
}
