// Five items, spread over both words of a set.
const few_items: List<Item> = [0, 1, 63, 64, 127]

type Bits = Int where 1 <= it < 32
type FewOptions = List<Bits> where it.size <= 9

fn set_from(bits: Int) -> ItemSet {
  ItemSet.of(
    few_items.filter(item => ((bits >> (few_items.find(item) else panic("lost"))) & 1) == 1)
  )
}

// Tries leaving out and taking each option in turn.
fn has_cover(open: Int, options: [Bits]) -> Bool {
  first = options.first() else return open == 0
  has_cover(open, options[1..])
    or ((first & open) == first and has_cover(open - first, options[1..]))
}

test "it solves the example in Knuth's Dancing Links" {
  rows: List<List<Item>> = [[2, 4, 5], [0, 3, 6], [1, 2, 5], [0, 3], [1, 6], [3, 4, 6]]
  options = rows.map(row => ItemSet.of(row))
  var search = Search(ItemSet.of([0, 1, 2, 3, 4, 5, 6]), options)
  expect search.advance(0) == :unfinished
  expect search.advance(1000) is :found(cover)
    and Set.of(cover) == Set.of([options[0], options[3], options[4]])
}

test "nothing is covered by no options, and something isn't" {
  var nothing = Search(ItemSet.empty(), []), something = Search(ItemSet.of([5]), [])
  expect nothing.advance(1) == :found([])
  expect something.advance(1) == :impossible
}

test "a step at a time, it agrees with trying every subset" (open: Bits, rows: FewOptions) {
  options = rows.map(set_from)
  var search = Search(set_from(open), options), outcome = Outcome.unfinished
  while outcome is :unfinished { outcome = search.advance(1) }
  expect (outcome is :found(_)) == has_cover(open, rows)
  expect search.advance(1) == outcome
  if outcome is :found(cover) {
    expect cover.all(option => options.has(option))
    expect few_items.all(
      item => cover.count(option => option.has(item)) == Int(search.items.has(item))
    )
  }
}
