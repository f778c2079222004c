// Sets of small numbers, kept as bits so that the search can compare millions in a second.

pub const capacity = 128

pub type Item = Int where 0 <= it < capacity

pub type ItemSet { low: u64, high: u64 }

pub fn ItemSet.empty() -> ItemSet {
  claim every item: Item { not result.has(item) }

  ItemSet { low: 0, high: 0 }
}

pub fn ItemSet.has(self, item: Item) -> Bool {
  if item < 64 { ((@low >> item) & 1) == 1 } else { ((@high >> (item - 64)) & 1) == 1 }
}

pub fn ItemSet.including(self, added: Item) -> ItemSet {
  claim every item: Item { result.has(item) == (@has(item) or item == added) }

  if added < 64 {
    ItemSet { ..self, low: @low | (u64(1) << added) }
  } else {
    ItemSet { ..self, high: @high | (u64(1) << (added - 64)) }
  }
}

pub fn ItemSet.without(self, other: ItemSet) -> ItemSet {
  claim every item: Item { result.has(item) == (@has(item) and not other.has(item)) }

  ItemSet { low: @low & ~other.low, high: @high & ~other.high }
}

// The smallest item, or none if the set is empty.
pub fn ItemSet.first(self) -> Item? {
  claim match result {
    some(item) => @has(item)
    none => every item: Item { not @has(item) }
  }

  if @low != 0 { return @low.trailing_zeros() }
  if @high != 0 { return 64 + @high.trailing_zeros() }
  none
}

pub fn ItemSet.is_within(self, other: ItemSet) -> Bool {
  claim result == every item: Item {
    if @has(item) { other.has(item) }
  }

  @without(other).first() is none
}

pub fn ItemSet.of(items: [Item]) -> ItemSet {
  claim every item: Item { result.has(item) == items.has(item) }

  var set = ItemSet.empty()
  for item in items { set = set.including(item) }
  set
}

pub proof fn same_items_are_equal(a: ItemSet, b: ItemSet) {
  require every item: Item { a.has(item) == b.has(item) }
  claim a == b
}

// Visits the items from the smallest up.
pub inline fn ItemSet.for_each(self, visit: fn(Item)) {
  var rest = self
  while rest.first() is some(item) {
    visit(item)
    rest = rest.without(ItemSet.empty().including(item))
  }
}

test "a set visits each of its items once, in order" (items: List<Item>) {
  var visited = List<Item>()
  ItemSet.of(items).for_each(item => visited.push(item))
  expect visited == Set.of(items).keys().sorted()
}
