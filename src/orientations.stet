// The orientations that the player's turns can give a block, each with the turns that lead to it.
import ./space { Arrow, Point, Turn, arrow, origin, turned_arrow }

// One shortest list of the player's turns for each orientation, with the shortest lists first.
pub type Orientations { pub readonly turn_lists: List<List<Turn>> }
  claim @turn_lists.size > 0 and @turn_lists[0].is_empty()
  // None is missing, since one more turn always leads to another that's listed.
  claim every turns in @turn_lists {
    every turn: Turn {
      any other in @turn_lists {
        orientation_after(other) == turned_arrow(orientation_after(turns), turn)
      }
    }
  }

pub const all = find_all()

// This point's coordinates all differ, so each orientation takes it somewhere else.
const probe = Point(1, 2, 3, 4)

fn find_all() -> Orientations {
  var reached: List<Point> = [probe], lists: List<List<Turn>> = [[]], next = 0
  while next < reached.size {
    invariant are_routes_to(lists, reached) and lists[0].is_empty() and next <= reached.size
    invariant are_expanded(reached, next)

    for at, turn in space.all_turns {
      invariant are_routes_to(lists, reached) and lists[0].is_empty() and next < reached.size
      invariant every done in space.all_turns[..at] { has_turned(reached, reached[next], done) }

      turned = reached[next].turned(turn)
      if reached.has(turned) { continue }
      reached.push(turned)
      lists.push(lists[next] + [turn])
    }

    next += 1
  }

  Orientations { turn_lists: lists }
}

spec fn are_routes_to(lists: [List<Turn>], reached: [Point]) -> Bool {
  lists.size == reached.size > 0
    and every i, point in reached { arrow(origin, point) == orientation_after(lists[i]) }
}

spec fn has_turned(reached: [Point], point: Point, turn: Turn) -> Bool {
  any other in reached {
    arrow(origin, other) == turned_arrow(arrow(origin, point), turn)
  }
}

// Every turn of the first `count` points has been reached too.
spec fn are_expanded(reached: [Point], count: Int) -> Bool {
  every i, point in reached {
    if i < count {
      every turn in space.all_turns { has_turned(reached, point, turn) }
    }
  }
}

// The proofs name an orientation by the arrow to where it takes the probe.
pub spec fn orientation_after(turns: [Turn]) -> Arrow {
  last = turns.last() else return arrow(origin, probe)
  turned_arrow(orientation_after(turns[..turns.size - 1]), last)
}

// The arrow with its coordinates reordered and negated as the probe's are in this orientation.
pub spec fn oriented(a: Arrow, orientation: Arrow) -> Arrow {
  opaque
  Arrow {
    x: signed_coordinate(a, orientation.x),
    y: signed_coordinate(a, orientation.y),
    z: signed_coordinate(a, orientation.z),
    w: signed_coordinate(a, orientation.w),
  }
}

spec fn signed_coordinate(a: Arrow, number: Int) -> Int {
  match number {
    1 => a.x
    2 => a.y
    3 => a.z
    4 => a.w
    -1 => -a.x
    -2 => -a.y
    -3 => -a.z
    -4 => -a.w
    else => 0
  }
}

// What turns do to the probe settles what they do to everything else.
pub proof fn turn_follows_probe(turn: Turn, a: Arrow, orientation: Arrow) {
  about turned_arrow(oriented(a, orientation), turn)
  claim turned_arrow(oriented(a, orientation), turn) == oriented(a, turned_arrow(orientation, turn))
}

pub proof fn none_is_missing(listed: Orientations, turns: List<Turn>, turn: Turn) {
  require listed.turn_lists.has(turns)
  claim any other in listed.turn_lists {
    orientation_after(other) == turned_arrow(orientation_after(turns), turn)
  }
}
