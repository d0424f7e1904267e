// The terms and lemmas that the proof of `group` uses.
part of grouping

proof fn squares_keep_order(gap: Int, difference: Int) {
  require 0 <= gap <= max(difference, -difference)
  claim gap * gap <= difference * difference
}

proof fn products_keep_order(u: Int, most_u: Int, v: Int, most_v: Int) {
  require -most_u <= u <= most_u and -most_v <= v <= most_v
  claim u * v <= most_u * most_v
}

// (p - c)·(q - d)
spec fn cross_term(p: Position, c: Position, q: Position, d: Position) -> Int {
  (p.x - c.x) * (q.x - d.x) + (p.y - c.y) * (q.y - d.y) + (p.z - c.z) * (q.z - d.z)
}

// Whether the box has each item from `start` up to `end`.
spec fn Bounds.holds(self, items: [Item], start: Int, end: Int) -> Bool {
  every at, item in items {
    if start <= at < end { @has(item.position) }
  }
}

// Whether only the items from `start` up to `end` have moved, and they've stayed in that range.
spec fn is_shuffled_within(items: [Item], were: [Item], start: Int, end: Int) -> Bool {
  items.size == were.size
    and (every at, item in items {
      if at < start or at >= end { item == were[at] }
    })
    and every box: Bounds {
      if box.holds(were, start, end) { box.holds(items, start, end) }
    }
}

// Whether all that was in one group still is.
spec fn has_only_merged(groups: UnionFind, were: UnionFind) -> Bool {
  every a: Int {
    every b: Int {
      if were.smallest_in_set(a) == were.smallest_in_set(b) {
        groups.smallest_in_set(a) == groups.smallest_in_set(b)
      }
    }
  }
}

spec fn are_together(groups: UnionFind, a: Item, b: Item) -> Bool {
  groups.smallest_in_set(a.index) == groups.smallest_in_set(b.index)
}

// Whether each item in the first range is grouped with those near it in the second.
spec fn Tree.has_linked(self, start: Int, end: Int, other_start: Int, other_end: Int) -> Bool {
  every i, one in @items {
    every j, other in @items {
      if start <= i < end
          and other_start <= j < other_end
          and are_near(one.position, other.position, @radius) {
        are_together(@groups, one, other)
      }
    }
  }
}

spec fn is_all_together(groups: UnionFind, items: [Item], start: Int, end: Int) -> Bool {
  every i, one in items {
    every j, other in items {
      if start <= i < end and start <= j < end { are_together(groups, one, other) }
    }
  }
}

// Whether the node's halves are among these nodes, and share its items between them.
spec fn Node.is_halved_in(self, nodes: [Node]) -> Bool {
  (low, high) = @halves else return true
  low < nodes.size
    and high < nodes.size
    and nodes[low].start == @start
    and nodes[low].end == nodes[high].start
    and nodes[high].end == @end
    and @start <= nodes[low].end <= @end
}

// Whether each group is all on one side, wherever the positions are cut apart.
spec fn spans_no_cut(groups: UnionFind, positions: [Position], radius: Int) -> Bool {
  every side: Set<Position> {
    if is_cut_off(side, positions, radius) {
      every index, position in positions {
        positions.get(groups.smallest_in_set(index)) is some(first)
          and side.has(position) == side.has(first)
      }
    }
  }
}
