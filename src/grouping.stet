// Groups positions that are linked by steps no longer than a radius.
//
// Comparing every pair would take too long, and so would a grid, when two crowded cells are almost
// near. So this splits the positions into a tree of boxes, and skips any two boxes that are too far
// apart, or are already known to be in one group. A box fits a slanted or curved crowd loosely, so
// where two small boxes are near, it also looks at what's in them.
part proofs/grouping

import graph { UnionFind }
import ./geometry { Distance, Position }

// Returns, for each position, the index of the first position in its group.
pub fn group(positions: [Position], radius: Distance) -> List<Size> {
  claim result.size == positions.size
  claim every index, first in result { first <= index and result[first] == first }

  // Positions that are near each other are in one group.
  claim every i, p in positions {
    every j, q in positions {
      if are_near(p, q, radius) { result[i] == result[j] }
    }
  }

  // Positions that nothing links are not.
  claim every side: Set<Position> {
    if is_cut_off(side, positions, radius) {
      every index, first in result { side.has(positions[index]) == side.has(positions[first]) }
    }
  }

  var items = List<Item>()
  for index, position in positions {
    invariant items.size == index
    invariant every at, item in items { item.index == at and item.position == positions[at] }

    items.push(Item { index, position })
  }

  var tree = Tree { items, radius, positions: proof_only(positions) }
  if not positions.is_empty() { _ = tree.add_node(0, positions.size) }
  tree.groups.labels(positions.size)
}

// The smallest box around some positions.
pub data Bounds { min: Position, max: Position }

pub fn Bounds.at(position: Position) -> Bounds { Bounds { min: position, max: position } }

pub fn Bounds.include(edit self, p: Position) {
  @min = Position { x: min(@min.x, p.x), y: min(@min.y, p.y), z: min(@min.z, p.z) }
  @max = Position { x: max(@max.x, p.x), y: max(@max.y, p.y), z: max(@max.z, p.z) }
}

spec fn Bounds.has(self, p: Position) -> Bool {
  @min.x <= p.x <= @max.x and @min.y <= p.y <= @max.y and @min.z <= p.z <= @max.z
}

// Whether the boxes come within the radius of each other.
fn Bounds.is_near(self, other: Bounds, radius: Distance) -> Bool {
  claim if @min == @max and other.min == other.max { result == are_near(@min, other.min, radius) }
  claim every p: Position {
    every q: Position {
      if @has(p) and other.has(q) and are_near(p, q, radius) { result }
    }
  }

  (x, y, z) = (@gap(other, :x), @gap(other, :y), @gap(other, :z))
  prove every p: Position {
    every q: Position {
      if @has(p) and other.has(q) { x * x + y * y + z * z <= squared_distance(p, q) }
    }
  } by {
    squares_keep_order(x, p.x - q.x)
    squares_keep_order(y, p.y - q.y)
    squares_keep_order(z, p.z - q.z)
  }

  i128(x) * x + i128(y) * y + i128(z) * z <= radius * radius
}

type Axis = x | y | z

fn along(position: Position, axis: Axis) -> Int {
  match axis {
    :x => position.x
    :y => position.y
    :z => position.z
  }
}

fn Bounds.gap(self, other: Bounds, axis: Axis) -> Int {
  ahead = along(@min, axis) - along(other.max, axis)
  behind = along(other.min, axis) - along(@max, axis)
  max(max(ahead, behind), 0)
}

fn Bounds.width(self, axis: Axis) -> Int { along(@max, axis) - along(@min, axis) }

fn Bounds.widest_axis(self) -> Axis {
  Axis.all.max_by(axis => @width(axis)) else panic("there are three axes")
}

fn Bounds.longest_side(self) -> Int { @width(@widest_axis()) }

// No part of the box is further than this from its center, along the axis.
fn Bounds.reach(self, axis: Axis) -> Int { (@width(axis) + 1) / 2 }

fn Bounds.center(self) -> Position {
  Position { x: @min.x + @reach(:x), y: @min.y + @reach(:y), z: @min.z + @reach(:z) }
}

// The most that (p - c)·(q - d) can be, for p and q in boxes whose centers are c and d.
fn Bounds.slack(self, other: Bounds) -> i128 {
  claim every p: Position {
    every q: Position {
      if @has(p) and other.has(q) { cross_term(p, @center(), q, other.center()) <= result }
    }
  } by {
    // On each axis, neither offset from a center is more than its box's reach.
    products_keep_order(p.x - @center().x, @reach(:x), q.x - other.center().x, other.reach(:x))
    products_keep_order(p.y - @center().y, @reach(:y), q.y - other.center().y, other.reach(:y))
    products_keep_order(p.z - @center().z, @reach(:z), q.z - other.center().z, other.reach(:z))
  }

  i128(@reach(:x)) * other.reach(:x)
    + i128(@reach(:y)) * other.reach(:y)
    + i128(@reach(:z)) * other.reach(:z)
}

fn distance_squared(p: Position, q: Position) -> i128 {
  claim result == squared_distance(p, q)

  (x, y, z) = (i128(p.x - q.x), i128(p.y - q.y), i128(p.z - q.z))
  x * x + y * y + z * z
}

data Item { index: Size, position: Position }

// The items from `start` up to `end`. `is_one_group` is true once they're known to be in one group.
data Node { start: Size, end: Size, bounds: Bounds, halves: (Size, Size)?, is_one_group: Bool }

type Tree {
  items: List<Item>,
  radius: Distance,
  nodes: List<Node> = [],
  groups: UnionFind = UnionFind.new(),
  positions: ProofOnly<List<Position>>,
}
  // The items are the positions, in any order.
  claim every item in @items { @positions.get(item.index) == item.position }
  claim every index in 0..@positions.size {
    any item in @items { item.index == index }
  }

  // What each node says is true.
  claim every node in @nodes { node.is_halved_in(@nodes) }
  claim every node in @nodes { node.bounds.holds(@items, node.start, node.end) }
  claim every node in @nodes {
    if node.is_one_group { is_all_together(@groups, @items, node.start, node.end) }
  }

  // No group has positions that nothing links.
  claim spans_no_cut(@groups, @positions, @radius)

const max_leaf_size = 8

// Adds a node for these items, links those that are near each other, and returns the node's index.
fn Tree.add_node(edit self, start: Size, end: Size) -> Size {
  proved require every node in @nodes { node.end <= start }
  claim every node in @nodes { node.end <= end }
  claim (old @nodes).is_prefix_of(@nodes)
  claim result < @nodes.size and @nodes[result].start == start and @nodes[result].end == end
  claim is_shuffled_within(@items, old @items, start, end)
  claim has_only_merged(@groups, old @groups)
  claim @has_linked(start, end, start, end)

  var bounds = Bounds.at(@items[start].position)
  for item in @items[start..end] { bounds.include(item.position) }

  var node = Node { start, end, bounds, halves: none, is_one_group: false }
  if end - start <= max_leaf_size {
    @link_pairs(node, node)
  } else {
    middle = @split(node)

    // allow(may-not-terminate): each split halves the box's widest side, or else the items.
    (low, high) = (@add_node(start, middle), @add_node(middle, end))
    @link(low, high)
    node.halves = (low, high)
  }

  node.is_one_group = @is_one_group(node)
  @nodes.push(node)
  @nodes.size - 1
}

// Moves the items in the lower half of the node's box to the front, and returns where they end.
fn Tree.split(edit self, node: Node) -> Size {
  proved require node.start <= node.end and every earlier in @nodes { earlier.end <= node.start }
  claim node.start <= result <= node.end
  claim is_shuffled_within(@items, old @items, node.start, node.end)

  axis = node.bounds.widest_axis()
  width = node.bounds.width(axis)
  if width == 0 { return (node.start + node.end) / 2 }

  threshold = along(node.bounds.min, axis) + width / 2
  var middle = node.start
  for at in node.start..node.end {
    invariant node.start <= middle <= at

    if along(@items[at].position, axis) <= threshold {
      @items.swap(at, middle)
      middle += 1
    }
  }

  middle
}

// Links each item of one node to the items of the other that are near it.
fn Tree.link(edit self, first: Size, second: Size) {
  claim has_only_merged(@groups, old @groups)
  claim @nodes.get(first) is some(a)
    and @nodes.get(second) is some(b)
    and @has_linked(a.start, a.end, b.start, b.end)

  (a, b) = (@nodes[first], @nodes[second])
  if not a.bounds.is_near(b.bounds, @radius) { return }
  if a.is_one_group and b.is_one_group and @group_at(a.start) == @group_at(b.start) { return }

  are_small = max(a.bounds.longest_side(), b.bounds.longest_side()) <= @radius
  if are_small and @are_apart(a, b) { return }

  // `are_apart` reads both nodes' items, so a large crowd mustn't meet many small ones in turn.
  is_larger = if are_small {
    a.end - a.start >= b.end - b.start
  } else {
    a.bounds.longest_side() >= b.bounds.longest_side()
  }

  (halves, other) = if a.halves is not none and (is_larger or b.halves is none) {
    (a.halves, second)
  } else {
    (b.halves, first)
  }

  (low, high) = halves else return @link_pairs(a, b)

  // allow(may-not-terminate): each call goes a level down the tree.
  @link(low, other)

  // allow(may-not-terminate): so does this one.
  @link(high, other)
}

// Returns true only if no item of one node is near an item of the other. For p in a box whose
// center is c, and q in one whose center is d,
//
//     |p - q|² = |p - d|² + |q - c|² - |c - d|² - 2 (p - c)·(q - d)
//
// Only the last term needs both p and q, and it's small if either box is. So this takes the worst
// case for that term, and the exact least of each of the others.
fn Tree.are_apart(self, a: Node, b: Node) -> Bool {
  proved require a.bounds.holds(@items, a.start, a.end) and b.bounds.holds(@items, b.start, b.end)
  claim if result {
    every i, one in @items {
      every j, other in @items {
        if a.start <= i < a.end and b.start <= j < b.end {
          not are_near(one.position, other.position, @radius)
        }
      }
    }
  }

  (c, d) = (a.bounds.center(), b.bounds.center())
  least = @nearest(a, d) + @nearest(b, c) - distance_squared(c, d) - 2 * a.bounds.slack(b.bounds)
  prove every p: Position {
    every q: Position {
      squared_distance(p, q)
        == squared_distance(p, d)
          + squared_distance(q, c)
          - squared_distance(c, d)
          - 2 * cross_term(p, c, q, d)
    }
  }

  least > @radius * @radius
}

// The square of the distance from the target to the nearest of the node's items.
fn Tree.nearest(self, node: Node, target: Position) -> i128 {
  claim every i, item in @items {
    if node.start <= i < node.end { result <= squared_distance(item.position, target) }
  }

  var least = distance_squared(@items[node.start].position, target)
  for item in @items[node.start..node.end] {
    least = min(least, distance_squared(item.position, target))
  }

  least
}

fn Tree.link_pairs(edit self, a: Node, b: Node) {
  claim has_only_merged(@groups, old @groups)
  claim @has_linked(a.start, a.end, b.start, b.end)

  for i, one in @items[a.start..a.end] {
    invariant has_only_merged(@groups, old @groups) and spans_no_cut(@groups, @positions, @radius)

    // The first node's earlier items are linked to all of the second's.
    invariant @has_linked(a.start, a.start + i, b.start, b.end)

    for j, other in @items[b.start..b.end] {
      // This one is linked to the second's earlier items.
      invariant @has_linked(a.start + i, a.start + i + 1, b.start, b.start + j)

      if Bounds.at(one.position).is_near(Bounds.at(other.position), @radius) {
        _ = @groups.union(one.index, other.index)
      }
    }
  }
}

fn Tree.is_one_group(edit self, node: Node) -> Bool {
  claim every k: Int {
    @groups.smallest_in_set(k) == (old @groups).smallest_in_set(k)
  }

  claim if result { is_all_together(@groups, @items, node.start, node.end) }

  first = @group_at(node.start)
  for at in node.start + 1..node.end {
    if @group_at(at) != first { return false }
  }

  true
}

fn Tree.group_at(edit self, at: Size) -> Size {
  claim every k: Int {
    @groups.smallest_in_set(k) == (old @groups).smallest_in_set(k)
  }

  claim at < @items.size and result == @groups.smallest_in_set(@items[at].index)

  @groups.find(@items[at].index)
}

pub spec fn are_near(p: Position, q: Position, radius: Int) -> Bool {
  opaque

  squared_distance(p, q) <= radius * radius
}

spec fn squared_distance(p: Position, q: Position) -> Int {
  (p.x - q.x) * (p.x - q.x) + (p.y - q.y) * (p.y - q.y) + (p.z - q.z) * (p.z - q.z)
}

// Whether none of the positions in `side` is near one that isn't, so that nothing links the two.
pub spec fn is_cut_off(side: Set<Position>, positions: [Position], radius: Int) -> Bool {
  every p in positions {
    every q in positions {
      if are_near(p, q, radius) { side.has(p) == side.has(q) }
    }
  }
}
