// Groups positions that are linked by steps no longer than a radius.
//
// Comparing every pair would take too long, and so would a grid, when two crowded cells are almost
// near. So this splits the positions into a tree of boxes, and skips any two boxes that are too far
// apart, or are already known to be in one group.
import graph { UnionFind }
import ./geometry { Distance, Position }

// Returns, for each position, the index of the first position in its group.
pub fn group(positions: [Position], radius: Distance) -> List<Size> {
  var items = List<Item>()
  for index, position in positions { items.push(Item { index, position }) }

  var tree = Tree { items, radius }
  if not positions.is_empty() { _ = tree.add_node(0, positions.size) }
  tree.groups.labels(positions.size)
}

// The smallest box around some positions.
pub data Bounds { min: Position, max: Position }

pub fn Bounds.at(position: Position) -> Bounds { Bounds { min: position, max: position } }

pub fn Bounds.include(edit self, p: Position) {
  @min = Position { x: min(@min.x, p.x), y: min(@min.y, p.y), z: min(@min.z, p.z) }
  @max = Position { x: max(@max.x, p.x), y: max(@max.y, p.y), z: max(@max.z, p.z) }
}

spec fn Bounds.has(self, p: Position) -> Bool {
  @min.x <= p.x <= @max.x and @min.y <= p.y <= @max.y and @min.z <= p.z <= @max.z
}

// Whether the boxes come within the radius of each other.
fn Bounds.is_near(self, other: Bounds, radius: Distance) -> Bool {
  (x, y, z) = (@gap(other, :x), @gap(other, :y), @gap(other, :z))
  i128(x) * x + i128(y) * y + i128(z) * z <= radius * radius
}

type Axis = x | y | z

fn along(position: Position, axis: Axis) -> Int {
  match axis {
    :x => position.x
    :y => position.y
    :z => position.z
  }
}

fn Bounds.gap(self, other: Bounds, axis: Axis) -> Int {
  ahead = along(@min, axis) - along(other.max, axis)
  behind = along(other.min, axis) - along(@max, axis)
  max(max(ahead, behind), 0)
}

fn Bounds.width(self, axis: Axis) -> Int { along(@max, axis) - along(@min, axis) }

fn Bounds.widest_axis(self) -> Axis {
  Axis.all.max_by(axis => @width(axis)) else panic("there are three axes")
}

data Item { index: Size, position: Position }

// The items from `start` up to `end`. `is_one_group` is true once they're known to be in one group.
data Node { start: Size, end: Size, bounds: Bounds, halves: (Size, Size)?, is_one_group: Bool }

type Tree {
  items: List<Item>,
  radius: Distance,
  nodes: List<Node> = [],
  groups: UnionFind = UnionFind.new(),
}

const max_leaf_size = 8

// Adds a node for these items, links those that are near each other, and returns the node's index.
fn Tree.add_node(edit self, start: Size, end: Size) -> Size {
  var bounds = Bounds.at(@items[start].position)
  for item in @items[start..end] { bounds.include(item.position) }

  var node = Node { start, end, bounds, halves: none, is_one_group: false }
  if end - start <= max_leaf_size {
    @link_pairs(node, node)
  } else {
    middle = @split(node)

    // allow(may-not-terminate): each split halves the box's widest side, or else the items.
    (low, high) = (@add_node(start, middle), @add_node(middle, end))
    @link(low, high)
    node.halves = (low, high)
  }

  node.is_one_group = @is_one_group(node)
  @nodes.push(node)
  @nodes.size - 1
}

// Moves the items in the lower half of the node's box to the front, and returns where they end.
fn Tree.split(edit self, node: Node) -> Size {
  axis = node.bounds.widest_axis()
  width = node.bounds.width(axis)
  if width == 0 { return (node.start + node.end) / 2 }

  threshold = along(node.bounds.min, axis) + width / 2
  var middle = node.start
  for at in node.start..node.end {
    if along(@items[at].position, axis) <= threshold {
      @items.swap(at, middle)
      middle += 1
    }
  }

  middle
}

// Links each item of one node to the items of the other that are near it.
fn Tree.link(edit self, first: Size, second: Size) {
  (a, b) = (@nodes[first], @nodes[second])
  if not a.bounds.is_near(b.bounds, @radius) { return }
  if a.is_one_group and b.is_one_group and @group_at(a.start) == @group_at(b.start) { return }

  is_wider = a.bounds.width(a.bounds.widest_axis()) >= b.bounds.width(b.bounds.widest_axis())
  (halves, other) = if a.halves is not none and (is_wider or b.halves is none) {
    (a.halves, second)
  } else {
    (b.halves, first)
  }

  (low, high) = halves else return @link_pairs(a, b)

  // allow(may-not-terminate): each call goes a level down the tree.
  for half in [low, high] { @link(half, other) }
}

fn Tree.link_pairs(edit self, a: Node, b: Node) {
  for one in @items[a.start..a.end] {
    for other in @items[b.start..b.end] {
      if Bounds.at(one.position).is_near(Bounds.at(other.position), @radius) {
        _ = @groups.union(one.index, other.index)
      }
    }
  }
}

fn Tree.is_one_group(edit self, node: Node) -> Bool {
  first = @group_at(node.start)
  for at in node.start + 1..node.end {
    if @group_at(at) != first { return false }
  }

  true
}

fn Tree.group_at(edit self, at: Size) -> Size { @groups.find(@items[at].index) }

// The test of two positions is exact.
pub proof fn near_means_within_the_radius(p: Position, q: Position, radius: Distance) {
  claim Bounds.at(p).is_near(Bounds.at(q), radius) == (squared_distance(p, q) <= radius * radius)
}

// Skipping two boxes that are far apart never separates two positions that are near.
pub proof fn far_boxes_have_no_near_pair(
  a: Bounds,
  b: Bounds,
  p: Position,
  q: Position,
  radius: Distance,
) {
  require a.has(p), b.has(q)
  claim if not a.is_near(b, radius) { squared_distance(p, q) > radius * radius }

  squares_keep_order(a.gap(b, :x), p.x - q.x)
  squares_keep_order(a.gap(b, :y), p.y - q.y)
  squares_keep_order(a.gap(b, :z), p.z - q.z)
}

proof fn squares_keep_order(gap: Int, difference: Int) {
  require 0 <= gap <= max(difference, -difference)
  claim gap * gap <= difference * difference
}

spec fn squared_distance(p: Position, q: Position) -> Int {
  (p.x - q.x) * (p.x - q.x) + (p.y - q.y) * (p.y - q.y) + (p.z - q.z) * (p.z - q.z)
}
