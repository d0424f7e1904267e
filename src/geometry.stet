// Points and rigid motions, in whole numbers only. So whether a pin is in a region never depends on
// floating-point error, and a piece that's moved back puts its pins just where they were.
import json { Json }

pub const max_coordinate = 1_000_000_000

pub type Coordinate = Int where -max_coordinate <= it <= max_coordinate
pub type Distance = Int where 0 <= it <= max_coordinate

// A point as someone gives it: on a fragment, or as the offset of a piece.
pub data Point is Json { x: Coordinate, y: Coordinate, z: Coordinate }

// Where a point ends up, which may be beyond the range of a Coordinate.
pub data Position is Json { x: Int, y: Int, z: Int }

pub fn Point.position(self) -> Position { Position { x: @x, y: @y, z: @z } }

// A quaternion of any length, so that every rotation has a close match in whole numbers. To turn by
// an angle a around a unit axis u, scale (cos a/2, u sin a/2) up and round it.
pub data Rotation is Json { w: Coordinate, x: Coordinate, y: Coordinate, z: Coordinate }
  where w != 0 or x != 0 or y != 0 or z != 0, "can't be all zeros"

// How a piece sits in what holds it. It's turned around its own origin, and then shifted.
pub data Pose { position: Point, rotation: Rotation }

// Returns where a point of the piece is in what holds the piece, to the nearest whole numbers.
pub fn Pose.apply(self, point: Position) -> Position {
  spec exact = turned(@rotation, point)
  spec scale = norm(@rotation)
  claim is_nearest(result.x - @position.x, exact.x, scale)
  claim is_nearest(result.y - @position.y, exact.y, scale)
  claim is_nearest(result.z - @position.z, exact.z, scale)

  Rotation { w, x, y, z } = @rotation
  (ww, xx, yy, zz) = (w * w, x * x, y * y, z * z)
  divisor = ww + xx + yy + zz
  turned_x = dot(ww + xx - yy - zz, 2 * (x * y - w * z), 2 * (x * z + w * y), point)
  turned_y = dot(2 * (x * y + w * z), ww - xx + yy - zz, 2 * (y * z - w * x), point)
  turned_z = dot(2 * (x * z - w * y), 2 * (y * z + w * x), ww - xx - yy + zz, point)
  Position {
    x: divide_to_nearest(turned_x, divisor) + @position.x,
    y: divide_to_nearest(turned_y, divisor) + @position.y,
    z: divide_to_nearest(turned_z, divisor) + @position.z,
  }
}

fn dot(x: Int, y: Int, z: Int, point: Position) -> i128 {
  i128(x) * point.x + i128(y) * point.y + i128(z) * point.z
}

fn divide_to_nearest(dividend: i128, divisor: Int) -> Int {
  require divisor > 0
  claim is_nearest(result, dividend, divisor)

  Int((2 * dividend + divisor).floor_div(2 * i128(divisor)))
}

// Carries a point of a fragment into a reconstruction. `poses` has the fragment's own pose, and
// then that of each assembly around it, from the inside out.
pub fn carry(point: Point, poses: [Pose]) -> Position {
  claim result == carried(point, poses)

  var position = point.position()
  for done, pose in poses {
    invariant position == carried(point, poses[..done])

    position = pose.apply(position)
  }

  position
}

pub spec fn carried(point: Point, poses: [Pose]) -> Position {
  outermost = poses.last() else return Position { x: point.x, y: point.y, z: point.z }
  outermost.apply(carried(point, poses[..poses.size - 1]))
}

// Whether `whole` is dividend / divisor, rounded to the nearest whole number. A half goes up.
spec fn is_nearest(whole: Int, dividend: Int, divisor: Int) -> Bool {
  -divisor < 2 * (whole * divisor - dividend) <= divisor
}

spec data Quaternion { w: Int, x: Int, y: Int, z: Int }

spec fn product(a: Quaternion, b: Quaternion) -> Quaternion {
  Quaternion {
    w: a.w * b.w - a.x * b.x - a.y * b.y - a.z * b.z,
    x: a.w * b.x + a.x * b.w + a.y * b.z - a.z * b.y,
    y: a.w * b.y - a.x * b.z + a.y * b.w + a.z * b.x,
    z: a.w * b.z + a.x * b.y - a.y * b.x + a.z * b.w,
  }
}

spec fn norm(q: Rotation) -> Int { q.w * q.w + q.x * q.x + q.y * q.y + q.z * q.z }

// The textbook's q p q*, which is the turned point, scaled up by `norm(q)`.
spec fn turned(q: Rotation, p: Position) -> Quaternion {
  left = product(
    Quaternion { w: q.w, x: q.x, y: q.y, z: q.z },
    Quaternion { w: 0, x: p.x, y: p.y, z: p.z },
  )

  product(left, Quaternion { w: q.w, x: -q.x, y: -q.y, z: -q.z })
}

// Before rounding, no rotation stretches or shrinks a fragment.
pub proof fn turning_keeps_lengths(q: Rotation, p: Position) {
  spec t = turned(q, p)
  claim t.x * t.x + t.y * t.y + t.z * t.z == norm(q) * norm(q) * (p.x * p.x + p.y * p.y + p.z * p.z)
}
