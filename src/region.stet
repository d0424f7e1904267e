// The parts of a reconstruction that can be watched.
import json { Json }
import ./geometry { Position }

// Assemblies can carry a pin some 30 times as far as a Coordinate reaches. A region can go further.
const max_reach = 100_000_000_000

pub type Reach = Int where -max_reach <= it <= max_reach
pub type Radius = Int where 0 <= it <= max_reach

pub data Spot { x: Reach, y: Reach, z: Reach }

// Its edges run along the reconstruction's axes.
pub data Cuboid { min: Spot, max: Spot }
  where min.x <= max.x and min.y <= max.y and min.z <= max.z, "min can't be above max"

pub data Sphere { center: Spot, radius: Radius }

pub type Region = box(Cuboid) | sphere(Sphere)
pub Region is Json { tag = :member("shape") }

// A point on the surface is inside.
pub fn Region.contains(self, point: Position) -> Bool {
  claim result == is_inside(self, point)
  claim result == @has(point)

  match self {
    :box(Cuboid { min: low, max: high }) => {
      low.x <= point.x <= high.x and low.y <= point.y <= high.y and low.z <= point.z <= high.z
    }
    :sphere(Sphere { center, radius }) => {
      (x, y, z) = (i128(point.x - center.x), i128(point.y - center.y), i128(point.z - center.z))
      x * x + y * y + z * z <= i128(radius) * radius
    }
  }
}

pub type Crossing = entered | left | neither

// A position is none while the pin isn't in the reconstruction.
pub fn Region.crossing(self, before: Position?, after: Position?) -> Crossing {
  claim (result is :entered) == (@has(after) and not @has(before))
  claim (result is :left) == (@has(before) and not @has(after))

  match (before is some(start) and @contains(start), after is some(end) and @contains(end)) {
    (false, true) => :entered
    (true, false) => :left
    (false, false) | (true, true) => :neither
  }
}

pub spec fn Region.has(self, position: Position?) -> Bool {
  opaque

  position is some(known) and is_inside(self, known)
}

spec fn is_inside(region: Region, p: Position) -> Bool {
  match region {
    :box(box) => is_between(p.x, box.min.x, box.max.x)
      and is_between(p.y, box.min.y, box.max.y)
      and is_between(p.z, box.min.z, box.max.z)
    :sphere(Sphere { center: c, radius }) =>
      square(p.x - c.x) + square(p.y - c.y) + square(p.z - c.z) <= square(radius)
  }
}

spec fn is_between(n: Int, low: Int, high: Int) -> Bool { not (n < low or n > high) }
spec fn square(n: Int) -> Int { n * n }
