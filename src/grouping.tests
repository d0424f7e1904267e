import math { tau }
import random

// The plain version: it spreads the lowest index along every near pair until nothing changes.
fn group_slowly(positions: [Position], radius: Int) -> List<Size> {
  var labels = List.filled_by<Size>(positions.size, index => index), has_changed = true
  while has_changed {
    has_changed = false
    for i, p in positions {
      for j, q in positions {
        is_near = (p.x - q.x).pow(2) + (p.y - q.y).pow(2) + (p.z - q.z).pow(2) <= radius.pow(2)
        if is_near and labels[j] < labels[i] {
          labels[i] = labels[j]
          has_changed = true
        }
      }
    }
  }

  labels
}

fn on_a_line(xs: [Int]) -> List<Position> { xs.map(x => Position { x, y: 0, z: 0 }) }

test "a chain of near positions is one group, and a longer step starts another" {
  expect group([], 5).is_empty()
  expect group(on_a_line([10, 16, 0, 5, 21]), 5) == [0, 1, 0, 0, 1]
  expect group(on_a_line([7, 8, 7]), 0) == [0, 1, 0]
  expect group(on_a_line([-30_000_000_000, 30_000_000_000]), 1_000_000_000) == [0, 1]
}

type Count = Int where 0 <= it <= 120
type Spread = Int where 1 <= it <= 30
type SmallRadius = Int where 0 <= it <= 8

test "the groups are those of the plain version" (
  seed: u32,
  count: Count,
  spread: Spread,
  radius: SmallRadius,
) {
  var rng = random.new(seed), positions = List<Position>()
  for _ in 0..count {
    positions.push(Position {
      x: rng.below(spread) - 9,
      y: rng.below(spread),
      z: -rng.below(spread),
    })
  }

  expect group(positions, radius) == group_slowly(positions, radius)
}

test "two crowds that are almost near stay apart, without comparing every pair" {
  positions =
    List.filled_by(100_000, i => Position { x: i % 2 * 1_001, y: i / 2 % 200, z: i / 400 })
  labels = group(positions, 1_000)
  for i, label in labels { expect label == i % 2 }
}

// ## Crowds that are almost near everywhere

// A position that's this far from the origin, to the nearest whole numbers, in any direction.
fn on_sphere(edit rng: random.Rng, radius: Int) -> Position {
  (z, angle) = (2.0 * rng.float() - 1.0, tau * rng.float())
  (size, across) = (F64(radius), (1.0 - z * z).sqrt())
  rounded(size * across * angle.cos(), size * across * angle.sin(), size * z)
}

fn rounded(x: F64, y: F64, z: F64) -> Position {
  Position { x: whole(x), y: whole(y), z: whole(z) }
}

fn whole(number: F64) -> Int { number.round().to_int() else panic("it's in range") }

test "a crowd on one spot stays apart from a shell around it, without comparing every pair" {
  var rng = random.new(1)
  positions = List.filled_by(100_000, i => on_sphere(edit rng, i % 2 * 5_002))
  for i, label in group(positions, 5_000) { expect label == i % 2 }
}

// Returns two crowds, at the even and the odd indexes, that are `gap` apart all over. The first
// coats a spot, a rod or a plate, which lies at any angle, and the second is wrapped around it.
fn wrapped_crowds(
  edit rng: random.Rng,
  count: Size,
  dimensions: Int,
  coat: Int,
  gap: Int,
) -> List<Position> {
  rotation = geometry.Rotation { w: 100, x: rng.below(200), y: rng.below(200), z: rng.below(200) }
  tilt = geometry.Pose { position: geometry.Point { x: 0, y: 0, z: 0 }, rotation }
  (length, width) = (if dimensions >= 1 { 300 } else { 0 }, if dimensions >= 2 { 300 } else { 0 })
  List.filled_by(count, i => {
    // Go toward any far point, from the part of the core that's nearest to it.
    far = on_sphere(edit rng, 400)
    core = Position { x: far.x.clamp(-length, length), y: far.y.clamp(-width, width), z: 0 }
    height = F64(far.z) + 0.5  // never 0, so that there's always a way out
    (x, y) = (F64(far.x - core.x), F64(far.y - core.y))
    scale = F64(coat + i % 2 * gap) / (x * x + y * y + height * height).sqrt()
    out = rounded(x * scale, y * scale, height * scale)
    tilt.apply(Position { x: core.x + out.x, y: core.y + out.y, z: out.z })
  })
}

// Comparing every pair would take this far past its time limit.
test "crowds of any shape and angle that are almost near stay apart, in good time" {
  (dimensions, coat, radius) = (each(0..=2), each(0, 100), each(5_000, 1_000_000))
  var rng = random.new(u64(dimensions + coat + radius))

  // Rounding can bring two positions up to 3.5 closer.
  positions = wrapped_crowds(edit rng, 100_000, dimensions, coat, radius + 4)
  for i, label in group(positions, radius) { expect label == i % 2 }
}
