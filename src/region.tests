test "a box has its faces and corners, and nothing beyond them" {
  box = Region.box(Cuboid { min: Spot { x: 0, y: 10, z: 20 }, max: Spot { x: 1, y: 11, z: 20 } })
  (x, y, z) = (each(-1..3), each(9..13), each(19..22))
  expect box.contains(Position { x, y, z }) == (x is 0 | 1 and y is 10 | 11 and z == 20)
}

test "a huge sphere's surface is exact" {
  unit = 10_000_000_000
  sphere = Region.sphere(Sphere { center: Spot { x: 0, y: 0, z: -1 }, radius: 5 * unit })
  expect sphere.contains(Position { x: 3 * unit, y: -4 * unit, z: -1 })
  expect not sphere.contains(Position { x: 3 * unit, y: -4 * unit, z: 0 })
}
