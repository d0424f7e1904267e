fn pose(x: Coordinate, y: Coordinate, z: Coordinate, rotation: Rotation) -> Pose {
  Pose { position: Point { x, y, z }, rotation }
}

const unturned = Rotation { w: 1, x: 0, y: 0, z: 0 }
const quarter_around_z = Rotation { w: 1, x: 0, y: 0, z: 1 }
const sample = Point { x: 1, y: 2, z: 3 }

test "quarter turns follow the right-hand rule" {
  around_x = Rotation { w: 1, x: 1, y: 0, z: 0 }
  around_y = Rotation { w: 7, x: 0, y: 7, z: 0 }
  expect carry(sample, [pose(0, 0, 0, around_x)]) == Position { x: 1, y: -3, z: 2 }
  expect carry(sample, [pose(0, 0, 0, around_y)]) == Position { x: 3, y: 2, z: -1 }
  expect carry(sample, [pose(0, 0, 0, quarter_around_z)]) == Position { x: -2, y: 1, z: 3 }
}

test "a turn of 30 degrees lands on the nearest whole point" {
  rotation = Rotation { w: 965_926, x: 0, y: 0, z: 258_819 }
  turned_point = carry(Point { x: -1_000, y: 0, z: 5 }, [pose(0, 0, 0, rotation)])
  expect turned_point == Position { x: -866, y: -500, z: 5 }
}

test "an assembly turns the offsets of the pieces within it" {
  poses = [pose(10, 0, 0, unturned), pose(0, 0, 100, quarter_around_z)]
  expect carry(sample, poses) == Position { x: -2, y: 11, z: 103 }
}

test "a piece that isn't turned is only shifted" (point: Point, by: Point) {
  expect carry(point, [Pose { position: by, rotation: unturned }])
    == Position { x: point.x + by.x, y: point.y + by.y, z: point.z + by.z }
}

test "the largest numbers don't overflow, even 16 levels deep" {
  far = each(-max_coordinate, max_coordinate)
  rotation = Rotation { w: max_coordinate, x: far, y: far, z: far }
  position = carry(Point { x: far, y: far, z: far }, [pose(far, far, far, rotation); 16])
  expect position == Position { x: 17 * far, y: 17 * far, z: 17 * far }
}
