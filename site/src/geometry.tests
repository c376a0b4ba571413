const origin = Point { x: 0, y: 0 }

fn points(pairs: [(Coordinate, Coordinate)]) -> List<Point> {
  pairs.map(((x, y)) => Point { x, y })
}

fn line(x: Coordinate, y: Coordinate, to_x: Coordinate, to_y: Coordinate) -> Line {
  Line { from: Point { x, y }, to: Point { x: to_x, y: to_y } }
}

test "three pegs can enclose the center, in either order" {
  expect encloses(points([(0, -3), (4, 1), (-2, 3)]), origin)
  expect encloses(points([(-2, 3), (4, 1), (0, -3)]), origin)
}

test "pegs that are all on one side don't" {
  expect not encloses(points([(1, -5), (6, 0), (1, 5), (3, 3)]), origin)
}

test "a center on the edge of the pegs' outline isn't enclosed" {
  expect not encloses(points([(0, -3), (0, 3), (4, 1)]), origin)
}

test "fewer than three pegs enclose nothing" {
  expect not encloses([], origin)
  expect not encloses(points([(2, 1)]), origin)
  expect not encloses(points([(2, 1), (-2, -1)]), origin)
}

test "a rope touches a step that it passes through, but not one that it stops short of" {
  step = line(3, -1, 3, 1)
  expect line(0, 0, 4, 1).touches(step) and step.touches(line(0, 0, 4, 1))
  expect not line(0, 0, 2, 0).touches(step)
  expect not line(0, 0, 4, 3).touches(step)
}

test "lines touch if an end of one is on the other, or if they lie along each other" {
  step = line(3, -1, 3, 1)
  for other in [line(0, 0, 3, 0), line(0, 1, 6, 1), line(3, 0, 3, 4), line(3, 0, 3, 0), step] {
    expect other.touches(step) and step.touches(other)
  }
}

test "lines that are in line with each other, with a gap between them, don't touch" {
  expect not line(3, -1, 3, 1).touches(line(3, 2, 3, 4))
  expect not line(0, 0, 2, 1).touches(line(4, 2, 6, 3))
}

test "lines across the whole of the ground touch, however narrowly" {
  diagonal = line(-1000, -1000, 1000, 1000)
  expect diagonal.touches(line(-1000, -999, 1000, 999))
  expect not diagonal.touches(line(-1000, -999, 999, 1000))
}

expect distance_squared(Point { x: 1, y: -2 }, Point { x: 4, y: 2 }) == 25

// Three east and three south is nearer than five east, though it's more steps.
expect distance_squared(origin, Point { x: 3, y: 3 })
  < distance_squared(origin, Point { x: 5, y: 0 })
