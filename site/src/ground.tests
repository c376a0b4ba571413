import ./geometry { Point }

const small = read("""
  A . . . B
   =>=   *
  . . C . .
   ~ # @ w
  . . . . .
  """)

test "a map gives the size, the pegs and the pitches" {
  expect (small.columns, small.rows) == (4, 2)
  expect small.pegs.values() == ['A', 'B', 'C']
  expect small.pegs.get(Point { x: 4, y: 2 }) == 'C'
  expect small.pitches == [Pitch { center: Point { x: 2, y: 1 }, facing: :east }]
  expect small.pitches[0].doormat() == Point { x: 5, y: 1 }
}

test "only the lawn and the doormats can be walked on" {
  expect small.washroom == Point { x: 5, y: 3 }
  expect small.lawn == Set.of([Point { x: 5, y: 1 }, Point { x: 5, y: 3 }])
  expect small.obstacles.values() == [:canvas, :canvas, :tree, :pond, :hedge, :hut]
}

test "each arrow points to its door" {
  ground = read("^>v<")
  expect ground.pitches.map(pitch => pitch.facing) == [:north, :east, :south, :west]
  doormats = ground.pitches.map(pitch => (pitch.doormat().x, pitch.doormat().y))
  expect doormats == [(0, -3), (4, 0), (2, 3), (0, 0)]
}
