import ./geometry { Coordinate, Line, Point }
import ./ground

// The washroom's doormat is at (7, 1).
const field = ground.read("""
  . . . . .
         @
  . . . . .
  
  . . . . .
       ~ ~
  . . . . .
     ~
  . . . . .
  """)

fn at(x: Coordinate, y: Coordinate) -> Point { Point { x, y } }

fn route_from(start: Point, ropes: [Line]) -> Route? {
  best_routes(field.lawn, ropes, field.washroom).get(start)
}

test "with no ropes, a camper takes the shortest way" {
  expect route_from(at(1, 1), [])
    == Route { points: [at(1, 1), at(3, 1), at(5, 1), at(7, 1)], trips: 0 }
}

test "a camper goes the long way round a rope" {
  route = route_from(at(3, 1), [Line { from: at(4, 0), to: at(4, 2) }])
  expect route == Route { points: [at(3, 1), at(3, 3), at(5, 3), at(5, 1), at(7, 1)], trips: 0 }
    or route == Route { points: [at(3, 1), at(3, 3), at(5, 3), at(7, 3), at(7, 1)], trips: 0 }
}

test "a camper who has to trip goes over one rope and not two" {
  ropes = [Line { from: at(4, 0), to: at(4, 2) }, Line { from: at(4, 0), to: at(4, 4) }]
  expect route_from(at(3, 1), ropes)?.trips == 1
  expect route_from(at(3, 1), ropes)?.points.size == 5
}

test "nobody crosses water, or squeezes between two corners of it" {
  expect route_from(at(5, 7), []) is none
  expect route_from(at(5, 5), []) is none
}

test "the washroom's own doormat is no walk at all" {
  expect route_from(at(7, 1), []) == Route { points: [at(7, 1)], trips: 0 }
}

test "crossing the same rope twice counts twice" {
  bend = ground.read(". . .\n @\n. . .\n ~\n. . .\n\n. . .")
  rope = Line { from: at(2, 0), to: at(2, 6) }
  expect best_routes(bend.lawn, [rope], bend.washroom).get(at(1, 5))?.trips == 2
}
