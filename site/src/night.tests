import ./geometry { Line, Point }
import ./ground

test "a rope across a lane trips only the camper who has to use it" {
  lane = ground.read(". . . . . . . . .\n =>=     @   =<=\n. . . . . . . . .")
  ropes = [Line { from: Point { x: 6, y: 0 }, to: Point { x: 6, y: 2 } }]
  walked = camper_routes(lane, ropes)
  expect walked.map(route => (route.points.size, route.trips)) == [(4, 1), (3, 0)]
  expect tally(walked, ropes) == Tally { campers: 2, safe: 1, ropes: 1 }
}

test "ropes add to the score only when nobody trips" {
  expect Tally { campers: 4, safe: 4, ropes: 17 }.score() == 570
  expect Tally { campers: 4, safe: 3, ropes: 30 }.score() == 300
  expect Tally { campers: 4, safe: 0, ropes: 30 }.score() == 0
}

test "the stars are for half of the campers, all of them, and par" {
  expect [0, 1, 2, 3, 4].map(safe => Tally { campers: 4, safe, ropes: 19 }.stars(20))
    == [0, 0, 1, 1, 2]
  expect Tally { campers: 4, safe: 4, ropes: 20 }.stars(20) == 3
  expect Tally { campers: 3, safe: 1, ropes: 20 }.stars(20) == 0
}
