import random
import ./geometry { Line, Point }
import ./ground { Pitch }
import ./helpers/grid { every_rope }
import ./routes
import ./sites
import ./walks { Spot }

// How far a point is ahead of a tent's center, and how far to one side.
fn seen_from(place: Pitch, at: Point) -> (Int, Int) {
  (east, south) = (at.x - place.center.x, at.y - place.center.y)
  (dx, dy) = (place.facing.dx, place.facing.dy)
  (east * dx + south * dy, south * dx - east * dy)
}

// A plain model. The door is 2 units ahead of the center, and the middle of the doormat is 3.
fn is_across_the_door(rope: Line, place: Pitch) -> Bool {
  (from_ahead, from_aside) = seen_from(place, rope.from)
  (to_ahead, to_aside) = seen_from(place, rope.to)
  if from_aside * to_aside > 0 { return false }
  2.0 <= F64(from_ahead * to_aside - to_ahead * from_aside) / F64(to_aside - from_aside) <= 3.0
}

fn is_on(rope: Line, spot: Spot) -> Bool {
  (from, to) = (rope.from, rope.to)
  length = F64(to.x - from.x).hypot(F64(to.y - from.y))
  there = (spot.x - F64(from.x)).hypot(spot.y - F64(from.y))
  onward = (spot.x - F64(to.x)).hypot(spot.y - F64(to.y))
  there + onward - length < 1e-9
}

// Returns how many of the trips were at a door.
fn expect_trips_from_the_doors(land: Ground, ropes: [Line]) -> Int {
  outlook = with_ropes(land, ropes)
  from_the_mat = routes.best_routes(land.lawn, ropes, land.washroom)
  var at_doors = 0
  for i, place in land.pitches {
    path = outlook.paths[i]
    at_this_door = ropes.count(rope => is_across_the_door(rope, place))
    expect path.trips.size == at_this_door + from_the_mat[place.doormat()].trips
    expect path.trips.all(trip => ropes.any(rope => is_on(rope, path.spot_at(trip))))
    expect path.pose_at(path.seconds() + 0.01).falls == path.trips.size
    at_doors += at_this_door
  }

  at_doors
}

test "any rope on the tour is one trip for each door that it touches, with a cross on the rope" {
  set_time_limit(120s)
  var at_doors = 0
  for site in sites.tour {
    for rope in every_rope(site.ground) {
      at_doors += expect_trips_from_the_doors(site.ground, [rope])
    }
  }

  expect at_doors > 0
}

test "trips at a door add up, with each other and with those on the lawn" (seed: u16) {
  var rng = random.new(seed)
  land = sites.tour[rng.below(sites.tour.size)].ground
  var ropes = every_rope(land)
  rng.shuffle(edit ropes)
  _ = expect_trips_from_the_doors(land, ropes[..rng.below(30)])
}
