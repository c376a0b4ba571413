// How campers find their way to the washroom.
import ./geometry { Line, Meeting, Point, meet_at }
import ./ground { Direction, moved }

part proofs/routes

// The points that a camper passes, from first to last, and how often they touch a rope.
pub data Route { points: List<Point>, trips: Int }

// A step goes to the next square to the north, east, south or west.
pub spec fn is_step(from: Point, to: Point) -> Bool {
  (from.x == to.x and (from.y - to.y).abs() == 2) or (from.y == to.y and (from.x - to.x).abs() == 2)
}

// Whether these squares lead over the lawn, a step at a time, and end at `goal`.
pub spec fn is_walk(lawn: Set<Point>, squares: [Point], goal: Point) -> Bool {
  if squares.size <= 1 { return squares == [goal] }
  lawn.has(squares[0]) and is_step(squares[0], squares[1]) and is_walk(lawn, squares[1..], goal)
}

// Whether no rope has any place in common with the line through these points.
pub spec fn touches_no_rope(ropes: [Line], points: [Point]) -> Bool {
  every i in 1..points.size {
    every rope in ropes {
      every at: Meeting {
        not meet_at(rope, Line { from: points[i - 1], to: points[i] }, at)
      }
    }
  }
}

pub spec fn trips_along(ropes: [Line], points: [Point]) -> Int {
  claim result >= 0
  claim (result == 0) == touches_no_rope(ropes, points)

  if points.size <= 1 { return 0 }
  trips_between(ropes, points[0], points[1]) + trips_along(ropes, points[1..])
}

pub fn trips_between(ropes: [Line], from: Point, to: Point) -> Int {
  ropes.count(rope => rope.touches(Line { from, to }))
}

// Fewer trips always win, and the number of points only breaks a tie.
pub spec fn is_no_worse(route: Route, trips: Int, points: Int) -> Bool {
  route.trips < trips or (route.trips == trips and route.points.size <= points)
}

pub spec fn is_route_from(
  lawn: Set<Point>,
  ropes: [Line],
  goal: Point,
  start: Point,
  route: Route,
) -> Bool {
  is_walk(lawn, route.points, goal)
    and route.points[0] == start
    and route.trips == trips_along(ropes, route.points)
}

// The best route to `goal` from every square that has one.
pub fn best_routes(lawn: Set<Point>, ropes: [Line], goal: Point) -> Map<Point, Route> {
  claim every start, route in result { is_route_from(lawn, ropes, goal, start, route) }

  // Take any walk at all. A camper who starts where it does has a route that's at least as good.
  claim every walk: List<Point> {
    if is_walk(lawn, walk, goal) {
      result.get(walk[0]) is some(route) and is_no_worse(route, trips_along(ropes, walk), walk.size)
    }
  }

  var best = Map<Point, Route>()
  best[goal] = Route { points: [goal], trips: 0 }

  // These squares have a better route than their neighbors have heard of.
  var waiting: List<Point> = [goal]
  while not waiting.is_empty() {
    invariant best.get(goal) is some(last) and is_no_worse(last, 0, 1)
    invariant every start, route in best { is_route_from(lawn, ropes, goal, start, route) }
    invariant every square in waiting { best.has(square) }
    invariant every square, route in best {
      waiting.has(square) or is_passed_on(lawn, ropes, best, square, route)
    }

    square = waiting.remove(0)
    route = copy best[square]

    // Every route that's offered below is one step onto this one.
    prove is_route_from(lawn, ropes, goal, square, route)
    offer(edit best, edit waiting, lawn, ropes, moved(square, :north, 2), route)
    offer(edit best, edit waiting, lawn, ropes, moved(square, :east, 2), route)
    offer(edit best, edit waiting, lawn, ropes, moved(square, :south, 2), route)
    offer(edit best, edit waiting, lawn, ropes, moved(square, :west, 2), route)
  }

  prove every walk: List<Point> {
    if is_walk(lawn, walk, goal) {
      best.get(walk[0]) is some(route) and is_no_worse(route, trips_along(ropes, walk), walk.size)
    }
  } by {
    no_walk_is_better(lawn, ropes, goal, best, walk)
  }

  best
}

// Gives `start` the route that steps onto `onward` and follows it, if that beats the one it has.
fn offer(
  edit best: Map<Point, Route>,
  edit waiting: List<Point>,
  lawn: Set<Point>,
  ropes: [Line],
  start: Point,
  onward: Route,
) {
  if not lawn.has(start) { return }
  trips = trips_between(ropes, start, onward.points[0]) + onward.trips
  if best.get(start) is some(known)
      and (known.trips, known.points.size) <= (trips, onward.points.size + 1) {
    return
  }

  best[start] = Route { points: [start] + onward.points, trips }
  waiting.push(start)
}
