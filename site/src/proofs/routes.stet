// Why the search in `best_routes` can't miss a better walk.
part of routes

// Whether no neighbor of `square` would gain by stepping onto it and following its route.
spec fn is_passed_on(
  lawn: Set<Point>,
  ropes: [Line],
  best: Map<Point, Route>,
  square: Point,
  route: Route,
) -> Bool {
  every neighbor in lawn {
    if is_step(neighbor, square) {
      best.get(neighbor) is some(known)
        and is_no_worse(
          known,
          trips_between(ropes, neighbor, square) + route.trips,
          route.points.size + 1,
        )
    }
  }
}

// Once every route has been passed on, it's enough to follow a walk back from the goal.
proof fn no_walk_is_better(
  lawn: Set<Point>,
  ropes: [Line],
  goal: Point,
  best: Map<Point, Route>,
  walk: [Point],
) {
  require best.get(goal) is some(last) and is_no_worse(last, 0, 1)
  require every square, route in best { is_passed_on(lawn, ropes, best, square, route) }
  require is_walk(lawn, walk, goal)
  claim best.get(walk[0]) is some(route) and is_no_worse(route, trips_along(ropes, walk), walk.size)

  if walk.size > 1 { no_walk_is_better(lawn, ropes, goal, best, walk[1..]) }
}
