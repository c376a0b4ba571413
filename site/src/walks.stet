// A route as it's acted out: where along it a camper trips, and where they are at each moment.
import math { tau }
import ./geometry { Line, Point, distance_squared, turn }
import ./routes { Route, trips_along }

const steps_a_second = 2.8
const seconds_on_the_ground = 1.1

// A place on the ground that needn't be on the grid.
pub data Spot { x: F64, y: F64 }

// `trips` has how many steps along the route each rope lies, in order. From a door to its doormat
// is half a step.
pub data Walk { points: List<Point>, trips: List<F64> }

pub type Stage = asleep | walking | fallen | arrived

// `heading` is in degrees clockwise from east, and `falls` counts the trips so far.
pub data Pose { stage: Stage, spot: Spot, heading: F64, falls: Int }

pub fn along(route: Route, ropes: [Line]) -> Walk {
  claim result.points == route.points
  claim result.trips.size == trips_along(ropes, route.points)

  var trips = List<F64>(), taken = 0.0
  for i in 1..route.points.size {
    // The trips so far, and those still ahead, make up the route's.
    invariant trips.size + trips_along(ropes, route.points[i - 1..])
      == trips_along(ropes, route.points)

    step = Line { from: route.points[i - 1], to: route.points[i] }
    spec earlier = trips.size
    for at, rope in ropes {
      invariant trips.size == earlier + ropes[..at].count(passed => passed.touches(step))

      if rope.touches(step) { trips.push(taken + part_before(rope, step) * steps_in(step)) }
    }

    taken += steps_in(step)
  }

  Walk { points: route.points, trips: trips.sorted() }
}

// How much of a step is taken before it meets a rope that touches it.
fn part_before(rope: Line, step: Line) -> F64 {
  (before, after) = (turn(rope.from, rope.to, step.from), turn(rope.from, rope.to, step.to))
  F64(before) / F64(before - after)
}

fn steps_in(line: Line) -> F64 { F64(distance_squared(line.from, line.to)).sqrt() / 2.0 }

fn Walk.leg(self, i: Int) -> Line { Line { from: @points[i], to: @points[i + 1] } }

fn Walk.steps(self) -> F64 {
  var steps = 0.0
  for i in 0..@points.size - 1 { steps += steps_in(@leg(i)) }
  steps
}

pub fn Walk.seconds(self) -> F64 {
  @steps() / steps_a_second + F64(@trips.size) * seconds_on_the_ground
}

// The leg that's under way once this many steps have been taken, and how much of it is done.
fn Walk.leg_at(self, steps: F64) -> (Line, F64) {
  var left = steps, leg = Line { from: @points[0], to: @points[0] }
  for i in 0..@points.size - 1 {
    leg = @leg(i)
    if left < steps_in(leg) { return (leg, left / steps_in(leg)) }
    left -= steps_in(leg)
  }

  (leg, 1.0)
}

pub fn Walk.spot_at(self, steps: F64) -> Spot {
  (Line { from, to }, part) = @leg_at(steps)
  Spot { x: F64(from.x) + F64(to.x - from.x) * part, y: F64(from.y) + F64(to.y - from.y) * part }
}

// `seconds` is the time since the camper set out, and is negative before that.
pub fn Walk.pose_at(self, seconds: F64) -> Pose {
  // By the time that a camper arrives, they've fallen once at each trip.
  claim 0 <= result.falls <= @trips.size
  claim if result.stage == :arrived { result.falls == @trips.size }

  if seconds < 0.0 { return @pose(:asleep, 0.0, 0) }
  var on_foot = seconds, falls = 0
  for trip in @trips {
    since_tripping = on_foot - trip / steps_a_second
    if since_tripping < 0.0 { return @pose(:walking, on_foot * steps_a_second, falls) }
    falls += 1
    if since_tripping < seconds_on_the_ground { return @pose(:fallen, trip, falls) }
    on_foot -= seconds_on_the_ground
  }

  steps = on_foot * steps_a_second
  if steps >= @steps() { @pose(:arrived, @steps(), falls) } else { @pose(:walking, steps, falls) }
}

fn Walk.pose(self, stage: Stage, steps: F64, falls: Int) -> Pose {
  (Line { from, to }, _) = @leg_at(steps)
  heading = F64(to.y - from.y).atan2(F64(to.x - from.x)) * 360.0 / tau
  Pose { stage, spot: @spot_at(steps), heading, falls }
}
