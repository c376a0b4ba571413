// Who gets to the washroom, and what that's worth.
import ./geometry { Line, Point }
import ./ground { Ground, Pitch }
import ./routes { Route, is_no_worse, is_walk, touches_no_rope, trips_along }

pub const points_per_camper = 100
pub const points_per_rope = 10

pub type Stars = Int where 0 <= it <= 3

// How many campers set out, how many never tripped, and how many ropes there were.
pub data Tally { campers: Size, safe: Size, ropes: Size } where safe <= campers

// The route from each tent's door, in the order of the pitches.
pub fn camper_routes(ground: Ground, ropes: [Line]) -> List<Route> {
  claim result.size == ground.pitches.size
  claim every i, route in result {
    is_way_from(ground, ground.pitches[i], route.points)
      and route.trips == trips_along(ropes, route.points)
  }

  // Nobody trips more than they have to, or walks further than they must to trip that little.
  claim every i, route in result {
    every way: List<Point> {
      if is_way_from(ground, ground.pitches[i], way) {
        is_no_worse(route, trips_along(ropes, way), way.size)
      }
    }
  }

  claim every i, route in result {
    (route.trips == 0) == has_clear_way(ground, ropes, ground.pitches[i])
  }

  best = routes.best_routes(ground.lawn, ropes, ground.washroom)
  ground.pitches.map(pitch => {
    onward = best.get(pitch.doormat()) else panic("a map has walled a tent in")
    Route {
      points: [pitch.door()] + onward.points,
      trips: routes.trips_between(ropes, pitch.door(), pitch.doormat()) + onward.trips,
    }
  })
}

// Whether these points lead from a door straight to its doormat, and on to the washroom's.
pub spec fn is_way_from(ground: Ground, pitch: Pitch, way: [Point]) -> Bool {
  way.size >= 2
    and way[0] == pitch.door()
    and way[1] == pitch.doormat()
    and is_walk(ground.lawn, way[1..], ground.washroom)
}

// Whether there's any way at all from this door to the washroom that touches no rope.
pub spec fn has_clear_way(ground: Ground, ropes: [Line], pitch: Pitch) -> Bool {
  any way: List<Point> {
    is_way_from(ground, pitch, way) and touches_no_rope(ropes, way)
  }
}

// What a night with these ropes has to come to, however the campers find their way.
pub spec fn is_fair(counted: Tally, ground: Ground, ropes: [Line]) -> Bool {
  counted.campers == ground.pitches.size
    and counted.safe == ground.pitches.count(pitch => has_clear_way(ground, ropes, pitch))
    and counted.ropes == ropes.size
}

pub fn tally(walked: [Route], ropes: [Line]) -> Tally {
  claim result.campers == walked.size and result.ropes == ropes.size
  claim result.safe == walked.count(route => route.trips == 0)

  Tally { campers: walked.size, safe: walked.count(route => route.trips == 0), ropes: ropes.size }
}

pub fn Tally.is_quiet(self) -> Bool { @safe == @campers }

// Long names only pay on a night when nobody trips.
pub fn Tally.bonus(self) -> Int {
  if @is_quiet() { @ropes * points_per_rope } else { 0 }
}

pub fn Tally.score(self) -> Int {
  claim result == 100 * @safe + if @safe == @campers { 10 * @ropes } else { 0 }

  @safe * points_per_camper + @bonus()
}

// `par` is how many ropes the third star takes. If there's none yet, a quiet night sets it.
pub fn Tally.stars(self, par: Int?) -> Stars {
  claim (result >= 1) == (@safe >= @campers - @safe)
  claim (result >= 2) == (@safe == @campers)
  claim (result == 3) == (@safe == @campers and if par is some(needed) { @ropes >= needed })

  if @is_quiet() {
    return if par is some(needed) and @ropes < needed { 2 } else { 3 }
  }

  if @safe * 2 >= @campers { 1 } else { 0 }
}

// It never pays to trip a camper, however long the names that do it.
pub proof fn safety_comes_first(careful: Tally, careless: Tally, par: Int?) {
  require careful.campers == careless.campers and careful.safe > careless.safe
  claim careful.score() > careless.score()
  claim careful.stars(par) >= careless.stars(par)
}
