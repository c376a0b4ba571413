// How a night would go. The page draws the paths and scores the tally, so they have to agree.
import ./geometry { Line }
import ./ground { Ground }
import ./night { Tally, has_clear_way, is_fair }
import ./routes { trips_along }
import ./walks { Walk }

// There's a path for each camper, in the order of the pitches.
pub data Forecast { paths: List<Walk>, tally: Tally }

pub fn with_ropes(land: Ground, ropes: [Line]) -> Forecast {
  claim is_fair(result.tally, land, ropes)
  claim result.paths.size == land.pitches.size
  claim every i, path in result.paths {
    path.points == night.camper_routes(land, ropes)[i].points
      and path.trips.size == trips_along(ropes, path.points)
  }

  // Nobody is shown to trip and then scored as safe, or shown a clear path and then scored as hurt.
  claim result.tally.safe == result.paths.count(path => path.trips.is_empty())
  claim every i, path in result.paths {
    path.trips.is_empty() == has_clear_way(land, ropes, land.pitches[i])
  }

  walked = night.camper_routes(land, ropes)
  Forecast {
    paths: walked.map(route => walks.along(route, ropes)),
    tally: night.tally(walked, ropes),
  }
}
