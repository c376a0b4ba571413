import time { Date }
import ./camp { Camp }
import ./ground
import ./night
import ./sites
import ./warden

const new_year = Date.of(2027, 1, 1) else panic("that's a date")

test "each day's site has new pegs, and can be won with three stars" {
  set_time_limit(120s)
  site = site_for(new_year.plus_days(each(0..60)) else panic("that's a date"))
  expect sites.tour.all(other => other.ground.pegs != site.ground.pegs)

  var standing = Camp(site.ground)
  for pitch in 0..site.ground.pitches.size {
    expect standing.pitch(pitch, warden.search(standing, pitch, names, patience) else "")
  }

  tally = night.tally(night.camper_routes(site.ground, standing.ropes()), standing.ropes())
  expect tally.stars(site.par) == 3
}

test "a day always has the same site" {
  expect site_for(new_year) == site_for(new_year)
  expect site_for(new_year).id == "wild-2027-01-01"
}

test "turning a site over swaps east and west" {
  land = ground.read("A . . . B\n =>=   *\n. . C . .\n ~ # @ w\n. . . . .")
  expect turned_over(land) == ground.read("B . . . A\n *   =<=\n. . C . .\n w @ # ~\n. . . . .")
}
