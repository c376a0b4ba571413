import time { Date }
import ./camp { Camp }
import ./ground
import ./helpers/grid { expect_on_the_grid, expect_ties_go_to }
import ./night
import ./sites
import ./warden

const new_year = Date.of(2027, 1, 1) else panic("that's a date")

fn day(number: Int) -> Date { new_year.plus_days(number) else panic("that's a date") }

test "each day's site has new pegs, and can be won with three stars" {
  set_time_limit(120s)
  site = site_for(day(each(0..60)))
  expect sites.tour.all(other => other.ground.pegs != site.ground.pegs)
  expect_on_the_grid(site.ground)

  var standing = Camp(site.ground)
  for pitch in 0..site.ground.pitches.size {
    expect standing.pitch(pitch, warden.search(standing, pitch, warden.par_names, patience) else "")
  }

  tally = night.tally(night.camper_routes(site.ground, standing.ropes()), standing.ropes())
  expect tally.stars(site.par) == 3
}

test "the warden has a first name for Ada on 5 March 2028" {
  site = site_for(Date.of(2028, 3, 5) else panic("that's a date"))
  expect warden.hint(Camp(site.ground), 0) is not none
}

test "on a wild site, a tie between pegs goes to the north, and then to the east" {
  var ties = 0
  for number in 0..borrowed.size {
    ties += expect_ties_go_to(:east, site_for(day(number)).ground)
  }

  expect ties > 0
}

test "a day on which no deal can be won still has a mirror image, with ties to the east" {
  var ties = 0
  for number in 0..borrowed.size {
    site = site_for(day(number), deals: 0)
    expect borrowed.any(model => model.par == site.par and turned_over(model.ground) == site.ground)
    ties += expect_ties_go_to(:east, site.ground)
  }

  expect ties > 0
}

test "a day always has the same site" {
  expect site_for(new_year) == site_for(new_year)
  expect site_for(new_year).id == "wild-2027-01-01"
}

test "turning a site over swaps east and west" {
  land = ground.read("A . . . B\n =>=   *\n. . C . .\n ~ # @ w\n. . . . .")
  expect turned_over(land) == ground.read("B . . . A\n *   =<=\n. . C . .\n w @ # ~\n. . . . .")
}
