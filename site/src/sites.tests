import time { Date }
import ./camp { Camp }
import ./helpers/grid { expect_on_the_grid, expect_ties_go_to }
import ./night
import ./wild

// For each site, the pitches and their names in an order that earns three stars.
const solutions: List<List<(Int, Text)>> = [
  [(1, "HECTIC"), (0, "DATED")],
  [(1, "HOLIER"), (2, "PRAYS"), (0, "DRUID")],
  [(1, "PINCH"), (0, "ALBEIT"), (2, "URGES")],
  [(1, "SALES"), (3, "OUTRAN"), (0, "HOARSE"), (2, "SEEKER")],
  [(1, "STAPLE"), (2, "HOOTER"), (3, "EATER"), (0, "FAULTS")],
  [(0, "RAMMED"), (1, "GOODLY"), (2, "BUNCHED"), (3, "SPARS")],
  [(2, "TAPIR"), (4, "SLIDES"), (1, "NOSED"), (3, "CHARGE"), (0, "MELTS")],
  [(0, "LARGE"), (3, "RENTS"), (2, "PAILS"), (1, "BURST"), (4, "NEATEN")],
  [(2, "HOEING"), (1, "CRAFTS"), (0, "RAILED"), (3, "SHOVES"), (5, "DILATE"), (4, "NEGATE")],
]

fn expect_three_stars(site: Site, solution: [(Int, Text)]) {
  var camp = Camp(site.ground)
  for (pitch, name) in solution { expect camp.pitch(pitch, name) }
  tally = night.tally(night.camper_routes(camp.ground, camp.ropes()), camp.ropes())
  expect camp.is_full() and tally.stars(site.par) == 3
}

test "every site can be won with three stars" {
  expect solutions.size == tour.size
  for i, site in tour { expect_three_stars(site, solutions[i]) }
}

test "so can a wild site that falls back on the tour's letters" {
  site = wild.site_for(Date.of(2027, 1, each(1..=6)) else panic("that's a date"), deals: 0)
  model = tour.find_where(other => other.ground.pegs.values() == site.ground.pegs.values())
  expect_three_stars(site, solutions[model else panic("the letters are the tour's")])
}

test "every map has its pegs on corners, and each tent on two squares with lawn at its door" {
  for site in tour { expect_on_the_grid(site.ground) }
}

test "on the tour, a tie between pegs goes to the north, and then to the west" {
  expect tour.sum(site => expect_ties_go_to(:west, site.ground)) > 0
}

expect Set.of(tour.map(site => site.id)).size == tour.size
