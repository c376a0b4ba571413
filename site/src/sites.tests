import ./camp { Camp }
import ./helpers { expect_on_the_grid, expect_ties_go_to }
import ./night

// For each site, the pitches and their names in an order that earns three stars. A separate program
// found these.
const solutions: List<List<(Int, Text)>> = [
  [(1, "HECTIC"), (0, "DATED")],
  [(1, "HOLIER"), (2, "PRAYS"), (0, "DRUID")],
  [(1, "PINCH"), (0, "ALBEIT"), (2, "URGES")],
  [(1, "SALES"), (3, "OUTRAN"), (0, "HOARSE"), (2, "SEEKER")],
  [(1, "STAPLE"), (2, "HOOTER"), (3, "EATER"), (0, "FAULTS")],
  [(1, "SABRES"), (0, "BRAND"), (3, "GOODLY"), (2, "DECAL")],
  [(2, "TAPIR"), (4, "SLIDES"), (1, "NOSED"), (3, "CHARGE"), (0, "MELTS")],
  [(0, "LARGE"), (3, "RENTS"), (2, "PAILS"), (1, "BURST"), (4, "NEATEN")],
  [(2, "HOEING"), (1, "CRAFTS"), (0, "RAILED"), (3, "SHOVES"), (5, "DILATE"), (4, "NEGATE")],
]

test "every site can be won with three stars" {
  expect solutions.size == tour.size
  for i, site in tour {
    var camp = Camp(site.ground)
    for (pitch, name) in solutions[i] { expect camp.pitch(pitch, name) }
    tally = night.tally(night.camper_routes(camp.ground, camp.ropes()), camp.ropes())
    expect camp.is_full() and tally.stars(site.par) == 3
  }
}

test "every map has its pegs on corners, and each tent on two squares with lawn at its door" {
  for site in tour { expect_on_the_grid(site.ground) }
}

test "on the tour, a tie between pegs goes to the north, and then to the west" {
  expect tour.sum(site => expect_ties_go_to(:west, site.ground)) > 0
}

expect Set.of(tour.map(site => site.id)).size == tour.size
