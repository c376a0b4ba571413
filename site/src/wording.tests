import ./helpers/grid { corner, square }
import ./helpers/samples { garden_plan }

test "each kind of place is named, with whose it is" {
  row = [1, 2, 3, 4].map(column => contents(garden_plan, square(column, 4)))
  expect row == ["lawn", "Ada's pitch, facing east", "Ada's pitch, facing east", "Ada's doormat"]
  expect contents(garden_plan, square(6, 5)) == "Bo's doormat"
  expect contents(garden_plan, square(5, 1)) == "the washroom"
  expect contents(garden_plan, square(5, 2)) == "the washroom's doormat"
  expect contents(garden_plan, corner(8, 0)) == "peg W"
    and contents(garden_plan, corner(0, 0)) == "no peg"
}

test "a plan says what it lacks, or who's cut off" {
  cases = [
    (garden_plan, "This site can be played."),
    (Plan(6, 5), "It needs a pitch and a washroom."),
    (garden_plan.clearing(square(5, 1)), "It needs a washroom."),
    (garden_plan.clearing(square(2, 4)).clearing(square(7, 5)), "It needs a pitch."),
  ]
  for (plan, expected) in cases { expect readiness(plan).ends_with(expected) }
  var walled = garden_plan.adding(Piece(square(4, 2), :pond)).adding(Piece(square(6, 2), :tree))
  walled = walled.adding(Piece(square(5, 3), :hedge))
  expect readiness(walled) == "This site can't be played yet. Ada and Bo can't reach the washroom."
}
