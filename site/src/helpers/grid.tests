// Places on a map, and what has to be true of any map.
import ../geometry { Line, Point }
import ../ground { Direction, Ground, is_between_squares, is_corner, is_square, moved }
import ../ropes

// Columns and rows count from 1 at the northwest.
pub fn square(column: Int, row: Int) -> Point { Point { x: 2 * column - 1, y: 2 * row - 1 } }

// A corner is given as squares east and south of the northwest corner.
pub fn corner(east: Int, south: Int) -> Point { Point { x: 2 * east, y: 2 * south } }

pub fn every_rope(land: Ground) -> List<Line> {
  land.pitches.flat_map(place => land.pegs.keys().map(peg => Line { from: place.center, to: peg }))
}

// The proofs that nobody slips past a rope need all of this.
pub fn expect_on_the_grid(land: Ground) {
  expect land.pegs.all((peg, _) => is_corner(peg))
  expect land.lawn.all(square => is_square(square) and not land.obstacles.has(square))
  expect land.lawn.has(land.washroom)
  expect land.lawn.size + land.obstacles.size == land.columns * land.rows
  expect land.obstacles.count((_, kind) => kind == :canvas) == 2 * land.pitches.size
  for place in land.pitches {
    expect is_between_squares(place.center) and land.lawn.has(place.doormat())
    expect land.obstacles.get(moved(place.center, place.facing, 1)) == some(:canvas)
    expect land.obstacles.get(moved(place.center, place.facing, -1)) == some(:canvas)
    expect land.obstacles.get(moved(place.door(), place.facing, -1)) == some(:canvas)
    expect moved(place.door(), place.facing, 1) == place.doormat()
  }
}

// Expects each tent to take the pegs of each letter by nearness, then from the north, and then from
// `side`. Returns how many times it was the side that decided.
pub fn expect_ties_go_to(side: Direction, land: Ground) -> Int {
  var decided = 0
  for place in land.pitches {
    for letter in Set.of(land.pegs.values()) {
      in_order = land.pegs.keys()
        .filter(peg => land.pegs[peg] == letter)
        .sorted_by(peg => (rank(place.center, peg), -side.dx * peg.x))
      name = "{Char(letter)}".repeat(in_order.size)
      expect ropes.stretch(land.pegs, [], place.center, name) == in_order
      decided += in_order.size - Set.of(in_order.map(peg => rank(place.center, peg))).size
    }
  }

  decided
}

fn rank(center: Point, peg: Point) -> (Int, Int) {
  ((peg.x - center.x).pow(2) + (peg.y - center.y).pow(2), peg.y)
}
