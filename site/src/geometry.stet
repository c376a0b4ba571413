// Points and straight lines on the ground. They're whole numbers, so no rule rests on rounding.
part proofs/geometry
part proofs/touching

// This is far more than any site needs, and small enough that no product below can overflow.
pub type Coordinate = Int where -1000 <= it <= 1000

// x grows to the east and y to the south.
pub data Point { x: Coordinate, y: Coordinate }

pub data Line { from: Point, to: Point }

pub fn distance_squared(a: Point, b: Point) -> Int {
  (a.x - b.x) * (a.x - b.x) + (a.y - b.y) * (a.y - b.y)
}

// No other formula measures due east and due south as a ruler does, and obeys Pythagoras.
pub proof fn distance_is_as_the_crow_flies(a: Point, corner: Point, b: Point) {
  claim if a.y == b.y {
    distance_squared(a, b) == (b.x - a.x).abs() * (b.x - a.x).abs()
  }

  claim if a.x == b.x {
    distance_squared(a, b) == (b.y - a.y).abs() * (b.y - a.y).abs()
  }

  claim if a.y == corner.y and corner.x == b.x {
    distance_squared(a, b) == distance_squared(a, corner) + distance_squared(corner, b)
  }
}

// Seen from `origin`, this is positive if `b` is clockwise of `a`, negative if it's anticlockwise,
// and zero if all three are in line.
pub fn turn(origin: Point, a: Point, b: Point) -> Int {
  (a.x - origin.x) * (b.y - origin.y) - (a.y - origin.y) * (b.x - origin.x)
}

// Whether `other` is on both sides of this line, or has an end that's in line with it.
fn Line.is_straddled_by(self, other: Line) -> Bool {
  (start, end) = (turn(@from, @to, other.from), turn(@from, @to, other.to))
  (start <= 0 and end >= 0) or (start >= 0 and end <= 0)
}

// Whether these reach as far as each other, both from west to east and from north to south.
fn Line.is_level_with(self, other: Line) -> Bool {
  min(@from.x, @to.x) <= max(other.from.x, other.to.x)
    and min(other.from.x, other.to.x) <= max(@from.x, @to.x)
    and min(@from.y, @to.y) <= max(other.from.y, other.to.y)
    and min(other.from.y, other.to.y) <= max(@from.y, @to.y)
}

// A place on each of two lines: `first / whole` of the way along one, and `second / whole` of the
// way along the other.
pub spec data Meeting { first: Int, second: Int, whole: Int }

// Whether those are the same place. It may be an end of either line.
pub spec fn meet_at(a: Line, b: Line, at: Meeting) -> Bool {
  at.whole > 0
    and 0 <= at.first <= at.whole
    and 0 <= at.second <= at.whole
    and a.from.x * at.whole + (a.to.x - a.from.x) * at.first
      == b.from.x * at.whole + (b.to.x - b.from.x) * at.second
    and a.from.y * at.whole + (a.to.y - a.from.y) * at.first
      == b.from.y * at.whole + (b.to.y - b.from.y) * at.second
}

// Any place in common will do, even an end of either line.
pub fn Line.touches(self, other: Line) -> Bool {
  claim result == any at: Meeting { meet_at(self, other, at) }

  proof straddling_lines_meet(self, other)
  proof meeting_lines_straddle(self, other)
  @is_level_with(other) and @is_straddled_by(other) and other.is_straddled_by(self)
}

// Going back along a line touches just what going forward does.
pub proof fn touching_has_no_direction(a: Line, b: Line) {
  claim a.touches(b) == a.touches(Line { from: b.to, to: b.from })
}

// The direction that a wind comes from.
pub spec data Wind { x: Int, y: Int }

// How hard a rope from `center` to `peg` pulls into the wind.
pub spec fn pull(center: Point, peg: Point, wind: Wind) -> Int {
  (peg.x - center.x) * wind.x + (peg.y - center.y) * wind.y
}

// Whichever way the wind blows, some rope pulls into it. That's the same as saying that the center
// is inside a band stretched round the pegs, and not just on its edge.
pub spec fn is_braced(center: Point, pegs: [Point]) -> Bool {
  every wind: Wind {
    (wind.x == 0 and wind.y == 0) or any peg in pegs { pull(center, peg, wind) > 0 }
  }
}

// Whether there's another peg less than half a turn clockwise of this one.
fn is_followed(center: Point, peg: Point, pegs: [Point]) -> Bool {
  pegs.any(next => turn(center, peg, next) > 0)
}

pub fn encloses(pegs: [Point], center: Point) -> Bool {
  claim if result { is_braced(center, pegs) }
  claim if is_braced(center, pegs) and not pegs.has(center) { result }

  proof followed_all_round_is_braced(center, pegs)
  proof braced_is_followed_all_round(center, pegs)
  not pegs.is_empty() and pegs.all(peg => is_followed(center, peg, pegs))
}
