// Why the test in `crosses` is the same as having a place in common.
part of geometry

// This is zero just when the lines are parallel.
spec fn slant(a: Line, b: Line) -> Int {
  (a.to.x - a.from.x) * (b.to.y - b.from.y) - (a.to.y - a.from.y) * (b.to.x - b.from.x)
}

proof fn slant_is_the_change_of_side(a: Line, b: Line) {
  claim turn(a.from, a.to, b.to) - turn(a.from, a.to, b.from) == slant(a, b)
  claim turn(b.from, b.to, a.from) - turn(b.from, b.to, a.to) == slant(a, b)
}

// Each line is cut in proportion to how far its ends are from the other.
proof fn separating_lines_meet(a: Line, b: Line) {
  claim if a.separates(b.from, b.to) and b.separates(a.from, a.to) {
    not are_parallel(a, b) and any at: Meeting { meet_at(a, b, at) and is_clear_of_the_ends(at) }
  } by {
    slant_is_the_change_of_side(a, b)
    (first, second, whole) = (turn(b.from, b.to, a.from), -turn(a.from, a.to, b.from), slant(a, b))
    if whole > 0 {
      is_a_crossing(a, b, Meeting { first, second, whole })
    } else {
      is_a_crossing(a, b, Meeting { first: -first, second: -second, whole: -whole })
    }
  }
}

proof fn is_a_crossing(a: Line, b: Line, here: Meeting) {
  require meet_at(a, b, here) and is_clear_of_the_ends(here)
  claim any at: Meeting { meet_at(a, b, at) and is_clear_of_the_ends(at) }
}

proof fn meeting_lines_separate(a: Line, b: Line) {
  claim every at: Meeting {
    if meet_at(a, b, at) and is_clear_of_the_ends(at) and not are_parallel(a, b) {
      a.separates(b.from, b.to) and b.separates(a.from, a.to)
    }
  } by {
    // A line that's on another partway along has to start and end on opposite sides of it.
    meeting_is_on_both_lines(a, b, at)
    ends_are_on_either_side(
      turn(a.from, a.to, b.from),
      turn(a.from, a.to, b.to),
      at.second,
      at.whole,
    )
    ends_are_on_either_side(
      turn(b.from, b.to, a.from),
      turn(b.from, b.to, a.to),
      at.first,
      at.whole,
    )
  }
}

// Where the lines meet, each has got to neither side of the other.
proof fn meeting_is_on_both_lines(a: Line, b: Line, at: Meeting) {
  require meet_at(a, b, at)
  claim turn(a.from, a.to, b.from) * (at.whole - at.second) + turn(a.from, a.to, b.to) * at.second
    == 0
  claim turn(b.from, b.to, a.from) * (at.whole - at.first) + turn(b.from, b.to, a.to) * at.first
    == 0
}

proof fn ends_are_on_either_side(start: Int, end: Int, part: Int, whole: Int) {
  require 0 < part < whole and start != end
  require start * (whole - part) + end * part == 0
  claim (start < 0 and end > 0) or (start > 0 and end < 0)
}

// If neither end of `b` is in line with `a`, only an end of `a` can touch `b` without crossing it.
pub proof fn meeting_is_a_crossing_or_an_end(a: Line, b: Line, at: Meeting) {
  require meet_at(a, b, at)
  require turn(a.from, a.to, b.from) != 0 and turn(a.from, a.to, b.to) != 0
  claim 0 < at.second < at.whole
  claim a.crosses(b) or at.first == 0 or at.first == at.whole

  meeting_is_on_both_lines(a, b, at)
}
