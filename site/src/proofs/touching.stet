// Why the test in `touches` is the same as having a place in common.
part of geometry

// This is zero just when the lines are parallel.
spec fn slant(a: Line, b: Line) -> Int {
  (a.to.x - a.from.x) * (b.to.y - b.from.y) - (a.to.y - a.from.y) * (b.to.x - b.from.x)
}

proof fn slant_is_the_change_of_side(a: Line, b: Line) {
  claim turn(a.from, a.to, b.to) - turn(a.from, a.to, b.from) == slant(a, b)
  claim turn(b.from, b.to, a.from) - turn(b.from, b.to, a.to) == slant(a, b)
}

// Each line is cut in proportion to how far its ends are from the other.
proof fn straddling_lines_meet(a: Line, b: Line) {
  claim if a.is_level_with(b) and a.is_straddled_by(b) and b.is_straddled_by(a) {
    any at: Meeting { meet_at(a, b, at) }
  } by {
    slant_is_the_change_of_side(a, b)
    (first, second, whole) = (turn(b.from, b.to, a.from), -turn(a.from, a.to, b.from), slant(a, b))
    if whole > 0 {
      is_a_meeting(a, b, Meeting { first, second, whole })
    } else if whole < 0 {
      is_a_meeting(a, b, Meeting { first: -first, second: -second, whole: -whole })
    } else {
      lines_along_each_other_meet(a, b)
    }
  }
}

// An end of one lies on the other.
proof fn lines_along_each_other_meet(a: Line, b: Line) {
  require a.is_level_with(b)
  require turn(a.from, a.to, b.from) == 0 and turn(a.from, a.to, b.to) == 0
  require turn(b.from, b.to, a.from) == 0 and turn(b.from, b.to, a.to) == 0
  claim any at: Meeting { meet_at(a, b, at) }

  if is_alongside(a, b.from) {
    (part, whole) = how_far_along(a, b.from)
    is_a_meeting(a, b, Meeting { first: part, second: 0, whole })
  } else if is_alongside(a, b.to) {
    (part, whole) = how_far_along(a, b.to)
    is_a_meeting(a, b, Meeting { first: part, second: whole, whole })
  } else {
    (part, whole) = how_far_along(b, a.from)
    is_a_meeting(a, b, Meeting { first: 0, second: part, whole })
  }
}

spec fn is_alongside(line: Line, point: Point) -> Bool {
  min(line.from.x, line.to.x) <= point.x <= max(line.from.x, line.to.x)
    and (line.from.x != line.to.x
      or min(line.from.y, line.to.y) <= point.y <= max(line.from.y, line.to.y))
}

// Where a point is on a line, as a part and a whole.
spec fn how_far_along(line: Line, point: Point) -> (Int, Int) {
  require turn(line.from, line.to, point) == 0 and is_alongside(line, point)
  claim result.1 > 0 and 0 <= result.0 <= result.1
  claim line.from.x * result.1 + (line.to.x - line.from.x) * result.0 == point.x * result.1
  claim line.from.y * result.1 + (line.to.y - line.from.y) * result.0 == point.y * result.1

  if line.from.x != line.to.x {
    ((point.x - line.from.x).abs(), (line.to.x - line.from.x).abs())
  } else {
    ((point.y - line.from.y).abs(), max((line.to.y - line.from.y).abs(), 1))
  }
}

proof fn is_a_meeting(a: Line, b: Line, here: Meeting) {
  require meet_at(a, b, here)
  claim any at: Meeting { meet_at(a, b, at) }
}

proof fn meeting_lines_straddle(a: Line, b: Line) {
  claim every at: Meeting {
    if meet_at(a, b, at) {
      a.is_level_with(b) and a.is_straddled_by(b) and b.is_straddled_by(a)
    }
  } by {
    spans_overlap(a.from.x, a.to.x, b.from.x, b.to.x, at)
    spans_overlap(a.from.y, a.to.y, b.from.y, b.to.y, at)

    // A line that's on another somewhere can't start and end on the same side of it.
    meeting_is_on_both_lines(a, b, at)
    ends_are_on_either_side(
      turn(a.from, a.to, b.from),
      turn(a.from, a.to, b.to),
      at.second,
      at.whole,
    )
    ends_are_on_either_side(
      turn(b.from, b.to, a.from),
      turn(b.from, b.to, a.to),
      at.first,
      at.whole,
    )
  }
}

proof fn spans_overlap(a_from: Int, a_to: Int, b_from: Int, b_to: Int, at: Meeting) {
  require at.whole > 0 and 0 <= at.first <= at.whole and 0 <= at.second <= at.whole
  require a_from * at.whole + (a_to - a_from) * at.first
    == b_from * at.whole + (b_to - b_from) * at.second
  claim min(a_from, a_to) <= max(b_from, b_to) and min(b_from, b_to) <= max(a_from, a_to)
}

// Where the lines meet, each has got to neither side of the other.
proof fn meeting_is_on_both_lines(a: Line, b: Line, at: Meeting) {
  require meet_at(a, b, at)
  claim turn(a.from, a.to, b.from) * (at.whole - at.second) + turn(a.from, a.to, b.to) * at.second
    == 0
  claim turn(b.from, b.to, a.from) * (at.whole - at.first) + turn(b.from, b.to, a.to) * at.first
    == 0
}

proof fn ends_are_on_either_side(start: Int, end: Int, part: Int, whole: Int) {
  require whole > 0 and 0 <= part <= whole
  require start * (whole - part) + end * part == 0
  claim (start <= 0 and end >= 0) or (start >= 0 and end <= 0)
}
