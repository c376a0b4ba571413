// Turns places on the ground into SVG's coordinates.
import math { tau }
import ./geometry { Line, Point, turn }
import ./ground { Ground, Pitch }
import ./walks { Spot }

// The size of one unit of the ground, which is half of a square.
pub const unit = 30

// The rough grass outside the fence.
pub const verge = 28

pub fn x(at: Point) -> Int { at.x * unit }
pub fn y(at: Point) -> Int { at.y * unit }
pub fn pair(at: Point) -> Text { "{x(at)} {y(at)}" }
pub fn place(at: Point) -> Text { "translate({pair(at)})" }

pub fn place_spot(at: Spot) -> Text {
  "translate({(at.x * F64(unit)).to_fixed(1)} {(at.y * F64(unit)).to_fixed(1)})"
}

pub fn segment(line: Line) -> Text { "M {pair(line.from)} L {pair(line.to)}" }

// How far a tent's canvas reaches from its center, toward its door and toward its sides.
const half_length = 56.0
const half_breadth = 26.0

// The part of a rope that's clear of its own tent.
pub fn from_tent_edge(pitch: Pitch, peg: Point) -> Text {
  (dx, dy) = (F64(x(peg) - x(pitch.center)), F64(y(peg) - y(pitch.center)))
  (along, across) = if pitch.facing.dx == 0 { (dy, dx) } else { (dx, dy) }
  covered = 1.0 / max(along.abs() / half_length, across.abs() / half_breadth)
  (left, top) = (F64(x(pitch.center)) + dx * covered, F64(y(pitch.center)) + dy * covered)
  "M {left.to_fixed(1)} {top.to_fixed(1)} L {pair(peg)}"
}

// The way from one point to another, clockwise from east.
pub fn degrees(from: Point, to: Point) -> Text {
  (F64(to.y - from.y).atan2(F64(to.x - from.x)) * 360.0 / tau).to_fixed(1)
}

pub fn width(land: Ground) -> Int { land.columns * 2 * unit }
pub fn height(land: Ground) -> Int { land.rows * 2 * unit }

pub fn view_box(land: Ground) -> Text {
  "{-verge} {-verge} {width(land) + 2 * verge} {height(land) + 2 * verge}"
}

// How many times wider the whole picture is than it's tall.
pub fn shape(land: Ground) -> F64 { F64(width(land) + 2 * verge) / F64(height(land) + 2 * verge) }

// A number below `limit` that looks random, but is always the same for a place. It keeps trees and
// flowers from all looking alike.
pub fn quirk(at: Point, limit: Int) -> Int {
  (at.x * at.x * 73 + at.y * at.y * 151 + at.x * at.y * 37 + at.x * 11).floor_mod(997) % limit
}

// The corners of a band stretched round these points, for a <polygon>.
pub fn outline(points: [Point]) -> Text {
  west_to_east = points.sorted_by(at => (at.x, at.y))
  (half_outline(west_to_east) + half_outline(west_to_east.reversed())).map(at => pair(at)).join(" ")
}

// Goes from the first point up to the last, leaving out any that would make a dent.
fn half_outline(points: [Point]) -> List<Point> {
  var corners = List<Point>()
  for next in points {
    while corners.size >= 2
        and turn(corners[corners.size - 2], corners[corners.size - 1], next) <= 0 {
      _ = corners.pop()
    }

    corners.push(next)
  }

  _ = corners.pop()
  corners
}
