// How a name turns into ropes.
import ./geometry { Point, distance_squared }
import ./ground { Letter }

// Whether `peg` bears the letter and is free, and no other such peg is nearer to `center`.
pub spec fn is_nearest_free(
  pegs: Map<Point, Letter>,
  taken: [Point],
  center: Point,
  letter: Letter,
  peg: Point,
) -> Bool {
  pegs.get(peg) == letter and not taken.has(peg) and every other, borne in pegs {
    borne != letter
      or taken.has(other)
      or distance_squared(center, peg) <= distance_squared(center, other)
  }
}

pub spec fn has_none_free(pegs: Map<Point, Letter>, taken: [Point], letter: Letter) -> Bool {
  every peg, borne in pegs { borne != letter or taken.has(peg) }
}

// Whether every free peg of that letter which comes before `peg` on the map is further away.
pub spec fn wins_any_tie(
  pegs: Map<Point, Letter>,
  taken: [Point],
  center: Point,
  letter: Letter,
  peg: Point,
) -> Bool {
  every at, chosen in pegs.keys() {
    chosen != peg or every other in pegs.keys()[..at] {
      pegs.get(other) != letter
        or taken.has(other)
        or distance_squared(center, peg) < distance_squared(center, other)
    }
  }
}

pub fn nearest_free(
  pegs: Map<Point, Letter>,
  taken: [Point],
  center: Point,
  letter: Letter,
) -> Point? {
  claim if result is some(peg) { is_nearest_free(pegs, taken, center, letter, peg) }
  claim if result is some(peg) { wins_any_tie(pegs, taken, center, letter, peg) }
  claim if result is none { has_none_free(pegs, taken, letter) }

  var nearest: Point? = none
  for peg, borne in pegs {
    invariant if nearest is some(best) { pegs.get(best) == letter and not taken.has(best) }
    invariant every seen, other in pegs {
      _rest.has(seen)
        or other != letter
        or taken.has(seen)
        or (nearest is some(best)
          and distance_squared(center, best) <= distance_squared(center, seen))
    }

    if borne != letter or taken.has(peg) { continue }
    if nearest is some(best) and distance_squared(center, best) <= distance_squared(center, peg) {
      continue
    }

    nearest = peg
  }

  nearest
}

// The sort is stable, so pegs that tie are in the order that ropes would take them.
pub fn nearest_first(pegs: Map<Point, Letter>, center: Point) -> List<Point> {
  claim is_permutation(result, pegs.keys())
  claim every i in 1..result.size {
    distance_squared(center, result[i - 1]) <= distance_squared(center, result[i])
  }

  pegs.keys().sorted_by(peg => distance_squared(center, peg))
}

// Runs a rope for each letter in turn, and gives the pegs that they reach. It stops short at a
// letter that has no peg left.
pub fn stretch(pegs: Map<Point, Letter>, taken: [Point], center: Point, name: Str) -> List<Point> {
  claim result.size <= name.size
  claim every i in 0..result.size {
    is_nearest_free(pegs, taken + result[..i], center, name[i], result[i])
      and wins_any_tie(pegs, taken + result[..i], center, name[i], result[i])
  }

  claim if result.size < name.size { has_none_free(pegs, taken + result, name[result.size]) }

  var reached = List<Point>()
  for letter in name.bytes {
    peg = nearest_free(pegs, taken + copy reached, center, letter) else break
    reached.push(peg)
  }

  reached
}
