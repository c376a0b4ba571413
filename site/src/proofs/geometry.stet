// Why the test in `encloses` is the same as being braced against every wind.
part of geometry

proof fn followed_all_round_is_braced(center: Point, pegs: [Point]) {
  claim if pegs.size > 0 and every peg in pegs { is_followed(center, peg, pegs) } {
    is_braced(center, pegs)
  } by {
    prove every wind: Wind {
      (wind.x == 0 and wind.y == 0) or any peg in pegs { pull(center, peg, wind) > 0 }
    } by {
      if (wind.x != 0 or wind.y != 0) and every peg in pegs { pull(center, peg, wind) <= 0 } {
        downwind_pegs_have_a_last(center, pegs, wind)
      }
    }
  }
}

// If a peg has nothing clockwise of it, a wind at right angles to its rope meets no pull.
proof fn braced_is_followed_all_round(center: Point, pegs: [Point]) {
  claim if is_braced(center, pegs) { pegs.size > 0 } by {
    braced_against(center, pegs, Wind { x: 1, y: 0 })
  }

  claim if is_braced(center, pegs) {
    every peg in pegs { peg == center or is_followed(center, peg, pegs) }
  } by {
    prove every peg in pegs { peg == center or is_followed(center, peg, pegs) } by {
      wind = Wind { x: center.y - peg.y, y: peg.x - center.x }
      braced_against(center, pegs, wind)
      prove every next in pegs { pull(center, next, wind) == turn(center, peg, next) }
    }
  }
}

proof fn braced_against(center: Point, pegs: [Point], wind: Wind) {
  require is_braced(center, pegs)
  claim (wind.x == 0 and wind.y == 0) or any peg in pegs { pull(center, peg, wind) > 0 }
}

// How far a peg is to the clockwise side of the wind.
spec fn across(center: Point, peg: Point, wind: Wind) -> Int {
  (peg.y - center.y) * wind.x - (peg.x - center.x) * wind.y
}

// Whether a peg is as far clockwise as one can be without pulling into the wind.
spec fn is_on_last_edge(center: Point, peg: Point, wind: Wind) -> Bool {
  pull(center, peg, wind) == 0 and across(center, peg, wind) <= 0
}

// If no rope pulls into some wind, one of the pegs has no other clockwise of it.
proof fn downwind_pegs_have_a_last(center: Point, pegs: [Point], wind: Wind) {
  require pegs.size > 0 and (wind.x != 0 or wind.y != 0)
  require every peg in pegs { pull(center, peg, wind) <= 0 }
  claim any peg in pegs { not is_followed(center, peg, pegs) }

  if pegs.first_where(peg => is_on_last_edge(center, peg, wind)) is some(last) {
    prove every next in pegs { turn(center, last, next) <= 0 } by {
      turn_seen_from_wind(center, last, next, wind)
      sign_of_product(across(center, last, wind), pull(center, next, wind))
      sign_of_product(turn(center, last, next), strength(wind))
    }

    prove not is_followed(center, last, pegs)
  } else {
    last = furthest_clockwise(center, pegs, pegs.size)
    none_is_further(center, pegs, pegs.size, wind)
    prove not is_followed(center, pegs[last], pegs)
  }
}

// The position of the peg that's furthest clockwise among the first `count`.
spec fn furthest_clockwise(center: Point, pegs: [Point], count: Int) -> Int {
  require 1 <= count <= pegs.size
  claim 0 <= result < count

  if count == 1 { return 0 }
  so_far = furthest_clockwise(center, pegs, count - 1)
  if turn(center, pegs[so_far], pegs[count - 1]) > 0 { count - 1 } else { so_far }
}

proof fn none_is_further(center: Point, pegs: [Point], count: Int, wind: Wind) {
  require 1 <= count <= pegs.size and (wind.x != 0 or wind.y != 0)
  require every peg in pegs {
    pull(center, peg, wind) <= 0 and not is_on_last_edge(center, peg, wind)
  }

  claim every i in 0..count {
    turn(center, pegs[furthest_clockwise(center, pegs, count)], pegs[i]) <= 0
  }

  if count > 1 {
    none_is_further(center, pegs, count - 1, wind)
    so_far = pegs[furthest_clockwise(center, pegs, count - 1)]
    newest = pegs[count - 1]
    if turn(center, so_far, newest) > 0 {
      prove every i in 0..count - 1 { turn(center, newest, pegs[i]) <= 0 } by {
        clockwise_is_an_order(center, so_far, newest, pegs[i], wind)
      }
    }
  }
}

// On one side of the center, a peg that's clockwise of `a` is clockwise of all that `a` is.
proof fn clockwise_is_an_order(center: Point, a: Point, b: Point, c: Point, wind: Wind) {
  require wind.x != 0 or wind.y != 0
  require pull(center, a, wind) <= 0 and pull(center, b, wind) <= 0 and pull(center, c, wind) <= 0
  require not is_on_last_edge(center, c, wind)
  require turn(center, a, b) > 0 and turn(center, a, c) <= 0
  claim turn(center, b, c) <= 0

  prove turn(center, b, c) * pull(center, a, wind)
    == turn(center, a, c) * pull(center, b, wind) - turn(center, a, b) * pull(center, c, wind)

  sign_of_product(turn(center, b, c), pull(center, a, wind))
  sign_of_product(turn(center, a, c), pull(center, b, wind))
  sign_of_product(turn(center, a, b), pull(center, c, wind))
  if pull(center, a, wind) == 0 {
    prove pull(center, c, wind) == 0
    turn_seen_from_wind(center, b, c, wind)
    sign_of_product(pull(center, b, wind), across(center, c, wind))
    sign_of_product(turn(center, b, c), strength(wind))
  }
}

proof fn turn_seen_from_wind(center: Point, a: Point, b: Point, wind: Wind) {
  claim turn(center, a, b) * strength(wind)
    == pull(center, a, wind) * across(center, b, wind)
      - across(center, a, wind) * pull(center, b, wind)
}

spec fn strength(wind: Wind) -> Int {
  claim result > 0 or (wind.x == 0 and wind.y == 0)

  wind.x * wind.x + wind.y * wind.y
}

proof fn sign_of_product(a: Int, b: Int) {
  claim (a * b > 0) == ((a > 0 and b > 0) or (a < 0 and b < 0))
  claim (a * b == 0) == (a == 0 or b == 0)
}
