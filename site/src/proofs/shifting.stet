// Why each rope keeps its peg when the fence moves, though every place may then have new numbers.
// Throughout, `a` is on the map before the move, and `b` is on the map after it.
import ../camp { Camp, Tent }
import ../geometry { Point, distance_squared, encloses, turn }
import ../ground { Ground, Letter }
import ../moves { Move, after, replay }
import ../plans { FenceMove, Piece, Plan }
import ../ropes

// What's added to every place's numbers.
spec data Shift { x: Int, y: Int }

spec fn shift_of(move: FenceMove) -> Shift {
  step = if move.is_out { 2 } else { -2 }
  Shift {
    x: if move.side == :west { step } else { 0 },
    y: if move.side == :north { step } else { 0 },
  }
}

spec fn is_same_place(shift: Shift, a: Point, b: Point) -> Bool {
  b.x == a.x + shift.x and b.y == a.y + shift.y
}

spec fn are_same_places(shift: Shift, a: [Point], b: [Point]) -> Bool {
  a.size == b.size and every i in 0..a.size { is_same_place(shift, a[i], b[i]) }
}

spec fn are_same_pegs(shift: Shift, a: Map<Point, Letter>, b: Map<Point, Letter>) -> Bool {
  are_same_places(shift, a.keys(), b.keys())
    and every i in 0..a.size { a.get(a.keys()[i]) == b.get(b.keys()[i]) }
}

spec fn has_same_pegs_and_pitches(shift: Shift, a: Ground, b: Ground) -> Bool {
  are_same_pegs(shift, a.pegs, b.pegs)
    and a.pitches.size == b.pitches.size
    and every i in 0..a.pitches.size {
      is_same_place(shift, a.pitches[i].center, b.pitches[i].center)
        and a.pitches[i].facing == b.pitches[i].facing
    }
}

spec fn are_same_tents(shift: Shift, a: Map<Int, Tent>, b: Map<Int, Tent>) -> Bool {
  every pitch: Int {
    a.has(pitch) == b.has(pitch)
      and if a.get(pitch) is some(here) and b.get(pitch) is some(there) {
        here.name == there.name and are_same_places(shift, here.pegs, there.pegs)
      }
  }
}

// The tents are found by replaying the saved moves on the map. On the new map, each pitch has the
// same number, and the same tent with each of its ropes on the same peg.
pub proof fn ropes_keep_their_pegs(plan: Plan, move: FenceMove, fenced: Plan, made: [Move]) {
  require plan.moving_fence(move) returns there and there == fenced
  require plan.ground() returns _ and fenced.ground() returns _
  require replay(plan.ground(), made) returns _ and replay(fenced.ground(), made) returns _
  claim has_same_pegs_and_pitches(shift_of(move), plan.ground(), fenced.ground())
  claim are_same_tents(
    shift_of(move),
    replay(plan.ground(), made).tents,
    replay(fenced.ground(), made).tents,
  )

  same_kinds(shift_of(move), plan.pieces, fenced.pieces)
  same_replay(shift_of(move), plan.ground(), fenced.ground(), made)
}

// All that decides which peg a letter takes.
spec data Reach { pegs: Map<Point, Letter>, taken: List<Point>, center: Point }

spec fn is_same_reach(shift: Shift, a: Reach, b: Reach) -> Bool {
  are_same_pegs(shift, a.pegs, b.pegs)
    and is_same_place(shift, a.center, b.center)
    and every here: Point {
      every there: Point {
        if is_same_place(shift, here, there) { a.taken.has(here) == b.taken.has(there) }
      }
    }
}

spec fn takes(reach: Reach, letter: Letter, peg: Point) -> Bool {
  ropes.is_nearest_free(reach.pegs, reach.taken, reach.center, letter, peg)
    and ropes.wins_any_tie(reach.pegs, reach.taken, reach.center, letter, peg)
}

spec fn also_taking(reach: Reach, pegs: [Point]) -> Reach {
  Reach { ..reach, taken: reach.taken + pegs }
}

// What `ropes.stretch` claims of its answer.
spec fn is_stretch(reach: Reach, name: Str, pegs: [Point]) -> Bool {
  pegs.size <= name.size
    and (every i in 0..pegs.size { takes(also_taking(reach, pegs[..i]), name[i], pegs[i]) })
    and if pegs.size < name.size {
      ropes.has_none_free(reach.pegs, reach.taken + pegs, name[pegs.size])
    }
}

proof fn same_peg(shift: Shift, a: Reach, b: Reach, letter: Letter, here: Point, there: Point) {
  require is_same_reach(shift, a, b) and takes(a, letter, here) and takes(b, letter, there)
  claim is_same_place(shift, here, there)

  (before, now) = (a.pegs.keys(), b.pegs.keys())
  i = before.find(here) else return
  j = now.find(there) else return
  prove distance_squared(a.center, before[i]) == distance_squared(b.center, now[i])
  prove distance_squared(a.center, before[j]) == distance_squared(b.center, now[j])

  // So neither peg is nearer than the other, and a tie goes by their order, which hasn't changed.
  prove i == j
}

proof fn same_first_ropes(
  shift: Shift,
  a: Reach,
  b: Reach,
  name: Str,
  here: [Point],
  there: [Point],
  count: Int,
) {
  require is_same_reach(shift, a, b) and is_stretch(a, name, here) and is_stretch(b, name, there)
  require 0 <= count <= min(here.size, there.size)
  claim are_same_places(shift, here[..count], there[..count])
  claim is_same_reach(shift, also_taking(a, here[..count]), also_taking(b, there[..count]))

  if count == 0 { return }
  last = count - 1
  same_first_ropes(shift, a, b, name, here, there, last)
  (left_a, left_b) = (also_taking(a, here[..last]), also_taking(b, there[..last]))
  same_peg(shift, left_a, left_b, name[last], here[last], there[last])
}

proof fn same_ropes(shift: Shift, a: Reach, b: Reach, name: Str, here: [Point], there: [Point]) {
  require is_same_reach(shift, a, b) and is_stretch(a, name, here) and is_stretch(b, name, there)
  claim are_same_places(shift, here, there)

  same_first_ropes(shift, a, b, name, here, there, min(here.size, there.size))
  prove here.size <= there.size
  prove there.size <= here.size
}

spec fn reach_of(camp: Camp, pitch: Int) -> Reach {
  Reach {
    pegs: camp.ground.pegs,
    taken: camp.pegs_denied_to(pitch),
    center: camp.ground.pitches[pitch].center,
  }
}

proof fn same_enclosing(shift: Shift, a: [Point], b: [Point], center_a: Point, center_b: Point) {
  require are_same_places(shift, a, b) and is_same_place(shift, center_a, center_b)
  claim encloses(a, center_a) == encloses(b, center_b)

  prove every i in 0..a.size {
    every j in 0..a.size { turn(center_a, a[i], a[j]) == turn(center_b, b[i], b[j]) }
  }
}

proof fn same_attempt(shift: Shift, a: Camp, b: Camp, pitch: Int, name: Str) {
  require has_same_pegs_and_pitches(shift, a.ground, b.ground)
    and are_same_tents(shift, a.tents, b.tents)
  require 0 <= pitch < a.ground.pitches.size
  require a.attempt(pitch, name) returns _ and b.attempt(pitch, name) returns _
  claim are_same_places(shift, a.attempt(pitch, name).tent.pegs, b.attempt(pitch, name).tent.pegs)
  claim (a.attempt(pitch, name).flaw is none) == (b.attempt(pitch, name).flaw is none)

  (here, there) = (a.attempt(pitch, name).tent.pegs, b.attempt(pitch, name).tent.pegs)
  same_ropes(shift, reach_of(a, pitch), reach_of(b, pitch), name, here, there)
  same_enclosing(shift, here, there, a.ground.pitches[pitch].center, b.ground.pitches[pitch].center)
}

proof fn same_move(shift: Shift, a: Camp, b: Camp, move: Move) {
  require has_same_pegs_and_pitches(shift, a.ground, b.ground)
    and are_same_tents(shift, a.tents, b.tents)
  require after(a, move) returns _ and after(b, move) returns _
  claim are_same_tents(shift, after(a, move).tents, after(b, move).tents)

  if move is :pitch(number, name) and 0 <= number < a.ground.pitches.size {
    same_attempt(shift, a, b, number, name)
  }
}

proof fn same_replay(shift: Shift, a: Ground, b: Ground, made: [Move]) {
  require has_same_pegs_and_pitches(shift, a, b)
  require replay(a, made) returns _ and replay(b, made) returns _
  claim are_same_tents(shift, replay(a, made).tents, replay(b, made).tents)

  if made.is_empty() { return }
  earlier = made[..made.size - 1]
  moves.replay_ends_with_the_last_move(a, earlier, made)
  moves.replay_ends_with_the_last_move(b, earlier, made)
  same_replay(shift, a, b, earlier)
  same_move(shift, replay(a, earlier), replay(b, earlier), made[made.size - 1])
}

spec fn are_same_pieces(shift: Shift, a: [Piece], b: [Piece]) -> Bool {
  a.size == b.size and every i in 0..a.size {
    a[i].thing == b[i].thing and is_same_place(shift, a[i].at(), b[i].at())
  }
}

proof fn same_kinds(shift: Shift, a: [Piece], b: [Piece]) {
  require are_same_pieces(shift, a, b)
  claim are_same_pieces(shift, plans.pegs_among(a), plans.pegs_among(b))
  claim are_same_pieces(shift, plans.pitches_among(a), plans.pitches_among(b))

  if not a.is_empty() { same_kinds(shift, a[..a.size - 1], b[..b.size - 1]) }
}
