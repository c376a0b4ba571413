import random
import time { Date }
import ./helpers/grid { corner, expect_on_the_grid, expect_ties_go_to, square }
import ./helpers/samples { ground_of }
import ./night
import ./sites
import ./wild

fn pitch_from(back: Point, facing: Direction) -> Piece {
  Piece(moved(back, facing, 1), :pitch(facing))
}

fn small_site() -> Plan {
  Plan(6, 5)
    .adding(pitch_from(square(2, 3), :east))
    .adding(Piece(square(6, 1), :washroom(:south, :west)))
    .adding(Piece(corner(1, 1), :peg('C')))
}

test "a copy of a site on the tour has the same map, with its pegs and pitches in the same order" {
  for site in sites.tour {
    land = copy_of(site.ground).ground()
    expect land == site.ground and land.pegs.keys() == site.ground.pegs.keys()
  }
}

test "a copy of a wild site has its map, but its campers and ties go north and then west" {
  var ties = 0
  for day in 1..=6 {
    model = wild.site_for(Date.of(2027, 1, day) else panic("that's a date"), deals: 0).ground
    land = copy_of(model).ground()
    in_order = model.pitches.sorted_by(pitch => (pitch.center.y, pitch.center.x))
    expect land == Ground { ..model, pitches: in_order }
    ties += expect_ties_go_to(:west, land)
  }

  expect ties > 0
}

test "nothing may share a square or a corner, doormats included" {
  plan = small_site()
  for taken in [
    square(2, 3), square(3, 3), square(4, 3), square(5, 1), square(6, 1), square(6, 2),
  ] {
    expect plan.adding(Piece(taken, :tree)) fails Refusal.taken(taken)
  }

  expect plan.adding(pitch_from(square(4, 5), :north)) fails Refusal.taken(square(4, 3))
  expect plan.adding(pitch_from(square(6, 4), :north)) fails Refusal.taken(square(6, 2))
  expect plan.adding(Piece(corner(1, 1), :peg('A'))) fails Refusal.taken(corner(1, 1))
  expect Plan(6, 5).adding(Piece(square(2, 2), :washroom(:east, :east))) fails Refusal.misshapen
  expect plan.adding(Piece(square(1, 1), :peg('A'))) fails Refusal.misshapen
}

test "a peg may be on the fence, and nothing may be beyond it" {
  plan = Plan(6, 5)
  expect plan
      .adding(Piece(corner(0, 0), :peg('A')))
      .adding(Piece(corner(6, 5), :peg('Z'))).pieces.size
    == 2
  for piece in [
    Piece(corner(7, 5), :peg('A')),
    Piece(square(1, 6), :pond),
    pitch_from(square(5, 1), :east),
    pitch_from(square(1, 2), :north),
    Piece(square(1, 1), :washroom(:south, :west)),
  ] {
    expect plan.adding(piece) fails Refusal.outside
  }
}

test "there's room for 60 pegs, six pitches and one washroom" {
  var plan = Plan(13, 10).adding(Piece(square(1, 10), :washroom(:north, :east)))
  for i in 0..60 { plan = plan.adding(Piece(corner(i % 14, i / 14), :peg('E'))) }
  for column in 1..=6 { plan = plan.adding(pitch_from(square(column, 1), :south)) }
  expect plan.adding(Piece(corner(9, 9), :peg('E'))) fails Refusal.too_many_pegs
  expect plan.adding(pitch_from(square(7, 1), :south)) fails Refusal.too_many_pitches
  expect plan.adding(Piece(square(9, 9), :washroom(:north, :east))) fails Refusal.second_washroom
}

test "a site needs a pitch, a washroom, and a way between them" {
  expect small_site().is_playable()
  expect not small_site().clearing(square(4, 3)).is_playable()
  expect not small_site().clearing(square(5, 1)).is_playable()
  hedged = copy_of(ground_of("hedge-gap")).adding(Piece(square(7, 5), :hedge))
  expect cut_off(hedged.ground()) == [0, 2] and not hedged.is_playable()
}

fn draw_piece(edit rng: random.Rng) -> Piece {
  (column, row) = (1 + rng.below(7), 1 + rng.below(6))
  (one, other) = (Direction.all[rng.below(4)], Direction.all[rng.below(4)])
  match rng.below(8) {
    0 | 1 => Piece(corner(column - 1, row - 1), :peg('A'))
    2 => Piece(square(column, row), [Thing.tree, :hedge, :pond][rng.below(3)])
    3 | 4 => Piece(square(column, row), :washroom(one, other))
    else => pitch_from(square(column, row), one)
  }
}

test "whatever is placed and cleared, the map reads back, copies, and walls nobody in if it's playable" {
  var plan = Plan(6, 5), rng = random.new(each(0..10)), playable = 0
  for _ in 0..150 {
    piece = draw_piece(edit rng)
    plan = if rng.below(5) == 0 {
      plan.clearing(piece.at())
    } else {
      plan.adding(piece) catch _ { continue }
    }

    land = plan.ground()
    expect json.try_decode<Plan>(json.encode(plan)) == plan and copy_of(land) == plan
    expect land.pitches == land.pitches.sorted_by(pitch => (pitch.center.y, pitch.center.x))
    if plan.is_playable() {
      expect_on_the_grid(land)
      _ = expect_ties_go_to(:west, land)
      expect night.camper_routes(land, []).size == count_pitches(plan.pieces)
      playable += 1
    }
  }

  expect playable > 0
}

test "a plan that breaks a rule can't be read" {
  good = json.encode(small_site())
  (part, spoiled) = each(
    (`"columns":6`, `"columns":14`),
    (`"rows":5`, `"rows":4`),
    (`"peg":67`, `"peg":99`),
    (`"x":2,"y":2`, `"x":3,"y":2`),
    (`"x":2,"y":2`, `"x":254,"y":2`),
    (`"x":2,"y":2`, `"x":2,"y":0`),
    (`"pitch":"east"`, `"pitch":"north"`),
    (`"west"`, `"south"`),
    (`}]`, `},{"x":7,"y":5,"thing":"tree"}]`),
    (`}]`, `},{"x":5,"y":9,"thing":{"washroom":["east","west"]}}]`),
  )
  expect good.contains(part) and json.try_decode<Plan>(good.replace(part, spoiled)) is none
}

fn inward(side: Direction) -> FenceMove { FenceMove { side, is_out: false } }

test "the fence stops at 13 by 10, and at 6 by 5" {
  (side, limit) =
    each((Direction.north, Hindrance.depth), (:east, :width), (:south, :depth), (:west, :width))
  expect Plan(13, 10).moving_fence(FenceMove { side, is_out: true }) fails limit
  expect Plan(6, 5).moving_fence(inward(side)) fails limit
}

test "a side can come up to a peg, but can't pass one, or a doormat, or half of the washroom" {
  for (side, piece, place) in [
    (Direction.north, Piece(corner(3, 1), :peg('A')), corner(3, 0)),
    (Direction.east, pitch_from(square(5, 3), :east), square(7, 3)),
    (Direction.south, Piece(square(3, 5), :washroom(:west, :south)), square(3, 6)),
    (Direction.west, Piece(square(2, 3), :pond), square(1, 3)),
  ] {
    tight = Plan(8, 7).adding(piece).moving_fence(inward(side))
    expect tight.moving_fence(inward(side)) fails Hindrance.in_the_way(place)
  }
}

// The fence's sides in a field whose own corner never moves, in the order of Direction.
test "wherever the fence wanders in a field, the pieces stay put, and it's stopped only with cause" {
  var plan = Plan(8, 7), rng = random.new(each(0..20)), moves_made = 0
  for _ in 0..4 {
    plan = plan.adding(draw_piece(edit rng)) catch _ { continue }
  }

  field = copy plan.pieces
  var sides = [0, 8, 7, 0]
  for _ in 0..100 {
    move = FenceMove { side: Direction.all[rng.below(4)], is_out: rng.below(5) < 2 }
    var wanted = sides
    wanted[Int(move.side)] += (move.side.dx + move.side.dy) * (if move.is_out { 1 } else { -1 })
    (north, east, south, west) = (wanted[0], wanted[1], wanted[2], wanted[3])
    is_allowed = 6 <= east - west <= 13
      and 5 <= south - north <= 10
      and field.all(
        piece => piece.places()
          .all(at => 2 * west <= at.x <= 2 * east and 2 * north <= at.y <= 2 * south)
      )
    next = plan.moving_fence(move) catch _ {
      expect not is_allowed
      continue
    }

    expect is_allowed and (next.columns, next.rows) == (east - west, south - north)
    expect next.pieces.map(piece => (piece.x + 2 * west, piece.y + 2 * north, piece.thing))
      == field.map(piece => (Int(piece.x), Int(piece.y), piece.thing))
    expect next.moving_fence(move.reversed()) == plan and next.layout() == plan.layout()
    (plan, sides, moves_made) = (next, wanted, moves_made + 1)
  }

  expect moves_made > 20
}
