// A map that a player has made, and the rules for what may go where on it.
import bytes { Bytes }
import json { Json }
import ./geometry { Point }
import ./ground { Direction, Ground, Obstacle, Pitch, is_corner, is_square, moved }
import ./routes { is_walk }

pub const fewest_columns = 6
pub const most_columns = 13
pub const fewest_rows = 5
pub const most_rows = 10
pub const most_pegs = 60
pub const most_pitches = 6

pub type Columns = Int where fewest_columns <= it <= most_columns
pub type Rows = Int where fewest_rows <= it <= most_rows
pub type Capital = u8 where 'A' <= it <= 'Z'

pub type Thing =
  | peg(letter: Capital)
  | tree
  | hedge
  | pond
  | pitch(facing: Direction)
  | washroom(doormat: Direction, other_half: Direction)

// A pitch is at its center, and the washroom is at the half that has its door. These are the units
// of ground.stet, in which a square is two wide.
pub data Piece { x: u8, y: u8, thing: Thing }

pub fn Piece.new(at: Point, thing: Thing) -> Piece { Piece { x: u8(at.x), y: u8(at.y), thing } }

pub fn Piece.at(self) -> Point { Point { x: @x, y: @y } }

// The corner or the squares that a piece takes up, with a doormat last. If there's just one, it's
// repeated, since a type's claims can't rely on building a list.
pub fn Piece.places(self) -> [Point; 3] {
  at = @at()
  match @thing {
    :peg(_) | :tree | :hedge | :pond => [at, at, at]
    :pitch(facing) => [moved(at, facing, -1), moved(at, facing, 1), moved(at, facing, 3)]
    :washroom(doormat, other_half) => [at, moved(at, other_half, 2), moved(at, doormat, 2)]
  }
}

pub fn Piece.is_on(self, place: Point) -> Bool { @places().has(place) }

fn Piece.is_well_formed(self) -> Bool {
  match @thing {
    :peg(_) => is_corner(@at())
    :washroom(doormat, other_half) => is_square(@at()) and doormat != other_half
    :tree | :hedge | :pond | :pitch(_) => @places().all(place => is_square(place))
  }
}

fn is_within(place: Point, columns: Columns, rows: Rows) -> Bool {
  0 <= place.x <= 2 * columns and 0 <= place.y <= 2 * rows
}

fn Piece.is_inside(self, columns: Columns, rows: Rows) -> Bool {
  @places().all(place => is_within(place, columns, rows))
}

fn Piece.order(self) -> Int { 256 * Int(@y) + @x }

pub fn count_pegs(pieces: [Piece]) -> Int { pieces.count(piece => piece.thing is :peg(_)) }

pub fn count_pitches(pieces: [Piece]) -> Int { pieces.count(piece => piece.thing is :pitch(_)) }

fn count_washrooms(pieces: [Piece]) -> Int { pieces.count(piece => piece.thing is :washroom(_, _)) }

// This runs on each pair of pieces whenever a map is read, so it first rules out distant ones.
fn Piece.overlaps(self, other: Piece) -> Bool {
  claim result == any place in @places() { other.is_on(place) }

  (Int(@x) - other.x).abs() <= 6
    and (Int(@y) - other.y).abs() <= 6
    and @places().any(place => other.is_on(place))
}

// A plan that breaks one of these can't be read, whether it comes from storage or from a link.
pub type Plan {
  pub readonly columns: Columns,
  pub readonly rows: Rows,
  pub readonly pieces: List<Piece>,
}
  claim every piece in @pieces { piece.is_well_formed() and piece.is_inside(@columns, @rows) }
  // allow(slow-guard): However long a list is, it has an overlap within its first 300 pieces.
  claim every later in 0..@pieces.size {
    every earlier in 0..later { not @pieces[earlier].overlaps(@pieces[later]) }
  }
  claim count_pegs(@pieces) <= most_pegs
  claim count_pitches(@pieces) <= most_pitches
  claim count_washrooms(@pieces) <= 1
  // North first, and then west. That gives the campers and the ties their order, and it makes two
  // plans of one map equal.
  // allow(slow-guard): A list that has no overlap is short.
  claim every later in 0..@pieces.size {
    every earlier in 0..later { @pieces[earlier].order() <= @pieces[later].order() }
  }

pub Plan is Json, Bytes

pub fn Plan.new(columns: Columns, rows: Rows) -> Plan { Plan { columns, rows, pieces: [] } }

pub fn Plan.piece_on(self, place: Point) -> Piece? {
  @pieces.first_where(piece => piece.is_on(place))
}

pub type Refusal =
  | misshapen
  | outside
  | taken(Point)
  | too_many_pegs
  | too_many_pitches
  | second_washroom

pub fn Plan.adding(self, piece: Piece) -> Plan fails Refusal {
  spec wanted = @pieces + [piece]
  claim succeeds
    == (piece.is_well_formed()
      and piece.is_inside(@columns, @rows)
      and (every place in piece.places() {
        every other in @pieces { not other.is_on(place) }
      })
      and count_pegs(wanted) <= 60
      and count_pitches(wanted) <= 6
      and count_washrooms(wanted) <= 1)

  claim if succeeds {
    result.columns == @columns and result.rows == @rows and is_permutation(result.pieces, wanted)
  }

  var pieces = copy @pieces
  pieces.insert(@pieces.partition_point(other => other.order() <= piece.order()), piece)
  if count_washrooms(pieces) > 1 { fail Refusal.second_washroom }
  if count_pitches(pieces) > most_pitches { fail Refusal.too_many_pitches }
  if not piece.is_well_formed() { fail Refusal.misshapen }
  if not piece.is_inside(@columns, @rows) { fail Refusal.outside }
  for place in piece.places() {
    if @piece_on(place) is not none { fail Refusal.taken(place) }
  }

  if count_pegs(pieces) > most_pegs { fail Refusal.too_many_pegs }
  prove every other in @pieces { not other.overlaps(piece) and not piece.overlaps(other) }
  Plan { ..self, pieces }
}

// A pitch or the washroom goes whole, from any of its three squares.
pub fn Plan.clearing(self, place: Point) -> Plan {
  claim result.columns == @columns and result.rows == @rows
  claim result.pieces == @pieces.filter(piece => not piece.is_on(place))

  Plan { ..self, pieces: @pieces.filter(piece => not piece.is_on(place)) }
}

// One side of the fence goes out or in, by one square.
pub data FenceMove { side: Direction, is_out: Bool }

pub fn FenceMove.reversed(self) -> FenceMove { FenceMove { ..self, is_out: not @is_out } }

// How many squares this side goes out by.
fn FenceMove.gain(self, side: Direction) -> Int {
  if side != @side { 0 } else if @is_out { 1 } else { -1 }
}

// What a place on the ground is called afterward, counting from the new northwest corner.
fn FenceMove.recounted(self, place: Point) -> Point {
  Point { x: place.x + 2 * @gain(:west), y: place.y + 2 * @gain(:north) }
}

// Why a map's side can't be moved.
pub type Hindrance = width | depth | in_the_way(Point)

pub fn Plan.moving_fence(self, move: FenceMove) -> Plan fails Hindrance {
  spec step = if move.is_out { 1 } else { -1 }
  spec wide = @columns + if move.side is :west | :east { step } else { 0 }
  spec deep = @rows + if move.side is :north | :south { step } else { 0 }

  // Where the new northwest corner is on the old map.
  spec left = if move.side == :west { -2 * step } else { 0 }
  spec top = if move.side == :north { -2 * step } else { 0 }
  claim succeeds
    == (6 <= wide <= 13 and 5 <= deep <= 10 and every piece in @pieces {
      every place in piece.places() {
        left <= place.x <= left + 2 * wide and top <= place.y <= top + 2 * deep
      }
    })

  claim if succeeds { result.columns == wide and result.rows == deep }

  // No piece is added, removed or shifted. They keep their order, which decides campers and ties.
  claim if succeeds {
    result.pieces.size == @pieces.size and every i, piece in result.pieces {
      piece.thing == @pieces[i].thing
        and left + piece.x == @pieces[i].x
        and top + piece.y == @pieces[i].y
    }
  }

  claim never panics

  columns = Columns.of(@columns + move.gain(:west) + move.gain(:east)) else fail Hindrance.width
  rows = Rows.of(@rows + move.gain(:north) + move.gain(:south)) else fail Hindrance.depth
  for piece in @pieces {
    for place in piece.places() {
      if not is_within(move.recounted(place), columns, rows) { fail Hindrance.in_the_way(place) }
    }
  }

  Plan {
    columns,
    rows,
    pieces: @pieces.map(piece => Piece(move.recounted(piece.at()), piece.thing)),
  }
}

// The opposite move is never refused, and gives the same map as before.
pub proof fn fence_moves_back(plan: Plan, move: FenceMove, fenced: Plan) {
  require plan.moving_fence(move) returns there and there == fenced
  claim fenced.moving_fence(move.reversed()) returns back and back == plan
}

// The pieces as they lie from the first of them, which is the same wherever the fence is.
pub fn Plan.layout(self) -> List<(Int, Int, Thing)> {
  first = @pieces.first() else return []
  @pieces.map(piece => (Int(piece.x) - first.x, Int(piece.y) - first.y, piece.thing))
}

// With no washroom yet, its doormat is off the lawn, where nobody can reach it.
pub fn Plan.ground(self) -> Ground {
  claim has_pegs(result, pegs_among(@pieces)) and has_pitches(result, pitches_among(@pieces))

  var land = Ground { columns: @columns, rows: @rows, washroom: Point { x: 0, y: 0 } }
  for at, piece in @pieces {
    invariant has_pegs(land, pegs_among(@pieces[..at]))
    invariant has_pitches(land, pitches_among(@pieces[..at]))

    prove every earlier in 0..at { not @pieces[earlier].overlaps(piece) }
    prove if piece.thing is :peg(_) {
      every other in pegs_among(@pieces[..at]) { other.at() != piece.at() }
    }

    prove if piece.thing is :peg(_) { not land.pegs.has(piece.at()) }
    prove pegs_among(@pieces[..at + 1]) == pegs_among(@pieces[..at]) + pegs_among([piece])
    prove pitches_among(@pieces[..at + 1]) == pitches_among(@pieces[..at]) + pitches_among([piece])
    lay(edit land, piece)
  }

  for row in 0..@rows {
    for column in 0..@columns {
      square = Point { x: 2 * column + 1, y: 2 * row + 1 }
      if not land.obstacles.has(square) { land.lawn.add(square) }
    }
  }

  land
}

pub spec fn pegs_among(pieces: [Piece]) -> [Piece] {
  pieces.filter(piece => piece.thing is :peg(_))
}

pub spec fn pitches_among(pieces: [Piece]) -> [Piece] {
  pieces.filter(piece => piece.thing is :pitch(_))
}

// Whether the land has just these, in the same order.
spec fn has_pegs(land: Ground, pegs: [Piece]) -> Bool {
  land.pegs.keys() == pegs.map(piece => piece.at()) and every piece in pegs {
    piece.thing is :peg(letter) and land.pegs.get(piece.at()) == letter
  }
}

spec fn has_pitches(land: Ground, pitches: [Piece]) -> Bool {
  land.pitches.size == pitches.size and every i, pitch in land.pitches {
    pitch.center == pitches[i].at() and pitches[i].thing == :pitch(pitch.facing)
  }
}

fn lay(edit land: Ground, piece: Piece) {
  at = piece.at()
  match piece.thing {
    :peg(letter) => land.pegs[at] = letter
    :tree => land.obstacles[at] = :tree
    :hedge => land.obstacles[at] = :hedge
    :pond => land.obstacles[at] = :pond
    :pitch(facing) => {
      land.pitches.push(Pitch { center: at, facing })
      land.obstacles[moved(at, facing, -1)] = :canvas
      land.obstacles[moved(at, facing, 1)] = :canvas
    }
    :washroom(doormat, other_half) => {
      land.washroom = moved(at, doormat, 2)
      land.obstacles[at] = :hut
      land.obstacles[moved(at, other_half, 2)] = :hut
    }
  }
}

pub fn copy_of(land: Ground) -> Plan {
  var pieces = land.pitches.map(pitch => Piece(pitch.center, :pitch(pitch.facing)))
  for at, letter in land.pegs { pieces.push(Piece(at, :peg(letter))) }
  for at, obstacle in land.obstacles {
    if thing_on(land, at, obstacle) is some(thing) { pieces.push(Piece(at, thing)) }
  }

  var plan = Plan(land.columns, land.rows)
  for piece in pieces {
    plan = plan.adding(piece) catch _ { panic("a site's map breaks the rules for making one") }
  }

  plan
}

// It's none for a square that's part of a piece which is somewhere else.
fn thing_on(land: Ground, square: Point, obstacle: Obstacle) -> Thing? {
  match obstacle {
    :tree => :tree
    :hedge => :hedge
    :pond => :pond
    :canvas => none
    :hut => :washroom(
      try Direction.all.first_where(side => moved(square, side, 2) == land.washroom),
      try Direction.all.first_where(
        side => land.obstacles.get(moved(square, side, 2)) == some(:hut)
      ),
    )
  }
}

pub fn Plan.has_washroom(self) -> Bool { count_washrooms(@pieces) > 0 }

pub spec fn can_reach_washroom(land: Ground, pitch: Pitch) -> Bool {
  any walk: List<Point> {
    is_walk(land.lawn, walk, land.washroom) and walk[0] == pitch.doormat()
  }
}

// The numbers of the pitches that have no way to the washroom, even before there are any ropes.
pub fn cut_off(land: Ground) -> List<Int> {
  claim every number: Int {
    result.has(number)
      == (0 <= number < land.pitches.size and not can_reach_washroom(land, land.pitches[number]))
  }

  reached = routes.best_routes(land.lawn, [], land.washroom)
  var numbers = List<Int>()
  for number, pitch in land.pitches {
    if not reached.has(pitch.doormat()) { numbers.push(number) }
  }

  numbers
}

pub fn Plan.is_playable(self) -> Bool {
  spec land = @ground()
  claim result
    == (not land.pitches.is_empty()
      and @has_washroom()
      and every pitch in land.pitches { can_reach_washroom(land, pitch) })

  laid = @ground()
  stranded = cut_off(laid)
  prove stranded.is_empty() or stranded.has(stranded[0])
  not laid.pitches.is_empty() and @has_washroom() and stranded.is_empty()
}
