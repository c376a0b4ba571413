// A campsite's fixed features, and the drawn map that they're read from.
//
// A square of the grid is two units wide. Campers walk between the middles of squares, where x and
// y are both odd. Pegs are at corners, where both are even. A tent covers two squares, so its
// center has one of each, and so has its door. That keeps every rope clear of the middles.
import ./geometry { Coordinate, Line, Point, turn }

pub type Letter = u8

pub table Direction | dx: Int | dy: Int {
  north             | 0       | -1
  east              | 1       | 0
  south             | 0       | 1
  west              | -1      | 0
}

pub type Obstacle = tree | hedge | pond | hut | canvas

// A place for a tent, whose door faces a fixed way.
pub data Pitch { center: Point, facing: Direction }

pub data Ground {
  columns: Int,
  rows: Int,
  lawn: Set<Point> = Set(),
  obstacles: Map<Point, Obstacle> = Map(),
  pegs: Map<Point, Letter> = Map(),
  pitches: List<Pitch> = [],
  // The square in front of the washroom's door, where every walk ends.
  washroom: Point,
}

pub fn moved(from: Point, toward: Direction, units: Int) -> Point {
  Point { x: from.x + toward.dx * units, y: from.y + toward.dy * units }
}

// The middle of the tent's front edge, where its camper's walk begins.
pub fn Pitch.door(self) -> Point { moved(@center, @facing, 2) }

// The square in front of the tent's door.
pub fn Pitch.doormat(self) -> Point { moved(@center, @facing, 3) }

// Reads a map in which each character is one unit.
//
//     A to Z   a peg        *  a tree     w  the washroom     = =      a tent's two squares
//     .        no peg       #  a hedge    @  its doormat      ^ > v <  its center and its door
//     space    lawn         ~  a pond
pub fn read(map: Str) -> Ground {
  lines = map.lines()
  var ground = Ground {
    columns: lines[0].size / 2,
    rows: lines.size / 2,
    washroom: Point { x: 0, y: 0 },
  }

  for y, line in lines {
    for x in 0..lines[0].size { ground.mark(Point { x, y }, line.bytes.get(x) else ' ') }
  }

  ground
}

fn Ground.mark(edit self, at: Point, symbol: u8) {
  match symbol {
    'A'..='Z' => @pegs[at] = symbol
    '^' => @pitches.push(Pitch { center: at, facing: :north })
    '>' => @pitches.push(Pitch { center: at, facing: :east })
    'v' => @pitches.push(Pitch { center: at, facing: :south })
    '<' => @pitches.push(Pitch { center: at, facing: :west })
    '*' => @obstacles[at] = :tree
    '#' => @obstacles[at] = :hedge
    '~' => @obstacles[at] = :pond
    'w' => @obstacles[at] = :hut
    '=' => @obstacles[at] = :canvas
    '@' => {
      @washroom = at
      @lawn.add(at)
    }
    ' ' | '.' => if is_square(at) { @lawn.add(at) }
    else => panic("a map has a symbol that means nothing")
  }
}

pub fn is_square(at: Point) -> Bool { at.x % 2 != 0 and at.y % 2 != 0 }

pub fn is_corner(at: Point) -> Bool { at.x % 2 == 0 and at.y % 2 == 0 }

pub fn is_between_squares(at: Point) -> Bool { not is_square(at) and not is_corner(at) }

// The middle of a square is never in line with a rope. So no rope lies along a camper's path, or is
// counted for the steps on both sides of a square.
pub proof fn ropes_miss_every_square(center: Point, peg: Point, square: Point) {
  require is_between_squares(center) and is_corner(peg) and is_square(square)
  claim turn(center, peg, square) != 0

  // One of the two products in `turn` is odd and the other is even.
  prove turn(center, peg, square) % 2 != 0
}
