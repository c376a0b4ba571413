// The parts of a site that never change: grass, water, trees, hedges and the washroom.
import ./drawing { place, quirk }
import ./geometry { Line, Point }
import ./ground { Direction, Ground, Obstacle, moved }

pub view Scenery(land: Ground) {
  live bridges = bridges_of(land)

  <Grass land={land}/>
  <Water squares={squares_of(land, :pond) + @bridges}/>
  for square in @bridges key (square.x, square.y) {
    <Bridge at={square} angle={bridge_angle(land, square) else 0}/>
  }
  <Hedge squares={squares_of(land, :hedge)}/>
  for square in squares_of(land, :tree) key (square.x, square.y) { <Tree at={square}/> }
  <Washroom squares={squares_of(land, :hut)} doormat={land.washroom}/>
}

fn squares_of(land: Ground, kind: Obstacle) -> List<Point> {
  land.obstacles.keys().filter(square => land.obstacles[square] == kind)
}

fn bridges_of(land: Ground) -> List<Point> {
  var found = List<Point>()
  for square in land.lawn {
    if bridge_angle(land, square) is not none { found.push(square) }
  }

  found
}

// Lawn that has water on opposite sides is drawn as a bridge, turned by this many degrees.
fn bridge_angle(land: Ground, square: Point) -> Int? {
  wet = Direction.all.filter(side => land.obstacles.get(moved(square, side, 2)) == some(:pond))
  if wet.has(:north) and wet.has(:south) { return 0 }
  if wet.has(:east) and wet.has(:west) { return 90 }
  none
}

// A path that joins each square to its neighbors. With a wide, round stroke it makes one soft
// shape.
fn blob(squares: [Point]) -> Text {
  var path = ""
  for square in squares {
    path.add("M {drawing.pair(square)} h 0.1 ")
    for next in [moved(square, :east, 2), moved(square, :south, 2)] {
      if squares.has(next) { path.add(drawing.segment(Line { from: square, to: next })) }
    }
  }

  path
}

view Grass(land: Ground) {
  (width, height) = (drawing.width(land), drawing.height(land))
  verge = drawing.verge

  <rect class="verge" x={-verge} y={-verge} width={width + 2 * verge} height={height + 2 * verge}/>
  <rect class="lawn" width={width} height={height}/>
  <path class="mown" d={mown_squares(land)}/>
  for square in land.lawn key (square.x, square.y) {
    if quirk(square, 4) == 0 { <Tuft at={square}/> }
  }
  <rect class="rail" width={width} height={height}/>
  <rect class="posts" width={width} height={height}/>
}

// The lawn is mown in a checker pattern, which shows the grid that the campers walk on.
fn mown_squares(land: Ground) -> Text {
  side = 2 * drawing.unit
  var path = ""
  for row in 0..land.rows {
    for column in row % 2..land.columns by 2 {
      path.add("M {column * side} {row * side} h {side} v {side} h {-side} z ")
    }
  }

  path
}

view Tuft(at: Point) {
  <g transform="{place(at)} translate({quirk(at, 29) - 14} {quirk(at, 23) - 8})">
    <path class="tuft" d="M 0 0 l -4 -6 M 0 0 v -8 M 0 0 l 4 -6"/>
    if quirk(at, 3) == 0 { <circle class="daisy" cy="-9" r="1.6"/> }
  </g>
}

view Water(squares: List<Point>) {
  <path class="blob bank" d={blob(squares)}/>
  <path class="blob water" d={blob(squares)}/>
  <path class="blob deep" d={blob(squares)}/>
  for square in squares key (square.x, square.y) {
    <g transform="{place(square)} rotate({quirk(square, 30) - 15})">
      match quirk(square, 5) {
        0 => {
          <path class="duck" d="M -11 -3 q 2 11 12 9 q 8 -2 6 -8 a 5 5 0 1 0 -7 -1 q -5 3 -11 0 z"/>
          <path class="bill" d="M 8 -8 l 5 1.5 l -5 2 z"/>
        }
        1 => <path class="lily" d="M 6 4 l 8 -3 a 8.5 8.5 0 1 0 0 6 z"/>
        else => <path class="ripple" d="M -12 0 q 4 -5 8 0 t 8 0 t 8 0"/>
      }
    </g>
  }
}

view Bridge(at: Point, angle: Int) {
  <g transform="{place(at)} rotate({angle})">
    <rect class="deck" x="-32" y="-23" width="64" height="46"/>
    <path class="planks" d="M -20 -23 v 46 m 10 0 v -46 m 10 0 v 46 m 10 0 v -46 m 10 0 v 46"/>
    <path class="handrail" d="M -32 -24 h 64 M -32 24 h 64"/>
  </g>
}

view Hedge(squares: List<Point>) {
  <path class="blob hedge-shadow" d={blob(squares)} transform="translate(3 5)"/>
  <path class="blob hedge" d={blob(squares)}/>
  <path class="blob hedge-top" d={blob(squares)} transform="translate(-2 -3)"/>
  for square in squares key (square.x, square.y) {
    <path
      class="leaves"
      transform="{place(square)} rotate({quirk(square, 360)})"
      d="M -14 -8 q 4 -5 8 0 M 4 -2 q 4 -5 8 0 M -8 12 q 4 -5 8 0"
    />
  }
}

view Tree(at: Point) {
  <g transform={place(at)}>
    <circle class="shadow" cx="4" cy="6" r="31"/>
    for leaf in 0..7 {
      <circle class="crown" cx="18" r="14" transform="rotate({leaf * 51 + quirk(at, 50)})"/>
    }
    <circle class="crown-top" cx="-2" cy="-3" r="21"/>
    <circle class="crown-light" cx="-7" cy="-9" r="10"/>
    if quirk(at, 2) == 0 {
      <path
        class="apples"
        transform="rotate({quirk(at, 360)})"
        d="M 10 -8 h 0.1 M -13 8 h 0.1 M 7 17 h 0.1"
      />
    }
  </g>
}

view Washroom(squares: List<Point>, doormat: Point) {
  first = squares.min_by(square => square.x + square.y) else return
  last = squares.max_by(square => square.x + square.y) else return
  (left, top) = (drawing.x(first) - 28, drawing.y(first) - 28)
  (width, height) = (drawing.x(last) + 28 - left, drawing.y(last) + 28 - top)

  <g transform={place(doormat)}>
    <rect class="paving" x="-24" y="-24" width="48" height="48" rx="8"/>
    <path class="joints" d="M -24 0 h 48 M -6 -24 v 24 M 8 0 v 24"/>
  </g>
  <rect class="shadow" x={left + 4} y={top + 6} width={width} height={height} rx="6"/>
  <rect class="roof" x={left} y={top} width={width} height={height} rx="6"/>
  <rect class="boards" x={left + 8} y={top + 8} width={width - 16} height={height - 16} rx="2"/>
  <g transform="translate({left + width / 2} {top + height / 2})">
    <rect class="sign" x="-23" y="-15" width="46" height="30" rx="7"/>
    <text class="sign-text" y="7">"WC"</text>
  </g>
}
