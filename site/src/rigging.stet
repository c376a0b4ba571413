// Draws what the player puts up: tents, ropes, and the pegs that hold them.
// Clicking these is a shortcut. The panel beside the map does the same for the keyboard.
import ./campers
import ./drawing { place }
import ./geometry { Line, Point, distance_squared }
import ./ground { Direction, Letter, Pitch }

table angle(facing: Direction) -> Int {
  :east  => 0
  :south => 90
  :west  => 180
  :north => 270
}

pub view Doormat(number: Int, pitch: Pitch) {
  <g class="camper-{number}" transform="{place(pitch.doormat())} rotate({angle(pitch.facing)})">
    <rect class="doormat" x="-14" y="-17" width="26" height="34" rx="2"/>
    <path class="weave" d="M -8 -12 v 24 m 7 0 v -24 m 7 0 v 24"/>
  </g>
}

// A tent is drawn with its door to the east, and then turned. Until it has a name, it shows its
// camper's.
pub view TentPitch(
  number: Int,
  pitch: Pitch,
  name: Str?,
  is_up: Bool,
  is_selected: Bool,
  on.choose,
) {
  <g
    class="pitch camper-{number}"
    class.up={is_up}
    class.selected={is_selected}
    role="presentation"
    transform={place(pitch.center)}
    on.click={on.choose()}
  >
    <g transform="rotate({angle(pitch.facing)})">
      <rect class="halo" x="-61" y="-31" width="122" height="62" rx="13"/>
      if is_up {
        <Canvas/>
      } else {
        <rect class="groundsheet" x="-54" y="-24" width="108" height="48" rx="7"/>
      }
    </g>
    <Label text={name else campers.name(number)} facing={pitch.facing}/>
  </g>
}

view Label(text: Str, facing: Direction) {
  <g transform={if facing.dx == 0 { "rotate(-90)" }}>
    <text class="label" class.long={text.size > 6} y="6">{text}</text>
  </g>
}

// A tent's name alone, to go over a rope that's drawn over the tent.
pub view TentName(number: Int, pitch: Pitch, name: Str) {
  <g class="name-alone up camper-{number}" transform={place(pitch.center)}>
    <Label text={name} facing={pitch.facing}/>
  </g>
}

view Canvas() {
  <g class="canvas">
    <path class="shadow" d="M -59 -29 h 106 l 16 16 v 26 l -16 16 h -106 z"/>
    <path class="lit" d="M -56 -26 q 51 5 102 0 l -3 26 h -94 z"/>
    <path class="shaded" d="M -56 26 q 51 -5 102 0 l -3 -26 h -94 z"/>
    <path class="shaded" d="M -56 -26 l 5 26 l -5 26 z"/>
    <path class="porch" d="M 46 -26 l 14 14 v 24 l -14 14 l -3 -26 z"/>
    <path class="door" d="M 44 0 l 16 -11 v 22 z"/>
  </g>
}

pub view Rope(number: Int, line: Line) {
  <g class="rope camper-{number}">
    <path class="cord" pathLength="1" d={drawing.segment(line)}/>
    <path class="core" pathLength="1" d={drawing.segment(line)}/>
  </g>
}

// One of the selected tent's ropes. It's drawn over the other tents, so it starts at the edge of
// its own. The arrow shows which peg it ends at, since it passes under any others.
pub view BoldRope(number: Int, pitch: Pitch, peg: Point) {
  path = drawing.from_tent_edge(pitch, peg)

  <g class="bold-rope camper-{number}">
    <path class="glow" pathLength="1" d={path}/>
    <path class="cord" pathLength="1" d={path}/>
    // A peg that touches the tent leaves no room for an arrow.
    if distance_squared(pitch.center, peg) > 5 {
      <g transform="{place(peg)} rotate({drawing.degrees(pitch.center, peg)})">
        <path class="arrow" d="M -38 -10 l 20 10 l -20 10 z"/>
      </g>
    }
  </g>
}

// The ground that a name's pegs take in. The tent stands if its center is inside.
pub view Spread(pegs: List<Point>, is_enclosing: Bool) {
  <g class="spread" class.enclosing={is_enclosing}>
    <polygon points={drawing.outline(pegs)}/>
  </g>
}

// `holder` is the pitch whose rope is on this peg. A peg is faded if its letter would go to
// another, and bold if it holds one of the selected tent's ropes.
pub view Peg(at: Point, letter: Letter, holder: Int?, is_faded: Bool, is_bold: Bool, on.choose) {
  <g
    class="peg camper-{holder else 0}"
    class.held={holder is not none}
    class.faded={is_faded}
    class.bold={is_bold}
    role="presentation"
    transform={place(at)}
    on.click={on.choose()}
  >
    <circle class="reach" r="28"/>
    <circle class="shadow" cx="1" cy="3" r="15"/>
    if is_bold { <circle class="ring" r="20"/> }
    <circle class="head" r="14.5"/>
    <text y="6.5">{Char(letter)}</text>
  </g>
}
