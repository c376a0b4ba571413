// Draws what the player puts up: tents, ropes, and the pegs that hold them.
import ./campers
import ./drawing { place }
import ./geometry { Point }
import ./ground { Direction, Letter, Pitch }

table angle(facing: Direction) -> Int {
  :east  => 0
  :south => 90
  :west  => 180
  :north => 270
}

// A tent is drawn with its door to the east, and then turned.
pub view TentPitch(number: Int, pitch: Pitch) {
  <g class="pitch camper-{number}" transform={place(pitch.center)}>
    <g transform="rotate({angle(pitch.facing)})">
      <rect class="doormat" x="76" y="-17" width="26" height="34" rx="2"/>
      <path class="weave" d="M 82 -12 v 24 m 7 0 v -24 m 7 0 v 24"/>
      <rect class="groundsheet" x="-54" y="-24" width="108" height="48" rx="7"/>
    </g>
    <text class="label" y="6" transform={if pitch.facing.dx == 0 { "rotate(-90)" }}>
      {campers.name(number)}
    </text>
  </g>
}

pub view Peg(at: Point, letter: Letter) {
  <g class="peg" transform={place(at)}>
    <circle class="peg-shadow" cx="1" cy="3" r="15"/>
    <circle class="head" r="14.5"/>
    <text y="6.5">{Char(letter)}</text>
  </g>
}
