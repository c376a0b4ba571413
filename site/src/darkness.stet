// Night on the map: the dark, the lights that break it, and the campers with their torches.
import ./drawing { place, place_spot, quirk }
import ./ground { Ground }
import ./night
import ./walks { Pose }

const cries: List<Text> = ["Oof!", "Argh!", "Ow!", "Eek!", "Whoa!"]

pub view Darkness(land: Ground, poses: List<Pose>) {
  verge = drawing.verge
  (width, height) = (drawing.width(land) + 2 * verge, drawing.height(land) + 2 * verge)

  <g class="night">
    <defs>
      <Glow id="light" color="black"/>
      <Glow id="warmth" color="#ffd873"/>
      <mask id="dark">
        <rect x={-verge} y={-verge} width={width} height={height} fill="white"/>
        <g fill="url(#light)"><Lights land={land} poses={poses}/></g>
      </mask>
    </defs>
    <rect class="dark" x={-verge} y={-verge} width={width} height={height} mask="url(#dark)"/>
    <g class="warmth" fill="url(#warmth)"><Lights land={land} poses={poses}/></g>
    <Fireflies land={land}/>
    for number, pose in poses key number {
      if pose.stage is :walking | :fallen { <Camper number={number} pose={pose}/> }
    }
    for number, pose in poses key number { <Remark number={number} pose={pose}/> }
  </g>
}

view Glow(id: Literal, color: Literal) {
  <radialGradient id={id}>
    <stop offset="0.35" stop-color={color}/>
    <stop offset="1" stop-color={color} stop-opacity="0"/>
  </radialGradient>
}

// These shapes are drawn twice, once to cut holes in the dark and once to tint them.
view Lights(land: Ground, poses: List<Pose>) {
  <circle r="115" transform={place(land.washroom)}/>
  for number, pitch in land.pitches key number {
    <circle r="78" opacity="0.7" transform={place(pitch.center)}/>
  }
  for number, pose in poses key number {
    if pose.stage is :walking | :fallen {
      <g transform={place_spot(pose.spot)}>
        <circle r="48"/>
        <g class="turning" style.rotate="{pose.heading}deg"><ellipse cx="52" rx="68" ry="40"/></g>
      </g>
    }
  }
}

view Fireflies(land: Ground) {
  for square in land.lawn key (square.x, square.y) {
    if quirk(square, 7) == 1 {
      <g transform={place(square)}>
        <circle class="firefly" r="2" style.animation-delay="{quirk(square, 60) * -100}ms"/>
      </g>
    }
  }
}

// A camper is seen from above, facing east, in pajamas and a nightcap.
view Camper(number: Int, pose: Pose) {
  <g class="camper camper-{number} {pose.stage.name}" transform={place_spot(pose.spot)}>
    <g class="turning" style.rotate="{pose.heading}deg">
      if pose.stage == :fallen {
        <g class="sprawl">
          <path class="limbs" d="M 4 -3 l -20 -8 M 4 3 l -21 6 M 16 -6 l 11 -14 M 16 6 l 13 12"/>
          <ellipse class="pajamas" cx="10" rx="13" ry="9"/>
          <g transform="translate(26 0)"><Head/></g>
        </g>
      } else {
        <ellipse class="slipper" cy="-6" rx="7" ry="4"/>
        <ellipse class="slipper other" cy="6" rx="7" ry="4"/>
        <path class="limbs" d="M 0 10 l 12 -1"/>
        <path class="torch" d="M 13 9 h 8"/>
        <ellipse class="pajamas" rx="8" ry="15"/>
        <Head/>
      }
    </g>
  </g>
}

view Head() {
  <circle class="face" cx="2" r="8"/>
  <path class="nightcap" d="M 3 -8 q -11 -1 -19 10 q 10 7 19 6 z"/>
  <circle class="bobble" cx="-16" cy="2" r="3.5"/>
}

view Remark(number: Int, pose: Pose) {
  <g transform={place_spot(pose.spot)}>
    match pose.stage {
      :fallen => <text class="cry" y="-10">{cries[(number + pose.falls - 1) % cries.size]}</text>
      :arrived => if pose.falls == 0 {
        <text class="points" y="-10">"+{night.points_per_camper}"</text>
      }
      :asleep | :walking => {}
    }
  </g>
}
