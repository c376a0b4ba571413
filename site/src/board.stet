// The map of the open site, with everything that's on it.
import ./darkness { Darkness }
import ./drawing
import ./game
import ./geometry { Line, Point, encloses }
import ./ground { Letter }
import ./midnight
import ./rigging { BoldRope, Doormat, Peg, Rope, Spread, TentName, TentPitch }
import ./ropes
import ./scenery { Scenery }
import ./trails { Trails, TripMarks }

live land = game.site.ground
live center = @land.pitches[game.selected].center

// The pegs that the next letter can't have. A tent's old ropes come up once a new name is begun.
live taken = game.camp.pegs_denied_to(game.selected) + (game.attempt?.tent.pegs else [])

// The pegs whose ropes stand out.
live bold: List<Point> = if game.is_night {
  []
} else {
  game.tents.get(game.selected)?.pegs else []
}

fn is_next_for_its_letter(peg: Point, letter: Letter) -> Bool {
  ropes.nearest_free(@land.pegs, @taken, @center, letter) == peg
}

pub view Board() {
  <svg
    viewBox={drawing.view_box(@land)}
    class.night={game.is_night}
    role="img"
    aria-label="Map of {game.site.title}"
    style.--shape={drawing.shape(@land)}
  >
    <Scenery land={@land}/>
    for number, pitch in @land.pitches key number { <Doormat number={number} pitch={pitch}/> }
    if game.attempt is some(attempt) {
      <Spread pegs={attempt.tent.pegs} is_enclosing={encloses(attempt.tent.pegs, @center)}/>
    }
    if not game.is_night { <Trails walks={game.paths}/> }
    <g class.dimmed={not @bold.is_empty()}><Ropes/></g>
    <Tents/>
    if not @bold.is_empty() { <BoldRopes/> }
    <Pegs/>
    if game.is_night { <Darkness land={@land} poses={midnight.poses}/> }
    if not game.is_night or midnight.is_over { <TripMarks walks={game.paths}/> }
  </svg>
}

view Ropes() {
  for number, tent in game.tents key number {
    for peg in tent.pegs key (peg.x, peg.y) {
      <Rope number={number} line={Line { from: @land.pitches[number].center, to: peg }}/>
    }
  }
}

view BoldRopes() {
  for peg in @bold key (peg.x, peg.y) {
    <BoldRope number={game.selected} pitch={@land.pitches[game.selected]} peg={peg}/>
  }
  for number, tent in game.tents key number {
    if number != game.selected {
      <TentName number={number} pitch={@land.pitches[number]} name={tent.name}/>
    }
  }
}

view Tents() {
  for number, pitch in @land.pitches key number {
    is_selected = number == game.selected and not game.is_night
    is_on_trial = is_selected and game.attempt is not none
    <TentPitch
      number={number}
      pitch={pitch}
      name={game.tents.get(number)?.name}
      is_up={if is_on_trial { game.can_pitch } else { game.tents.has(number) }}
      is_selected={is_selected}
      on.choose={game.select(number)}
    />
  }
}

view Pegs() {
  for at, letter in @land.pegs key (at.x, at.y) {
    <Peg
      at={at}
      letter={letter}
      holder={game.holders.get(at)}
      is_faded={not game.holders.has(at) and not is_next_for_its_letter(at, letter)}
      is_bold={@bold.has(at)}
      on.choose={game.add_letter("{Char(letter)}")}
    />
  }
}
