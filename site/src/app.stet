import ./drawing
import ./rigging { Peg, TentPitch }
import ./scenery { Scenery }
import ./sites

view Page() {
  land = sites.tour[0].ground

  <main>
    <svg viewBox={drawing.view_box(land)} role="img" aria-label="The campsite">
      <Scenery land={land}/>
      for number, pitch in land.pitches key number { <TentPitch number={number} pitch={pitch}/> }
      for at, letter in land.pegs key (at.x, at.y) { <Peg at={at} letter={letter}/> }
    </svg>
  </main>
}
