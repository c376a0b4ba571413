// The rules, as the player reads them.
import widgets/dialog { Dialog }
import ./night
import ./words

pub view Help(on.close) {
  <Dialog class="help" aria-label="How to play" on.close={on.close()}>
    <h2>"How to play"</h2>
    <ol>
      <li>
        <Sketch
          ropes="M 50 35 L 18 14 M 50 35 L 84 20 M 50 35 L 44 60"
          pegs={[("N", 18, 14), ("A", 84, 20), ("P", 44, 60)]}
        />
        <p>
          <strong>"Name each tent. "</strong>
          "Use a word of {words.shortest} to {words.longest} letters. Each letter runs a rope to the nearest free peg that bears it, and a peg holds just one rope. Faded pegs have a nearer twin."
        </p>
      </li>
      <li>
        <Sketch
          ropes="M 50 35 L 70 12 M 50 35 L 88 36 M 50 35 L 72 60"
          pegs={[("H", 70, 12), ("U", 88, 36), ("T", 72, 60)]}
          is_fallen={true}
        />
        <p>
          <strong>"Surround it. "</strong>
          "A tent stands only if its pegs enclose its center. If they're all on one side, over it goes."
        </p>
      </li>
      <li>
        <Sketch
          ropes="M 50 35 L 50 6 M 50 35 L 14 52 M 50 35 L 90 50"
          pegs={[("O", 50, 9), ("W", 14, 52), ("L", 90, 50)]}
          trail="M 8 22 H 92"
        />
        <p>
          <strong>"Leave a way to the washroom. "</strong>
          "At midnight a camper sets out from every door, onto its doormat and then square by square, on the route that crosses the fewest ropes. The dots show it, and a red cross is a trip."
        </p>
      </li>
    </ol>
    <p>
      "Each camper who never trips is worth {night.points_per_camper}. If nobody trips, every rope adds {night.points_per_rope} more, so be as wordy as you dare."
    </p>
    <button class="primary" on.click={on.close()}>"Back to the campsite"</button>
  </Dialog>
}

view Sketch(ropes: Str, pegs: [(Text, Int, Int)], is_fallen: Bool = false, trail: Str? = none) {
  <svg class="camper-0" viewBox="0 0 100 72" aria-hidden="true">
    <path class="ropes" d={ropes}/>
    <path class="tent" class.fallen={is_fallen} d="M 36 28 h 24 l 6 7 l -6 7 h -24 z m 0 7 h 30"/>
    if trail is some(path) {
      <path class="trail" d={path}/>
      <circle class="trip" cx="50" cy="22" r="5"/>
      <path class="cross" d="M 48 20 l 4 4 m 0 -4 l -4 4"/>
    }
    for i, (letter, x, y) in pegs key i {
      <circle class="head" cx={x} cy={y} r="7"/>
      <text x={x} y={y + 3}>{letter}</text>
    }
  </svg>
}
