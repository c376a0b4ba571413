// The pegs in words, for a screen reader, which takes the map as one picture. The list changes with
// every letter that's typed, so it mustn't be a live region.
import ./campers
import ./game
import ./geometry { Point }
import ./ropes

const numbers: List<Text> = [
  "one", "two", "three", "four", "five", "six", "seven", "eight", "nine", "ten", "eleven", "twelve",
]

pub view PegList() {
  live land = game.site.ground
  live center = @land.pitches[game.selected].center

  <section id="pegs" class="sr-only" aria-labelledby="pegs-heading">
    <h3 id="pegs-heading">"Pegs, from the center of {campers.name(game.selected)}'s tent"</h3>
    <ol>
      for peg in ropes.nearest_first(@land.pegs, @center) key (peg.x, peg.y) {
        <li>
          "{Char(@land.pegs[peg])}, {directions(@center, peg)}, {holding(game.holders.get(peg))}"
        </li>
      }
    </ol>
  </section>
}

fn holding(holder: Int?) -> Text {
  if holder is some(pitch) { "holds {campers.name(pitch)}'s rope" } else { "free" }
}

fn directions(from: Point, to: Point) -> Text {
  var parts = List<Text>()
  if to.y < from.y { parts.push("{squares(from.y - to.y)} north") }
  if to.y > from.y { parts.push("{squares(to.y - from.y)} south") }
  if to.x > from.x { parts.push("{squares(to.x - from.x)} east") }
  if to.x < from.x { parts.push("{squares(from.x - to.x)} west") }
  parts.join(" and ")
}

// A square is two units wide.
fn squares(units: Int) -> Text {
  if units == 1 { return "half a square" }
  if units == 2 { return "one square" }
  whole = numbers.get(units / 2 - 1) else "{units / 2}"
  if units % 2 == 0 { "{whole} squares" } else { "{whole} and a half squares" }
}
