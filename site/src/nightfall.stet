// The foot of the panel by day: what the next star takes, and the button that ends the day.
import icons { Icon }
import ./game
import ./midnight

pub view Nightfall() {
  live left = game.site.ground.pitches.size - game.camp.tents.size

  <div class="goal">
    <span class="ropes"><strong>{game.tally.ropes.with_noun("rope", "ropes")}</strong></span>
    if game.site.par is some(par) {
      <span class="muted">"{par} and no trips for ★★★"</span>
      <meter aria-label="Ropes toward the third star" max={par} value={game.tally.ropes}></meter>
    } else {
      <span class="muted">"No par yet"</span>
    }
  </div>
  <button
    id="nightfall"
    class="nightfall"
    disabled={not game.can_sleep}
    on.click={midnight.begin()}
  >
    <Icon name={icons.moon_star}/>
    if @left > 0 {
      "{@left.with_noun("tent", "tents")} still to pitch"
    } else if game.can_sleep {
      "Let night fall"
    } else {
      "Pitch or clear that name first"
    }
  </button>
}
