// The list of the site's tents, for choosing one and for taking them down.
import icons { Icon }
import ./campers
import ./game

pub view Roster() {
  <ul aria-label="Tents" tabindex="-1">
    for number in 0..game.site.ground.pitches.size { <Row number={number}/> }
  </ul>
  <div class="row">
    <button class="ghost small" disabled={not game.can_undo} on.click={game.undo()}>
      <Icon name={icons.undo_2}/>"Undo"
    </button>
    <button class="ghost small" disabled={game.camp.tents.is_empty()} on.click={game.strike_all()}>
      <Icon name={icons.eraser}/>"Strike all"
    </button>
  </div>
}

view Row(number: Int) {
  live camper = campers.name(number)
  live tent = game.camp.tents.get(number)
  live trips = game.paths.get(number)?.trips.size else 0

  <li class="camper-{number}" class.selected={number == game.selected}>
    <button
      class="plain choose"
      aria-pressed={number == game.selected}
      on.click={game.select(number)}
    >
      <Icon name={icons.tent}/>
      <span class="who">{@camper}</span>
      if @tent is some(tent) {
        <strong class="name">{tent.name}</strong>
      } else {
        <span class="name muted">"not pitched"</span>
      }
      <span class="forecast" class.trips={@trips > 0}>
        if @trips == 0 { "clear" } else { {@trips.with_noun("trip", "trips")} }
      </span>
    </button>
    <button
      class="ghost icon small"
      aria-label="Strike {@camper}'s tent"
      disabled={@tent is none}
      on.click={game.strike(number)}
    >
      <Icon name={icons.x}/>
    </button>
  </li>
}
