// The panel at night: how each camper is getting on, and then the score.
import icons { Icon }
import ./campers
import ./game
import ./midnight
import ./night { Tally }
import ./sites
import ./stars { StarRow }
import ./walks { Pose }
import ./whereabouts
import ./wild

pub view Report() {
  <ul aria-label="Campers">
    for number, pose in midnight.poses key number {
      <li class="camper-{number}" class.tripped={pose.falls > 0}>
        <strong>{campers.name(number)}</strong>
        <span class="progress">{progress(pose)}</span>
      </li>
    }
  </ul>
  <div role="status">
    if midnight.is_over { <Result tally={game.tally}/> }
  </div>
  if midnight.is_over {
    <Morning/>
  } else {
    <button autofocus on.click={midnight.skip_to_end()}>
      <Icon name={icons.fast_forward}/>"Skip ahead"
    </button>
  }
}

view Morning() {
  live leads_on = game.tally.is_quiet() and sites.tour.any(site => site.id == game.site.id)

  // The end of the tour leads to the day's wild site.
  live next = sites.after(game.site.id)

  fn go_on() {
    whereabouts.open(:play(@next?.id else wild.id_for(whereabouts.today())))
  }

  if @leads_on {
    <button class="onward" autofocus on.click={go_on()}>
      "On to {@next?.title else wild.title}"<Icon name={icons.arrow_right}/>
    </button>
  }
  <button autofocus={not @leads_on} on.click={game.wake_up()}>
    <Icon name={icons.sunrise}/>"Back to daylight"
  </button>
}

fn progress(pose: Pose) -> Text {
  match pose.stage {
    :asleep => "is stirring"
    :walking => if pose.falls == 0 { "is on the way" } else { "is limping on" }
    :fallen => "is face down in the grass"
    :arrived => match pose.falls {
      0 => "made it"
      1 => "tripped once"
      2 => "tripped twice"
      else => "tripped {pose.falls} times"
    }
  }
}

view Result(tally: Tally) {
  <div class="result">
    <div class="award"><StarRow earned={tally.stars(game.site.par)}/></div>
    <h3>{headline(tally)}</h3>
    <dl>
      <div>
        <dt>"{tally.safe} of {tally.campers} campers safe"</dt>
        <dd>{tally.safe * night.points_per_camper}</dd>
      </div>
      <div>
        <dt>
          if tally.is_quiet() { "{tally.ropes} ropes, and no trips" } else { "No bonus for ropes" }
        </dt>
        <dd>{tally.bonus()}</dd>
      </div>
      <div class="total"><dt>"Score"</dt><dd>{tally.score()}</dd></div>
    </dl>
    <p class="next-star">{next_goal(tally, game.site.par)}</p>
  </div>
}

fn headline(tally: Tally) -> Str {
  if tally.is_quiet() {
    "A quiet night"
  } else if tally.safe == 0 {
    "Utter mayhem"
  } else {
    "Bumps in the night"
  }
}

fn next_goal(tally: Tally, par: Int?) -> Text {
  match tally.stars(par) {
    0 => "Get half of the campers there safely for a star."
    1 => "Get everyone there safely for the second star."
    2 => {
      more = (par else panic("with no par, a quiet night has three stars")) - tally.ropes
      "Use longer names, with {more.with_noun("more rope", "more ropes")}, for the third star."
    }
    3 => "The warden is impressed."
  }
}
