// The dialog in which a site is chosen.
import icons { Icon }
import widgets/dialog { Dialog }
import ./drawing
import ./game
import ./rigging { TentPitch }
import ./saved
import ./scenery { Scenery }
import ./sites { Site }
import ./stars { StarRow }

pub view SitePicker(on.close) {
  var todays = game.todays_site()
  live earned = sites.tour.sum(site => Int(saved.visit(site.id).stars))

  fn open(site: Site) {
    game.open(site)
    on.close()
  }

  <Dialog class="picker" aria-label="Campsites" on.close={on.close()}>
    <header>
      <h2>"Campsites"</h2>
      <span class="earned muted">"{@earned} of {3 * sites.tour.size} stars"</span>
      <button class="ghost icon" aria-label="Close" on.click={on.close()}>
        <Icon name={icons.x}/>
      </button>
    </header>
    <div class="cards">
      for site in sites.tour { <Card site={site} on.choose={open(site)}/> }
      // Midnight may have passed since this card was drawn.
      <Card site={@todays} note="New every day" on.choose={open(game.todays_site())}/>
    </div>
  </Dialog>
}

view Card(site: Site, note: Str? = none, on.choose) {
  live visit = saved.visit(site.id)

  <button class="plain site" aria-current={site.id == game.site.id} on.click={on.choose()}>
    <svg
      viewBox={drawing.view_box(site.ground)}
      preserveAspectRatio="xMidYMid slice"
      aria-hidden="true"
    >
      <Scenery land={site.ground}/>
      for number, pitch in site.ground.pitches key number {
        <TentPitch number={number} pitch={pitch} name="" is_up={true} is_selected={false}/>
      }
    </svg>
    if note is some(text) { <span class="note">{text}</span> }
    <strong>{site.title}</strong>
    <span class="facts">
      <StarRow earned={@visit.stars}/>
      <small>
        if @visit.best_score > 0 {
          "Best {@visit.best_score}"
        } else {
          "{site.ground.pitches.size} tents"
        }
      </small>
    </span>
  </button>
}
