// The dialog in which a site is chosen.
import icons { Icon }
import widgets/dialog { Dialog }
import ./drawing
import ./game
import ./plans { Columns, Plan, Rows }
import ./rigging { TentPitch }
import ./saved
import ./scenery { Scenery }
import ./sites { Origin, Site }
import ./stars { StarRow }
import ./whereabouts
import ./wild

pub view SitePicker(on.close) {
  var todays = wild.site_for(whereabouts.today())

  // Whether the site that's chosen will be copied, to start a new one.
  var is_making = false
  live earned = sites.tour.sum(site => Int(saved.visit(site.id).stars))
  live heading = if @is_making { "Make a site" } else { "Campsites" }

  fn choose(site: Site) {
    if @is_making {
      whereabouts.make(plans.copy_of(site.ground))
    } else {
      whereabouts.open(:play(site.id))
    }

    on.close()
  }

  <Dialog class="picker" aria-label={@heading} on.close={on.close()}>
    <header>
      <h2>{@heading}</h2>
      if not @is_making {
        <span class="earned muted">"{@earned} of {3 * sites.tour.size} stars"</span>
        <button class="make" on.click={@is_making = true}>
          <Icon name={icons.pencil_ruler}/>"Make a site"
        </button>
      }
      <button class="ghost icon" aria-label="Close" on.click={on.close()}>
        <Icon name={icons.x}/>
      </button>
    </header>
    if @is_making {
      <BareLawn
        on.start={
          whereabouts.make(value)
          on.close()
        }
      />
      <h3>"Or choose a map to copy"</h3>
    }
    <div class="cards">
      for site in sites.tour { <Card site={site} on.choose={choose(site)}/> }
      // Midnight may have passed since this card was drawn. Any wild site's id opens today's, but a
      // copy is of the map that the card shows.
      <Card site={@todays} note="New every day" on.choose={choose(@todays)}/>
      // An earlier day's wild site can be copied for as long as it's open.
      if @is_making and wild.is_id(whereabouts.site_id) and whereabouts.site_id != @todays.id {
        <Card site={game.site} note="Open now" on.choose={choose(game.site)}/>
      }
    </div>
    <Shelf
      origin={:made}
      heading="Your sites"
      can_delete={not @is_making}
      on.choose={choose(value)}
    >
      "The sites that you make will be kept here."
    </Shelf>
    <Shelf
      origin={:received}
      heading="Sent to you"
      can_delete={not @is_making}
      on.choose={choose(value)}
    >
      "Open a friend's link, and their site will be kept here."
    </Shelf>
  </Dialog>
}

view BareLawn(on.start: Plan) {
  var columns: Columns = 10
  var rows: Rows = 7

  <form class="bare" on.submit={on.start(Plan(@columns, @rows))}>
    <label>
      "Squares wide"
      <select autofocus value={edit @columns}>
        for count in plans.fewest_columns..=plans.most_columns {
          <option value={count}>{count}</option>
        }
      </select>
    </label>
    <label>
      "Squares deep"
      <select value={edit @rows}>
        for count in plans.fewest_rows..=plans.most_rows { <option value={count}>{count}</option> }
      </select>
    </label>
    <button class="primary">"Start from bare lawn"</button>
  </form>
}

// The children are what's said while the shelf is empty.
view Shelf(origin: Origin, heading: Str, can_delete: Bool, children: view(), on.choose: Site) {
  live shown = saved.custom_sites.filter(site => site.origin == origin)

  action ask_to_delete(site: Site) {
    skip if running

    is_agreed = await dialog.confirm(
      "Delete “{site.title}”?",
      detail: "Its map, tents, best score and stars will go from this browser. Any link to it will still work.",
      accept: "Delete",
      is_destructive: true,
    )
    if is_agreed { saved.delete(site.id) }
  }

  <section class="shelf {origin.name}" aria-label={heading} tabindex="-1">
    <h3>{heading}</h3>
    if @shown.is_empty() { <p class="muted">children()</p> }
    <div class="cards">
      for site in @shown {
        is_unfinished = saved.visit(site.id).custom is some(own) and not own.plan.is_playable()
        <div class="kept">
          <Card
            site={site}
            note={if is_unfinished { "Unfinished" } else { none }}
            on.choose={on.choose(site)}
          />
          if can_delete {
            <button
              class="icon small delete"
              aria-label="Delete {site.title}"
              on.click={ask_to_delete(site)}
            >
              <Icon name={icons.trash_2}/>
            </button>
          }
        </div>
      }
    </div>
  </section>
}

view Card(site: Site, note: Str? = none, on.choose) {
  live visit = saved.visit(site.id)

  <button class="plain site" aria-current={site.id == whereabouts.site_id} on.click={on.choose()}>
    <svg
      viewBox={drawing.view_box(site.ground)}
      preserveAspectRatio={
        if site.origin == :built_in { "xMidYMid slice" } else { "xMidYMid meet" }
      }
      aria-hidden="true"
    >
      <Scenery land={site.ground}/>
      for number, pitch in site.ground.pitches key number {
        <TentPitch number={number} pitch={pitch} name="" is_up={true} is_selected={false}/>
      }
    </svg>
    if note is some(text) { <span class="note">{text}</span> }
    <strong>{site.title}</strong>
    <span class="facts">
      <StarRow earned={@visit.stars}/>
      <small>
        if @visit.best_score > 0 {
          "Best {@visit.best_score}"
        } else {
          {site.ground.pitches.size.with_noun("tent", "tents")}
        }
      </small>
    </span>
  </button>
}
