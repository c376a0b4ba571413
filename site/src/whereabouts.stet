// Where this tab is. What opens at each place is decided in places.stet.
import locale
import time { Date }
import widgets/toasts
import ./custom { Custom }
import ./game
import ./places { Opening, Place }
import ./plans { Plan }
import ./saved
import ./sites { Site }

var found_on_loading: Opening = opening(saved.place_to_resume())

// Only `show` changes this, and it keeps the game on the site that's in play.
pub var place: Place = @found_on_loading.place()

pub live site_id = @place.id()
pub live is_in_editor = @place is :editor(_)

// What's saved of this place's site, if it was made or received.
pub live kept: Custom? = saved.visit(@site_id).custom

// The game always has a site, even while the editor hides it.
pub fn first_site() -> Site {
  if @found_on_loading is :play(site) { site } else { places.back_garden }
}

// The player has chosen to go there, so a new tab will open there too.
pub fn open(wanted: Place) {
  show(wanted)
  saved.keep_last_place(@place)
}

pub fn make(plan: Plan) { open(:editor(saved.add_made(plan))) }

fn show(wanted: Place) {
  found = opening(wanted)
  match found {
    :play(site) => game.begin(site)
    :editor(_) => game.wake_up()
    :back_garden(is_damaged) => {
      if is_damaged {
        toasts.show("That site is damaged, and can't be played.", kind: :warning)
      }

      game.begin(places.back_garden)
    }
  }

  @place = found.place()
}

fn opening(wanted: Place) -> Opening { wanted.opening(saved.visit(wanted.id()).custom, today()) }

pub fn today() -> Date {
  now = Clock.now()
  locale.local_date(now) else time.date(now)
}

// By day, the title, the par and the map follow what's saved. A deleted site goes even at night.
task follow_saved_site {
  restart on @place, @kept, game.is_night

  if not @is_in_editor and game.site.origin == :built_in { return }
  own = @kept else return show(@place)
  latest = own.site(@site_id)
  if @is_in_editor or game.is_night or latest == game.site { return }
  if latest.ground == game.site.ground { return game.carry_on(latest) }

  toasts.show("This site's map was changed in another tab.")
  has_same_pieces = own.plan.layout() == plans.copy_of(game.site.ground).layout()
  if has_same_pieces and opening(@place) is :play(_) { game.carry_on(latest) } else { show(@place) }
}

// A tab also moves without the player's choosing, as when its site is deleted.
task keep_own_place {
  restart on @place

  saved.keep_own_place(@place)
}
