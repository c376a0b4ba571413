// The play that's on the screen, and the saving of it. Its rules are in play.stet.
import locale
import time
import widgets/toasts
import ./camp { Attempt, Tent }
import ./custom { Custom }
import ./geometry { Point }
import ./plans { Plan }
import ./play { Play }
import ./saved
import ./sites { Site }
import ./walks { Walk }
import ./wild

// Each tab has its own copy of the moves, so that another can't change a night that's under way.
var current: Play = resume(site_to_resume(saved.place_to_resume()))

// The id of the made site that's in the editor, which then hides the play.
pub var editing: Text? = editor_to_resume(saved.place_to_resume())

pub live shown_id: Text = @editing else @site.id

pub live site: Site = @current.site
pub live camp = @current.camp
pub live selected = @current.selected
pub live typed = @current.typed
pub live is_night = @current.is_night
pub live can_undo = not @current.made.is_empty()
pub live can_sleep = @current.can_sleep()
pub live draft = @current.draft()
pub live attempt: Attempt? = @current.attempt()
pub live can_pitch = @current.can_pitch()
pub live tents: Map<Int, Tent> = @current.shown_tents()

// The pitch whose rope is on each peg.
pub live holders: Map<Point, Int> = find_holders()

fn find_holders() -> Map<Point, Int> {
  var found = Map<Point, Int>()
  for number, tent in @tents {
    for peg in tent.pegs { found[peg] = number }
  }

  found
}

live outlook = @current.outlook()
pub live paths: List<Walk> = @outlook.paths
pub live tally = @outlook.tally

live saved_moves = saved.visit(@site.id).moves

// By day, the copy follows what's saved.
task catch_up {
  restart on @saved_moves, @current.made, @is_night

  @current.catch_up(@saved_moves)
}

// What's saved of the site that's showing, if it was made or received.
pub live kept: Custom? = saved.visit(@shown_id).custom

// By day, the title, the par and the map follow what's saved. A deleted site goes even at night.
task follow_changes {
  restart on @shown_id, @kept, @is_night

  if @editing is none and @site.origin == :built_in { return }
  own = @kept else return show(sites.tour[0])
  latest = own.site(@shown_id)
  if @editing is not none or @is_night or latest == @site { return }
  if latest.ground != @site.ground {
    toasts.show("This site's map was changed in another tab.")
    has_same_pieces = own.plan.layout() == plans.copy_of(@site.ground).layout()
    if not has_same_pieces or not own.plan.is_playable() { return show(latest) }
  }

  var next = resume(latest)
  next.select(@selected)
  next.write(@typed)
  @current = next
}

fn resume(chosen: Site) -> Play { Play(chosen, saved.visit(chosen.id).moves) }

// Yesterday's wild site has gone, so someone who left off there gets today's.
fn site_to_resume(id: Str) -> Site {
  if wild.is_id(id) { return todays_site() }
  if saved.visit(id).custom is some(own) and own.plan.is_playable() {
    own.site(id)
  } else {
    sites.find(id)
  }
}

// A place is a site's id, with this before it for that site's editor.
const in_editor = "editing-"

live place: Text = if @editing is some(id) { "{in_editor}{id}" } else { @site.id }

// A tab also moves without the player's choosing, as when its site is deleted.
task keep_own_place {
  restart on @place

  saved.keep_own_place(@place)
}

fn editor_to_resume(place: Str) -> Text? {
  id = place.strip_prefix(in_editor) else place
  own = try saved.visit(id).custom
  if not own.is_received and (id != place or not own.plan.is_playable()) { id } else { none }
}

pub fn todays_site() -> Site {
  now = Clock.now()
  wild.site_for(locale.local_date(now) else time.date(now))
}

pub fn open(chosen: Site) {
  show(chosen)
  saved.keep_last_site(@place)
}

// A site that can't be played yet goes to the editor. Only damage can do that to a received one.
fn show(chosen: Site) {
  if saved.visit(chosen.id).custom is some(own) and not own.plan.is_playable() {
    if not own.is_received { return show_editor(chosen.id) }
    toasts.show("That site is damaged, and can't be played.", kind: :warning)
    @current = resume(sites.tour[0])
  } else {
    @current = resume(chosen)
  }

  @editing = none
}

fn show_editor(id: Str) {
  @current.wake_up()
  @editing = id
}

pub fn open_editor(id: Str) {
  show_editor(id)
  saved.keep_last_site(@place)
}

pub fn make(plan: Plan) { open_editor(saved.add_made(plan)) }

pub fn select(pitch: Int) { @current.select(pitch) }

pub fn write(text: Str) { @current.write(text) }

pub fn add_letter(letter: Str) { write("{@draft}{letter}") }

pub fn remove_letter() { write(@draft.first_bytes(max(@draft.size - 1, 0))) }

pub fn pitch() {
  if @current.pitch() { save_last_move() }
}

pub fn strike(pitch_number: Int) {
  if @current.strike(pitch_number) { save_last_move() }
}

pub fn strike_all() {
  if @current.strike_all() { save_last_move() }
}

pub fn undo() {
  shown = copy @current.made
  if @current.undo() { saved.undo(@site.id, shown) }
}

fn save_last_move() { saved.add_move(@site, @current.made[@current.made.size - 1]) }

// The result is saved at once, so it counts even if nobody stays to watch.
pub fn fall_asleep() {
  if @current.fall_asleep() is some(earned) { saved.keep_result(@site, earned, @current.made) }
}

pub fn wake_up() { @current.wake_up() }
