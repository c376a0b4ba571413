// The play that's on the screen, and the saving of it. Its rules are in play.stet.
import ./camp { Attempt, Tent }
import ./geometry { Point }
import ./play { Play }
import ./saved
import ./sites { Site }
import ./walks { Walk }
import ./whereabouts

// Each tab has its own copy of the moves, so that another can't change a night that's under way.
var current: Play = resume(whereabouts.first_site())

pub live site: Site = @current.site
pub live camp = @current.camp
pub live selected = @current.selected
pub live typed = @current.typed
pub live is_night = @current.is_night
pub live can_undo = not @current.made.is_empty()
pub live can_sleep = @current.can_sleep()
pub live draft = @current.draft()
pub live attempt: Attempt? = @current.attempt()
pub live can_pitch = @current.can_pitch()
pub live tents: Map<Int, Tent> = @current.shown_tents()

// The pitch whose rope is on each peg.
pub live holders: Map<Point, Int> = find_holders()

fn find_holders() -> Map<Point, Int> {
  var found = Map<Point, Int>()
  for number, tent in @tents {
    for peg in tent.pegs { found[peg] = number }
  }

  found
}

live outlook = @current.outlook()
pub live paths: List<Walk> = @outlook.paths
pub live tally = @outlook.tally

live saved_moves = saved.visit(@site.id).moves

// By day, the copy follows what's saved.
task follow_saved_moves {
  restart on @saved_moves, @current.made, @is_night

  @current.catch_up(@saved_moves)
}

fn resume(chosen: Site) -> Play { Play(chosen, saved.visit(chosen.id).moves) }

// This and the next are for whereabouts.stet, which says where the tab is.
pub fn begin(chosen: Site) { @current = resume(chosen) }

// The site's title, par or fence has changed, so the selected tent and its half-typed name stay.
pub fn carry_on(latest: Site) {
  var next = resume(latest)
  next.select(@selected)
  next.write(@typed)
  @current = next
}

pub fn select(pitch: Int) { @current.select(pitch) }

pub fn write(text: Str) { @current.write(text) }

pub fn add_letter(letter: Str) { write("{@draft}{letter}") }

pub fn remove_letter() { write(@draft.first_bytes(max(@draft.size - 1, 0))) }

pub fn pitch() {
  if @current.pitch() { save_last_move() }
}

pub fn strike(pitch_number: Int) {
  if @current.strike(pitch_number) { save_last_move() }
}

pub fn strike_all() {
  if @current.strike_all() { save_last_move() }
}

pub fn undo() {
  shown = copy @current.made
  if @current.undo() { saved.undo(@site.id, shown) }
}

fn save_last_move() { saved.add_move(@site, @current.made[@current.made.size - 1]) }

// The result is saved at once, so it counts even if nobody stays to watch.
pub fn fall_asleep() {
  if @current.fall_asleep() is some(earned) { saved.keep_result(@site, earned, @current.made) }
}

pub fn wake_up() { @current.wake_up() }
