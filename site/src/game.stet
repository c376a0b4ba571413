// The day's play: which site is open, what stands on it, and the name that's being tried.
import locale
import time
import ./camp { Attempt, Tent, ropes_of }
import ./forecast
import ./moves { Move }
import ./saved
import ./sites { Site }
import ./walks { Walk }
import ./wild
import ./words

pub var site: Site = site_to_resume()

// Each tab plays from its own copy of the moves, so another can't change a night that's under way.
var made: List<Move> = saved.visit(@site.id).moves

pub live camp = moves.replay(@site.ground, @made)
pub live can_undo = not @made.is_empty()

// Nothing can be pitched, struck or typed while it's night.
pub var is_night = false

// Night waits for a half-typed name, so that the ropes which count are the ones that were showing.
pub live can_sleep = @camp.is_full() and @draft.is_empty()

// The pitch whose tent is being named.
pub var selected = @camp.next_empty(0)

// This keeps the case that it was typed in, since rewriting a field would move its caret.
pub var typed = ""

pub live draft = words.tidy(@typed)
pub live attempt: Attempt? = if @draft.is_empty() { none } else { @camp.attempt(@selected, @draft) }
pub live can_pitch = @attempt is some(tried) and tried.flaw is none

// The tents as they're shown, with the name that's being tried in place of the one it would
// replace.
pub live tents: Map<Int, Tent> = with_attempt(@camp.tents, @selected, @attempt)

// How the night would go with those tents.
live outlook = forecast.with_ropes(@site.ground, ropes_of(@site.ground, @tents))
pub live paths: List<Walk> = @outlook.paths
pub live tally = @outlook.tally

fn with_attempt(take standing: Map<Int, Tent>, pitch: Int, tried: Attempt?) -> Map<Int, Tent> {
  if tried is some(trial) { standing[pitch] = trial.tent }
  standing
}

// Yesterday's wild site has gone, so someone who left off there gets today's.
fn site_to_resume() -> Site {
  if wild.is_id(saved.last_site) { todays_site() } else { sites.find(saved.last_site) }
}

pub fn todays_site() -> Site {
  now = Clock.now()
  wild.site_for(locale.local_date(now) else time.date(now))
}

pub fn open(chosen: Site) {
  @is_night = false
  @typed = ""
  @site = chosen
  @made = saved.visit(chosen.id).moves
  @selected = @camp.next_empty(0)
  saved.keep_last_site(chosen.id)
}

pub fn select(pitch: Int) {
  if pitch != @selected { @typed = "" }
  @selected = pitch
}

pub fn write(text: Str) {
  if @is_night { return }
  letters = words.tidy(text)
  @typed = if letters.size == text.size { text } else { letters }
}

pub fn add_letter(letter: Str) { write("{@draft}{letter}") }

pub fn remove_letter() { @typed = @draft.first_bytes(max(@draft.size - 1, 0)) }

pub fn pitch() {
  if not @can_pitch { return }
  make(:pitch(@selected, @draft))
  @selected = @camp.next_empty(@selected)
}

pub fn strike(pitch_number: Int) {
  make(:strike(pitch_number))
  @selected = pitch_number
}

pub fn strike_all() {
  make(:strike_all)
  @selected = 0
}

pub fn undo() {
  last = @made.pop() else return
  saved.keep_moves(@site.id, @made)
  @typed = ""

  // A saved move may name a tent that this site doesn't have.
  if last is :pitch(number, _) | :strike(number) and 0 <= number < @site.ground.pitches.size {
    @selected = number
  }
}

// The result is saved at once, so it counts even if nobody stays to watch.
pub fn fall_asleep() {
  if not @can_sleep { return }
  @is_night = true
  saved.keep_result(@site.id, @tally.score(), @tally.stars(@site.par))
}

pub fn wake_up() { @is_night = false }

fn make(move: Move) {
  @made.push(move)
  saved.keep_moves(@site.id, @made)
  @typed = ""
}
