// What the browser remembers between visits. The rules for that are in visits.stet and ledger.stet.
import page
import storage
import widgets/toasts
import ./custom { Custom, Title }
import ./ledger { Key, Ledger }
import ./links { Received }
import ./moves { Move }
import ./places { Place }
import ./plans { FenceMove, Plan }
import ./play { Earnings }
import ./sites { Site }
import ./visits { Change, Outcome, Visit }

var known = Ledger(stored_texts())

// Where this tab is goes in storage that's this tab's alone.
const place_key = "guy-ropes/place"

var unsaved_place: Place? = none

live is_saved = @known.is_saved() and @unsaved_place is none

// The damaged text that the player has been told of, until it's mended.
var reported: Text? = none

live other_tabs = storage.watch(ledger.key_prefix, on.outside_change: catch_up())

task check_for_damage { save() }

task wait_for_room {
  run while not @is_saved

  loop {
    await sleep(2s)
    catch_up()
  }
}

task save_on_leaving {
  run while not @is_saved

  loop {
    await Window.wait_for(["pagehide"])
    catch_up()
  }
}

pub live is_muted = @known.is_muted()

pub fn visit(site: Str) -> Visit { @known.visit(site) }

// A tab that's reloaded goes back to its own place, and a new one to where the player last went.
pub fn place_to_resume() -> Place {
  Storage.get(:tab, place_key).map(text => places.read(text)) else @known.last_place()
}

pub fn keep_own_place(place: Place) {
  @unsaved_place = place
  save_place()
}

pub fn keep_last_place(place: Place) {
  read_again()
  @known.choose_last_place(place)
  save_or_tell()
}

pub fn keep_muted(wants_quiet: Bool) {
  read_again()
  @known.choose_muted(wants_quiet)
  save_or_tell()
}

pub fn add_move(site: Site, move: Move) { keep(site.id, :move(site, move)) }

pub fn undo(site: Str, shown: [Move]) { keep(site, :undo(shown)) }

// `made` has the moves that led to the night.
pub fn keep_result(site: Site, earned: Earnings, made: [Move]) {
  keep(site.id, :night(site, earned, made))
}

// The made and received sites, newest first.
pub live custom_sites: List<Site> =
  @known.sites().reversed().filter_map(id => visit(id).custom?.site(id))

// Returns the new site's id.
pub fn add_made(plan: Plan) -> Text {
  read_again()
  add("made-{page.uuid()}", Custom { plan })
}

// Returns the site's id.
pub fn receive(found: Received) -> Text {
  read_again()
  add(@known.id_for(found, "received-{page.uuid()}"), found.custom)
}

fn add(id: Str, custom: Custom) -> Text {
  keep(id, :add(custom, @known.next_arrival(Clock.now())))
  id
}

pub fn retitle(site: Str, title: Title) { keep(site, :retitle(title)) }

pub fn delete(site: Str) { keep(site, :delete) }

pub fn redraw(site: Str, shown: Plan, wanted: Plan, was_warned: Bool) -> Outcome {
  attempt(site, :redraw(shown, wanted, was_warned))
}

pub fn move_fence(site: Str, shown: Plan, move: FenceMove) -> Outcome {
  attempt(site, :move_fence(shown, move))
}

fn keep(site: Str, change: Change) {
  if attempt(site, change) != :done { tell_of_clash() }
}

fn attempt(site: Str, change: Change) -> Outcome {
  read_again()
  outcome = @known.make(site, change)
  if outcome == :done { save_or_tell() } else { save() }
  outcome
}

fn stored_texts() -> Map<Key, Text> {
  var texts = Map<Key, Text>()
  for name in Storage.keys(:local) {
    key = ledger.key_named(name) else continue
    texts[key] = Storage.get(:local, name) else continue
  }

  texts
}

fn read_again() {
  texts = stored_texts()
  if texts != @known.texts and not @known.take_in(texts) { tell_of_clash() }
}

fn catch_up() {
  read_again()
  save()
}

fn save_or_tell() {
  save()
  if not @is_saved { tell_of_failure() }
}

fn save() {
  save_place()
  may_replace_damage = set_damage_aside()
  for key in @known.due() {
    if @known.is_damaged(key) and not may_replace_damage { continue }
    if Storage.set(:local, key.name(), @known.text_for(key)) { @known.note_saved(key) }
  }

  read_again()
  if @known.unreadable() is none { @reported = none }
  if @is_saved { tell_of_failure.stop() }
}

fn save_place() {
  if @unsaved_place is some(place) and Storage.set(:tab, place_key, place.text()) {
    @unsaved_place = none
  }
}

// Returns false if there's text that can't be read, and no room for a copy of it.
fn set_damage_aside() -> Bool {
  unreadable = @known.unreadable()
  if unreadable is not none and unreadable != @reported {
    toasts.show("Some saved progress couldn't be read.", kind: :warning, duration: 0s)
  }

  @reported = unreadable
  unreadable is none or Storage.set(:local, "guy-ropes.unread", unreadable)
}

action tell_of_failure() {
  skip if running

  notice = "Your changes couldn't be saved on this device."
  while await toasts.show_with_button(notice, "Try again", kind: :error, duration: 0s) {
    catch_up()
  }
}

fn tell_of_clash() {
  toasts.show(
    "A change wasn't saved, since another tab had changed that site.",
    kind: :warning,
    duration: 0s,
  )
}
