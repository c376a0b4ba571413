// What the browser remembers between visits. The rules for that are in visits.stet and ledger.stet.
//
// Every save takes the same steps: `read_storage`, change the ledger, and `write_storage`. A new
// kind of change doesn't take them itself, but calls one of these:
// - `change_site`, for a Change that only another tab can spoil. It tells the player if one has.
// - `try_changing_site`, for a Change whose caller deals with a refusal.
// - `change_setting`, for a Choice, which is never refused.
// Each tells the player if there's no room, and `sync` then tries again until there is.
import page
import storage
import widgets/toasts
import ./custom { Custom, Title }
import ./ledger { Choice, Key, Ledger }
import ./links { Received }
import ./moves { Move }
import ./places { Place }
import ./plans { FenceMove, Plan }
import ./play { Earnings }
import ./sites { Site }
import ./visits { Change, Outcome, Visit }

var known = Ledger(stored_texts())

// Where this tab is goes in storage that's this tab's alone, so it isn't in the ledger.
const place_key = "guy-ropes/place"

var unsaved_place: Place? = none

live is_saved = @known.is_saved() and @unsaved_place is none

// The unreadable text that the player has been told of, until it's replaced.
var reported: Text? = none

live other_tabs = storage.watch(ledger.key_prefix, on.outside_change: sync())

// Nothing has been changed yet, but any text that couldn't be read is due to be replaced.
task write_on_loading { write_storage() }

task sync_until_saved {
  run while not @is_saved

  loop {
    await sleep(2s)
    sync()
  }
}

task sync_on_leaving {
  run while not @is_saved

  loop {
    await Window.wait_for(["pagehide"])
    sync()
  }
}

pub live is_muted = @known.is_muted()

pub fn visit(site: Str) -> Visit { @known.visit(site) }

// The made and received sites, newest first.
pub live custom_sites: List<Site> =
  @known.sites().reversed().filter_map(id => visit(id).custom?.site(id))

// A tab that's reloaded goes back to its own place, and a new one to where the player last went.
pub fn place_to_resume() -> Place {
  Storage.get(:tab, place_key).map(text => places.read(text)) else @known.last_place()
}

pub fn keep_own_place(place: Place) {
  @unsaved_place = place
  write_own_place()
}

pub fn keep_last_place(place: Place) { change_setting(:last_place(place)) }

pub fn keep_muted(wants_quiet: Bool) { change_setting(:is_muted(wants_quiet)) }

pub fn add_move(site: Site, move: Move) { change_site(site.id, :move(site, move)) }

pub fn undo(site: Str, shown: [Move]) { change_site(site, :undo(shown)) }

// `made` has the moves that led to the night.
pub fn keep_result(site: Site, earned: Earnings, made: [Move]) {
  change_site(site.id, :night(site, earned, made))
}

// This and the next return the site's id. They read first, since a site's id and its order in the
// list depend on what other tabs have added.
pub fn add_made(plan: Plan) -> Text {
  read_storage()
  add("made-{page.uuid()}", Custom { plan })
}

pub fn receive(found: Received) -> Text {
  read_storage()
  add(@known.id_for(found, "received-{page.uuid()}"), found.custom)
}

fn add(id: Str, custom: Custom) -> Text {
  change_site(id, :add(custom, @known.next_arrival(Clock.now())))
  id
}

pub fn retitle(site: Str, title: Title) { change_site(site, :retitle(title)) }

pub fn delete(site: Str) { change_site(site, :delete) }

pub fn redraw(site: Str, shown: Plan, wanted: Plan, was_warned: Bool) -> Outcome {
  try_changing_site(site, :redraw(shown, wanted, was_warned))
}

pub fn move_fence(site: Str, shown: Plan, move: FenceMove) -> Outcome {
  try_changing_site(site, :move_fence(shown, move))
}

fn change_site(site: Str, change: Change) {
  if try_changing_site(site, change) != :done { tell_of_clash() }
}

fn try_changing_site(site: Str, change: Change) -> Outcome {
  read_storage()
  outcome = @known.make(site, change)
  write_storage()
  if outcome == :done and not @is_saved { tell_of_failure() }
  outcome
}

fn change_setting(choice: Choice) {
  read_storage()
  @known.choose(choice)
  write_storage()
  if not @is_saved { tell_of_failure() }
}

// A save with no new change, so a notice of failure that has been dismissed doesn't come back.
fn sync() {
  read_storage()
  write_storage()
}

// Takes in what other tabs have saved, so that a change goes on top of theirs.
fn read_storage() {
  texts = stored_texts()
  if texts != @known.texts and not @known.take_in(texts) { tell_of_clash() }
}

fn stored_texts() -> Map<Key, Text> {
  var texts = Map<Key, Text>()
  for name in Storage.keys(:local) {
    key = ledger.key_named(name) else continue
    texts[key] = Storage.get(:local, name) else continue
  }

  texts
}

// Writes all that's due. Whatever there's no room for stays due.
fn write_storage() {
  write_own_place()
  may_replace_damage = set_damage_aside()
  for key in @known.due() {
    if @known.is_damaged(key) and not may_replace_damage { continue }
    if Storage.set(:local, key.name(), @known.text_for(key)) { @known.note_saved(key) }
  }

  // The ledger has let go of the changes that were written, and a tab isn't told of its own writes.
  // Without this read, the page would go back to what was stored before them.
  read_storage()
  if @known.unreadable() is none { @reported = none }
  if @is_saved { tell_of_failure.stop() }
}

fn write_own_place() {
  if @unsaved_place is some(place) and Storage.set(:tab, place_key, place.text()) {
    @unsaved_place = none
  }
}

// Returns false if there's text that can't be read, and no room for a copy of it.
fn set_damage_aside() -> Bool {
  unreadable = @known.unreadable()
  if unreadable is not none and unreadable != @reported {
    toasts.show("Some saved progress couldn't be read.", kind: :warning, duration: 0s)
  }

  @reported = unreadable
  unreadable is none or Storage.set(:local, "guy-ropes.unread", unreadable)
}

action tell_of_failure() {
  skip if running

  notice = "Your changes couldn't be saved on this device."
  while await toasts.show_with_button(notice, "Try again", kind: :error, duration: 0s) { sync() }
}

fn tell_of_clash() {
  toasts.show(
    "A change wasn't saved, since another tab had changed that site.",
    kind: :warning,
    duration: 0s,
  )
}
