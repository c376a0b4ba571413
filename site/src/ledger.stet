// What one tab knows to be in the browser's storage, and the changes that it has yet to put there.
//
// A browser has no lock on its storage, so of two tabs that write a key at the same moment, one
// loses. Each site and each setting therefore has a key of its own. The old save stands in for any
// that has no text yet. It's never copied out, since that would take room, and writes to every key.
import json
import ./links { Received }
import ./old_save { OldSave }
import ./places { Place }
import ./visits { Change, Outcome, Visit }

pub type Key = old_save | site(id: Text) | last_place | is_muted

pub const key_prefix = "guy-ropes"
const site_prefix = "guy-ropes/site/"

pub fn Key.name(self) -> Text {
  // No two share a name.
  claim key_named(result) == self

  match self {
    :old_save => "guy-ropes"
    :site(id) => "{site_prefix}{id}"
    :last_place => "guy-ropes/last-site"
    :is_muted => "guy-ropes/is-muted"
  }
}

pub fn key_named(name: Str) -> Key? {
  if name.strip_prefix(site_prefix) is some(id) { return :site(id) }
  match name {
    "guy-ropes" => :old_save
    "guy-ropes/last-site" => :last_place
    "guy-ropes/is-muted" => :is_muted
    else => none
  }
}

// A site's unsaved changes, which turn `base` into `visit`.
data Unsaved { base: Visit, changes: List<Change> = [], visit: Visit }

pub type Ledger {
  pub readonly texts: Map<Key, Text> = Map(),
  // These two are what could be read of the texts.
  earlier: OldSave = OldSave {},
  records: Map<Text, Visit> = Map(),
  unsaved_sites: Map<Text, Unsaved> = Map(),
  unsaved_settings: Map<Key, Text> = Map(),
}
  claim every site: Text { @records.get(site) == record_in(@texts, site) }
  claim every key, _ in @unsaved_settings { key is :last_place | :is_muted }

spec fn record_in(texts: Map<Key, Text>, site: Str) -> Visit? {
  json.try_decode<Visit>(try texts.get(:site(site)))
}

pub fn Ledger.new(texts: Map<Key, Text>) -> Ledger {
  var ledger = Ledger {}
  _ = ledger.take_in(texts)
  ledger
}

pub fn Ledger.visit(self, site: Str) -> Visit { @unsaved_sites.get(site)?.visit else @stored(site) }

fn Ledger.stored(self, site: Str) -> Visit {
  // What becomes of a site that has a key depends on its own text, and on no other.
  claim if @texts.get(:site(site)) is some(text) {
    result == (json.try_decode<Visit>(text) else Visit {})
  }

  if @texts.has(:site(site)) {
    @records.get(site) else Visit {}
  } else {
    @earlier.visits.get(site) else Visit {}
  }
}

// Every site that has anything saved or unsaved, oldest first.
pub fn Ledger.sites(self) -> List<Text> {
  claim every site: Text { result.has(site) or @visit(site).is_blank() }

  Set.of(@earlier.visits.keys() + @records.keys() + @unsaved_sites.keys())
    .keys()
    .sorted_by(site => @visit(site).arrival else 0)
}

// A site that's added now comes after the others, even if the clock has been put back.
pub fn Ledger.next_arrival(self, now: Moment) -> Int {
  latest = @sites().filter_map(site => @visit(site).arrival).max() else 0
  max(now.ms(), latest.checked_add(1) else latest)
}

// Where a link's site is, or should go. Two tabs that open it at once have to choose the same id,
// so `spare_id` is only for when a record that was edited by hand has that one.
pub fn Ledger.id_for(self, found: Received, spare_id: Str) -> Text {
  require @visit(spare_id).is_blank()
  claim if any site: Text { @visit(site).holds(found.custom) } {
    @visit(result).holds(found.custom)
  } else {
    @visit(result).is_blank()
  }

  for site in @sites() {
    if @visit(site).holds(found.custom) { return site }
  }

  id = "received-{found.fingerprint()}"
  if @visit(id).is_blank() { id } else { spare_id }
}

// Where the player last chose to go, in any tab.
pub fn Ledger.last_place(self) -> Place {
  places.read(@setting(:last_place) else @earlier.last_place)
}

pub fn Ledger.is_muted(self) -> Bool {
  if @setting(:is_muted) is some(text) { text == "true" } else { @earlier.is_muted }
}

fn Ledger.setting(self, key: Key) -> Text? { @unsaved_settings.get(key) else @texts.get(key) }

pub type Choice = last_place(Place) | is_muted(Bool)

pub fn Ledger.choose(edit self, choice: Choice) {
  match choice {
    :last_place(place) => @unsaved_settings[:last_place] = place.text()
    :is_muted(wants_quiet) => @unsaved_settings[:is_muted] = "{wants_quiet}"
  }
}

pub fn Ledger.make(edit self, site: Str, change: Change) -> Outcome {
  require change.is_for(site)
  claim (@visit(site), result) == applied((old self).visit(site), change)
  claim identical(self, Ledger { ..old self, unsaved_sites: @unsaved_sites })
  claim every other: Text {
    other == site or @unsaved_sites.get(other) == (old @unsaved_sites).get(other)
  }

  // It counts as unsaved just when it changed something.
  claim @unsaved_sites.has(site)
    == ((old @unsaved_sites).has(site) or @visit(site) != (old self).visit(site))

  before = copy @visit(site)
  (visit, outcome) = applied(before, change)
  if visit != before {
    edit unsaved = @unsaved_sites.get_or_insert(site, Unsaved { base: before, visit: before })
    unsaved.changes.push(change)
    unsaved.visit = visit
  }

  outcome
}

fn applied(take visit: Visit, change: Change) -> (Visit, Outcome) {
  outcome = visit.apply(change)
  (visit, outcome)
}

// `texts` has all that's in storage now. Where another tab has saved a site, the unsaved changes
// are made again on top of that. Returns false if one of them no longer could be.
pub fn Ledger.take_in(edit self, texts: Map<Key, Text>) -> Bool {
  claim @texts == texts

  // A site's unsaved work is left alone unless what's stored of that site has changed.
  claim every site, unsaved in old @unsaved_sites {
    @unsaved_sites.has(site)
      and if @stored(site) == unsaved.base { @unsaved_sites[site] == unsaved }
  }

  claim if result {
    every site, unsaved in old @unsaved_sites {
      @unsaved_sites[site].changes.size >= unsaved.changes.size
    }
  }

  if texts.get(:old_save) != @texts.get(:old_save) {
    @earlier = texts.get(:old_save).map(text => old_save.read(text)) else OldSave {}
  }

  // Another tab's choice is later than the one that's waiting here.
  known = copy @texts
  @unsaved_settings.retain((key, _) => texts.get(key) == known.get(key))
  (@records, @texts) = (@records_in(texts), texts)

  var are_all_kept = true
  for site in @unsaved_sites.keys() {
    base = @stored(site)
    if base == @unsaved_sites[site].base { continue }
    again = redone(@unsaved_sites[site].changes, base)
    if again.changes.size < @unsaved_sites[site].changes.size { are_all_kept = false }
    @unsaved_sites[site] = again
  }

  are_all_kept
}

// It only decodes the texts that have changed.
fn Ledger.records_in(self, texts: Map<Key, Text>) -> Map<Text, Visit> {
  claim every site: Text { result.get(site) == record_in(texts, site) }

  var records = Map<Text, Visit>()
  for key, text in texts {
    invariant every site: Text {
      records.get(site) == if _rest.has(:site(site)) { none } else { record_in(texts, site) }
    }

    :site(id) = key else continue
    found = if @texts.get(key) == text {
      copy @records.get(id)
    } else {
      json.try_decode<Visit>(text)
    }

    if found is some(visit) { records[id] = visit }
  }

  records
}

fn redone(changes: [Change], base: Visit) -> Unsaved {
  var unsaved = Unsaved { base, visit: base }
  for change in changes {
    // An Undo still takes its move back, though another tab's may now come before that.
    again: Change = match change {
      :undo(shown) if shown.last() == unsaved.visit.moves.last() => :undo(copy unsaved.visit.moves)
      else => change
    }

    if unsaved.visit.apply(again) == :done { unsaved.changes.push(again) }
  }

  unsaved
}

pub fn Ledger.is_saved(self) -> Bool { @unsaved_sites.is_empty() and @unsaved_settings.is_empty() }

// The keys that have to be written, beginning with those that make room for the others.
pub fn Ledger.due(self) -> List<Key> {
  // A tab never writes a site that it hasn't changed, unless that can't be read.
  claim every site: Text {
    result.has(:site(site)) == (@unsaved_sites.has(site) or @is_damaged(:site(site)))
  }

  var keys = @texts.keys().filter(key => @is_damaged(key))
  if @earlier.visits.any((site, _) => @is_deleting(site)) { keys.push(:old_save) }
  keys += @unsaved_sites.keys()
    .sorted_by(site => not @is_deleting(site))
    .map(site => Key.site(site))
  Set.of(keys + @unsaved_settings.keys()).keys()
}

fn Ledger.is_deleting(self, site: Str) -> Bool {
  @unsaved_sites.get(site) is some(unsaved)
    and unsaved.base.custom is not none
    and unsaved.visit.is_blank()
}

// It's none if the key should be removed.
pub fn Ledger.text_for(self, key: Key) -> Text? {
  // What's written for a site reads back as this tab has it.
  claim if key is :site(id) {
    if result is some(text) {
      json.spells(text, @visit(id))
    } else {
      @visit(id).is_blank() and not @earlier.visits.has(id)
    }
  }

  // The old save only ever loses a site that's being deleted.
  claim if key == :old_save {
    result is some(text)
      and if json.try_decode<OldSave>(text) returns read_back {
        read_back is some(tidied) and every site, visit in @earlier.visits {
          @is_deleting(site) or tidied.visits.get(site) == visit
        }
      }
  }

  match key {
    :old_save => {
      var visits = copy @earlier.visits
      visits.retain((site, _) => not @is_deleting(site))
      json.encode(OldSave { ..@earlier, visits, unreadable: none })
    }
    :site(id) => {
      // A blank record hides the old save's, which another tab might write back.
      visit = @visit(id)
      if visit.is_blank() and not @earlier.visits.has(id) { none } else { json.encode(visit) }
    }
    :last_place => @last_place().text()
    :is_muted => "{@is_muted()}"
  }
}

// The key now holds its `text_for`, which the next `take_in` will find.
pub fn Ledger.note_saved(edit self, key: Key) {
  claim every site: Text {
    key == :site(site) or @unsaved_sites.get(site) == (old @unsaved_sites).get(site)
  }

  if key is :site(id) { @unsaved_sites.retain((site, _) => site != id) }
  @unsaved_settings.swap_remove(key)
}

pub fn Ledger.is_damaged(self, key: Key) -> Bool { @unreadable_in(key) is not none }

// The text that couldn't be read, with a line for each key's.
pub fn Ledger.unreadable(self) -> Text? {
  found = @texts.keys().filter_map(key => @unreadable_in(key))
  if found.is_empty() { none } else { found.join("\n") }
}

fn Ledger.unreadable_in(self, key: Key) -> Text? {
  text = try @texts.get(key)
  match key {
    :old_save => @earlier.unreadable
    :site(id) => if @records.has(id) { none } else { text }
    :last_place => none
    :is_muted => if text is "true" | "false" { none } else { text }
  }
}
