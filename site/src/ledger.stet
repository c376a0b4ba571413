// What one tab knows to be in the browser's storage, and the changes that it has yet to put there.
//
// A browser has no lock on its storage, so of two tabs that write a key at the same moment, one
// loses. Each site and each setting therefore has a key of its own. The old save stands in for any
// that has no text yet. It's never copied out, since that would take room, and writes to every key.
import json
import ./links { Received }
import ./old_save { Progress }
import ./places { Place }
import ./visits { Change, Outcome, Visit }

pub type Key = old_save | site(id: Text) | last_place | is_muted

pub const key_prefix = "guy-ropes"
const site_prefix = "guy-ropes/site/"

pub fn Key.name(self) -> Text {
  // No two share a name.
  claim key_named(result) == self

  match self {
    :old_save => "guy-ropes"
    :site(id) => "{site_prefix}{id}"
    :last_place => "guy-ropes/last-site"
    :is_muted => "guy-ropes/is-muted"
  }
}

pub fn key_named(name: Str) -> Key? {
  if name.strip_prefix(site_prefix) is some(id) { return :site(id) }
  match name {
    "guy-ropes" => :old_save
    "guy-ropes/last-site" => :last_place
    "guy-ropes/is-muted" => :is_muted
    else => none
  }
}

// A site's unsaved changes, which turn `base` into `visit`.
data Draft { base: Visit, changes: List<Change> = [], visit: Visit }

pub type Ledger {
  pub readonly texts: Map<Key, Text> = Map(),
  // These two are what could be read of the texts.
  earlier: Progress = Progress {},
  records: Map<Text, Visit> = Map(),
  drafts: Map<Text, Draft> = Map(),
  // The settings that are unsaved.
  choices: Map<Key, Text> = Map(),
}
  claim every site: Text { @records.get(site) == record_in(@texts, site) }
  claim every key, _ in @choices { key is :last_place | :is_muted }

spec fn record_in(texts: Map<Key, Text>, site: Str) -> Visit? {
  json.try_decode<Visit>(try texts.get(:site(site)))
}

pub fn Ledger.new(texts: Map<Key, Text>) -> Ledger {
  var ledger = Ledger {}
  _ = ledger.take_in(texts)
  ledger
}

pub fn Ledger.visit(self, site: Str) -> Visit { @drafts.get(site)?.visit else @stored(site) }

fn Ledger.stored(self, site: Str) -> Visit {
  // What becomes of a site that has a key depends on its own text, and on no other.
  claim if @texts.get(:site(site)) is some(text) {
    result == (json.try_decode<Visit>(text) else Visit {})
  }

  if @texts.has(:site(site)) {
    @records.get(site) else Visit {}
  } else {
    @earlier.visits.get(site) else Visit {}
  }
}

// Every site that has anything saved or unsaved, oldest first.
pub fn Ledger.sites(self) -> List<Text> {
  claim every site: Text { result.has(site) or @visit(site).is_blank() }

  Set.of(@earlier.visits.keys() + @records.keys() + @drafts.keys())
    .keys()
    .sorted_by(site => @visit(site).arrival else 0)
}

// A site that's added now comes after the others, even if the clock has been put back.
pub fn Ledger.next_arrival(self, now: Moment) -> Int {
  latest = @sites().filter_map(site => @visit(site).arrival).max() else 0
  max(now.ms(), latest.checked_add(1) else latest)
}

// Where a link's site is, or should go. Two tabs that open it at once have to choose the same id,
// so `spare_id` is only for when a record that was edited by hand has that one.
pub fn Ledger.id_for(self, found: Received, spare_id: Str) -> Text {
  require @visit(spare_id).is_blank()
  claim if any site: Text { @visit(site).holds(found.custom) } {
    @visit(result).holds(found.custom)
  } else {
    @visit(result).is_blank()
  }

  for site in @sites() {
    if @visit(site).holds(found.custom) { return site }
  }

  id = "received-{found.fingerprint()}"
  if @visit(id).is_blank() { id } else { spare_id }
}

// Where the player last chose to go, in any tab.
pub fn Ledger.last_place(self) -> Place {
  places.read(@setting(:last_place) else @earlier.last_place)
}

pub fn Ledger.is_muted(self) -> Bool {
  if @setting(:is_muted) is some(text) { text == "true" } else { @earlier.is_muted }
}

fn Ledger.setting(self, key: Key) -> Text? { @choices.get(key) else @texts.get(key) }

pub fn Ledger.choose_last_place(edit self, place: Place) { @choices[:last_place] = place.text() }

pub fn Ledger.choose_muted(edit self, wants_quiet: Bool) { @choices[:is_muted] = "{wants_quiet}" }

pub fn Ledger.make(edit self, site: Str, change: Change) -> Outcome {
  require change.is_for(site)
  claim (@visit(site), result) == applied((old self).visit(site), change)
  claim identical(self, Ledger { ..old self, drafts: @drafts })
  claim every other: Text {
    other == site or @drafts.get(other) == (old @drafts).get(other)
  }

  // It counts as unsaved just when it changed something.
  claim @drafts.has(site) == ((old @drafts).has(site) or @visit(site) != (old self).visit(site))

  before = copy @visit(site)
  (visit, outcome) = applied(before, change)
  if visit != before {
    edit draft = @drafts.get_or_insert(site, Draft { base: before, visit: before })
    draft.changes.push(change)
    draft.visit = visit
  }

  outcome
}

fn applied(take visit: Visit, change: Change) -> (Visit, Outcome) {
  outcome = visit.apply(change)
  (visit, outcome)
}

// `texts` has all that's in storage now. Where another tab has saved a site, the unsaved changes
// are made again on top of that. Returns false if one of them no longer could be.
pub fn Ledger.take_in(edit self, texts: Map<Key, Text>) -> Bool {
  claim @texts == texts

  // A site's unsaved work is left alone unless what's stored of that site has changed.
  claim every site, draft in old @drafts {
    @drafts.has(site) and if @stored(site) == draft.base { @drafts[site] == draft }
  }

  claim if result {
    every site, draft in old @drafts { @drafts[site].changes.size >= draft.changes.size }
  }

  if texts.get(:old_save) != @texts.get(:old_save) {
    @earlier = texts.get(:old_save).map(text => old_save.read(text)) else Progress {}
  }

  // Another tab's choice is later than the one that's waiting here.
  known = copy @texts
  @choices.retain((key, _) => texts.get(key) == known.get(key))
  (@records, @texts) = (@records_in(texts), texts)

  var are_all_kept = true
  for site in @drafts.keys() {
    base = @stored(site)
    if base == @drafts[site].base { continue }
    again = redone(@drafts[site].changes, base)
    if again.changes.size < @drafts[site].changes.size { are_all_kept = false }
    @drafts[site] = again
  }

  are_all_kept
}

// It only decodes the texts that have changed.
fn Ledger.records_in(self, texts: Map<Key, Text>) -> Map<Text, Visit> {
  claim every site: Text { result.get(site) == record_in(texts, site) }

  var records = Map<Text, Visit>()
  for key, text in texts {
    invariant every site: Text {
      records.get(site) == if _rest.has(:site(site)) { none } else { record_in(texts, site) }
    }

    :site(id) = key else continue
    found = if @texts.get(key) == text {
      copy @records.get(id)
    } else {
      json.try_decode<Visit>(text)
    }

    if found is some(visit) { records[id] = visit }
  }

  records
}

fn redone(changes: [Change], base: Visit) -> Draft {
  var draft = Draft { base, visit: base }
  for change in changes {
    // An Undo still takes its move back, though another tab's may now come before that.
    again: Change = match change {
      :undo(shown) if shown.last() == draft.visit.moves.last() => :undo(copy draft.visit.moves)
      else => change
    }

    if draft.visit.apply(again) == :done { draft.changes.push(again) }
  }

  draft
}

pub fn Ledger.is_saved(self) -> Bool { @drafts.is_empty() and @choices.is_empty() }

// The keys that have to be written, beginning with those that make room for the others.
pub fn Ledger.due(self) -> List<Key> {
  // A tab never writes a site that it hasn't changed, unless that can't be read.
  claim every site: Text {
    result.has(:site(site)) == (@drafts.has(site) or @is_damaged(:site(site)))
  }

  var keys = @texts.keys().filter(key => @is_damaged(key))
  if @earlier.visits.any((site, _) => @is_deleting(site)) { keys.push(:old_save) }
  keys += @drafts.keys().sorted_by(site => not @is_deleting(site)).map(site => Key.site(site))
  Set.of(keys + @choices.keys()).keys()
}

fn Ledger.is_deleting(self, site: Str) -> Bool {
  @drafts.get(site) is some(draft) and draft.base.custom is not none and draft.visit.is_blank()
}

// It's none if the key should be removed.
pub fn Ledger.text_for(self, key: Key) -> Text? {
  // What's written for a site reads back as this tab has it.
  claim if key is :site(id) {
    if result is some(text) {
      json.spells(text, @visit(id))
    } else {
      @visit(id).is_blank() and not @earlier.visits.has(id)
    }
  }

  // The old save only ever loses a site that's being deleted.
  claim if key == :old_save {
    result is some(text)
      and if json.try_decode<Progress>(text) returns read_back {
        read_back is some(tidied) and every site, visit in @earlier.visits {
          @is_deleting(site) or tidied.visits.get(site) == visit
        }
      }
  }

  match key {
    :old_save => {
      var visits = copy @earlier.visits
      visits.retain((site, _) => not @is_deleting(site))
      json.encode(Progress { ..@earlier, visits, unread: none })
    }
    :site(id) => {
      // A blank record hides the old save's, which another tab might write back.
      visit = @visit(id)
      if visit.is_blank() and not @earlier.visits.has(id) { none } else { json.encode(visit) }
    }
    :last_place => @last_place().text()
    :is_muted => "{@is_muted()}"
  }
}

// The key now holds its `text_for`, which the next `take_in` will find.
pub fn Ledger.note_saved(edit self, key: Key) {
  claim every site: Text {
    key == :site(site) or @drafts.get(site) == (old @drafts).get(site)
  }

  if key is :site(id) { @drafts.retain((site, _) => site != id) }
  @choices.swap_remove(key)
}

pub fn Ledger.is_damaged(self, key: Key) -> Bool { @unread_in(key) is not none }

// The text that couldn't be read, with a line for each key's.
pub fn Ledger.unread(self) -> Text? {
  found = @texts.keys().filter_map(key => @unread_in(key))
  if found.is_empty() { none } else { found.join("\n") }
}

fn Ledger.unread_in(self, key: Key) -> Text? {
  text = try @texts.get(key)
  match key {
    :old_save => @earlier.unread
    :site(id) => if @records.has(id) { none } else { text }
    :last_place => none
    :is_muted => if text is "true" | "false" { none } else { text }
  }
}
