// What the browser remembers between visits.
import json { Json }
import page
import storage
import widgets/toasts
import ./custom { Custom, Title }
import ./links { Received }
import ./moves { Move }
import ./night { Stars }
import ./plans { FenceMove, Hindrance, Plan }
import ./play { Earnings }
import ./sites { Site }

// A made or received site is kept with its progress, so the two always change together.
pub data Visit {
  moves: List<Move> = [],
  best_score: Int = 0,
  stars: Stars = 0,
  custom: Custom? = none,
}

Visit is Json

// The visits are kept by their site's id, oldest first.
type Progress {
  last_site: Text = "",
  visits: Map<Text, Visit> = Map(),
  is_muted: Bool = false,
  // Old text that couldn't all be read. It's saved with the rest until it has a key of its own, so
  // that no save can lose it.
  unread: Text? = none,
}
  // Whatever a tab saves, and however far behind it is, no more is lost than one Undo would take,
  // short of changing a site's pieces or deleting it.
  claim every method except [redraw, delete] {
    every site: Text {
      loses_at_most_the_last((old self).visit(site).moves, @visit(site).moves)
    }
  }
  claim every method { @unread == old @unread }
  // A received site's map, title and par never change.
  claim every method except [delete] {
    every site, before in old @visits {
      if before.custom is some(sent) and sent.is_received { @visit(site).custom == sent }
    }
  }

Progress is Json

live progress = storage.slot("guy-ropes", Progress {}, from_text: read)

task report_damage {
  restart on @progress.value.unread

  text = copy @progress.value.unread else return
  toasts.show("Some saved progress couldn't be read.", kind: :warning, duration: 0s)
  if Storage.set(:local, "guy-ropes.unread", text) {
    @progress.change(it => if it.unread == text { it.unread = none })
  }
}

pub live last_site = @progress.value.last_site
pub live is_muted = @progress.value.is_muted

pub fn visit(site: Str) -> Visit { @progress.value.visit(site) }

pub fn keep_last_site(site: Str) { @progress.change(it => it.last_site = site) }

pub fn keep_muted(wants_quiet: Bool) { @progress.change(it => it.is_muted = wants_quiet) }

pub fn add_move(site: Site, move: Move) { @progress.change(it => it.add_move(site, move)) }

pub fn undo(site: Str, shown: [Move]) { @progress.change(it => it.undo(site, shown)) }

// `made` has the moves that led to the night.
pub fn keep_result(site: Site, earned: Earnings, made: [Move]) {
  @progress.change(it => it.note_result(site, earned, made))
}

// The made and received sites, newest first.
pub live custom_sites: List<Site> =
  @progress.value.visits.keys().reversed().filter_map(id => visit(id).custom?.site(id))

// Returns the new site's id.
pub fn add_made(plan: Plan) -> Text {
  id = "made-{page.uuid()}"
  @progress.change(it => it.add(id, Custom { plan }))
  id
}

// Returns the site's id.
pub fn receive(found: Received) -> Text {
  spare_id = "received-{page.uuid()}"
  @progress.change(it => it.receive(spare_id, found))
}

pub fn retitle(site: Str, title: Title) { @progress.change(it => it.retitle(site, title)) }

pub fn delete(site: Str) { @progress.change(it => it.delete(site)) }

pub type Redrawing = done | needs_warning | out_of_date

pub fn redraw(site: Str, shown: Plan, wanted: Plan, was_warned: Bool) -> Redrawing {
  @progress.change(it => it.redraw(site, shown, wanted, was_warned))
}

// Returns the new map, or none if the saved one isn't the one that was shown.
pub fn move_fence(site: Str, shown: Plan, move: FenceMove) -> Plan? fails Hindrance {
  @progress.change(it => it.move_fence(site, shown, move))
}

// Keeps each setting and each site's record that can be read by itself.
fn read(text: Str) -> Progress? {
  claim if json.try_decode<Progress>(text) is some(whole) {
    result == whole
  } else {
    // What becomes of a site depends on its own record, and on no other.
    result is some(found) and found.unread == text and every site, record in records_in(text) {
      found.visits.get(site) == json.try_decode<Visit>(record)
    }
  }

  if json.try_decode<Progress>(text) is some(whole) { return whole }
  parts = members_of(text)
  Progress {
    last_site: json.try_decode<Text>(parts.get("last_site") else "") else "",
    visits: readable_visits(records_in(text)),
    is_muted: parts.get("is_muted") == "true",
    unread: text,
  }
}

fn readable_visits(records: Map<Text, Text>) -> Map<Text, Visit> {
  claim every site, record in records { result.get(site) == json.try_decode<Visit>(record) }

  var visits = Map<Text, Visit>()
  for site, record in records {
    invariant every other, text in records {
      visits.get(other) == if _rest.has(other) { none } else { json.try_decode<Visit>(text) }
    }

    if json.try_decode<Visit>(record) is some(readable) { visits[site] = readable }
  }

  visits
}

fn records_in(text: Str) -> Map<Text, Text> { members_of(members_of(text).get("visits") else "") }

// The JSON of each member of an object, whatever is in it. Any other text has no members.
fn members_of(text: Str) -> Map<Text, Text> {
  options = json.Options { max_depth: 1, keep_deeper_raw: true, allow_duplicates: true }
  var members = Map<Text, Text>()
  {
    for member in json.parse_with(text, options).root().entries() {
      members[member.name] = member.value.json()
    }
  } catch _ {
    return Map()
  }

  members
}

fn Progress.visit(self, site: Str) -> Visit { @visits.get(site) else Visit {} }

// A tab may be playing a map that another has since changed or deleted. What's done there isn't
// saved.
fn Progress.still_has(self, site: Site) -> Bool {
  claim if site.origin == :built_in { result }
  claim if site.origin != :built_in {
    result == (@visit(site.id).custom is some(kept) and kept.site(site.id).ground == site.ground)
  }

  site.origin == :built_in
    or (@visits.get(site.id)?.custom is some(kept) and kept.plan.ground() == site.ground)
}

fn Progress.add_move(edit self, site: Site, move: Move) {
  spec before = (old self).visit(site.id)
  claim if (old self).still_has(site) {
    @visit(site.id) == Visit { ..before, moves: before.moves + [move] }
  } else {
    identical(self, old self)
  }

  claim only_visit_differs(old self, self, site.id)

  if @still_has(site) { @visits.get_or_insert(site.id, Visit {}).moves.push(move) }
}

// `shown` has the moves that the player could see. If another tab has changed them since, the last
// one may not be the one that they meant, so it stays.
fn Progress.undo(edit self, site: Str, shown: [Move]) {
  spec before = (old self).visit(site)
  claim if before.moves == shown and not shown.is_empty() {
    @visit(site) == Visit { ..before, moves: shown[..shown.size - 1] }
  } else {
    @visit(site) == before
  }

  claim only_visit_differs(old self, self, site)

  if edit @visits.get(site) is some(kept) and kept.moves == shown { _ = kept.moves.pop() }
}

// A worse night never replaces a better one.
fn Progress.note_result(edit self, site: Site, earned: Earnings, made: [Move]) {
  require earned.site_id == site.id
  spec before = (old self).visit(site.id)
  claim if (old self).still_has(site) {
    @visit(site.id) == Visit {
      ..before,
      best_score: max(before.best_score, earned.score),
      stars: max(before.stars, earned.stars),
      custom: before.custom.map(kept => kept.after_night(made)),
    }
  } else {
    identical(self, old self)
  }

  claim only_visit_differs(old self, self, site.id)

  if not @still_has(site) { return }
  edit kept = @visits.get_or_insert(site.id, Visit {})
  kept.best_score = max(kept.best_score, earned.score)
  kept.stars = max(kept.stars, earned.stars)
  kept.custom = kept.custom.map(own => own.after_night(made))
}

fn Progress.add(edit self, site: Str, custom: Custom) {
  require not @visits.has(site)
  claim @visit(site) == Visit { custom }
  claim only_visit_differs(old self, self, site)

  @visits[site] = Visit { custom }
}

fn Progress.receive(edit self, spare_id: Str, found: Received) -> Text {
  require not @visits.has(spare_id)
  claim @visit(result).holds(found)
  claim if any _, known in old @visits { known.holds(found) } {
    identical(self, old self)
  } else {
    result == spare_id and @visit(result) == Visit { custom: found.custom }
  }

  claim only_visit_differs(old self, self, spare_id)

  for site, known in @visits {
    if known.holds(found) { return site }
  }

  @add(spare_id, found.custom)
  spare_id
}

fn Visit.holds(self, found: Received) -> Bool {
  @custom is some(kept) and kept.is_same_site(found.custom)
}

fn Progress.made_here(self, site: Str) -> Custom? {
  kept = try @visits.get(site)?.custom
  if kept.is_received { none } else { kept }
}

fn Progress.retitle(edit self, site: Str, title: Title) {
  claim if (old self).made_here(site) is some(before) {
    @visit(site) == Visit { ..(old self).visit(site), custom: Custom { ..before, title } }
  } else {
    identical(self, old self)
  }

  claim only_visit_differs(old self, self, site)

  kept = @made_here(site) else return
  @visits[site].custom = Custom { ..kept, title }
}

// `shown` is the map that the maker could see. It's what's saved that decides on a warning, since
// another tab may have played the site.
fn Progress.redraw(edit self, site: Str, shown: Plan, wanted: Plan, was_warned: Bool) -> Redrawing {
  spec before = (old self).visit(site)
  claim (result == :out_of_date) == ((old self).made_here(site)?.plan != shown)
  claim if result == :needs_warning { not was_warned and before.has_progress() }
  claim if result == :done and wanted != shown {
    before.custom is some(kept)
      and @visit(site) == Visit { custom: Custom { title: kept.title, plan: wanted } }
  } else {
    identical(self, old self)
  }

  // Nothing that was played for is lost without a warning.
  claim was_warned
    or (@visit(site) == Visit { ..before, custom: @visit(site).custom }
      and @visit(site).custom?.par == before.custom?.par)

  claim only_visit_differs(old self, self, site)

  kept = @made_here(site) else return :out_of_date
  if kept.plan != shown { return :out_of_date }
  if wanted == shown { return :done }
  if @visit(site).has_progress() and not was_warned { return :needs_warning }
  @visits[site] = Visit { custom: Custom { title: kept.title, plan: wanted } }
  :done
}

// It's what's saved that decides whether a side can move, since another tab may have set a par.
fn Progress.move_fence(edit self, site: Str, shown: Plan, move: FenceMove) -> Plan?
    fails Hindrance {
  spec before = (old self).visit(site)
  claim (succeeds and result is none) == ((old self).made_here(site)?.plan != shown)
  claim if fails {
    before.custom is some(own) and own.moving_fence(move, before.moves) fails _
  }

  // The tents, their Undo, the best score and the stars all stay.
  claim if succeeds and result is some(now) {
    before.custom is some(own)
      and own.moving_fence(move, before.moves) returns after
      and @visit(site) == Visit { ..before, custom: after }
      and now == after.plan
  } else {
    identical(self, old self)
  }

  claim only_visit_differs(old self, self, site)

  kept = try @made_here(site)
  if kept.plan != shown { return none }
  fenced = kept.moving_fence(move, @visit(site).moves)
  @visits[site].custom = fenced
  fenced.plan
}

fn Progress.delete(edit self, site: Str) {
  claim if (old self).visit(site).custom is none {
    identical(self, old self)
  } else {
    not @visits.has(site)
  }

  claim only_visit_differs(old self, self, site)

  // Unlike `swap_remove`, this keeps the others in order.
  if @visit(site).custom is not none { @visits.retain((other, _) => other != site) }
}

fn Visit.has_progress(self) -> Bool {
  not @moves.is_empty() or @best_score != 0 or @stars != 0 or @custom?.par is not none
}

spec fn only_visit_differs(before: Progress, after: Progress, site: Str) -> Bool {
  after.last_site == before.last_site and after.is_muted == before.is_muted and every other: Text {
    other == site or after.visits.get(other) == before.visits.get(other)
  }
}

spec fn loses_at_most_the_last(before: [Move], after: [Move]) -> Bool {
  after.size >= before.size - 1 and every i in 0..before.size - 1 { after[i] == before[i] }
}
