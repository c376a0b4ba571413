// What the browser remembers between visits.
import json { Json }
import page
import storage
import widgets/toasts
import ./custom { Custom, Title }
import ./links { Received }
import ./moves { Move }
import ./plans { FenceMove, Plan }
import ./play { Earnings }
import ./sites { Site }
import ./visits { Change, Outcome, Visit }

// The visits are kept by their site's id, oldest first.
type Progress {
  last_site: Text = "",
  visits: Map<Text, Visit> = Map(),
  is_muted: Bool = false,
  // Old text that couldn't all be read. It's saved with the rest until it has a key of its own, so
  // that no save can lose it.
  unread: Text? = none,
}
  claim every method { @unread == old @unread }

Progress is Json

live progress = storage.slot("guy-ropes", Progress {}, from_text: read)

task report_damage {
  restart on @progress.value.unread

  text = copy @progress.value.unread else return
  toasts.show("Some saved progress couldn't be read.", kind: :warning, duration: 0s)
  if Storage.set(:local, "guy-ropes.unread", text) {
    @progress.change(it => if it.unread == text { it.unread = none })
  }
}

pub live last_site = @progress.value.last_site
pub live is_muted = @progress.value.is_muted

pub fn visit(site: Str) -> Visit { @progress.value.visit(site) }

pub fn keep_last_site(site: Str) { @progress.change(it => it.last_site = site) }

pub fn keep_muted(wants_quiet: Bool) { @progress.change(it => it.is_muted = wants_quiet) }

pub fn add_move(site: Site, move: Move) { keep(site.id, :move(site, move)) }

pub fn undo(site: Str, shown: [Move]) { keep(site, :undo(shown)) }

// `made` has the moves that led to the night.
pub fn keep_result(site: Site, earned: Earnings, made: [Move]) {
  keep(site.id, :night(site, earned, made))
}

// The made and received sites, newest first.
pub live custom_sites: List<Site> =
  @progress.value.visits.keys().reversed().filter_map(id => visit(id).custom?.site(id))

// Returns the new site's id.
pub fn add_made(plan: Plan) -> Text {
  id = "made-{page.uuid()}"
  keep(id, :add(Custom { plan }))
  id
}

// Returns the site's id.
pub fn receive(found: Received) -> Text {
  spare_id = "received-{page.uuid()}"
  @progress.change(it => it.receive(spare_id, found))
}

pub fn retitle(site: Str, title: Title) { keep(site, :retitle(title)) }

pub fn delete(site: Str) { keep(site, :delete) }

pub fn redraw(site: Str, shown: Plan, wanted: Plan, was_warned: Bool) -> Outcome {
  attempt(site, :redraw(shown, wanted, was_warned))
}

pub fn move_fence(site: Str, shown: Plan, move: FenceMove) -> Outcome {
  attempt(site, :move_fence(shown, move))
}

fn keep(site: Str, change: Change) {
  if attempt(site, change) != :done {
    toasts.show(
      "A change wasn't saved, since another tab had changed that site.",
      kind: :warning,
      duration: 0s,
    )
  }
}

fn attempt(site: Str, change: Change) -> Outcome { @progress.change(it => it.make(site, change)) }

// Keeps each setting and each site's record that can be read by itself.
fn read(text: Str) -> Progress? {
  claim if json.try_decode<Progress>(text) is some(whole) {
    result == whole
  } else {
    // What becomes of a site depends on its own record, and on no other.
    result is some(found) and found.unread == text and every site, record in records_in(text) {
      found.visits.get(site) == json.try_decode<Visit>(record)
    }
  }

  if json.try_decode<Progress>(text) is some(whole) { return whole }
  parts = members_of(text)
  Progress {
    last_site: json.try_decode<Text>(parts.get("last_site") else "") else "",
    visits: readable_visits(records_in(text)),
    is_muted: parts.get("is_muted") == "true",
    unread: text,
  }
}

fn readable_visits(records: Map<Text, Text>) -> Map<Text, Visit> {
  claim every site, record in records { result.get(site) == json.try_decode<Visit>(record) }

  var visits = Map<Text, Visit>()
  for site, record in records {
    invariant every other, text in records {
      visits.get(other) == if _rest.has(other) { none } else { json.try_decode<Visit>(text) }
    }

    if json.try_decode<Visit>(record) is some(readable) { visits[site] = readable }
  }

  visits
}

fn records_in(text: Str) -> Map<Text, Text> { members_of(members_of(text).get("visits") else "") }

// The JSON of each member of an object, whatever is in it. Any other text has no members.
fn members_of(text: Str) -> Map<Text, Text> {
  options = json.Options { max_depth: 1, keep_deeper_raw: true, allow_duplicates: true }
  var members = Map<Text, Text>()
  {
    for member in json.parse_with(text, options).root().entries() {
      members[member.name] = member.value.json()
    }
  } catch _ {
    return Map()
  }

  members
}

fn Progress.visit(self, site: Str) -> Visit { @visits.get(site) else Visit {} }

fn Progress.make(edit self, site: Str, change: Change) -> Outcome {
  require change.is_for(site)
  claim only_visit_differs(old self, self, site)

  var changed = @visit(site)
  outcome = changed.apply(change)
  if changed.is_blank() {
    @visits.retain((other, _) => other != site)
  } else {
    @visits[site] = changed
  }

  outcome
}

fn Progress.receive(edit self, spare_id: Str, found: Received) -> Text {
  require not @visits.has(spare_id)
  claim @visit(result).holds(found.custom)
  claim if any _, known in old @visits { known.holds(found.custom) } {
    identical(self, old self)
  } else {
    result == spare_id and @visit(result) == Visit { custom: found.custom }
  }

  claim only_visit_differs(old self, self, spare_id)

  for site, known in @visits {
    if known.holds(found.custom) { return site }
  }

  _ = @make(spare_id, :add(found.custom))
  spare_id
}

spec fn only_visit_differs(before: Progress, after: Progress, site: Str) -> Bool {
  after.last_site == before.last_site and after.is_muted == before.is_muted and every other: Text {
    other == site or after.visits.get(other) == before.visits.get(other)
  }
}
