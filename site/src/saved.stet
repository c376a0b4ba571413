// What the browser remembers between visits.
import json { Json }
import storage
import widgets/toasts
import ./moves { Move }
import ./night { Stars }
import ./play { Earnings }

pub data Visit { moves: List<Move> = [], best_score: Int = 0, stars: Stars = 0 }
Visit is Json

// The visits are kept by their site's id.
type Progress {
  last_site: Text = "",
  visits: Map<Text, Visit> = Map(),
  is_muted: Bool = false,
  // Old text that couldn't all be read. It's saved with the rest until it has a key of its own, so
  // that no save can lose it.
  unread: Text? = none,
}
  // Whatever a tab saves, and however far behind it is, no more is lost than one Undo would take.
  claim every method {
    every site: Text {
      loses_at_most_the_last((old self).visit(site).moves, @visit(site).moves)
    }
  }
  claim every method { @unread == old @unread }

Progress is Json

live progress = storage.slot("guy-ropes", Progress {}, from_text: read)

task report_damage {
  restart on @progress.value.unread

  text = copy @progress.value.unread else return
  toasts.show("Some saved progress couldn't be read.", kind: :warning, duration: 0s)
  if Storage.set(:local, "guy-ropes.unread", text) {
    @progress.change(it => if it.unread == text { it.unread = none })
  }
}

pub live last_site = @progress.value.last_site
pub live is_muted = @progress.value.is_muted

pub fn visit(site: Str) -> Visit { @progress.value.visit(site) }

pub fn keep_last_site(site: Str) { @progress.change(it => it.last_site = site) }

pub fn keep_muted(wants_quiet: Bool) { @progress.change(it => it.is_muted = wants_quiet) }

pub fn add_move(site: Str, move: Move) { @progress.change(it => it.add_move(site, move)) }

pub fn undo(site: Str, shown: [Move]) { @progress.change(it => it.undo(site, shown)) }

pub fn keep_result(earned: Earnings) { @progress.change(it => it.note_result(earned)) }

// Keeps each setting and each site's record that can be read by itself.
fn read(text: Str) -> Progress? {
  claim if json.try_decode<Progress>(text) is some(whole) {
    result == whole
  } else {
    // What becomes of a site depends on its own record, and on no other.
    result is some(found) and found.unread == text and every site, record in records_in(text) {
      found.visits.get(site) == json.try_decode<Visit>(record)
    }
  }

  if json.try_decode<Progress>(text) is some(whole) { return whole }
  parts = members_of(text)
  Progress {
    last_site: json.try_decode<Text>(parts.get("last_site") else "") else "",
    visits: readable_visits(records_in(text)),
    is_muted: parts.get("is_muted") == "true",
    unread: text,
  }
}

fn readable_visits(records: Map<Text, Text>) -> Map<Text, Visit> {
  claim every site, record in records { result.get(site) == json.try_decode<Visit>(record) }

  var visits = Map<Text, Visit>()
  for site, record in records {
    invariant every other, text in records {
      visits.get(other) == if _rest.has(other) { none } else { json.try_decode<Visit>(text) }
    }

    if json.try_decode<Visit>(record) is some(readable) { visits[site] = readable }
  }

  visits
}

fn records_in(text: Str) -> Map<Text, Text> { members_of(members_of(text).get("visits") else "") }

// The JSON of each member of an object, whatever is in it. Any other text has no members.
fn members_of(text: Str) -> Map<Text, Text> {
  options = json.Options { max_depth: 1, keep_deeper_raw: true, allow_duplicates: true }
  var members = Map<Text, Text>()
  {
    for member in json.parse_with(text, options).root().entries() {
      members[member.name] = member.value.json()
    }
  } catch _ {
    return Map()
  }

  members
}

fn Progress.visit(self, site: Str) -> Visit { @visits.get(site) else Visit {} }

fn Progress.add_move(edit self, site: Str, move: Move) {
  spec before = (old self).visit(site)
  claim @visit(site) == Visit { ..before, moves: before.moves + [move] }
  claim only_visit_differs(old self, self, site)

  @visits.get_or_insert(site, Visit {}).moves.push(move)
}

// `shown` has the moves that the player could see. If another tab has changed them since, the last
// one may not be the one that they meant, so it stays.
fn Progress.undo(edit self, site: Str, shown: [Move]) {
  spec before = (old self).visit(site)
  claim if before.moves == shown and not shown.is_empty() {
    @visit(site) == Visit { ..before, moves: shown[..shown.size - 1] }
  } else {
    @visit(site) == before
  }

  claim only_visit_differs(old self, self, site)

  if edit @visits.get(site) is some(kept) and kept.moves == shown { _ = kept.moves.pop() }
}

// A worse night never replaces a better one.
fn Progress.note_result(edit self, earned: Earnings) {
  spec before = (old self).visit(earned.site_id)
  claim @visit(earned.site_id) == Visit {
    ..before,
    best_score: max(before.best_score, earned.score),
    stars: max(before.stars, earned.stars),
  }

  claim only_visit_differs(old self, self, earned.site_id)

  edit kept = @visits.get_or_insert(earned.site_id, Visit {})
  kept.best_score = max(kept.best_score, earned.score)
  kept.stars = max(kept.stars, earned.stars)
}

spec fn only_visit_differs(before: Progress, after: Progress, site: Str) -> Bool {
  after.last_site == before.last_site and after.is_muted == before.is_muted and every other: Text {
    other == site or after.visits.get(other) == before.visits.get(other)
  }
}

spec fn loses_at_most_the_last(before: [Move], after: [Move]) -> Bool {
  after.size >= before.size - 1 and every i in 0..before.size - 1 { after[i] == before[i] }
}
