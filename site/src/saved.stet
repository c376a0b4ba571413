// What the browser remembers between visits.
import json { Json }
import storage
import ./moves { Move }
import ./night { Stars }
import ./play { Earnings }

pub data Visit { moves: List<Move> = [], best_score: Int = 0, stars: Stars = 0 }
Visit is Json

// The visits are kept by their site's id.
type Progress { last_site: Text = "", visits: Map<Text, Visit> = Map(), is_muted: Bool = false }
  // Whatever a tab saves, and however far behind it is, no more is lost than one Undo would take.
  claim every method {
    every site: Text {
      loses_at_most_the_last((old self).visit(site).moves, @visit(site).moves)
    }
  }

Progress is Json

live progress = storage.slot("guy-ropes", Progress {})

pub live last_site = @progress.value.last_site
pub live is_muted = @progress.value.is_muted

pub fn visit(site: Str) -> Visit { @progress.value.visit(site) }

pub fn keep_last_site(site: Str) { @progress.change(it => it.last_site = site) }

pub fn keep_muted(wants_quiet: Bool) { @progress.change(it => it.is_muted = wants_quiet) }

pub fn add_move(site: Str, move: Move) { @progress.change(it => it.add_move(site, move)) }

pub fn undo(site: Str, shown: [Move]) { @progress.change(it => it.undo(site, shown)) }

pub fn keep_result(earned: Earnings) { @progress.change(it => it.note_result(earned)) }

fn Progress.visit(self, site: Str) -> Visit { @visits.get(site) else Visit {} }

fn Progress.add_move(edit self, site: Str, move: Move) {
  spec before = (old self).visit(site)
  claim @visit(site) == Visit { ..before, moves: before.moves + [move] }
  claim only_visit_differs(old self, self, site)

  @visits.get_or_insert(site, Visit {}).moves.push(move)
}

// `shown` has the moves that the player could see. If another tab has changed them since, the last
// one may not be the one that they meant, so it stays.
fn Progress.undo(edit self, site: Str, shown: [Move]) {
  spec before = (old self).visit(site)
  claim if before.moves == shown and not shown.is_empty() {
    @visit(site) == Visit { ..before, moves: shown[..shown.size - 1] }
  } else {
    @visit(site) == before
  }

  claim only_visit_differs(old self, self, site)

  if edit @visits.get(site) is some(kept) and kept.moves == shown { _ = kept.moves.pop() }
}

// A worse night never replaces a better one.
fn Progress.note_result(edit self, earned: Earnings) {
  spec before = (old self).visit(earned.site_id)
  claim @visit(earned.site_id) == Visit {
    ..before,
    best_score: max(before.best_score, earned.score),
    stars: max(before.stars, earned.stars),
  }

  claim only_visit_differs(old self, self, earned.site_id)

  edit kept = @visits.get_or_insert(earned.site_id, Visit {})
  kept.best_score = max(kept.best_score, earned.score)
  kept.stars = max(kept.stars, earned.stars)
}

spec fn only_visit_differs(before: Progress, after: Progress, site: Str) -> Bool {
  after.last_site == before.last_site and after.is_muted == before.is_muted and every other: Text {
    other == site or after.visits.get(other) == before.visits.get(other)
  }
}

spec fn loses_at_most_the_last(before: [Move], after: [Move]) -> Bool {
  after.size >= before.size - 1 and every i in 0..before.size - 1 { after[i] == before[i] }
}
