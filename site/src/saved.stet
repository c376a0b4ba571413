// What the browser remembers between visits.
import json { Json }
import storage
import ./moves { Move }
import ./night { Stars }

pub data Visit { moves: List<Move> = [], best_score: Int = 0, stars: Stars = 0 }
Visit is Json

// The visits are kept by their site's id.
data Progress { last_site: Text = "", visits: Map<Text, Visit> = Map(), is_muted: Bool = false }
Progress is Json

live progress = storage.slot("guy-ropes", Progress {})

pub live last_site = @progress.value.last_site
pub live is_muted = @progress.value.is_muted

pub fn visit(site: Str) -> Visit { @progress.value.visits.get(site) else Visit {} }

pub fn keep_last_site(site: Str) { @progress.change(it => it.last_site = site) }

pub fn keep_muted(wants_quiet: Bool) { @progress.change(it => it.is_muted = wants_quiet) }

pub fn keep_moves(site: Str, made: [Move]) {
  @progress.change(it => it.visits.get_or_insert(site, Visit {}).moves = made)
}

// A worse night never replaces a better one.
pub fn keep_result(site: Str, score: Int, stars: Stars) {
  @progress.change(it => {
    edit kept = it.visits.get_or_insert(site, Visit {})
    kept.best_score = max(kept.best_score, score)
    kept.stars = max(kept.stars, stars)
  })
}
