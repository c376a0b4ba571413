// What's saved of one site, and the changes that a player can make to that.
import json { Json }
import ./custom { Custom, FenceRefusal, Title }
import ./moves { Move }
import ./night { Stars }
import ./plans { FenceMove, Plan }
import ./play { Earnings }
import ./sites { Site }

// A made or received site is kept with its progress, so the two always change together. A site
// that's been deleted, or never played, has a blank one.
pub data Visit {
  moves: List<Move> = [],
  best_score: Int = 0,
  stars: Stars = 0,
  custom: Custom? = none,
  // It's greater for a site that was made or received later. Those in the old save have none.
  arrival: Int? = none,
}

pub Visit is Json { is_saved = true }

// A made site is saved in another shape than it's kept in, and loses nothing by that.
pub proof fn reads_back_as_it_was(visit: Visit) {
  claim if json.try_decode<Visit>(json.encode(visit)) returns read_back { read_back == visit }
}

// Each says what the player could see, since another tab may have changed the site meanwhile.
pub type Change =
  | add(custom: Custom, arrival: Int)
  | move(site: Site, move: Move)
  | undo(shown: List<Move>)
  | night(site: Site, earned: Earnings, made: List<Move>)
  | retitle(Title)
  | redraw(shown: Plan, wanted: Plan, was_warned: Bool)
  | move_fence(shown: Plan, move: FenceMove)
  | delete

pub fn Change.is_for(self, id: Str) -> Bool {
  match self {
    :move(site, _) => site.id == id
    :night(site, earned, _) => site.id == id and earned.site_id == id
    :add(_, _) | :undo(_) | :retitle(_) | :redraw(_, _, _) | :move_fence(_, _) | :delete => true
  }
}

pub type Outcome = done | out_of_date | needs_warning | hindered(FenceRefusal)

pub fn Visit.apply(edit self, change: Change) -> Outcome {
  claim result == :done or identical(self, old self)

  // Whatever a tab saves, and however far behind it is, no more is lost than one Undo would take,
  // short of changing a site's pieces or deleting it.
  claim change is :redraw(_, _, _) | :delete or loses_at_most_the_last(old @moves, @moves)

  // A received site's map, title and par never change.
  claim if old @custom is some(sent) and sent.is_received and change is not :delete {
    @custom == sent
  }

  match change {
    :add(custom, arrival) => @add(custom, arrival)
    :move(site, move) => @add_move(site, move)
    :undo(shown) => @undo(shown)
    :night(site, earned, made) => @note_result(site, earned, made)
    :retitle(title) => @retitle(title)
    :redraw(shown, wanted, was_warned) => @redraw(shown, wanted, was_warned)
    :move_fence(shown, move) => @move_fence(shown, move)
    :delete => @delete()
  }
}

pub fn Visit.is_blank(self) -> Bool { self == Visit {} }

pub fn Visit.holds(self, site: Custom) -> Bool { @custom is some(kept) and kept.is_same_site(site) }

fn Visit.add(edit self, custom: Custom, arrival: Int) -> Outcome {
  claim if (old self).is_blank() {
    self == Visit { custom, arrival }
  } else {
    identical(self, old self)
  }

  claim (result == :done) == @holds(custom)

  if @is_blank() { self = Visit { custom, arrival } }
  if @holds(custom) { :done } else { :out_of_date }
}

// A tab may be playing a map that another has since changed or deleted. What's done there isn't
// saved.
fn Visit.still_has(self, site: Site) -> Bool {
  claim if site.origin == :built_in { result }
  claim if site.origin != :built_in {
    result == (@custom is some(kept) and kept.site(site.id).ground == site.ground)
  }

  site.origin == :built_in or (@custom is some(kept) and kept.plan.ground() == site.ground)
}

fn Visit.add_move(edit self, site: Site, move: Move) -> Outcome {
  claim if (old self).still_has(site) {
    result == :done and self == Visit { ..old self, moves: old @moves + [move] }
  } else {
    result == :out_of_date and identical(self, old self)
  }

  if not @still_has(site) { return :out_of_date }
  @moves.push(move)
  :done
}

// `shown` has the moves that the player could see. If another tab has changed them since, the last
// one may not be the one that they meant, so it stays.
fn Visit.undo(edit self, shown: [Move]) -> Outcome {
  claim if old @moves == shown and not shown.is_empty() {
    result == :done and self == Visit { ..old self, moves: shown[..shown.size - 1] }
  } else {
    result == :out_of_date and identical(self, old self)
  }

  if @moves != shown or shown.is_empty() { return :out_of_date }
  _ = @moves.pop()
  :done
}

// A worse night never replaces a better one. `made` has the moves that led to it.
fn Visit.note_result(edit self, site: Site, earned: Earnings, made: [Move]) -> Outcome {
  spec before = old self
  claim if before.still_has(site) {
    result == :done
      and self == Visit {
        ..before,
        best_score: max(before.best_score, earned.score),
        stars: max(before.stars, earned.stars),
        custom: before.custom.map(kept => kept.after_night(made)),
      }
  } else {
    result == :out_of_date and identical(self, before)
  }

  if not @still_has(site) { return :out_of_date }
  @best_score = max(@best_score, earned.score)
  @stars = max(@stars, earned.stars)
  @custom = @custom.map(own => own.after_night(made))
  :done
}

fn Visit.made_here(self) -> Custom? {
  kept = try @custom
  if kept.is_received { none } else { kept }
}

fn Visit.retitle(edit self, title: Title) -> Outcome {
  claim if (old self).made_here() is some(before) {
    result == :done and self == Visit { ..old self, custom: Custom { ..before, title } }
  } else {
    result == :out_of_date and identical(self, old self)
  }

  kept = @made_here() else return :out_of_date
  @custom = Custom { ..kept, title }
  :done
}

// `shown` is the map that the maker could see. It's what's saved that decides on a warning, since
// another tab may have played the site.
fn Visit.redraw(edit self, shown: Plan, wanted: Plan, was_warned: Bool) -> Outcome {
  spec before = old self
  claim (result == :out_of_date) == (before.made_here()?.plan != shown)
  claim if result == :needs_warning { not was_warned and before.has_progress() }
  claim result is not :hindered(_)
  claim if result == :done and wanted != shown {
    before.custom is some(kept)
      and self
        == Visit { custom: Custom { title: kept.title, plan: wanted }, arrival: before.arrival }
  } else {
    identical(self, before)
  }

  // Nothing that was played for is lost without a warning.
  claim was_warned
    or (self == Visit { ..before, custom: @custom } and @custom?.par == before.custom?.par)

  kept = @made_here() else return :out_of_date
  if kept.plan != shown { return :out_of_date }
  if wanted == shown { return :done }
  if @has_progress() and not was_warned { return :needs_warning }
  self = Visit { custom: Custom { title: kept.title, plan: wanted }, arrival: @arrival }
  :done
}

// It's what's saved that decides whether a side can move, since another tab may have set a par.
fn Visit.move_fence(edit self, shown: Plan, move: FenceMove) -> Outcome {
  spec before = old self
  claim (result == :out_of_date) == (before.made_here()?.plan != shown)
  claim result != :needs_warning
  claim if result is :hindered(_) {
    before.custom is some(own) and own.moving_fence(move, before.moves) fails _
  }

  // The tents, their Undo, the best score and the stars all stay.
  claim if result == :done {
    before.custom is some(own)
      and own.moving_fence(move, before.moves) returns after
      and self == Visit { ..before, custom: after }
  } else {
    identical(self, before)
  }

  kept = @made_here() else return :out_of_date
  if kept.plan != shown { return :out_of_date }
  @custom = kept.moving_fence(move, @moves) catch reason { return :hindered(reason) }
  :done
}

fn Visit.delete(edit self) -> Outcome {
  claim if old @custom is none { identical(self, old self) } else { @is_blank() }

  if @custom is not none { self = Visit {} }
  :done
}

fn Visit.has_progress(self) -> Bool {
  not @moves.is_empty() or @best_score != 0 or @stars != 0 or @custom?.par is not none
}

spec fn loses_at_most_the_last(before: [Move], after: [Move]) -> Bool {
  after.size >= before.size - 1 and every i in 0..before.size - 1 { after[i] == before[i] }
}
