// The par of a site that a player made, with moves that show it can be reached.
import ./ground { Ground }
import ./moves { Move, replay }
import ./night { Tally, has_clear_way, is_fair }
import ./plans { Plan }

pub data Par {
  ropes: Int,
  // These pitch the tents of the night that set the par. If an earlier version saved it, they may
  // pitch others, which then stand for that night's.
  night_moves: List<Move>,
  // These show whoever opens the site's link that the par can be made on the map as it is now.
  link_moves: List<Move>,
}

// Moves that are said to make a quiet night with this many ropes. Names alone wouldn't do, since a
// tent's pegs depend on what else stood when it was pitched.
pub data Solution { ropes: Int, moves: List<Move> }

pub fn Par.new(night: Solution) -> Par {
  Par { ropes: night.ropes, night_moves: night.moves, link_moves: night.moves }
}

pub fn Par.for_link(self) -> Solution { Solution { ropes: @ropes, moves: @link_moves } }

// Whether these moves pitch every tent, with this many ropes, and leave every camper a clear way.
pub spec fn is_quiet_night(land: Ground, made: [Move], count: Int) -> Bool {
  camp = replay(land, made)
  (every pitch in 0..land.pitches.size { camp.tents.has(pitch) })
    and camp.ropes().size == count
    and every pitch in land.pitches { has_clear_way(land, camp.ropes(), pitch) }
}

// Whether both leave the same names standing, with each rope on the same peg.
pub spec fn have_same_tents(land: Ground, made: [Move], other: [Move]) -> Bool {
  replay(land, made).tents == replay(land, other).tents
}

// Such a night earns three stars, if that many ropes is the par.
pub proof fn earns_three_stars(land: Ground, made: [Move], count: Int, counted: Tally) {
  claim if is_quiet_night(land, made, count)
      and is_fair(counted, land, replay(land, made).ropes()) {
    counted.stars(count) == 3
  }
}

// Nobody may be walled in on this land.
pub fn Solution.is_borne_out(self, land: Ground) -> Bool {
  claim result == is_quiet_night(land, @moves, @ropes)

  camp = replay(land, @moves)
  ropes = camp.ropes()
  camp.is_full()
    and ropes.size == @ropes
    and night.camper_routes(land, ropes).all(route => route.trips == 0)
}

// What a night after these moves would set the par by, if it's a quiet one.
pub fn set_by(land: Ground, made: [Move]) -> Solution? {
  spec count = replay(land, made).ropes().size
  claim (result is not none) == is_quiet_night(land, made, count)
  claim if result is some(found) {
    found.ropes == count
      and is_quiet_night(land, found.moves, count)
      and have_same_tents(land, found.moves, made)
  }

  whole = Solution { ropes: replay(land, made).ropes().size, moves: made }
  if whole.is_borne_out(land) { whole.trimmed(land) } else { none }
}

// The link takes the first of three lists of moves that makes the par on this plan: its own, the
// night's, or those behind the tents that stand. It's none if they all fail.
pub fn Par.carried_to(self, plan: Plan, standing: [Move]) -> Par? {
  if not plan.is_playable() { return none }
  land = plan.ground()
  for link_moves in [@link_moves, @night_moves] {
    if Solution { ropes: @ropes, moves: link_moves }.is_borne_out(land) {
      return Par { ..self, link_moves }
    }
  }

  whole = Solution { ropes: @ropes, moves: standing }
  if whole.is_borne_out(land) {
    Par { ..self, link_moves: whole.trimmed(land).moves }
  } else {
    none
  }
}

// Drops moves that aren't needed, so that an afternoon's play still makes a short link. It tries
// long runs of them first. The tents have to stay as they are, since others that are just as quiet
// might need a strip of lawn that these don't.
pub fn Solution.trimmed(self, land: Ground) -> Solution {
  claim result.ropes == @ropes and have_same_tents(land, result.moves, @moves)
  claim identical(result, self) or is_quiet_night(land, result.moves, @ropes)

  tents = replay(land, @moves).tents
  var kept = self, run = @moves.size / 2
  while run > 0 {
    var at = 0
    while at < kept.moves.size {
      shorter = Solution {
        ..kept,
        moves: kept.moves[..at] + kept.moves[min(at + run, kept.moves.size)..],
      }

      if replay(land, shorter.moves).tents == tents and shorter.is_borne_out(land) {
        kept = shorter
      } else {
        at += run
      }
    }

    run /= 2
  }

  kept
}
