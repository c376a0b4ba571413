// A site that a player made, whether in this browser or in one that sent it here.
import ./moves { Move }
import ./par { Solution, have_same_tents, is_quiet_night }
import ./plans { FenceMove, Hindrance, Plan }
import ./sites { Site }

pub const longest_title = 24

pub type Title = Text where it.char_count() <= longest_title and not it.is_blank()

pub data Custom {
  title: Title = "My site",
  plan: Plan,
  par: Solution? = none,
  is_received: Bool = false,
  // The moves of the night that set the par, if moving the fence has given the link others.
  night_moves: List<Move>? = none,
}

// These pitch the tents of the night that set the par. If an earlier version saved it, they may
// pitch others, which then stand for that night's.
pub fn Custom.par_night(self) -> List<Move> { @night_moves else @par?.moves else [] }

pub fn Custom.site(self, id: Str) -> Site {
  claim result.id == id and result.title == @title and result.par == @par?.ropes
  claim identical(result.ground, @plan.ground())

  Site {
    id,
    title: @title,
    blurb: if @is_received { "Somebody sent you this site." } else { "You made this site." },
    par: @par?.ropes,
    ground: @plan.ground(),
    origin: if @is_received { :received } else { :made },
  }
}

// A night has fallen after these moves. Par only rises, and only for the site's maker.
pub fn Custom.after_night(self, made: [Move]) -> Custom {
  spec land = @plan.ground()
  spec count = moves.replay(land, made).ropes().size
  spec is_record = not @is_received
    and is_quiet_night(land, made, count)
    and if @par is some(best) { count > best.ropes }

  claim identical(result, Custom { ..self, par: result.par, night_moves: result.night_moves })
  claim if is_record {
    result.par is some(now) and now.ropes == count and is_quiet_night(land, now.moves, count)
  } else {
    identical(result, self)
  }

  // The moves that are kept pitch that night's own tents, with each rope on the peg that it had.
  claim if is_record { have_same_tents(land, result.par_night(), made) }

  if @is_received { return self }
  reached = par.set_by(@plan.ground(), made) else return self
  if @par is some(best) and best.ropes >= reached.ropes { return self }
  Custom { ..self, par: reached, night_moves: none }
}

// Why a site's side can't be moved.
pub type FenceRefusal = on_the_map(Hindrance) | needed_for_par

// The site keeps its par, so a side can't come in over a strip that the par needs. `made` has the
// moves behind the tents that stand, which may make that par another way.
pub fn Custom.moving_fence(self, move: FenceMove, made: [Move]) -> Custom fails FenceRefusal {
  claim if succeeds {
    @plan.moving_fence(move) returns wanted
      and identical(result, Custom {
        ..self,
        plan: wanted,
        par: result.par,
        night_moves: result.night_moves,
      })
      and result.par?.ropes == @par?.ropes
      and result.par_night() == @par_night()
  }

  // A par never holds back a side whose strip its own night can do without.
  claim if @plan.moving_fence(move) returns wanted and @par is some(best) {
    succeeds
      or not wanted.is_playable()
      or not is_quiet_night(wanted.ground(), @par_night(), best.ropes)
  }

  // Taking a strip away never leaves the maker with a link that doesn't open.
  claim if succeeds and not move.is_out and @bears_out_its_par() {
    result.plan.is_playable()
      and result.par is some(best)
      and is_quiet_night(result.plan.ground(), best.moves, best.ropes)
  }

  // Nothing else holds a side back, or changes the par's moves.
  claim if @plan.moving_fence(move) returns wanted {
    if move.is_out
        or not @bears_out_its_par()
        or Custom { ..self, plan: wanted }.bears_out_its_par() {
      succeeds and identical(result, Custom { ..self, plan: wanted })
    } else {
      succeeds
        == (@par is some(best)
          and wanted.is_playable()
          and (is_quiet_night(wanted.ground(), @par_night(), best.ropes)
            or is_quiet_night(wanted.ground(), made, best.ropes)))
    }
  }

  plan = @plan.moving_fence(move) catch reason { fail FenceRefusal.on_the_map(reason) }
  fenced = Custom { ..self, plan }

  // More lawn can't spoil a quiet night.
  if move.is_out or fenced.bears_out_its_par() or not @bears_out_its_par() { return fenced }
  as_set = Custom {
    ..fenced,
    par: @par.map(best => Solution { ..best, moves: @par_night() }),
    night_moves: none,
  }

  if as_set.bears_out_its_par() { return as_set }
  standing = Custom {
    ..fenced,
    par: @par.map(best => Solution { ..best, moves: made }),
    night_moves: @par_night(),
  }

  if not standing.bears_out_its_par() { fail FenceRefusal.needed_for_par }
  Custom { ..standing, par: standing.par.map(best => best.trimmed(plan.ground())) }
}

pub proof fn out_and_back_is_the_same_site(
  site: Custom,
  move: FenceMove,
  made: [Move],
  larger: Custom,
) {
  require move.is_out and (site.par is none or site.bears_out_its_par())
  require site.moving_fence(move, made) returns there and there == larger
  claim not (larger.moving_fence(move.reversed(), made) fails _)
  claim if larger.moving_fence(move.reversed(), made) returns back { back == site }

  proof plans.fence_moves_back(site.plan, move, larger.plan)
}

// Whether there's a link to it that opens.
pub fn Custom.bears_out_its_par(self) -> Bool {
  claim result
    == (@par is some(best)
      and @plan.is_playable()
      and is_quiet_night(@plan.ground(), best.moves, best.ropes))

  @par is some(best) and @plan.is_playable() and best.is_borne_out(@plan.ground())
}

// The moves that bear out the par don't come into it.
pub fn Custom.is_same_site(self, other: Custom) -> Bool {
  @is_received == other.is_received
    and @title == other.title
    and @plan == other.plan
    and @par?.ropes == other.par?.ropes
}
