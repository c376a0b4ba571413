// A site that a player made, whether in this browser or in one that sent it here.
import json { Json }
import ./moves { Move }
import ./par { Par, Solution, have_same_tents, is_quiet_night }
import ./plans { FenceMove, Hindrance, Plan }
import ./sites { Site }

pub const longest_title = 24

pub type Title = Text where it.char_count() <= longest_title and not it.is_blank()

pub data Custom {
  title: Title = "My site",
  plan: Plan,
  par: Par? = none,
  is_received: Bool = false,
}

// A Custom as it's saved. A par once had just one list of moves, so the night's are only written
// when they aren't the link's.
data SavedCustom {
  title: Title = "My site",
  plan: Plan,
  par: Solution? = none,
  is_received: Bool = false,
  night_moves: List<Move>? = none,
}

pub SavedCustom is Json

pub Custom is StandIn {
  fn stand_in(self) -> SavedCustom {
    SavedCustom {
      title: @title,
      plan: @plan,
      par: @par?.for_link(),
      is_received: @is_received,
      night_moves: if @par?.night_moves == @par?.link_moves { none } else { @par?.night_moves },
    }
  }

  fn from_stand_in(take saved: SavedCustom) -> Custom? {
    best = saved.par.map(link => Par {
      ropes: link.ropes,
      night_moves: saved.night_moves else link.moves,
      link_moves: link.moves,
    })

    Custom { title: saved.title, plan: saved.plan, par: best, is_received: saved.is_received }
  }
}

pub fn Custom.site(self, id: Str) -> Site {
  claim result.id == id and result.title == @title and result.par == @par?.ropes
  claim identical(result.ground, @plan.ground())

  Site {
    id,
    title: @title,
    blurb: if @is_received { "Somebody sent you this site." } else { "You made this site." },
    par: @par?.ropes,
    ground: @plan.ground(),
    origin: if @is_received { :received } else { :made },
  }
}

// A night has fallen after these moves. Par only rises, and only for the site's maker.
pub fn Custom.after_night(self, made: [Move]) -> Custom {
  spec land = @plan.ground()
  spec count = moves.replay(land, made).ropes().size
  spec is_record = not @is_received
    and is_quiet_night(land, made, count)
    and if @par is some(best) { count > best.ropes }

  claim identical(result, Custom { ..self, par: result.par })
  claim if is_record {
    result.par is some(now) and now.ropes == count and is_quiet_night(land, now.link_moves, count)
  } else {
    identical(result, self)
  }

  // The moves that are kept pitch that night's own tents, with each rope on the peg that it had.
  claim if is_record {
    result.par is some(now)
      and have_same_tents(land, now.night_moves, made)
      and now.link_moves == now.night_moves
  }

  if @is_received { return self }
  reached = par.set_by(@plan.ground(), made) else return self
  if @par is some(best) and best.ropes >= reached.ropes { return self }
  Custom { ..self, par: Par(reached) }
}

// Why a site's side can't be moved.
pub type FenceRefusal = on_the_map(Hindrance) | needed_for_par

// The site keeps its par, so a side can't come in over a strip that the par needs. `made` has the
// moves behind the tents that stand, which may make that par another way.
pub fn Custom.moving_fence(self, move: FenceMove, made: [Move]) -> Custom fails FenceRefusal {
  claim if succeeds {
    @plan.moving_fence(move) returns wanted
      and identical(result, Custom { ..self, plan: wanted, par: result.par })
      and result.par?.ropes == @par?.ropes
      and result.par?.night_moves == @par?.night_moves
  }

  // A par never holds back a side whose strip its own night can do without.
  claim if @plan.moving_fence(move) returns wanted and @par is some(best) {
    succeeds
      or not wanted.is_playable()
      or not is_quiet_night(wanted.ground(), best.night_moves, best.ropes)
  }

  // Taking a strip away never leaves the maker with a link that doesn't open.
  claim if succeeds and not move.is_out and @bears_out_its_par() {
    result.plan.is_playable()
      and result.par is some(best)
      and is_quiet_night(result.plan.ground(), best.link_moves, best.ropes)
  }

  // Nothing else holds a side back, or changes the link's moves.
  claim if @plan.moving_fence(move) returns wanted {
    if move.is_out
        or not @bears_out_its_par()
        or Custom { ..self, plan: wanted }.bears_out_its_par() {
      succeeds and identical(result, Custom { ..self, plan: wanted })
    } else {
      succeeds
        == (@par is some(best)
          and wanted.is_playable()
          and (is_quiet_night(wanted.ground(), best.night_moves, best.ropes)
            or is_quiet_night(wanted.ground(), made, best.ropes)))
    }
  }

  plan = @plan.moving_fence(move) catch reason { fail FenceRefusal.on_the_map(reason) }
  fenced = Custom { ..self, plan }
  best = @par else return fenced

  // More lawn can't spoil a quiet night.
  if move.is_out { return fenced }
  carried = best.carried_to(plan, made)

  // A par that its link's moves never made, as after editing by hand, is left as it is.
  if carried == best or not @bears_out_its_par() { return fenced }
  if carried is none { fail FenceRefusal.needed_for_par }
  Custom { ..fenced, par: carried }
}

pub proof fn out_and_back_is_the_same_site(
  site: Custom,
  move: FenceMove,
  made: [Move],
  larger: Custom,
) {
  require move.is_out and (site.par is none or site.bears_out_its_par())
  require site.moving_fence(move, made) returns there and there == larger
  claim not (larger.moving_fence(move.reversed(), made) fails _)
  claim if larger.moving_fence(move.reversed(), made) returns back { back == site }

  proof plans.fence_moves_back(site.plan, move, larger.plan)
}

// Whether there's a link to it that opens.
pub fn Custom.bears_out_its_par(self) -> Bool {
  claim result
    == (@par is some(best)
      and @plan.is_playable()
      and is_quiet_night(@plan.ground(), best.link_moves, best.ropes))

  @par is some(best) and @plan.is_playable() and best.for_link().is_borne_out(@plan.ground())
}

// The moves that bear out the par don't come into it.
pub fn Custom.is_same_site(self, other: Custom) -> Bool {
  @is_received == other.is_received
    and @title == other.title
    and @plan == other.plan
    and @par?.ropes == other.par?.ropes
}
