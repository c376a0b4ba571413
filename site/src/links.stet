// A whole site as the text that goes in a link. Anyone can edit that, so nothing in it is believed.
import bytes { Bytes }
import codec
import sha256
import ./custom { Custom, Title }
import ./par { Par, Solution, is_quiet_night }
import ./plans { Plan }

data Sent { title: Title, plan: Plan, par: Solution }
Sent is Bytes

// A site that came from a link, and passed. Only this file can make one.
pub type Received { pub readonly custom: Custom }
  claim @custom.is_received

// Links to one site have the same fingerprint, whichever moves bear out its par.
pub fn Received.fingerprint(self) -> Text {
  par = Solution { ropes: @custom.par?.ropes else panic("a link has a par"), moves: [] }
  codec.hex(
    sha256.sha256(bytes.encode(Sent { title: @custom.title, plan: @custom.plan, par }))[..16]
  )
}

// It's none until the site has a par. Base64 keeps the maker's names from being read at a glance.
pub fn write(site: Custom) -> Text? {
  claim (result is none) == (site.par is none)

  codec.base64_url(bytes.encode(Sent {
    title: site.title,
    plan: site.plan,
    par: try site.par?.for_link(),
  }))
}

pub fn read(code: Str) -> Received? {
  // Whatever the text was, there are moves that make a quiet night with the par in ropes.
  claim if result is some(found) {
    found.custom.plan.is_playable()
      and found.custom.par is some(best)
      and is_quiet_night(found.custom.plan.ground(), best.link_moves, best.ropes)
  }

  sent = try bytes.try_decode<Sent>(try codec.from_base64_exact(code, codec.base64_url_safe))
  land = sent.plan.ground()
  if not sent.plan.is_playable() or not sent.par.is_borne_out(land) { return none }

  // A link that's padded with moves mustn't fill the browser's storage.
  par = Par(sent.par.trimmed(land))
  Received { custom: Custom { title: sent.title, plan: sent.plan, par, is_received: true } }
}

// A playable site whose par was earned isn't refused, and it's the same site that opens.
pub proof fn opens_what_was_sent(site: Custom, best: Par) {
  require site.par == best
  claim if write(site) returns some(code) and read(code) returns opened {
    if site.plan.is_playable() and is_quiet_night(site.plan.ground(), best.link_moves, best.ropes) {
      opened is some(found)
        and found.custom.title == site.title
        and identical(found.custom.plan, site.plan)
        and found.custom.par?.ropes == best.ropes
    }
  }

  proof codec.base64_round_trip(
    bytes.encode(Sent { title: site.title, plan: site.plan, par: best.for_link() }),
    codec.base64_url_safe,
  )
}
