// The tents that stand on a site, and the rules for pitching them.
import ./geometry { Line, Point, encloses, is_braced }
import ./ground { Ground, Letter }
import ./ropes
import ./words

// Each letter of the name has a rope to the peg at the same position in `pegs`.
pub data Tent { name: Text, pegs: List<Point> }

// Why a tent won't stand.
pub type Flaw = no_peg(Letter) | not_a_word | lopsided

// A name as it would turn out, with as many ropes as could be run.
pub data Attempt { tent: Tent, flaw: Flaw? }

pub spec fn stands(ground: Ground, pitch: Int, tent: Tent) -> Bool {
  0 <= pitch < ground.pitches.size
    and words.is_listed(tent.name)
    and tent.pegs.size == tent.name.size
    and (every i, peg in tent.pegs { ground.pegs.get(peg) == tent.name[i] })
    and is_braced(ground.pitches[pitch].center, tent.pegs)
}

pub spec fn has_separate_pegs(tent: Tent) -> Bool {
  every later in 0..tent.pegs.size {
    every earlier in 0..later { tent.pegs[earlier] != tent.pegs[later] }
  }
}

// The tents are kept by their pitch's position in `ground.pitches`.
pub type Camp { pub readonly ground: Ground, pub readonly tents: Map<Int, Tent> }
  claim every pitch, tent in @tents { stands(@ground, pitch, tent) }
  // No peg holds two ropes, whether of one tent or of two.
  claim every _, tent in @tents { has_separate_pegs(tent) }
  claim every pitch, tent in @tents {
    every other_pitch, other in @tents {
      pitch == other_pitch or every peg in tent.pegs { not other.pegs.has(peg) }
    }
  }

pub fn Camp.new(take ground: Ground) -> Camp { Camp { ground, tents: Map() } }

pub fn Camp.is_full(self) -> Bool {
  claim result == every pitch in 0..@ground.pitches.size { @tents.has(pitch) }

  proof pigeonhole_in_range(@tents.keys(), pitch => pitch, 0, @ground.pitches.size)
  proof if every pitch in 0..@ground.pitches.size { @tents.has(pitch) } {
    pigeonhole(range_list(0, @ground.pitches.size), pitch => pitch, @tents.keys())
  }

  @tents.size == @ground.pitches.size
}

// The first pitch with no tent, going round from `start`. If they all have one, it's `start`.
pub fn Camp.next_empty(self, start: Int) -> Int {
  require 0 <= start < @ground.pitches.size
  claim 0 <= result < @ground.pitches.size

  count = @ground.pitches.size
  for offset in 0..count {
    number = (start + offset) % count
    if not @tents.has(number) { return number }
  }

  start
}

// The pegs that a tent can't use. Its own ropes don't count, since renaming it pulls them up first.
pub fn Camp.pegs_denied_to(self, pitch: Int) -> List<Point> {
  claim every peg: Point {
    result.has(peg) == any other, tent in @tents { other != pitch and tent.pegs.has(peg) }
  }

  var denied = List<Point>()
  for other, tent in @tents {
    if other != pitch { denied.extend(tent.pegs) }
  }

  denied
}

// Shows what would come of a name, without changing anything.
pub fn Camp.attempt(self, pitch: Int, name: Str) -> Attempt {
  require 0 <= pitch < @ground.pitches.size
  spec middle = @ground.pitches[pitch].center
  claim result.tent.name == name
  claim result.tent.pegs == ropes.stretch(@ground.pegs, @pegs_denied_to(pitch), middle, name)
  claim if result.flaw is none { stands(@ground, pitch, result.tent) }

  // A name is never turned down without cause.
  claim if stands(@ground, pitch, result.tent) and not @ground.pegs.has(middle) {
    result.flaw is none
  }

  center = @ground.pitches[pitch].center
  pegs = ropes.stretch(@ground.pegs, @pegs_denied_to(pitch), center, name)
  flaw: Flaw? = if pegs.size < name.size {
    :no_peg(name[pegs.size])
  } else if not words.is_listed(name) {
    :not_a_word
  } else if not encloses(pegs, center) {
    :lopsided
  } else {
    none
  }

  Attempt { tent: Tent { name, pegs }, flaw }
}

// Pitches a tent, or renames the one that's there. Returns false if it wouldn't stand.
pub fn Camp.pitch(edit self, pitch: Int, name: Str) -> Bool {
  require 0 <= pitch < @ground.pitches.size
  spec tried = (old self).attempt(pitch, name)
  claim result == (tried.flaw is none)
  claim if result { @tents.get(pitch) == tried.tent } else { identical(self, old self) }

  // Pitching one tent never disturbs another.
  claim every other: Int {
    other == pitch or @tents.get(other) == (old @tents).get(other)
  }

  claim identical(@ground, old @ground)

  attempt = @attempt(pitch, name)
  if attempt.flaw is not none { return false }
  @tents[pitch] = attempt.tent
  true
}

// Takes a tent down and frees its pegs. The other tents' ropes stay where they are.
pub fn Camp.strike(edit self, pitch: Int) {
  claim not @tents.has(pitch)
  claim every other: Int {
    other == pitch or @tents.get(other) == (old @tents).get(other)
  }

  claim identical(@ground, old @ground)

  @tents.swap_remove(pitch)
}

pub fn Camp.ropes(self) -> List<Line> { ropes_of(@ground, @tents) }

// This takes any tents, so that the page can show the paths round one that isn't pitched yet.
pub fn ropes_of(land: Ground, tents: Map<Int, Tent>) -> List<Line> {
  claim result.size == tents.values().sum(tent => tent.pegs.size)
  claim every pitch, tent in tents {
    every peg in tent.pegs {
      result.has(Line { from: land.pitches[pitch].center, to: peg })
    }
  }

  // There's nothing else to trip over.
  claim every line in result {
    any pitch, tent in tents {
      line.from == land.pitches[pitch].center and tent.pegs.has(line.to)
    }
  }

  var lines = List<Line>()
  for pitch, tent in tents {
    center = land.pitches[pitch].center
    lines.extend(tent.pegs.map(peg => Line { from: center, to: peg }))
  }

  lines
}
