// The warden suggests names. The searches here only propose, since every name still has to get past
// `Camp.pitch`.
import random
import ./camp { Camp }
import ./geometry { Line, Point }
import ./ground { Direction, Ground, moved }
import ./routes { trips_between }
import ./words

const tiny_names: List<Text> = vocabulary(3, 4)
const short_names: List<Text> = vocabulary(3, 5)

// A wild site is dealt so that these can win it.
pub const par_name_size = 5
pub const par_names: List<Text> = vocabulary(par_name_size, par_name_size)

// The page waits while the warden thinks, so this limits how many names a search tries.
const hint_patience = 20_000

// For each tent after the first, the warden looks at this many names that stand, and follows up
// this many that leave the paths clear. That keeps one bad start from using up the whole search.
const names_to_look_at = 60
const names_to_follow_up = 2

// One more word in the shuffle would move all the others, and so change the hints and many days'
// wild sites. A short word that's added to words.txt goes here too, and is tried in a hint's last
// search.
const late_additions: List<Text> = ["ADMIT", "CATER"]

// Words in an order that's mixed but always the same, with no plurals.
fn vocabulary(shortest: Int, longest: Int) -> List<Text> {
  var names =
    words.all().filter(word => shortest <= word.size <= longest and not word.ends_with("S"))
  names.retain(word => not late_additions.has(word))
  var rng = random.new(1)
  rng.shuffle(edit names)
  names
}

// The shortest words that go on from `prefix` and would stand. They may well trip someone.
pub fn completions(standing: Camp, pitch: Int, prefix: Str, most: Int) -> List<Text> {
  var found = List<Text>()
  if standing.attempt(pitch, prefix).flaw is some(:no_peg(_)) { return found }
  for word in words.starting_with(prefix).sorted_by(word => word.size) {
    if found.size == most { break }
    if word != prefix and standing.attempt(pitch, word).flaw is none { found.push(word) }
  }

  found
}

// The warden starts with the shortest names, which usually leaves the third star for the player.
pub fn hint(standing: Camp, pitch: Int) -> Text? {
  if search(standing, pitch, tiny_names, hint_patience) is some(name) { return name }
  if search(standing, pitch, short_names, hint_patience) is some(name) { return name }
  if search(standing, pitch, par_names, hint_patience) is some(name) { return name }

  // When this is the last tent, that's enough patience to try every word.
  search(standing, pitch, words.all().sorted_by(word => word.size), words.all().size)
}

// A name for this pitch that leaves a way to finish the camp with nobody tripping. It's none if the
// warden has tried `patience` names without finding one.
pub fn search(standing: Camp, pitch: Int, names: [Text], patience: Int) -> Text? {
  var others = standing, tries_left = patience
  others.strike(pitch)
  if not is_clear(others.ground, others.ropes()) { return none }
  for name in names {
    if tries_left <= 0 { break }
    if with_clear_paths(others, pitch, name, edit tries_left) is :clear(next)
        and can_finish(next, pitch, names, edit tries_left) {
      return name
    }
  }

  none
}

// Goes round the empty pitches in the order that the page does, so that someone who takes one hint
// is offered the rest of the same plan.
fn can_finish(standing: Camp, last_pitched: Int, names: [Text], edit tries_left: Int) -> Bool {
  if standing.is_full() { return true }
  pitch = standing.next_empty(last_pitched)
  var looked_at = 0, followed_up = 0
  for name in names {
    if tries_left <= 0 or looked_at == names_to_look_at or followed_up == names_to_follow_up {
      break
    }

    match with_clear_paths(standing, pitch, name, edit tries_left) {
      :falls => {}
      :trips => looked_at += 1
      :clear(next) => {
        if can_finish(next, pitch, names, edit tries_left) { return true }
        followed_up += 1
      }
    }
  }

  false
}

type Outcome = falls | trips | clear(Camp)

fn with_clear_paths(standing: Camp, pitch: Int, name: Str, edit tries_left: Int) -> Outcome {
  tries_left -= 1
  attempt = standing.attempt(pitch, name)
  if attempt.flaw is not none { return :falls }
  center = standing.ground.pitches[pitch].center
  ropes = standing.ropes() + attempt.tent.pegs.map(peg => Line { from: center, to: peg })
  if not is_clear(standing.ground, ropes) { return :trips }
  var next = standing
  _ = next.pitch(pitch, name)
  :clear(next)
}

// Whether every door can be reached without touching a rope. This is much quicker than finding the
// routes themselves.
fn is_clear(land: Ground, ropes: [Line]) -> Bool {
  if land.pitches.any(pitch => trips_between(ropes, pitch.door(), pitch.doormat()) > 0) {
    return false
  }

  var reached = Set.of([land.washroom]), waiting: List<Point> = [land.washroom]
  while waiting.pop() is some(from) {
    for side in Direction.all {
      to = moved(from, side, 2)
      if reached.has(to) or not land.lawn.has(to) { continue }
      if ropes.any(rope => rope.touches(Line { from, to })) { continue }
      reached.add(to)
      waiting.push(to)
    }
  }

  land.pitches.all(pitch => reached.has(pitch.doormat()))
}
