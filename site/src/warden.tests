import time { Date }
import ./camp { Camp }
import ./helpers/grid { every_rope }
import ./helpers/samples { ground_of }
import ./night
import ./sites { Site }
import ./wild

const garden = sites.tour[0].ground

fn is_quiet(standing: Camp) -> Bool {
  night.camper_routes(standing.ground, standing.ropes()).all(route => route.trips == 0)
}

fn expect_hints_lead_to_a_quiet_night(site: Site, first: Int) {
  var standing = Camp(site.ground), pitch = first
  while not standing.is_full() {
    name = hint(standing, pitch) else panic("no hint on {site.id}")
    expect standing.pitch(pitch, name)
    pitch = standing.next_empty(pitch)
  }

  expect is_quiet(standing)
}

test "taking every hint gives a quiet night, on every site and from every first tent" {
  set_time_limit(120s)
  site = sites.tour[each(0..sites.tour.size)]
  expect_hints_lead_to_a_quiet_night(site, each(0..site.ground.pitches.size))
}

test "taking every hint gives a quiet night on each day's wild site too" {
  set_time_limit(120s)
  site = wild.site_for(Date.of(2027, 1, each(1..=31)) else panic("that's a date"))
  for first in 0..site.ground.pitches.size { expect_hints_lead_to_a_quiet_night(site, first) }
}

test "there's no hint while another tent is in the way, but there is for that tent" {
  var standing = Camp(garden)
  expect standing.pitch(0, "HOSE")
  expect hint(standing, 1) is none
  expect hint(standing, 0) is not none
}

test "the quick check for clear paths agrees with the routes" (seed: u16) {
  var rng = random.new(seed)
  var standing = Camp(sites.tour[rng.below(sites.tour.size)].ground)
  for _ in 0..12 {
    _ = standing.pitch(
      rng.below(standing.ground.pitches.size),
      short_names[rng.below(short_names.size)],
    )
  }

  expect is_clear(standing.ground, standing.ropes()) == is_quiet(standing)
}

test "completions stand, and the shortest come first" {
  expect completions(Camp(garden), 0, "SLEE", 3) == ["SLEEP", "SLEET", "SLEEPS"]
  expect completions(Camp(garden), 0, "SLEEP", 1) == ["SLEEPS"]
  expect completions(Camp(garden), 0, "FO", 3).is_empty()
}

// Gives each tent in turn a word from anywhere in the list, if it can without tripping anyone.
fn random_quiet_camp(land: Ground, edit rng: random.Rng) -> Camp {
  var standing = Camp(land)
  for pitch in 0..land.pitches.size {
    var tries_left = 3000
    while tries_left > 0 {
      name = words.all()[rng.below(words.all().size)]
      if with_clear_paths(standing, pitch, name, edit tries_left) is :clear(next) {
        standing = next
        break
      }
    }
  }

  standing
}

test "there's always a hint for the last tent if some word would give a quiet night" {
  set_time_limit(120s)
  var rng = random.new(1), asked = 0
  land = sites.tour[each(0..sites.tour.size)].ground
  for _ in 0..200 {
    var standing = random_quiet_camp(land, edit rng)
    if not standing.is_full() { continue }

    // The name that's struck is one that would do.
    last = land.pitches.size - 1
    standing.strike(last)
    expect standing.pitch(last, hint(standing, last) else "") and is_quiet(standing)
    asked += 1
  }

  expect asked > 0
}

test "the quick check agrees with the routes on every rope that the tour could have" {
  set_time_limit(120s)
  land = sites.tour[each(0..sites.tour.size)].ground
  for rope in every_rope(land) {
    expect is_clear(land, [rope])
      == night.camper_routes(land, [rope]).all(route => route.trips == 0)
  }
}

test "there's no hint while another tent's rope is across a door" {
  var standing = Camp(ground_of("orchard"))
  expect standing.pitch(1, "AGED")
  expect hint(standing, 0) is none and hint(standing, 2) is none
}

test "a word that's added to the list doesn't shuffle the names that wild sites are dealt for" {
  expect short_names.size == 4656 and short_names[..3] == ["FRONT", "GENRE", "PAGAN"]
  expect par_names.size == 2510 and par_names[..3] == ["CHEWY", "DOTED", "TURBO"]
}
