import ./camp { Camp }
import ./night
import ./sites

const garden = sites.tour[0].ground

fn is_quiet(standing: Camp) -> Bool {
  night.camper_routes(standing.ground, standing.ropes()).all(route => route.trips == 0)
}

test "taking every hint gives a quiet night, on every site and from every first tent" {
  set_time_limit(120s)
  site = sites.tour[each(0..sites.tour.size)]
  var standing = Camp(site.ground), pitch = each(0..site.ground.pitches.size)
  while not standing.is_full() {
    name = hint(standing, pitch) else panic("no hint on {site.title}")
    expect standing.pitch(pitch, name)
    pitch = standing.next_empty(pitch)
  }

  expect is_quiet(standing)
}

test "there's no hint while another tent is in the way, but there is for that tent" {
  var standing = Camp(garden)
  expect standing.pitch(0, "HOSE")
  expect hint(standing, 1) is none
  expect hint(standing, 0) is not none
}

test "the quick check for clear paths agrees with the routes" (seed: u16) {
  var rng = random.new(seed)
  var standing = Camp(sites.tour[rng.below(sites.tour.size)].ground)
  for _ in 0..12 {
    _ = standing.pitch(
      rng.below(standing.ground.pitches.size),
      short_names[rng.below(short_names.size)],
    )
  }

  expect is_clear(standing.ground, standing.ropes()) == is_quiet(standing)
}

test "completions stand, and the shortest come first" {
  expect completions(Camp(garden), 0, "SLEE", 3) == ["SLEEP", "SLEET", "SLEEPS"]
  expect completions(Camp(garden), 0, "SLEEP", 1) == ["SLEEPS"]
  expect completions(Camp(garden), 0, "FO", 3).is_empty()
}
