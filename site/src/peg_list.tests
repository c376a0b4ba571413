import test_tabs { BrowserTab, css, open_tab, role }
import time { Date }
import ./camp { Camp }
import ./campers
import ./geometry { Point }
import ./ground
import ./helpers/clicking { go_to, pitch }
import ./sites
import ./warden
import ./wild

with test_tabs

fn pegs_read_out(tab: BrowserTab) -> List<Text> { tab.texts(css("#pegs li")) }

test "a screen reader can read the pegs, nearest first, and whose ropes they hold" {
  tab = open_tab("/")
  expect pegs_read_out(tab).size == 30
  expect tab.is_visible(role(:region, "Pegs, from the center of Ada's tent"))
  expect pegs_read_out(tab)[..4] == [
    "L, one and a half squares north, free",
    "S, one and a half squares south, free",
    "D, one and a half squares north and one square east, free",
    "I, one and a half squares south and one square west, free",
  ]

  pitch(tab, "sleep")
  expect tab.is_visible(role(:region, "Pegs, from the center of Bo's tent"))
  expect pegs_read_out(tab)[..4] == [
    "E, one and a half squares south, free",
    "E, one and a half squares north and one square west, holds Ada's rope",
    "N, one and a half squares south and one square west, free",
    "O, half a square north and two squares west, free",
  ]

  tab.click(css(".who", text: "Ada"))
  expect pegs_read_out(tab)[..2] == [
    "L, one and a half squares north, holds Ada's rope",
    "S, one and a half squares south, holds Ada's rope",
  ]
}

test "the pegs aren't announced as a name is typed, and take no room on the screen" {
  tab = open_tab("/")
  tab.type("Name Ada's tent", "s")
  expect pegs_read_out(tab)[..2] == [
    "L, one and a half squares north, free",
    "S, one and a half squares south, holds Ada's rope",
  ]

  // What's inside any of these is either announced or hidden from a screen reader.
  around = "[aria-live], [role=status], [role=alert], [role=log], [role=img], [aria-hidden]"
  expect tab.count(css(":is({around}) .peg")) == 30 and tab.count(css(":is({around}) #pegs")) == 0
  expect tab.count(css("#pegs:is({around}), #pegs :is({around})")) == 0
  box = tab.bounding_box(css("#pegs"))
  expect box.width <= 1.0 and box.height <= 1.0
}

const counts: List<Text> = "one two three four five six seven eight nine ten eleven twelve".words()
  .list()
  .map(word => Text(word))

// Follows directions such as "half a square north and two squares west".
fn follow(directions: Str, from: Point) -> Point {
  var at = from, units = 0
  for word in directions.words() {
    if counts.find(word) is some(i) { units += 2 * (i + 1) }
    if word == "half" { units += 1 }
    if ground.Direction.from_name(word) is some(way) {
      at = ground.moved(at, way, units)
      units = 0
    }
  }

  at
}

test "on every site, and from every tent, what's read out is enough to draw the pegs again" {
  set_time_limit(120s)
  todays = wild.site_for(Date.of(2027, 3, 1) else panic("that's a date"))
  site = sites.tour.get(each(0..=sites.tour.size)) else todays
  tab = open_tab("/")
  tab.click("Sound")
  go_to(tab, site.title)
  var standing = Camp(site.ground)
  for number in 0..2 {
    name = warden.hint(standing, number) else panic("no hint on {site.id}")
    expect standing.pitch(number, name)
    pitch(tab, name)
  }

  for number, place in site.ground.pitches {
    tab.click(css(".who", text: campers.name(number)))
    var ranks = List<(Int, Int, Int)>()
    for line in pegs_read_out(tab) {
      [letter, directions, holding] = line.split_text(", ").list() else panic("a line has 3 parts")
      at = follow(directions, place.center)
      expect letter == "{Char(site.ground.pegs[at])}"
      holder = standing.tents.keys().first_where(tent => standing.tents[tent].pegs.has(at))
      expect holding == (holder.map(tent => "holds {campers.name(tent)}'s rope") else "free")
      (east, south) = (at.x - place.center.x, at.y - place.center.y)
      ranks.push((east * east + south * south, south, if site == todays { -east } else { east }))
    }

    expect ranks == ranks.sorted() and Set.of(ranks).size == ranks.size
    expect ranks.size == tab.count(css(".peg"))
  }
}
