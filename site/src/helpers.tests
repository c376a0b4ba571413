import test_tabs { BrowserTab, css, open_blank_tab, open_tab }
import ./geometry { Line, Point }
import ./ground { Direction, Ground, is_between_squares, is_corner, is_square, moved }
import ./ropes

pub fn go_to(tab: BrowserTab, title: Str) {
  tab.click("Campsites")
  tab.click(css(".site strong", text: title))
}

pub fn pitch(tab: BrowserTab, name: Str) {
  tab.type(css("#name"), name)
  tab.click("Pitch")
}

pub fn pitch_for(tab: BrowserTab, camper: Str, name: Str) {
  tab.click(css(".who", text: camper))
  pitch(tab, name)
}

// Lets night fall and wakes up again. Returns the score and the stars that the night showed.
pub fn night_result(tab: BrowserTab) -> (Text, Text) {
  tab.click("Let night fall")
  tab.click("Skip ahead")
  result = (tab.texts(css(".total dd"))[0], tab.name_of(css(".award .stars")))
  tab.click("Back to daylight")
  result
}

// With the sound off, a test doesn't need Chromium.
pub fn open_muted_tab(browser: Str = "tab") -> BrowserTab {
  tab = open_blank_tab(browser: browser)
  tab.store(:local, "guy-ropes", `{"is_muted":true}`)
  tab.visit("/")
  tab
}

pub fn copy_site(tab: BrowserTab, title: Str) {
  tab.click("Campsites")
  tab.click("Make a site")
  tab.click(css(".site strong", text: title))
}

pub fn start_bare(tab: BrowserTab, columns: Int, rows: Int) {
  tab.click("Campsites")
  tab.click("Make a site")
  tab.type("Squares wide", "{columns}")
  tab.type("Squares deep", "{rows}")
  tab.click("Start from bare lawn")
}

// Copies Back Garden, and gives it a par of 11.
pub fn make_garden(tab: BrowserTab) {
  copy_site(tab, "Back Garden")
  tab.click("Play")
  pitch_for(tab, "Bo", "hectic")
  pitch_for(tab, "Ada", "dated")
  expect night_result(tab) == ("310", "3 of 3 stars")
}

// What each card says under a heading of Campsites.
pub fn shelf(tab: BrowserTab, heading: Str) -> List<Text> {
  tab.click("Campsites")
  titles = tab.texts(css("[aria-label='{heading}'] .site strong"))
  facts = tab.texts(css("[aria-label='{heading}'] .site small"))
  tab.click("Close")
  List.filled_by(titles.size, i => "{titles[i]}: {facts[i]}")
}

pub fn title(tab: BrowserTab) -> Text { tab.texts(css(".panel h2")).join("") }

pub fn par_line(tab: BrowserTab) -> Text { tab.texts(css(".sharing .par")).join("") }

pub fn advice(tab: BrowserTab) -> Text { tab.texts(css("#advice")).join("") }

// The tents' names in the list beside the map.
pub fn names(tab: BrowserTab) -> List<Text> { tab.texts(css("li .name")) }

// Expects each tent to take the pegs of each letter by nearness, then from the north, and then from
// `side`. Returns how many times it was the side that decided.
pub fn expect_ties_go_to(side: Direction, land: Ground) -> Int {
  var decided = 0
  for place in land.pitches {
    for letter in Set.of(land.pegs.values()) {
      in_order = land.pegs.keys()
        .filter(peg => land.pegs[peg] == letter)
        .sorted_by(peg => (rank(place.center, peg), -side.dx * peg.x))
      name = "{Char(letter)}".repeat(in_order.size)
      expect ropes.stretch(land.pegs, [], place.center, name) == in_order
      decided += in_order.size - Set.of(in_order.map(peg => rank(place.center, peg))).size
    }
  }

  decided
}

fn rank(center: Point, peg: Point) -> (Int, Int) {
  ((peg.x - center.x).pow(2) + (peg.y - center.y).pow(2), peg.y)
}

// The proofs that nobody slips past a rope need all of this.
pub fn expect_on_the_grid(land: Ground) {
  expect land.pegs.all((peg, _) => is_corner(peg))
  expect land.lawn.all(square => is_square(square) and not land.obstacles.has(square))
  expect land.lawn.has(land.washroom)
  expect land.lawn.size + land.obstacles.size == land.columns * land.rows
  expect land.obstacles.count((_, kind) => kind == :canvas) == 2 * land.pitches.size
  for place in land.pitches {
    expect is_between_squares(place.center) and land.lawn.has(place.doormat())
    expect land.obstacles.get(moved(place.center, place.facing, 1)) == some(:canvas)
    expect land.obstacles.get(moved(place.center, place.facing, -1)) == some(:canvas)
    expect land.obstacles.get(moved(place.door(), place.facing, -1)) == some(:canvas)
    expect moved(place.door(), place.facing, 1) == place.doormat()
  }
}

pub fn every_rope(land: Ground) -> List<Line> {
  land.pitches.flat_map(place => land.pegs.keys().map(peg => Line { from: place.center, to: peg }))
}

// Columns and rows count from 1 at the northwest.
pub fn square(column: Int, row: Int) -> Point { Point { x: 2 * column - 1, y: 2 * row - 1 } }

// A corner is given as squares east and south of the northwest corner.
pub fn corner(east: Int, south: Int) -> Point { Point { x: 2 * east, y: 2 * south } }

pub fn elsewhere(link: Str, browser: Str = "elsewhere") -> BrowserTab {
  tab = open_muted_tab(browser: browser)
  tab.visit(link)
  tab
}

// All that the tab's browser has saved, by key.
pub fn stored(tab: BrowserTab) -> Map<Text, Text> {
  Map.of(tab.stored_keys(:local), key => (key, tab.stored(:local, key) else ""))
}

// Does to the tab's storage what was done to turn `before` into `after`.
fn pass_on(tab: BrowserTab, before: Map<Text, Text>, after: Map<Text, Text>, is_heard: Bool) {
  for key in Set.of(before.keys() + after.keys()) {
    if after.get(key) != before.get(key) {
      tab.store(:local, key, after.get(key), is_heard: is_heard)
    }
  }
}

// A blank tab that starts with the same storage, but doesn't share it.
pub fn twin_of(tab: BrowserTab) -> BrowserTab {
  twin = open_blank_tab(browser: "twin")
  pass_on(twin, stored(twin), stored(tab), is_heard: true)
  twin
}

// Makes a change, and has the tab miss it, as one that's frozen in the background would.
pub fn behind_its_back(tab: BrowserTab, change: fn(BrowserTab)) {
  other = twin_of(tab)
  other.visit("/")
  change(other)
  pass_on(tab, stored(tab), stored(other), is_heard: false)
  other.close()
}

// A browser takes a moment to tell one tab what another has stored. Here that moment lasts for all
// of `steps`. Then each hears of the other's writes, and where both wrote a key, the twin's stays.
pub fn at_once(tab: BrowserTab, twin: BrowserTab, steps: fn()) {
  before = stored(tab)
  expect stored(twin) == before
  steps()
  pass_on(tab, before, stored(twin), is_heard: true)
  pass_on(twin, stored(twin), stored(tab), is_heard: true)
}

// The key of the one saved record that has `part` in it.
pub fn key_with(tab: BrowserTab, part: Str) -> Text {
  keys = tab.stored_keys(:local).filter(key => (tab.stored(:local, key) else "").contains(part))
  expect keys.size == 1
  keys[0]
}

// The address in the link that's shown, without its host.
pub fn shown_link(tab: BrowserTab) -> Text { "/#{tab.value("Link").cut('#').1 else ""}" }

pub fn edit_map(tab: BrowserTab) { tab.click("Edit map or title") }

pub fn click_square(tab: BrowserTab, column: Int, row: Int) {
  tab.click(css("[aria-label^='column {column} of row {row}:']"))
}

pub fn click_corner(tab: BrowserTab, east: Int, south: Int) {
  tab.click(css("[aria-label^='corner {east} east and {south} south:']"))
}

pub fn said(tab: BrowserTab) -> Text { tab.texts(css(".said")).join("") }

pub fn readiness(tab: BrowserTab) -> Text { tab.texts(css("#readiness")).join("") }

// The editor's list of what's on the map, for a screen reader.
pub fn pieces(tab: BrowserTab) -> List<Text> { tab.texts(css("#pieces li")) }

// Returns how many notices said that a save had failed, and dismisses them.
pub fn dismiss_failures(tab: BrowserTab) -> Int {
  var count = 0
  while tab.has_text(css("body"), "Your changes couldn't be saved on this device.") {
    tab.click("Dismiss")
    count += 1
  }

  count
}
