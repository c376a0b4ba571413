import test_tabs { BrowserTab, css, open_blank_tab, wait }
import ./helpers/browsers { open_muted_tab }
import ./helpers/clicking {
  click_square, copy_site, edit_map, go_to, night_result, pitch, start_bare,
}
import ./helpers/reading { names, par_line, pieces, readiness, said, shelf, title }
import ./helpers/samples { make_garden, place_cat_pieces }

with test_tabs

const cat_site: List<Text> = [
  "the washroom, on column 6 of row 1 and column 5 of row 1, with its doormat on column 6 of row 2",
  "peg C on corner 1 east and 1 south",
  "peg A on corner 3 east and 2 south",
  "Ada's pitch, facing east, on column 2 of row 3 and column 3 of row 3, with its doormat on column 4 of row 3",
  "peg T on corner 2 east and 4 south",
]

test "a site is made from bare lawn, and its first quiet night sets its par" {
  set_time_limit(120s)
  tab = open_muted_tab()
  start_bare(tab, 6, 5)
  expect readiness(tab) == "This site can't be played yet. It needs a pitch and a washroom."
  expect tab.is_disabled("Play") and tab.count(css("[role=gridcell]")) == 7 * 6
  place_cat_pieces(tab)
  tab.click("Tree")
  click_square(tab, 4, 3)
  expect said(tab) == "That can't go there: column 4 of row 3 already has Ada's doormat."
  expect pieces(tab) == cat_site and tab.texts(css(".peg")) == ["C", "A", "T"]
  tab.click("Play")
  pitch(tab, "cat")
  expect night_result(tab) == ("130", "3 of 3 stars") and par_line(tab) == "Par 3"
}

fn press_all(tab: BrowserTab, keys: Str) {
  for key in keys.words() { tab.press(key) }
}

test "the same site can be made by the keyboard alone" {
  set_time_limit(120s)
  tab = open_muted_tab()
  start_bare(tab, 6, 5)
  press_all(tab, "up left right down c right right down a left down down t")
  expect tab.name_of(css(":focus")) == "corner 2 east and 4 south: peg T"
  press_all(tab, "x")
  expect said(tab) == "That can't go there: corner 2 east and 4 south already has peg T."
  press_all(tab, "tab right shift+tab up up left enter")
  expect tab.name_of(css(":focus")) == "column 2 of row 3: Ada's pitch, facing east"
  press_all(tab, "tab right shift+tab up up end space")
  expect pieces(tab) == cat_site and tab.count(css("[role=gridcell][tabindex='0']")) == 1
  press_all(tab, "down delete")
  expect said(tab) == "Removed the washroom." and readiness(tab).ends_with("It needs a washroom.")
  press_all(tab, "ctrl+z tab tab tab tab tab enter")
  expect tab.is_focused("Name Ada's tent")
  press_all(tab, "c a t enter")
  expect names(tab) == ["CAT"]
}

test "a site that cuts campers off says who, is kept, and leaves its model alone" {
  set_time_limit(120s)
  tab = open_muted_tab()
  copy_site(tab, "Gap in the Hedge")
  tab.click("Hedge")
  click_square(tab, 7, 5)
  cut_off = "This site can't be played yet. Ada and Cleo can't reach the washroom."
  expect readiness(tab) == cut_off and tab.is_disabled("Play")
  tab.reload()
  expect readiness(tab) == cut_off and shelf(tab, "Your sites") == ["My site: 4 tents"]
  go_to(tab, "Gap in the Hedge")
  (hedge, trail) =
    (tab.attribute(css(".hedge"), "d"), tab.attribute(css(".trail.camper-0"), "points"))
  go_to(tab, "My site")
  expect pieces(tab).has("a hedge on column 7 of row 5")
    and tab.attribute(css(".hedge"), "d") != hedge
  tab.click("Clear square")
  click_square(tab, 7, 5)
  expect readiness(tab) == "This site can be played."
  expect tab.attribute(css(".hedge"), "d") == hedge
  expect tab.attribute(css(".trail.camper-0"), "points") == trail
  tab.reload()
  tab.click("Play")
  tab.reload()
  expect title(tab) == "My site" and names(tab).size == 4
}

test "Undo goes back a change at a time, and takes no notice of refusals or of other sites" {
  set_time_limit(120s)
  tab = open_muted_tab()
  start_bare(tab, 6, 5)
  expect tab.is_disabled("Undo")
  tab.click("Pitch")
  tab.type("Facing", "north")
  click_square(tab, 1, 2)
  expect said(tab) == "That can't go there: part of it would be outside the fence."
  click_square(tab, 1, 3)
  tab.click("Washroom")
  tab.type("Doormat", "west")
  click_square(tab, 3, 3)
  placed = pieces(tab)
  expect placed[1].ends_with("row 3 and column 3 of row 4, with its doormat on column 2 of row 3")
  tab.click("Clear square")
  click_square(tab, 1, 1)
  click_square(tab, 1, 1)
  expect said(tab) == "There's nothing to remove on column 1 of row 1."
  for expected in [placed, placed[..1], []] {
    tab.click("Undo")
    expect pieces(tab) == expected
  }

  expect tab.is_disabled("Undo")
  tab.click("Pond")
  click_square(tab, 1, 1)
  copy_site(tab, "My site")
  expect pieces(tab) == ["a pond on column 1 of row 1"] and tab.is_disabled("Undo")
}

test "a seventh pitch and a second washroom are refused, and leave nothing to undo" {
  set_time_limit(120s)
  tab = open_muted_tab()
  copy_site(tab, "Bank Holiday")
  tab.click("Pitch")
  tab.type("Facing", "east")
  click_square(tab, 1, 1)
  expect said(tab) == "That can't go there: a site has at most 6 pitches."
  tab.click("Washroom")
  click_square(tab, 2, 3)
  expect said(tab) == "That can't go there: the site has a washroom already."
  expect tab.is_disabled("Undo")
}

test "the largest map fits a phone, and a finger lands on the place that's drawn under it" {
  set_time_limit(120s)
  tab = open_blank_tab()
  tab.add_touch_screen()
  tab.resize(360, 740)
  tab.visit("/")
  copy_site(tab, "Bank Holiday")
  expect not tab.overflows_horizontally(css("html"))
  tab.tap("Remove peg")
  for drawn in [".peg[transform='translate(780 0)']", ".peg[transform='translate(300 600)']"] {
    (peg, grid) = (tab.bounding_box(css("{drawn} .head")), tab.bounding_box(css(".plot")))
    tab.finger_down(
      css(".plot"),
      peg.x + peg.width / 2.0 - grid.x,
      peg.y + peg.height / 2.0 - grid.y,
    )
    tab.finger_up()
    expect tab.count(css(drawn)) == 0
  }

  tab.tap("Clear square")
  (mat, map) = (tab.bounding_box(css(".camper-5 .doormat")), tab.bounding_box(css(".plot")))
  tab.finger_down(css(".plot"), mat.x + mat.width / 2.0 - map.x, mat.y + mat.height / 2.0 - map.y)
  tab.finger_up()
  expect said(tab) == "Removed Finn's pitch, facing west."
}

test "a wild site that's been open since yesterday can still be copied" {
  set_time_limit(120s)
  tab = open_muted_tab()
  go_to(tab, "Wild Camping")
  letters = tab.texts(css(".peg")).sorted()
  wait(24h)
  tab.click("Campsites")
  tab.click("Make a site")
  tab.click(css(".note", text: "Open now"))
  expect title(tab) == "My site" and tab.texts(css(".peg")).sorted() == letters
}

test "the warden doesn't promise a way on a site that may have none" {
  set_time_limit(120s)
  tab = open_muted_tab()
  start_bare(tab, 6, 5)
  for (tool, column) in [("Pitch", 1), ("Washroom", 6)] {
    tab.click(tool)
    click_square(tab, column, 1)
  }

  tab.click("Play")
  tab.click("Ask the warden")
  expect tab.has_text(css(".toast"), "The map may need other pegs.")
}

test "no amount of clicking about breaks the editor" {
  set_time_limit(120s)
  tab = open_muted_tab()
  make_garden(tab)
  edit_map(tab)
  tab.run_random_steps(80)
}

test "the keyboard changes the tool while the mouse rests on the west or north fence" {
  set_time_limit(120s)
  (facing, east, south) = each(("west", 0, 3), ("north", 3, 0))
  tab = open_muted_tab()
  copy_site(tab, "Back Garden")
  before = pieces(tab)
  tab.click("Pitch")
  tab.type("Facing", facing)
  tab.click("Peg")
  tab.hover(css("[aria-label^='corner {east} east and {south} south:']"))
  tab.press("right")
  expect tab.is_checked("Pitch") and pieces(tab) == before
}

fn is_mid_square(tab: BrowserTab, target: Str) -> Bool {
  at = (tab.attribute(target, "transform") else "").replace("translate(", "").replace(")", "")
  at.words().list().map(number => number.to_int()?.floor_mod(60)) == [30, 30]
}

test "wherever the mouse rests and however the tools are set, a new tool draws only on squares" {
  set_time_limit(120s)
  side = each("north", "east", "south", "west")
  tab = open_muted_tab()
  start_bare(tab, 6, 5)
  for (tool, option) in [("Pitch", "Facing"), ("Washroom", "Doormat")] {
    tab.click(tool)
    tab.type(option, side)
  }

  // The arrow keys go from each tool that's for corners to each that draws squares, and back.
  for (tool, key, count) in [
    ("Peg", "right", 2), ("Remove peg", "left", 5), ("Washroom", "left", 2),
  ] {
    for (row, column) in [
      ("first", "first"), ("first", "last"), ("last", "first"), ("last", "last"),
    ] {
      tab.click(tool)
      tab.hover(css(".places > :{row}-child > :{column}-child"))
      if tool == "Washroom" { expect is_mid_square(tab, css(".footprint.mat")) }
      for _ in 0..count {
        tab.press(key)
        expect tab.count(css(".footprint")) == 0 or is_mid_square(tab, css(".footprint.mat"))
      }
    }
  }

  expect pieces(tab) == []
}
