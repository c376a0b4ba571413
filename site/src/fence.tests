import test_tabs { BrowserTab, css, open_blank_tab }
import ./helpers/browsers { elsewhere, open_muted_tab }
import ./helpers/clicking {
  click_corner, click_square, copy_site, edit_map, night_result, pitch, pitch_for, start_bare,
}
import ./helpers/fencing { expect_progress, expect_refusal, move, needed_for_par, size }
import ./helpers/reading { names, par_line, pieces, readiness, said, shelf, shown_link }
import ./helpers/samples { make_garden, place_cat_pieces }

with test_tabs

// It begins and ends in the editor.
fn make_cat_par(tab: BrowserTab) {
  place_cat_pieces(tab)
  tab.click("Play")
  pitch(tab, "cat")
  expect night_result(tab) == ("130", "3 of 3 stars")
  edit_map(tab)
}

test "moving a side out keeps the site's progress, and its link holds the new map" {
  set_time_limit(120s)
  tab = open_muted_tab()
  start_bare(tab, 6, 5)
  make_cat_par(tab)
  first_link = shown_link(tab)
  move(tab, "west side out")
  expect said(tab) == "Moved the west side out. The map is now 7 wide and 5 deep."
  expect tab.texts(css(".fence .size")) == ["7 wide and 5 deep"]
  expect pieces(tab) == [
    "the washroom, on column 7 of row 1 and column 6 of row 1, with its doormat on column 7 of row 2",
    "peg C on corner 2 east and 1 south",
    "peg A on corner 4 east and 2 south",
    "Ada's pitch, facing east, on column 3 of row 3 and column 4 of row 3, with its doormat on column 5 of row 3",
    "peg T on corner 3 east and 4 south",
  ]
  tab.click("Play")
  expect_progress(tab, ["CAT"], 130, 3)
  tab.reload()
  expect_progress(tab, ["CAT"], 130, 3)
  expect size(tab) == (7, 5)

  friend = elsewhere(shown_link(tab))
  pitch(friend, "cat")
  expect size(friend) == (7, 5) and par_line(friend) == "Par 3"
  expect night_result(friend) == ("130", "3 of 3 stars")
  friend.visit(first_link)
  expect size(friend) == (6, 5)
  expect shelf(friend, "Sent to you") == ["My site: 1 tent", "My site: Best 130"]
}

test "sides come in as far as the pegs and the least size allow" {
  set_time_limit(120s)
  tab = open_muted_tab()
  start_bare(tab, 8, 7)
  tab.type("Letter", "Z")
  click_corner(tab, 7, 3)
  make_cat_par(tab)
  move(tab, "east side in")
  expect_refusal(
    tab,
    "Move the east side in",
    "The east side can't move in: peg Z on corner 7 east and 3 south would be left outside.",
  )
  for _ in 0..2 { move(tab, "south side in") }
  expect_refusal(
    tab,
    "Move the south side in",
    "The south side can't move in: a map is at least 5 squares deep.",
  )
  move(tab, "west side in")
  expect size(tab) == (6, 5) and pieces(tab).has("peg C on corner 0 east and 1 south")
  tab.click("Play")
  expect_progress(tab, ["CAT"], 130, 3)
}

test "each refusal says why, and leaves nothing to undo" {
  set_time_limit(120s)
  tab = open_muted_tab()
  for (columns, rows, way, limit) in [(13, 10, "out", "at most"), (6, 5, "in", "at least")] {
    start_bare(tab, columns, rows)
    (deep, wide) = ("{rows} squares deep", "{columns} squares wide")
    for (side, extent) in [("north", deep), ("east", wide), ("south", deep), ("west", wide)] {
      expect_refusal(
        tab,
        "Move the {side} side {way}",
        "The {side} side can't move {way}: a map is {limit} {extent}.",
      )
    }

    expect tab.is_disabled("Undo")
  }

  copy_site(tab, "Back Garden")
  for (side, piece) in [
    ("north", "peg W on corner 8 east and 0 south"),
    ("east", "a tree on column 9 of row 1"),
    ("south", "a pond on column 1 of row 7"),
    ("west", "a tree on column 1 of row 1"),
  ] {
    expect_refusal(
      tab,
      "Move the {side} side in",
      "The {side} side can't move in: {piece} would be left outside.",
    )
  }

  expect tab.is_disabled("Undo")
}

test "Undo moves the sides back with no warning, and the site is the same as before" {
  set_time_limit(120s)
  tab = open_muted_tab()
  make_garden(tab)
  first_link = shown_link(tab)
  edit_map(tab)
  for how in ["north side out", "north side out", "west side out"] { move(tab, how) }
  expect size(tab) == (10, 9)
  expect pieces(tab).any(
    piece => piece.starts_with(
      "Ada's pitch, facing east, on column 3 of row 6 and column 4 of row 6,"
    )
  )
  tab.click("Play")
  expect night_result(tab) == ("310", "3 of 3 stars")
  edit_map(tab)
  for news in [
    "Moved the west side in. The map is now 9 wide and 9 deep.",
    "Moved the north side in. The map is now 9 wide and 8 deep.",
    "Moved the north side in. The map is now 9 wide and 7 deep.",
  ] {
    tab.click("Undo")
    expect said(tab) == news and tab.count(css("dialog")) == 0
  }

  expect tab.is_disabled("Undo")
  tab.click("Play")
  expect_progress(tab, ["DATED", "HECTIC"], 310, 11)
  expect size(tab) == (9, 7) and shown_link(tab) == first_link
  friend = elsewhere(shown_link(tab))
  friend.visit(first_link)
  expect shelf(friend, "Sent to you") == ["My site: 2 tents"]
}

// Ends in play, with a par of 9 that needs a new strip to the east.
fn make_par_round_the_east(tab: BrowserTab) {
  copy_site(tab, "Back Garden")
  tab.click("Play")
  pitch_for(tab, "Ada", "sleep")
  pitch_for(tab, "Bo", "heal")
  expect tab.texts(css("li .forecast")) == ["1 trip", "1 trip"]
  edit_map(tab)
  move(tab, "east side out")
  tab.click("Play")
  expect names(tab) == ["SLEEP", "HEAL"] and tab.texts(css("li .forecast")) == ["clear", "clear"]
  expect night_result(tab) == ("290", "3 of 3 stars") and par_line(tab) == "Par 9"
}

test "campers walk on the new strip, and the tents keep their Undo" {
  set_time_limit(120s)
  tab = open_muted_tab()
  make_par_round_the_east(tab)
  tab.click("Undo")
  expect names(tab) == ["SLEEP", "not pitched"]
}

test "neither a move nor Undo takes a strip that the par needs, until par is made without it" {
  set_time_limit(120s)
  tab = open_muted_tab()
  make_par_round_the_east(tab)
  edit_map(tab)
  for button in ["Move the east side in", "Undo"] { expect_refusal(tab, button, needed_for_par) }
  tab.click("Play")
  pitch_for(tab, "Bo", "hero")
  edit_map(tab)
  tab.click("Undo")
  friend = elsewhere(shown_link(tab))
  expect size(friend) == (9, 7) and par_line(friend) == "Par 9"
}

test "a new strip can lead round a hedge" {
  set_time_limit(120s)
  tab = open_muted_tab()
  copy_site(tab, "Gap in the Hedge")
  tab.click("Hedge")
  click_square(tab, 7, 5)
  move(tab, "east side out")
  expect readiness(tab) == "This site can't be played yet. Ada and Cleo can't reach the washroom."
  move(tab, "north side out")
  expect size(tab) == (13, 10) and readiness(tab) == "This site can be played."

  // With no par, the side can come back in, and the tents wait.
  tab.click("Play")
  pitch_for(tab, "Ada", "road")
  tents = names(tab)
  edit_map(tab)
  move(tab, "north side in")
  tab.reload()
  expect tab.is_disabled("Play")
  move(tab, "north side out")
  tab.click("Play")
  expect names(tab) == tents and tents[0] == "ROAD"
}

test "one Undo goes through both kinds of change, and warns only for a piece" {
  set_time_limit(120s)
  tab = open_muted_tab()
  copy_site(tab, "Back Garden")
  original = pieces(tab)
  move(tab, "west side out")
  click_corner(tab, 0, 0)
  move(tab, "north side out")
  tab.click("Play")
  pitch(tab, "sleep")
  edit_map(tab)
  tab.click("Undo")
  expect size(tab) == (10, 7) and tab.count(css("dialog")) == 0
  tab.click("Undo")
  tab.click("Clear and change")
  tab.click("Undo")
  expect size(tab) == (9, 7) and pieces(tab) == original and tab.is_disabled("Undo")
}

test "the keyboard moves the fence, and stays on the map when Undo takes its place away" {
  set_time_limit(120s)
  tab = open_muted_tab()
  start_bare(tab, 6, 5)
  for key in "shift+tab shift+tab enter space".words() { tab.press(key) }
  expect tab.is_focused("Move the west side out")
  expect tab.texts(css(".said[role=status]"))
    == ["Moved the west side out. The map is now 8 wide and 5 deep."]
  for key in "tab tab end ctrl+z".words() { tab.press(key) }
  expect size(tab) == (7, 5) and tab.name_of(css(":focus")) == "corner 7 east and 0 south: no peg"
}

test "on a phone, the buttons stay under the finger, and what's said is in sight" {
  set_time_limit(120s)
  tab = open_blank_tab()
  tab.add_touch_screen()
  tab.resize(360, 640)
  tab.visit("/")
  start_bare(tab, 6, 5)
  button = tab.bounding_box("Move the south side out")
  for _ in 0..6 { tab.tap("Move the south side out") }
  expect size(tab) == (6, 10) and said(tab).ends_with("at most 10 squares deep.")
  expect tab.bounding_box("Move the south side out") == button and button.y >= 0.0
  expect min(button.width, button.height) >= 36.0 and not tab.overflows_horizontally(css("html"))
  words = tab.bounding_box(css(".said"))
  expect words.y + words.height <= 640.0
}

fn strike_all_and_edit(tab: BrowserTab) {
  tab.click("Strike all")
  edit_map(tab)
}

test "a tent that was struck before the par's night holds no side back" {
  set_time_limit(120s)
  tab = open_muted_tab()
  copy_site(tab, "Back Garden")
  move(tab, "east side out")
  tab.click("Play")
  pitch_for(tab, "Ada", "sleep")
  pitch_for(tab, "Bo", "heal")
  tab.click("Strike Bo's tent")
  pitch_for(tab, "Bo", "hero")
  expect night_result(tab) == ("290", "3 of 3 stars") and par_line(tab) == "Par 9"
  strike_all_and_edit(tab)
  tab.click(each("Move the east side in", "Undo"))
  expect size(tab) == (9, 7) and par_line(tab) == "Par 9"

  friend = elsewhere(shown_link(tab))
  pitch_for(friend, "Ada", "sleep")
  pitch_for(friend, "Bo", "hero")
  expect size(friend) == (9, 7) and par_line(friend) == "Par 9"
  expect night_result(friend) == ("290", "3 of 3 stars")
}

test "a par that needs a strip holds that side back after its tents are struck" {
  set_time_limit(120s)
  tab = open_muted_tab()
  make_par_round_the_east(tab)
  strike_all_and_edit(tab)
  expect_refusal(tab, "Move the east side in", needed_for_par)
}

test "a par goes by the pegs that its night's ropes had, after a tent was renamed" {
  set_time_limit(120s)
  made = [("Ada", "idyll"), ("Bo", "leash"), ("Ada", "siege")]
  tab = open_muted_tab()
  copy_site(tab, "Back Garden")
  tab.click("Play")
  for (camper, name) in made { pitch_for(tab, camper, name) }
  edit_map(tab)
  move(tab, "east side out")
  tab.click("Play")
  expect night_result(tab) == ("300", "3 of 3 stars") and par_line(tab) == "Par 10"
  strike_all_and_edit(tab)
  move(tab, "east side in")
  expect size(tab) == (9, 7) and par_line(tab) == "Par 10"

  friend = elsewhere(shown_link(tab))
  for (camper, name) in made { pitch_for(friend, camper, name) }
  expect size(friend) == (9, 7) and par_line(friend) == "Par 10"
  expect night_result(friend) == ("300", "3 of 3 stars")
}

test "a par's own night outlasts a reload, after other tents have freed a side" {
  set_time_limit(120s)
  tab = open_muted_tab()
  copy_site(tab, "Back Garden")
  for how in ["east side out", "north side out"] { move(tab, how) }
  tab.click("Play")
  pitch_for(tab, "Ada", "sleep")
  pitch_for(tab, "Bo", "heal")
  _ = night_result(tab)
  expect par_line(tab) == "Par 9"
  tab.click("Strike all")
  pitch_for(tab, "Ada", "weld")
  pitch_for(tab, "Bo", "seams")
  edit_map(tab)
  move(tab, "east side in")
  expect size(tab) == (9, 8)
  tab.click("Play")
  tab.click("Strike all")
  tab.reload()
  edit_map(tab)
  expect_refusal(tab, "Move the north side in", needed_for_par.replace("east", "north"))
  for how in ["east side out", "north side in"] { move(tab, how) }
  expect size(tab) == (10, 7) and par_line(tab) == "Par 9"
  expect_refusal(tab, "Move the east side in", needed_for_par)
}
