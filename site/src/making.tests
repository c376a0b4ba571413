import test_tabs { BrowserTab, css, open_tab }
import ./helpers/browsers { behind_its_back, open_muted_tab, stored }
import ./helpers/clicking {
  click_corner, click_square, copy_site, edit_map, pitch, pitch_for, sleep_through,
}
import ./helpers/reading { names, par_line, pieces, shelf, title }
import ./helpers/samples { make_garden }

with test_tabs

fn is_warned(tab: BrowserTab) -> Bool {
  tab.count(css("dialog.confirm"), showing: "Change the map?") == 1
}

test "a new title clears nothing, and one that won't do isn't saved" {
  set_time_limit(120s)
  tab = open_muted_tab()
  make_garden(tab)
  edit_map(tab)
  tab.type("Title", " Zoë's <b>field</b> & #2 ")
  for refused in ["", " \u{a0} "] {
    tab.type("Title", refused)
    expect tab.is_visible("Not saved. A title has 1 to 24 characters")
    expect title(tab) == "Zoë's <b>field</b> & #2"
  }

  for count in [24, 25] { tab.type("Title", "🌲".repeat(count)) }
  expect tab.attribute(css("#title"), "aria-invalid") == "true" and title(tab) == "🌲".repeat(24)
  tab.click("Play")
  expect names(tab) == ["DATED", "HECTIC"] and par_line(tab) == "Par 11"
  expect shelf(tab, "Your sites") == ["🌲".repeat(24) + ": Best 310"]
}

test "a change to the map asks first, and then clears the tents, their Undo, the best and the par" {
  set_time_limit(120s)
  tab = open_muted_tab()
  make_garden(tab)
  edit_map(tab)
  before = stored(tab)
  tab.click("Pitch")
  click_square(tab, 1, 1)
  expect not is_warned(tab)
  click_square(tab, 7, 2)
  expect is_warned(tab)
  tab.click("Cancel")
  expect stored(tab) == before and par_line(tab) == "Par 11" and tab.is_disabled("Undo")
  click_square(tab, 7, 2)
  tab.click("Clear and change")
  expect par_line(tab).starts_with("No par")
  expect pieces(tab).filter(piece => piece.contains("pitch")).map(piece => piece.first_bytes(44))
    == [
      "Ada's pitch, facing east, on column 7 of row",
      "Bo's pitch, facing east, on column 2 of row ",
      "Cleo's pitch, facing west, on column 8 of ro",
    ]

  tab.click("Play")
  expect names(tab).all(name => name == "not pitched") and tab.is_disabled("Undo")
  expect tab.count(css(".best")) == 0 and tab.is_visible("No par yet")

  // The editor's Undo is a change too, and it doesn't bring the par back.
  pitch_for(tab, "Bo", "sleep")
  edit_map(tab)
  tab.click("Undo")
  tab.click("Clear and change")
  tab.click("Play")
  expect names(tab) == ["not pitched", "not pitched"] and tab.is_visible("No par yet")
}

test "a tab that's playing follows another's changes, into the editor if it has to" {
  set_time_limit(120s)
  playing = open_muted_tab()
  make_garden(playing)
  editing = open_tab("/")
  edit_map(editing)
  editing.type("Title", "Ours")
  expect title(playing) == "Ours" and names(playing) == ["DATED", "HECTIC"]
  playing.click("Let night fall")
  editing.click("Clear square")
  click_square(editing, 8, 5)
  editing.click("Clear and change")
  playing.click("Skip ahead")
  expect playing.texts(css(".total dd")) == ["310"]
  playing.click("Back to daylight")
  expect names(playing) == ["not pitched"] and playing.count(css(".best")) == 0
  click_square(editing, 5, 1)
  expect playing.has_text(css("#readiness"), "It needs a washroom.")

  // Undo mustn't take back the other tab's work.
  click_corner(playing, 0, 0)
  expect editing.is_disabled("Undo") and pieces(editing) == pieces(playing)
}

test "a night in a tab that missed a change to the map gives the new map no par" {
  set_time_limit(120s)
  tab = open_muted_tab()
  make_garden(tab)
  behind_its_back(tab, other => {
    edit_map(other)
    click_corner(other, 0, 0)
    other.click("Clear and change")
  })

  sleep_through(tab)
  tab.click("Back to daylight")
  expect names(tab) == ["not pitched", "not pitched"] and par_line(tab).starts_with("No par")
  expect tab.count(css(".best")) == 0 and tab.count(css(".peg")) == 31
}

test "an editor that missed another tab's tents still warns, and one that missed its pegs keeps them" {
  set_time_limit(120s)
  tab = open_muted_tab()
  copy_site(tab, "Back Garden")
  behind_its_back(tab, other => click_corner(other, 0, 0))
  click_corner(tab, 1, 0)
  expect tab.has_text(css(".said"), "Another tab has just changed this map")
  expect pieces(tab)[..2]
    == ["peg A on corner 0 east and 0 south", "peg W on corner 8 east and 0 south"]
  behind_its_back(tab, other => {
    other.click("Play")
    pitch(other, "sleep")
  })

  click_corner(tab, 1, 0)
  expect is_warned(tab)
}
