import test_tabs { css }
import ./helpers/browsers { open_muted_tab, stored }
import ./helpers/clicking { click_square, edit_map, pitch_for }
import ./helpers/reading { is_warned, names, par_line, pieces, shelf, title }
import ./helpers/samples { make_garden }

with test_tabs

test "a new title clears nothing, and one that won't do isn't saved" {
  set_time_limit(120s)
  tab = open_muted_tab()
  make_garden(tab)
  edit_map(tab)
  tab.type("Title", " Zoë's <b>field</b> & #2 ")
  for refused in ["", " \u{a0} "] {
    tab.type("Title", refused)
    expect tab.is_visible("Not saved. A title has 1 to 24 characters")
    expect title(tab) == "Zoë's <b>field</b> & #2"
  }

  for count in [24, 25] { tab.type("Title", "🌲".repeat(count)) }
  expect tab.attribute(css("#title"), "aria-invalid") == "true" and title(tab) == "🌲".repeat(24)
  tab.click("Play")
  expect names(tab) == ["DATED", "HECTIC"] and par_line(tab) == "Par 11"
  expect shelf(tab, "Your sites") == ["🌲".repeat(24) + ": Best 310"]
}

test "a change to the map asks first, and then clears the tents, their Undo, the best and the par" {
  set_time_limit(120s)
  tab = open_muted_tab()
  make_garden(tab)
  edit_map(tab)
  before = stored(tab)
  tab.click("Pitch")
  click_square(tab, 1, 1)
  expect not is_warned(tab)
  click_square(tab, 7, 2)
  expect is_warned(tab)
  tab.click("Cancel")
  expect stored(tab) == before and par_line(tab) == "Par 11" and tab.is_disabled("Undo")
  click_square(tab, 7, 2)
  tab.click("Clear and change")
  expect par_line(tab).starts_with("No par")
  expect pieces(tab).filter(piece => piece.contains("pitch")).map(piece => piece.first_bytes(44))
    == [
      "Ada's pitch, facing east, on column 7 of row",
      "Bo's pitch, facing east, on column 2 of row ",
      "Cleo's pitch, facing west, on column 8 of ro",
    ]

  tab.click("Play")
  expect names(tab).all(name => name == "not pitched") and tab.is_disabled("Undo")
  expect tab.count(css(".best")) == 0 and tab.is_visible("No par yet")

  // The editor's Undo is a change too, and it doesn't bring the par back.
  pitch_for(tab, "Bo", "sleep")
  edit_map(tab)
  tab.click("Undo")
  tab.click("Clear and change")
  tab.click("Play")
  expect names(tab) == ["not pitched", "not pitched"] and tab.is_visible("No par yet")
}
