// A tab that has missed what another saved, as one that's frozen in the background does.
import test_tabs { BrowserTab, css, open_tab }
import ./helpers/browsers { behind_its_back, elsewhere, key_with, open_muted_tab, stored }
import ./helpers/clicking {
  click_corner, copy_site, edit_map, go_to, night_result, pitch, pitch_for, sleep_through,
}
import ./helpers/deeds { Version, clashes, perform, tab_with_two_sites }
import ./helpers/fencing { expect_refusal, move, needed_for_par, size }
import ./helpers/reading { is_warned, names, par_line, pieces, title }
import ./helpers/samples { garden_link, make_garden }

with test_tabs

fn tab_that_missed(moves: Str) -> BrowserTab {
  tab = open_tab("/")
  pitch(tab, "sleep")
  tab.store(:local, "guy-ropes/site/back-garden", `{"moves":` + moves + "}", is_heard: false)
  expect names(tab) == ["SLEEP", "not pitched"]
  tab
}

test "a tab that missed some moves adds its own after them" {
  tab = tab_that_missed(`[{"pitch":[0,"MIST"]},{"pitch":[1,"HERO"]}]`)
  pitch(tab, "hut")
  expect names(tab) == ["MIST", "HUT"]
  tab.click("Undo")
  expect names(tab) == ["MIST", "HERO"]
}

test "Undo in a tab that missed some moves shows them, and takes none back" {
  tab = tab_that_missed(`[{"pitch":[0,"SLEEP"]},{"pitch":[1,"HERO"]}]`)
  tab.click("Undo")
  expect names(tab) == ["SLEEP", "HERO"]
  tab.reload()
  expect names(tab) == ["SLEEP", "HERO"]
}

test "a night in a tab that missed a change to the map gives the new map no par" {
  set_time_limit(120s)
  tab = open_muted_tab()
  make_garden(tab)
  behind_its_back(tab, other => {
    edit_map(other)
    click_corner(other, 0, 0)
    other.click("Clear and change")
  })

  sleep_through(tab)
  tab.click("Back to daylight")
  expect names(tab) == ["not pitched", "not pitched"] and par_line(tab).starts_with("No par")
  expect tab.count(css(".best")) == 0 and tab.count(css(".peg")) == 31
}

test "an editor that missed another tab's tents still warns, and one that missed its pegs keeps them" {
  set_time_limit(120s)
  tab = open_muted_tab()
  copy_site(tab, "Back Garden")
  behind_its_back(tab, other => click_corner(other, 0, 0))
  click_corner(tab, 1, 0)
  expect tab.has_text(css(".said"), "Another tab has just changed this map")
  expect pieces(tab)[..2]
    == ["peg A on corner 0 east and 0 south", "peg W on corner 8 east and 0 south"]
  behind_its_back(tab, other => {
    other.click("Play")
    pitch(other, "sleep")
  })

  click_corner(tab, 1, 0)
  expect is_warned(tab)
}

test "an editor that missed another tab's par or fence goes by what's saved" {
  set_time_limit(120s)
  tab = open_muted_tab()
  copy_site(tab, "Back Garden")
  move(tab, "east side out")
  behind_its_back(tab, other => {
    other.click("Play")
    pitch_for(other, "Ada", "sleep")
    pitch_for(other, "Bo", "heal")
    _ = night_result(other)
  })

  expect_refusal(tab, "Undo", needed_for_par)
  expect par_line(tab) == "Par 9"
  behind_its_back(tab, other => {
    edit_map(other)
    move(other, "north side out")
  })

  expect_refusal(
    tab,
    "Move the west side out",
    "Another tab has just changed this map, so try that again.",
  )
  expect size(tab) == (10, 8) and tab.is_disabled("Undo")
}

test "a night in a tab that missed the fence coming in sets no par on the strip that's gone" {
  set_time_limit(120s)
  tab = open_muted_tab()
  copy_site(tab, "Back Garden")
  move(tab, "east side out")
  tab.click("Play")
  pitch_for(tab, "Ada", "sleep")
  pitch_for(tab, "Bo", "heal")
  behind_its_back(tab, other => {
    edit_map(other)
    move(other, "east side in")
  })

  _ = night_result(tab)
  expect size(tab) == (9, 7) and names(tab) == ["SLEEP", "HEAL"]
  expect par_line(tab).starts_with("No par")
}

test "a move in a tab that missed a deletion doesn't bring the site back" {
  tab = elsewhere(garden_link)
  tab.store(:local, key_with(tab, "My site"), none, is_heard: false)
  pitch_for(tab, "Ada", "sleep")
  expect title(tab) == "Back Garden" and names(tab) == ["not pitched", "not pitched"]
  expect stored(tab).all((_, text) => not text.contains("SLEEP"))
}

test "the player is told of whatever isn't saved because another tab changed or deleted the site" {
  set_time_limit(120s)
  (deed, other_deed) = clashes[each(0..clashes.size)]
  tab = tab_with_two_sites(saved_by: each(Version.all))
  tab.visit("/")
  go_to(tab, "Left")
  if deed == :retitle { edit_map(tab) }
  behind_its_back(tab, other => perform(other, other_deed, "Left"))
  perform(tab, deed, "Left")
  expect tab.has_text(css(".toast"), "wasn't saved, since another tab")
}
