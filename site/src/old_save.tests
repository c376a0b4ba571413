// What an earlier version saved still opens.
import test_tabs { css, role }
import ./helpers/browsers { open_upgraded_tab, stored }
import ./helpers/reading { is_sound_on, names, par_line }
import ./helpers/samples { make_garden }

with test_tabs

test "an earlier version's choice of sound stands until it's changed, and its text is left alone" {
  old_save = `{"is_muted":true}`
  tab = open_upgraded_tab(old_save)
  expect not is_sound_on(tab)
  make_garden(tab)
  tab.reload()
  expect not is_sound_on(tab) and names(tab) == ["DATED", "HECTIC"] and par_line(tab) == "Par 11"
  tab.click("Sound")
  tab.reload()
  expect is_sound_on(tab) and stored(tab)["guy-ropes"] == old_save
}

test "a best score stays, even if its tents would trip someone today" {
  moves = `[{"pitch":[0,"AMBLED"]},{"pitch":[1,"AGENTS"]},{"pitch":[2,"HUNTER"]}]`
  visit = `{"moves":` + moves + `,"best_score":480,"stars":3}`
  tab = open_upgraded_tab(`{"last_site":"orchard","visits":{"orchard":` + visit + `}}`)
  tab.click("Let night fall")
  tab.reload()
  expect tab.texts(css(".forecast")) == ["clear", "clear", "1 trip"]
  expect tab.texts(css(".best")) == ["Best 480"] and tab.is_visible(role(:img, "3 of 3 stars"))
}
