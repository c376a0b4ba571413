// What an earlier version saved still opens. Damage to it is in damage.tests.
import json
import test_tabs { css, role }
import ./helpers/browsers { open_upgraded_tab, stored }
import ./helpers/clicking { copy_site, go_to }
import ./helpers/old_saves { good_records, old_text, text_with, times_told }
import ./helpers/reading { is_in_editor, is_sound_on, names, par_line, shelf, title }
import ./helpers/samples { garden_plan, make_garden }

with test_tabs

test "an earlier version's choice of sound stands until it's changed, and its text is left alone" {
  old_save = `{"is_muted":true}`
  tab = open_upgraded_tab(old_save)
  expect not is_sound_on(tab)
  make_garden(tab)
  tab.reload()
  expect not is_sound_on(tab) and names(tab) == ["DATED", "HECTIC"] and par_line(tab) == "Par 11"
  tab.click("Sound")
  tab.reload()
  expect is_sound_on(tab) and stored(tab)["guy-ropes"] == old_save
}

test "a best score stays, even if its tents would trip someone today" {
  moves = `[{"pitch":[0,"AMBLED"]},{"pitch":[1,"AGENTS"]},{"pitch":[2,"HUNTER"]}]`
  visit = `{"moves":` + moves + `,"best_score":480,"stars":3}`
  tab = open_upgraded_tab(`{"last_site":"orchard","visits":{"orchard":` + visit + `}}`)
  tab.click("Let night fall")
  tab.reload()
  expect tab.texts(css(".forecast")) == ["clear", "clear", "1 trip"]
  expect tab.texts(css(".best")) == ["Best 480"] and tab.is_visible(role(:img, "3 of 3 stars"))
}

test "text that's all readable is left alone, and nothing is said" {
  tab = open_upgraded_tab(text_with(good_records))
  expect old_text(tab) == text_with(good_records) and names(tab)[1] == "AGED"
  expect times_told(tab) == 0 and tab.stored_keys(:local) == ["guy-ropes"]
}

// An earlier version's record of a made site on bare lawn.
fn bare_site(name: Str) -> (Text, Text) {
  plan = `{"columns":6,"rows":5,"pieces":[]}`
  custom = `{"title":` + json.quote(name) + `,"plan":` + plan + `,"is_received":false}`
  ("made-{name}", `{"moves":[],"best_score":0,"stars":0,"custom":` + custom + "}")
}

test "an earlier version's sites keep their order as they change, and one that's deleted goes" {
  set_time_limit(120s)
  tab = open_upgraded_tab(text_with(["Yew", "Ash", "Elm"].map(name => bare_site(name))))
  copy_site(tab, "Back Garden")
  for name in ["Yew", "Ash"] {
    go_to(tab, name)
    tab.click("Move the west side out")
  }

  before = old_text(tab)
  for button in ["Campsites", "Delete Ash", "Delete", "Close"] { tab.click(button) }
  expect title(tab) == "Back Garden"
  expect old_text(tab) == text_with([bare_site("Yew"), bare_site("Elm")])

  // Another tab that's deleting a site at the same moment would write this one back.
  tab.store(:local, "guy-ropes", before)
  tab.reload()
  expect shelf(tab, "Your sites") == ["My site: 2 tents", "Elm: 0 tents", "Yew: 0 tents"]
}

test "a new tab opens in the editor, if that's where an earlier version left the player" {
  record = `{"custom":{"title":"My site","plan":` + json.encode(garden_plan) + "}}"
  tab = open_upgraded_tab(`{"last_site":"editing-made-1","visits":{"made-1":` + record + "}}")
  expect title(tab) == "My site" and is_in_editor(tab) and tab.is_enabled("Play")
}
