// The Campsites dialog: what it lists, and what choosing a site does.
import test_tabs { css, open_tab }
import ./helpers/browsers { elsewhere, open_muted_tab }
import ./helpers/clicking { copy_site, go_to, pitch, start_bare }
import ./helpers/reading { is_in_editor, names, shelf, title }
import ./helpers/samples { garden_link, make_garden }

with test_tabs

test "each site keeps its own tents, and a half-typed name stays behind" {
  tab = open_tab("/")
  pitch(tab, "sleep")
  go_to(tab, "Bank Holiday")
  tab.click(css(".pitch", text: "Finn"))
  tab.type("Name Finn's tent", "di")
  go_to(tab, "Back Garden")
  expect names(tab) == ["SLEEP", "not pitched"] and tab.value("Name Bo's tent") == ""
}

test "choosing a site in the middle of the night brings back the day" {
  tab = open_tab("/")
  pitch(tab, "sleep")
  pitch(tab, "hut")
  tab.click("Let night fall")
  go_to(tab, "The Island")
  expect tab.is_disabled("5 tents still to pitch")
}

test "your sites are listed newest first, however they're played" {
  set_time_limit(120s)
  tab = open_muted_tab()
  expect shelf(tab, "Your sites") == []
  make_garden(tab)
  copy_site(tab, "Bank Holiday")
  tab.click("Campsites")
  tab.click(css(".made small", text: "Best 310"))
  tab.click("Strike all")
  tab.reload()
  expect shelf(tab, "Your sites") == ["My site: 6 tents", "My site: Best 310"]
}

test "a site that can't be played yet is marked, and choosing it opens its editor" {
  set_time_limit(120s)
  tab = open_muted_tab()
  start_bare(tab, 6, 5)
  go_to(tab, "Back Garden")
  expect not is_in_editor(tab)
  tab.click("Campsites")
  expect tab.texts(css(".made .note")) == ["Unfinished"]
  tab.click(css(".made .site"))
  expect title(tab) == "My site" and is_in_editor(tab)
}

test "a delete button covers no part of its site's card" {
  set_time_limit(120s)
  tab = elsewhere(garden_link)
  copy_site(tab, "Duck Pond")
  tab.click("Campsites")
  for width in [360, 1280] {
    tab.resize(width, 800)
    for heading in [".made", ".received"] {
      (card, button) =
        (tab.bounding_box(css("{heading} .site")), tab.bounding_box(css("{heading} .delete")))
      expect button.y >= card.y + card.height
      expect card.x <= button.x and button.x + button.width <= card.x + card.width
    }
  }
}
