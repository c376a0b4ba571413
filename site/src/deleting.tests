// Deleting a made or received site.
import test_tabs { css, open_tab }
import ./helpers/browsers { elsewhere, open_muted_tab }
import ./helpers/clicking { click_corner, copy_site, edit_map, go_to, night_result, pitch_for }
import ./helpers/reading { names, shelf, title }
import ./helpers/samples { garden_link, make_garden }

with test_tabs

test "a received site stays deleted, and its link brings it back afresh" {
  set_time_limit(120s)
  tab = elsewhere(garden_link)
  pitch_for(tab, "Bo", "hectic")
  pitch_for(tab, "Ada", "dated")
  _ = night_result(tab)
  go_to(tab, "Duck Pond")
  tab.reload()
  expect title(tab) == "Duck Pond"
  tab.click("Campsites")
  tab.click("Delete My site")
  tab.click("Cancel")
  expect tab.count(css(".received .site")) == 1
  tab.click("Delete My site")
  tab.click("Delete")
  tab.reload()
  expect title(tab) == "Duck Pond" and shelf(tab, "Sent to you") == []
  tab.visit(garden_link)
  expect names(tab) == ["not pitched", "not pitched"] and tab.count(css(".best")) == 0
}

test "every tab that's showing a deleted site goes to Back Garden, and the other sites stay in order" {
  set_time_limit(120s)
  deleting = open_muted_tab()
  make_garden(deleting)
  (asleep, editing) = (open_tab("/"), open_tab("/"))
  asleep.click("Let night fall")
  edit_map(editing)
  editing.type("Title", "Doomed")
  click_corner(editing, 0, 0)
  other = open_tab("/")
  for model in ["Duck Pond", "Bank Holiday"] { copy_site(other, model) }
  deleting.click("Campsites")
  deleting.click("Delete Doomed")
  deleting.click("Delete")
  deleting.click("Close")
  for tab in [deleting, asleep, editing] {
    expect title(tab) == "Back Garden" and names(tab) == ["not pitched", "not pitched"]
    expect tab.count(css("dialog")) == 0
  }

  expect shelf(other, "Your sites") == ["My site: 6 tents", "My site: 3 tents"]
}
