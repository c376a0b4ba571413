// What can't be saved is told of, and saved once there's room. test/tabs.py fills a real browser.
import test_tabs { css, open_blank_tab, open_tab, wait }
import ./helpers/browsers { behind_its_back, open_muted_tab, open_upgraded_tab, stored }
import ./helpers/clicking {
  click_corner, copy_site, dismiss_failures, edit_map, go_to, night_result, pitch, pitch_for,
  start_bare,
}
import ./helpers/deeds {
  Deed, Version, clashes, count_sites, perform, shown, sites_gained, tab_with_two_sites,
}
import ./helpers/old_saves {
  bad_records, good_records, kept_copy, old_text, text_with, times_told, with_one_replaced,
}
import ./helpers/reading { names, shelf }

with test_tabs

test "play goes on while the browser has no room, and is saved once it has" {
  tab = open_tab("/")
  tab.set_storage_full(true)
  pitch(tab, "sleep")
  pitch(tab, "hut")
  tab.click("Undo")
  expect names(tab) == ["SLEEP", "not pitched"]
  tab.set_storage_full(false)
  pitch(tab, "hero")
  tab.reload()
  expect names(tab) == ["SLEEP", "HERO"]
  for _ in 0..2 { tab.click("Undo") }
  expect tab.is_disabled("Undo")
}

test "a site can be made while the browser has no room, and is saved once it has" {
  set_time_limit(120s)
  tab = open_muted_tab()
  tab.set_storage_full(true)
  start_bare(tab, 6, 5)
  click_corner(tab, 0, 0)
  tab.set_storage_full(false)
  click_corner(tab, 6, 5)
  tab.reload()
  expect tab.texts(css(".peg")) == ["A", "A"] and shelf(tab, "Your sites") == ["My site: 0 tents"]
}

test "the player is told again when a later change can't be saved" {
  tab = open_muted_tab()
  tab.set_storage_full(true)
  for (camper, name) in [("Ada", "sleep"), ("Bo", "night")] {
    pitch_for(tab, camper, name)
    expect dismiss_failures(tab) == 1
  }
}

test "the notice of a failed save stays while trying again fails, and goes when it works" {
  tab = open_muted_tab()
  tab.set_storage_full(true)
  for (camper, name) in [("Ada", "sleep"), ("Bo", "night")] { pitch_for(tab, camper, name) }
  wait(1m)
  tab.click("Try again")
  wait(1s)
  expect tab.count(css(".toast")) == 1
  tab.set_storage_full(false)
  tab.click("Try again")
  expect dismiss_failures(tab) == 0 and names(open_tab("/")) == ["SLEEP", "NIGHT"]
}

test "whatever can't be saved is told of, even after an earlier notice, and saved once there's room" {
  set_time_limit(120s)
  (deed, saved_by) = (each(Deed.all), each(Version.all))
  first = tab_with_two_sites(saved_by)
  first.visit("/")
  second = open_tab("/")
  go_to(second, "Right")
  go_to(first, "Left")
  first.set_storage_full(true)
  pitch_for(first, "Ada", "sleet")
  expect dismiss_failures(first) == 1
  perform(first, deed, "Left")
  if deed == :delete and saved_by == :today {
    // Removing a site's own key takes no room, so that's saved at once.
    expect dismiss_failures(first) == 0 and not stored(first).has("guy-ropes/site/made-Left")
  } else {
    expect dismiss_failures(first) == 1
  }

  seen = shown(first)
  first.set_storage_full(false)
  is_shared = each(true, false)
  if is_shared { pitch_for(second, "Bo", "hero") } else { wait(5s) }

  // A new tab has only what was saved.
  third = open_tab("/")
  expect shown(third) == seen and count_sites(third) == 2 + sites_gained(deed)
  go_to(third, "Right")
  expect names(third) == ["SLEEP", if is_shared { "HERO" } else { "HUT" }]
}

test "once there's room, a tab's work is saved along with another tab's" {
  set_time_limit(120s)
  (first, second) = (open_muted_tab(), open_tab("/"))
  go_to(second, "The Orchard")
  first.set_storage_full(true)
  pitch_for(first, "Ada", "sleep")
  expect dismiss_failures(first) == 1
  first.set_storage_full(false)
  pitch_for(second, "Bo", "aged")
  pitch_for(first, "Bo", "night")
  expect night_result(first) == ("300", "3 of 3 stars")
  copy_site(first, "Duck Pond")
  first.click("Move the east side out")
  expect dismiss_failures(first) == 0
  first.reload()
  expect first.texts(css(".fence .size")) == ["11 wide and 7 deep"]
  go_to(first, "Back Garden")
  expect names(first) == ["SLEEP", "NIGHT"] and first.texts(css(".best")) == ["Best 300"]
  expect first.name_of(css(".best .stars")) == "3 of 3 stars"
  go_to(first, "The Orchard")
  expect names(first)[1] == "AGED"
}

test "unsaved moves go after those that another tab has saved on the same site" {
  set_time_limit(120s)
  tab = open_muted_tab()
  tab.set_storage_full(true)
  for name in ["sleep", "mist"] { pitch_for(tab, "Ada", name) }
  tab.click("Undo")
  behind_its_back(tab, other => {
    pitch_for(other, "Ada", "sleet")
    pitch_for(other, "Bo", "hero")
    _ = night_result(other)
  })

  tab.set_storage_full(false)
  wait(5s)
  expect dismiss_failures(tab) == 0
  tab.reload()
  expect names(tab) == ["SLEEP", "HERO"] and tab.texts(css(".best")) == ["Best 290"]
  tab.click("Undo")
  expect names(tab) == ["SLEET", "HERO"]
}

test "the player is told when another tab's change spoils one that was waiting for room" {
  set_time_limit(120s)
  (deed, other_deed) = clashes[each(0..clashes.size)]
  tab = tab_with_two_sites(saved_by: each(Version.all))
  tab.visit("/")
  go_to(tab, "Left")
  if deed == :retitle { edit_map(tab) }
  tab.set_storage_full(true)
  perform(tab, deed, "Left")
  behind_its_back(tab, other => perform(other, other_deed, "Left"))
  wait(3s)
  expect tab.has_text(css(".toast"), "wasn't saved, since another tab")
}

test "with no room for a copy, play goes on, and the old text is kept until there is" {
  damaged = with_one_replaced(0, bad_records[0])
  tab = open_blank_tab()
  tab.store(:local, "guy-ropes", damaged)
  tab.set_storage_full(true)
  tab.visit("/")
  tab.click("Strike all")
  expect times_told(tab) == 1 and names(tab)[1] == "not pitched" and old_text(tab) == damaged
  tab.set_storage_full(false)
  tab.click("Undo")
  tab.reload()
  expect names(tab)[1] == "AGED" and kept_copy(tab) == damaged
  expect old_text(tab) == text_with(good_records[1..])
}

test "several texts that can't be read are copied together, and none is replaced before that" {
  tab = open_upgraded_tab(text_with(good_records))
  tab.store(:local, "guy-ropes/is-muted", "yes", is_heard: false)
  tab.store(:local, "guy-ropes/site/orchard", "7", is_heard: false)
  before = stored(tab)
  tab.set_storage_full(true)
  for _ in 0..2 {
    tab.reload()
    expect times_told(tab) == 1 and stored(tab) == before
  }

  tab.set_storage_full(false)
  tab.reload()
  expect kept_copy(tab) == "yes\n7"
  tab.reload()
  expect times_told(tab) == 0 and tab.attribute(css("[aria-label=Sound]"), "aria-pressed") == "true"
}
