// What must hold however several tabs' work falls together.
import json
import test_tabs { BrowserTab, css, open_blank_tab, open_tab, wait }
import ./custom { Custom, Title }
import ./helpers/browsers { at_once, behind_its_back, open_muted_tab, stored, twin_of }
import ./helpers/clicking {
  click_corner, click_square, copy_site, dismiss_failures, edit_map, go_to, night_result, pitch_for,
}
import ./helpers/reading { names, par_line, pieces, title }
import ./helpers/samples { garden_plan }
import ./links
import ./moves { Move }
import ./visits { Visit }

with test_tabs

const tents: List<Move> = [:pitch(0, "SLEEP"), :pitch(1, "HUT")]

fn garden(name: Title) -> Custom { Custom { title: name, plan: garden_plan } }

// Today's version has a key for each site, and an earlier one had them all in one text.
type Version = today | earlier

// The player has made the sites Left and Right, and pitched their tents.
fn tab_with_two_sites(saved_by: Version) -> BrowserTab {
  tab = open_blank_tab()
  var visits = Map<Text, Visit>()
  for name in ["Left", "Right"] {
    visits["made-{name}"] = Visit { moves: tents, custom: garden(name) }
  }

  match saved_by {
    :today => {
      tab.store(:local, "guy-ropes/is-muted", "true")
      for id, visit in visits { tab.store(:local, "guy-ropes/site/{id}", json.encode(visit)) }
    }
    :earlier => {
      tab.store(:local, "guy-ropes", `{"is_muted":true,"visits":` + json.encode(visits) + "}")
    }
  }

  tab
}

// Each thing that a player can do to a site.
type Deed = pitch | undo | sleep | retitle | place_peg | move_fence | make | receive | delete

// It begins in play on the site that's called `name`.
fn perform(tab: BrowserTab, deed: Deed, name: Title) {
  if deed is :retitle | :place_peg | :move_fence and tab.is_visible("Edit map or title") {
    edit_map(tab)
  }

  match deed {
    :pitch => pitch_for(tab, "Bo", "hero")
    :undo => tab.click("Undo")
    :sleep => _ = night_result(tab)
    :retitle => tab.paste("Title", "!")
    :place_peg => {
      click_corner(tab, 0, 0)
      tab.click("Clear and change")
    }
    :move_fence => tab.click("Move the west side out")
    :make => copy_site(tab, name)
    :receive => {
      code = links.write(garden(name).after_night(tents)) else panic("that night is quiet")
      tab.visit("/#site={code}")
    }
    :delete => {
      for button in ["Campsites", "Delete {name}", "Delete", "Close"] { tab.click(button) }
    }
  }
}

// What the tab shows of its site.
fn shown(tab: BrowserTab) -> List<Text> {
  [title(tab), par_line(tab)] + names(tab) + tab.texts(css(".best")) + pieces(tab)
}

fn count_sites(tab: BrowserTab) -> Int {
  tab.click("Campsites")
  count = tab.count(css(".shelf .site"))
  tab.click("Close")
  count
}

fn sites_gained(deed: Deed) -> Int {
  match deed {
    :make | :receive => 1
    :delete => -1
    else => 0
  }
}

test "whatever two tabs do to different sites at the same moment, both changes stay" {
  set_time_limit(120s)
  number = each(0..Deed.all.size)
  (one, other) = (Deed.all[number], Deed.all[(number + each(0, 1)) % Deed.all.size])
  first = tab_with_two_sites(saved_by: each(Version.all))
  second = twin_of(first)
  var seen = List<List<Text>>()
  at_once(first, second, () => {
    turns: List<(BrowserTab, Deed, Title)> = [(first, one, "Left"), (second, other, "Right")]
    for (tab, deed, name) in turns {
      tab.visit("/")
      go_to(tab, name)
      before = shown(tab)
      perform(tab, deed, name)
      expect shown(tab) != before
      seen.push(shown(tab))
    }
  })

  expect [shown(first), shown(second)] == seen
  first.reload()
  expect count_sites(first) == 2 + sites_gained(one) + sites_gained(other)
}

test "once there's room, a tab's work is saved along with another tab's" {
  set_time_limit(120s)
  (first, second) = (open_muted_tab(), open_tab("/"))
  go_to(second, "The Orchard")
  first.set_storage_full(true)
  pitch_for(first, "Ada", "sleep")
  expect dismiss_failures(first) == 1
  first.set_storage_full(false)
  pitch_for(second, "Bo", "aged")
  pitch_for(first, "Bo", "night")
  expect night_result(first) == ("300", "3 of 3 stars")
  copy_site(first, "Duck Pond")
  first.click("Move the east side out")
  expect dismiss_failures(first) == 0
  first.reload()
  expect first.texts(css(".fence .size")) == ["11 wide and 7 deep"]
  go_to(first, "Back Garden")
  expect names(first) == ["SLEEP", "NIGHT"] and first.texts(css(".best")) == ["Best 300"]
  expect first.name_of(css(".best .stars")) == "3 of 3 stars"
  go_to(first, "The Orchard")
  expect names(first)[1] == "AGED"
}

test "the player is told again when a later change can't be saved" {
  tab = open_muted_tab()
  tab.set_storage_full(true)
  for (camper, name) in [("Ada", "sleep"), ("Bo", "night")] {
    pitch_for(tab, camper, name)
    expect dismiss_failures(tab) == 1
  }
}

test "whatever can't be saved is told of, even after an earlier notice, and saved once there's room" {
  set_time_limit(120s)
  (deed, saved_by) = (each(Deed.all), each(Version.all))
  first = tab_with_two_sites(saved_by)
  first.visit("/")
  second = open_tab("/")
  go_to(second, "Right")
  go_to(first, "Left")
  first.set_storage_full(true)
  pitch_for(first, "Ada", "sleet")
  expect dismiss_failures(first) == 1
  perform(first, deed, "Left")
  if deed == :delete and saved_by == :today {
    // Removing a site's own key takes no room, so that's saved at once.
    expect dismiss_failures(first) == 0 and not stored(first).has("guy-ropes/site/made-Left")
  } else {
    expect dismiss_failures(first) == 1
  }

  seen = shown(first)
  first.set_storage_full(false)
  is_shared = each(true, false)
  if is_shared { pitch_for(second, "Bo", "hero") } else { wait(5s) }

  // A new tab has only what was saved.
  third = open_tab("/")
  expect shown(third) == seen and count_sites(third) == 2 + sites_gained(deed)
  go_to(third, "Right")
  expect names(third) == ["SLEEP", if is_shared { "HERO" } else { "HUT" }]
}

test "unsaved moves go after those that another tab has saved on the same site" {
  set_time_limit(120s)
  tab = open_muted_tab()
  tab.set_storage_full(true)
  for name in ["sleep", "mist"] { pitch_for(tab, "Ada", name) }
  tab.click("Undo")
  behind_its_back(tab, other => {
    pitch_for(other, "Ada", "sleet")
    pitch_for(other, "Bo", "hero")
    _ = night_result(other)
  })

  tab.set_storage_full(false)
  wait(5s)
  expect dismiss_failures(tab) == 0
  tab.reload()
  expect names(tab) == ["SLEEP", "HERO"] and tab.texts(css(".best")) == ["Best 290"]
  tab.click("Undo")
  expect names(tab) == ["SLEET", "HERO"]
}

test "the player is told of whatever isn't saved because another tab changed or deleted the site" {
  set_time_limit(120s)
  (deed, other_deed) = each(
    (Deed.pitch, Deed.place_peg),
    (Deed.undo, Deed.pitch),
    (Deed.sleep, Deed.move_fence),
    (Deed.retitle, Deed.delete),
  )
  tab = tab_with_two_sites(saved_by: each(Version.all))
  tab.visit("/")
  go_to(tab, "Left")
  if deed == :retitle { edit_map(tab) }
  was_waiting_for_room = each(false, true)
  tab.set_storage_full(was_waiting_for_room)
  if was_waiting_for_room { perform(tab, deed, "Left") }
  behind_its_back(tab, other => perform(other, other_deed, "Left"))
  if was_waiting_for_room { wait(3s) } else { perform(tab, deed, "Left") }
  expect tab.has_text(css(".toast"), "wasn't saved, since another tab")
}

fn is_in_editor(tab: BrowserTab) -> Bool { tab.count(css(".plot")) == 1 }

test "a reload comes back to the tab's own site, and a new tab to where the player last went" {
  set_time_limit(120s)
  first = open_muted_tab()
  copy_site(first, "Back Garden")
  second = open_tab("/")
  go_to(second, "The Orchard")
  expect title(open_tab("/")) == "The Orchard"
  first.reload()
  expect title(first) == "My site" and is_in_editor(first)
  first.click("Play")
  edit_map(first)
  second.reload()
  expect title(second) == "The Orchard" and not is_in_editor(second)
}

test "however a tab came to where it is, a reload leaves it there" {
  set_time_limit(120s)
  tab = tab_with_two_sites(saved_by: each(Version.all))
  tab.visit("/")
  go_to(tab, "Left")
  other = open_tab("/")
  match each(0..7) {
    0 => {}
    1 => go_to(tab, "Wild Camping")
    2 => edit_map(tab)
    3 => perform(tab, :receive, "Sent")
    4 => perform(other, :delete, "Left")
    5 => {
      // The site can't be played without its washroom, so the tab follows into the editor.
      edit_map(other)
      other.click("Clear square")
      click_square(other, 5, 1)
      other.click("Clear and change")
      other.click("Undo")
    }
    else => {
      tab.set_storage_full(true)
      go_to(tab, "Duck Pond")
      tab.set_storage_full(false)
      wait(5s)
    }
  }

  // This one has gone nowhere since it opened.
  idle = open_tab("/")
  for kept in [tab, idle] {
    seen = shown(kept)
    go_to(other, "Right")
    edit_map(other)
    kept.reload()
    expect shown(kept) == seen
  }

  expect shown(open_tab("/")) == shown(other)
}

test "the notice of a failed save stays while trying again fails, and goes when it works" {
  tab = open_muted_tab()
  tab.set_storage_full(true)
  for (camper, name) in [("Ada", "sleep"), ("Bo", "night")] { pitch_for(tab, camper, name) }
  wait(1m)
  tab.click("Try again")
  wait(1s)
  expect tab.count(css(".toast")) == 1
  tab.set_storage_full(false)
  tab.click("Try again")
  expect dismiss_failures(tab) == 0 and names(open_tab("/")) == ["SLEEP", "NIGHT"]
}
