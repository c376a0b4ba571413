// Where a tab opens, and where a reload leaves it.
import json
import test_tabs { css, open_blank_tab, open_tab, wait }
import ./custom { Custom }
import ./helpers/browsers { open_muted_tab, stored }
import ./helpers/clicking { click_square, copy_site, edit_map, go_to }
import ./helpers/deeds { Version, perform, shown, tab_with_two_sites }
import ./helpers/reading { is_in_editor, title }
import ./helpers/samples { garden_plan }
import ./plans { Plan }
import ./visits { Visit }

with test_tabs

test "a reload comes back to the tab's own site, and a new tab to where the player last went" {
  set_time_limit(120s)
  first = open_muted_tab()
  copy_site(first, "Back Garden")
  second = open_tab("/")
  go_to(second, "The Orchard")
  expect title(open_tab("/")) == "The Orchard"
  first.reload()
  expect title(first) == "My site" and is_in_editor(first)
  first.click("Play")
  edit_map(first)
  second.reload()
  expect title(second) == "The Orchard" and not is_in_editor(second)
}

test "however a tab came to where it is, a reload leaves it there" {
  set_time_limit(120s)
  tab = tab_with_two_sites(saved_by: each(Version.all))
  tab.visit("/")
  go_to(tab, "Left")
  other = open_tab("/")
  match each(0..7) {
    0 => {}
    1 => go_to(tab, "Wild Camping")
    2 => edit_map(tab)
    3 => perform(tab, :receive, "Sent")
    4 => perform(other, :delete, "Left")
    5 => {
      // The site can't be played without its washroom, so the tab follows into the editor.
      edit_map(other)
      other.click("Clear square")
      click_square(other, 5, 1)
      other.click("Clear and change")
      other.click("Undo")
    }
    else => {
      tab.set_storage_full(true)
      go_to(tab, "Duck Pond")
      tab.set_storage_full(false)
      wait(5s)
    }
  }

  // This one has gone nowhere since it opened.
  idle = open_tab("/")
  for kept in [tab, idle] {
    seen = shown(kept)
    go_to(other, "Right")
    edit_map(other)
    kept.reload()
    expect shown(kept) == seen
  }

  expect shown(open_tab("/")) == shown(other)
}

const maps: List<(Text, Custom)> = [
  ("made-ready", Custom { title: "Ready", plan: garden_plan }),
  ("made-bare", Custom { title: "Bare", plan: Plan(6, 5) }),
  ("received-whole", Custom { title: "Whole", plan: garden_plan, is_received: true }),
  ("received-damaged", Custom { title: "Damaged", plan: Plan(6, 5), is_received: true }),
]

test "a saved place opens in play, in the editor or as Back Garden, and nothing is said" {
  set_time_limit(120s)
  (text, heading, is_editor) = each(
    ("orchard", "The Orchard", false),
    ("wild-2020-01-01", "Wild Camping", false),
    ("made-ready", "Ready", false),
    ("received-whole", "Whole", false),
    ("made-bare", "Bare", true),
    ("editing-made-bare", "Bare", true),
    ("editing-made-ready", "Ready", true),
    ("", "Back Garden", false),
    ("made-deleted", "Back Garden", false),
    ("received-damaged", "Back Garden", false),
    ("editing-made-deleted", "Back Garden", false),
    ("editing-received-whole", "Back Garden", false),
    ("editing-orchard", "Back Garden", false),
    ("editing-wild-2020-01-01", "Back Garden", false),
  )
  tab = open_blank_tab()
  for (id, custom) in maps {
    tab.store(:local, "guy-ropes/site/{id}", json.encode(Visit { custom }))
  }

  tab.store(:local, "guy-ropes/last-site", text)
  tab.visit("/")
  expect title(tab) == heading and is_in_editor(tab) == is_editor and tab.count(css(".toast")) == 0
  expect stored(tab)["guy-ropes/last-site"] == text

  // Now it has only its own place to go by.
  tab.store(:local, "guy-ropes/last-site", "island")
  tab.reload()
  expect title(tab) == heading and is_in_editor(tab) == is_editor
}
