// Where a tab opens, and where a reload leaves it.
import test_tabs { open_tab, wait }
import ./helpers/browsers { open_muted_tab }
import ./helpers/clicking { click_square, copy_site, edit_map, go_to }
import ./helpers/deeds { Version, perform, shown, tab_with_two_sites }
import ./helpers/reading { is_in_editor, title }

with test_tabs

test "a reload comes back to the tab's own site, and a new tab to where the player last went" {
  set_time_limit(120s)
  first = open_muted_tab()
  copy_site(first, "Back Garden")
  second = open_tab("/")
  go_to(second, "The Orchard")
  expect title(open_tab("/")) == "The Orchard"
  first.reload()
  expect title(first) == "My site" and is_in_editor(first)
  first.click("Play")
  edit_map(first)
  second.reload()
  expect title(second) == "The Orchard" and not is_in_editor(second)
}

test "however a tab came to where it is, a reload leaves it there" {
  set_time_limit(120s)
  tab = tab_with_two_sites(saved_by: each(Version.all))
  tab.visit("/")
  go_to(tab, "Left")
  other = open_tab("/")
  match each(0..7) {
    0 => {}
    1 => go_to(tab, "Wild Camping")
    2 => edit_map(tab)
    3 => perform(tab, :receive, "Sent")
    4 => perform(other, :delete, "Left")
    5 => {
      // The site can't be played without its washroom, so the tab follows into the editor.
      edit_map(other)
      other.click("Clear square")
      click_square(other, 5, 1)
      other.click("Clear and change")
      other.click("Undo")
    }
    else => {
      tab.set_storage_full(true)
      go_to(tab, "Duck Pond")
      tab.set_storage_full(false)
      wait(5s)
    }
  }

  // This one has gone nowhere since it opened.
  idle = open_tab("/")
  for kept in [tab, idle] {
    seen = shown(kept)
    go_to(other, "Right")
    edit_map(other)
    kept.reload()
    expect shown(kept) == seen
  }

  expect shown(open_tab("/")) == shown(other)
}
