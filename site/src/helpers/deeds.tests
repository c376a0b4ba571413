// Each thing that a player can do to a site, for the tests of a rule that covers them all.
import json
import test_tabs { BrowserTab, css, open_blank_tab }
import ../custom { Custom, Title }
import ../links
import ../moves { Move }
import ../visits { Visit }
import ./clicking { click_corner, copy_site, edit_map, night_result, pitch_for }
import ./reading { names, par_line, pieces, title }
import ./samples { garden_plan }

const tents: List<Move> = [:pitch(0, "SLEEP"), :pitch(1, "HUT")]

fn garden(name: Title) -> Custom { Custom { title: name, plan: garden_plan } }

// Today's version has a key for each site, and an earlier one had them all in one text.
pub type Version = today | earlier

// The player has made the sites Left and Right, and pitched their tents.
pub fn tab_with_two_sites(saved_by: Version) -> BrowserTab {
  tab = open_blank_tab()
  var visits = Map<Text, Visit>()
  for name in ["Left", "Right"] {
    visits["made-{name}"] = Visit { moves: tents, custom: garden(name) }
  }

  match saved_by {
    :today => {
      tab.store(:local, "guy-ropes/is-muted", "true")
      for id, visit in visits { tab.store(:local, "guy-ropes/site/{id}", json.encode(visit)) }
    }
    :earlier => {
      tab.store(:local, "guy-ropes", `{"is_muted":true,"visits":` + json.encode(visits) + "}")
    }
  }

  tab
}

// Each thing that a player can do to a site.
pub type Deed = pitch | undo | sleep | retitle | place_peg | move_fence | make | receive | delete

// It begins in play on the site that's called `name`.
pub fn perform(tab: BrowserTab, deed: Deed, name: Title) {
  if deed is :retitle | :place_peg | :move_fence and tab.is_visible("Edit map or title") {
    edit_map(tab)
  }

  match deed {
    :pitch => pitch_for(tab, "Bo", "hero")
    :undo => tab.click("Undo")
    :sleep => _ = night_result(tab)
    :retitle => tab.paste("Title", "!")
    :place_peg => {
      click_corner(tab, 0, 0)
      tab.click("Clear and change")
    }
    :move_fence => tab.click("Move the west side out")
    :make => copy_site(tab, name)
    :receive => {
      code = links.write(garden(name).after_night(tents)) else panic("that night is quiet")
      tab.visit("/#site={code}")
    }
    :delete => {
      for button in ["Campsites", "Delete {name}", "Delete", "Close"] { tab.click(button) }
    }
  }
}

// What the tab shows of its site.
pub fn shown(tab: BrowserTab) -> List<Text> {
  [title(tab), par_line(tab)] + names(tab) + tab.texts(css(".best")) + pieces(tab)
}

pub fn count_sites(tab: BrowserTab) -> Int {
  tab.click("Campsites")
  count = tab.count(css(".shelf .site"))
  tab.click("Close")
  count
}

pub fn sites_gained(deed: Deed) -> Int {
  match deed {
    :make | :receive => 1
    :delete => -1
    else => 0
  }
}

// In each pair, the first no longer fits once another tab has done the second.
pub const clashes: List<(Deed, Deed)> = [
  (:pitch, :place_peg), (:undo, :pitch), (:sleep, :move_fence), (:retitle, :delete),
]
