// Tabs that save at the same moment. test/tabs.py races real ones.
import test_tabs { BrowserTab, css, open_blank_tab }
import ./custom { Title }
import ./helpers/browsers { at_once, open_muted_tab, twin_of }
import ./helpers/clicking { go_to }
import ./helpers/deeds {
  Deed, Version, count_sites, perform, shown, sites_gained, tab_with_two_sites,
}
import ./helpers/reading { names, par_line, shelf, title }
import ./helpers/samples { garden_link_with }
import ./par { Solution }

with test_tabs

test "whatever two tabs do to different sites at the same moment, both changes stay" {
  set_time_limit(120s)
  number = each(0..Deed.all.size)
  (one, other) = (Deed.all[number], Deed.all[(number + each(0, 1)) % Deed.all.size])
  first = tab_with_two_sites(saved_by: each(Version.all))
  second = twin_of(first)
  var seen = List<List<Text>>()
  at_once(first, second, () => {
    turns: List<(BrowserTab, Deed, Title)> = [(first, one, "Left"), (second, other, "Right")]
    for (tab, deed, name) in turns {
      tab.visit("/")
      go_to(tab, name)
      before = shown(tab)
      perform(tab, deed, name)
      expect shown(tab) != before
      seen.push(shown(tab))
    }
  })

  expect [shown(first), shown(second)] == seen
  first.reload()
  expect count_sites(first) == 2 + sites_gained(one) + sites_gained(other)
}

fn link_titled(name: Title) -> Text {
  garden_link_with(title: name, best: Solution {
    ropes: 11,
    moves: [:pitch(1, "HECTIC"), :pitch(0, "DATED")],
  })
}

test "links that open at the same moment each show their own site, and each site is kept once" {
  set_time_limit(120s)
  other: Title = each("Two", "One")
  first = open_blank_tab()
  second = twin_of(first)
  at_once(first, second, () => {
    first.visit(link_titled("One"))
    second.visit(link_titled(other))
  })

  for (tab, name) in [(first, "One"), (second, other[..])] {
    expect title(tab) == name and par_line(tab) == "Par 11"
    tab.reload()
    expect title(tab) == name and par_line(tab) == "Par 11"
    expect shelf(tab, "Sent to you").sorted()
      == if other == "One" { ["One: 2 tents"] } else { ["One: 2 tents", "Two: 2 tents"] }
  }
}

test "a link that's loading doesn't cost another tab the tent that's pitched at that moment" {
  set_time_limit(120s)
  playing = open_muted_tab()
  playing.type(css("#name"), "sleep")
  loading = twin_of(playing)
  at_once(playing, loading, () => {
    playing.press("enter")
    loading.visit(link_titled("One"))
  })

  for tab in [playing, loading] {
    tab.reload()
    go_to(tab, "Back Garden")
    expect names(tab) == ["SLEEP", "not pitched"] and shelf(tab, "Sent to you") == ["One: 2 tents"]
  }
}
