import test_tabs { css, open_tab }
import ./helpers {
  copy_site, make_garden, names, night_result, open_muted_tab, par_line, pitch_for, shelf, title,
}

with test_tabs

test "a copy has no par until a quiet night, and then has the most ropes of any" {
  tab = open_muted_tab()
  pegs = tab.texts(css(".peg"))
  copy_site(tab, "Back Garden")
  tab.click("Play")
  expect title(tab) == "My site" and tab.texts(css(".peg")) == pegs
  expect par_line(tab).starts_with("No par") and tab.is_visible("No par yet")
  pitch_for(tab, "Ada", "sleep")
  pitch_for(tab, "Bo", "home")
  expect night_result(tab) == ("0", "0 of 3 stars") and par_line(tab).starts_with("No par")
  for (name, score, stars, par) in [
    ("hut", "280", 3, 8), ("hero", "290", 3, 9), ("hut", "280", 2, 9),
  ] {
    pitch_for(tab, "Bo", name)
    expect night_result(tab) == (score, "{stars} of 3 stars") and par_line(tab) == "Par {par}"
    expect tab.is_visible("{par} and no trips for ★★★")
  }

  tab.reload()
  expect title(tab) == "My site" and names(tab) == ["SLEEP", "HUT"] and par_line(tab) == "Par 9"
}

test "a made site's stars aren't among the 27, and its night leads nowhere" {
  tab = open_muted_tab()
  make_garden(tab)
  tab.click("Let night fall")
  tab.click("Skip ahead")
  expect tab.is_visible("A quiet night") and tab.count(css(".onward")) == 0
  tab.click("Campsites")
  expect tab.is_visible("0 of 27 stars") and tab.name_of(css(".made .stars")) == "3 of 3 stars"
  tab.click(css(".site strong", text: "Back Garden"))
  expect names(tab) == ["not pitched", "not pitched"] and tab.count(css(".best, .sharing")) == 0
}

test "your sites are listed newest first, however they're played" {
  set_time_limit(120s)
  tab = open_muted_tab()
  expect shelf(tab, "Your sites") == []
  make_garden(tab)
  copy_site(tab, "Bank Holiday")
  tab.click("Campsites")
  tab.click(css(".made small", text: "Best 310"))
  tab.click("Strike all")
  tab.reload()
  expect shelf(tab, "Your sites") == ["My site: 6 tents", "My site: Best 310"]
}

test "a par that's set in one tab shows in another, and leaves its half-typed name alone" {
  first = open_muted_tab()
  copy_site(first, "Back Garden")
  first.click("Play")
  second = open_tab("/")
  second.click(css(".who", text: "Bo"))
  second.type(css("#name"), "hu")
  pitch_for(first, "Bo", "hectic")
  pitch_for(first, "Ada", "dated")
  first.click("Let night fall")
  expect second.is_visible("11 and no trips for ★★★") and second.value("Name Bo's tent") == "hu"
  expect names(second) == ["DATED", "HECTIC"]
}
