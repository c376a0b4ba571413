// Sending a site as a link, and opening one.
import test_tabs { css, open_tab }
import ./helpers/browsers { elsewhere, open_muted_tab, stored }
import ./helpers/clicking {
  click_corner, click_square, copy_site, edit_map, go_to, night_result, pitch_for,
}
import ./helpers/reading { names, par_line, shelf, shown_link, title }
import ./helpers/samples { garden_link, garden_link_with, make_garden }
import ./moves { Move }
import ./par { Solution }

with test_tabs

test "a link opens the site elsewhere with no tents, and opening it again keeps its progress" {
  set_time_limit(120s)
  maker = open_muted_tab()
  pegs = maker.texts(css(".peg"))
  make_garden(maker)
  expect shown_link(maker) == garden_link
  maker.click("Copy link")
  expect maker.copied() == maker.value("Link") and maker.value("Link").starts_with("http")

  friend = elsewhere(garden_link)
  expect title(friend) == "My site" and friend.texts(css(".peg")) == pegs
  expect names(friend) == ["not pitched", "not pitched"] and par_line(friend) == "Par 11"
  expect not friend.screen().contains("HECTIC") and not friend.is_visible("Edit map or title")
  pitch_for(friend, "Ada", "sleep")
  pitch_for(friend, "Bo", "night")
  expect night_result(friend) == ("300", "2 of 3 stars")
  friend.click("Strike all")
  pitch_for(friend, "Bo", "hectic")
  pitch_for(friend, "Ada", "dated")
  expect night_result(friend) == ("310", "3 of 3 stars")
  go_to(friend, "Duck Pond")
  friend.click("Campsites")
  expect friend.is_visible("0 of 27 stars")

  friend.visit(garden_link)
  expect friend.count(css("dialog")) == 0 and shown_link(friend) == garden_link
  expect names(friend) == ["DATED", "HECTIC"] and friend.texts(css(".best")) == ["Best 310"]
  expect shelf(friend, "Sent to you") == ["My site: Best 310"] and shelf(friend, "Your sites") == []
}

test "a new title makes a new link, and a new map leaves the old link as it was" {
  set_time_limit(120s)
  tab = open_muted_tab()
  make_garden(tab)
  edit_map(tab)
  tab.type("Title", "Zoë's <b>field</b> & #2")
  expect title(elsewhere(shown_link(tab))) == "Zoë's <b>field</b> & #2"
  tab.click("Pitch")
  click_square(tab, 7, 2)
  tab.click("Clear and change")
  expect tab.count(css("#link")) == 0 and tab.texts(css(".pitch")) == ["Ada", "Bo", "Cleo"]
  tab.visit(garden_link)
  expect title(tab) == "My site" and names(tab).size == 2 and par_line(tab) == "Par 11"
  expect shelf(tab, "Sent to you") == ["My site: 2 tents"]
  expect shelf(tab, "Your sites") == ["Zoë's <b>field</b> & #2: 3 tents"]
}

test "a par that needed a tent to be renamed can be sent, after the tents are struck" {
  set_time_limit(120s)
  made = [("Bo", "night"), ("Ada", "adept"), ("Bo", "lunch")]
  tab = open_muted_tab()
  copy_site(tab, "Back Garden")
  tab.click("Play")
  for (camper, name) in made { pitch_for(tab, camper, name) }
  expect night_result(tab) == ("300", "3 of 3 stars")
  tab.click("Strike all")
  friend = elsewhere(shown_link(tab))
  expect par_line(friend) == "Par 10"
  for (camper, name) in made { pitch_for(friend, camper, name) }
  expect night_result(friend) == ("300", "3 of 3 stars")

  // Its par stays, even when it's beaten.
  friend.click("Strike all")
  pitch_for(friend, "Bo", "hectic")
  pitch_for(friend, "Ada", "dated")
  expect night_result(friend) == ("310", "3 of 3 stars") and shown_link(friend) == shown_link(tab)
}

test "a link that's cut short or altered is refused, and nothing saved changes" {
  set_time_limit(120s)
  tab = open_muted_tab()
  go_to(tab, "The Orchard")
  pitch_for(tab, "Bo", "aged")
  before = stored(tab)
  too_high =
    garden_link_with(best: Solution { ropes: 17, moves: [:pitch(1, "HECTIC"), :pitch(0, "DATED")] })
  for link in [
    garden_link.first_bytes(garden_link.size - 10),
    too_high,
    "/#sit",
    "/#site=",
    "/#site=%E0%A4",
  ] {
    opened = open_tab(link)
    expect opened.has_text(css(".toast"), "That link can't be opened.")
    expect title(opened) == "The Orchard" and names(opened)[1] == "AGED"
    expect stored(opened) == before
    opened.reload()
    expect opened.count(css(".toast")) == 0
    opened.close()
  }

  expect shelf(tab, "Sent to you") == []
}

test "links are one site just when their map, title and par are the same" {
  set_time_limit(120s)
  (hero, night) = (Move.pitch(1, "HERO"), Move.pitch(1, "NIGHT"))
  tab = elsewhere(garden_link_with(best: Solution { ropes: 9, moves: [:pitch(0, "SLEEP"), hero] }))
  pitch_for(tab, "Ada", "mist")
  tab.visit(garden_link_with(best: Solution { ropes: 9, moves: [:pitch(0, "SLEET"), hero] }))
  expect names(tab)[0] == "MIST"
  tab.visit(garden_link_with(best: Solution { ropes: 10, moves: [:pitch(0, "SLEEP"), night] }))
  expect names(tab)[0] == "not pitched"
  tab.visit(garden_link_with(title: "Yours", best: Solution {
    ropes: 9,
    moves: [:pitch(0, "SLEEP"), hero],
  }))

  expect shelf(tab, "Sent to you") == ["Yours: 2 tents", "My site: 2 tents", "My site: 2 tents"]

  // A copy is the player's own, with nothing but the map.
  if each(true, false) { copy_site(tab, "Yours") } else { tab.click("Make a copy") }
  expect title(tab) == "My site" and par_line(tab).starts_with("No par")
}

test "a link is heard in a tab that has the game open, whatever it's in the middle of" {
  set_time_limit(120s)
  tab = open_muted_tab()
  tab.type(css("#name"), "sle")
  tab.visit("/#site=nonsense")

  // A reload would have dropped the name.
  expect tab.value(css("#name")) == "sle" and tab.has_text(css(".toast"), "can't be opened")
  make_garden(tab)
  edit_map(tab)
  click_corner(tab, 0, 0)
  expect tab.is_visible("Clear and change")
  tab.visit(garden_link)
  expect tab.count(css("dialog")) == 0 and tab.is_visible("Make a copy") and tab.address() == "/"
  tab.click("Campsites")
  tab.click(css(".made .delete"))
  tab.visit(garden_link)
  expect tab.count(css("dialog")) == 0 and shelf(tab, "Your sites") == ["My site: Best 310"]
}
