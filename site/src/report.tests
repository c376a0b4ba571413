import test_tabs { becomes_true, css, open_tab, role, wait }
import ./helpers/browsers { open_muted_tab }
import ./helpers/clicking { camp_on, pitch, pitch_for, sleep_through }
import ./helpers/reading { advice, names }
import ./helpers/samples { make_garden, win_the_last_site }

with test_tabs

test "night waits until every tent is pitched and no name is half typed" {
  tab = open_tab("/")
  expect tab.is_disabled("2 tents still to pitch")
  pitch(tab, "sleep")
  expect tab.is_disabled("1 tent still to pitch") and tab.texts(css(".ropes")) == ["5 ropes"]
  pitch(tab, "hut")
  expect tab.is_focused("Let night fall")
  tab.press("h")
  expect tab.is_disabled("Pitch or clear that name first")
}

test "campers set out one after another, and the score waits for the last" {
  tab = camp_on("Back Garden", ["sleep", "hero"])
  tab.click("Let night fall")
  expect tab.texts(css(".progress")) == ["is stirring", "is stirring"]
  wait(1.6s)
  expect tab.texts(css(".progress")) == ["is on the way", "is stirring"]
  expect tab.count(css(".camper")) == 1

  // Ada's seven steps are over at 3.7 seconds, and Bo's eight at about 4.8.
  wait(2.5s)
  expect tab.texts(css(".progress")) == ["made it", "is on the way"]
    and tab.count(css(".result")) == 0
  wait(2s)
  expect tab.texts(css("dt")) == ["2 of 2 campers safe", "9 ropes, and no trips", "Score"]
  expect tab.texts(css("dd")) == ["200", "90", "290"]
  expect tab.is_visible(role(:img, "3 of 3 stars"))
}

test "a quiet night that's short of par earns two stars" {
  tab = camp_on("Back Garden", ["sleep", "hut"])
  sleep_through(tab)
  expect tab.texts(css("dd")) == ["200", "80", "280"] and tab.is_visible(role(:img, "2 of 3 stars"))
  expect tab.is_visible("Use longer names, with 1 more rope, for the third star.")
}

test "campers who trip fall down, and score nothing" {
  tab = camp_on("Back Garden", ["sleep", "dream"])
  tab.click("Let night fall")
  expect becomes_true(5s, () => tab.count(css(".camper.fallen")) == 1 and tab.is_visible("Oof!"))

  // This has to be one of the crosses that the map shows at the end.
  fell_at = tab.attribute(css(".camper.fallen"), "transform") else ""
  wait(10s)
  expect tab.texts(css(".progress")) == ["tripped twice", "tripped twice"]
  expect tab.texts(css("dd")) == ["0", "0", "0"] and tab.is_visible(role(:img, "0 of 3 stars"))
  expect tab.count(css(".trip")) == 4 and tab.count(css(".trip[transform='{fell_at}']")) > 0
}

test "one camper who trips costs the bonus" {
  tab = camp_on("Back Garden", ["hose", "aged"])
  sleep_through(tab)
  expect tab.texts(css(".progress")) == ["made it", "tripped once"]
  expect tab.texts(css("dd")) == ["100", "0", "100"] and tab.is_visible(role(:img, "1 of 3 stars"))
}

test "each night has a headline, and says what the next star takes" {
  tab = camp_on("Back Garden", [])
  for (ada, bo, headline, score, goal) in [
    ("sleep", "dream", "Utter mayhem", "0", "Get half of the campers there safely for a star."),
    ("hose", "aged", "Bumps in the night", "100", "Get everyone there safely for the second star."),
    ("sleep", "hero", "A quiet night", "290", "The warden is impressed."),
  ] {
    pitch_for(tab, "Ada", ada)
    pitch_for(tab, "Bo", bo)
    sleep_through(tab)
    expect tab.texts(css(".result h3, .total dd, .next-star")) == [headline, score, goal]
    tab.click("Back to daylight")
    tab.click("Strike all")
  }
}

test "the list of tents, the crosses and the night all show the same trips" {
  tab = camp_on("Back Garden", ["hose", "admire"])
  sleep_through(tab)
  expect tab.texts(css(".progress")) == ["tripped once", "tripped 3 times"]
  expect tab.count(css(".trip")) == 4 and tab.texts(css("dt"))[0] == "0 of 2 campers safe"
  tab.click("Back to daylight")
  expect tab.texts(css(".forecast")) == ["1 trip", "3 trips"] and tab.count(css(".trip")) == 4
}

test "keys do nothing at night, and the next night starts from the beginning" {
  tab = camp_on("Back Garden", ["sleep", "hut"])
  tab.click("Let night fall")
  tab.press("a")
  expect tab.count(css(".rope")) == 8
  tab.click("Skip ahead")
  tab.click("Back to daylight")
  expect names(tab) == ["SLEEP", "HUT"] and tab.count(css(".dark.app")) == 0
  tab.click("Let night fall")
  expect tab.texts(css(".progress")) == ["is stirring", "is stirring"]
}

// The map ignores the pointer at night only by its style, so this goes round that.
test "a click that reaches a peg at night runs no rope" {
  tab = camp_on("Back Garden", ["sleep", "hut"])
  tab.click("Let night fall")
  tab.fire_event(css(".peg", text: "M"), "click")
  expect tab.count(css(".rope")) == 8
  tab.click("Skip ahead")
  tab.click("Back to daylight")
  expect tab.value("Name Bo's tent") == ""
  tab.fire_event(css(".peg", text: "M"), "click")
  expect tab.value("Name Bo's tent") == "M"
}

test "a rope over a doormat trips the camper who comes out onto it" {
  tab = camp_on("Back to Back", ["shove", "ebony", "culled", "base"])
  expect tab.texts(css(".forecast")) == ["clear", "1 trip", "clear", "clear"]

  // Cleo's rope from (210, 360) to (720, 60) passes just short of the middle of Bo's doormat.
  on_the_rope = "translate(567.0 150.0)"
  expect tab.attribute(css(".trip"), "transform") == on_the_rope
  tab.click("Let night fall")
  expect becomes_true(5s, () => tab.count(css(".camper.fallen")) == 1)
  expect tab.attribute(css(".camper-1.fallen"), "transform") == on_the_rope
  tab.click("Skip ahead")
  expect tab.texts(css(".progress")) == ["made it", "tripped once", "made it", "made it"]
  expect tab.texts(css("dd")) == ["300", "0", "300"] and tab.is_visible(role(:img, "1 of 3 stars"))
}

test "a rope along the front edge of a tent trips its camper in the door" {
  tab = camp_on("The Orchard", ["ambled", "agents"])
  tab.type("Name Cleo's tent", "hunter")
  expect advice(tab) == "HUNTER stands, but Cleo would trip."
  tab.click("Pitch")
  expect tab.texts(css(".forecast")) == ["clear", "clear", "1 trip"]

  // Bo's G rope runs from (90, 240) to (600, 240), and Cleo's tent faces north from (510, 300).
  expect tab.attribute(css(".trip"), "transform") == "translate(510.0 240.0)"
  expect (tab.attribute(css(".trail.camper-2"), "points") else "").starts_with("510 240 510 210 ")
  sleep_through(tab)
  expect tab.texts(css(".progress")) == ["made it", "made it", "tripped once"]
  expect tab.texts(css("dd")) == ["200", "0", "200"] and tab.is_visible(role(:img, "1 of 3 stars"))
}

test "a name that's only typed shows a trip at the door of a pitch that has no tent" {
  tab = camp_on("The Orchard", [])
  tab.click(css(".who", text: "Bo"))
  tab.type("Name Bo's tent", "aged")
  expect tab.texts(css(".forecast")) == ["clear", "clear", "1 trip"]
  expect advice(tab) == "AGED stands, but Cleo would trip." and tab.count(css(".trip")) == 1
}

test "a rope under a tent, behind its door, trips nobody" {
  tab = camp_on("Back to Back", ["rammed", "goodly", "bunched", "spars"])
  expect tab.texts(css(".forecast")) == ["clear", "clear", "clear", "clear"]
  sleep_through(tab)
  expect tab.texts(css("dd")) == ["400", "240", "640"]
  expect tab.is_visible(role(:img, "3 of 3 stars"))
}

test "a quiet night leads on to the next site" {
  tab = open_tab("/")
  pitch(tab, "sleep")
  pitch(tab, "hut")
  sleep_through(tab)
  tab.click("On to Duck Pond")
  expect tab.texts(css(".pitch")) == ["Ada", "Bo", "Cleo"] and tab.count(css(".dark.app")) == 0
}

test "the last site can be won, and leads to the wild one" {
  tab = open_tab("/")
  win_the_last_site(tab)
  expect tab.texts(css("dd")) == ["600", "360", "960"]
  tab.click("On to Wild Camping")
  expect tab.texts(css("h2")) == ["Wild Camping"]
}

test "a made site's stars aren't among the 27, and its night leads nowhere" {
  tab = open_muted_tab()
  make_garden(tab)
  sleep_through(tab)
  expect tab.is_visible("A quiet night") and tab.count(css(".onward")) == 0
  tab.click("Campsites")
  expect tab.is_visible("0 of 27 stars") and tab.name_of(css(".made .stars")) == "3 of 3 stars"
  tab.click(css(".site strong", text: "Back Garden"))
  expect names(tab) == ["not pitched", "not pitched"] and tab.count(css(".best, .sharing")) == 0
}
