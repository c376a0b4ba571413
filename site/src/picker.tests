import test_tabs { BrowserTab, css, open_blank_tab, open_tab, role, wait }
import ./helpers/clicking { go_to, pitch, sleep_through }
import ./helpers/reading { names }

with test_tabs

test "a reload keeps the site, its tents and Undo" {
  tab = open_tab("/")
  go_to(tab, "Duck Pond")
  tab.click(css(".pitch", text: "Bo"))
  pitch(tab, "holier")
  tab.reload()
  expect tab.texts(css("h2")) == ["Duck Pond"]
    and names(tab) == ["not pitched", "HOLIER", "not pitched"]
  tab.click("Undo")
  tab.reload()
  expect tab.count(css(".rope")) == 0
}

test "each site keeps its own tents, and a half-typed name stays behind" {
  tab = open_tab("/")
  pitch(tab, "sleep")
  go_to(tab, "Bank Holiday")
  tab.click(css(".pitch", text: "Finn"))
  tab.type("Name Finn's tent", "di")
  go_to(tab, "Back Garden")
  expect names(tab) == ["SLEEP", "not pitched"] and tab.value("Name Bo's tent") == ""
}

test "a worse night doesn't replace the best one" {
  tab = open_tab("/")
  pitch(tab, "sleep")
  pitch(tab, "hero")
  sleep_through(tab)
  tab.click("Back to daylight")
  pitch(tab, "home")
  sleep_through(tab)
  expect not tab.is_visible("On to Duck Pond")
  tab.reload()
  expect tab.texts(css(".best")) == ["Best 290"] and tab.is_visible(role(:img, "3 of 3 stars"))
  tab.click("Campsites")
  expect tab.is_visible("3 of 27 stars")
    and tab.texts(css(".site small"))[..2] == ["Best 290", "3 tents"]
}

test "a night is saved as soon as it falls, under its own site" {
  tab = open_tab("/")
  go_to(tab, "Duck Pond")
  for (camper, name) in [("Bo", "holier"), ("Cleo", "prays"), ("Ada", "druid")] {
    tab.click(css(".who", text: camper))
    pitch(tab, name)
  }

  tab.click("Let night fall")
  tab.reload()
  tab.click("Strike all")
  tab.click("Campsites")
  expect tab.texts(css(".site small"))[..3] == ["2 tents", "Best 460", "3 tents"]
  expect tab.is_visible("3 of 27 stars")
}

test "a reload keeps a tent that was struck down" {
  tab = open_tab("/")
  pitch(tab, "sleep")
  pitch(tab, "hut")
  tab.click("Strike Ada's tent")
  tab.reload()
  expect names(tab) == ["not pitched", "HUT"]
  tab.click("Strike all")
  tab.reload()
  expect names(tab) == ["not pitched", "not pitched"]
}

test "a quiet night leads on to the next site" {
  tab = open_tab("/")
  pitch(tab, "sleep")
  pitch(tab, "hut")
  sleep_through(tab)
  tab.click("On to Duck Pond")
  expect tab.texts(css(".pitch")) == ["Ada", "Bo", "Cleo"] and tab.count(css(".dark.app")) == 0
}

test "choosing a site in the middle of the night brings back the day" {
  tab = open_tab("/")
  pitch(tab, "sleep")
  pitch(tab, "hut")
  tab.click("Let night fall")
  go_to(tab, "The Island")
  expect tab.is_disabled("5 tents still to pitch")
}

test "the wild site lasts through a reload, and is new the next day" {
  tab = open_tab("/")
  go_to(tab, "Wild Camping")
  pegs = tab.texts(css(".peg"))
  tab.click("Ask the warden")
  tab.click("Pitch")
  tab.reload()
  expect tab.texts(css(".peg")) == pegs and tab.count(css(".pitch.up")) == 1
  tab.close()
  wait(24h)
  next_day = open_tab("/")
  expect next_day.texts(css("h2")) == ["Wild Camping"]
  expect next_day.texts(css(".peg")) != pegs and next_day.count(css(".pitch.up")) == 0
}

fn wild_tab_in(zone: Str) -> BrowserTab {
  tab = open_blank_tab(browser: zone)
  tab.set_time_zone(zone)
  tab.visit("/")
  go_to(tab, "Wild Camping")
  tab
}

fn is_on_wild_site_for(tab: BrowserTab, day: Str) -> Bool {
  tab.is_visible("The pegs for {day}. There are new ones every day.")
}

// A test begins just after 09:00 UTC on 1 March. That's 23:00 the day before in Honolulu.
test "the wild site changes at the player's own midnight, to the one that others have that day" {
  london = wild_tab_in("Europe/London")
  honolulu = wild_tab_in("Pacific/Honolulu")
  expect is_on_wild_site_for(london, "2027-03-01") and is_on_wild_site_for(honolulu, "2027-02-28")
  expect honolulu.texts(css(".peg")) != london.texts(css(".peg"))
  wait(1h)
  honolulu.reload()
  expect is_on_wild_site_for(honolulu, "2027-03-01")
  expect honolulu.texts(css(".peg")) == london.texts(css(".peg"))
}

test "east of Greenwich, the next wild site comes before midnight UTC" {
  tokyo = wild_tab_in("Asia/Tokyo")
  wait(5h)
  go_to(tokyo, "Wild Camping")
  expect is_on_wild_site_for(tokyo, "2027-03-01")
  wait(1h)
  go_to(tokyo, "Wild Camping")
  expect is_on_wild_site_for(tokyo, "2027-03-02")
}

test "Wild Camping opens today's site, even if the list has been open since yesterday" {
  tab = open_tab("/")
  tab.click("Campsites")
  wait(20h)
  tab.click(css(".site strong", text: "Wild Camping"))
  expect is_on_wild_site_for(tab, "2027-03-02")
  tab.click("Ask the warden")
  tab.click("Pitch")
  tab.reload()
  expect tab.count(css(".pitch.up")) == 1
}

fn win_the_last_site(tab: BrowserTab) {
  go_to(tab, "Bank Holiday")
  for (camper, name) in [
    ("Cleo", "hoeing"), ("Bo", "crafts"), ("Ada", "railed"),
    ("Dev", "shoves"), ("Finn", "dilate"), ("Edie", "negate"),
  ] {
    tab.click(css(".who", text: camper))
    pitch(tab, name)
  }

  sleep_through(tab)
}

test "the last site can be won, and leads to the wild one" {
  tab = open_tab("/")
  win_the_last_site(tab)
  expect tab.texts(css("dd")) == ["600", "360", "960"]
  tab.click("On to Wild Camping")
  expect tab.texts(css("h2")) == ["Wild Camping"]
}

type WayIn = list | end_of_tour | reload

test "every way into the wild site goes by the date of the last step, however long that waited" {
  set_time_limit(120s)
  way = each(WayIn.all)
  (pause, day) = each((14h, "2027-03-01"), (15h, "2027-03-02"), (24h * 31, "2027-04-01"))
  tab = open_tab("/")
  match way {
    :list => tab.click("Campsites")
    :end_of_tour => win_the_last_site(tab)
    :reload => go_to(tab, "Wild Camping")
  }

  wait(pause)
  match way {
    :list => tab.click(css(".site strong", text: "Wild Camping"))
    :end_of_tour => tab.click("On to Wild Camping")
    :reload => tab.reload()
  }

  expect is_on_wild_site_for(tab, day)
}
