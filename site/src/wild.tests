import test_tabs { BrowserTab, css, open_blank_tab, open_tab, wait }
import time { Date }
import ./camp { Camp }
import ./ground
import ./helpers/clicking { go_to }
import ./helpers/grid { expect_on_the_grid, expect_ties_go_to }
import ./helpers/samples { win_the_last_site }
import ./night
import ./sites
import ./warden

const new_year = Date.of(2027, 1, 1) else panic("that's a date")

fn day(number: Int) -> Date { new_year.plus_days(number) else panic("that's a date") }

test "each day's site has new pegs, and can be won with three stars" {
  set_time_limit(120s)
  site = site_for(day(each(0..60)))
  expect sites.tour.all(other => other.ground.pegs != site.ground.pegs)
  expect_on_the_grid(site.ground)

  var standing = Camp(site.ground)
  for pitch in 0..site.ground.pitches.size {
    expect standing.pitch(pitch, warden.search(standing, pitch, warden.par_names, patience) else "")
  }

  tally = night.tally(night.camper_routes(site.ground, standing.ropes()), standing.ropes())
  expect tally.stars(site.par) == 3
}

test "the warden has a first name for Ada on 5 March 2028" {
  site = site_for(Date.of(2028, 3, 5) else panic("that's a date"))
  expect warden.hint(Camp(site.ground), 0) is not none
}

test "on a wild site, a tie between pegs goes to the north, and then to the east" {
  var ties = 0
  for number in 0..borrowed.size {
    ties += expect_ties_go_to(:east, site_for(day(number)).ground)
  }

  expect ties > 0
}

test "a day on which no deal can be won still has a mirror image, with ties to the east" {
  var ties = 0
  for number in 0..borrowed.size {
    site = site_for(day(number), deals: 0)
    expect borrowed.any(model => model.par == site.par and turned_over(model.ground) == site.ground)
    ties += expect_ties_go_to(:east, site.ground)
  }

  expect ties > 0
}

test "a day always has the same site" {
  expect site_for(new_year) == site_for(new_year)
  expect site_for(new_year).id == "wild-2027-01-01"
}

test "turning a site over swaps east and west" {
  land = ground.read("A . . . B\n =>=   *\n. . C . .\n ~ # @ w\n. . . . .")
  expect turned_over(land) == ground.read("B . . . A\n *   =<=\n. . C . .\n w @ # ~\n. . . . .")
}

test "the wild site lasts through a reload, and is new the next day" with test_tabs {
  tab = open_tab("/")
  go_to(tab, "Wild Camping")
  pegs = tab.texts(css(".peg"))
  tab.click("Ask the warden")
  tab.click("Pitch")
  tab.reload()
  expect tab.texts(css(".peg")) == pegs and tab.count(css(".pitch.up")) == 1
  tab.close()
  wait(24h)
  next_day = open_tab("/")
  expect next_day.texts(css("h2")) == ["Wild Camping"]
  expect next_day.texts(css(".peg")) != pegs and next_day.count(css(".pitch.up")) == 0
}

fn wild_tab_in(zone: Str) -> BrowserTab {
  tab = open_blank_tab(browser: zone)
  tab.set_time_zone(zone)
  tab.visit("/")
  go_to(tab, "Wild Camping")
  tab
}

fn is_on_wild_site_for(tab: BrowserTab, day: Str) -> Bool {
  tab.is_visible("The pegs for {day}. There are new ones every day.")
}

// A test begins just after 09:00 UTC on 1 March. That's 23:00 the day before in Honolulu.
test "the wild site changes at the player's own midnight, to the one that others have that day"
    with test_tabs {
  london = wild_tab_in("Europe/London")
  honolulu = wild_tab_in("Pacific/Honolulu")
  expect is_on_wild_site_for(london, "2027-03-01") and is_on_wild_site_for(honolulu, "2027-02-28")
  expect honolulu.texts(css(".peg")) != london.texts(css(".peg"))
  wait(1h)
  honolulu.reload()
  expect is_on_wild_site_for(honolulu, "2027-03-01")
  expect honolulu.texts(css(".peg")) == london.texts(css(".peg"))
}

test "east of Greenwich, the next wild site comes before midnight UTC" with test_tabs {
  tokyo = wild_tab_in("Asia/Tokyo")
  wait(5h)
  go_to(tokyo, "Wild Camping")
  expect is_on_wild_site_for(tokyo, "2027-03-01")
  wait(1h)
  go_to(tokyo, "Wild Camping")
  expect is_on_wild_site_for(tokyo, "2027-03-02")
}

test "Wild Camping opens today's site, even if the list has been open since yesterday"
    with test_tabs {
  tab = open_tab("/")
  tab.click("Campsites")
  wait(20h)
  tab.click(css(".site strong", text: "Wild Camping"))
  expect is_on_wild_site_for(tab, "2027-03-02")
  tab.click("Ask the warden")
  tab.click("Pitch")
  tab.reload()
  expect tab.count(css(".pitch.up")) == 1
}

type WayIn = list | end_of_tour | reload

test "every way into the wild site goes by the date of the last step, however long that waited"
    with test_tabs {
  set_time_limit(120s)
  way = each(WayIn.all)
  (pause, day) = each((14h, "2027-03-01"), (15h, "2027-03-02"), (24h * 31, "2027-04-01"))
  tab = open_tab("/")
  match way {
    :list => tab.click("Campsites")
    :end_of_tour => win_the_last_site(tab)
    :reload => go_to(tab, "Wild Camping")
  }

  wait(pause)
  match way {
    :list => tab.click(css(".site strong", text: "Wild Camping"))
    :end_of_tour => tab.click("On to Wild Camping")
    :reload => tab.reload()
  }

  expect is_on_wild_site_for(tab, day)
}
