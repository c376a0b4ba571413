// The sites that many tests start from.
import test_tabs { BrowserTab, css }
import ../custom { Custom, Title }
import ../ground { Ground }
import ../links
import ../par { Par, Solution }
import ../plans
import ../sites
import ./clicking {
  click_corner, click_square, copy_site, go_to, night_result, pitch, pitch_for, sleep_through,
}

pub fn ground_of(id: Str) -> Ground { sites.find(id)?.ground else panic("it's on the tour") }

pub const garden_plan = plans.copy_of(sites.tour[0].ground)

// Copies Back Garden, and gives it a par of 11.
pub fn make_garden(tab: BrowserTab) {
  copy_site(tab, "Back Garden")
  tab.click("Play")
  pitch_for(tab, "Bo", "hectic")
  pitch_for(tab, "Ada", "dated")
  expect night_result(tab) == ("310", "3 of 3 stars")
}

// In the editor of a bare lawn, places a washroom, and a pitch with the pegs for CAT around it.
pub fn place_cat_pieces(tab: BrowserTab) {
  for (letter, east, south) in [("C", 1, 1), ("A", 3, 2), ("T", 2, 4)] {
    tab.type("Letter", letter)
    click_corner(tab, east, south)
  }

  tab.click("Pitch")
  click_square(tab, 2, 3)
  tab.click("Washroom")
  click_square(tab, 6, 1)
}

// This is the link to Back Garden's map with a par of 11. Links that were sent have to go on
// opening.
pub const garden_link = "/#site=g2wtPm3ZcEdNeSBzaXRlgjQH8RNiwoP3AUZIRUNUSUPCg_cARURBVEVEC4PfMI-Qr5m4KAOLrfiyyLwQAMFQ2hhXAQHAXlkDAcBeWQkBwpOOwF0jwG9yEQHAXlkAAsFQ2hhEAgLBUNoYRQYCwVDaGE0OAsFQ2hhVEALBUNoYUgQEwVDaGEwGBMFQ2hhEDgTBUNoYRxIEwVDaGEEIBsFQ2hhOCgbBUNoYTAwGwVDaGEUEB8GD98BvcgoIwVDaGE8SCMFQ2hhIDgnBg_fAR6MCCsFQ2hhJBArBUNoYUwYKwVDaGEEICsFQ2hhDCgrBUNoYUwIMwVDaGFkEDMFQ2hhXBgzBUNoYVAgMwVDaGEMKDMFQ2hhQDAzBUNoYTg4MwVDaGEUSDMFQ2hhMAQ3AkWMDDcCRYwUNwJFjEQ3AXlkGDsFQ2hhUCA7BUNoYQgkH"

pub fn garden_link_with(title: Title = "My site", best: Solution) -> Text {
  site = Custom { title, plan: garden_plan, par: Par(best) }
  "/#site={links.write(site) else panic("it has a par")}"
}

pub fn win_the_last_site(tab: BrowserTab) {
  go_to(tab, "Bank Holiday")
  for (camper, name) in [
    ("Cleo", "hoeing"), ("Bo", "crafts"), ("Ada", "railed"),
    ("Dev", "shoves"), ("Finn", "dilate"), ("Edie", "negate"),
  ] {
    tab.click(css(".who", text: camper))
    pitch(tab, name)
  }

  sleep_through(tab)
}
