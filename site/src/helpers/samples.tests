// The sites that many tests start from.
import test_tabs { BrowserTab }
import ../plans
import ../sites
import ./clicking { click_corner, click_square, copy_site, night_result, pitch_for }

pub const garden_plan = plans.copy_of(sites.tour[0].ground)

// Copies Back Garden, and gives it a par of 11.
pub fn make_garden(tab: BrowserTab) {
  copy_site(tab, "Back Garden")
  tab.click("Play")
  pitch_for(tab, "Bo", "hectic")
  pitch_for(tab, "Ada", "dated")
  expect night_result(tab) == ("310", "3 of 3 stars")
}

// In the editor of a bare lawn, places a washroom, and a pitch with the pegs for CAT around it.
pub fn place_cat_pieces(tab: BrowserTab) {
  for (letter, east, south) in [("C", 1, 1), ("A", 3, 2), ("T", 2, 4)] {
    tab.type("Letter", letter)
    click_corner(tab, east, south)
  }

  tab.click("Pitch")
  click_square(tab, 2, 3)
  tab.click("Washroom")
  click_square(tab, 6, 1)
}
