// The sites that many tests start from.
import test_tabs { BrowserTab }
import ./clicking { copy_site, night_result, pitch_for }

// Copies Back Garden, and gives it a par of 11.
pub fn make_garden(tab: BrowserTab) {
  copy_site(tab, "Back Garden")
  tab.click("Play")
  pitch_for(tab, "Bo", "hectic")
  pitch_for(tab, "Ada", "dated")
  expect night_result(tab) == ("310", "3 of 3 stars")
}
