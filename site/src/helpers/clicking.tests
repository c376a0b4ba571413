// What a player does on the page.
import test_tabs { BrowserTab, css, open_tab }

pub fn go_to(tab: BrowserTab, title: Str) {
  tab.click("Campsites")
  tab.click(css(".site strong", text: title))
}

pub fn pitch(tab: BrowserTab, name: Str) {
  tab.type(css("#name"), name)
  tab.click("Pitch")
}

pub fn pitch_for(tab: BrowserTab, camper: Str, name: Str) {
  tab.click(css(".who", text: camper))
  pitch(tab, name)
}

// Opens a site in a new tab, and pitches its tents by day, beginning with Ada's.
pub fn camp_on(title: Str, in_order: [Text]) -> BrowserTab {
  tab = open_tab("/")
  tab.set_frame_rate(20)
  go_to(tab, title)
  for name in in_order { pitch(tab, name) }
  tab
}

// It ends at night, with the score showing.
pub fn sleep_through(tab: BrowserTab) {
  tab.click("Let night fall")
  tab.click("Skip ahead")
}

// Sleeps through a night and wakes up. Returns the score and the stars that the night showed.
pub fn night_result(tab: BrowserTab) -> (Text, Text) {
  sleep_through(tab)
  result = (tab.texts(css(".total dd"))[0], tab.name_of(css(".award .stars")))
  tab.click("Back to daylight")
  result
}

pub fn copy_site(tab: BrowserTab, title: Str) {
  tab.click("Campsites")
  tab.click("Make a site")
  tab.click(css(".site strong", text: title))
}

pub fn start_bare(tab: BrowserTab, columns: Int, rows: Int) {
  tab.click("Campsites")
  tab.click("Make a site")
  tab.type("Squares wide", "{columns}")
  tab.type("Squares deep", "{rows}")
  tab.click("Start from bare lawn")
}

pub fn edit_map(tab: BrowserTab) { tab.click("Edit map or title") }

pub fn click_square(tab: BrowserTab, column: Int, row: Int) {
  tab.click(css("[aria-label^='column {column} of row {row}:']"))
}

pub fn click_corner(tab: BrowserTab, east: Int, south: Int) {
  tab.click(css("[aria-label^='corner {east} east and {south} south:']"))
}

// Returns how many notices said that a save had failed, and dismisses them.
pub fn dismiss_failures(tab: BrowserTab) -> Int {
  var count = 0
  while tab.has_text(css("body"), "Your changes couldn't be saved on this device.") {
    tab.click("Dismiss")
    count += 1
  }

  count
}
