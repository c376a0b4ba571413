import test_tabs { BrowserTab, css }

pub fn pitch(tab: BrowserTab, name: Str) {
  tab.type(css("#name"), name)
  tab.click("Pitch")
}

pub fn advice(tab: BrowserTab) -> Text { tab.texts(css("#advice")).join("") }

// The tents' names in the list beside the map.
pub fn names(tab: BrowserTab) -> List<Text> { tab.texts(css("li .name")) }
