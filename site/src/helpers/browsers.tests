// Opening tabs, and looking into or meddling with their browsers' simulated storage.
import test_tabs { BrowserTab, open_blank_tab }

// With the sound off, a test doesn't need Chromium.
pub fn open_muted_tab(browser: Str = "tab") -> BrowserTab {
  tab = open_blank_tab(browser: browser)
  tab.store(:local, "guy-ropes/is-muted", "true")
  tab.visit("/")
  tab
}

// A browser in which an earlier version of the page saved everything, as this one text.
pub fn open_upgraded_tab(old_save: Str) -> BrowserTab {
  tab = open_blank_tab()
  tab.store(:local, "guy-ropes", old_save)
  tab.visit("/")
  tab
}

// Opens a link in a browser of its own.
pub fn elsewhere(link: Str, browser: Str = "elsewhere") -> BrowserTab {
  tab = open_muted_tab(browser: browser)
  tab.visit(link)
  tab
}

// All that the tab's browser has saved, by key.
pub fn stored(tab: BrowserTab) -> Map<Text, Text> {
  Map.of(tab.stored_keys(:local), key => (key, tab.stored(:local, key) else ""))
}

// The key of the one saved record that has `part` in it.
pub fn key_with(tab: BrowserTab, part: Str) -> Text {
  keys = tab.stored_keys(:local).filter(key => (tab.stored(:local, key) else "").contains(part))
  expect keys.size == 1
  keys[0]
}

// Does to the tab's storage what was done to turn `before` into `after`.
fn pass_on(tab: BrowserTab, before: Map<Text, Text>, after: Map<Text, Text>, is_heard: Bool) {
  for key in Set.of(before.keys() + after.keys()) {
    if after.get(key) != before.get(key) {
      tab.store(:local, key, after.get(key), is_heard: is_heard)
    }
  }
}

// A blank tab that starts with the same storage, but doesn't share it.
pub fn twin_of(tab: BrowserTab) -> BrowserTab {
  twin = open_blank_tab(browser: "twin")
  pass_on(twin, stored(twin), stored(tab), is_heard: true)
  twin
}

// Makes a change, and has the tab miss it, as one that's frozen in the background would.
pub fn behind_its_back(tab: BrowserTab, change: fn(BrowserTab)) {
  other = twin_of(tab)
  other.visit("/")
  change(other)
  pass_on(tab, stored(tab), stored(other), is_heard: false)
  other.close()
}

// A browser takes a moment to tell one tab what another has stored. Here that moment lasts for all
// of `steps`. Then each hears of the other's writes, and where both wrote a key, the twin's stays.
pub fn at_once(tab: BrowserTab, twin: BrowserTab, steps: fn()) {
  before = stored(tab)
  expect stored(twin) == before
  steps()
  pass_on(tab, before, stored(twin), is_heard: true)
  pass_on(twin, stored(twin), stored(tab), is_heard: true)
}
