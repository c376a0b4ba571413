// What the page shows.
import test_tabs { BrowserTab, css }

pub fn title(tab: BrowserTab) -> Text { tab.texts(css(".panel h2")).join("") }

// The tents' names in the list beside the map.
pub fn names(tab: BrowserTab) -> List<Text> { tab.texts(css("li .name")) }

pub fn advice(tab: BrowserTab) -> Text { tab.texts(css("#advice")).join("") }

pub fn par_line(tab: BrowserTab) -> Text { tab.texts(css(".sharing .par")).join("") }

// The address in the link that's shown, without its host.
pub fn shown_link(tab: BrowserTab) -> Text { "/#{tab.value("Link").cut('#').1 else ""}" }

// What each card says under a heading of Campsites.
pub fn shelf(tab: BrowserTab, heading: Str) -> List<Text> {
  tab.click("Campsites")
  titles = tab.texts(css("[aria-label='{heading}'] .site strong"))
  facts = tab.texts(css("[aria-label='{heading}'] .site small"))
  tab.click("Close")
  List.filled_by(titles.size, i => "{titles[i]}: {facts[i]}")
}

pub fn said(tab: BrowserTab) -> Text { tab.texts(css(".said")).join("") }

pub fn readiness(tab: BrowserTab) -> Text { tab.texts(css("#readiness")).join("") }

// The editor's list of what's on the map, for a screen reader.
pub fn pieces(tab: BrowserTab) -> List<Text> { tab.texts(css("#pieces li")) }

pub fn is_sound_on(tab: BrowserTab) -> Bool {
  tab.attribute(css("[aria-label=Sound]"), "aria-pressed") == "true"
}

pub fn is_in_editor(tab: BrowserTab) -> Bool { tab.count(css(".plot")) == 1 }

pub fn is_warned(tab: BrowserTab) -> Bool {
  tab.count(css("dialog.confirm"), showing: "Change the map?") == 1
}
