// Moving the fence, and what comes of that.
import test_tabs { BrowserTab, css }
import ./browsers { stored }
import ./reading { names, par_line, said }

// `how` is such as "west side out".
pub fn move(tab: BrowserTab, how: Str) {
  tab.click("Move the {how}")
  expect tab.count(css("dialog")) == 0
}

pub fn expect_refusal(tab: BrowserTab, button: Str, why: Str) {
  before = stored(tab)
  tab.click(button)
  expect said(tab) == why and stored(tab) == before and tab.count(css("dialog")) == 0
}

pub const needed_for_par =
  "The east side can't move in: your par needs that strip. Make par without it first."

// The size of the lawn that's drawn, in the editor or in play.
pub fn size(tab: BrowserTab) -> (Int, Int) {
  lawn = css("main .lawn")
  squares = ["width", "height"].map(name => (tab.attribute(lawn, name)?.to_int() else 0) / 60)
  (squares[0], squares[1])
}

pub fn expect_progress(tab: BrowserTab, tents: [Text], best: Int, par: Int) {
  expect names(tab) == tents and tab.texts(css(".best")) == ["Best {best}"]
  expect tab.name_of(css(".best .stars")) == "3 of 3 stars" and par_line(tab) == "Par {par}"
}
