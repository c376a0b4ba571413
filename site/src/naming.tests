import test_tabs { BrowserTab, open_tab }

with test_tabs

const field = "Name Ada's tent"

// Types a name, and then selects from `start` to `end` with the arrow keys.
fn tab_with_selection(name: Str, start: Int, end: Int) -> BrowserTab {
  tab = open_tab("/")
  tab.type(field, name)
  for _ in start..name.size { tab.press("left") }
  for _ in start..end { tab.press("shift+right") }
  tab
}

// The field shows capitals, whichever case is typed.
fn shown(tab: BrowserTab) -> Text { tab.value(field).upper_ascii() }

test "a key that isn't a letter leaves the caret where it was" {
  tab = tab_with_selection(each("SLEEP", "sleep"), 2, 2)
  tab.press("1")
  tab.press("t")
  expect shown(tab) == "SLTEEP"
  tab.press("a")
  expect shown(tab) == "SLTAEEP"
}
