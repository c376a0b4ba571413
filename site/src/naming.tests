import test_tabs { BrowserTab, open_tab }

with test_tabs

const field = "Name Ada's tent"

// Types a name, and then selects from `start` to `end` with the arrow keys.
fn tab_with_selection(name: Str, start: Int, end: Int) -> BrowserTab {
  tab = open_tab("/")
  tab.type(field, name)
  for _ in start..name.size { tab.press("left") }
  for _ in start..end { tab.press("shift+right") }
  tab
}

// The field shows capitals, whichever case is typed.
fn shown(tab: BrowserTab) -> Text { tab.value(field).upper_ascii() }

test "a key that isn't a letter leaves the caret where it was" {
  tab = tab_with_selection(each("SLEEP", "sleep"), 2, 2)
  tab.press("1")
  tab.press("t")
  expect shown(tab) == "SLTEEP"
  tab.press("a")
  expect shown(tab) == "SLTAEEP"
}

test "wherever the caret is, and whatever is selected, a stray key changes nothing" {
  set_time_limit(120s)
  (start, end) = each((0, 0), (2, 2), (5, 5), (1, 4), (0, 5))
  name = each("sleep", "SLEEP", "Sleepers")
  tab = tab_with_selection(name, start, end)
  for key in ["1", "space", "-", "é", "?"] {
    tab.press(key)
    expect tab.value(field) == name
  }

  tab.press("t")
  expect shown(tab) == "{name[..start]}t{name[end..]}".upper_ascii().first_bytes(8)
}

test "after any edit, the caret follows the letters that went in" {
  set_time_limit(120s)
  (start, end) = each((0, 0), (2, 2), (1, 4))
  name = each("sleep", "sleepers")
  (text, letters) = each(("a", "a"), ("é1a-b ", "ab"), ("1 2", ""))
  tab = tab_with_selection(name, start, end)
  if text.size == 1 { tab.press(text) } else { tab.paste(field, text) }
  tab.press("t")
  expect shown(tab) == "{name[..start]}{letters}t{name[end..]}".upper_ascii().first_bytes(8)
}
