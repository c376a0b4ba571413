import test_tabs { BrowserTab, css, open_tab, role }
import ./helpers { pitch }

with test_tabs

fn pegs_read_out(tab: BrowserTab) -> List<Text> { tab.texts(css("#pegs li")) }

test "a screen reader can read the pegs, nearest first, and whose ropes they hold" {
  tab = open_tab("/")
  expect pegs_read_out(tab).size == 30
  expect tab.is_visible(role(:region, "Pegs, from the center of Ada's tent"))
  expect pegs_read_out(tab)[..4] == [
    "L, one and a half squares north, free",
    "S, one and a half squares south, free",
    "D, one and a half squares north and one square east, free",
    "I, one and a half squares south and one square west, free",
  ]

  pitch(tab, "sleep")
  expect tab.is_visible(role(:region, "Pegs, from the center of Bo's tent"))
  expect pegs_read_out(tab)[..4] == [
    "E, one and a half squares south, free",
    "E, one and a half squares north and one square west, holds Ada's rope",
    "N, one and a half squares south and one square west, free",
    "O, half a square north and two squares west, free",
  ]

  tab.click(css(".who", text: "Ada"))
  expect pegs_read_out(tab)[..2] == [
    "L, one and a half squares north, holds Ada's rope",
    "S, one and a half squares south, holds Ada's rope",
  ]
}

test "the pegs aren't announced as a name is typed, and take no room on the screen" {
  tab = open_tab("/")
  tab.type("Name Ada's tent", "s")
  expect pegs_read_out(tab)[..2] == [
    "L, one and a half squares north, free",
    "S, one and a half squares south, holds Ada's rope",
  ]

  // What's inside any of these is either announced or hidden from a screen reader.
  around = "[aria-live], [role=status], [role=alert], [role=log], [role=img], [aria-hidden]"
  expect tab.count(css(":is({around}) .peg")) == 30 and tab.count(css(":is({around}) #pegs")) == 0
  expect tab.count(css("#pegs:is({around}), #pegs :is({around})")) == 0
  box = tab.bounding_box(css("#pegs"))
  expect box.width <= 1.0 and box.height <= 1.0
}
