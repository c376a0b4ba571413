import test_tabs { css, open_tab, wait }
import ./helpers/clicking { pitch, sleep_through }
import ./helpers/reading { advice, names }

with test_tabs

test "a word that's offered is tried out, and only pitched when that's asked for" {
  tab = open_tab("/")
  tab.type("Name Ada's tent", "slee")
  expect tab.texts(css(".word"))[..2] == ["SLEEP", "SLEET"]
  tab.click("SLEET")
  expect tab.count(css(".rope")) == 5 and names(tab) == ["not pitched", "not pitched"]
  tab.press("enter")
  expect names(tab) == ["SLEET", "not pitched"]
}

test "the warden's names lead to a quiet night" {
  tab = open_tab("/")
  for _ in 0..2 {
    tab.click("Ask the warden")
    expect advice(tab).ends_with("stands, and every path is clear.")
    tab.click("Pitch")
  }

  sleep_through(tab)
  expect tab.is_visible("A quiet night")
}

test "the warden says so when another tent is in the way" {
  tab = open_tab("/")
  pitch(tab, "hose")
  tab.click("Ask the warden")
  expect tab.has_text(css(".toast"), "can't see a name for Bo's tent")
  expect tab.has_text(css(".toast"), "Try changing another tent.")
  expect tab.value("Name Bo's tent") == ""
}

test "with no other tent to change, the warden says where to start" {
  tab = open_tab("/")
  wait(24h * 862)
  tab.click("Campsites")
  tab.click(css(".site strong", text: "Wild Camping"))
  expect tab.has_text(css(".about"), "2029-07-10")
  tab.click(css(".who", text: "Dev"))
  tab.click("Ask the warden")
  expect tab.has_text(css(".toast"), "Try starting with Ada's tent.")
  tab.click(css(".who", text: "Ada"))
  tab.click("Ask the warden")
  expect advice(tab).ends_with("stands, and every path is clear.")
}

test "the warden finds the last name even if it has to end in S" {
  tab = open_tab("/")
  tab.click("Campsites")
  tab.click(css(".site strong", text: "Two Bridges"))
  for (camper, name) in [("Ada", "helpers"), ("Bo", "itchy"), ("Dev", "milder")] {
    tab.click(css(".who", text: camper))
    pitch(tab, name)
  }

  tab.click("Ask the warden")
  expect advice(tab).ends_with("S stands, and every path is clear.")
}
