// The browser keeps each site's tents and best night, and the choice of sound.
import test_tabs { css, open_tab, role }
import ./helpers/clicking { go_to, pitch, sleep_through }
import ./helpers/reading { names }

with test_tabs

test "a reload keeps the site, its tents and Undo" {
  tab = open_tab("/")
  go_to(tab, "Duck Pond")
  tab.click(css(".pitch", text: "Bo"))
  pitch(tab, "holier")
  tab.reload()
  expect tab.texts(css("h2")) == ["Duck Pond"]
    and names(tab) == ["not pitched", "HOLIER", "not pitched"]
  tab.click("Undo")
  tab.reload()
  expect tab.count(css(".rope")) == 0
}

test "a reload keeps a tent that was struck down" {
  tab = open_tab("/")
  pitch(tab, "sleep")
  pitch(tab, "hut")
  tab.click("Strike Ada's tent")
  tab.reload()
  expect names(tab) == ["not pitched", "HUT"]
  tab.click("Strike all")
  tab.reload()
  expect names(tab) == ["not pitched", "not pitched"]
}

test "a night is saved as soon as it falls, under its own site" {
  tab = open_tab("/")
  go_to(tab, "Duck Pond")
  for (camper, name) in [("Bo", "holier"), ("Cleo", "prays"), ("Ada", "druid")] {
    tab.click(css(".who", text: camper))
    pitch(tab, name)
  }

  tab.click("Let night fall")
  tab.reload()
  tab.click("Strike all")
  tab.click("Campsites")
  expect tab.texts(css(".site small"))[..3] == ["2 tents", "Best 460", "3 tents"]
  expect tab.is_visible("3 of 27 stars")
}

test "a worse night doesn't replace the best one" {
  tab = open_tab("/")
  pitch(tab, "sleep")
  pitch(tab, "hero")
  sleep_through(tab)
  tab.click("Back to daylight")
  pitch(tab, "home")
  sleep_through(tab)
  expect not tab.is_visible("On to Duck Pond")
  tab.reload()
  expect tab.texts(css(".best")) == ["Best 290"] and tab.is_visible(role(:img, "3 of 3 stars"))
  tab.click("Campsites")
  expect tab.is_visible("3 of 27 stars")
    and tab.texts(css(".site small"))[..2] == ["Best 290", "3 tents"]
}

test "sound stays off once it's turned off" {
  tab = open_tab("/")
  expect tab.attribute(css("[aria-label=Sound]"), "aria-pressed") == "true"
  tab.click("Sound")
  tab.reload()
  expect tab.attribute(css("[aria-label=Sound]"), "aria-pressed") == "false"
}
