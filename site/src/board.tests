import test_tabs { BrowserTab, css }
import ./helpers/clicking { camp_on }

with test_tabs

fn back_to_back() -> BrowserTab {
  tab = camp_on("Back to Back", ["shove", "ebony", "culled", "base"])
  tab.click(css(".who", text: "Cleo"))
  tab
}

test "the selected tent's ropes and pegs stand out, and no others do" {
  tab = back_to_back()
  expect tab.count(css(".bold-rope")) == 6 and tab.count(css(".bold-rope.camper-2")) == 6
  expect tab.texts(css(".peg.bold")) == ["U", "C", "L", "E", "L", "D"]

  // The rope that runs due east has its arrow at the L, past the D at 360 and the H at 420.
  expect tab.count(css(".glow[d='M 236.0 360.0 L 600 360']")) == 1
  expect tab.count(css(".bold-rope [transform='translate(600 360) rotate(0.0)'] .arrow")) == 1
  expect tab.texts(css(".peg.bold[transform$=' 360)']")) == ["E", "L"]

  // It's drawn over the tents, and under every peg and cross.
  expect tab.count(css(".bold-rope ~ .pitch")) == 0
  expect tab.count(css(".bold-rope ~ .peg")) == 42 and tab.count(css(".bold-rope ~ .trip")) == 1
  tab.click(css(".who", text: "Dev"))
  expect tab.texts(css(".peg.bold")) == ["S", "E", "B", "A"] and tab.count(css(".bold-rope")) == 4
}

test "a name that's only typed stands out too, and at night nothing does" {
  tab = back_to_back()
  tab.type(css("#name"), "cu")
  expect tab.texts(css(".peg.bold")) == ["U", "C"] and tab.count(css(".dimmed")) == 1
  tab.press("escape")
  tab.click("Let night fall")
  expect tab.count(css(".bold-rope, .peg.bold, .dimmed")) == 0 and tab.count(css(".rope")) == 20
}
