import test_tabs { css, open_tab }
import ./helpers/clicking { night_result, pitch }
import ./helpers/reading { advice, names, title }

with test_tabs

test "the first site shows its pitches and its pegs" {
  tab = open_tab("/")
  expect tab.texts(css(".pitch")) == ["Ada", "Bo"]
  expect tab.texts(css(".peg")).join("") == "WDEMURLDGANLEOHISACSYWTCPNELTB"
  expect tab.is_disabled("Pitch") and tab.is_disabled("Undo")
}

test "the first night in README.md goes as it says" {
  tab = open_tab("/")
  expect title(tab) == "Back Garden"
  for key in "s l e e p enter n i g h t enter".words() { tab.press(key) }
  expect night_result(tab) == ("300", "3 of 3 stars")
}

test "each letter that's typed runs a rope from the tent to its nearest free peg" {
  tab = open_tab("/")
  tab.type("Name Ada's tent", "slee")
  expect tab.count(css(".rope")) == 4 and tab.count(css(".pitch.up")) == 0
  for end in ["120 300", "120 120", "60 60", "360 180"] {
    expect tab.count(css(".cord[d='M 120 210 L {end}']")) == 1
  }

  expect tab.texts(css(".peg.held")) == ["E", "L", "E", "S"]
  tab.type("Name Ada's tent", "sleep")
  expect tab.texts(css(".pitch.up")) == ["SLEEP"] and tab.count(css(".spread.enclosing")) == 1
}

test "Enter pitches the tent, and moves on to the next" {
  tab = open_tab("/")
  tab.type("Name Ada's tent", "sleep")
  tab.press("enter")
  tab.press("enter")
  expect names(tab) == ["SLEEP", "not pitched"]
  expect tab.value("Name Bo's tent") == ""
  tab.type("Name Bo's tent", "nap")
  expect advice(tab) == "Every P peg already holds a rope."
}

test "a tent whose pegs are all on one side can't be pitched" {
  tab = open_tab("/")
  tab.type("Name Ada's tent", "cat")
  tab.press("enter")
  expect advice(tab) == "CAT falls over. It needs a peg to the north-west."
  expect tab.count(css(".spread")) == 1 and tab.count(css(".spread.enclosing")) == 0
  expect tab.is_disabled("Pitch") and names(tab) == ["not pitched", "not pitched"]
}

test "a name can be spelled on the pegs, or typed without clicking the field" {
  tab = open_tab("/")
  tab.click(css(".peg", text: "M"))
  tab.click(css(".peg", text: "I"))
  tab.click(css(".peg", text: "B"))
  tab.click("Delete the last letter")
  tab.press("s")
  tab.press("t")
  expect advice(tab) == "MIST stands, and every path is clear."
}

test "Backspace takes back a letter that was spelled on the pegs" {
  tab = open_tab("/")
  for letter in ["H", "I", "M"] { tab.click(css(".peg", text: letter)) }
  tab.press("backspace")
  expect tab.value("Name Ada's tent") == "HI" and tab.count(css(".rope")) == 2
}

test "Enter pitches a name that was spelled on the pegs" {
  tab = open_tab("/")
  for letter in ["H", "I", "M"] { tab.click(css(".peg", text: letter)) }
  tab.press("enter")
  expect names(tab) == ["HIM", "not pitched"]
}

test "the field takes only letters, and no more than eight" {
  tab = open_tab("/")
  tab.type("Name Ada's tent", "a1 é-bcdeghilm")
  expect tab.value("Name Ada's tent") == "ABCDEGHI"
}

test "the bright pegs are the ones that the next letter would take" {
  tab = open_tab("/")
  expect tab.count(css(".peg:not(.faded)", text: "E")) == 1
  expect tab.count(css(".peg:not(.faded)[transform='translate(60 60)']")) == 1
  tab.type("Name Ada's tent", "e")
  expect tab.count(css(".peg:not(.faded)[transform='translate(360 180)']")) == 1
}

test "a name that's left half typed doesn't disturb the tent that was there" {
  tab = open_tab("/")
  pitch(tab, "sleep")
  tab.click(css(".pitch", text: "SLEEP"))
  tab.type("Name Ada's tent", "mi")
  expect tab.count(css(".rope")) == 2
  tab.click(css(".pitch", text: "Bo"))
  expect tab.count(css(".rope")) == 5 and tab.value("Name Bo's tent") == ""
}

test "striking tents frees their pegs, and Undo puts them back" {
  tab = open_tab("/")
  pitch(tab, "sleep")
  pitch(tab, "hut")
  tab.click("Strike Ada's tent")
  expect names(tab) == ["not pitched", "HUT"] and tab.count(css(".peg.held")) == 3
  tab.click("Strike all")
  expect tab.count(css(".rope")) == 0
  tab.click("Undo")
  tab.click("Undo")
  expect names(tab) == ["SLEEP", "HUT"] and tab.count(css(".rope")) == 8
}

test "the paths bend round the ropes as a name is typed" {
  tab = open_tab("/")
  expect (tab.attribute(css(".trail.camper-0"), "points") else "").words().list().size == 2 * 5
  tab.type("Name Ada's tent", "sleep")

  // Ada goes east to get round the E peg at (360, 180), and then back west.
  points = tab.attribute(css(".trail.camper-0"), "points") else ""
  expect points.starts_with("180 210 210 210 270 210 330 210 390 210 390 150 ")
    and points.ends_with(" 270 90")
  expect tab.texts(css(".forecast")) == ["clear", "clear"] and tab.count(css(".trip")) == 0
}

test "a name that would trip someone says who, and the map marks where" {
  tab = open_tab("/")
  tab.type("Name Ada's tent", "hose")
  expect advice(tab) == "HOSE stands, but Bo would trip."
  expect tab.texts(css(".forecast")) == ["clear", "1 trip"]

  // The rope from (120, 210) to (540, 240) lies across Bo's second step, north from (330, 270).
  expect tab.attribute(css(".trip"), "transform") == "translate(330.0 225.0)"
  tab.press("escape")
  expect tab.texts(css(".forecast")) == ["clear", "clear"]
}

test "keys that are pressed while reading the rules don't name a tent" {
  tab = open_tab("/")
  tab.click("How to play")
  tab.press("s")
  tab.click("Back to the campsite")
  expect tab.count(css(".rope")) == 0
  tab.press("s")
  expect tab.count(css(".rope")) == 1
}

test "the largest site fits a phone, and a small laptop without scrolling" {
  tab = open_tab("/")
  tab.click("Campsites")
  tab.click(css(".site strong", text: "Bank Holiday"))
  tab.resize(360, 740)
  expect not tab.overflows_horizontally(css("html"))
  tab.resize(1366, 720)
  panel = tab.bounding_box(css(".panel"))
  expect panel.y + panel.height <= 720.0
}

test "no amount of clicking about breaks the page" {
  set_time_limit(120s)
  open_tab("/").run_random_steps(80)
}

test "each tent's pegs are in its own color, and the ropes are counted toward par" {
  tab = open_tab("/")
  pitch(tab, "sleep")
  pitch(tab, "hut")
  expect tab.texts(css(".peg.held.camper-1")) == ["U", "H", "T"]
  expect tab.texts(css(".goal span")) == ["8 ropes", "9 and no trips for ★★★"]
}

test "Undo selects the tent that it changed" {
  tab = open_tab("/")
  pitch(tab, "sleep")
  pitch(tab, "hut")
  tab.click(css(".pitch", text: "SLEEP"))
  tab.click("Undo")
  expect tab.texts(css(".pitch.selected")) == ["Bo"]
}
