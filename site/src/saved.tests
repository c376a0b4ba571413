import json
import test_tabs { BrowserTab, css, open_blank_tab, open_tab }
import ./helpers/browsers { open_upgraded_tab, stored }
import ./helpers/clicking { copy_site, go_to, pitch }
import ./helpers/reading { names, shelf, title }

with test_tabs

const notice = "Some saved progress couldn't be read."

fn times_told(tab: BrowserTab) -> Int { tab.count(css(".toast"), showing: notice) }

// The one text in which earlier versions saved everything.
fn old_text(tab: BrowserTab) -> Text { tab.stored(:local, "guy-ropes") else "" }

fn kept_copy(tab: BrowserTab) -> Text? { tab.stored(:local, "guy-ropes.unread") }

test "a site whose record can't be read starts afresh alone, and the player is told once" {
  tab = open_tab("/")
  go_to(tab, "The Orchard")
  tab.click(css(".who", text: "Bo"))
  pitch(tab, "aged")
  garden = `{"moves":[{"pitch":[0,"SLEEP"]}],"best_score":290,"stars":4}`
  (key, damaged) = each(
    ("guy-ropes/site/back-garden", garden),
    ("guy-ropes", text_with([("back-garden", garden)])),
  )
  tab.store(:local, key, damaged, is_heard: false)
  tab.reload()
  expect names(tab) == ["not pitched", "AGED", "not pitched"]
  expect times_told(tab) == 1 and kept_copy(tab) == damaged
  tab.reload()
  expect times_told(tab) == 0 and names(tab)[1] == "AGED"
  tab.click("Undo")
  expect names(tab)[1] == "not pitched"
  go_to(tab, "Back Garden")
  expect names(tab) == ["not pitched", "not pitched"] and tab.count(css(".best")) == 0
  expect tab.is_disabled("Undo") and kept_copy(tab) == damaged
}

test "text that can't be read at all starts everything afresh, and the player is told once" {
  damaged =
    each(`{"last_site": 7`, "", "[]", "null", `{"last_site":"orchard","visits":{"orchard":{`)
  tab = open_tab("/")
  expect times_told(tab) == 0
  tab.store(:local, "guy-ropes", damaged, is_heard: false)
  tab.reload()
  expect times_told(tab) == 1 and kept_copy(tab) == damaged
  expect tab.texts(css("h2")) == ["Back Garden"]
  tab.reload()
  expect times_told(tab) == 0 and kept_copy(tab) == damaged
}

const good_records: List<(Text, Text)> = [
  (
    "back-garden",
    `{"moves":[{"pitch":[0,"SLEEP"]},{"pitch":[1,"HERO"]}],"best_score":290,"stars":3}`,
  ),
  ("duck-pond", `{"moves":[{"pitch":[1,"HOLIER"]},"strike_all"],"best_score":200,"stars":1}`),
  ("orchard", `{"moves":[{"pitch":[1,"AGED"]},{"strike":0}],"best_score":420,"stars":2}`),
]

const bad_records: List<Text> = [
  `{"moves":[{"pitch":[0,"SLEEP"]}],"best_score":290,"stars":4}`,
  `{"stars":-1}`,
  `{"stars":1.5}`,
  `{"stars":"3"}`,
  `{"stars":null}`,
  `{"best_score":1e999}`,
  `{"best_score":99999999999999999999}`,
  `{"moves":7}`,
  `{"moves":["redo"]}`,
  `{"moves":[{"pitch":[0]}]}`,
  `{"moves":[{"strike":"\ud83d"}]}`,
  `{"stars":1,"stars":4}`,
  `{"moves":` + "[".repeat(20_000) + "]".repeat(20_000) + "}",
  "null",
  "7",
  "[]",
  `"}}"`,
]

fn text_with(records: [(Text, Text)]) -> Text {
  visits = records.map(((site, record)) => json.quote(site) + ":" + record).join(",")
  `{"last_site":"orchard","visits":{` + visits + `},"is_muted":true}`
}

fn with_one_replaced(spoiled: Int, record: Str) -> Text {
  var records = good_records
  records[spoiled].1 = record
  text_with(records)
}

test "whatever is wrong with one site's record, and wherever it comes, all else is kept" {
  set_time_limit(120s)
  spoiled = each(0..good_records.size)
  damaged = with_one_replaced(spoiled, bad_records[each(0..bad_records.size)])
  tab = open_upgraded_tab(damaged)
  var others = good_records
  others.remove(spoiled)
  expect old_text(tab) == text_with(others)
  expect times_told(tab) == 1 and kept_copy(tab) == damaged
  expect tab.texts(css("h2")) == ["The Orchard"]
  expect tab.texts(css(".best")) == if spoiled == 2 { [] } else { ["Best 420"] }
}

test "a setting that can't be read, or a site that's there twice, costs no site its record" {
  good = text_with(good_records)
  (damaged, mended) = each(
    (good.replace(`"orchard",`, "7,"), good.replace(`"orchard",`, `"",`)),
    (good.replace("true", `"yes"`), good.replace("true", "false")),
    (text_with([("back-garden", "7")] + good_records), good),
  )
  tab = open_upgraded_tab(damaged)
  expect old_text(tab) == mended and times_told(tab) == 1 and kept_copy(tab) == damaged
}

test "text that's all readable is left alone, and nothing is said" {
  tab = open_upgraded_tab(text_with(good_records))
  expect old_text(tab) == text_with(good_records) and names(tab)[1] == "AGED"
  expect times_told(tab) == 0 and tab.stored_keys(:local) == ["guy-ropes"]
}

test "damage that comes while two tabs are open costs neither of them the other sites" {
  (first, second) = (open_upgraded_tab(text_with(good_records)), open_tab("/"))
  damaged = with_one_replaced(0, bad_records[0])
  first.store(:local, "guy-ropes", damaged, is_heard: each(true, false))
  first.click("Undo")
  expect times_told(first) + times_told(second) == 1 and kept_copy(first) == damaged
  expect names(first)[1] == "AGED" and names(second)[1] == "AGED"
  second.click("Undo")
  expect old_text(first) == text_with(good_records[1..])
  expect stored(first)["guy-ropes/site/orchard"] == `{"moves":[],"best_score":420,"stars":2}`
}

test "damage that a tab only meets as it saves a move is copied and told of too" {
  tab = open_upgraded_tab(text_with(good_records))
  damaged = with_one_replaced(0, bad_records[0])
  tab.store(:local, "guy-ropes", damaged, is_heard: false)
  tab.click("Undo")
  expect times_told(tab) == 1 and kept_copy(tab) == damaged and names(tab)[1] == "AGED"
  tab.reload()
  expect times_told(tab) == 0 and names(tab)[1] == "AGED"
}

test "with no room for a copy, play goes on, and the old text is kept until there is" {
  damaged = with_one_replaced(0, bad_records[0])
  tab = open_blank_tab()
  tab.store(:local, "guy-ropes", damaged)
  tab.set_storage_full(true)
  tab.visit("/")
  tab.click("Strike all")
  expect times_told(tab) == 1 and names(tab)[1] == "not pitched" and old_text(tab) == damaged
  tab.set_storage_full(false)
  tab.click("Undo")
  tab.reload()
  expect names(tab)[1] == "AGED" and kept_copy(tab) == damaged
  expect old_text(tab) == text_with(good_records[1..])
}

test "whatever is wrong with the text under a site's own key, only that site starts afresh" {
  set_time_limit(120s)
  damaged = bad_records[each(0..bad_records.size)]
  tab = open_upgraded_tab(text_with(good_records))
  tab.store(:local, "guy-ropes/site/back-garden", damaged, is_heard: false)
  tab.reload()
  expect times_told(tab) == 1 and kept_copy(tab) == damaged and names(tab)[1] == "AGED"
  tab.store(:local, "guy-ropes/last-site", "back-garden")
  later = open_tab("/")
  expect times_told(later) == 0 and names(later) == ["not pitched", "not pitched"]
}

test "several texts that can't be read are copied together, and none is replaced before that" {
  tab = open_upgraded_tab(text_with(good_records))
  tab.store(:local, "guy-ropes/is-muted", "yes", is_heard: false)
  tab.store(:local, "guy-ropes/site/orchard", "7", is_heard: false)
  before = stored(tab)
  tab.set_storage_full(true)
  for _ in 0..2 {
    tab.reload()
    expect times_told(tab) == 1 and stored(tab) == before
  }

  tab.set_storage_full(false)
  tab.reload()
  expect kept_copy(tab) == "yes\n7"
  tab.reload()
  expect times_told(tab) == 0 and tab.attribute(css("[aria-label=Sound]"), "aria-pressed") == "true"
}

// An earlier version's record of a made site on bare lawn.
fn bare_site(name: Str) -> (Text, Text) {
  plan = `{"columns":6,"rows":5,"pieces":[]}`
  custom = `{"title":` + json.quote(name) + `,"plan":` + plan + `,"is_received":false}`
  ("made-{name}", `{"moves":[],"best_score":0,"stars":0,"custom":` + custom + "}")
}

test "an earlier version's sites keep their order as they change, and one that's deleted goes" {
  set_time_limit(120s)
  tab = open_upgraded_tab(text_with(["Yew", "Ash", "Elm"].map(name => bare_site(name))))
  copy_site(tab, "Back Garden")
  for name in ["Yew", "Ash"] {
    go_to(tab, name)
    tab.click("Move the west side out")
  }

  before = old_text(tab)
  for button in ["Campsites", "Delete Ash", "Delete", "Close"] { tab.click(button) }
  expect title(tab) == "Back Garden"
  expect old_text(tab) == text_with([bare_site("Yew"), bare_site("Elm")])

  // Another tab that's deleting a site at the same moment would write this one back.
  tab.store(:local, "guy-ropes", before)
  tab.reload()
  expect shelf(tab, "Your sites") == ["My site: 2 tents", "Elm: 0 tents", "Yew: 0 tents"]
}
