import test_tabs { BrowserTab, css, open_blank_tab, open_tab }
import ./helpers { go_to, names, pitch, saved_text }

with test_tabs

const notice = "Some saved progress couldn't be read."

fn times_told(tab: BrowserTab) -> Int { tab.count(css(".toast"), showing: notice) }

fn kept_copy(tab: BrowserTab) -> Text? { tab.stored(:local, "guy-ropes.unread") }

test "a site whose record can't be read starts afresh alone, and the player is told once" {
  tab = open_tab("/")
  go_to(tab, "The Orchard")
  tab.click(css(".who", text: "Bo"))
  pitch(tab, "aged")
  garden = `"back-garden":{"moves":[{"pitch":[0,"SLEEP"]}],"best_score":290,"stars":4},`
  damaged = saved_text(tab).replace(`"visits":{`, `"visits":{` + garden)
  tab.store(:local, "guy-ropes", damaged, is_heard: false)
  tab.reload()
  expect names(tab) == ["not pitched", "AGED", "not pitched"]
  expect times_told(tab) == 1 and kept_copy(tab) == damaged
  tab.reload()
  expect times_told(tab) == 0 and names(tab)[1] == "AGED"
  tab.click("Undo")
  expect names(tab)[1] == "not pitched"
  go_to(tab, "Back Garden")
  expect names(tab) == ["not pitched", "not pitched"] and tab.count(css(".best")) == 0
  expect tab.is_disabled("Undo") and kept_copy(tab) == damaged
}

test "text that can't be read at all starts everything afresh, and the player is told once" {
  damaged =
    each(`{"last_site": 7`, "", "[]", "null", `{"last_site":"orchard","visits":{"orchard":{`)
  tab = open_tab("/")
  expect times_told(tab) == 0
  tab.store(:local, "guy-ropes", damaged, is_heard: false)
  tab.reload()
  expect times_told(tab) == 1 and kept_copy(tab) == damaged
  expect tab.texts(css("h2")) == ["Back Garden"]
  tab.reload()
  expect times_told(tab) == 0 and kept_copy(tab) == damaged
}

const good_records: List<(Text, Text)> = [
  (
    "back-garden",
    `{"moves":[{"pitch":[0,"SLEEP"]},{"pitch":[1,"HERO"]}],"best_score":290,"stars":3}`,
  ),
  ("duck-pond", `{"moves":[{"pitch":[1,"HOLIER"]},"strike_all"],"best_score":200,"stars":1}`),
  ("orchard", `{"moves":[{"pitch":[1,"AGED"]},{"strike":0}],"best_score":420,"stars":2}`),
]

const bad_records: List<Text> = [
  `{"moves":[{"pitch":[0,"SLEEP"]}],"best_score":290,"stars":4}`,
  `{"stars":-1}`,
  `{"stars":1.5}`,
  `{"stars":"3"}`,
  `{"stars":null}`,
  `{"best_score":1e999}`,
  `{"best_score":99999999999999999999}`,
  `{"moves":7}`,
  `{"moves":["redo"]}`,
  `{"moves":[{"pitch":[0]}]}`,
  `{"moves":[{"strike":"\ud83d"}]}`,
  `{"stars":1,"stars":4}`,
  `{"moves":` + "[".repeat(20_000) + "]".repeat(20_000) + "}",
  "null",
  "7",
  "[]",
  `"}}"`,
]

fn text_with(records: [(Text, Text)]) -> Text {
  visits = records.map(((site, record)) => json.quote(site) + ":" + record).join(",")
  `{"last_site":"orchard","visits":{` + visits + `},"is_muted":true}`
}

fn with_one_replaced(spoiled: Int, record: Str) -> Text {
  var records = good_records
  records[spoiled].1 = record
  text_with(records)
}

fn tab_with(text: Str) -> BrowserTab {
  tab = open_blank_tab()
  tab.store(:local, "guy-ropes", text)
  tab.visit("/")
  tab
}

test "whatever is wrong with one site's record, and wherever it comes, all else is kept" {
  set_time_limit(120s)
  spoiled = each(0..good_records.size)
  damaged = with_one_replaced(spoiled, bad_records[each(0..bad_records.size)])
  tab = tab_with(damaged)
  var others = good_records
  others.remove(spoiled)
  expect saved_text(tab) == text_with(others)
  expect times_told(tab) == 1 and kept_copy(tab) == damaged
  expect tab.texts(css("h2")) == ["The Orchard"]
  expect tab.texts(css(".best")) == if spoiled == 2 { [] } else { ["Best 420"] }
}

test "a setting that can't be read, or a site that's there twice, costs no site its record" {
  good = text_with(good_records)
  (damaged, mended) = each(
    (good.replace(`"orchard",`, "7,"), good.replace(`"orchard",`, `"",`)),
    (good.replace("true", `"yes"`), good.replace("true", "false")),
    (text_with([("back-garden", "7")] + good_records), good),
  )
  tab = tab_with(damaged)
  expect saved_text(tab) == mended and times_told(tab) == 1 and kept_copy(tab) == damaged
}

test "text that's all readable is left alone, and nothing is said" {
  tab = tab_with(text_with(good_records))
  expect saved_text(tab) == text_with(good_records) and names(tab)[1] == "AGED"
  expect times_told(tab) == 0 and tab.stored_keys(:local) == ["guy-ropes"]
}

test "damage that comes while two tabs are open costs neither of them the other sites" {
  (first, second) = (tab_with(text_with(good_records)), open_tab("/"))
  damaged = with_one_replaced(0, bad_records[0])
  first.store(:local, "guy-ropes", damaged, is_heard: each(true, false))
  first.click("Undo")
  expect times_told(first) + times_told(second) == 1 and kept_copy(first) == damaged
  expect names(first)[1] == "AGED" and names(second)[1] == "AGED"
  second.click("Undo")
  expect saved_text(first)
    == text_with([good_records[1], ("orchard", `{"moves":[],"best_score":420,"stars":2}`)])
}

test "damage that a tab only meets as it saves a move is copied and told of too" {
  tab = tab_with(text_with(good_records))
  damaged = with_one_replaced(0, bad_records[0])
  tab.store(:local, "guy-ropes", damaged, is_heard: false)
  tab.click("Undo")
  expect times_told(tab) == 1 and kept_copy(tab) == damaged and names(tab)[1] == "AGED"
  tab.reload()
  expect times_told(tab) == 0 and names(tab)[1] == "AGED"
}

test "with no room for a copy, play goes on, and the old text is kept until there is" {
  damaged = with_one_replaced(0, bad_records[0])
  tab = open_blank_tab()
  tab.store(:local, "guy-ropes", damaged)
  tab.set_storage_full(true)
  tab.visit("/")
  tab.click("Strike all")
  expect times_told(tab) == 1 and names(tab)[1] == "not pitched" and saved_text(tab) == damaged
  tab.set_storage_full(false)
  tab.click("Undo")
  tab.reload()
  expect names(tab)[1] == "AGED" and kept_copy(tab) == damaged
  expect saved_text(tab) == text_with(good_records[1..])
}
