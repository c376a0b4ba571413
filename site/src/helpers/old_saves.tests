// Saves as earlier versions wrote them, whole and damaged, and what the page does about damage.
import json
import test_tabs { BrowserTab, css }

pub const good_records: List<(Text, Text)> = [
  (
    "back-garden",
    `{"moves":[{"pitch":[0,"SLEEP"]},{"pitch":[1,"HERO"]}],"best_score":290,"stars":3}`,
  ),
  ("duck-pond", `{"moves":[{"pitch":[1,"HOLIER"]},"strike_all"],"best_score":200,"stars":1}`),
  ("orchard", `{"moves":[{"pitch":[1,"AGED"]},{"strike":0}],"best_score":420,"stars":2}`),
]

pub const bad_records: List<Text> = [
  `{"moves":[{"pitch":[0,"SLEEP"]}],"best_score":290,"stars":4}`,
  `{"stars":-1}`,
  `{"stars":1.5}`,
  `{"stars":"3"}`,
  `{"stars":null}`,
  `{"best_score":1e999}`,
  `{"best_score":99999999999999999999}`,
  `{"moves":7}`,
  `{"moves":["redo"]}`,
  `{"moves":[{"pitch":[0]}]}`,
  `{"moves":[{"strike":"\ud83d"}]}`,
  `{"stars":1,"stars":4}`,
  `{"moves":` + "[".repeat(20_000) + "]".repeat(20_000) + "}",
  "null",
  "7",
  "[]",
  `"}}"`,
]

pub fn text_with(records: [(Text, Text)]) -> Text {
  visits = records.map(((site, record)) => json.quote(site) + ":" + record).join(",")
  `{"last_site":"orchard","visits":{` + visits + `},"is_muted":true}`
}

pub fn with_one_replaced(spoiled: Int, record: Str) -> Text {
  var records = good_records
  records[spoiled].1 = record
  text_with(records)
}

// The one text in which earlier versions saved everything.
pub fn old_text(tab: BrowserTab) -> Text { tab.stored(:local, "guy-ropes") else "" }

pub fn kept_copy(tab: BrowserTab) -> Text? { tab.stored(:local, "guy-ropes.unread") }

const notice = "Some saved progress couldn't be read."

pub fn times_told(tab: BrowserTab) -> Int { tab.count(css(".toast"), showing: notice) }
