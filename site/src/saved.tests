import test_tabs { BrowserTab, css, open_tab }
import ./helpers { go_to, names, pitch }

with test_tabs

const notice = "Some saved progress couldn't be read."

fn times_told(tab: BrowserTab) -> Int { tab.count(css(".toast"), showing: notice) }

fn saved_text(tab: BrowserTab) -> Text { tab.stored(:local, "guy-ropes") else "" }

fn kept_copy(tab: BrowserTab) -> Text? { tab.stored(:local, "guy-ropes.unread") }

test "a site whose record can't be read starts afresh alone, and the player is told once" {
  tab = open_tab("/")
  go_to(tab, "The Orchard")
  tab.click(css(".who", text: "Bo"))
  pitch(tab, "aged")
  garden = `"back-garden":{"moves":[{"pitch":[0,"SLEEP"]}],"best_score":290,"stars":4},`
  damaged = saved_text(tab).replace(`"visits":{`, `"visits":{` + garden)
  tab.store(:local, "guy-ropes", damaged, is_heard: false)
  tab.reload()
  expect names(tab) == ["not pitched", "AGED", "not pitched"]
  expect times_told(tab) == 1 and kept_copy(tab) == damaged
  tab.reload()
  expect times_told(tab) == 0 and names(tab)[1] == "AGED"
  tab.click("Undo")
  expect names(tab)[1] == "not pitched"
  go_to(tab, "Back Garden")
  expect names(tab) == ["not pitched", "not pitched"] and tab.count(css(".best")) == 0
  expect tab.is_disabled("Undo") and kept_copy(tab) == damaged
}

test "text that can't be read at all starts everything afresh, and the player is told once" {
  damaged =
    each(`{"last_site": 7`, "", "[]", "null", `{"last_site":"orchard","visits":{"orchard":{`)
  tab = open_tab("/")
  expect times_told(tab) == 0
  tab.store(:local, "guy-ropes", damaged, is_heard: false)
  tab.reload()
  expect times_told(tab) == 1 and kept_copy(tab) == damaged
  expect tab.texts(css("h2")) == ["Back Garden"]
  tab.reload()
  expect times_told(tab) == 0 and kept_copy(tab) == damaged
}
