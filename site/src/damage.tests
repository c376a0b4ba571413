// Saved text that can't be read, or that breaks the rules, costs as little as it can.
import test_tabs { css, open_tab }
import ./helpers/browsers { elsewhere, key_with, open_muted_tab, open_upgraded_tab, stored }
import ./helpers/clicking { copy_site, go_to, pitch, pitch_for }
import ./helpers/old_saves {
  bad_records, good_records, kept_copy, old_text, text_with, times_told, with_one_replaced,
}
import ./helpers/reading { names, shelf, title }
import ./helpers/samples { garden_link }

with test_tabs

test "a site whose record can't be read starts afresh alone, and the player is told once" {
  tab = open_tab("/")
  go_to(tab, "The Orchard")
  tab.click(css(".who", text: "Bo"))
  pitch(tab, "aged")
  garden = `{"moves":[{"pitch":[0,"SLEEP"]}],"best_score":290,"stars":4}`
  (key, damaged) = each(
    ("guy-ropes/site/back-garden", garden),
    ("guy-ropes", text_with([("back-garden", garden)])),
  )
  tab.store(:local, key, damaged, is_heard: false)
  tab.reload()
  expect names(tab) == ["not pitched", "AGED", "not pitched"]
  expect times_told(tab) == 1 and kept_copy(tab) == damaged
  tab.reload()
  expect times_told(tab) == 0 and names(tab)[1] == "AGED"
  tab.click("Undo")
  expect names(tab)[1] == "not pitched"
  go_to(tab, "Back Garden")
  expect names(tab) == ["not pitched", "not pitched"] and tab.count(css(".best")) == 0
  expect tab.is_disabled("Undo") and kept_copy(tab) == damaged
}

test "text that can't be read at all starts everything afresh, and the player is told once" {
  damaged =
    each(`{"last_site": 7`, "", "[]", "null", `{"last_site":"orchard","visits":{"orchard":{`)
  tab = open_tab("/")
  expect times_told(tab) == 0
  tab.store(:local, "guy-ropes", damaged, is_heard: false)
  tab.reload()
  expect times_told(tab) == 1 and kept_copy(tab) == damaged
  expect tab.texts(css("h2")) == ["Back Garden"]
  tab.reload()
  expect times_told(tab) == 0 and kept_copy(tab) == damaged
}

test "whatever is wrong with one site's record, and wherever it comes, all else is kept" {
  set_time_limit(120s)
  spoiled = each(0..good_records.size)
  damaged = with_one_replaced(spoiled, bad_records[each(0..bad_records.size)])
  tab = open_upgraded_tab(damaged)
  var others = good_records
  others.remove(spoiled)
  expect old_text(tab) == text_with(others)
  expect times_told(tab) == 1 and kept_copy(tab) == damaged
  expect tab.texts(css("h2")) == ["The Orchard"]
  expect tab.texts(css(".best")) == if spoiled == 2 { [] } else { ["Best 420"] }
}

test "a setting that can't be read, or a site that's there twice, costs no site its record" {
  good = text_with(good_records)
  (damaged, mended) = each(
    (good.replace(`"orchard",`, "7,"), good.replace(`"orchard",`, `"",`)),
    (good.replace("true", `"yes"`), good.replace("true", "false")),
    (text_with([("back-garden", "7")] + good_records), good),
  )
  tab = open_upgraded_tab(damaged)
  expect old_text(tab) == mended and times_told(tab) == 1 and kept_copy(tab) == damaged
}

test "damage that comes while two tabs are open costs neither of them the other sites" {
  (first, second) = (open_upgraded_tab(text_with(good_records)), open_tab("/"))
  damaged = with_one_replaced(0, bad_records[0])
  first.store(:local, "guy-ropes", damaged, is_heard: each(true, false))
  first.click("Undo")
  expect times_told(first) + times_told(second) == 1 and kept_copy(first) == damaged
  expect names(first)[1] == "AGED" and names(second)[1] == "AGED"
  second.click("Undo")
  expect old_text(first) == text_with(good_records[1..])
  expect stored(first)["guy-ropes/site/orchard"] == `{"moves":[],"best_score":420,"stars":2}`
}

test "damage that a tab only meets as it saves a move is copied and told of too" {
  tab = open_upgraded_tab(text_with(good_records))
  damaged = with_one_replaced(0, bad_records[0])
  tab.store(:local, "guy-ropes", damaged, is_heard: false)
  tab.click("Undo")
  expect times_told(tab) == 1 and kept_copy(tab) == damaged and names(tab)[1] == "AGED"
  tab.reload()
  expect times_told(tab) == 0 and names(tab)[1] == "AGED"
}

test "whatever is wrong with the text under a site's own key, only that site starts afresh" {
  set_time_limit(120s)
  damaged = bad_records[each(0..bad_records.size)]
  tab = open_upgraded_tab(text_with(good_records))
  tab.store(:local, "guy-ropes/site/back-garden", damaged, is_heard: false)
  tab.reload()
  expect times_told(tab) == 1 and kept_copy(tab) == damaged and names(tab)[1] == "AGED"
  tab.store(:local, "guy-ropes/last-site", "back-garden")
  later = open_tab("/")
  expect times_told(later) == 0 and names(later) == ["not pitched", "not pitched"]
}

test "saved text that's damaged gives a fresh start" {
  tab = open_tab("/")
  tab.store(:local, "guy-ropes", `{"last_site": 7`)
  tab.reload()
  pitch(tab, "sleep")
  expect names(tab) == ["SLEEP", "not pitched"]
}

test "Undo gets past a saved move for a tent that the site doesn't have" {
  stray = each(`{"strike":7}`, `{"strike":2}`, `{"strike":-1}`, `{"pitch":[2,"HUT"]}`)
  tab = open_tab("/")
  visit = `{"moves":[{"pitch":[0,"SLEEP"]},` + stray + `]}`
  tab.store(:local, "guy-ropes/site/back-garden", visit)
  tab.reload()
  tab.click("Undo")
  expect tab.is_visible("Name Bo's tent") and tab.count(css(".peg")) == 30
  expect names(tab) == ["SLEEP", "not pitched"]
  tab.click("Undo")
  expect tab.is_visible("Name Ada's tent") and names(tab) == ["not pitched", "not pitched"]
}

test "a made or received site that can't be read costs only itself" {
  set_time_limit(120s)
  tab = open_muted_tab()
  pitch_for(tab, "Ada", "sleep")
  copy_site(tab, "Duck Pond")
  tab.visit(garden_link)
  (part, spoiled, made, sent) = each(
    (`"columns":10`, `"columns":6`, 0, 1),
    (`"ropes":11`, `"ropes":"11"`, 1, 0),
    (`"pitch":"west"`, `"pitch":"north"`, 1, 0),
  )
  key = key_with(tab, if made == 0 { `"is_received":false` } else { `"is_received":true` })
  damaged = stored(tab)[key].replace(part, spoiled)
  tab.store(:local, key, damaged, is_heard: false)
  tab.reload()
  expect tab.has_text(css(".toast"), "couldn't be read")
    and tab.stored(:local, "guy-ropes.unread") == damaged
  expect shelf(tab, "Your sites").size == made and shelf(tab, "Sent to you").size == sent
  go_to(tab, "Back Garden")
  expect names(tab) == ["SLEEP", "not pitched"]
}

test "a received site whose saved map has lost its washroom is neither played nor edited" {
  tab = elsewhere(garden_link)
  key = key_with(tab, "My site")
  tab.store(:local, key, stored(tab)[key].replace(`{"washroom":["south","east"]}`, `"tree"`))
  expect title(tab) == "Back Garden"
  tab.reload()
  go_to(tab, "My site")
  expect title(tab) == "Back Garden" and tab.has_text(css(".toast"), "That site is damaged")
}
