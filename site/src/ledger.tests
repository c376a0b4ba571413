import ./custom { Custom }
import ./helpers/samples { garden_plan }
import ./par { Par, Solution }

// A link to Back Garden's map with a par of 9, which Ada's `name` bears out.
fn link_with(name: Str) -> Received {
  par = Par(Solution { ropes: 9, moves: [:pitch(0, name), :pitch(1, "HERO")] })
  code = links.write(Custom { plan: garden_plan, par }) else panic("it has a par")
  links.read(code) else panic("that night is quiet")
}

test "tabs choose one id for links to one site, unless another record has it" {
  id = Ledger(Map()).id_for(link_with("SLEEP"), "spare")
  expect id != "spare" and Ledger(Map()).id_for(link_with("SLEET"), "other") == id
  edited = Ledger(Map.of([id], site => (Key.site(site), Text(`{"best_score":1}`))))
  expect edited.id_for(link_with("SLEEP"), "spare") == "spare"
}

test "sites stay in the order that they were added, even if the clock is put back" {
  var known = Ledger(Map())
  for (id, now) in [("c", Clock.now()), ("b", Clock.now() - 1h), ("a", Clock.now() + 1h)] {
    expect known.make(id, :add(Custom { plan: garden_plan }, known.next_arrival(now))) == :done
  }

  var texts = Map<Key, Text>()
  for key in known.due().reversed() { texts[key] = known.text_for(key) else panic("it's a site") }
  expect known.sites() == ["c", "b", "a"] and Ledger(texts).sites() == ["c", "b", "a"]
}

test "an unsaved setting gives way to another tab's later choice of that setting alone" {
  var known = Ledger(Map()), texts = Map<Key, Text>()
  known.choose(:last_place(:play("duck-pond")))
  known.choose(:is_muted(true))
  texts[:last_place] = "orchard"
  expect known.take_in(texts)
  expect known.last_place() == :play("orchard") and known.is_muted() and known.due() == [:is_muted]
}
