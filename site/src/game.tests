import random
import test_tabs { BrowserTab, css, open_tab }
import ./helpers/browsers { open_muted_tab }
import ./helpers/reading { names }
import ./play { Play }
import ./sites

with test_tabs

// SLEEP and DREAM compete for pegs, so the order of the moves matters.
type Name = sleep | dream | hut | mist
type Camper = ada | bo
type Step = name(Camper, Name) | strike(Camper) | strike_all | undo | reload | sleep

fn draw_step(edit rng: random.Rng) -> Step {
  camper = Camper.all[rng.below(Camper.all.size)]
  match rng.below(12) {
    0 => :strike(camper)
    1 => :strike_all
    2 | 3 => :undo
    4 => :reload
    5 | 6 => :sleep
    else => :name(camper, Name.all[rng.below(Name.all.size)])
  }
}

fn is_night_in(tab: BrowserTab) -> Bool { tab.count(css(".dark.app")) == 1 }

fn click_if_enabled(tab: BrowserTab, target: Str) -> Bool {
  if tab.is_disabled(target) { return false }
  tab.click(target)
  true
}

// Takes a step in a tab, and the same one in `alone`.
fn take_step(tab: BrowserTab, edit alone: Play, step: Step) {
  match step {
    :name(camper, name) => {
      tab.click(css(".camper-{Int(camper)} .choose"))
      tab.type(css("#name"), name.name)
      tab.press("enter")
      tab.press_in(css("#name"), "escape")
      alone.select(Int(camper))
      alone.write(name.name)
      _ = alone.pitch()
    }
    :strike(camper) => if alone.camp.tents.has(Int(camper)) {
      tab.click(css("li.camper-{Int(camper)} .icon"))
      _ = alone.strike(Int(camper))
    }
    :strike_all => if click_if_enabled(tab, "Strike all") { _ = alone.strike_all() }
    :undo => expect click_if_enabled(tab, "Undo") == alone.undo()
    :reload => tab.reload()
    :sleep => _ = click_if_enabled(tab, css("#nightfall"))
  }
}

test "moves that are shared between two tabs come out as they would in one" {
  set_time_limit(120s)
  (first, second) = (open_muted_tab(), open_tab("/"))
  var alone = Play(sites.tour[0], []), rng = random.new(each(0..5))
  for _ in 0..40 {
    tab = if rng.below(2) == 0 { first } else { second }
    if is_night_in(tab) {
      tab.click("Skip ahead")
      tab.click("Back to daylight")
    }

    take_step(tab, edit alone, draw_step(edit rng))
    expected = [0, 1].map(pitch => Text(alone.camp.tents.get(pitch)?.name else "not pitched"))
    for shown in [first, second] { expect is_night_in(shown) or names(shown) == expected }
  }
}
