// Open tabs share a site, and follow each other's changes. Those that don't hear of a change in
// time are in tabs_behind.tests and tabs_at_once.tests.
import random
import test_tabs { BrowserTab, css, open_tab }
import ./helpers/browsers { open_muted_tab }
import ./helpers/clicking {
  click_corner, click_square, copy_site, edit_map, go_to, pitch, pitch_for,
}
import ./helpers/fencing { expect_progress, move, size }
import ./helpers/reading { is_sound_on, names, par_line, pieces, readiness, title }
import ./helpers/samples { make_garden }
import ./play { Play }
import ./sites

with test_tabs

test "two tabs on different sites both keep their work" {
  first = open_tab("/")
  second = open_tab("/")
  go_to(second, "Duck Pond")
  second.click(css(".pitch", text: "Bo"))
  pitch(first, "sleep")
  pitch(second, "holier")
  expect names(first) == ["SLEEP", "not pitched"]
  second.reload()
  expect names(second)[1] == "HOLIER"
  go_to(second, "Back Garden")
  expect names(second) == ["SLEEP", "not pitched"]
}

test "two tabs on one site share their tents by day, and keep the better night's score" {
  first = open_tab("/")
  pitch(first, "sleep")
  second = open_tab("/")
  pitch(first, "hero")
  first.click("Let night fall")

  // This tab's moves reach the first in the middle of its night.
  pitch(second, "hut")
  second.click("Let night fall")
  first.click("Skip ahead")
  expect first.texts(css("dd")) == ["200", "90", "290"]

  // Typing isn't a move, and nor is a name that's refused.
  first.click("Back to daylight")
  expect names(first) == ["SLEEP", "HUT"]
  first.type("Name Bo's tent", "zzz")
  first.press("enter")
  first.reload()
  expect names(first) == ["SLEEP", "HUT"] and first.texts(css(".best")) == ["Best 290"]
}

test "a move in a tab that was left open doesn't wipe out the tents that another has pitched" {
  left_open = open_tab("/")
  other = open_tab("/")
  pitch(other, "sleep")
  pitch(other, "hero")
  other.close()
  pitch(left_open, "mist")
  left_open.reload()
  expect names(left_open) == ["MIST", "HERO"]
  left_open.click("Undo")
  expect names(left_open) == ["SLEEP", "HERO"]
}

test "another tab's move leaves a half-typed name alone" {
  first = open_tab("/")
  second = open_tab("/")
  first.click(css(".who", text: "Bo"))
  first.type("Name Bo's tent", "hu")
  pitch(second, "sleep")
  expect names(first) == ["SLEEP", "not pitched"] and first.value("Name Bo's tent") == "hu"
}

test "turning the sound off in one tab turns it off in another" {
  (first, second) = (open_tab("/"), open_tab("/"))
  expect is_sound_on(second)
  first.click("Sound")
  expect not is_sound_on(first) and not is_sound_on(second)
}

test "a par that's set in one tab shows in another, and leaves its half-typed name alone" {
  first = open_muted_tab()
  copy_site(first, "Back Garden")
  first.click("Play")
  second = open_tab("/")
  second.click(css(".who", text: "Bo"))
  second.type(css("#name"), "hu")
  pitch_for(first, "Bo", "hectic")
  pitch_for(first, "Ada", "dated")
  first.click("Let night fall")
  expect second.is_visible("11 and no trips for ★★★") and second.value("Name Bo's tent") == "hu"
  expect names(second) == ["DATED", "HECTIC"]
}

test "another tab's new title comes with no notice, and its new fence with one" {
  set_time_limit(120s)
  first = open_muted_tab()
  copy_site(first, "Back Garden")
  first.click("Play")
  pitch_for(first, "Ada", "sleep")
  second = open_tab("/")
  edit_map(second)
  second.type("Title", "Ours")
  expect title(first) == "Ours" and first.count(css(".toast")) == 0
  move(second, "south side out")
  expect first.has_text(css(".toast"), "This site's map was changed in another tab.")
  expect names(first) == ["SLEEP", "not pitched"] and size(first) == (9, 8)
}

test "a tab that's playing follows another's changes, into the editor if it has to" {
  set_time_limit(120s)
  playing = open_muted_tab()
  make_garden(playing)
  editing = open_tab("/")
  edit_map(editing)
  editing.type("Title", "Ours")
  expect title(playing) == "Ours" and names(playing) == ["DATED", "HECTIC"]
  playing.click("Let night fall")
  editing.click("Clear square")
  click_square(editing, 8, 5)
  editing.click("Clear and change")
  playing.click("Skip ahead")
  expect playing.texts(css(".total dd")) == ["310"]
  playing.click("Back to daylight")
  expect names(playing) == ["not pitched"] and playing.count(css(".best")) == 0
  click_square(editing, 5, 1)
  expect playing.has_text(css("#readiness"), "It needs a washroom.")

  // Undo mustn't take back the other tab's work.
  click_corner(playing, 0, 0)
  expect editing.is_disabled("Undo") and pieces(editing) == pieces(playing)
}

test "another tab follows the fence, tents and all, and a new piece still warns and clears" {
  set_time_limit(120s)
  tab = open_muted_tab()
  make_garden(tab)
  playing = open_tab("/")
  playing.click(css(".who", text: "Bo"))
  playing.type(css("#name"), "hu")
  edit_map(tab)
  move(tab, "south side out")
  expect size(playing) == (9, 8) and playing.value("Name Bo's tent") == "hu"
  expect_progress(playing, ["DATED", "HECTIC"], 310, 11)
  tab.click("Tree")
  click_square(tab, 1, 8)
  tab.click("Clear and change")
  expect names(playing) == ["not pitched", "not pitched"] and playing.value("Name Ada's tent") == ""
  expect playing.count(css(".best")) == 0 and par_line(playing).starts_with("No par")
}

test "a tab where it's night follows in the morning, and its next move is saved" {
  set_time_limit(120s)
  tab = open_muted_tab()
  make_garden(tab)
  playing = open_tab("/")
  playing.click("Let night fall")
  edit_map(tab)
  for how in ["north side out", "west side out"] { move(tab, how) }
  playing.click("Skip ahead")
  expect size(playing) == (9, 7) and playing.texts(css(".total dd")) == ["310"]
  playing.click("Back to daylight")
  expect size(playing) == (10, 8)
  playing.click("Strike Ada's tent")
  tab.click("Play")
  expect_progress(tab, ["not pitched", "HECTIC"], 310, 11)
}

test "a tab whose campers are cut off by the fence goes to the editor" {
  set_time_limit(120s)
  tab = open_muted_tab()
  copy_site(tab, "Gap in the Hedge")
  tab.click("Hedge")
  click_square(tab, 7, 5)
  move(tab, "north side out")
  playing = open_tab("/")
  playing.click("Play")
  tab.click("Undo")
  expect readiness(playing).ends_with("Ada and Cleo can't reach the washroom.")
}

// SLEEP and DREAM compete for pegs, so the order of the moves matters.
type Name = sleep | dream | hut | mist
type Camper = ada | bo
type Step = name(Camper, Name) | strike(Camper) | strike_all | undo | reload | sleep

fn draw_step(edit rng: random.Rng) -> Step {
  camper = Camper.all[rng.below(Camper.all.size)]
  match rng.below(12) {
    0 => :strike(camper)
    1 => :strike_all
    2 | 3 => :undo
    4 => :reload
    5 | 6 => :sleep
    else => :name(camper, Name.all[rng.below(Name.all.size)])
  }
}

fn is_night_in(tab: BrowserTab) -> Bool { tab.count(css(".dark.app")) == 1 }

fn click_if_enabled(tab: BrowserTab, target: Str) -> Bool {
  if tab.is_disabled(target) { return false }
  tab.click(target)
  true
}

// Takes a step in a tab, and the same one in `alone`.
fn take_step(tab: BrowserTab, edit alone: Play, step: Step) {
  match step {
    :name(camper, name) => {
      tab.click(css(".camper-{Int(camper)} .choose"))
      tab.type(css("#name"), name.name)
      tab.press("enter")
      tab.press_in(css("#name"), "escape")
      alone.select(Int(camper))
      alone.write(name.name)
      _ = alone.pitch()
    }
    :strike(camper) => if alone.camp.tents.has(Int(camper)) {
      tab.click(css("li.camper-{Int(camper)} .icon"))
      _ = alone.strike(Int(camper))
    }
    :strike_all => if click_if_enabled(tab, "Strike all") { _ = alone.strike_all() }
    :undo => expect click_if_enabled(tab, "Undo") == alone.undo()
    :reload => tab.reload()
    :sleep => _ = click_if_enabled(tab, css("#nightfall"))
  }
}

test "moves that are shared between two tabs come out as they would in one" {
  set_time_limit(120s)
  (first, second) = (open_muted_tab(), open_tab("/"))
  var alone = Play(sites.tour[0], []), rng = random.new(each(0..5))
  for _ in 0..40 {
    tab = if rng.below(2) == 0 { first } else { second }
    if is_night_in(tab) {
      tab.click("Skip ahead")
      tab.click("Back to daylight")
    }

    take_step(tab, edit alone, draw_step(edit rng))
    expected = [0, 1].map(pitch => Text(alone.camp.tents.get(pitch)?.name else "not pitched"))
    for shown in [first, second] { expect is_night_in(shown) or names(shown) == expected }
  }
}
