import random
import test_tabs { css }
import ./helpers/browsers { open_muted_tab }
import ./helpers/clicking { copy_site, night_result, pitch_for }
import ./helpers/reading { names, par_line, title }
import ./sites

const garden = sites.tour[0].ground

test "a quiet night sets a par of its ropes, and no other night sets any" {
  made: List<Move> = [:pitch(1, "HECTIC"), :pitch(0, "DATED")]
  expect set_by(garden, made) == Solution { ropes: 11, moves: made }
  expect set_by(garden, []) is none and set_by(garden, made[..1]) is none
  expect set_by(garden, [:pitch(0, "SLEEP"), :pitch(1, "HOME")]) is none
}

test "a par is borne out by just its own number of ropes" {
  ropes = each(-1, 0, 10, 11, 12, 17)
  par = Solution { ropes, moves: [:pitch(1, "HECTIC"), :pitch(0, "DATED")] }
  expect par.is_borne_out(garden) == (ropes == 11)
}

test "a name that has gone is kept if a later tent relied on it" {
  needed: List<Move> = [:pitch(1, "NIGHT"), :pitch(0, "ADEPT"), :pitch(1, "HUNG")]
  tried: List<Move> = [:pitch(0, "SLEEP"), :strike_all, :pitch(7, "HUT"), :pitch(0, "CAT")]
  expect set_by(garden, tried + needed) == Solution { ropes: 9, moves: needed }
  expect set_by(garden, needed[1..]) is none and set_by(garden, [needed[2], needed[1]]) is none
}

test "a long afternoon's moves come down to a few" {
  names: List<Text> = ["SLEEP", "DREAM", "HUT", "MIST", "NIGHT", "ADEPT", "LUNCH", "HERO"]
  var rng = random.new(each(0..5)), made = List<Move>()
  while made.size < 1000 or set_by(garden, made) is none {
    made.push(:pitch(rng.below(2), names[rng.below(names.size)]))
  }

  par = set_by(garden, made) else panic("the loop ends on a quiet night")
  expect par.is_borne_out(garden) and par.moves.size <= 6
}

test "a copy has no par until a quiet night, and then has the most ropes of any" with test_tabs {
  tab = open_muted_tab()
  pegs = tab.texts(css(".peg"))
  copy_site(tab, "Back Garden")
  tab.click("Play")
  expect title(tab) == "My site" and tab.texts(css(".peg")) == pegs
  expect par_line(tab).starts_with("No par") and tab.is_visible("No par yet")
  pitch_for(tab, "Ada", "sleep")
  pitch_for(tab, "Bo", "home")
  expect night_result(tab) == ("0", "0 of 3 stars") and par_line(tab).starts_with("No par")
  for (name, score, stars, par) in [
    ("hut", "280", 3, 8), ("hero", "290", 3, 9), ("hut", "280", 2, 9),
  ] {
    pitch_for(tab, "Bo", name)
    expect night_result(tab) == (score, "{stars} of 3 stars") and par_line(tab) == "Par {par}"
    expect tab.is_visible("{par} and no trips for ★★★")
  }

  tab.reload()
  expect title(tab) == "My site" and names(tab) == ["SLEEP", "HUT"] and par_line(tab) == "Par 9"
}
