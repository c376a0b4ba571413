import random
import ./sites

const garden = sites.tour[0].ground

test "a quiet night sets a par of its ropes, and no other night sets any" {
  made: List<Move> = [:pitch(1, "HECTIC"), :pitch(0, "DATED")]
  expect set_by(garden, made) == Par { ropes: 11, moves: made }
  expect set_by(garden, []) is none and set_by(garden, made[..1]) is none
  expect set_by(garden, [:pitch(0, "SLEEP"), :pitch(1, "HOME")]) is none
}

test "a par is borne out by just its own number of ropes" {
  ropes = each(-1, 0, 10, 11, 12, 17)
  par = Par { ropes, moves: [:pitch(1, "HECTIC"), :pitch(0, "DATED")] }
  expect par.is_borne_out(garden) == (ropes == 11)
}

test "a name that has gone is kept if a later tent relied on it" {
  needed: List<Move> = [:pitch(1, "NIGHT"), :pitch(0, "ADEPT"), :pitch(1, "HUNG")]
  tried: List<Move> = [:pitch(0, "SLEEP"), :strike_all, :pitch(7, "HUT"), :pitch(0, "CAT")]
  expect set_by(garden, tried + needed) == Par { ropes: 9, moves: needed }
  expect set_by(garden, needed[1..]) is none and set_by(garden, [needed[2], needed[1]]) is none
}

test "a long afternoon's moves come down to a few" {
  names: List<Text> = ["SLEEP", "DREAM", "HUT", "MIST", "NIGHT", "ADEPT", "LUNCH", "HERO"]
  var rng = random.new(each(0..5)), made = List<Move>()
  while made.size < 1000 or set_by(garden, made) is none {
    made.push(:pitch(rng.below(2), names[rng.below(names.size)]))
  }

  par = set_by(garden, made) else panic("the loop ends on a quiet night")
  expect par.is_borne_out(garden) and par.moves.size <= 6
}
