import ./geometry { Coordinate, Line, Point }
import ./ground

// The first tent's center is at (4, 3), and the second's is at (14, 3).
const meadow = ground.read("""
  . . T . . . . E . .
  
  . . . . . . . . . .
     =>=       =<=
  . . . . . . . . . .
  
  N . . . E . T . . N
             @ w
  . . O . . . . . . .
  """)

fn at(x: Coordinate, y: Coordinate) -> Point { Point { x, y } }

test "each letter takes the nearest peg that bears it" {
  var camp = Camp(meadow)
  expect camp.pitch(0, "TEN") and camp.pitch(1, "NET")
  expect camp.tents[0].pegs == [at(4, 0), at(8, 6), at(0, 6)]
  expect camp.tents[1].pegs == [at(18, 6), at(14, 0), at(12, 6)]
  expect camp.is_full()
  expect camp.ropes().size == 6 and camp.ropes()[3] == Line { from: at(14, 3), to: at(18, 6) }
}

test "a repeated letter needs a peg of its own" {
  camp = Camp(meadow)
  expect camp.attempt(0, "TENT").tent.pegs == [at(4, 0), at(8, 6), at(0, 6), at(12, 6)]
  expect camp.attempt(0, "TOOT").flaw == some(:no_peg('O'))
  expect camp.attempt(0, "TOOT").tent.pegs == [at(4, 0), at(4, 8)]
}

test "a rope passes over a taken peg for the next nearest" {
  var camp = Camp(meadow)
  expect camp.pitch(0, "TEEN")
  expect camp.attempt(1, "NET").flaw == some(:no_peg('E'))
  expect camp.attempt(1, "NN").tent.pegs == [at(18, 6)]
}

test "of two pegs that are equally near, the first on the map is taken" {
  tied = Camp(ground.read("A . A\n =>=\nA . A"))
  expect tied.attempt(0, "AAAA").tent.pegs == [at(0, 0), at(4, 0), at(0, 2), at(4, 2)]
}

test "a name has to be a word, and its pegs have to surround the tent" {
  var camp = Camp(meadow)
  expect camp.attempt(0, "TNE").flaw == some(:not_a_word)
  expect camp.attempt(0, "").flaw == some(:not_a_word)
  expect camp.attempt(0, "ONE").flaw == some(:lopsided)
  expect not camp.pitch(0, "ONE") and camp.tents.is_empty()
}

test "a tent that's renamed can use its own pegs again, and keeps its name if the new one fails" {
  var camp = Camp(meadow)
  expect camp.pitch(0, "TEN") and camp.pitch(0, "NOTE")
  expect camp.tents[0].pegs == [at(0, 6), at(4, 8), at(4, 0), at(8, 6)]
  expect not camp.pitch(0, "ONE") and camp.tents[0].name == "NOTE"
}

test "striking a tent frees its pegs" {
  var camp = Camp(meadow)
  expect camp.pitch(0, "TEEN") and not camp.pitch(1, "NET")
  camp.strike(0)
  expect camp.pitch(1, "NET") and not camp.is_full()
}

test "two tents may have the same name" {
  var camp = Camp(meadow)
  expect camp.pitch(0, "TEN") and camp.pitch(1, "TEN")
}

test "the next empty pitch is found by going round" {
  var camp = Camp(meadow)
  expect camp.next_empty(1) == 1
  expect camp.pitch(1, "NET") and camp.next_empty(1) == 0
  expect camp.pitch(0, "TEN") and camp.next_empty(1) == 1
}
