import ./sites

const garden = sites.tour[0].ground

fn names_after(moves: [Move]) -> List<Text> {
  replay(garden, moves).tents.values().map(tent => tent.name)
}

test "moves are made in order" {
  expect names_after([:pitch(0, "SLEEP"), :pitch(1, "HUT"), :pitch(0, "MIST")]) == ["MIST", "HUT"]
  expect names_after([:pitch(0, "SLEEP"), :pitch(1, "HUT"), :strike(0)]) == ["HUT"]
  expect names_after([:pitch(0, "SLEEP"), :strike_all, :pitch(1, "HUT")]) == ["HUT"]
}

test "moves that make no sense are passed over" {
  expect names_after([:pitch(2, "HUT"), :pitch(-1, "HUT"), :strike(7), :pitch(0, "né")]).is_empty()
}

test "no list of moves panics" (moves: List<Move>) { expect replay(garden, moves).tents.size <= 2 }
