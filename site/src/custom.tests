const garden = plans.copy_of(sites.tour[0].ground)

test "par is the most ropes that the maker has had on a quiet night" {
  var own = Custom { plan: garden }
  nights: List<(Text, Text, Int?)> = [
    ("SLEEP", "HOME", none), ("SLEEP", "HUT", 8), ("SLEEP", "HERO", 9), ("SLEEP", "HUT", 9),
    ("SLEEP", "DREAM", 9),
  ]
  for (ada, bo, expected) in nights {
    own = own.after_night([:pitch(0, ada), :pitch(1, bo)])
    expect own.site("mine").par == expected
  }
}

test "a received site's par never moves" {
  own = Custom { plan: garden }.after_night([:pitch(0, "SLEEP"), :pitch(1, "HUT")])
  sent = Custom { ..own, is_received: true }
  expect sent.after_night([:pitch(0, "SLEEP"), :pitch(1, "HERO")]) == sent
}

test "a title has 1 to 24 characters, however many bytes they take" {
  for fine in ["x", "x".repeat(24), "⛺".repeat(24), "🌲".repeat(24)] {
    expect Title.of(fine) is not none
  }

  for bad in ["", "  ", "x".repeat(25), "é".repeat(25)] { expect Title.of(bad) is none }
}
