test "the list is in order with no repeats, which the searches rely on" {
  for i in 1..all().size { expect all()[i - 1] < all()[i] }
}

test "every word can be typed and found" {
  for word in all() {
    expect word.size >= shortest and tidy(word) == word and is_listed(word)
  }
}

test "only whole words are listed" {
  expect is_listed("TENT") and is_listed("TENTS")
  for other in ["", "TE", "TENTX", "tent", "AAA", "ZZZZ"] { expect not is_listed(other) }
}

test "words are found by how they start" {
  expect starting_with("YUR") == ["YURT", "YURTS"]
  expect starting_with("ZZ").is_empty()
  expect starting_with("").size == all().size
}

expect tidy(" Guy-ropé 2!") == "GUYROP"
expect tidy("washrooms") == "WASHROOM"

test "ADMIT and CATER are listed, with their forms that fit" {
  for word in ["ADMIT", "ADMITS", "ADMITTED", "CATER", "CATERS", "CATERED", "CATERING"] {
    expect is_listed(word)
  }
}
