import test_tabs { css, open_tab }

with test_tabs

test "the first site shows its pitches and its pegs" {
  tab = open_tab("/")
  expect tab.texts(css(".pitch")) == ["Ada", "Bo"]
  expect tab.texts(css(".peg")).join("") == "WDEMURLDGANLEOHISACSYWTCPNELTB"
}
