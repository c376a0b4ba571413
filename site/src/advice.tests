import ./camp { Camp }
import ./sites

fn said(pitch: Int, name: Str) -> Text {
  land = sites.tour[0].ground
  about(Camp(land).attempt(pitch, name), land, pitch, []).text
}

expect said(0, "SLEEP") == "SLEEP stands, and every path is clear."
expect said(0, "ADMIT").starts_with("ADMIT stands") and said(1, "CATER").starts_with("CATER stands")

expect about_paths("HUT", ["Ada", "Bo", "Dev"]).text
  == "HUT stands, but Ada, Bo and Dev would trip."

expect said(0, "SL") == "Keep going. A name has 3 to 8 letters."
expect said(0, "SLEE") == "SLEE isn't in the word list, but it starts a word that is."
expect said(0, "SLT") == "Nothing in the word list starts with SLT."
expect said(0, "FOX") == "There's no F peg on this site."
expect said(0, "MOON") == "Every O peg already holds a rope."

test "the side that needs a peg is the one away from them all" {
  for (x, y, side) in [(4, 0, "west"), (-4, 0, "east"), (0, 4, "north"), (4, -4, "south-west")] {
    pegs = [
      Point { x, y },
      Point { x: x + y / 2, y: y - x / 2 },
      Point { x: x - y / 2, y: y + x / 2 },
    ]
    expect open_side(pegs, Point { x: 0, y: 0 }) == side
  }
}
