import ./geometry { Point }

test "an outline goes round the outside, and leaves out the points within" {
  corners = [Point { x: 4, y: 4 }, Point { x: 2, y: 1 }, Point { x: 0, y: 0 }, Point { x: 4, y: 0 }]
  expect outline(corners) == "0 0 120 0 120 120"
  expect outline([]) == ""
}
