fn drawn(size: (Int, Int), layers: [Layer]) -> List<Text> {
  var frame = Frame.new(size)
  draw(edit frame, layers)
  frame.text().lines().map(line => "{line.trim_end()}")
}

const corners: List<Point> = [
  Point { tick: 0, price: 180 },
  Point { tick: closing_bell, price: 220 },
]

test "the day runs from left to right, and prices from the bottom up" {
  expect drawn((7, 2), [Layer { points: corners, style: look.plain }]) == ["220   ⠈", "180 ⡀"]
}

test "a later layer covers an earlier one" {
  marks = Layer { points: [corners[0]], style: look.plain, symbol: 'x' }
  expect drawn((7, 2), [Layer { points: corners, style: look.plain }, marks])
    == ["220   ⠈", "180 x"]
}

test "a flat day is drawn across the middle" {
  expect drawn((5, 3), market(Floor { opening_price: 200 })) == ["210", "    ⠂", "190"]
}
