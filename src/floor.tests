import ./testing/samples { make_trade }

test "pressure is what customers lately bought, less what they sold" {
  var floor = Floor { opening_price: 200 }
  make_trade(edit floor, :hana, :buy, 7)
  floor.tick = flow_ticks
  make_trade(edit floor, :jomo, :sell, 2)
  make_trade(edit floor, :lena, :buy, 9)
  expect floor.pressure() == 5

  floor.tick += 1
  expect floor.pressure() == -2
}

test "a bulletin moves the guide price and starts the count again" {
  var floor = Floor { opening_price: 200 }
  make_trade(edit floor, :hana, :buy, 7)
  floor.tick = 1
  floor.announce("Hail", 212)
  expect floor.guide() == 212 and floor.bulletins[0].change == 12
  expect floor.pressure() == 0
}

test "a starred customer's sacks count only if they took them, and only while the run does" {
  var floor = Floor { opening_price: 200, stars: [:hana, :tariq] }
  make_trade(edit floor, :hana, :buy, 7)
  floor.tick = flow_ticks
  make_trade(edit floor, :hana, :sell, 2)
  make_trade(edit floor, :jomo, :sell, 4)
  expect (floor.starred_flow(:buy), floor.starred_flow(:sell)) == (7, 2)
  expect floor.pressure() == 1 and floor.starred_pressure() == 5

  floor.tick += 1
  expect floor.starred_pressure() == -2
  floor.announce("Hail", 212)
  expect floor.starred_pressure() == 0
}
