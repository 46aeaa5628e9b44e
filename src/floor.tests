import ./book { Order }
import ./trading { Sacks }

fn Floor.trade(edit self, trader: Trader, side: Side, sacks: Sacks) {
  @exchange.submit(
    Order { trader: :tariq, side: side.opposite(), price: 200, sacks },
    :waits,
    @tick,
  )
  @exchange.submit(Order { trader, side, price: 200, sacks }, :lapses, @tick)
}

test "pressure is what customers lately bought, less what they sold" {
  var floor = Floor { opening_price: 200 }
  floor.trade(:hana, :buy, 7)
  floor.tick = flow_ticks
  floor.trade(:jomo, :sell, 2)
  floor.trade(:lena, :buy, 9)
  expect floor.pressure() == 5

  floor.tick += 1
  expect floor.pressure() == -2
}

test "a bulletin moves the guide price and starts the count again" {
  var floor = Floor { opening_price: 200 }
  floor.trade(:hana, :buy, 7)
  floor.tick = 1
  floor.announce("Hail", 212)
  expect floor.guide() == 212 and floor.bulletins[0].change == 12
  expect floor.pressure() == 0
}

test "a starred customer's sacks count only if they took them, and only while the run does" {
  var floor = Floor { opening_price: 200, stars: [:hana, :tariq] }
  floor.trade(:hana, :buy, 7)
  floor.tick = flow_ticks
  floor.trade(:hana, :sell, 2)
  floor.trade(:jomo, :sell, 4)
  expect (floor.starred_flow(:buy), floor.starred_flow(:sell)) == (7, 2)
  expect floor.pressure() == 1 and floor.starred_pressure() == 5

  floor.tick += 1
  expect floor.starred_pressure() == -2
  floor.announce("Hail", 212)
  expect floor.starred_pressure() == 0
}
