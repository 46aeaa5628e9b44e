import ./stall { Quote, Stall }

// Runs a crowd of two past your stall, with the guide price at 200.
fn floor_after_crowd(quote: Quote, seed: Int) -> Floor {
  var floor = Floor { opening_price: 200 }, rng = random.new(seed), crowd = Crowd.new()
  var yours = Stall.new(:you, quote)
  for tick in 0..700 {
    floor.tick = tick
    yours.tend(edit floor)
    crowd.act([:hana, :noor], edit floor, edit rng)
  }

  floor
}

fn sacks_traded(margin: stall.Margin) -> Int {
  floor = floor_after_crowd(Quote { middle: 200, margin, size: 9 }, 1)
  floor.exchange.ledger.trades.sum(trade => trade.sacks_to(:you).abs())
}

test "the wider the gap, the less business comes" {
  expect sacks_traded(2) > sacks_traded(5) > sacks_traded(8) > 0
  expect sacks_traded(10) == 0
}

test "only the given customers trade, never with themselves, and near a steady guide price" {
  floor = floor_after_crowd(Quote { middle: 200, margin: 4, size: 5 }, each(0..10))
  for trade in floor.exchange.ledger.trades {
    expect trade.taker is :hana | :noor and trade.taker != trade.maker
    expect 191 <= trade.price <= 209
  }
}

// With a guide price of 200 and then 220, a stall tempts them at 9 or 10 coins either side of it.
test "a new order goes as far as 9 coins from the latest guide price, and no further" {
  margin = each(9, 10)
  var floor = Floor { opening_price: 200 }, rng = random.new(1), crowd = Crowd.new()
  floor.announce("Hail", 220)
  var yours = Stall.new(:you, Quote { middle: 220, margin, size: 9 })
  for tick in 0..700 {
    floor.tick = tick
    yours.tend(edit floor)
    crowd.act([:noor], edit floor, edit rng)
  }

  prices = Set.of(floor.exchange.ledger.trades.map(trade => Int(trade.price)))
  expect prices.keys().sorted() == if margin == 9 { [211, 229] } else { List<Int>() }
}
