test "buying at 198 and selling at 203 earns the gap, and what's left is settled" {
  var ledger = Ledger.new()
  ledger.record(Trade {
    tick: 0,
    taker: :amara,
    maker: :you,
    taker_side: :sell,
    price: 198,
    sacks: 5,
  })

  ledger.record(Trade {
    tick: 1,
    taker: :noor,
    maker: :you,
    taker_side: :buy,
    price: 203,
    sacks: 3,
  })

  expect ledger.account(:you) == Account { coins: -381, sacks: 2 }
  expect ledger.account(:amara) == Account { coins: 990, sacks: -5 }
  expect ledger.account(:lena) == Account {}
  expect ledger.profit(:you, 198) == 15
  expect ledger.profit(:you, 180) == -21
}

test "all the profits add up to nothing" (trades: List<Trade>, value: Price) {
  var ledger = Ledger.new()
  for trade in trades { ledger.record(trade) }
  expect Trader.all.sum(trader => ledger.profit(trader, value)) == 0
}
