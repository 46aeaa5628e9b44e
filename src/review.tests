import ./testing/samples { hail_and_rain, review_of }
import ./trading { Sacks, Side, Tick }

// A few trades on the day of the hail and the rain.
pub fn sample_review() -> Review {
  trades: List<(Tick, Trader, Side, Sacks, Price, Trader)> = [
    (5, :hana, :sell, 4, 197, :you),
    (12, :hana, :buy, 3, 203, :you),
    (13, :hana, :buy, 2, 204, :lena),
    (14, :noor, :buy, 1, 203, :you),
    (15, :hana, :buy, 1, 205, :you),
    (21, :lena, :buy, 5, 203, :you),
    (22, :noor, :buy, 1, 203, :you),
    (23, :you, :buy, 2, 218, :mirza),
  ]

  var ledger = Ledger.new()
  for (tick, taker, taker_side, sacks, price, maker) in trades {
    ledger.record(Trade { tick, taker, maker, taker_side, price, sacks })
  }

  review_of(ledger.trades, hail_and_rain())
}

test "each trade is judged by what the other side knew" {
  review = sample_review()
  expect review.deals.map(deal => deal.edge) == [12, -36, 3, -10, -60, -12, -6]
  expect review.deals.map(deal => deal.profit()) == [52, -21, -7, -5, -35, -7, -16]
  expect review.sources() == Sources { customers: 3, insiders: -46, rivals: -66, drift: 70 }
}
