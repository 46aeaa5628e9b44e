import ./day { Day }
import ./stall { Command }
import ./testing/samples { hail_and_rain, review_of }
import ./testing/script { news_of, once_through, play }
import ./trading { Sacks, Side, Tick }

// A few trades on the day of the hail and the rain.
fn sample_review() -> Review {
  trades: List<(Tick, Trader, Side, Sacks, Price, Trader)> = [
    (5, :hana, :sell, 4, 197, :you),
    (12, :hana, :buy, 3, 203, :you),
    (13, :hana, :buy, 2, 204, :lena),
    (14, :noor, :buy, 1, 203, :you),
    (15, :hana, :buy, 1, 205, :you),
    (21, :lena, :buy, 5, 203, :you),
    (22, :noor, :buy, 1, 203, :you),
    (23, :you, :buy, 2, 218, :mirza),
  ]

  var ledger = Ledger.new()
  for (tick, taker, taker_side, sacks, price, maker) in trades {
    ledger.record(Trade { tick, taker, maker, taker_side, price, sacks })
  }

  review_of(ledger.trades, hail_and_rain())
}

test "each trade is judged by what the other side knew" {
  review = sample_review()
  expect review.deals.map(deal => deal.edge) == [12, -36, 3, -10, -60, -12, -6]
  expect review.deals.map(deal => deal.profit()) == [52, -21, -7, -5, -35, -7, -16]
  expect review.sources() == Sources { customers: 3, insiders: -46, rivals: -66, drift: 70 }
}

test "insiders and rivals picked you off, even in your own haste, but lucky customers didn't" {
  expect sample_review().culprits() == [
    Culprit { trader: :lena, reason: :was_quicker, sacks: 5, loss: 60 },
    Culprit { trader: :hana, reason: :heard_early, sacks: 4, loss: 46 },
    Culprit { trader: :mirza, reason: :your_slip, sacks: 2, loss: 6 },
  ]
}

test "a rival who sells into your bid while you're rightly leaning up hasn't picked you off" {
  var ledger = Ledger.new()
  tick = each(9, 10)
  ledger.record(Trade { tick, taker: :mirza, maker: :you, taker_side: :sell, price: 205, sacks: 2 })
  review = review_of(ledger.trades, hail_and_rain())
  expect review.deals[0].edge == -10 and review.culprits().is_empty() == (tick == 10)
}

test "over a real day, the insiders who are named took all that insiders took" (
  seed: u32,
  commands: List<Command>,
) {
  day = play(Day.new(seed), once_through(commands))
  review = Review.new(day.floor.exchange.ledger, news_of(day), day.postings)
  named = review.culprits().filter(culprit => culprit.trader.role != :stall)
  expect named.sum(culprit => culprit.loss) == -review.sources().insiders
}

// At tick 12, the guide price is 200 and the story that hasn't broken says 215.
test "a rival has picked you off only if your quote was wrong by both prices, if just by a coin" {
  (taker_side, price, is_blamed) = each(
    (Side.buy, 199, true),
    (Side.buy, 200, false),
    (Side.sell, 215, false),
    (Side.sell, 216, true),
  )

  var ledger = Ledger.new()
  ledger.record(Trade { tick: 12, taker: :okoro, maker: :you, taker_side, price, sacks: 1 })
  expect review_of(ledger.trades, hail_and_rain()).deals[0].is_pick_off() == is_blamed
}

// The bulletin in tick 20 moves the guide price from 200 to 215. In tick 25 Lena buys from you at
// 210, which is the ledger's second trade. Each case lists your selling prices in between.
test "it's your slip if your price was right at any moment from the bulletin to the trade" {
  (asks, reason) = each(
    ([(20, 0, 215), (22, 1, 210)], Reason.your_slip),
    ([(20, 0, 214), (22, 1, 210)], Reason.was_quicker),
    ([(15, 0, 218), (20, 0, 210)], Reason.your_slip),
    ([(15, 0, 218), (19, 0, 210)], Reason.was_quicker),
    ([(25, 1, 218), (25, 1, 210)], Reason.your_slip),
    ([(22, 1, 210), (25, 2, 218)], Reason.was_quicker),
  )

  var ledger = Ledger.new()
  trade = Trade { tick: 25, taker: :lena, maker: :you, taker_side: :buy, price: 210, sacks: 1 }
  ledger.record(Trade { ..trade, tick: 21, maker: :okoro })
  ledger.record(trade)
  postings = ([(0, 0, 203)] + asks[..]).map(((tick, trades_before, ask)) => Posting {
    tick,
    trades_before,
    bid: ask - 6,
    ask,
  })

  expect Review.new(ledger, hail_and_rain(), postings).deals[0].pick_off == reason
}
