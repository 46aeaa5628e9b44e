// Trades, news, weeks and reviews that are made to order, for the tests of several modules.
import ../book { Order }
import ../floor { Floor }
import ../ledger { Ledger }
import ../news { News, Story }
import ../postings { Posting }
import ../review { Review }
import ../trading { Price, Sacks, Side, Trade, Trader, all_stalls }
import ../week { Week }

// Makes a trade in the floor's current tick, by sending the maker's order and then the taker's.
pub fn make_trade(
  edit floor: Floor,
  taker: Trader,
  side: Side,
  sacks: Sacks,
  price: Price = 200,
  maker: Trader = :tariq,
) {
  waiting = Order { trader: maker, side: side.opposite(), price, sacks }
  floor.exchange.submit(waiting, :waits, floor.tick)
  floor.exchange.submit(Order { trader: taker, side, price, sacks }, :lapses, floor.tick)
}

// The price opens at 200. Hana hears at tick 10 that it's 215, which breaks at tick 20. At tick 40
// it's 210, to everyone's surprise.
pub fn hail_and_rain() -> News {
  stories: List<Story> = [
    Story { headline: "Hail", value: 215, leaks_at: 10, breaks_at: 20, insiders: [:hana] },
    Story { headline: "Rain", value: 210, leaks_at: 30, breaks_at: 40, insiders: [] },
  ]

  News { opening_price: 200, stories }
}

// What you, Lena, Okoro and Mirza make in one day.
pub type Profits = [Int; 4]

// A sack is worth 200 all day, and nobody hears early.
pub fn quiet_news() -> News {
  story = Story { headline: "Calm", value: 200, leaks_at: 660, breaks_at: 720, insiders: [] }
  News { opening_price: 200, stories: [story] }
}

// Trades that make these profits, when they're settled at 200.
pub fn ledger_making(profits: Profits) -> Ledger {
  var ledger = Ledger.new()
  for at, maker in all_stalls {
    taker_side: Side = if profits[at] > 0 { :buy } else { :sell }
    var left = profits[at].abs()
    while left > 0 {
      sacks = (left / 700).clamp(1, 99)
      gain = min(left, 700)
      ledger.record(Trade { tick: 0, taker: :noor, maker, taker_side, price: 200 + gain, sacks })
      left -= gain * sacks
    }
  }

  ledger
}

// Reviews each trade as if you had been quoting its price since the opening bell.
pub fn review_of(trades: [Trade], news: News) -> Review {
  var ledger = Ledger.new(), postings = List<Posting>()
  for at, trade in trades {
    postings.push(Posting { tick: 0, trades_before: at, bid: trade.price, ask: trade.price })
    ledger.record(trade)
  }

  Review.new(ledger, news, postings)
}

// Week 12, once its first days have made these profits.
pub fn week_after(days: [Profits]) -> Week {
  var week = Week.new(12)
  for profits in days { week.close_day(ledger_making(profits), quiet_news()) }
  week
}
