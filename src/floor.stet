// All that anyone on the trading floor can see. The rivals and the trading screen are given this
// and not the day's news, which is how a secret stays a secret.
import ./exchange { Exchange }
import ./trading { Price, Side, Tick, Trade, Trader }

// A story that has broken. `change` is how far it moved the guide price.
pub data Bulletin { tick: Tick, headline: Text, price: Price, change: Int }

pub data Floor {
  opening_price: Price,
  tick: Tick = 0,
  exchange: Exchange = Exchange.new(),
  bulletins: List<Bulletin> = [],
  // The customers whom yesterday's review named.
  stars: List<Trader> = [],
}

// Whether every trade that had been made earlier is still on record, just as it was.
pub spec fn Floor.keeps_trades_of(self, earlier: Floor) -> Bool {
  earlier.exchange.ledger.trades.is_prefix_of(@exchange.ledger.trades)
}

// Whether there's been no trade since earlier, and nobody has a sack waiting that they hadn't then.
pub spec fn Floor.adds_nothing_to(self, earlier: Floor) -> Bool {
  @exchange.ledger.trades == earlier.exchange.ledger.trades and every trader: Trader {
    @exchange.book.has_nothing_new(trader, earlier.exchange.book)
  }
}

// Whether the cash that fixes each stall's credit, and the stars, are as they were earlier.
pub spec fn Floor.keeps_morning_of(self, earlier: Floor) -> Bool {
  @exchange.opening_cash == earlier.exchange.opening_cash and @stars == earlier.stars
}

// How far back a run of buying or selling is measured.
pub const flow_ticks = 32

// What a sack is worth, going by the news that has broken.
pub fn Floor.guide(self) -> Price { @bulletins.last()?.price else @opening_price }

pub fn Floor.announce(edit self, headline: Str, price: Price) {
  @bulletins.push(Bulletin { tick: @tick, headline, price, change: price - @guide() })
}

// The trades that count toward a run. A bulletin explains whatever came before it, so it starts the
// count again.
fn Floor.recent_trades(self) -> [Trade] {
  since = max(@tick - flow_ticks, @bulletins.last()?.tick else 0)
  trades = @exchange.ledger.trades
  trades[trades.partition_point(trade => trade.tick < since)..]
}

// The sacks that customers have lately bought or sold.
pub fn Floor.flow(self, side: Side) -> Int {
  @recent_trades().sum(trade => if is_customer_taking(trade, side) { trade.sacks } else { 0 })
}

// How many of those sacks starred customers took.
pub fn Floor.starred_flow(self, side: Side) -> Int {
  @recent_trades().sum(trade => if is_customer_taking(trade, side) and @stars.has(trade.taker) {
    trade.sacks
  } else {
    0
  })
}

// Positive in a run of buying, and negative in a run of selling.
pub fn Floor.pressure(self) -> Int { @flow(:buy) - @flow(:sell) }

// The part of the pressure that comes from starred customers.
pub fn Floor.starred_pressure(self) -> Int { @starred_flow(:buy) - @starred_flow(:sell) }

fn is_customer_taking(trade: Trade, side: Side) -> Bool {
  trade.taker.is_customer() and trade.taker_side == side
}
