// What a customer does who has heard the news early.
import ./book { Book, Order }
import ./exchange { Exchange }
import ./trading { Price, Sacks, Side, Tick, Trader, gain }

// An insider wants at least this much on each sack.
const min_gain = 2

pub spec fn has_bargain(book: Book, worth: Price) -> Bool {
  any entry in book.entries {
    gain(entry.order.side.opposite(), entry.order.price, worth) >= 2
  }
}

// Takes up to so many sacks from quotes that are wrong by the insider's knowledge.
pub fn pick_off(edit exchange: Exchange, insider: Trader, worth: Price, sacks: Sacks, tick: Tick) {
  require insider.is_customer() and min_gain < worth <= 999 - min_gain

  spec before = old exchange.ledger.trades

  claim (old exchange.ledger.trades).is_prefix_of(exchange.ledger.trades)

  // **An informed trader takes only a quote that their knowledge makes worth taking.**
  claim every i in before.size..exchange.ledger.trades.size {
    trade = exchange.ledger.trades[i]
    trade.taker == insider
      and trade.tick == tick
      and gain(trade.taker_side, trade.price, worth) >= 2
  }

  // They leave no order behind, so a look that finds nothing can't be seen.
  claim before Exchange.submit(_, order, remainder, _) {
    order.trader == insider and remainder is :lapses and gain(order.side, order.price, worth) >= 2
  }

  claim if exchange.ledger.trades.size == before.size { identical(exchange, old exchange) }

  claim exchange.book.has_nothing_new(:you, old exchange.book)

  // And they don't pass one up.
  claim (exchange.ledger.trades.size > before.size) == has_bargain(old exchange.book, worth)

  is_cheap = exchange.book.entries.any(
    entry => entry.order.side is :sell and entry.order.price <= worth - min_gain
  )
  side: Side = if is_cheap { :buy } else { :sell }
  exchange.submit(
    Order { trader: insider, side, price: worth - side.sign * min_gain, sacks },
    :lapses,
    tick,
  )
}
