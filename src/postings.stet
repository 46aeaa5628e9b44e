// A record of the prices that you quoted in the course of a day, and of when each of them stood.
import ./trading { Price, Side, Tick, TradeNumber }

// Your two prices from one moment until the next posting, whether or not you're pulled out. A key
// comes after its tick's bulletin, and `trades_before` places it among the ledger's trades.
pub data Posting { tick: Tick, trades_before: Size, bid: Price, ask: Price }

pub fn Posting.price(self, side: Side) -> Price {
  if side is :buy { @bid } else { @ask }
}

// Whether the posting at this position was the last one before a trade.
pub spec fn stood_at(postings: [Posting], at: Int, trade_number: TradeNumber) -> Bool {
  0 <= at < postings.size
    and postings[at].trades_before <= trade_number
    and every later in at + 1..postings.size { postings[later].trades_before > trade_number }
}

// Whether the posting at this position stood at any moment from the start of a tick to a trade: it
// came before that trade, and nothing had replaced it before that tick.
pub spec fn stood_between(
  postings: [Posting],
  at: Int,
  since_tick: Tick,
  until_trade: TradeNumber,
) -> Bool {
  0 <= at < postings.size
    and postings[at].trades_before <= until_trade
    and every later in at + 1..postings.size {
      postings[later].trades_before > until_trade or postings[later].tick >= since_tick
    }
}

// Your price on one side when a trade was made.
pub fn price_at(postings: [Posting], side: Side, trade_number: TradeNumber) -> Price {
  claim any at, _ in postings { stood_at(postings, at, trade_number) }
  claim every at, posting in postings {
    if stood_at(postings, at, trade_number) { result == posting.price(side) }
  }

  latest = postings.last_where(posting => posting.trades_before <= trade_number)
    else panic("you have prices from the opening bell")
  latest.price(side)
}
