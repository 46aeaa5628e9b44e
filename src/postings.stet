// The prices that you quoted in the course of a day. The review needs them to tell a race that you
// lost from one that you'd already won.
import ./insider { gain }
import ./trading { Price, Side, Tick }

// Your two prices from one moment until the next posting, whether or not you're pulled out. A key
// comes after its tick's bulletin, and `trades_before` places it among the ledger's trades.
pub data Posting { tick: Tick, trades_before: Size, bid: Price, ask: Price }

pub fn Posting.price(self, side: Side) -> Price {
  if side is :buy { @bid } else { @ask }
}

// Whether a posting stood at any moment from the start of tick `since` to the ledger's trade number
// `until`: it came before that trade, and nothing had replaced it before that tick.
spec fn stood_between(postings: [Posting], at: Int, since: Tick, until: Size) -> Bool {
  0 <= at < postings.size
    and postings[at].trades_before <= until
    and every later in at + 1..postings.size {
      postings[later].trades_before > until or postings[later].tick >= since
    }
}

// Whether at every such moment, anyone who took your price on this side would gain by `guide`.
pub spec fn stayed_wrong(
  postings: [Posting],
  side: Side,
  guide: Price,
  since: Tick,
  until: Size,
) -> Bool {
  every at, posting in postings {
    if stood_between(postings, at, since, until) {
      gain(side.opposite(), posting.price(side), guide) > 0
    }
  }
}

// Whether the last posting before the ledger's trade with this number was right by `guide`.
pub spec fn was_right_at(postings: [Posting], side: Side, guide: Price, number: Size) -> Bool {
  any at, posting in postings {
    posting.trades_before <= number
      and (every later in at + 1..postings.size { postings[later].trades_before > number })
      and gain(side.opposite(), posting.price(side), guide) <= 0
  }
}

// Your price on one side when the ledger's trade with this number was made.
pub fn price_at(postings: [Posting], side: Side, number: Size) -> Price {
  claim every guide: Price {
    side.accepts(result, guide) == was_right_at(postings, side, guide, number)
  }

  latest = postings.last_where(posting => posting.trades_before <= number)
    else panic("you have prices from the opening bell")
  latest.price(side)
}

// Whether your price on one side was right by `guide` at any moment from the start of tick `since`
// to the ledger's trade number `until`.
pub fn was_ever_right(
  postings: [Posting],
  side: Side,
  guide: Price,
  since: Tick,
  until: Size,
) -> Bool {
  claim result == not stayed_wrong(postings, side, guide, since, until)

  for posting in reverse postings {
    if posting.trades_before > until { continue }
    if side.accepts(posting.price(side), guide) { return true }
    if posting.tick < since { break }
  }

  false
}
