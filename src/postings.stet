// The prices that you quoted in the course of a day. The review needs them to tell a race that you
// lost from one that you'd already won.
import ./trading { Price, Side, Tick }

// Your two prices from one moment until the next posting, whether or not you're pulled out. A key
// comes after its tick's bulletin, and `trades_before` places it among the ledger's trades.
pub data Posting { tick: Tick, trades_before: Size, bid: Price, ask: Price }

pub fn Posting.price(self, side: Side) -> Price {
  if side is :buy { @bid } else { @ask }
}

// Your price on one side when the ledger's trade with this number was made.
pub fn price_at(postings: [Posting], side: Side, number: Size) -> Price {
  latest = postings.last_where(posting => posting.trades_before <= number)
    else panic("you have prices from the opening bell")
  latest.price(side)
}

// Whether your price on one side was right by `guide` at any moment from the start of tick `since`
// to the ledger's trade number `until`.
pub fn was_ever_right(
  postings: [Posting],
  side: Side,
  guide: Price,
  since: Tick,
  until: Size,
) -> Bool {
  for posting in reverse postings {
    if posting.trades_before > until { continue }
    if side.accepts(posting.price(side), guide) { return true }
    if posting.tick < since { break }
  }

  false
}
