// Your trades after the bell, and where each coin of your profit came from.
import ./blame { Reason, other_in, others_gain }
import ./ledger { Ledger }
import ./news { News }
import ./postings { Posting }
import ./trading { Price, Trade, TradeNumber, Trader }

// Who was on the other side of one of your trades.
pub type Company = customer | insider | rival

// One of your trades. Its profit has two parts: the `edge` is what it made by what the other side
// knew at the time, and the `drift` is what later news did to those sacks.
pub data Deal {
  number: TradeNumber,
  trade: Trade,
  other: Trader,
  company: Company,
  worth: Price,
  edge: Int,
  drift: Int,
  pick_off: Reason?,
}

pub fn Deal.is_pick_off(self) -> Bool { @pick_off is not none }

pub fn Deal.profit(self) -> Int { @edge + @drift }

pub data Review { news: News, deals: List<Deal> }

pub fn Review.new(ledger: Ledger, news: News, postings: [Posting]) -> Review {
  // **Every coin traces back to a trade.** The review lists all your trades, and they add up.
  claim result.deals.map(deal => deal.trade)
    == ledger.trades.filter(trade => trade.taker is :you or trade.maker is :you)
  claim every deal in result.deals { ledger.trades.get(deal.number) == deal.trade }
  claim every at in 1..result.deals.size { result.deals[at - 1].number < result.deals[at].number }
  claim every deal in result.deals {
    deal.edge + deal.drift == deal.trade.profit(:you, news.true_value())
  }

  claim result.deals.sum(deal => deal.edge + deal.drift) == ledger.profit(:you, news.true_value())

  // Each is blamed just as `judge` says, which has the claims about who and why.
  claim every deal in result.deals {
    deal.pick_off == blame.judge(deal.trade, deal.number, news, postings)
  }

  claim every deal in result.deals {
    not deal.is_pick_off() or (deal.other == other_in(deal.trade) and deal.edge < 0)
  }

  // What a pick-off cost you is what it gained them, by their tip or else by the guide price.
  claim every deal in result.deals {
    not deal.is_pick_off() or -deal.edge == others_gain(deal.trade, news)
  }

  var deals = List<Deal>()
  for at, trade in ledger.trades {
    invariant every deal in deals { deal.number < at }
    invariant deals.sum(deal => deal.edge + deal.drift)
      == ledger.trades[..at].sum(each => each.profit(:you, news.true_value()))

    if trade.taker is :you or trade.maker is :you { deals.push(explain(trade, at, news, postings)) }
  }

  Review { news, deals }
}

fn explain(trade: Trade, number: TradeNumber, news: News, postings: [Posting]) -> Deal {
  other = trade.other_than(:you)
  tip = news.tip(other, trade.tick)
  worth = tip else news.guide_at(trade.tick)
  company: Company = if tip is not none {
    :insider
  } else if other.role is :stall {
    :rival
  } else {
    :customer
  }

  edge = trade.profit(:you, worth)
  drift = trade.sacks_to(:you) * (Int(news.true_value()) - worth)
  pick_off = blame.judge(trade, number, news, postings)
  Deal { number, trade, other, company, worth, edge, drift, pick_off }
}

// Your profit, by where it came from.
pub data Sources { customers: Int = 0, insiders: Int = 0, rivals: Int = 0, drift: Int = 0 }

pub fn Review.sources(self) -> Sources {
  claim result.customers + result.insiders + result.rivals + result.drift
    == @deals.sum(deal => deal.edge + deal.drift)

  var sources = Sources {}
  for deal in @deals {
    match deal.company {
      :customer => sources.customers += deal.edge
      :insider => sources.insiders += deal.edge
      :rival => sources.rivals += deal.edge
    }

    sources.drift += deal.drift
  }

  sources
}
