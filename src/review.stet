// What you learn after the bell: where each coin of your profit came from, and who picked you off.
import ./insider { gain }
import ./ledger { Ledger }
import ./news { News }
import ./trading { Price, Trade, Trader }

// Who was on the other side of one of your trades.
pub type Company = customer | insider | rival

// One of your trades. Its profit has two parts: the `edge` is what it made by what the other side
// knew at the time, and the `drift` is what later news did to those sacks.
pub data Deal {
  trade: Trade,
  other: Trader,
  company: Company,
  worth: Price,
  edge: Int,
  drift: Int,
  is_pick_off: Bool,
}

pub fn Deal.profit(self) -> Int { @edge + @drift }

pub data Review { news: News, deals: List<Deal> }

pub fn Review.new(ledger: Ledger, news: News) -> Review {
  // **Every coin traces back to a trade.** The review lists all your trades, and they add up.
  claim result.deals.map(deal => deal.trade)
    == ledger.trades.filter(trade => trade.taker is :you or trade.maker is :you)
  claim every deal in result.deals {
    deal.edge + deal.drift == deal.trade.profit(:you, news.true_value())
  }

  claim result.deals.sum(deal => deal.edge + deal.drift) == ledger.profit(:you, news.true_value())

  claim every deal in result.deals {
    deal.is_pick_off == was_pick_off(deal.trade, news)
      and (not deal.is_pick_off or (deal.other == deal.trade.taker and deal.edge < 0))
  }

  // What a pick-off cost you is what it gained them, by their tip or else by the guide price.
  claim every deal in result.deals {
    not deal.is_pick_off or -deal.edge == takers_gain(deal.trade, news)
  }

  var deals = List<Deal>()
  for at, trade in ledger.trades {
    invariant deals.sum(deal => deal.edge + deal.drift)
      == ledger.trades[..at].sum(each => each.profit(:you, news.true_value()))

    if trade.taker is :you or trade.maker is :you { deals.push(explain(trade, news)) }
  }

  Review { news, deals }
}

// Whether an insider took a quote of yours that was wrong by their tip, or a rival took one that
// was wrong by the guide price. Either way, it also has to be wrong by the latest story to have
// leaked.
pub spec fn was_pick_off(trade: Trade, news: News) -> Bool {
  if trade.maker != :you or trade.taker is :you { return false }
  if gain(trade.taker_side, trade.price, news.worth_at(trade.tick)) <= 0 { return false }
  match news.tip(trade.taker, trade.tick) {
    some(worth) => gain(trade.taker_side, trade.price, worth) > 0
    none => trade.taker.role is :stall
      and gain(trade.taker_side, trade.price, news.guide_at(trade.tick)) > 0
  }
}

pub spec fn takers_gain(trade: Trade, news: News) -> Int {
  worth = news.tip(trade.taker, trade.tick) else news.guide_at(trade.tick)
  Int(trade.sacks) * gain(trade.taker_side, trade.price, worth)
}

fn explain(trade: Trade, news: News) -> Deal {
  other = if trade.taker is :you { trade.maker } else { trade.taker }
  tip = news.tip(other, trade.tick)
  worth = tip else news.guide_at(trade.tick)
  company: Company = if tip is not none {
    :insider
  } else if other.role is :stall {
    :rival
  } else {
    :customer
  }

  edge = trade.profit(:you, worth)
  drift = trade.sacks_to(:you) * (Int(news.true_value()) - worth)

  // To pick you off, an insider or a rival has to take a quote of yours that they know is wrong.
  // And it has to be really wrong: if you leaned toward a secret and were right, the joke is on
  // them.
  is_pick_off = company != :customer
    and trade.maker is :you
    and edge < 0
    and trade.profit(:you, news.worth_at(trade.tick)) < 0
  Deal { trade, other, company, worth, edge, drift, is_pick_off }
}

// Your profit, by where it came from.
pub data Sources { customers: Int = 0, insiders: Int = 0, rivals: Int = 0, drift: Int = 0 }

pub fn Review.sources(self) -> Sources {
  claim result.customers + result.insiders + result.rivals + result.drift
    == @deals.sum(deal => deal.edge + deal.drift)

  var sources = Sources {}
  for deal in @deals {
    match deal.company {
      :customer => sources.customers += deal.edge
      :insider => sources.insiders += deal.edge
      :rival => sources.rivals += deal.edge
    }

    sources.drift += deal.drift
  }

  sources
}

pub data Culprit { trader: Trader, sacks: Int = 0, loss: Int = 0 }

pub spec fn sacks_lost_to(trader: Trader, deals: [Deal]) -> Int {
  deals.sum(deal => if deal.is_pick_off and deal.other == trader {
    Int(deal.trade.sacks)
  } else {
    0
  })
}

pub spec fn coins_lost_to(trader: Trader, deals: [Deal]) -> Int {
  deals.sum(deal => if deal.is_pick_off and deal.other == trader { -deal.edge } else { 0 })
}

// Those who picked you off, the costliest first.
pub fn Review.culprits(self) -> List<Culprit> {
  claim every deal in @deals {
    not deal.is_pick_off or result.any(culprit => culprit.trader == deal.other)
  }

  // Nobody else is named, and nobody is blamed for more or less than they took.
  claim every culprit in result {
    culprit.sacks > 0
      and culprit.sacks == sacks_lost_to(culprit.trader, @deals)
      and culprit.loss == coins_lost_to(culprit.trader, @deals)
  }

  var culprits = Map<Trader, Culprit>()
  for at, deal in @deals {
    invariant every done in @deals[..at] { not done.is_pick_off or culprits.has(done.other) }
    invariant every trader: Trader {
      named = culprits.get(trader) else Culprit { trader }
      named.trader == trader
        and (named.sacks > 0) == culprits.has(trader)
        and named.sacks == sacks_lost_to(trader, @deals[..at])
        and named.loss == coins_lost_to(trader, @deals[..at])
    }

    if not deal.is_pick_off { continue }
    edit culprit = culprits.get_or_insert(deal.other, Culprit { trader: deal.other })
    culprit.sacks += deal.trade.sacks
    culprit.loss -= deal.edge
  }

  culprits.values().sorted_by(culprit => -culprit.loss)
}
