// What you learn after the bell: where each coin of your profit came from, and who picked you off.
import ./insider { gain }
import ./ledger { Ledger }
import ./news { News }
import ./postings { Posting, price_at, stayed_wrong, was_ever_right, was_right_at }
import ./trading { Price, Side, Trade, Trader }

// Who was on the other side of one of your trades.
pub type Company = customer | insider | rival

// Why someone could pick you off.
pub type Reason = heard_early | was_quicker | your_slip

// How long the race to answer a bulletin lasts.
const race_ticks = 20

// One of your trades. Its profit has two parts: the `edge` is what it made by what the other side
// knew at the time, and the `drift` is what later news did to those sacks.
pub data Deal {
  // Its position in the ledger.
  number: Size,
  trade: Trade,
  other: Trader,
  company: Company,
  worth: Price,
  edge: Int,
  drift: Int,
  pick_off: Reason?,
}

pub fn Deal.is_pick_off(self) -> Bool { @pick_off is not none }

pub fn Deal.profit(self) -> Int { @edge + @drift }

pub data Review { news: News, deals: List<Deal> }

pub fn Review.new(ledger: Ledger, news: News, postings: [Posting]) -> Review {
  // **Every coin traces back to a trade.** The review lists all your trades, and they add up.
  claim result.deals.map(deal => deal.trade)
    == ledger.trades.filter(trade => trade.taker is :you or trade.maker is :you)
  claim every deal in result.deals { ledger.trades.get(deal.number) == deal.trade }
  claim every at in 1..result.deals.size { result.deals[at - 1].number < result.deals[at].number }
  claim every deal in result.deals {
    deal.edge + deal.drift == deal.trade.profit(:you, news.true_value())
  }

  claim result.deals.sum(deal => deal.edge + deal.drift) == ledger.profit(:you, news.true_value())

  claim every deal in result.deals {
    deal.is_pick_off() == was_pick_off(deal.trade, news)
      and (not deal.is_pick_off() or (deal.other == other_in(deal.trade) and deal.edge < 0))
  }

  // What a pick-off cost you is what it gained them, by their tip or else by the guide price.
  claim every deal in result.deals {
    not deal.is_pick_off() or -deal.edge == others_gain(deal.trade, news)
  }

  claim every deal in result.deals {
    if deal.pick_off is some(reason) { is_reason_for(reason, deal, news, postings) }
  }

  // **Nobody "was quicker" unless a bulletin had just made your quote wrong.**
  claim every deal in result.deals {
    if deal.pick_off is some(:was_quicker) { was_just_made_wrong(deal, news, postings) }
  }

  // **Nobody "was quicker" if you'd had that side's price right since the bulletin.**
  claim every deal in result.deals {
    if deal.pick_off is some(:was_quicker) and news.latest_at(deal.trade.tick) is some(story) {
      stayed_wrong(postings, your_side(deal.trade), story.value, story.breaks_at, deal.number)
    }
  }

  var deals = List<Deal>()
  for at, trade in ledger.trades {
    invariant every deal in deals { deal.number < at }
    invariant deals.sum(deal => deal.edge + deal.drift)
      == ledger.trades[..at].sum(each => each.profit(:you, news.true_value()))

    if trade.taker is :you or trade.maker is :you { deals.push(explain(trade, at, news, postings)) }
  }

  Review { news, deals }
}

pub spec fn other_in(trade: Trade) -> Trader {
  if trade.taker is :you { trade.maker } else { trade.taker }
}

pub spec fn your_side(trade: Trade) -> Side {
  if trade.taker is :you { trade.taker_side } else { trade.taker_side.opposite() }
}

// What each sack gained the other trader, if it was worth so much.
pub spec fn gain_by(trade: Trade, worth: Price) -> Int {
  gain(your_side(trade).opposite(), trade.price, worth)
}

// Whether an insider took a quote of yours that was wrong by their tip, or a rival traded with you
// at a price that was wrong by the guide price, whichever order was waiting. Either way, it also
// has to be wrong by the latest story to have leaked.
pub spec fn was_pick_off(trade: Trade, news: News) -> Bool {
  if (trade.maker is :you) == (trade.taker is :you) { return false }
  if gain_by(trade, news.worth_at(trade.tick)) <= 0 { return false }
  match news.tip(other_in(trade), trade.tick) {
    some(worth) => trade.maker is :you and gain_by(trade, worth) > 0
    none => other_in(trade).role is :stall and gain_by(trade, news.guide_at(trade.tick)) > 0
  }
}

pub spec fn others_gain(trade: Trade, news: News) -> Int {
  worth = news.tip(other_in(trade), trade.tick) else news.guide_at(trade.tick)
  Int(trade.sacks) * gain_by(trade, worth)
}

// An insider heard early. A rival was quicker in the latest bulletin's tick or the next 19, unless
// your price was already wrong before it, or had been right since. Anything else is your slip.
pub spec fn is_reason_for(reason: Reason, deal: Deal, news: News, postings: [Posting]) -> Bool {
  (trade, side) = (deal.trade, your_side(deal.trade))
  has_tip = news.tip(other_in(trade), trade.tick) is not none
  was_race = news.latest_at(trade.tick) is some(story)
    and trade.tick <= story.breaks_at + 19
    and was_right_at(postings, side, news.guide_before(story), deal.number)
    and stayed_wrong(postings, side, story.value, story.breaks_at, deal.number)
  match reason {
    :heard_early => has_tip
    :was_quicker => not has_tip and was_race
    :your_slip => not has_tip and not was_race
  }
}

// Whether a bulletin less than five seconds earlier turned your price from right to wrong.
pub spec fn was_just_made_wrong(deal: Deal, news: News, postings: [Posting]) -> Bool {
  side = your_side(deal.trade)
  any story in news.stories {
    0 <= deal.trade.tick - story.breaks_at < 20
      and was_right_at(postings, side, news.guide_before(story), deal.number)
      and not was_right_at(postings, side, story.value, deal.number)
      and gain_by(deal.trade, story.value) > 0
  }
}

fn explain(trade: Trade, number: Size, news: News, postings: [Posting]) -> Deal {
  other = if trade.taker is :you { trade.maker } else { trade.taker }
  tip = news.tip(other, trade.tick)
  worth = tip else news.guide_at(trade.tick)
  company: Company = if tip is not none {
    :insider
  } else if other.role is :stall {
    :rival
  } else {
    :customer
  }

  edge = trade.profit(:you, worth)
  drift = trade.sacks_to(:you) * (Int(news.true_value()) - worth)

  // To pick you off, an insider has to take a quote of yours that they know is wrong, and a rival
  // only has to trade with you at such a price. And it has to be really wrong: if you leaned toward
  // a secret and were right, the joke is on them.
  is_pick_off = (company is :rival or (company is :insider and trade.maker is :you))
    and edge < 0
    and trade.profit(:you, news.worth_at(trade.tick)) < 0
  pick_off: Reason? = if not is_pick_off {
    none
  } else if company is :insider {
    :heard_early
  } else if lost_race(trade, number, news, postings) {
    :was_quicker
  } else {
    :your_slip
  }

  Deal { number, trade, other, company, worth, edge, drift, pick_off }
}

// Hurrying would have saved you only if the latest bulletin was fresh, your price was right by the
// guide price before it, and you hadn't yet caught up with the new one.
fn lost_race(trade: Trade, number: Size, news: News, postings: [Posting]) -> Bool {
  story = news.latest_at(trade.tick) else return false
  is_fresh = trade.tick - story.breaks_at < race_ticks

  // This goes by your own price, since an order that met a waiting one may have got a better one.
  side = trade.side_of(:you)
  was_right = side.accepts(price_at(postings, side, number), news.guide_before(story))
  is_fresh
    and was_right
    and not was_ever_right(postings, side, story.value, story.breaks_at, number)
}

// Your profit, by where it came from.
pub data Sources { customers: Int = 0, insiders: Int = 0, rivals: Int = 0, drift: Int = 0 }

pub fn Review.sources(self) -> Sources {
  claim result.customers + result.insiders + result.rivals + result.drift
    == @deals.sum(deal => deal.edge + deal.drift)

  var sources = Sources {}
  for deal in @deals {
    match deal.company {
      :customer => sources.customers += deal.edge
      :insider => sources.insiders += deal.edge
      :rival => sources.rivals += deal.edge
    }

    sources.drift += deal.drift
  }

  sources
}
