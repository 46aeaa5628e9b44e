// Whether one of your trades was a pick-off, and if so, why. The code comes first, and then the
// claims' own words for the same rules, which are kept apart so that one slip can't change both.
import ./news { News }
import ./postings { Posting, price_at, stood_at, stood_between }
import ./trading { Price, Side, Tick, Trade, TradeNumber, Trader, gain }

// Why someone could pick you off.
pub type Reason = heard_early | was_quicker | your_slip

// How long the race to answer a bulletin lasts.
const race_ticks = 20

// Returns none if the trade wasn't a pick-off.
pub fn judge(trade: Trade, number: TradeNumber, news: News, postings: [Posting]) -> Reason? {
  claim (result is not none) == was_pick_off(trade, news)
  claim if result is some(reason) { is_reason_for(reason, trade, number, news, postings) }

  // **Nobody "was quicker" unless a bulletin had just made your quote wrong.**
  claim if result is some(:was_quicker) { was_just_made_wrong(trade, number, news, postings) }

  // **Nobody "was quicker" if you'd had that side's price right since the bulletin.**
  claim if result is some(:was_quicker) and news.latest_at(trade.tick) is some(story) {
    stayed_wrong(postings, your_side(trade), story.value, story.breaks_at, number)
  }

  // The price has to be really wrong. If you leaned toward a secret and were right, the joke is on
  // them.
  if trade.profit(:you, news.worth_at(trade.tick)) >= 0 { return none }

  // An insider has to take a quote of yours that they know is wrong.
  other = trade.other_than(:you)
  if news.tip(other, trade.tick) is some(worth) {
    return if trade.maker is :you and trade.profit(:you, worth) < 0 { :heard_early } else { none }
  }

  // A rival only has to trade with you at such a price, whichever order was waiting.
  if other.is_customer() or trade.profit(:you, news.guide_at(trade.tick)) >= 0 { return none }
  if lost_race(trade, number, news, postings) { :was_quicker } else { :your_slip }
}

// Hurrying would have saved you only if the latest bulletin was fresh, your price was right by the
// guide price before it, and you hadn't yet caught up with the new one.
fn lost_race(trade: Trade, number: TradeNumber, news: News, postings: [Posting]) -> Bool {
  story = news.latest_at(trade.tick) else return false
  is_fresh = trade.tick - story.breaks_at < race_ticks

  // This goes by your own price, since an order that met a waiting one may have got a better one.
  side = trade.side_of(:you)
  was_right = side.accepts(price_at(postings, side, number), news.guide_before(story))
  is_fresh
    and was_right
    and not was_ever_right(postings, side, story.value, story.breaks_at, number)
}

// Whether your price on one side was right by `guide` at any moment from the start of a tick to a
// trade.
fn was_ever_right(
  postings: [Posting],
  side: Side,
  guide: Price,
  since_tick: Tick,
  until_trade: TradeNumber,
) -> Bool {
  claim result == not stayed_wrong(postings, side, guide, since_tick, until_trade)

  for posting in reverse postings {
    if posting.trades_before > until_trade { continue }
    if side.accepts(posting.price(side), guide) { return true }
    if posting.tick < since_tick { break }
  }

  false
}

pub spec fn other_in(trade: Trade) -> Trader {
  if trade.taker is :you { trade.maker } else { trade.taker }
}

spec fn your_side(trade: Trade) -> Side {
  if trade.taker is :you { trade.taker_side } else { trade.taker_side.opposite() }
}

// What each sack gained the other trader, if it was worth so much.
spec fn gain_by(trade: Trade, worth: Price) -> Int {
  gain(your_side(trade).opposite(), trade.price, worth)
}

// Whether an insider took a quote of yours that was wrong by their tip, or a rival traded with you
// at a price that was wrong by the guide price, whichever order was waiting. Either way, it also
// has to be wrong by the latest story to have leaked.
spec fn was_pick_off(trade: Trade, news: News) -> Bool {
  if (trade.maker is :you) == (trade.taker is :you) { return false }
  if gain_by(trade, news.worth_at(trade.tick)) <= 0 { return false }
  match news.tip(other_in(trade), trade.tick) {
    some(worth) => trade.maker is :you and gain_by(trade, worth) > 0
    none => other_in(trade).role is :stall and gain_by(trade, news.guide_at(trade.tick)) > 0
  }
}

// What the trade gained the other trader, by their tip or else by the guide price.
pub spec fn others_gain(trade: Trade, news: News) -> Int {
  worth = news.tip(other_in(trade), trade.tick) else news.guide_at(trade.tick)
  Int(trade.sacks) * gain_by(trade, worth)
}

// An insider heard early. A rival was quicker in the latest bulletin's tick or the next 19, unless
// your price was already wrong before it, or had been right since. Anything else is your slip.
spec fn is_reason_for(
  reason: Reason,
  trade: Trade,
  number: TradeNumber,
  news: News,
  postings: [Posting],
) -> Bool {
  side = your_side(trade)
  has_tip = news.tip(other_in(trade), trade.tick) is not none
  was_race = news.latest_at(trade.tick) is some(story)
    and trade.tick <= story.breaks_at + 19
    and was_right_at(postings, side, news.guide_before(story), number)
    and stayed_wrong(postings, side, story.value, story.breaks_at, number)
  match reason {
    :heard_early => has_tip
    :was_quicker => not has_tip and was_race
    :your_slip => not has_tip and not was_race
  }
}

// Whether a bulletin less than five seconds earlier turned your price from right to wrong.
spec fn was_just_made_wrong(
  trade: Trade,
  number: TradeNumber,
  news: News,
  postings: [Posting],
) -> Bool {
  side = your_side(trade)
  any story in news.stories {
    0 <= trade.tick - story.breaks_at < 20
      and was_right_at(postings, side, news.guide_before(story), number)
      and not was_right_at(postings, side, story.value, number)
      and gain_by(trade, story.value) > 0
  }
}

// Whether at every moment from the start of a tick to a trade, anyone who took your price on this
// side would gain by `guide`.
spec fn stayed_wrong(
  postings: [Posting],
  side: Side,
  guide: Price,
  since_tick: Tick,
  until_trade: TradeNumber,
) -> Bool {
  every at, posting in postings {
    if stood_between(postings, at, since_tick, until_trade) {
      gain(side.opposite(), posting.price(side), guide) > 0
    }
  }
}

// Whether your price on this side was right by `guide` when a trade was made.
spec fn was_right_at(postings: [Posting], side: Side, guide: Price, number: TradeNumber) -> Bool {
  any at, posting in postings {
    stood_at(postings, at, number) and gain(side.opposite(), posting.price(side), guide) <= 0
  }
}
