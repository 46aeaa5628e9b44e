// One day's trading, from the opening bell to the closing one. A seed, what earlier days left to it
// and your commands decide all of it.
part proofs/secret

import random { Rng }
import ./cash { Cash }
import ./customers { Crowd }
import ./exchange { Exchange }
import ./floor { Floor }
import ./insider
import ./news { News, closing_bell }
import ./postings { Posting }
import ./rivals { Rival }
import ./stall { Command, Quote, Stall }
import ./trading { Price, Sacks, Tick, Trader, gain }

// The chance that an insider looks at the quotes in one tick.
const insider_chance = 0.14

// Who runs a stall. Yours has no rival.
type Keeper { stall: Stall, rival: Rival? }

// What everyone knows of the days before this one. The defaults are for a day that's played alone.
pub data Morning { cash: Cash = Cash {}, stars: List<Trader> = [] }

pub type Day {
  pub readonly floor: Floor,
  pub readonly postings: List<Posting>,
  news: News,
  keepers: List<Keeper>,
  crowd: Crowd,
  rng: Rng,
}
  // **You never have more sacks waiting on a side than your size.**
  claim is_your_stall_within_quote(@keepers, @floor)

  // Your prices never change without a posting.
  claim your_quote(@keepers) is some(quote)
    and @postings.last() is some(latest)
    and latest.bid == quote.price(:buy)
    and latest.ask == quote.price(:sell)

// The first stall's quote, provided that no rival runs it.
spec fn your_quote(keepers: [Keeper]) -> Quote? {
  if keepers.size > 0 and keepers[0].rival is none { keepers[0].stall.quote } else { none }
}

// Yours is the first stall, and no other sends orders in your name.
spec fn is_your_stall_within_quote(keepers: [Keeper], floor: Floor) -> Bool {
  keepers.size > 0
    and (every at in 0..keepers.size { (keepers[at].stall.owner is :you) == (at == 0) })
    and keepers[0].stall.is_within_quote(floor.exchange.book)
}

pub fn Day.new(seed: u32, morning: Morning = Morning {}, well_connected: [Trader]? = none) -> Day {
  var rng = random.new(seed)
  news = News.new(edit rng, well_connected)
  Day.open(news, rng, morning)
}

fn Day.open(take news: News, take rng: Rng, morning: Morning = Morning {}) -> Day {
  floor = Floor {
    opening_price: news.opening_price,
    exchange: Exchange.new(morning.cash),
    stars: morning.stars,
  }

  yours = Stall.new(:you, Quote { middle: floor.guide(), margin: 3, size: 5 })
  var keepers = Rival.all.map(rival => Keeper { stall: rival.open_stall(floor), rival })
  keepers.insert(0, Keeper { stall: yours, rival: none })

  postings = [post(yours.quote, tick: 0, trades_before: 0)]
  var day = Day { floor, postings, news, keepers, crowd: Crowd.new(), rng }
  tend_stalls(edit day.keepers, edit day.floor, edit day.rng)
  day
}

fn post(quote: Quote, tick: Tick, trades_before: Size) -> Posting {
  Posting { tick, trades_before, bid: quote.price(:buy), ask: quote.price(:sell) }
}

pub fn Day.your_stall(self) -> read Stall { @keepers[0].stall }

pub fn Day.is_over(self) -> Bool { @floor.tick >= closing_bell }

// Who knew what, and when. Nobody is told before the bell.
pub fn Day.secrets(self) -> News? {
  claim (result is none) == (@floor.tick < closing_bell)

  if @is_over() { @news } else { none }
}

pub fn Day.obey(edit self, command: Command) {
  claim @floor.keeps_trades_of(old @floor) and @floor.keeps_morning_of(old @floor)

  // **Changing your size never moves you back in a queue.**
  claim if command is :larger | :smaller {
    @floor.exchange.book.keeps_places_of(:you, old @floor.exchange.book)
  }

  // **Pressing - never adds a sack to the book, and never makes a trade.**
  claim if command is :smaller { @floor.adds_nothing_to(old @floor) }

  // No posting is lost, and a new one is dated by this tick and by the trades before this key.
  claim (old @postings).is_prefix_of(@postings) and @postings.size <= old @postings.size + 1
  claim every posting in @postings[old @postings.size..] {
    posting.tick == old @floor.tick
      and posting.trades_before == old @floor.exchange.ledger.trades.size
  }

  if @is_over() { return }
  edit yours = @keepers[0].stall
  (earlier, trades_before) = (yours.quote, @floor.exchange.ledger.trades.size)
  yours.obey(command, edit @floor)

  // New prices date from before any trade that they made.
  if yours.quote.middle != earlier.middle or yours.quote.margin != earlier.margin {
    @postings.push(post(yours.quote, @floor.tick, trades_before))
  }
}

// Plays one tick.
pub fn Day.advance(edit self) {
  spec now = old @floor.tick + 1

  // **Every coin traces back to a trade,** so no trade may be undone or changed afterward.
  claim @floor.keeps_trades_of(old @floor)

  // Nothing that happens during the day changes a stall's credit, or who's starred.
  claim @floor.keeps_morning_of(old @floor)

  // Only a key changes your prices.
  claim @postings == old @postings

  // **A customer with a tip sends no order but one that the tip makes worthwhile.**
  claim before Exchange.submit(_, order, remainder, _) {
    if order.trader.is_customer() and (old @news).tip(order.trader, now) is some(worth) {
      remainder is :lapses and gain(order.side, order.price, worth) >= 2
    }
  }

  // **The secret stays a secret,** except through an insider's trades.
  claim if now <= closing_bell and not has_insider_traded(@floor, @news) {
    identical(
      @market(),
      blind_tick((old self).market(), (old @news).breaking_at(now), (old @news).insiders_at(now)),
    )
  }

  if @is_over() { return }
  @floor.tick += 1
  insiders = @news.insiders_at(@floor.tick)
  start_tick(@news.breaking_at(@floor.tick), insiders, edit @keepers, edit @floor, edit @rng)
  if @is_over() { return }

  looks = draw_looks(insiders, edit @rng)
  let_insiders_act(looks, @news, edit @floor)
  @crowd.act(customers_except(insiders), edit @floor, edit @rng)
}

// All that happens before the customers come. Don't hand it the news, which the rivals mustn't see.
fn start_tick(
  breaking: [(Text, Price)],
  insiders: [Trader],
  edit keepers: [Keeper],
  edit floor: Floor,
  edit rng: Rng,
) {
  claim floor.tick == old floor.tick and floor.keeps_trades_of(old floor)
  claim before Exchange.submit(_, order, _, _) { order.trader.role is :stall }
  claim your_quote(keepers) == your_quote(old keepers)
  claim if is_your_stall_within_quote(old keepers, old floor) {
    is_your_stall_within_quote(keepers, floor)
  }

  for (headline, price) in breaking { floor.announce(headline, price) }
  if floor.tick >= closing_bell { return }

  // An order that was left before the tip came might now be a bad one.
  for trader in insiders {
    invariant floor.exchange.book.has_nothing_new(:you, old floor.exchange.book)

    floor.exchange.cancel(trader)
  }

  tend_stalls(edit keepers, edit floor, edit rng)
}

// The stalls draw lots for their turns, so that none is always first into a queue.
fn tend_stalls(edit keepers: [Keeper], edit floor: Floor, edit rng: Rng) {
  claim your_quote(keepers) == your_quote(old keepers)
  claim if is_your_stall_within_quote(old keepers, old floor) {
    is_your_stall_within_quote(keepers, floor)
  }

  var turns = List.filled_by(keepers.size, at => at)
  rng.shuffle(edit turns)
  for turn in turns {
    invariant your_quote(keepers) == your_quote(old keepers)
    invariant if is_your_stall_within_quote(old keepers, old floor) {
      is_your_stall_within_quote(keepers, floor)
    }

    edit keeper = keepers[turn]
    if keeper.rival is some(rival) { rival.think(edit keeper.stall, edit floor) }
    keeper.stall.tend(edit floor)
  }
}

// The insiders who look at the quotes in this tick, and how many sacks each would take.
fn draw_looks(insiders: [Trader], edit rng: Rng) -> List<(Trader, Sacks)> {
  var looks = List<(Trader, Sacks)>()
  for trader in insiders {
    if rng.chance(insider_chance) { looks.push((trader, customers.need(trader, edit rng))) }
  }

  looks
}

fn let_insiders_act(looks: [(Trader, Sacks)], news: News, edit floor: Floor) {
  claim floor.keeps_trades_of(old floor)
  claim floor.exchange.book.has_nothing_new(:you, old floor.exchange.book)
  claim identical(floor, old floor) or has_insider_traded(floor, news)
  claim before Exchange.submit(_, order, remainder, _) {
    news.tip(order.trader, (old floor).tick) is some(worth)
      and remainder is :lapses
      and gain(order.side, order.price, worth) >= 2
  }

  // If nobody trades, none of those who looked had anything worth taking.
  claim has_insider_traded(floor, news) or find_nothing(looks, news, old floor)

  for at, (trader, sacks) in looks {
    invariant has_insider_traded(floor, news)
      or (identical(floor, old floor) and find_nothing(looks[..at], news, old floor))
    invariant floor.exchange.book.has_nothing_new(:you, old floor.exchange.book)

    worth = news.tip(trader, floor.tick) else panic("only an insider looks")
    insider.pick_off(edit floor.exchange, trader, worth, sacks, floor.tick)
  }
}

spec fn find_nothing(looks: [(Trader, Sacks)], news: News, floor: Floor) -> Bool {
  every look in looks {
    news.tip(look.0, floor.tick) is some(worth)
      and not insider.has_bargain(floor.exchange.book, worth)
  }
}

fn customers_except(insiders: [Trader]) -> List<Trader> {
  Trader.all.filter(trader => trader.is_customer() and not insiders.has(trader))
}
