// One day's trading, from the opening bell to the closing one. A seed and your commands decide all
// of it.
import random { Rng }
import ./customers { Crowd }
import ./exchange { Exchange }
import ./floor { Floor }
import ./insider
import ./news { News, closing_bell }
import ./rivals { Rival }
import ./stall { Command, Quote, Stall }
import ./trading { Trader }

pub const starting_cash = 10_000

// The chance that an insider looks at the quotes in one tick.
const insider_chance = 0.14

// Who runs a stall. Yours has no rival.
type Keeper { stall: Stall, rival: Rival? }

pub type Day {
  pub readonly seed: u32,
  pub readonly floor: Floor,
  news: News,
  keepers: List<Keeper>,
  crowd: Crowd,
  rng: Rng,
}

pub fn Day.new(seed: u32) -> Day {
  var rng = random.new(seed)
  news = News.new(edit rng)
  Day.open(seed, news, rng)
}

fn Day.open(seed: u32, take news: News, take rng: Rng) -> Day {
  floor = Floor { opening_price: news.opening_price }
  yours = Stall.new(:you, Quote { middle: floor.guide(), margin: 3, size: 5 })
  var keepers = Rival.all.map(rival => Keeper { stall: rival.open_stall(floor), rival })
  keepers.insert(0, Keeper { stall: yours, rival: none })

  var day = Day { seed, floor, news, keepers, crowd: Crowd.new(), rng }
  day.tend_stalls()
  day
}

pub fn Day.your_stall(self) -> read Stall { @keepers[0].stall }

pub fn Day.is_over(self) -> Bool { @floor.tick >= closing_bell }

// Who knew what, and when. Nobody is told before the bell.
pub fn Day.secrets(self) -> News? {
  claim (result is none) == (@floor.tick < closing_bell)

  if @is_over() { @news } else { none }
}

pub fn Day.obey(edit self, command: Command) {
  if not @is_over() { @keepers[0].stall.obey(command, edit @floor) }
}

// Plays one tick.
pub fn Day.advance(edit self) {
  spec now = old @floor.tick + 1

  // **A customer with a tip sends no order but one that the tip makes worthwhile.**
  claim before Exchange.submit(_, order, remainder, _) {
    if order.trader.role != :stall and (old @news).tip(order.trader, now) is some(worth) {
      remainder is :lapses and insider.gain(order.side, order.price, worth) >= 2
    }
  }

  if @is_over() { return }
  @floor.tick += 1
  for story in @news.stories {
    if story.breaks_at == @floor.tick { @floor.announce(story.headline, story.value) }
  }

  if @is_over() { return }

  // An order that was left before the tip came might now be a bad one.
  for customer in Trader.all {
    if @news.tip(customer, @floor.tick) is not none { @floor.exchange.cancel(customer) }
  }

  @tend_stalls()
  uninformed = @let_insiders_act()
  @crowd.act(uninformed, edit @floor, edit @rng)
}

// Returns the customers who aren't insiders just now.
fn Day.let_insiders_act(edit self) -> List<Trader> {
  var uninformed = List<Trader>()
  for customer in Trader.all.filter(trader => trader.role != :stall) {
    worth = @news.tip(customer, @floor.tick) else {
      uninformed.push(customer)
      continue
    }

    if @rng.chance(insider_chance) {
      sacks = customers.need(customer, edit @rng)
      insider.pick_off(edit @floor.exchange, customer, worth, sacks, @floor.tick)
    }
  }

  uninformed
}

// The stalls draw lots for their turns, so that none is always first into a queue.
fn Day.tend_stalls(edit self) {
  var turns = List.filled_by(@keepers.size, at => at)
  @rng.shuffle(edit turns)
  for turn in turns {
    edit keeper = @keepers[turn]
    if keeper.rival is some(rival) { rival.think(edit keeper.stall, edit @floor) }
    keeper.stall.tend(edit @floor)
  }
}
