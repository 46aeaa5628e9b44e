import ./book { Order }
import ./news { Story }
import ./stall { pull_out_ticks }
import ./testing/script { every_tick, play }
import ./trading { Side, all_stalls }

fn expect_fair_trades(day: Day) {
  var sacks = Map<Trader, Int>()
  for trade in day.floor.exchange.ledger.trades {
    expect trade.taker != trade.maker and trade.tick < closing_bell
    for trader in [trade.taker, trade.maker] {
      sacks.get_or_insert(trader, 0) += trade.sacks_to(trader)
      if trader.role is :stall { expect sacks[trader].abs() <= 30 }
      if day.news.tip(trader, trade.tick) is some(worth) {
        expect trader == trade.taker and trade.profit(trader, worth) >= 2 * trade.sacks
      }
    }
  }
}

test "whatever you press, no insider makes a bad trade and no stall passes its limit" (
  seed: u32,
  commands: List<Command>,
) {
  expect_fair_trades(play(Day.new(seed), every_tick(commands)))
}

test "a day is decided by its seed, and ends at the true value" {
  script = every_tick([:widen, :narrow])
  day = play(Day.new(7), script)
  expect day.floor.exchange.ledger.trades == play(Day.new(7), script).floor.exchange.ledger.trades
  expect day.floor.exchange.ledger.trades != play(Day.new(8), script).floor.exchange.ledger.trades
  expect day.floor.bulletins.size == 5 and day.floor.guide() == day.news.true_value()
}

test "nothing trades after the bell" {
  var day = play(Day.new(7))
  trades = day.floor.exchange.ledger.trades
  day.obey(:move(each(i8(100), i8(-100))))
  day.advance()
  expect day.floor.exchange.ledger.trades == trades and day.floor.tick == closing_bell
}

test "you and Lena open at the same prices, and each is first about half the time" {
  side = each(Side.all)
  var wins = 0
  for seed in 0..400 {
    if Day.new(u32(seed)).floor.exchange.book.queue(side)[0].trader is :you { wins += 1 }
  }

  expect 170 <= wins <= 230
}

test "a customer's waiting order stands through a bulletin, however far the guide price moves" {
  day = play(Day.new(7))
  trade = day.floor.exchange.ledger.trades.first_where(
    trade => trade.maker is :kaveh and trade.price == 161
  ) else panic("Kaveh's order wasn't taken")

  expect trade.buyer() is :kaveh and trade.seller() is :lena and trade.sacks == 1
  expect day.news.guide_at(trade.tick) == 143 and day.news.guide_at(trade.tick - 8) == 163
}

// Hana hears at tick 10 that a sack is worth `value`, and nobody hears of the glut that follows.
fn day_with_one_tip(seed: u32, value: Price) -> Day {
  stories: List<Story> = [
    Story { headline: "Hail", value, leaks_at: 10, breaks_at: 70, insiders: [:hana] },
    Story { headline: "Rain", value: 100, leaks_at: 660, breaks_at: closing_bell, insiders: [] },
  ]

  Day.open(News { opening_price: 200, stories }, random.new(seed))
}

test "an insider trades on the next story alone, and is an ordinary customer once it breaks" {
  (value, side) = each((220, Side.buy), (180, Side.sell))
  day = play(day_with_one_tip(1, value))

  hers = day.floor.exchange.ledger.trades.filter(trade => trade.taker is :hana)
  informed = hers.filter(trade => 10 <= trade.tick < 70)
  expect informed.size >= 4 and informed.all(trade => trade.taker_side == side)
  later = hers.filter(trade => trade.tick >= 70)
  expect later.any(trade => trade.profit(:hana, value) < 0)
}

test "every customer acts on a tip, whenever it comes and whichever way it points" {
  (trader, breaks_at) = (each(Trader.all), 144 * each(1..=5))
  (value, side) = each((220, Side.buy), (180, Side.sell))
  if trader.role is :stall { return }

  leaks_at = breaks_at - 60
  story = Story { headline: "Hail", value, leaks_at, breaks_at, insiders: [trader] }
  var day = Day.open(News { opening_price: 200, stories: [story] }, random.new(1))
  while day.floor.tick < breaks_at { day.advance() }

  informed = day.floor.exchange.ledger.trades.filter(
    trade => trade.taker == trader and leaks_at <= trade.tick < breaks_at
  )
  expect informed.size >= 2 and informed.all(trade => trade.taker_side == side)
}

test "a customer's waiting order is withdrawn in the tick that the tip comes" {
  var day = day_with_one_tip(u32(each(0..10)), 220)
  while day.floor.tick < 9 { day.advance() }
  day.floor.exchange.submit(Order { trader: :hana, side: :sell, price: 300, sacks: 2 }, :waits, 9)
  expect day.floor.exchange.book.waiting(:hana, :sell) >= 2
  day.advance()
  expect day.floor.exchange.book.entries.all(entry => entry.order.trader != :hana)
}

// The stalls that have orders in the book, in the order that they came.
fn arrivals(floor: Floor) -> List<Trader> {
  var arrived = List<Trader>()
  for entry in floor.exchange.book.entries {
    if entry.order.trader.role is :stall { arrived.push_unique(entry.order.trader) }
  }

  arrived
}

// The turns that the stalls take in the day's next tick. To show them, every stall comes back from
// a pull-out in that tick, to an empty book. Returns none if customers clear a stall out at once.
fn next_turns(take day: Day) -> List<Trader>? {
  day.floor.exchange = Exchange.new()
  for edit keeper in day.keepers {
    var elsewhere = Floor { opening_price: 200 }
    keeper.stall =
      Stall.new(keeper.stall.owner, Quote { middle: day.floor.guide(), margin: 20, size: 15 })
    elsewhere.tick = max(day.floor.tick + 1 - pull_out_ticks, 0)
    keeper.stall.obey(:pull_out, edit elsewhere)
  }

  day.advance()
  turns = arrivals(day.floor)
  missing = all_stalls.first_where(stall => not turns.has(stall)) else return turns
  for side in Side.all {
    expect day.floor.exchange.ledger.trades.any(
      trade => trade.maker == missing and trade.taker_side == side
    )
  }

  none
}

// Each of the 24 orders of four stalls should come up equally often, give or take four deviations.
fn expect_fair_lots(lots: [List<Trader>]) {
  var counts = Map<List<Trader>, Int>()
  for turns in lots { counts.increment(turns) }
  expect counts.size == 24 and counts.all((turns, _) => turns.size == 4)
  share = lots.size / 24
  for _, count in counts { expect (count - share).abs() <= 4 * share.isqrt() }
}

test "at the opening bell, every order of the four stalls is as likely as any other" {
  expect_fair_lots(List.filled_by(4800, seed => arrivals(Day.new(u32(seed)).floor)))
}

test "the stalls draw fair lots afresh in every tick, whatever the time and the news" {
  set_time_limit(120s)
  var by_beat = Map<Int, List<List<Trader>>>(), firsts = Set<(Tick, Trader)>(), repeats = 0
  for seed in 0..48 {
    var day = Day.new(u32(seed)), last_turns = List<Trader>()
    while day.floor.tick < closing_bell - 1 {
      tick = day.floor.tick + 1
      if tick >= pull_out_ticks and next_turns(day) is some(turns) {
        by_beat.get_or_insert(tick % 8, []).push(turns)
        firsts.add((tick, turns[0]))
        if turns == last_turns { repeats += 1 }
        last_turns = turns
      }

      day.advance()
    }
  }

  for _, lots in by_beat { expect_fair_lots(lots) }

  // No tick belongs to one stall, and one tick's lots are the last one's about one time in 24.
  expect firsts.size == 4 * (closing_bell - pull_out_ticks)
  expect 1250 <= repeats <= 1550
}

test "in the first seconds of a day, each stall is as often first to top up its quotes" {
  tick = each(4, 8, 12, 16)
  expect_fair_lots(List.filled_by(1200, seed => {
    var day = Day.new(u32(seed))
    day.floor.tick = tick - 1
    day.floor.exchange = Exchange.new()
    day.advance()
    arrivals(day.floor)
  }))
}

// The ticket of each sack that a trader has waiting on one side.
fn tickets(floor: Floor, trader: Trader, side: Side) -> List<Size> {
  floor.exchange.book.entries.flat_map(
    entry => List.filled(entry.order.sacks_for(trader, side), entry.ticket)
  )
}

// Between two moments, a stall that has changed its prices or pulled out loses every place that it
// had. Any other keeps the place of each sack that hasn't traded, as far back as its size goes.
fn expect_places_kept(before: Day, after: Day) {
  trades = after.floor.exchange.ledger.trades[before.floor.exchange.ledger.trades.size..]
  for at, keeper in before.keepers {
    (owner, was, now) = (keeper.stall.owner, keeper.stall, after.keepers[at].stall)
    for side in Side.all {
      had = tickets(before.floor, owner, side)
      kept = tickets(after.floor, owner, side).filter(ticket => had.has(ticket))
      if now.out_until == was.out_until
          and Quote { ..now.quote, size: was.quote.size } == was.quote {
        taken = trades.filter(trade => trade.maker == owner and trade.taker_side != side)
        expect kept
          == had[min(taken.sum(trade => Int(trade.sacks)), had.size)..].first_items(now.quote.size)
      } else {
        expect kept.is_empty()
      }
    }
  }
}

test "all day, a stall loses its place only by trading, changing its prices or pulling out" {
  commands = [Command.larger, :move(4), :widen, :pull_out, :smaller, :center, :narrow, :move(-4)]
  var day = Day.new(u32(each(0..6)))
  while not day.is_over() {
    if day.floor.tick % 7 == 0 {
      before_key = copy day
      day.obey(commands[day.floor.tick / 7 % commands.size])
      expect_places_kept(before_key, day)
    }

    before_tick = copy day
    day.advance()
    expect_places_kept(before_tick, day)
  }
}

test "each story reaches the floor on time, so the review goes by the guide price that you saw" (
  seed: u32,
) {
  var day = Day.new(seed)
  while not day.is_over() {
    day.advance()
    expect day.floor.guide() == day.news.guide_at(day.floor.tick)
  }
}
