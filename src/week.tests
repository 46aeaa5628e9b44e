import ./look
import ./stall { Command, Quote }
import ./testing/samples { Profits, week_after }
import ./testing/script { every_two_seconds, news_of, once_through, play, settle }

// Plays the week's next day, giving the next of these commands every two seconds, round and round.
fn Week.play_day(edit self, commands: [Command] = []) -> Day {
  day = play(@open_day(), every_two_seconds(commands))
  settle(edit self, day)
  day
}

// Week 12, after a Monday on which you raise your quotes by ten before the first tick.
fn after_monday() -> Week {
  var week = Week.new(12)
  var day = week.open_day()
  for _ in 0..2 { day.obey(:move(5)) }
  settle(edit week, play(day))
  week
}

test "Monday trades exactly as the day of the week's number does" (
  number: u32,
  commands: List<Command>,
) {
  monday = play(Week.new(number).open_day(), once_through(commands))
  alone = play(Day.new(number), once_through(commands))
  expect monday.floor.exchange == alone.floor.exchange and monday.secrets() == alone.secrets()
  expect Week.new(number).next_weekday() is :monday and monday.floor.stars.is_empty()
}

test "the cash that's taken home opens the next day, with fresh quotes and yesterday's names" {
  tuesday = after_monday().open_day()
  expect tuesday.floor.exchange.opening_cash
    == Cash { you: 10_961, lena: 10_717, okoro: 10_385, mirza: 9_884 }
  expect tuesday.floor.stars == [:emeka, :rafael, :sunniva, :tariq]
  expect after_monday().next_weekday() is :tuesday and tuesday.floor.guide() == 191
  expect tuesday.floor.exchange.ledger.trades.is_empty()
  expect tuesday.your_stall().quote == Quote { middle: 191, margin: 3, size: 5 }
}

// Follows a stall through a day's trades one by one, and returns the cash that it takes home.
fn audit(stall: Owner, morning_coins: Int, day: Day) -> Int {
  credit = if morning_coins < 8_000 { 0 } else { min(50, morning_coins / 100 - 70) }
  var coins = morning_coins, sacks = 0
  for trade in day.floor.exchange.ledger.trades {
    if trade.buyer() != stall and trade.seller() != stall { continue }
    bought = if trade.buyer() == stall { Int(trade.sacks) } else { -trade.sacks }
    (coins, sacks) = (coins - bought * trade.price, sacks + bought)
    expect sacks.abs() <= credit
  }

  coins + sacks * day.floor.guide()
}

test "whatever you press all week, cash comes from trades and no stall passes its credit" (
  number: u32,
  commands: List<Command>,
) {
  set_time_limit(120s)
  var week = Week.new(number), coins = [10_000; 4]
  for _ in 0..5 {
    weekday = week.next_weekday()
    day = week.play_day(commands)
    for at, stall in all_stalls {
      coins[at] = audit(stall, coins[at], day)
      expect week.cash().of(stall) == coins[at]
    }

    expect week.is_over() == (coins[0] < 8_000 or weekday is :friday)
    if week.is_over() { return }
  }
}

test "a rival who's shut is never in the book or in a trade, and keeps what's left" {
  var week = week_after([[20_000, 0, 0, -1], [0, 0, 0, -2_000]])
  for _ in 0..3 {
    var day = week.open_day()
    while not day.is_over() {
      expect day.floor.exchange.book.entries.all(entry => entry.order.trader != :mirza)
      day.advance()
    }

    ledger = day.floor.exchange.ledger
    expect ledger.trades.all(trade => trade.taker != :mirza and trade.maker != :mirza)
    settle(edit week, day)
    expect week.cash().mirza == 7_999 and day.floor.exchange.opening_cash.is_shut(:mirza)
  }
}

test "under 8,000 coins ends your week on any day, even if every rival has less" {
  quiet_days: List<Profits> = List.filled(each(0..5), [0; 4])
  expect week_after(quiet_days + [[-2_001, -3_000, -3_000, -3_000]]).verdict() == :shut

  survived = week_after(quiet_days + [[-2_000, -3_000, -3_000, -3_000]])
  if quiet_days.size == 4 {
    expect survived.verdict() == :won
  } else {
    expect not survived.is_over()
  }
}

test "the richest stall after Friday wins, and a tie with the best rival is a dead heat" {
  (best, verdict) = each((1_499, Verdict.won), (1_500, Verdict.dead_heat), (1_501, Verdict.beaten))
  var days: List<Profits> = [961, -200, 300, 0, 439].map(yours => [yours, 0, 0, 0])
  days[2][each(1..4)] = best
  expect week_after(days).cash().you == 11_500 and week_after(days).verdict() == verdict
}

fn Week.latest_news(self) -> News { @days[@days.size - 1].news }

fn names_in(news: News) -> Set<Trader> { Set.of(news.stories.flat_map(story => story.insiders)) }

test "Tuesday of week 12 has the stories of day 13, and the same names whatever you press" (
  monday_keys: List<Command>,
  tuesday_keys: List<Command>,
) {
  var usual = after_monday(), week = Week.new(12)
  stars = usual.play_day().floor.stars
  news = usual.latest_news()
  expect news.stories.map(
    story => (
      look.clock(story.breaks_at),
      story.value - news.guide_before(story),
      story.insiders.size,
    )
  )
    == [
      ("09:51", -18, 2),
      ("11:10", -20, 3),
      ("12:23", -13, 3),
      ("13:44", -17, 0),
      ("15:00", 12, 2),
    ]
  expect news.true_value() == 135
  expect names_in(news).count(name => stars.has(name)) <= 3
  expect names_in(news).count(name => not stars.has(name)) <= 1

  _ = week.play_day(monday_keys)
  if week.is_over() { return }
  _ = week.play_day(tuesday_keys)
  expect week.latest_news() == news
  if not week.is_over() { expect Set.of(week.open_day().floor.stars) == names_in(news) }
}

// The news with every insider called Hana.
fn nameless(take news: News) -> News {
  for edit story in news.stories { story.insiders = story.insiders.map(_ => Trader.hana) }
  news
}

test "each day has the news of its own number, which only that day's well-connected hear" (
  number: u32,
) {
  set_time_limit(120s)
  var week = Week.new(number)
  for nights in 0..5 {
    // A wide gap keeps you from being shut.
    _ = week.play_day([:widen, :center])
    var rng = random.new(number +% u32(nights))
    expect nameless(week.latest_news()) == nameless(News.new(edit rng))
    expect Set.of(well_connected(number, nights)).has_all(names_in(week.latest_news()))
    expect week.latest_news().stories
      .all(story => Set.of(story.insiders).size == story.insiders.size)
    if week.is_over() { return }
  }
}

test "the days of the last week run on from 0" {
  var week = Week.new(u32.max_value())
  for number in [u32.max_value(), 0] {
    var rng = random.new(number)
    expect nameless(news_of(week.play_day([:pull_out]))) == nameless(News.new(edit rng))
  }
}

// Who lost their source in the night after this day, and who gained one.
fn change_after(number: u32, day: Size) -> (Trader, Trader) {
  (before, after) = (Set.of(well_connected(number, day)), Set.of(well_connected(number, day + 1)))
  expect before.size == 4 and after.size == 4 and after.all(trader => trader.is_customer())
  ([loser], [newcomer]) = (before.difference(after).keys(), after.difference(before).keys()) else {
    panic("more or less than one source changed hands")
  }

  (loser, newcomer)
}

// Each of so many outcomes should come up equally often, give or take four deviations.
fn expect_even<T: Key + Copy>(outcomes: [T], kinds: Int) {
  var counts = Map<T, Int>()
  for outcome in outcomes { counts.increment(outcome) }
  share = outcomes.size / kinds
  expect counts.size == kinds
  for _, count in counts { expect (count - share).abs() <= 4 * share.isqrt() }
}

test "each night, any of the four is as likely to lose their source to any of the other twelve" {
  day = each(0..4)
  expect_even(
    List.filled_by(4800, number => {
      four = well_connected(u32(number), day)
      (loser, newcomer) = change_after(u32(number), day)
      twelve = Trader.all.filter(trader => trader.is_customer() and not four.has(trader))
      (
        four.find(loser) else panic("the loser had no source"),
        twelve.find(newcomer) else panic("the newcomer had one"),
      )
    }),
    4 * 12,
  )
}

test "one night's change is no guide to the next night's" {
  day = each(0..3)
  repeats = List
    .filled_by(4800, number => u32(number))
    .count(number => change_after(number, day).1 == change_after(number, day + 1).0)
  expect 1080 <= repeats <= 1320
}
