import ./samples { Profits, week_after }
import ./stall { Command, Quote }

// Plays the week's next day, giving the next of these commands every two seconds, round and round.
fn Week.play_day(edit self, commands: [Command] = []) -> Day {
  var day = @open_day()
  while not day.is_over() {
    if day.floor.tick % 8 == 0 and not commands.is_empty() {
      day.obey(commands[day.floor.tick / 8 % commands.size])
    }

    day.advance()
  }

  @close_day(day.floor.exchange.ledger, day.secrets() else panic("the day is over"))
  day
}

// Week 12, after a Monday on which you raise your quotes by ten before the first tick.
fn after_monday() -> Week {
  var week = Week.new(12)
  var day = week.open_day()
  for _ in 0..2 { day.obey(:move(5)) }
  while not day.is_over() { day.advance() }
  week.close_day(day.floor.exchange.ledger, day.secrets() else panic("the day is over"))
  week
}

test "Monday trades exactly as the day of the week's number does" (
  number: u32,
  commands: List<Command>,
) {
  var monday = Week.new(number).open_day(), alone = Day.new(number)
  while not alone.is_over() {
    if commands.get(alone.floor.tick / 8) is some(command) and alone.floor.tick % 8 == 0 {
      monday.obey(command)
      alone.obey(command)
    }

    monday.advance()
    alone.advance()
  }

  expect monday.floor.exchange == alone.floor.exchange and monday.secrets() == alone.secrets()
  expect monday.floor.weekday == :monday and monday.floor.stars.is_empty()
}

test "the cash that's taken home opens the next day, with fresh quotes and yesterday's names" {
  tuesday = after_monday().open_day()
  expect tuesday.floor.exchange.opening_cash
    == Cash { you: 10_961, lena: 10_717, okoro: 10_385, mirza: 9_884 }
  expect tuesday.floor.stars == [:emeka, :rafael, :sunniva, :tariq]
  expect tuesday.floor.weekday == :tuesday and tuesday.floor.guide() == 191
  expect tuesday.floor.exchange.ledger.trades.is_empty()
  expect tuesday.your_stall().quote == Quote { middle: 191, margin: 3, size: 5 }
}

test "the days of the last week run on from 0" {
  var week = Week.new(u32.max_value())
  expect [week.play_day([:pull_out]).seed, week.open_day().seed] == [u32.max_value(), 0]
}

// Follows a stall through a day's trades one by one, and returns the cash that it takes home.
fn audit(stall: Owner, morning_coins: Int, day: Day) -> Int {
  credit = if morning_coins < 8_000 { 0 } else { min(50, morning_coins / 100 - 70) }
  var coins = morning_coins, sacks = 0
  for trade in day.floor.exchange.ledger.trades {
    if trade.buyer() != stall and trade.seller() != stall { continue }
    bought = if trade.buyer() == stall { Int(trade.sacks) } else { -trade.sacks }
    (coins, sacks) = (coins - bought * trade.price, sacks + bought)
    expect sacks.abs() <= credit
  }

  coins + sacks * day.floor.guide()
}

test "whatever you press all week, cash comes from trades and no stall passes its credit" (
  number: u32,
  commands: List<Command>,
) {
  set_time_limit(120s)
  stalls: List<Owner> = [:you, :lena, :okoro, :mirza]
  var week = Week.new(number), coins = [10_000; 4]
  for _ in 0..5 {
    day = week.play_day(commands)
    for at, stall in stalls {
      coins[at] = audit(stall, coins[at], day)
      expect week.cash().of(stall) == coins[at]
    }

    expect week.is_over() == (coins[0] < 8_000 or day.floor.weekday == :friday)
    if week.is_over() { return }
  }
}

test "a rival who's shut is never in the book or in a trade, and keeps what's left" {
  var week = week_after([[20_000, 0, 0, -1], [0, 0, 0, -2_000]])
  for _ in 0..3 {
    var day = week.open_day()
    while not day.is_over() {
      expect day.floor.exchange.book.entries.all(entry => entry.order.trader != :mirza)
      day.advance()
    }

    ledger = day.floor.exchange.ledger
    expect ledger.trades.all(trade => trade.taker != :mirza and trade.maker != :mirza)
    week.close_day(ledger, day.secrets() else panic("the day is over"))
    expect week.cash().mirza == 7_999 and day.floor.exchange.opening_cash.is_shut(:mirza)
  }
}

test "under 8,000 coins ends your week on any day, even if every rival has less" {
  quiet_days: List<Profits> = List.filled(each(0..5), [0; 4])
  expect week_after(quiet_days + [[-2_001, -3_000, -3_000, -3_000]]).verdict() == :shut

  survived = week_after(quiet_days + [[-2_000, -3_000, -3_000, -3_000]])
  if quiet_days.size == 4 {
    expect survived.verdict() == :won
  } else {
    expect not survived.is_over()
  }
}

test "the richest stall after Friday wins, and a tie with the best rival is a dead heat" {
  (best, verdict) = each((1_499, Verdict.won), (1_500, Verdict.dead_heat), (1_501, Verdict.beaten))
  var days: List<Profits> = [961, -200, 300, 0, 439].map(yours => [yours, 0, 0, 0])
  days[2][each(1..4)] = best
  expect week_after(days).cash().you == 11_500 and week_after(days).verdict() == verdict
}
