// Robots play many days, to check that the game rewards what it says it does. They see only the
// floor, press two keys a second, and take a second and a half to read a bulletin.
import ./day { Day }
import ./floor { Floor }
import ./stall { Command, Stall }
import ./testing/script { news_of, settle }
import ./week { Week }

// A star heeder is a trade watcher who counts a starred customer's sacks twice, and a jumpy one
// counts everyone's twice.
type Style = sleeper | news_reader | trade_watcher | contrarian | star_heeder | jumpy

fn choose(style: Style, floor: Floor, yours: Stall) -> Command? {
  if style is :sleeper { return none }
  if floor.bulletins.last() is some(bulletin) {
    if floor.tick < bulletin.tick + 6 { return none }
    if floor.tick == bulletin.tick + 6 { return :center }
  }

  if floor.tick % 2 == 1 { return none }
  suspicion = match style {
    :trade_watcher | :star_heeder => 3
    :jumpy => 6
    :contrarian => -3
    :sleeper | :news_reader => 0
  }

  stock = floor.exchange.ledger.account(:you).sacks
  pressure = floor.pressure() + if style is :star_heeder { floor.starred_pressure() } else { 0 }
  target = floor.guide() + (suspicion * pressure - 2 * stock) / 10
  if target == yours.quote.middle { none } else { :move(i8((target - yours.quote.middle).sign())) }
}

fn play_as(style: Style, take day: Day) -> Day {
  while not day.is_over() {
    if choose(style, day.floor, day.your_stall()) is some(command) { day.obey(command) }
    day.advance()
  }

  day
}

const day_count = 100

fn average_profit(style: Style) -> Int {
  profits = List.filled_by(day_count, seed => {
    floor = play_as(style, Day.new(u32(seed))).floor
    floor.exchange.ledger.profit(:you, floor.guide())
  })

  profits.sum() / day_count
}

test "watching the trades pays, and reading them backward is worse than ignoring them" {
  expect average_profit(:trade_watcher) > 150
  expect average_profit(:trade_watcher) > average_profit(:news_reader) + 400
  expect average_profit(:news_reader) > average_profit(:contrarian) + 400
}

const week_count = 60

// The weeks start five days apart, so that no two share a day.
fn average_weekly_profit(style: Style) -> Int {
  profits = List.filled_by(week_count, at => {
    var week = Week.new(u32(5 * at))
    while not week.is_over() { settle(edit week, play_as(style, week.open_day())) }

    week.cash().you - 10_000
  })

  profits.sum() / week_count
}

test "heeding the stars pays, and not just because it leans harder" {
  set_time_limit(120s)
  heeding = average_weekly_profit(:star_heeder)
  expect heeding > 500
  for style in [Style.trade_watcher, :jumpy] { expect heeding > average_weekly_profit(style) + 800 }
}

test "watching the trades still pays in a week, when the rivals have stars to go by" {
  set_time_limit(120s)
  expect average_weekly_profit(:trade_watcher) > average_weekly_profit(:news_reader) + 400
}

test "a stall that's left alone loses money" { expect average_profit(:sleeper) < 0 }

test "a run of trades usually points the way that the news will go, but not always" {
  var right = 0, wrong = 0
  for seed in 0..day_count {
    var day = Day.new(u32(seed)), pressures = List<(Int, Int)>()
    while not day.is_over() {
      pressures.push((day.floor.bulletins.size, day.floor.pressure()))
      day.advance()
    }

    for (next, pressure) in pressures {
      if pressure.abs() < 15 { continue }
      if pressure.sign() == day.floor.bulletins[next].change.sign() {
        right += 1
      } else {
        wrong += 1
      }
    }
  }

  expect 2 * wrong < right < 10 * wrong
}

test "most trades are ordinary ones" {
  day = play_as(:news_reader, Day.new(u32(each(0..10))))
  news = news_of(day)
  trades = day.floor.exchange.ledger.trades
  informed = trades.count(trade => news.tip(trade.taker, trade.tick) is not none)
  expect 0 < informed < trades.size / 3
}
