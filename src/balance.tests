// Robots play many days, to check that the game rewards what it says it does. They see only the
// floor, press two keys a second, and take a second and a half to read a bulletin.
import ./day { Day }
import ./floor { Floor }
import ./stall { Command, Stall }

type Style = sleeper | news_reader | trade_watcher | contrarian

fn choose(style: Style, floor: Floor, yours: Stall) -> Command? {
  if style is :sleeper { return none }
  if floor.bulletins.last() is some(bulletin) {
    if floor.tick < bulletin.tick + 6 { return none }
    if floor.tick == bulletin.tick + 6 { return :center }
  }

  if floor.tick % 2 == 1 { return none }
  suspicion = match style {
    :trade_watcher => 3
    :contrarian => -3
    :sleeper | :news_reader => 0
  }

  stock = floor.exchange.ledger.account(:you).sacks
  target = floor.guide() + (suspicion * floor.pressure() - 2 * stock) / 10
  if target == yours.quote.middle { none } else { :move(i8((target - yours.quote.middle).sign())) }
}

fn play(style: Style, seed: u32) -> Day {
  var day = Day.new(seed)
  while not day.is_over() {
    if choose(style, day.floor, day.your_stall()) is some(command) { day.obey(command) }
    day.advance()
  }

  day
}

const day_count = 100

fn average_profit(style: Style) -> Int {
  profits = List.filled_by(day_count, seed => {
    floor = play(style, u32(seed)).floor
    floor.exchange.ledger.profit(:you, floor.guide())
  })

  profits.sum() / day_count
}

test "watching the trades pays, and reading them backward is worse than ignoring them" {
  expect average_profit(:trade_watcher) > 150
  expect average_profit(:trade_watcher) > average_profit(:news_reader) + 400
  expect average_profit(:news_reader) > average_profit(:contrarian) + 400
}

test "a stall that's left alone loses money" { expect average_profit(:sleeper) < 0 }

test "a run of trades usually points the way that the news will go, but not always" {
  var right = 0, wrong = 0
  for seed in 0..day_count {
    var day = Day.new(u32(seed)), pressures = List<(Int, Int)>()
    while not day.is_over() {
      pressures.push((day.floor.bulletins.size, day.floor.pressure()))
      day.advance()
    }

    for (next, pressure) in pressures {
      if pressure.abs() < 15 { continue }
      if pressure.sign() == day.floor.bulletins[next].change.sign() {
        right += 1
      } else {
        wrong += 1
      }
    }
  }

  expect 2 * wrong < right < 10 * wrong
}

test "most trades are ordinary ones" {
  day = play(:news_reader, u32(each(0..10)))
  news = day.secrets() else panic("the day is over")
  trades = day.floor.exchange.ledger.trades
  informed = trades.count(trade => news.tip(trade.taker, trade.tick) is not none)
  expect 0 < informed < trades.size / 3
}
