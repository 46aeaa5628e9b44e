import ./stall { Quote }
import ./trading { Price, Sacks }

// The screen is wide enough for every name in a queue.
fn screen_of(floor: Floor) -> Text {
  var session = ui.Session.new((400, 30))
  yours = Stall.new(:you, Quote { middle: 200, margin: 3, size: 5 })
  session.render((edit provider) => with ui.View = edit provider { show(floor, yours) }).text()
}

// The words of each row that's in the order book's panel and begins with a price, from the top
// down.
fn book_rows(screen: Str) -> List<Text> {
  rows = screen.lines().filter_map(row => row.strip_prefix("│"))
  rows.map(row => row.cut_text("│").0.words().list().join(" ")).filter(row => row.contains("×"))
}

// The trades that a customer really gets, who takes everything on one side of the book.
fn sweep(floor: Floor, side: Side) -> List<Trade> {
  var exchange = copy floor.exchange
  price: Price = if side is :buy { 1 } else { 999 }
  exchange.submit(Order { trader: :tariq, side: side.opposite(), price, sacks: 99 }, :lapses, 0)
  copy exchange.ledger.trades[floor.exchange.ledger.trades.size..]
}

fn expect_true_queue(floor: Floor, side: Side) {
  trades = sweep(floor, side)
  var rows = List<Text>()
  for level in trades.chunks_by(trade => trade.price) {
    var names = level.map(trade => trade.maker)
    names.dedup()
    sacks = level.sum(trade => Int(trade.sacks))
    rows.push("{level[0].price} ×{sacks} {names.map(trader => trader.title).join(" ")}")
  }

  screen = screen_of(floor)
  expect book_rows(screen) == if side is :buy { rows } else { rows.reversed() }

  status = match trades.find_where(trade => trade.maker is :you) {
    none => "restocking"
    some(0) => "first in line"
    some(at) => "{trades[..at].sum(trade => Int(trade.sacks))} ahead"
  }

  expect screen.contains(if side is :buy { "Buy  197 {status} " } else { "Sell 203 {status} " })
}

test "whoever came first is shown first, for every two traders" {
  (first, second, side) = (each(Trader.all), each(Trader.all), each(Side.all))
  var floor = Floor { opening_price: 200 }
  floor.exchange.submit(Order { trader: first, side, price: 200, sacks: 2 }, :waits, 0)
  floor.exchange.submit(Order { trader: second, side, price: 200, sacks: 3 }, :waits, 0)
  expect sweep(floor, side).map(trade => trade.maker) == [first, second]
  expect_true_queue(floor, side)
}

type Sender = Trader where it is :you | :lena | :okoro | :mirza | :hana | :noor
type Near = Price where 199 <= it <= 201
type Lot = Sacks where it <= 4

// So few that one order can sweep them all.
type Offers = List<(Sender, Near, Lot)> where it.size <= 20

test "the book on the screen, and your place in it, are the order in which it really trades" (
  side: Side,
  offers: Offers,
) {
  var floor = Floor { opening_price: 200 }
  for (trader, price, sacks) in offers {
    floor.exchange.submit(Order { trader, side, price, sacks }, :waits, 0)
  }

  expect_true_queue(floor, side)
}
