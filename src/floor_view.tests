import ./cash { Cash }
import ./exchange { Exchange }
import ./stall { Quote }
import ./testing/game { after_typing, started }
import ./testing/samples { make_trade }
import ./testing/screen { book_rows, panel_rows }
import ./trading { Price, Sacks }

// Unless it's given a size, the screen is wide enough for every name in a queue.
fn screen_of(floor: Floor, size: (Int, Int) = (400, 30)) -> Text { frame_of(floor, size).text() }

fn frame_of(floor: Floor, size: (Int, Int)) -> tui.Frame {
  var session = ui.Session.new(size)
  yours = Stall.new(:you, Quote { middle: 200, margin: 3, size: 5 })
  session.render((edit provider) => with ui.View = edit provider { show(floor, yours, none) })
}

// The trades that a customer really gets, who takes everything on one side of the book.
fn sweep(floor: Floor, side: Side) -> List<Trade> {
  var exchange = copy floor.exchange
  price: Price = if side is :buy { 1 } else { 999 }
  exchange.submit(Order { trader: :tariq, side: side.opposite(), price, sacks: 99 }, :lapses, 0)
  copy exchange.ledger.trades[floor.exchange.ledger.trades.size..]
}

fn expect_true_queue(floor: Floor, side: Side) {
  trades = sweep(floor, side)
  var rows = List<Text>()
  for level in trades.chunks_by(trade => trade.price) {
    var names = level.map(trade => trade.maker)
    names.dedup()
    sacks = level.sum(trade => Int(trade.sacks))
    rows.push("{level[0].price} ×{sacks} {names.map(trader => trader.title).join(" ")}")
  }

  screen = screen_of(floor)
  expect book_rows(screen) == if side is :buy { rows } else { rows.reversed() }

  status = match trades.find_where(trade => trade.maker is :you) {
    none => "restocking"
    some(0) => "first in line"
    some(at) => "{trades[..at].sum(trade => Int(trade.sacks))} ahead"
  }

  expect screen.contains(if side is :buy { "Buy  197 {status} " } else { "Sell 203 {status} " })
}

test "whoever came first is shown first, for every two traders" {
  (first, second, side) = (each(Trader.all), each(Trader.all), each(Side.all))
  var floor = Floor { opening_price: 200 }
  floor.exchange.submit(Order { trader: first, side, price: 200, sacks: 2 }, :waits, 0)
  floor.exchange.submit(Order { trader: second, side, price: 200, sacks: 3 }, :waits, 0)
  expect sweep(floor, side).map(trade => trade.maker) == [first, second]
  expect_true_queue(floor, side)
}

type Sender = Trader where it is :you | :lena | :okoro | :mirza | :hana | :noor
type Near = Price where 199 <= it <= 201
type Lot = Sacks where it <= 4

// So few that one order can sweep them all.
type Offers = List<(Sender, Near, Lot)> where it.size <= 20

test "the book on the screen, and your place in it, are the order in which it really trades" (
  side: Side,
  offers: Offers,
) {
  var floor = Floor { opening_price: 200 }
  for (trader, price, sacks) in offers {
    floor.exchange.submit(Order { trader, side, price, sacks }, :waits, 0)
  }

  expect_true_queue(floor, side)
}

test "a queue that's too long for its row still shows you, and counts the names that don't fit" {
  (ahead, behind, row) = each(
    ("lena okoro", "", "238 ×9 Lena Okoro You"),
    ("mirza lena okoro", "", "238 ×12 Mirza +2 You"),
    ("mirza okoro", "", "238 ×9 Mirza +1 You"),
    ("emeka okoro", "mirza", "238 ×12 +2 You +1"),
    ("", "lena okoro mirza", "238 ×12 You Lena +2"),
  )

  var floor = Floor { opening_price: 200 }
  for word in "{ahead} you {behind}".words() {
    trader = Trader.from_name(word) else panic("there's no {word}")
    floor.exchange.submit(Order { trader, side: :sell, price: 238, sacks: 3 }, :waits, 0)
  }

  expect book_rows(screen_of(floor, (80, 24))) == ["{row}"]
}

// Each word is the next name in the queue, or counts the names that it stands for. Your first place
// is never among those.
fn expect_whole_line(words: [Str], names: [Trader]) {
  var place = 0
  for word in words {
    if word.strip_prefix("+")?.to_int() is some(count) {
      expect count > 0
      if names.find(:you) is some(yours) { expect not (place <= yours < place + count) }
      place += count
    } else {
      expect word == names[place].title
      place += 1
    }
  }

  expect place == names.size
}

type Columns = Int where 80 <= it <= 200
type Rows = Int where 24 <= it <= 40

// The queue at one price: some traders, then perhaps you, and then some more.
type Few = List<Trader> where it.size <= 5
type Level { ahead: Few, has_you: Bool, behind: Few }
type Levels = List<Level> where it.size <= 8

test "at any size, the book shows the best prices that fit, and accounts for every name at each" (
  side: Side,
  levels: Levels,
  columns: Columns,
  rows: Rows,
  stars: Few,
) {
  var floor = Floor { opening_price: 200, stars }
  for depth, level in levels {
    you: List<Trader> = if level.has_you { [:you] } else { [] }
    price = 100 - side.sign * depth
    for trader in level.ahead + you + level.behind {
      floor.exchange.submit(Order { trader, side, price, sacks: 1 }, :waits, 0)
    }
  }

  screen = screen_of(floor, each((80, 24), (Int(columns), Int(rows))))
  shown = if side is :buy { book_rows(screen) } else { book_rows(screen).reversed() }
  trades = sweep(floor, side)
  real = trades.chunks_by(trade => trade.price).list()
  expect min(real.size, 5) <= shown.size <= real.size
  for depth, row in shown {
    var names = real[depth].map(trade => trade.maker)
    names.dedup()
    expect row.starts_with("{real[depth][0].price} ×{real[depth].size} ")
    expect_whole_line(row.words().list()[2..], names)
  }
}

test "your cash and sacks follow from your trades, and profits count sacks at the guide price" {
  var floor = Floor { opening_price: 200 }
  make_trade(edit floor, :hana, :sell, 5, 197, :you)
  make_trade(edit floor, :lena, :buy, 2, 203, :you)
  make_trade(edit floor, :noor, :buy, 4, 204, :okoro)
  floor.announce("Hail", 215)

  rows = panel_rows(screen_of(floor))
  for row in ["Cash 9,421", "Sacks +3 of ±30", "Profit +66", "Lena +24", "Okoro -44", "Mirza 0"] {
    expect rows.has(row)
  }
}

test "your cash and credit go by this morning's cash, and a shut rival is shown as shut" {
  cash = Cash { you: 8_050, okoro: 8_000, mirza: 7_999 }
  var floor = Floor { opening_price: 200, exchange: Exchange.new(cash) }
  make_trade(edit floor, :hana, :sell, 5, 197, :you)

  rows = panel_rows(screen_of(floor))
  for row in ["Cash 7,065", "Sacks +5 of ±10", "Profit +15", "Okoro 0", "Mirza shut"] {
    expect rows.has(row)
  }
}

test "only the side that's at its limit says that it has no credit" {
  (side, bid, ask) =
    each((Side.buy, "no credit", "restocking"), (Side.sell, "restocking", "no credit"))

  var floor = Floor { opening_price: 200 }
  make_trade(edit floor, :you, side, 30, 200, :noor)
  expect panel_rows(screen_of(floor)).has("Buy 197 {bid}")
    and panel_rows(screen_of(floor)).has("Sell 203 {ask}")
}

test "the latest trades are shown newest first, with who took whose order and which way" {
  var floor = Floor { opening_price: 200 }
  for tick in 0..each(1, 50) {
    floor.tick = tick
    make_trade(edit floor, :jomo, :buy, 1, 200, :noor)
  }

  make_trade(edit floor, :hana, :sell, 5, 197, :you)
  make_trade(edit floor, :you, :buy, 12, 203, :lena)

  trades = panel_rows(screen_of(floor)).filter(row => row.contains("@"))
  expect trades[0] == "You buys 12 @203 Lena"
  expect trades[1] == "Hana sells 5 @197 You"
  expect trades[2] == "Jomo buys 1 @200 Noor"
}

// What makes a trade differ from the one before it. Its sacks may differ too.
type Change = nothing | tick | taker | side | price | maker

// The rows of Trades, as the trades come in: each joins the top row, or starts a new one above it.
test "neighbors in Trades are one row just when only their sacks differ, and older ones fill the rest" (
  steps: List<(Change, Sacks)>,
) {
  var floor = Floor { opening_price: 200 }, rows = List<(Text, Int, Text)>()
  var last = Trade { tick: 0, taker: :hana, maker: :noor, taker_side: :buy, price: 200, sacks: 1 }

  // With a long run first, the oldest row has more trades than the screen has rows.
  for (change, sacks) in List.filled(each(0, 20), (Change.nothing, Sacks(1))) + steps {
    match change {
      :nothing => {}
      :tick => floor.tick += 1
      :taker => last.taker = if last.taker is :hana { :jomo } else { :hana }
      :side => last.taker_side = last.taker_side.opposite()
      :price => last.price = 401 - last.price
      :maker => last.maker = if last.maker is :noor { :tariq } else { :noor }
    }

    make_trade(edit floor, last.taker, last.taker_side, sacks, last.price, last.maker)
    if change != :nothing or rows.is_empty() {
      rows.insert(
        0,
        ("{last.taker.title} {last.taker_side}s", 0, "@{last.price} {last.maker.title}"),
      )
    }

    rows[0].1 += sacks
  }

  // At this height, Trades has room for 13 rows.
  cells = screen_of(floor, (100, 24)).split_text("│").filter(cell => cell.contains("@"))
  expected = rows.first_items(13).map(((who, sacks, rest)) => "{who}{sacks.with_commas()}{rest}")
  expect cells.map(cell => cell.replace(" ", "")) == expected.map(row => row.replace(" ", ""))
}

test "whatever a trade's price and size, its maker's name starts in the same column" (
  trade: Trade,
) {
  row = trade_row(trade, trade.sacks, Floor { opening_price: 200 })
    .map(piece => piece.text)
    .join("")
  expect row[22..] == trade.maker.title
}

test "the gauge's longer bar is on the side of the run" {
  var floor = Floor { opening_price: 200 }
  make_trade(edit floor, :hana, :sell, 3, 197, :you)
  make_trade(edit floor, :noor, :buy, 10, 203, :you)
  expect screen_of(floor).contains("customers just sold 3 ██│█████ 10 just bought")
}

test "a starred name has a * and its own color where it begins a row, and the rows line up" {
  var floor = Floor { opening_price: 200, stars: [:chandra, :sunniva, :tariq] }
  make_trade(edit floor, :sunniva, :sell, 6, 197, :chandra)
  make_trade(edit floor, :tariq, :buy, 3, 99, :you)
  make_trade(edit floor, :hana, :buy, 2, 203, :tariq)
  make_trade(edit floor, :you, :sell, 15, 197, :sunniva)

  frame = frame_of(floor, (80, 24))
  expect frame.text().split_text("│").filter(cell => cell.contains("@")) == [
    "You      sells 15 @197 Sunniva",
    "Hana     buys   2 @203 Tariq  ",
    "Tariq*   buys   3 @99  You    ",
    "Sunniva* sells  6 @197 Chandra",
  ]
  colored = frame.runs().flat_map(row => row.filter(piece => piece.style == look.starred))
  expect colored.map(piece => Text(piece.text.trim())) == ["Tariq*", "Sunniva*"]
}

test "the gauge says how many of each side's sacks starred customers took" {
  var floor = Floor { opening_price: 200, stars: [:tariq] }
  make_trade(edit floor, :tariq, :buy, 6, 203, :you)
  make_trade(edit floor, :hana, :buy, 2, 203, :you)
  make_trade(edit floor, :noor, :sell, 3, 197, :you)
  expect screen_of(floor, (80, 24)).contains(" 3 sold, 0 starred ██│████ 8 bought, 6 starred")
}

test "the gauge's figures fit even when starred customers take hundreds of sacks" {
  var floor = Floor { opening_price: 200, stars: [:tariq] }
  for side in [Side.buy, :buy, :sell, :sell, :sell] {
    make_trade(edit floor, :tariq, side, 99, 200, :noor)
  }

  screen = screen_of(floor, (80, 24))
  expect screen.contains("297 sold, 297 starred █") and screen.contains("█ 198 bought, 198 starred")
}

test "a customer who takes many of your orders at once has one row in Trades" {
  var game = after_typing(12, [(0, "+".repeat(10))])
  expect panel_rows(game.wait(30)).filter(row => row.contains("@")) == [
    "Hana buys 3 @207 You",
    "Lena buys 6 @207 You",
    "Priya buys 6 @207 You",
    "Priya buys 4 @207 You",
    "Kaveh buys 1 @207 You",
    "Kaveh buys 3 @207 Lena",
    "Kaveh buys 2 @207 You",
    "Bashir sells 1 @201 You",
    "Tariq buys 3 @207 You",
  ]
}

test "news shows only once it has broken" {
  var game = started()
  while game.app.day.floor.bulletins.is_empty() {
    expect game.press("").contains("No word from the hills yet")
    _ = game.wait(1)
  }

  bulletin = game.app.day.floor.bulletins[0]
  expect game.press("").contains("Guide price {bulletin.price}")
  expect game.press("").contains(bulletin.headline)
}

test "nothing on the trading screen is cut short, even in a heavy run" {
  var game = started(), heaviest = 0
  while game.app.day.floor.tick < 719 {
    screen = game.wait(1)
    floor = game.app.day.floor
    heaviest = max(heaviest, floor.flow(:sell))
    expect screen.contains("customers just sold {floor.flow(:sell)} ")
    expect screen.contains(" {floor.flow(:buy)} just bought")
    _ = game.press("c")
  }

  expect heaviest > 40
}

test "a bulletin is lit in reverse for four seconds, and then stays in plain text" {
  var game = started(12)
  for tick in 136..=152 {
    game.skip_to(tick)
    bulletin = "+18 at 10:08: A landslide has closed the estate road"
    shown = game.frame().runs()[1].first_where(piece => piece.text.contains(bulletin))
    expect shown?.style
      == if tick <= 151 { Style { ..look.notice, reverse: true } } else { look.plain }
  }
}

test "while you're pulled out, a bar beside each price counts down to your return" {
  (tick, blocks) = each((0, 7), (1, 7), (2, 6), (17, 1), (18, 1), (19, 1))
  var game = after_typing(12, [(0, " ")])
  rows = panel_rows(game.wait(tick))
  bar = "█".repeat(blocks)
  expect rows.has("Sell 207 out {bar}") and rows.has("Buy 201 out {bar}")

  back = panel_rows(game.wait(20 - tick))
  expect back.has("Sell 207 first in line") and back.has("Buy 201 3 ahead")
}

test "the title bar's line of progress fills one of its 20 cells every 36 ticks" {
  (tick, clock, filled) =
    each((35, "09:17", 0), (36, "09:18", 1), (360, "12:00", 10), (719, "14:59", 19))
  var game = started(12)
  game.skip_to(tick)
  expect game.press("")
    .lines()[0]
    .contains("{clock} {"━".repeat(filled)}{"·".repeat(20 - filled)} ")
}
