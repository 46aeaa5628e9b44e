import extra/tui
import ./app { App }
import ./cash { Cash }
import ./day { Day }
import ./exchange { Exchange }
import ./news { News, Story }
import ./stall { Command }
import ./testing/game { tick_length }
import ./testing/samples { hail_and_rain, make_trade, review_of }
import ./testing/screen { culprit_rows, panel_rows }
import ./testing/script { news_of, play }
import ./trading { Price, Sacks, Side, Tick, Trade }

// A few trades on the day of the hail and the rain.
fn sample_day(cash: Cash = Cash {}) -> (Review, Floor) {
  trades: List<(Tick, Trader, Side, Sacks, Price, Trader)> = [
    (4, :noor, :sell, 4, 197, :you),
    (12, :hana, :buy, 3, 203, :you),
    (14, :hana, :buy, 2, 204, :okoro),
    (22, :lena, :buy, 5, 203, :you),
    (24, :you, :buy, 2, 218, :mirza),
  ]

  var floor = Floor { opening_price: 200, exchange: Exchange.new(cash) }
  for (tick, taker, side, sacks, price, maker) in trades {
    floor.tick = tick
    make_trade(edit floor, taker, side, sacks, price, maker)
  }

  for story in hail_and_rain().stories {
    floor.tick = story.breaks_at
    floor.announce(story.headline, story.value)
  }

  (review_of(floor.exchange.ledger.trades, hail_and_rain()), floor)
}

fn frame_of(page: Page, review: Review, floor: Floor, size: (Int, Int) = (80, 24)) -> tui.Frame {
  var session = ui.Session.new(size)
  session.render((edit provider) => with ui.View = edit provider { show(page, review, floor, 1) })
}

// The words of each row of each panel, on a page of the sample day's review.
fn sample_rows(page: Page, cash: Cash = Cash {}) -> List<Text> {
  (review, floor) = sample_day(cash)
  panel_rows(frame_of(page, review, floor).text())
}

test "the settlement buys back what you owe at the true value" {
  rows = sample_rows(:result)
  expect rows.has("Cash at the opening 10,000") and rows.has("Takings less payments +400")
  expect rows.has("2 sacks owed, at 210 -420")
  expect rows.has("Cash to take home 9,980") and rows.has("Profit -20")
}

test "the settlement starts from this morning's cash, and the profit is still the day's" {
  rows = sample_rows(:result, Cash { you: 10_961 })
  expect rows.has("Cash at the opening 10,961") and rows.has("Cash to take home 10,941")
  expect rows.has("Profit -20")
}

test "a shut stall is shown as shut, and counts as making 0" {
  rows = sample_rows(:result, Cash { okoro: 7_999 })
  expect rows.filter(row => row.contains("shut")) == ["Okoro (shut) 0"]
}

test "each source of profit, and each culprit, is shown with its own amount" {
  rows = sample_rows(:result)
  expect rows.has("Ordinary customers +12") and rows.has("Later news, on your sacks +70")
  expect rows.has("Insiders -36") and rows.has("Rival stalls -66") and rows.has("In 4 trades -20")
  expect rows.filter(row => row.contains("×"))
    == ["Lena was quicker ×5 -60", "Hana heard early ×3 -36", "Mirza your slip ×2 -6"]
}

// The words of each row of "Who picked you off", in a window that has room for any number.
fn blame_in(review: Review) -> List<Text> {
  culprit_rows(frame_of(:result, review, sample_day().1, (80, 45)).text())
}

fn blame_for(trades: [Trade], news: News) -> List<Text> { blame_in(review_of(trades, news)) }

// A bulletin at tick 100 moves the guide price from 200 to `value`.
fn one_bulletin(value: Price) -> News {
  stories: List<Story> = [
    Story { headline: "News", value, leaks_at: 50, breaks_at: 100, insiders: [] },
    Story { headline: "More", value: 230, leaks_at: 660, breaks_at: 720, insiders: [] },
  ]

  News { opening_price: 200, stories }
}

test "a rival was quicker only for five seconds, and only at a price that had been right" {
  (tick, price, row) = each(
    (100, 203, "Lena was quicker ×3 -36"),
    (119, 203, "Lena was quicker ×3 -36"),
    (120, 203, "Lena your slip ×3 -36"),
    (105, 200, "Lena was quicker ×3 -45"),
    (105, 199, "Lena your slip ×3 -48"),
  )

  trade = Trade { tick, taker: :lena, maker: :you, taker_side: :buy, price, sacks: 3 }
  expect blame_for([trade], one_bulletin(215)) == [row]
}

test "the same goes for a fall in the price, and an ordinary customer is never named" {
  sale = Trade { tick: 105, taker: :lena, maker: :you, taker_side: :sell, price: 197, sacks: 3 }
  news = one_bulletin(185)
  expect blame_for([sale], news) == ["Lena was quicker ×3 -36"]
  expect blame_for([Trade { ..sale, price: 201 }], news) == ["Lena your slip ×3 -48"]
  expect blame_for([Trade { ..sale, taker: :amara }], news).is_empty()
}

// One of your trades, your price on its side, and whether that had been right since the latest
// bulletin.
type Sighting { trade: Trade, your_price: Price, had_answered: Bool = false }

// Someone who looks over your shoulder after every key and every tick.
type Onlooker { sightings: List<Sighting> = [], answered: List<Side> = [], trades_seen: Size = 0 }

fn Onlooker.look(edit self, day: Day) {
  for side in Side.all {
    if side.accepts(day.your_stall().quote.price(side), day.floor.guide()) {
      @answered.push_unique(side)
    }
  }

  for trade in day.floor.exchange.ledger.trades[@trades_seen..] {
    @trades_seen += 1
    if trade.taker != :you and trade.maker != :you { continue }
    side: Side = if trade.buyer() is :you { :buy } else { :sell }
    your_price = day.your_stall().quote.price(side)
    @sightings.push(Sighting { trade, your_price, had_answered: @answered.has(side) })
  }
}

// The words that a trade should be listed under, if any, and what it cost you. The reason goes by
// what was on the screen, and not by what the review is given.
fn blame_seen(seen: Sighting, floor: Floor, news: News) -> (Text, Int)? {
  trade = seen.trade
  other = if trade.buyer() is :you { trade.seller() } else { trade.buyer() }
  if trade.profit(:you, news.worth_at(trade.tick)) >= 0 { return none }
  if other.role != :stall {
    return ("{other.title} heard early", trade.profit(:you, try news.tip(other, trade.tick)))
  }

  latest = floor.bulletins.last_where(bulletin => bulletin.tick <= trade.tick)
  coins = trade.profit(:you, latest?.price else floor.opening_price)
  if coins >= 0 { return none }
  was_race = latest is some(bulletin)
    and trade.tick <= bulletin.tick + 19
    and Trade { ..trade, price: seen.your_price }.profit(:you, bulletin.price - bulletin.change)
      >= 0
    and not seen.had_answered
  ("{other.title} {if was_race { "was quicker" } else { "your slip" }}", coins)
}

fn expect_fair_blame(review: Review, sightings: [Sighting], floor: Floor) {
  var totals = Map<Text, (Int, Int)>()
  for seen in sightings {
    (words, coins) = blame_seen(seen, floor, review.news) else continue
    edit total = totals.get_or_insert(words, (0, 0))
    total = (total.0 + seen.trade.sacks, total.1 + coins)
  }

  costliest_first = totals.entry_list().sorted_by(row => row.value.1)
  expect blame_in(review)
    == costliest_first.map(row => "{row.key} ×{row.value.0} {look.signed(row.value.1)}")
}

// Plays a whole day, giving the next lot of commands in each tick, round and round.
fn expect_fair_day(seed: u32, commands: [List<Command>]) {
  var app = App.new(seed, tick_length), onlooker = Onlooker {}
  app.ring_opening_bell()
  onlooker.look(app.day)
  while app.phase is :trading {
    if not commands.is_empty() {
      for command in commands[app.day.floor.tick % commands.size] {
        app.day.obey(command)
        onlooker.look(app.day)
      }
    }

    app.advance()
    if app.day.floor.bulletins.last()?.tick == app.day.floor.tick { onlooker.answered.clear() }
    onlooker.look(app.day)
  }

  :closed(review) = app.phase else panic("the bell has rung")
  expect_fair_blame(review, onlooker.sightings, app.day.floor)
}

// These commands in one tick, and no more until so many ticks have passed.
fn turn(commands: [Command], ticks: Size) -> List<List<Command>> {
  [copy commands] + List.filled(ticks - 1, List<Command>())
}

test "whatever you press, each pick-off is in one row, with the reason that's true of it" (
  seed: u32,
  commands: List<Command>,
) {
  set_time_limit(120s)
  expect_fair_day(seed, commands.flat_map(command => turn([command], 8)))
}

// Keys that keep your prices near the guide price, on one side of it and then on the other.
table Nudge | command: Command {
  center    | :center
  raise     | :move(1)
  lower     | :move(-1)
  far_up    | :move(5)
  far_down  | :move(-5)
  narrow    | :narrow
  pull_out  | :pull_out
}

type Nudges = List<Nudge> where it.size <= 4
type Wait = Size where 1 <= it <= 12

test "that holds when your prices pass the guide price, if only between two keys of one tick" (
  seed: u32,
  turns: List<(Nudges, Wait)>,
) {
  set_time_limit(120s)
  expect_fair_day(
    seed,
    turns.flat_map(((nudges, wait)) => turn(nudges.map(nudge => nudge.command), wait)),
  )
}

// The same sale, with the other trader's order as the one that was waiting.
fn turned_round(trade: Trade) -> Trade {
  Trade { ..trade, taker: trade.maker, maker: trade.taker, taker_side: trade.taker_side.opposite() }
}

type NearTheNews = Price where 195 <= it <= 220
type BeforeTheBell = Tick where it < 40

test "every page shows a trade with a rival alike, whichever order was waiting" (
  tick: BeforeTheBell,
  price: NearTheNews,
  taker_side: Side,
) {
  (_, floor) = sample_day()
  page = each(Page.result, :story, :trades)
  trade = Trade {
    tick,
    taker: each(Trader.lena, :okoro, :mirza),
    maker: :you,
    taker_side,
    price,
    sacks: 2,
  }

  frames = [trade, turned_round(trade)].map(
    version => frame_of(page, review_of([version], hail_and_rain()), floor).runs()
  )
  expect frames[0] == frames[1]
}

test "around each bulletin, the reason is right to the tick and to the coin" (seed: u32) {
  set_time_limit(120s)
  day = play(Day.new(seed))
  var trades = List<Trade>()
  for bulletin in day.floor.bulletins {
    for delay in [-1, 0, 19, 20] {
      for offset in -1..=1 {
        (tick, price) = (bulletin.tick + delay, bulletin.price - bulletin.change + offset)
        for taker_side in Side.all {
          trade = Trade { tick, taker: :okoro, maker: :you, taker_side, price, sacks: 1 }
          trades.extend([trade, turned_round(trade)])
        }
      }
    }
  }

  review = review_of(trades, news_of(day))
  expect_fair_blame(
    review,
    trades.map(trade => Sighting { trade, your_price: trade.price }),
    day.floor,
  )
}

test "every stall is settled at the true value, and the best comes first" {
  standings = sample_rows(:result)
    .filter(row => row.words().list() is ["You" | "Lena" | "Okoro" | "Mirza", _])

  expect standings == ["Lena +35", "Mirza +16", "Okoro -12", "You -20"]
}

test "each of your trades is listed with what it made, and why" {
  expect sample_rows(:trades).filter(row => row.contains("@")) == [
    "09:02 bought 4 @197 Noor, exporter 200 +12 +40 +52 +52",
    "09:06 sold 3 @203 Hana, insider 215 -36 +15 -21 +31",
    "09:11 sold 5 @203 Lena, rival 215 -60 +25 -35 -4",
    "09:12 bought 2 @218 Mirza, rival 215 -6 -10 -16 -20",
  ]
}

// The first page, with room for the verdict on one row, on a day when you, Lena, Okoro and Mirza
// make these profits.
fn standings_for(profits: [Int]) -> Text {
  (review, _) = sample_day()
  var floor = Floor { opening_price: 200 }
  for at, trader in [Trader.you, :lena, :okoro, :mirza] {
    make_trade(edit floor, :noor, :buy, 1, 210 + profits[at], trader)
  }

  floor.announce("Rain", 210)
  frame_of(:result, review, floor, (200, 24)).text()
}

test "a tie for first place isn't called a win" {
  text = standings_for(each([38, 38, -40, -44], [-39, -39, -67, -110]))
  expect not text.contains("The best stall") and not text.contains("least so for yours")
}

test "whatever the four stalls made, the verdict is the one that's true of them" {
  (yours, rivals) = (each(-2..=2), [each(-2..=2), each(-2..=2), each(-2..=2)])
  text = standings_for([yours, rivals[0], rivals[1], rivals[2]])
  has_won = rivals.all(profit => profit < yours)
  was_beaten = rivals.any(profit => profit > yours)

  expect text.contains("The best stall on the floor") == (has_won and yours > 0)
  expect text.contains("least so for yours") == (has_won and yours < 0)
  expect text.contains("somebody read the trades better") == (was_beaten and yours > 0)
  expect text.contains("A costly lesson") == (was_beaten and yours < 0)
  expect text.contains("A dead heat") == (not has_won and not was_beaten and yours != 0)
  expect text.contains("just what you brought") == (yours == 0)
}

// The row of your one trade, on the third page.
fn listed(trade: Trade) -> Text {
  text = frame_of(:trades, review_of([trade], hail_and_rain()), sample_day().1).text()
  row = text.lines().first_where(row => row.contains("@")) else panic("the trade isn't listed")
  row.trim_end()
}

test "a trade at under 100 coins keeps its figures under their headings" {
  trade = Trade { tick: 0, taker: :lena, maker: :you, taker_side: :buy, price: 99, sacks: 1 }
  expect listed(trade)
    == " 09:00 sold    1 @99  Lena, rival        200    -101     -10      -111    -111"
}

test "at any price and size, your trades' columns line up" (price: Price, taker_side: Side) {
  row = listed(Trade {
    tick: 0,
    taker: :sunniva,
    maker: :you,
    taker_side,
    price,
    sacks: each(1, 15),
  })

  expect row.find_bytes("Sunniva") == 22 and row.size == 78
}
