// Who picked you off, and why. First come trades that are made to order, then whole days at the
// keyboard, and last an onlooker who judges any day from what was on the screen.
import ./app { App }
import ./culprits { Culprit }
import ./day { Day }
import ./floor { Floor }
import ./ledger { Ledger }
import ./look
import ./news { Story }
import ./review { Review, sample_review }
import ./review_view { Page, review_frame }
import ./stall { Command }
import ./testing/game { after_typing, started, tick_length }
import ./testing/keyboard { page_down, page_up, up }
import ./testing/samples { hail_and_rain, review_of }
import ./testing/screen { culprit_rows, figure }
import ./testing/script { news_of, once_through, play }

test "insiders and rivals picked you off, even in your own haste, but lucky customers didn't" {
  expect culprits.add_up(sample_review().deals) == [
    Culprit { trader: :lena, reason: :was_quicker, sacks: 5, loss: 60 },
    Culprit { trader: :hana, reason: :heard_early, sacks: 4, loss: 46 },
    Culprit { trader: :mirza, reason: :your_slip, sacks: 2, loss: 6 },
  ]
}

test "a rival who sells into your bid while you're rightly leaning up hasn't picked you off" {
  var ledger = Ledger.new()
  tick = each(9, 10)
  ledger.record(Trade { tick, taker: :mirza, maker: :you, taker_side: :sell, price: 205, sacks: 2 })
  review = review_of(ledger.trades, hail_and_rain())
  expect review.deals[0].edge == -10 and culprits.add_up(review.deals).is_empty() == (tick == 10)
}

// At tick 12, the guide price is 200 and the story that hasn't broken says 215.
test "a rival has picked you off only if your quote was wrong by both prices, if just by a coin" {
  (taker_side, price, is_blamed) = each(
    (Side.buy, 199, true),
    (Side.buy, 200, false),
    (Side.sell, 215, false),
    (Side.sell, 216, true),
  )

  var ledger = Ledger.new()
  ledger.record(Trade { tick: 12, taker: :okoro, maker: :you, taker_side, price, sacks: 1 })
  expect review_of(ledger.trades, hail_and_rain()).deals[0].is_pick_off() == is_blamed
}

// The bulletin in tick 20 moves the guide price from 200 to 215. In tick 25 Lena buys from you at
// 210, which is the ledger's second trade. Each case lists your selling prices in between.
test "it's your slip if your price was right at any moment from the bulletin to the trade" {
  (asks, reason) = each(
    ([(20, 0, 215), (22, 1, 210)], Reason.your_slip),
    ([(20, 0, 214), (22, 1, 210)], Reason.was_quicker),
    ([(15, 0, 218), (20, 0, 210)], Reason.your_slip),
    ([(15, 0, 218), (19, 0, 210)], Reason.was_quicker),
    ([(25, 1, 218), (25, 1, 210)], Reason.your_slip),
    ([(22, 1, 210), (25, 2, 218)], Reason.was_quicker),
  )

  var ledger = Ledger.new()
  trade = Trade { tick: 25, taker: :lena, maker: :you, taker_side: :buy, price: 210, sacks: 1 }
  ledger.record(Trade { ..trade, tick: 21, maker: :okoro })
  ledger.record(trade)
  postings = ([(0, 0, 203)] + asks[..]).map(((tick, trades_before, ask)) => Posting {
    tick,
    trades_before,
    bid: ask - 6,
    ask,
  })

  expect Review.new(ledger, hail_and_rain(), postings).deals[0].pick_off == reason
}

test "over a real day, the insiders who are named took all that insiders took" (
  seed: u32,
  commands: List<Command>,
) {
  day = play(Day.new(seed), once_through(commands))
  review = Review.new(day.floor.exchange.ledger, news_of(day), day.postings)
  named = culprits.add_up(review.deals).filter(culprit => culprit.trader.is_customer())
  expect named.sum(culprit => culprit.loss) == -review.sources().insiders
}

// The words of each row of "Who picked you off", in a window that has room for any number.
fn blame_in(review: Review) -> List<Text> {
  culprit_rows(review_frame(:result, review, (80, 45)).text())
}

fn blame_for(trades: [Trade], news: News) -> List<Text> { blame_in(review_of(trades, news)) }

// A bulletin at tick 100 moves the guide price from 200 to `value`.
fn one_bulletin(value: Price) -> News {
  stories: List<Story> = [
    Story { headline: "News", value, leaks_at: 50, breaks_at: 100, insiders: [] },
    Story { headline: "More", value: 230, leaks_at: 660, breaks_at: 720, insiders: [] },
  ]

  News { opening_price: 200, stories }
}

test "a rival was quicker only for five seconds, and only at a price that had been right" {
  (tick, price, row) = each(
    (100, 203, "Lena was quicker ×3 -36"),
    (119, 203, "Lena was quicker ×3 -36"),
    (120, 203, "Lena your slip ×3 -36"),
    (105, 200, "Lena was quicker ×3 -45"),
    (105, 199, "Lena your slip ×3 -48"),
  )

  trade = Trade { tick, taker: :lena, maker: :you, taker_side: :buy, price, sacks: 3 }
  expect blame_for([trade], one_bulletin(215)) == [row]
}

test "after a fall, a rival was quicker only at a bid that had been right, and no grocer is named" {
  sale = Trade { tick: 105, taker: :lena, maker: :you, taker_side: :sell, price: 197, sacks: 3 }
  news = one_bulletin(185)
  expect blame_for([sale], news) == ["Lena was quicker ×3 -36"]
  expect blame_for([Trade { ..sale, price: 201 }], news) == ["Lena your slip ×3 -48"]
  expect blame_for([Trade { ..sale, taker: :amara }], news).is_empty()
}

// The same sale, with the other trader's order as the one that was waiting.
fn turned_round(trade: Trade) -> Trade {
  Trade { ..trade, taker: trade.maker, maker: trade.taker, taker_side: trade.taker_side.opposite() }
}

type NearTheNews = Price where 195 <= it <= 220
type BeforeTheBell = Tick where it < 40

test "every page shows a trade with a rival alike, whichever order was waiting" (
  tick: BeforeTheBell,
  price: NearTheNews,
  taker_side: Side,
) {
  page = each(Page.result, :story, :trades)
  trade = Trade {
    tick,
    taker: each(Trader.lena, :okoro, :mirza),
    maker: :you,
    taker_side,
    price,
    sacks: 2,
  }

  frames = [trade, turned_round(trade)].map(
    version => review_frame(page, review_of([version], hail_and_rain())).runs()
  )
  expect frames[0] == frames[1]
}

test "leaning too far before any news is your slip, and not a rival's speed" {
  var game = started(12)
  _ = game.press("{page_up}{page_up}")
  game.skip_to(719)
  screen = game.wait(1)
  expect figure(screen, "Profit") == "+961"
  expect culprit_rows(screen) == [
    "Sunniva heard early ×19 -149",
    "Rafael heard early ×19 -116",
    "Okoro your slip ×27 -106",
    "Emeka heard early ×13 -104",
    "Okoro was quicker ×16 -70",
    "Lena your slip ×25 -61",
    "Lena was quicker ×12 -52",
    "Mirza your slip ×11 -48",
    "Mirza was quicker ×8 -34",
    "Tariq heard early ×1 -4",
  ]
}

// The first page of a day's review, if you type each lot of keys in its tick.
fn review_after(seed: u32, keys: [(Tick, Str)]) -> Text {
  var game = after_typing(seed, keys)
  game.skip_to(720)
  game.press("")
}

// On day 15, a bulletin in tick 139 moves the guide price from 218 to 231.
test "lowering your prices after you've answered the bulletin is your slip" {
  screen = review_after(15, [(139, "c"), (141, "{page_down}{page_down}"), (147, "c")])
  expect figure(screen, "Profit") == "-459"
  expect culprit_rows(screen) == [
    "Gustav heard early ×8 -128",
    "Okoro was quicker ×7 -112",
    "Hana heard early ×8 -104",
    "Kaveh heard early ×4 -40",
    "Lena was quicker ×3 -36",
    "Okoro your slip ×5 -35",
    "Lena your slip ×3 -21",
    "Mirza was quicker ×1 -3",
  ]
}

fn rivals_rows(screen: Str) -> List<Text> {
  culprit_rows(screen).filter(row => not row.contains("heard early"))
}

test "rivals were quicker if you were still chasing the news, and had never got there" {
  expect rivals_rows(review_after(15, [(139, up), (147, "c")]))
    == ["Okoro was quicker ×9 -105", "Lena was quicker ×4 -48"]
}

test "a rival whose waiting order met your top-up has picked you off" {
  screen = review_after(49, [])
  expect figure(screen, "Profit") == "-339" and figure(screen, "Rival stalls") == "+126"
  expect rivals_rows(screen) == ["Mirza was quicker ×5 -75"] and culprit_rows(screen).size == 4
}

// In tick 148 you offer at 216, which is under the old guide price, and get more than the old one.
test "a price that was wrong even before the bulletin is your slip, whatever the rival was bidding" {
  rows = rivals_rows(review_after(15, [(139, " "), (148, "{page_down} c")]))
  expect rows.filter(row => row.contains("slip"))
    == ["Mirza your slip ×2 -8", "Okoro your slip ×3 -6"]
}

test "day 12 names only its insiders if it's left alone" {
  names = culprit_rows(review_after(12, []))
    .filter_map(row => row.words().first().map(name => Text(name)))
  expect names.sorted() == ["Rafael", "Sunniva", "Tariq"]
}

// Either way you come back selling at 224, and are picked off again after the next bulletin.
test "a price that was right while you were pulled out counts as your answer" {
  expect rivals_rows(review_after(15, [(139, " {up}{up}{up} "), (147, "c")]))
    == ["Okoro was quicker ×9 -95", "Lena was quicker ×4 -46"]
  expect rivals_rows(review_after(15, [(139, " c{page_down}{page_down} "), (147, "c")])) == [
    "Okoro was quicker ×4 -60",
    "Lena was quicker ×3 -39",
    "Okoro your slip ×5 -35",
    "Lena your slip ×1 -7",
  ]
}

// One of your trades, your price on its side, and whether that had been right since the latest
// bulletin.
type Sighting { trade: Trade, your_price: Price, had_answered: Bool = false }

// Someone who looks over your shoulder after every key and every tick.
type Onlooker { sightings: List<Sighting> = [], answered: List<Side> = [], trades_seen: Size = 0 }

fn Onlooker.look(edit self, day: Day) {
  for side in Side.all {
    if side.accepts(day.your_stall().quote.price(side), day.floor.guide()) {
      @answered.push_unique(side)
    }
  }

  for trade in day.floor.exchange.ledger.trades[@trades_seen..] {
    @trades_seen += 1
    if trade.taker != :you and trade.maker != :you { continue }
    side: Side = if trade.buyer() is :you { :buy } else { :sell }
    your_price = day.your_stall().quote.price(side)
    @sightings.push(Sighting { trade, your_price, had_answered: @answered.has(side) })
  }
}

// The words that a trade should be listed under, if any, and what it cost you. The reason goes by
// what was on the screen, and not by what the review is given.
fn blame_seen(seen: Sighting, floor: Floor, news: News) -> (Text, Int)? {
  trade = seen.trade
  other = if trade.buyer() is :you { trade.seller() } else { trade.buyer() }
  if trade.profit(:you, news.worth_at(trade.tick)) >= 0 { return none }
  if other.is_customer() {
    return ("{other.title} heard early", trade.profit(:you, try news.tip(other, trade.tick)))
  }

  latest = floor.bulletins.last_where(bulletin => bulletin.tick <= trade.tick)
  coins = trade.profit(:you, latest?.price else floor.opening_price)
  if coins >= 0 { return none }
  was_race = latest is some(bulletin)
    and trade.tick <= bulletin.tick + 19
    and Trade { ..trade, price: seen.your_price }.profit(:you, bulletin.price - bulletin.change)
      >= 0
    and not seen.had_answered
  ("{other.title} {if was_race { "was quicker" } else { "your slip" }}", coins)
}

fn expect_fair_blame(review: Review, sightings: [Sighting], floor: Floor) {
  var totals = Map<Text, (Int, Int)>()
  for seen in sightings {
    (words, coins) = blame_seen(seen, floor, review.news) else continue
    edit total = totals.get_or_insert(words, (0, 0))
    total = (total.0 + seen.trade.sacks, total.1 + coins)
  }

  costliest_first = totals.entry_list().sorted_by(row => row.value.1)
  expect blame_in(review)
    == costliest_first.map(row => "{row.key} ×{row.value.0} {look.signed(row.value.1)}")
}

// Plays a whole day, giving the next lot of commands in each tick, round and round.
fn expect_fair_day(seed: u32, commands: [List<Command>]) {
  var app = App.new(seed, tick_length), onlooker = Onlooker {}
  app.ring_opening_bell()
  onlooker.look(app.day)
  while app.phase is :trading {
    if not commands.is_empty() {
      for command in commands[app.day.floor.tick % commands.size] {
        app.day.obey(command)
        onlooker.look(app.day)
      }
    }

    app.advance()
    if app.day.floor.bulletins.last()?.tick == app.day.floor.tick { onlooker.answered.clear() }
    onlooker.look(app.day)
  }

  :closed(review) = app.phase else panic("the bell has rung")
  expect_fair_blame(review, onlooker.sightings, app.day.floor)
}

// These commands in one tick, and no more until so many ticks have passed.
fn turn(commands: [Command], ticks: Size) -> List<List<Command>> {
  [copy commands] + List.filled(ticks - 1, List<Command>())
}

test "whatever you press, each pick-off is in one row, with the reason that's true of it" (
  seed: u32,
  commands: List<Command>,
) {
  set_time_limit(120s)
  expect_fair_day(seed, commands.flat_map(command => turn([command], 8)))
}

// Keys that keep your prices near the guide price, on one side of it and then on the other.
table Nudge | command: Command {
  center    | :center
  raise     | :move(1)
  lower     | :move(-1)
  far_up    | :move(5)
  far_down  | :move(-5)
  narrow    | :narrow
  pull_out  | :pull_out
}

type Nudges = List<Nudge> where it.size <= 4
type Wait = Size where 1 <= it <= 12

test "the blame is fair when your prices pass the guide price, if only between two keys of a tick" (
  seed: u32,
  turns: List<(Nudges, Wait)>,
) {
  set_time_limit(120s)
  expect_fair_day(
    seed,
    turns.flat_map(((nudges, wait)) => turn(nudges.map(nudge => nudge.command), wait)),
  )
}

test "around each bulletin, a pick-off's reason is right to the tick and to the coin" (seed: u32) {
  set_time_limit(120s)
  day = play(Day.new(seed))
  var trades = List<Trade>()
  for bulletin in day.floor.bulletins {
    for delay in [-1, 0, 19, 20] {
      for offset in -1..=1 {
        (tick, price) = (bulletin.tick + delay, bulletin.price - bulletin.change + offset)
        for taker_side in Side.all {
          trade = Trade { tick, taker: :okoro, maker: :you, taker_side, price, sacks: 1 }
          trades.extend([trade, turned_round(trade)])
        }
      }
    }
  }

  review = review_of(trades, news_of(day))
  expect_fair_blame(
    review,
    trades.map(trade => Sighting { trade, your_price: trade.price }),
    day.floor,
  )
}
