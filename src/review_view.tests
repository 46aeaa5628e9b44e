import extra/tui
import ./app { show_review }
import ./cash { Cash }
import ./exchange { Exchange }
import ./ledger { Ledger }
import ./news { News, Story }
import ./stall { Command }
import ./testing/game { Game, after_typing, at_the_bell }
import ./testing/keyboard { end, right }
import ./testing/samples { hail_and_rain, make_trade, review_of }
import ./testing/screen { drawn_sack_rows, figure, panel_rows, stall_rows }
import ./trading { Price, Sacks, Side, Tick, Trade, Trader }

// A few trades on the day of the hail and the rain.
fn sample_day(cash: Cash = Cash {}) -> (Review, Floor) {
  trades: List<(Tick, Trader, Side, Sacks, Price, Trader)> = [
    (4, :noor, :sell, 4, 197, :you),
    (12, :hana, :buy, 3, 203, :you),
    (14, :hana, :buy, 2, 204, :okoro),
    (22, :lena, :buy, 5, 203, :you),
    (24, :you, :buy, 2, 218, :mirza),
  ]

  var floor = Floor { opening_price: 200, exchange: Exchange.new(cash) }
  for (tick, taker, side, sacks, price, maker) in trades {
    floor.tick = tick
    make_trade(edit floor, taker, side, sacks, price, maker)
  }

  for story in hail_and_rain().stories {
    floor.tick = story.breaks_at
    floor.announce(story.headline, story.value)
  }

  (review_of(floor.exchange.ledger.trades, hail_and_rain()), floor)
}

fn frame_of(page: Page, review: Review, floor: Floor, size: (Int, Int) = (80, 24)) -> tui.Frame {
  var session = ui.Session.new(size)
  session.render((edit provider) => with ui.View = edit provider {
    show(page, review, floor, :single_day(1))
  })
}

// A page of this review, with the sample day's floor for all that isn't the review's own.
pub fn review_frame(page: Page, review: Review, size: (Int, Int) = (80, 24)) -> tui.Frame {
  frame_of(page, review, sample_day().1, size)
}

// The words of each row of each panel, on a page of the sample day's review.
fn sample_rows(page: Page, cash: Cash = Cash {}) -> List<Text> {
  (review, floor) = sample_day(cash)
  panel_rows(frame_of(page, review, floor).text())
}

test "the settlement buys back what you owe at the true value" {
  rows = sample_rows(:result)
  expect rows.has("Cash at the opening 10,000") and rows.has("Takings less payments +400")
  expect rows.has("2 sacks owed, at 210 -420")
  expect rows.has("Cash to take home 9,980") and rows.has("Profit -20")
}

test "the settlement starts from this morning's cash, and the profit is still the day's" {
  rows = sample_rows(:result, Cash { you: 10_961 })
  expect rows.has("Cash at the opening 10,961") and rows.has("Cash to take home 10,941")
  expect rows.has("Profit -20")
}

test "a shut stall is shown as shut, and counts as making 0" {
  rows = sample_rows(:result, Cash { okoro: 7_999 })
  expect rows.filter(row => row.contains("shut")) == ["Okoro (shut) 0"]
}

test "each source of profit, and each culprit, is shown with its own amount" {
  rows = sample_rows(:result)
  expect rows.has("Ordinary customers +12") and rows.has("Later news, on your sacks +70")
  expect rows.has("Insiders -36") and rows.has("Rival stalls -66") and rows.has("In 4 trades -20")
  expect rows.filter(row => row.contains("×"))
    == ["Lena was quicker ×5 -60", "Hana heard early ×3 -36", "Mirza your slip ×2 -6"]
}

test "every stall is settled at the true value, and the best comes first" {
  standings = sample_rows(:result)
    .filter(row => row.words().list() is ["You" | "Lena" | "Okoro" | "Mirza", _])

  expect standings == ["Lena +35", "Mirza +16", "Okoro -12", "You -20"]
}

test "each of your trades is listed with what it made, and why" {
  expect sample_rows(:trades).filter(row => row.contains("@")) == [
    "09:02 bought 4 @197 Noor, exporter 200 +12 +40 +52 +52",
    "09:06 sold 3 @203 Hana, insider 215 -36 +15 -21 +31",
    "09:11 sold 5 @203 Lena, rival 215 -60 +25 -35 -4",
    "09:12 bought 2 @218 Mirza, rival 215 -6 -10 -16 -20",
  ]
}

// The first page, with room for the verdict on one row, on a day when you, Lena, Okoro and Mirza
// make these profits.
fn standings_for(profits: [Int]) -> Text {
  (review, _) = sample_day()
  var floor = Floor { opening_price: 200 }
  for at, trader in all_stalls {
    make_trade(edit floor, :noor, :buy, 1, 210 + profits[at], trader)
  }

  floor.announce("Rain", 210)
  frame_of(:result, review, floor, (200, 24)).text()
}

test "a tie for first place isn't called a win" {
  text = standings_for(each([38, 38, -40, -44], [-39, -39, -67, -110]))
  expect not text.contains("The best stall") and not text.contains("least so for yours")
}

test "whatever the four stalls made, the verdict is the one that's true of them" {
  (yours, rivals) = (each(-2..=2), [each(-2..=2), each(-2..=2), each(-2..=2)])
  text = standings_for([yours, rivals[0], rivals[1], rivals[2]])
  has_won = rivals.all(profit => profit < yours)
  was_beaten = rivals.any(profit => profit > yours)

  expect text.contains("The best stall on the floor") == (has_won and yours > 0)
  expect text.contains("least so for yours") == (has_won and yours < 0)
  expect text.contains("somebody read the trades better") == (was_beaten and yours > 0)
  expect text.contains("A costly lesson") == (was_beaten and yours < 0)
  expect text.contains("A dead heat") == (not has_won and not was_beaten and yours != 0)
  expect text.contains("just what you brought") == (yours == 0)
}

// The row of your one trade, on the third page.
fn listed(trade: Trade) -> Text {
  text = review_frame(:trades, review_of([trade], hail_and_rain())).text()
  row = text.lines().first_where(row => row.contains("@")) else panic("the trade isn't listed")
  row.trim_end()
}

test "a trade at under 100 coins keeps its figures under their headings" {
  trade = Trade { tick: 0, taker: :lena, maker: :you, taker_side: :buy, price: 99, sacks: 1 }
  expect listed(trade)
    == " 09:00 sold    1 @99  Lena, rival        200    -101     -10      -111    -111"
}

test "at any price and size, your trades' columns line up" (price: Price, taker_side: Side) {
  row = listed(Trade {
    tick: 0,
    taker: :sunniva,
    maker: :you,
    taker_side,
    price,
    sacks: each(1, 15),
  })

  expect row.find_bytes("Sunniva") == 22 and row.size == 78
}

test "all ten rows of those who picked you off fit and line up, however much they took" {
  insiders: List<Trader> = [:hana, :noor, :chandra, :sunniva]
  story = Story { headline: "Hail", value: 215, leaks_at: 50, breaks_at: 100, insiders }
  var ledger = Ledger.new(), game = at_the_bell(7)
  trade = Trade { tick: 60, taker: :hana, maker: :you, taker_side: :buy, price: 203, sacks: 6 }
  for taker in insiders { ledger.record(Trade { ..trade, taker }) }
  for at, taker in [Trader.lena, :okoro, :mirza] {
    for _ in 0..[2, 20, 180][at] {
      ledger.record(Trade { ..trade, taker, tick: 100 })
      ledger.record(Trade { ..trade, taker, tick: 200, price: 22 })
    }
  }

  review = review_of(ledger.trades, News { opening_price: 200, stories: [story] })
  show_review(edit game.app, review)
  expect drawn_sack_rows(game.press("")) == [
    " Mirza   your slip   ×1080   -208,440 ",
    " Okoro   your slip    ×120    -23,160 ",
    " Mirza   was quicker ×1080    -12,960 ",
    " Lena    your slip     ×12     -2,316 ",
    " Okoro   was quicker  ×120     -1,440 ",
    " Lena    was quicker   ×12       -144 ",
    " Hana    heard early    ×6        -72 ",
    " Noor    heard early    ×6        -72 ",
    " Chandra heard early    ×6        -72 ",
    " Sunniva heard early    ×6        -72 ",
  ]
}

test "every page of the review comes to the profit in the ledger" (
  seed: u32,
  commands: List<Command>,
) {
  set_time_limit(120s)
  var game = at_the_bell(seed, commands)
  floor = game.app.day.floor
  profit = floor.exchange.ledger.profit(:you, floor.guide())
  screen = game.press("")
  expect screen.contains("True value {floor.guide()}")
  expect figure(screen, "Profit") == look.signed(profit)
  expect figure(screen, "│ In ") == look.signed(profit)
  expect figure(screen, "Cash to take home") == (10_000 + profit).with_commas()

  _ = game.press("3")
  last_row =
    game.press(end).lines().last_where(row => row.contains("bought") or row.contains("sold"))

  // The eleventh word is the running total.
  expect (last_row?.words().get(10) else "0") == look.signed(profit)
}

test "the review names who heard early, and who picked you off" {
  var game = at_the_bell(7)
  :closed(review) = copy game.app.phase else panic("the bell has rung")
  named = culprits.add_up(review.deals)
  expect named.size >= 2
  for culprit in named {
    expect figure(game.press("1"), "│ {culprit.trader.title} ") == look.signed(-culprit.loss)
  }

  for story in review.news.stories {
    row = game.press("2").lines().last_where(row => row.contains(story.headline)) else ""
    expect not row.is_empty() and story.insiders.all(trader => row.contains(trader.title))
  }
}

test "day 13 makes -1,542 if it's left alone" {
  expect figure(at_the_bell(13).press(""), "Profit") == "-1,542"
}

// The review of day 12, if you keep a gap of 40 and center it at each bulletin.
fn after_no_trades() -> Game {
  var game =
    after_typing(12, [(0, right.repeat(17)), (136, "c"), (284, "c"), (384, "c"), (571, "c")])
  expect panel_rows(game.press("")).has("Size 5 Gap 40")
  game.skip_to(720)
  game
}

test "a day with no trades of yours has nothing to settle, to blame or to list" {
  var game = after_no_trades()
  result = game.press("")
  for row in ["0 sacks held, at 221 0", "In 0 trades 0", "Nobody did."] {
    expect panel_rows(result).has(row)
  }

  expect stall_rows(result).first_items(4) == ["Lena +876", "Okoro +389", "You 0", "Mirza -27"]
  expect game.press("3").contains("You made no trades.")
}

test "page 2 lists each story with who knew it, and marks no pick-off if there was none" {
  var game = after_no_trades()
  screen = game.press("2")
  stories = panel_rows(screen).filter(row => row.find(':') == 2)
  expect stories.size == 5
  for at, (start, names) in [
    ("10:08 +18", "Sunniva, Tariq"),
    ("11:22 +9", "Tariq, Rafael, Emeka"),
    ("12:12 -14", "nobody knew"),
    ("13:45 -14", "Sunniva, Emeka, Rafael"),
    ("15:00 +18", "Rafael, Tariq"),
  ] {
    expect stories[at] == "{start} {game.app.day.floor.bulletins[at].headline} {names}"
  }

  expect screen.count("×") == 1 and screen.contains("× you were picked off")
}
