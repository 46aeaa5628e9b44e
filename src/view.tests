import ./stall { Quote }
import ./testing/game { after_typing, at_the_bell, started }
import ./testing/keyboard { down, enter, left, page_down, page_up, right, up }
import ./testing/screen { figure, panel_rows }

test "each key changes your quote" {
  (keys, move, margin, size) = each(
    (up, 1, 3, 5),
    (down, -1, 3, 5),
    (page_up, 5, 3, 5),
    (page_down, -5, 3, 5),
    (right, 0, 4, 5),
    (left, 0, 2, 5),
    ("+=", 0, 3, 7),
    ("-", 0, 3, 4),
    ("{up}c", 0, 3, 5),
  )

  var game = started()
  middle = game.app.day.floor.guide() + move
  screen = game.press(keys)
  expect game.app.day.your_stall().quote == Quote { middle, margin, size }
  expect screen.contains("Sell {middle + margin}") and screen.contains("Buy  {middle - margin}")
}

// Whether the book has these rows, with no more names in them, and both of your sides say this.
fn shows_places(screen: Str, rows: [Str], status: Str) -> Bool {
  cells = panel_rows(screen)
  rows.all(row => cells.any(cell => cell == row))
    and cells.count(cell => cell.ends_with(" {status}")) == 2
}

test "a smaller size leaves you first in line" {
  screen = started(13).press("--")
  expect shows_places(screen, ["194 ×6 You Lena", "188 ×6 You Lena"], "first in line")
  expect screen.contains("Size   3")
}

test "a larger size leaves as many sacks ahead of you" {
  screen = started(14).press("+++")
  expect shows_places(screen, ["189 ×11 Lena You", "183 ×11 Lena You"], "3 ahead")
  expect screen.contains("Size   8")
}

test "a larger size leaves you first in line, with the added sacks behind Lena's" {
  screen = started(13).press("+++")
  expect shows_places(screen, ["194 ×11 You Lena You", "188 ×11 You Lena You"], "first in line")
}

test "moving your prices or changing your gap sends you to the back, even if you undo it" {
  screen = started(13).press(each("{up}{down}", "{right}{left}"))
  expect shows_places(screen, ["194 ×8 Lena You", "188 ×8 Lena You"], "3 ahead")
}

test "while you're pulled out, a size key changes only the size that you come back with" {
  var game = started(13)
  screen = game.press(" +")
  expect screen.contains("Size   6") and screen.count("You ") == 0
  expect shows_places(game.press(" "), ["194 ×9 Lena You", "188 ×9 Lena You"], "3 ahead")
}

// On day 14, customers have just emptied your bid at tick 80, and Okoro is offering at its price.
test "- only withdraws, even when a side has been emptied" {
  var game = after_typing(14, [(80, "")])
  trades = copy game.app.day.floor.exchange.ledger.trades
  shown = panel_rows(game.press("-"))
  for row in [
    "Size 4 Gap 6", "Cash 12,583", "Sacks -13 of ±30", "183 ×5 Okoro", "189 ×10 You Mirza",
  ] {
    expect shown.has(row)
  }

  expect shown.has("Buy 183 restocking")
    and game.app.day.floor.exchange.book.waiting(:you, :buy) == 0

  smallest = panel_rows(game.press("---"))
  expect smallest.has("Size 1 Gap 6") and smallest.has("189 ×7 You Mirza")
  expect game.app.day.floor.exchange.ledger.trades == trades
}

test "+ offers the new size at once, and leaves the next top-up to replace what that trades" {
  var game = after_typing(14, [(80, "+")])
  expect panel_rows(game.press("")).has("You buys 5 @183 Okoro")
  expect game.app.day.floor.exchange.book.waiting(:you, :buy) == 1
}

test "a customer who takes many of your orders at once has one row in Trades" {
  var game = after_typing(12, [(0, "+".repeat(10))])
  expect panel_rows(game.wait(30)).filter(row => row.contains("@")) == [
    "Hana buys 3 @207 You",
    "Lena buys 6 @207 You",
    "Priya buys 6 @207 You",
    "Priya buys 4 @207 You",
    "Kaveh buys 1 @207 You",
    "Kaveh buys 3 @207 Lena",
    "Kaveh buys 2 @207 You",
    "Bashir sells 1 @201 You",
    "Tariq buys 3 @207 You",
  ]
}

test "day 13 makes -1,542 if it's left alone" {
  expect figure(at_the_bell(13).press(""), "Profit") == "-1,542"
}

test "Space takes your orders out of the book for five seconds" {
  var game = started()
  expect game.press("").count("You ") == 2
  expect game.press(" ").count("You ") == 0
  expect game.wait(19).contains("out █") and not game.wait(1).contains("out █")
}

test "news shows only once it has broken" {
  var game = started()
  while game.app.day.floor.bulletins.is_empty() {
    expect game.press("").contains("No word from the hills yet")
    _ = game.wait(1)
  }

  bulletin = game.app.day.floor.bulletins[0]
  expect game.press("").contains("Guide price {bulletin.price}")
  expect game.press("").contains(bulletin.headline)
}

test "trading keys don't leave the review, and n starts the next day" {
  var game = at_the_bell(7)
  before = game.press("")
  expect game.press("{up}{right} +-cp") == before
  expect game.press("3n").contains("opening bell on day 8") and game.app.page is :result
}

test "a day that's played alone has three pages, and carries nothing over" {
  var game = started(12)
  _ = game.press("{page_up}{page_up}")
  game.skip_to(719)
  review = game.wait(1)
  expect review.contains(" 1 2 3 pages")
    and not review.contains("week")
    and game.press("4") == review

  expect game.press("n").contains("opening bell on day 13")
  floor = game.press(enter)
  expect figure(floor, "Cash") == "10,000" and floor.contains("of ±30")
  game.skip_to(719)
  expect game.app.day.floor.stars.is_empty() and figure(game.wait(1), "Profit") == "-1,542"
}

test "nothing on the trading screen is cut short, even in a heavy run" {
  var game = started(), heaviest = 0
  while game.app.day.floor.tick < 719 {
    screen = game.wait(1)
    floor = game.app.day.floor
    heaviest = max(heaviest, floor.flow(:sell))
    expect screen.contains("customers just sold {floor.flow(:sell)} ")
    expect screen.contains(" {floor.flow(:buy)} just bought")
    _ = game.press("c")
  }

  expect heaviest > 40
}
