import ./stall { Quote }
import ./testing/game { after_typing, at_the_bell, started }
import ./testing/keyboard { down, enter, left, page_down, page_up, right, up }
import ./testing/screen { figure, panel_rows }

test "each key changes your quote" {
  (keys, move, margin, size) = each(
    (up, 1, 3, 5),
    (down, -1, 3, 5),
    (page_up, 5, 3, 5),
    (page_down, -5, 3, 5),
    (right, 0, 4, 5),
    (left, 0, 2, 5),
    ("+=", 0, 3, 7),
    ("-", 0, 3, 4),
    ("{up}c", 0, 3, 5),
  )

  var game = started()
  middle = game.app.day.floor.guide() + move
  screen = game.press(keys)
  expect game.app.day.your_stall().quote == Quote { middle, margin, size }
  expect screen.contains("Sell {middle + margin}") and screen.contains("Buy  {middle - margin}")
}

test "a customer who takes many of your orders at once has one row in Trades" {
  var game = after_typing(12, [(0, "+".repeat(10))])
  expect panel_rows(game.wait(30)).filter(row => row.contains("@")) == [
    "Hana buys 3 @207 You",
    "Lena buys 6 @207 You",
    "Priya buys 6 @207 You",
    "Priya buys 4 @207 You",
    "Kaveh buys 1 @207 You",
    "Kaveh buys 3 @207 Lena",
    "Kaveh buys 2 @207 You",
    "Bashir sells 1 @201 You",
    "Tariq buys 3 @207 You",
  ]
}

test "day 13 makes -1,542 if it's left alone" {
  expect figure(at_the_bell(13).press(""), "Profit") == "-1,542"
}

test "Space takes your orders out of the book for five seconds" {
  var game = started()
  expect game.press("").count("You ") == 2
  expect game.press(" ").count("You ") == 0
  expect game.wait(19).contains("out █") and not game.wait(1).contains("out █")
}

test "news shows only once it has broken" {
  var game = started()
  while game.app.day.floor.bulletins.is_empty() {
    expect game.press("").contains("No word from the hills yet")
    _ = game.wait(1)
  }

  bulletin = game.app.day.floor.bulletins[0]
  expect game.press("").contains("Guide price {bulletin.price}")
  expect game.press("").contains(bulletin.headline)
}

test "trading keys don't leave the review, and n starts the next day" {
  var game = at_the_bell(7)
  before = game.press("")
  expect game.press("{up}{right} +-cp") == before
  expect game.press("3n").contains("opening bell on day 8") and game.app.page is :result
}

test "a day that's played alone has three pages, and carries nothing over" {
  var game = started(12)
  _ = game.press("{page_up}{page_up}")
  game.skip_to(719)
  review = game.wait(1)
  expect review.contains(" 1 2 3 pages")
    and not review.contains("week")
    and game.press("4") == review

  expect game.press("n").contains("opening bell on day 13")
  floor = game.press(enter)
  expect figure(floor, "Cash") == "10,000" and floor.contains("of ±30")
  game.skip_to(719)
  expect game.app.day.floor.stars.is_empty() and figure(game.wait(1), "Profit") == "-1,542"
}

test "nothing on the trading screen is cut short, even in a heavy run" {
  var game = started(), heaviest = 0
  while game.app.day.floor.tick < 719 {
    screen = game.wait(1)
    floor = game.app.day.floor
    heaviest = max(heaviest, floor.flow(:sell))
    expect screen.contains("customers just sold {floor.flow(:sell)} ")
    expect screen.contains(" {floor.flow(:buy)} just bought")
    _ = game.press("c")
  }

  expect heaviest > 40
}
