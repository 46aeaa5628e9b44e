// What each key does. Pausing, quitting, resizing and the size keys have test files of their own.
import ./stall { Quote }
import ./testing/game { at_the_bell, started }
import ./testing/keyboard { down, enter, left, page_down, page_up, right, up }
import ./testing/screen { figure }

test "each key changes your quote" {
  (keys, move, margin, size) = each(
    (up, 1, 3, 5),
    (down, -1, 3, 5),
    (page_up, 5, 3, 5),
    (page_down, -5, 3, 5),
    (right, 0, 4, 5),
    (left, 0, 2, 5),
    ("+=", 0, 3, 7),
    ("-", 0, 3, 4),
    ("{up}c", 0, 3, 5),
  )

  var game = started()
  middle = game.app.day.floor.guide() + move
  screen = game.press(keys)
  expect game.app.day.your_stall().quote == Quote { middle, margin, size }
  expect screen.contains("Sell {middle + margin}") and screen.contains("Buy  {middle - margin}")
}

test "PgUp and PgDn stop at the ends of the range of prices" {
  var game = started(12)
  highest = game.press(page_up.repeat(200))
  expect highest.contains("Sell 982 ") and highest.contains("Buy  976 ")
  lowest = game.press(page_down.repeat(200))
  expect lowest.contains("Sell  24 ") and lowest.contains("Buy   18 ")
}

test "Space takes your orders out of the book for five seconds" {
  var game = started()
  expect game.press("").count("You ") == 2
  expect game.press(" ").count("You ") == 0
  expect game.wait(19).contains("out █") and not game.wait(1).contains("out █")
}

test "trading keys don't leave the review, and n starts the next day" {
  var game = at_the_bell(7)
  before = game.press("")
  expect game.press("{up}{right} +-cp") == before
  expect game.press("3n").contains("opening bell on day 8") and game.app.page is :result
}

test "a day that's played alone has three pages, and carries nothing over" {
  var game = started(12)
  _ = game.press("{page_up}{page_up}")
  game.skip_to(719)
  review = game.wait(1)
  expect review.contains(" 1 2 3 pages")
    and not review.contains("week")
    and game.press("4") == review

  expect game.press("n").contains("opening bell on day 13")
  floor = game.press(enter)
  expect figure(floor, "Cash") == "10,000" and floor.contains("of ±30")
  game.skip_to(719)
  expect game.app.day.floor.stars.is_empty() and figure(game.wait(1), "Profit") == "-1,542"
}

test "after the last single day, n goes on to day 0" {
  var game = at_the_bell(u32.max_value())
  expect game.press("").lines()[0].contains("Day 4294967295")
  expect game.press("n").contains("Press Enter to ring the opening bell on day 0.")
}
