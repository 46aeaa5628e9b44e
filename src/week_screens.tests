// A week as the player sees it: its mornings, its reviews and the way from each day to the next.
import ./look
import ./testing/game { Game, after_monday }
import ./testing/keyboard { enter, page_down, page_up }
import ./testing/samples { week_after }
import ./testing/screen { panel_rows, squeezed, stall_rows }
import ./trading { Trader }
import ./week { Week }

test "Monday's screen is the welcome, and explains the week" {
  number = each(u32(12), u32.max_value())
  var game = Game.for_week(Week.new(number))
  words = squeezed(game.press(""))
  expect words.contains("You run a stall") and words.contains("passes to someone new.")
  expect words.contains("Every stall starts with 10,000 coins, and credit to own or owe 30 sacks.")
  expect words.contains("opening bell on Monday of week {number}.")
}

test "Monday's floor is the single day's but for its title, and no name has a star" {
  var week = Game.for_week(Week.new(12)), alone = Game.for_day(12)
  var keys = "{enter}{page_up}{page_up}"
  while not week.app.day.is_over() {
    (screen, usual) = (week.press(keys), alone.press(keys))
    expect screen.lines()[0].contains("Monday") and screen.lines()[1..] == usual.lines()[1..]
    expect not screen.contains("*")
    keys = ""
    for _ in 0..10 {
      week.app.advance()
      alone.app.advance()
    }
  }
}

test "n leads to the next morning, which gives the cash, credit and stars, and waits for Enter" {
  var game = after_monday()
  morning = game.press("n")
  expect morning.lines()[2..10].map(row => Text(row.trim_end())) == [
    "    Stall        Cash     Credit",
    "    You        10,961  ±39 sacks",
    "    Lena       10,717  ±37 sacks",
    "    Okoro      10,385  ±33 sacks",
    "    Mirza       9,884  ±28 sacks",
    "",
    "    Starred today, for hearing early yesterday:",
    "      Emeka*  Rafael*  Sunniva*  Tariq*",
  ]
  expect morning.contains("TUESDAY MORNING") and morning.count("*") == 4

  game.session.advance(1m)
  expect game.press("n{page_up} +p4") == morning

  floor = game.press(enter)
  expect floor.contains("Tuesday") and floor.contains("Guide price 191") and floor.contains("09:00")
  for row in ["Cash 10,961", "Sacks 0 of ±39", "Profit 0", "Size 5 Gap 6"] {
    expect panel_rows(floor).has(row)
  }

  expect floor.contains("Buy  188") and floor.contains("Sell 194")
}

test "Tuesday is settled from Monday's cash, and just the names in its review are starred next" {
  var game = after_monday()
  _ = game.press("n")
  review = game.play_day(each(" ", "{page_down}{page_down}"))
  expect review.contains("True value 135") and panel_rows(review).has("Cash at the opening 10,961")

  (who_knew, wednesday) = (game.press("2"), game.press("n"))
  expect wednesday.contains("WEDNESDAY MORNING")
  for trader in Trader.all {
    expect wednesday.contains("{trader.title}*")
      == (trader.is_customer() and who_knew.contains(trader.title))
  }
}

test "a shut rival is shown as shut for the rest of the week" {
  var game = Game.for_week(week_after([[9_000, 0, 0, 0], [0, 0, 0, -2_001]]))
  for _ in 0..3 {
    expect panel_rows(game.press("")).has("Mirza 7,999 shut")
      and panel_rows(game.press(enter)).has("Mirza shut")
    _ = game.play_day()
    expect panel_rows(game.press("1")).has("Mirza (shut) 0")
    _ = game.press("n")
  }
}

test "with 8,000 coins n goes to Thursday, and with 7,999 to the next week" {
  (loss, date) = each((2_000, "Thursday of week 12"), (2_001, "Monday of week 17"))
  var game = Game.for_week(week_after([[0; 4], [0; 4]]))
  _ = game.play_day_making([-loss, 0, 0, 0])
  expect game.press("n").contains(date)
}

test "after Friday, n gives just what the week five later starts with" {
  (number, next) = each((u32(12), u32(17)), (u32.max_value(), u32(4)))
  var game = Game.for_week(Week.new(number)), fresh = Game.for_week(Week.new(next))
  for yours in [961, -200, 300, 0, 439] {
    _ = game.play_day_making([yours, 100, 0, -500])
    _ = game.press("3n")
  }

  expect game.frame().runs() == fresh.frame().runs() and game.app.day.floor == fresh.app.day.floor
  expect game.play_day() == fresh.play_day() and game.app.today == fresh.app.today
}

// Whether the screen says that you've won the week, tied it or lost it.
fn verdicts(screen: Str) -> List<Text> {
  phrases: List<Text> = ["won the week", "week is a dead heat", "lost the week"]
  phrases.filter(phrase => screen.contains(phrase))
}

test "Monday's review opens on page 1, and page 4 has the week so far, with no verdict" {
  var game = after_monday()
  review = game.press("")
  expect review.contains("Settlement") and review.contains(" 4 The week\n")
  expect review.contains(" 1 2 3 4 pages") and review.contains("n next day")

  week = game.press("4")
  expect stall_rows(week)
    == ["You +961 10,961", "Lena +717 10,717", "Okoro +385 10,385", "Mirza -116 9,884"]
  expect verdicts(week).is_empty()
}

test "every page gives the weekday, the cash that you take home and the credit that you had" {
  var game = after_monday()
  expect game.press(each("1", "2", "3", "4"))
    .contains("Monday, week 12  Cash 10,961  Credit was ±30")

  _ = game.press("n")
  review = game.play_day()
  floor = game.app.day.floor
  profit = floor.exchange.ledger.profit(:you, 135)
  cash = (10_961 + profit).with_commas()
  expect review.contains("Tuesday, week 12  Cash {cash}  Credit was ±39")
  expect panel_rows(review).has("Cash to take home {cash}")
    and panel_rows(review).has("Profit {look.signed(profit)}")
}

test "after Friday, the review opens on the verdict" {
  (best, verdict) =
    each((1_499, "won the week"), (1_500, "week is a dead heat"), (1_501, "lost the week"))
  var game =
    Game.for_week(week_after([[961, 0, 0, 0], [-200, 0, 0, 0], [300, 0, best, 0], [0, -5, 0, 0]]))
  screen = game.play_day_making([439, 0, 0, 0])
  expect verdicts(screen) == ["{verdict}"] and screen.contains("n next week")
  expect stall_rows(screen)[if best > 1_500 { 1 } else { 0 }] == "You +961 -200 +300 0 +439 11,500"
  expect not screen.contains("shut")
}

test "if you're shut, the review opens on page 4 and says that you've lost, even if you're richest" {
  var game = Game.for_week(week_after([[0; 4], [0; 4]]))
  screen = game.play_day_making([-2_001, -3_000, -3_000, -3_000])
  expect screen.contains("your stall is shut") and verdicts(screen) == ["lost the week"]
  expect stall_rows(screen)[0] == "You 0 0 -2,001 7,999 shut"
}

test "the week's figures fit and line up, however large they are" {
  var game =
    Game.for_week(week_after([[5, 1_200_000, 0, -1], [0, -30, 0, -2_000], [0, 0, 40, 0], [0; 4]]))
  screen = game.play_day_making([-1_250_000, 0, 0, 0])
  expect screen.lines()[4..9] == [
    "│ Stall     Monday    Tuesday  Wednesday   Thursday     Friday       Cash      │",
    "│ Lena  +1,200,000        -30          0          0          0  1,209,970      │",
    "│ Okoro          0          0        +40          0          0     10,040      │",
    "│ Mirza         -1     -2,000          0          0          0      7,999 shut │",
    "│ You           +5          0          0          0 -1,250,000 -1,239,995 shut │",
  ]
}

test "the review's title fits in the longest week, on the worst Wednesday" {
  var game = Game.for_week(Week.new(u32.max_value()))
  for _ in 0..2 {
    _ = game.play_day_making([0; 4])
    _ = game.press("n")
  }

  expect game.play_day_making([-9_000_000, 0, 0, 0])
    .contains("THE CLOSING BELL   Wednesday, week 4294967295  Cash -8,990,000  Credit was ±30")
}
