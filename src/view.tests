import ./day { Day }
import ./floor { Floor }
import ./stall { Quote }
import ./testing/game { Game, after_typing, at_the_bell, started, tick_length }
import ./testing/keyboard { down, end, enter, left, page_down, page_up, right, up }
import ./testing/screen { figure, panel_rows }
import ./testing/script { once_through }
import ./trading { Tick, Trader }

test "the clock waits for the opening bell, and stops for a pause" {
  var game = Game.for_day(7)
  expect game.wait(10).contains("opening bell on day 7")
  expect game.press(enter).contains("09:00") and game.wait(10).contains("09:05")

  quote = game.app.day.your_stall().quote
  expect game.press("p+").contains("Paused") and game.wait(10).contains("09:05")
  expect game.app.day.your_stall().quote == quote
  expect not game.press("p").contains("Paused") and game.wait(10).contains("09:10")
}

test "a pause shows the clock, and no price, name or figure" {
  var game = started(12)
  screen = game.press("p")
  expect screen.contains("09:00") and screen.contains("Paused")
  expect screen.contains("p to go on") and screen.contains("q to quit")
  expect not screen.replace("09:00", "").replace("15:00", "").bytes.any(byte => byte.is_digit())
  expect not Trader.all.any(trader => screen.contains(trader.title))
  expect game.wait(240) == screen and game.press(page_up) == screen
}

// Every cell of the screen, with its colors, in a pause that comes after these commands.
fn paused_screen(
  seed: u32,
  commands: [Command],
  now: Tick,
  size: (Int, Int),
) -> List<List<tui.Run>> {
  var game = started(seed)
  game.skip_to(now, once_through(commands))
  game.session.resize(size)
  _ = game.press("p")
  game.frame().runs()
}

test "a pause looks the same on every day, whatever has been traded" (
  seed: u32,
  commands: List<Command>,
  time: u16,
) {
  (now, size) = (time % 720, each((80, 24), (200, 60)))
  expect paused_screen(seed, commands, now, size) == paused_screen(12, [], now, size)
}

test "short spells between pauses don't hold the clock still" {
  var game = started(12)
  _ = game.press("p")
  for _ in 0..50 {
    _ = game.press("p")
    game.session.advance(200ms)
    _ = game.press("p")
  }

  expect game.press("").contains("09:25")
}

test "going on plays one tick, however quickly you pause again" {
  var game = started(12)
  screen = game.press("p" + "pp".repeat(50))
  expect screen.contains("Paused") and screen.contains("09:25")
  var unpaused = started(12)
  expect game.press("p") == unpaused.wait(51)
}

test "going on plays a tick before any later key, and the next comes a full tick later" {
  var game = started(12), unpaused = started(12)
  expect game.wait(135).contains("10:07") and game.press("p").contains("Paused")
  _ = unpaused.wait(136)

  keys = each("", up)
  screen = game.press("p{keys}")
  expect screen.contains("10:08") and screen.contains("Guide price 222")
  expect screen == unpaused.press(keys) and game.app.day.floor == unpaused.app.day.floor

  game.session.advance(249ms)
  _ = game.press("")
  expect game.app.day.floor.tick == 136
  game.session.advance(1ms)
  _ = game.press("")
  expect game.app.day.floor.tick == 137
}

test "going on from the last tick rings the closing bell" {
  var game = started(12)
  game.skip_to(719)
  expect game.press("p").contains("Paused")
  expect game.press(each("p", "pp")).contains("THE CLOSING BELL")
}

test "each key changes your quote" {
  (keys, move, margin, size) = each(
    (up, 1, 3, 5),
    (down, -1, 3, 5),
    (page_up, 5, 3, 5),
    (page_down, -5, 3, 5),
    (right, 0, 4, 5),
    (left, 0, 2, 5),
    ("+=", 0, 3, 7),
    ("-", 0, 3, 4),
    ("{up}c", 0, 3, 5),
  )

  var game = started()
  middle = game.app.day.floor.guide() + move
  screen = game.press(keys)
  expect game.app.day.your_stall().quote == Quote { middle, margin, size }
  expect screen.contains("Sell {middle + margin}") and screen.contains("Buy  {middle - margin}")
}

// Whether the book has these rows, with no more names in them, and both of your sides say this.
fn shows_places(screen: Str, rows: [Str], status: Str) -> Bool {
  cells = panel_rows(screen)
  rows.all(row => cells.any(cell => cell == row))
    and cells.count(cell => cell.ends_with(" {status}")) == 2
}

test "a smaller size leaves you first in line" {
  screen = started(13).press("--")
  expect shows_places(screen, ["194 ×6 You Lena", "188 ×6 You Lena"], "first in line")
  expect screen.contains("Size   3")
}

test "a larger size leaves as many sacks ahead of you" {
  screen = started(14).press("+++")
  expect shows_places(screen, ["189 ×11 Lena You", "183 ×11 Lena You"], "3 ahead")
  expect screen.contains("Size   8")
}

test "a larger size leaves you first in line, with the added sacks behind Lena's" {
  screen = started(13).press("+++")
  expect shows_places(screen, ["194 ×11 You Lena You", "188 ×11 You Lena You"], "first in line")
}

test "moving your prices or changing your gap sends you to the back, even if you undo it" {
  screen = started(13).press(each("{up}{down}", "{right}{left}"))
  expect shows_places(screen, ["194 ×8 Lena You", "188 ×8 Lena You"], "3 ahead")
}

test "while you're pulled out, a size key changes only the size that you come back with" {
  var game = started(13)
  screen = game.press(" +")
  expect screen.contains("Size   6") and screen.count("You ") == 0
  expect shows_places(game.press(" "), ["194 ×9 Lena You", "188 ×9 Lena You"], "3 ahead")
}

// On day 14, customers have just emptied your bid at tick 80, and Okoro is offering at its price.
test "- only withdraws, even when a side has been emptied" {
  var game = after_typing(14, [(80, "")])
  trades = copy game.app.day.floor.exchange.ledger.trades
  shown = panel_rows(game.press("-"))
  for row in [
    "Size 4 Gap 6", "Cash 12,583", "Sacks -13 of ±30", "183 ×5 Okoro", "189 ×10 You Mirza",
  ] {
    expect shown.has(row)
  }

  expect shown.has("Buy 183 restocking")
    and game.app.day.floor.exchange.book.waiting(:you, :buy) == 0

  smallest = panel_rows(game.press("---"))
  expect smallest.has("Size 1 Gap 6") and smallest.has("189 ×7 You Mirza")
  expect game.app.day.floor.exchange.ledger.trades == trades
}

test "+ offers the new size at once, and leaves the next top-up to replace what that trades" {
  var game = after_typing(14, [(80, "+")])
  expect panel_rows(game.press("")).has("You buys 5 @183 Okoro")
  expect game.app.day.floor.exchange.book.waiting(:you, :buy) == 1
}

test "a customer who takes many of your orders at once has one row in Trades" {
  var game = after_typing(12, [(0, "+".repeat(10))])
  expect panel_rows(game.wait(30)).filter(row => row.contains("@")) == [
    "Hana buys 3 @207 You",
    "Lena buys 6 @207 You",
    "Priya buys 6 @207 You",
    "Priya buys 4 @207 You",
    "Kaveh buys 1 @207 You",
    "Kaveh buys 3 @207 Lena",
    "Kaveh buys 2 @207 You",
    "Bashir sells 1 @201 You",
    "Tariq buys 3 @207 You",
  ]
}

test "day 13 makes -1,542 if it's left alone" {
  expect figure(at_the_bell(13).press(""), "Profit") == "-1,542"
}

test "Space takes your orders out of the book for five seconds" {
  var game = started()
  expect game.press("").count("You ") == 2
  expect game.press(" ").count("You ") == 0
  expect game.wait(19).contains("out █") and not game.wait(1).contains("out █")
}

test "news shows only once it has broken" {
  var game = started()
  while game.app.day.floor.bulletins.is_empty() {
    expect game.press("").contains("No word from the hills yet")
    _ = game.wait(1)
  }

  bulletin = game.app.day.floor.bulletins[0]
  expect game.press("").contains("Guide price {bulletin.price}")
  expect game.press("").contains(bulletin.headline)
}

test "a window that's too small pauses the game, until you press p in one that fits" {
  var game = started(12)
  _ = game.wait(10)
  game.session.resize(each((79, 24), (80, 23), (1, 1)))
  _ = game.press("p")
  _ = game.wait(10)
  game.session.resize((80, 24))
  expect game.press("").contains("Paused") and game.wait(10).contains("09:05")
  expect game.press("p").contains("Order book") and game.app.day.floor.tick == 11
}

// The tests of pausing count time in fifths of a tick.
const beats_per_tick = 5

type Beats = Int where 1 <= it <= 2 * beats_per_tick
type Press = pause | raise | lower | pull_out
type Window = usual | large | narrow | short

// The keys of one step are typed together, with no frame between them.
type Step = wait(Beats) | press(List<Press>) | resize(Window)

table Press.text(self) -> Str {
  :pause    => "p"
  :raise    => page_up
  :lower    => page_down
  :pull_out => " "
}

table Window.size(self) -> (Int, Int) {
  :usual  => (80, 24)
  :large  => (100, 30)
  :narrow => (79, 24)
  :short  => (80, 23)
}

// Takes a step, and hands `watch` the screen after it, or after each beat of a wait.
fn Game.take_step(edit self, step: Step, watch: fn(Str, Floor)) {
  match step {
    :wait(beats) => for _ in 0..beats {
      @session.advance(tick_length / beats_per_tick)
      watch(@press(""), @app.day.floor)
    }
    :press(keys) => watch(@press(keys.map(key => key.text()).join("")), @app.day.floor)
    :resize(window) => {
      @session.resize(window.size())
      watch(@press(""), @app.day.floor)
    }
  }
}

test "however you pause or resize, you get at most a tick's time on the floor between two ticks" (
  steps: List<Step>,
) {
  set_time_limit(120s)
  var game = started(), last_tick = 0, beats_on_floor = 0, is_on_floor = true
  for step in steps {
    game.take_step(step, (screen, floor) => {
      if step is :wait(_) and is_on_floor { beats_on_floor += 1 }
      expect beats_on_floor <= beats_per_tick
      if floor.tick > last_tick { (last_tick, beats_on_floor) = (floor.tick, 0) }
      is_on_floor = screen.contains("Order book")
    })
  }
}

// The rules of a pause, with no screen or timer. Its day hears only of ticks and trading keys.
type Model { day: Day, is_paused: Bool = false, fits: Bool = true, beats: Int = 0 }

fn Model.take_step(edit self, step: Step) {
  match step {
    :wait(beats) => if not @is_paused {
      @beats += beats
      for _ in 0..@beats / beats_per_tick { @day.advance() }
      @beats %= beats_per_tick
    }
    :press(keys) => for key in keys { @press(key) }
    :resize(window) => {
      @fits = window is :usual | :large
      if not @fits { @is_paused = true }
    }
  }
}

fn Model.press(edit self, key: Press) {
  if not @fits or (@is_paused and key != :pause) { return }
  match key {
    :pause => {
      if @is_paused { @day.advance() }
      (@is_paused, @beats) = (not @is_paused, 0)
    }
    :raise => @day.obey(:move(5))
    :lower => @day.obey(:move(-5))
    :pull_out => @day.obey(:pull_out)
  }
}

test "a day is decided by its number and the tick of each trading key, however you pause" (
  seed: u32,
  steps: List<Step>,
) {
  set_time_limit(120s)
  var game = started(seed)
  game.skip_to(each(0, 130, 715))
  var model = Model { day: game.app.day }
  for step in steps {
    game.take_step(step, (_, _) => {})
    model.take_step(step)
    expect game.app.day.floor == model.day.floor
    expect game.app.day.your_stall() == model.day.your_stall()
    expect game.press("").contains("Order book") == not (model.is_paused or model.day.is_over())
  }
}

test "trading keys don't leave the review, and n starts the next day" {
  var game = at_the_bell(7)
  before = game.press("")
  expect game.press("{up}{right} +-cp") == before
  expect game.press("3n").contains("opening bell on day 8") and game.app.page is :result
}

test "a day that's played alone has three pages, and carries nothing over" {
  var game = started(12)
  _ = game.press("{page_up}{page_up}")
  game.skip_to(719)
  review = game.wait(1)
  expect review.contains(" 1 2 3 pages")
    and not review.contains("week")
    and game.press("4") == review

  expect game.press("n").contains("opening bell on day 13")
  floor = game.press(enter)
  expect figure(floor, "Cash") == "10,000" and floor.contains("of ±30")
  game.skip_to(719)
  expect game.app.day.floor.stars.is_empty() and figure(game.wait(1), "Profit") == "-1,542"
}

test "shrinking and growing the window keeps your place in your trades" {
  var game = at_the_bell(7)
  top = game.press("3")
  scrolled = game.press(page_down)
  expect scrolled != top

  game.session.resize((79, 24))
  _ = game.press("")
  game.session.resize((80, 24))
  expect game.press("") == scrolled
}

// A key that the welcome screen or the review listens for.
table MenuKey | text: Str {
  enter       | enter
  next_day    | "n"
  pause       | "p"
  result      | "1"
  story       | "2"
  trades      | "3"
  up          | up
  down        | down
  page_down   | page_down
  end         | end
}

// These are typed again after each of the other keys, so a long list would make the test slow.
type FewKeys = List<MenuKey> where it.size <= 4

// Makes the window too small in each way, types these keys, and restores it.
fn Game.expect_same_after_shrinking(edit self, keys: [MenuKey]) {
  before = @frame().runs()
  for size in [(79, 24), (80, 23), (79, 60), (1, 1)] {
    @session.resize(size)
    expect not @press(keys.map(key => key.text).join("")).contains("CLOSING BELL")
    @session.resize((80, 24))
    expect @frame().runs() == before
  }
}

test "outside trading, a small window takes no keys, and growing it brings back the same screen" (
  earlier: List<MenuKey>,
  meanwhile: FewKeys,
) {
  set_time_limit(120s)
  var welcomed = Game.for_day(7), game = at_the_bell(7)
  welcomed.expect_same_after_shrinking(meanwhile)

  _ = game.press("3")
  for key in earlier {
    _ = game.press(key.text)
    if game.app.phase is :trading { return }
    game.expect_same_after_shrinking(meanwhile)
  }
}

test "q quits from a pause, and from a window that's too small" {
  var game = match each(0..3) {
    0 => Game.for_day(7)
    1 => started()
    else => at_the_bell(7)
  }

  _ = game.press("3p")
  game.session.resize(each((80, 24), (79, 24)))
  _ = game.press("q")
  expect game.session.has_quit()
}

test "nothing on the trading screen is cut short, even in a heavy run" {
  var game = started(), heaviest = 0
  while game.app.day.floor.tick < 719 {
    screen = game.wait(1)
    floor = game.app.day.floor
    heaviest = max(heaviest, floor.flow(:sell))
    expect screen.contains("customers just sold {floor.flow(:sell)} ")
    expect screen.contains(" {floor.flow(:buy)} just bought")
    _ = game.press("c")
  }

  expect heaviest > 40
}
