// Pausing, by p, by q or by a window that's too small: it hides the floor, gains you no time and
// changes no trade.
import extra/tui
import ./day { Day }
import ./floor { Floor }
import ./stall { Command }
import ./testing/game { Game, after_monday, started, tick_length }
import ./testing/keyboard { down, enter, page_down, page_up, up }
import ./testing/script { once_through, play, settle }
import ./trading { Tick, Trader }
import ./week { Week }

test "the clock waits for the opening bell, and stops for a pause" {
  var game = Game.for_day(7)
  expect game.wait(10).contains("opening bell on day 7")
  expect game.press(enter).contains("09:00") and game.wait(10).contains("09:05")

  quote = game.app.day.your_stall().quote
  expect game.press("p+").contains("Paused") and game.wait(10).contains("09:05")
  expect game.app.day.your_stall().quote == quote
  expect not game.press("p").contains("Paused") and game.wait(10).contains("09:10")
}

test "a pause shows the clock, and no price, name or figure" {
  var game = started(12)
  screen = game.press("p")
  expect screen.contains("09:00") and screen.contains("Paused")
  expect screen.contains("p to go on") and screen.contains("q to quit")
  expect not screen.replace("09:00", "").replace("15:00", "").bytes.any(byte => byte.is_digit())
  expect not Trader.all.any(trader => screen.contains(trader.title))
  expect game.wait(240) == screen and game.press(page_up) == screen
}

// Every cell of the screen, with its colors, in a pause that comes after these commands.
fn paused_screen(
  seed: u32,
  commands: [Command],
  now: Tick,
  size: (Int, Int),
) -> List<List<tui.Run>> {
  var game = started(seed)
  game.skip_to(now, once_through(commands))
  game.session.resize(size)
  _ = game.press("p")
  game.frame().runs()
}

test "a pause looks the same on every day, whatever has been traded" (
  seed: u32,
  commands: List<Command>,
  time: u16,
) {
  (now, size) = (time % 720, each((80, 24), (200, 60)))
  expect paused_screen(seed, commands, now, size) == paused_screen(12, [], now, size)
}

test "short spells between pauses don't hold the clock still" {
  var game = started(12)
  _ = game.press("p")
  for _ in 0..50 {
    _ = game.press("p")
    game.session.advance(200ms)
    _ = game.press("p")
  }

  expect game.press("").contains("09:25")
}

test "going on plays one tick, however quickly you pause again" {
  var game = started(12)
  screen = game.press("p" + "pp".repeat(50))
  expect screen.contains("Paused") and screen.contains("09:25")
  var unpaused = started(12)
  expect game.press("p") == unpaused.wait(51)
}

test "going on plays a tick before any later key, and the next comes a full tick later" {
  var game = started(12), unpaused = started(12)
  expect game.wait(135).contains("10:07") and game.press("p").contains("Paused")
  _ = unpaused.wait(136)

  keys = each("", up)
  screen = game.press("p{keys}")
  expect screen.contains("10:08") and screen.contains("Guide price 222")
  expect screen == unpaused.press(keys) and game.app.day.floor == unpaused.app.day.floor

  game.session.advance(249ms)
  _ = game.press("")
  expect game.app.day.floor.tick == 136
  game.session.advance(1ms)
  _ = game.press("")
  expect game.app.day.floor.tick == 137
}

test "going on from the last tick rings the closing bell" {
  var game = started(12)
  game.skip_to(719)
  expect game.press("p").contains("Paused")
  expect game.press(each("p", "pp")).contains("THE CLOSING BELL")
}

test "going on from the last tick settles the day, just once" {
  var game = Game.for_week(Week.new(12))
  _ = game.press("{enter}{page_up}{page_up}")
  game.skip_to(719)
  _ = game.press("ppp")
  game.session.advance(1s)
  _ = game.press("p")
  expect game.app.today == after_monday().app.today
}

test "a pause hides the weekday and the stars with the rest of the floor" {
  var week = after_monday(), alone = Game.for_day(7)
  expect week.press("n{enter}p") == alone.press("{enter}p")
}

test "a pause by q gains no time either, however quickly you go back" {
  var game = Game.for_week(Week.new(19))
  _ = game.press(enter)
  for _ in 0..10 {
    game.session.advance(200ms)
    _ = game.press("qqp")
  }

  expect game.app.day.floor.tick == 10
}

test "a window that's too small pauses the game, until you press p in one that fits" {
  var game = started(12)
  _ = game.wait(10)
  game.session.resize(each((79, 24), (80, 23), (1, 1)))
  _ = game.press("p")
  _ = game.wait(10)
  game.session.resize((80, 24))
  expect game.press("").contains("Paused") and game.wait(10).contains("09:05")
  expect game.press("p").contains("Order book") and game.app.day.floor.tick == 11
}

// The generated tests count time in fifths of a tick.
const beats_per_tick = 5

type Beats = Int where 1 <= it <= 2 * beats_per_tick
type Press = pause | raise | lower | pull_out
type Window = usual | large | narrow | short

// The keys of one step are typed together, with no frame between them.
type Step = wait(Beats) | press(List<Press>) | resize(Window)

table Press.text(self) -> Str {
  :pause    => "p"
  :raise    => page_up
  :lower    => page_down
  :pull_out => " "
}

table Window.size(self) -> (Int, Int) {
  :usual  => (80, 24)
  :large  => (100, 30)
  :narrow => (79, 24)
  :short  => (80, 23)
}

// Takes a step, and hands `watch` the screen after it, or after each beat of a wait.
fn Game.take_step(edit self, step: Step, watch: fn(Str, Floor)) {
  match step {
    :wait(beats) => for _ in 0..beats {
      @session.advance(tick_length / beats_per_tick)
      watch(@press(""), @app.day.floor)
    }
    :press(keys) => watch(@press(keys.map(key => key.text()).join("")), @app.day.floor)
    :resize(window) => {
      @session.resize(window.size())
      watch(@press(""), @app.day.floor)
    }
  }
}

test "however you pause or resize, you get at most a tick's time on the floor between two ticks" (
  steps: List<Step>,
) {
  set_time_limit(120s)
  var game = started(), last_tick = 0, beats_on_floor = 0, is_on_floor = true
  for step in steps {
    game.take_step(step, (screen, floor) => {
      if step is :wait(_) and is_on_floor { beats_on_floor += 1 }
      expect beats_on_floor <= beats_per_tick
      if floor.tick > last_tick { (last_tick, beats_on_floor) = (floor.tick, 0) }
      is_on_floor = screen.contains("Order book")
    })
  }
}

// The rules of a pause, with no screen or timer. Its day hears only of ticks and trading keys.
type Model { day: Day, is_paused: Bool = false, fits: Bool = true, beats: Int = 0 }

fn Model.take_step(edit self, step: Step) {
  match step {
    :wait(beats) => if not @is_paused {
      @beats += beats
      for _ in 0..@beats / beats_per_tick { @day.advance() }
      @beats %= beats_per_tick
    }
    :press(keys) => for key in keys { @press(key) }
    :resize(window) => {
      @fits = window is :usual | :large
      if not @fits { @is_paused = true }
    }
  }
}

fn Model.press(edit self, key: Press) {
  if not @fits or (@is_paused and key != :pause) { return }
  match key {
    :pause => {
      if @is_paused { @day.advance() }
      (@is_paused, @beats) = (not @is_paused, 0)
    }
    :raise => @day.obey(:move(5))
    :lower => @day.obey(:move(-5))
    :pull_out => @day.obey(:pull_out)
  }
}

test "a day is decided by its number and the tick of each trading key, however you pause" (
  seed: u32,
  steps: List<Step>,
) {
  set_time_limit(120s)
  var game = started(seed)
  game.skip_to(each(0, 130, 715))
  var model = Model { day: game.app.day }
  for step in steps {
    game.take_step(step, (_, _) => {})
    model.take_step(step)
    expect game.app.day.floor == model.day.floor
    expect game.app.day.your_stall() == model.day.your_stall()
    expect game.press("").contains("Order book") == not (model.is_paused or model.day.is_over())
  }
}

type FewMoves = List<Bool> where it.size <= 20

test "a week is decided by its number and the tick of each trading key, however you pause" (
  number: u32,
  raises: FewMoves,
) {
  set_time_limit(120s)
  var game = Game.for_week(Week.new(number)), model = Week.new(number)
  while not model.is_over() {
    var day = model.open_day()
    game.session.advance(1m)
    _ = game.press(enter)
    for is_raise in raises {
      _ = game.press(if is_raise { "{up}p" } else { "{down}p" })
      game.session.advance(1m)
      _ = game.press("p")
      day.obey(:move(if is_raise { 1 } else { -1 }))
      day.advance()
    }

    settle(edit model, play(day))
    _ = game.play_day()
    expect game.app.today is :in_week(_, week) and week == model
    _ = game.press("4n")
  }
}
