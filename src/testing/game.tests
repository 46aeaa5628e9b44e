// The whole game as a player sees it. A Session runs the view with no terminal.
import extra/term_ui as ui
import extra/tui
import ../app { App, ring_bell_making }
import ../stall { Command }
import ../trading { Tick }
import ../view
import ../week { Week }
import ./keyboard { enter, page_up }
import ./samples { Profits }
import ./script { Script, no_commands, once_through }

pub const tick_length = 250ms

pub data Game { app: App, session: ui.Session = ui.Session.new((80, 24)) }

// At the welcome of a day that's played alone.
pub fn Game.for_day(number: u32) -> Game { Game { app: App.new(number, tick_length) } }

// On the morning of the week's next day.
pub fn Game.for_week(take week: Week) -> Game { Game { app: App.for_week(week, tick_length) } }

pub fn Game.frame(edit self) -> tui.Frame {
  edit app = @app
  @session.render((edit provider) => with ui.View = edit provider { view.show(edit app) })
}

// Types these keys, and returns the text on the screen. None of it may be cut short, unless the
// window is a single cell.
pub fn Game.press(edit self, keys: Str) -> Text {
  @session.send_keys(keys)
  frame = @frame()
  screen = frame.text()
  expect not screen.contains("…") or (frame.columns, frame.rows) == (1, 1)
  screen
}

// Lets the time of so many ticks pass, and returns the text on the screen.
pub fn Game.wait(edit self, ticks: Int) -> Text {
  for _ in 0..ticks {
    @session.advance(tick_length)
    _ = @press("")
  }

  @press("")
}

// Plays up to this tick with no drawing.
pub fn Game.skip_to(edit self, last: Tick, script: Script = no_commands()) {
  for now in @app.day.floor.tick..last {
    if script.command_at(now) is some(command) { @app.day.obey(command) }
    @app.advance()
  }
}

// Rings the opening bell, types these keys before the first tick, and waits for the closing bell.
pub fn Game.play_day(edit self, keys: Str = "") -> Text {
  _ = @press("{enter}{keys}")
  @skip_to(720)
  @press("")
}

// Plays a day, and settles it as if the stalls had made these profits.
pub fn Game.play_day_making(edit self, profits: Profits) -> Text {
  _ = @press(enter)
  ring_bell_making(edit @app, profits)
  @press("")
}

// A single day, just after its opening bell.
pub fn started(number: u32 = 7) -> Game {
  var game = Game.for_day(number)
  _ = game.press(enter)
  game
}

// Starts a single day, and types each lot of keys in its tick.
pub fn after_typing(number: u32, keys: [(Tick, Str)]) -> Game {
  var game = started(number)
  for (now, typed) in keys {
    game.skip_to(now)
    _ = game.press(typed)
  }

  game
}

// A single day's review, after you've given one of these commands every two seconds.
pub fn at_the_bell(number: u32, commands: [Command] = []) -> Game {
  var game = started(number)
  game.skip_to(719, once_through(commands))
  _ = game.wait(1)
  game
}

// Week 12, at the bell of a Monday on which you press PgUp twice before the first tick.
pub fn after_monday() -> Game {
  var game = Game.for_week(Week.new(12))
  _ = game.play_day("{page_up}{page_up}")
  game
}
