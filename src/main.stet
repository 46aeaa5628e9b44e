// cardamom [--week N | --day N] [--seconds N]
//
// Runs the game on the terminal until the player quits.
import cli
import io
import screen_io { ScreenIo }
import terminal
import extra/term_ui as ui
import ./app { App }
import ./news { closing_bell }
import ./view
import ./week { Week }

type Seconds = Int where 1 <= it <= 3600

// Quote prices for cardamom, when some of your customers know more than you do.
data Options {
  week: u32?,              // play this week again, and not a week picked at random
  day: u32?,               // play this day alone, with nothing carried over
  seconds: Seconds = 180,  // the time from the opening bell to the closing one
} where week is none or day is none, "--week and --day can't be used together"

Options is cli.Cli {}

// How long the program has to finish after a signal such as SIGTERM.
const time_to_stop = 5s

// Takes over the terminal, runs the view until it ends, and then puts the terminal back.
fn run_on_screen(edit app: App) -> ui.Ending {
  (ending, received) = terminal.full_screen(time_to_stop, screen => with ScreenIo = screen.io() {
    ui.run(
      edit app,
      ui.Options { uses_mouse: false },
      (edit draft, edit provider) => with ui.View = edit provider { view.show(edit draft) },
    )
  })

  // If a signal stopped the program, it exits by that signal once main has returned.
  if received is some(signal) { Signals.exit_with_signal(signal) }
  ending
}

fn main() -> u8 {
  options = cli.read<Options>("cardamom") catch e { return cli.report(e) }
  tick_length = Duration.from_seconds(options.seconds) / closing_bell
  var app = match options.day {
    some(seed) => App.new(seed, tick_length)
    none => App.for_week(Week.new(options.week else u32(Random.below(100_000))), tick_length)
  }

  ending = run_on_screen(edit app) catch e {
    return io.report(1, "cardamom: can't use the terminal: {e}")
  }

  match ending {
    :quit => 0
    :interrupted => 130  // as a shell reports Ctrl-C
  }
}
