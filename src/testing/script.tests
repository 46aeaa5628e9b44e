// Playing a day with no screen, from a list of commands.
import ../day { Day }
import ../news { News }
import ../stall { Command }
import ../trading { Tick }
import ../week { Week }

// Which command you give in which tick.
pub type Script { commands: List<Command>, ticks_apart: Size, repeats: Bool }

pub fn no_commands() -> Script { once_through([]) }

// The next of these commands in each tick, round and round.
pub fn every_tick(commands: [Command]) -> Script {
  Script { commands, ticks_apart: 1, repeats: true }
}

// The next of these commands every two seconds, round and round.
pub fn every_two_seconds(commands: [Command]) -> Script {
  Script { commands, ticks_apart: 8, repeats: true }
}

// The next of these commands every two seconds, until they run out.
pub fn once_through(commands: [Command]) -> Script {
  Script { ..every_two_seconds(commands), repeats: false }
}

pub fn Script.command_at(self, tick: Tick) -> Command? {
  if @commands.is_empty() or tick % @ticks_apart != 0 { return none }
  turn = tick / @ticks_apart
  @commands.get(if @repeats { turn % @commands.size } else { turn })
}

// Gives this tick's command, if there is one, and plays the next tick.
pub fn play_tick(edit day: Day, script: Script) {
  if script.command_at(day.floor.tick) is some(command) { day.obey(command) }
  day.advance()
}

// Plays the rest of a day.
pub fn play(take day: Day, script: Script = no_commands()) -> Day {
  while not day.is_over() { play_tick(edit day, script) }
  day
}

pub fn news_of(day: Day) -> News { day.secrets() else panic("the day isn't over") }

// Adds a day whose bell has rung to its week.
pub fn settle(edit week: Week, day: Day) { week.close_day(day.floor.exchange.ledger, news_of(day)) }

test "a script gives its commands in the ticks that it says" {
  commands = [Command.widen, :narrow]
  (script, ticks) = each(
    (every_tick(commands), List.filled_by(18, tick => tick)),
    (every_two_seconds(commands), List.filled_by(3, turn => 8 * turn)),
    (once_through(commands), List.filled_by(2, turn => 8 * turn)),
  )

  for tick in 0..18 {
    expect script.command_at(tick) == ticks.find(tick).map(turn => commands[turn % 2])
  }
}
