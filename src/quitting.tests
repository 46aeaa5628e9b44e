// When q quits at once, and when it first asks "Give up this week?". main.tests has Ctrl-C and the
// exit codes.
import extra/tui
import ./testing/game { Game, after_monday, at_the_bell, started }
import ./testing/keyboard { enter, page_down, up }
import ./testing/samples { week_after }
import ./testing/screen { stall_rows }
import ./trading { Trader }
import ./week { Week }

const question = "Give up this week?"

test "in a review, q asks first, and any key but y brings the page back as it was" {
  var game = Game.for_week(Week.new(19))
  _ = game.play_day()
  _ = game.press("n")
  _ = game.play_day()
  top = game.press("3")
  scrolled = game.press(page_down)
  expect scrolled != top and scrolled.contains("Tuesday")

  expect game.press("q").contains(question) and game.press("n") == scrolled
  expect game.press("qq") == scrolled and not game.session.has_quit()
  _ = game.press("qy")
  expect game.session.has_quit()
}

test "during trading, q pauses before it asks, and going back leaves the game paused" {
  var game = Game.for_week(Week.new(19))
  _ = game.press(enter)
  game.skip_to(40)
  quote = game.app.day.your_stall().quote

  asked = game.press("q")
  expect asked.contains(question) and not asked.contains("Paused")
  expect not Trader.all.any(trader => asked.contains(trader.title))
  game.session.advance(1m)
  expect game.press("") == asked and game.app.day.floor.tick == 40

  expect game.press(up).contains("Paused") and game.app.day.your_stall().quote == quote
  expect game.press("p").contains("Order book") and game.app.day.floor.tick == 41
}

test "on a single day, one q quits from the welcome, a pause or the review, even in a small window" {
  var game = match each(0..3) {
    0 => Game.for_day(7)
    1 => started()
    else => at_the_bell(7)
  }

  _ = game.press("3p")
  game.session.resize(each((80, 24), (79, 24)))
  _ = game.press("q")
  expect game.session.has_quit()
}

test "one q quits from a week's welcome" {
  var game = Game.for_week(Week.new(19))
  _ = game.press("q")
  expect game.session.has_quit()
}

test "one q quits once your stall is shut, and from the next week's welcome" {
  var game = after_monday()
  while game.press("").contains("n next day") {
    _ = game.press("n")
    _ = game.play_day()
  }

  expect stall_rows(game.press(""))
    .any(row => row.starts_with("You") and row.ends_with(" 7,924 shut"))
  _ = game.press(each("q", "nq"))
  expect game.session.has_quit()
}

type Scene = morning | trading | paused | result | story | trades | week

// Week 12, on this screen of the day that follows so many quiet ones.
fn game_at(days: Size, scene: Scene, size: (Int, Int)) -> Game {
  var game = Game.for_week(week_after(List.filled(days, [0; 4])))
  if scene is :trading | :paused {
    _ = game.press(if scene is :paused { "{enter}p" } else { enter })
  } else if scene != :morning {
    _ = game.play_day()
    _ = game.press(match scene {
      :result => "1"
      :story => "2"
      :trades => "3{page_down}"
      else => "4"
    })
  }

  game.session.resize(size)
  _ = game.frame()
  game
}

// Every key but Ctrl-C, alone and with Shift, Alt or Ctrl.
fn every_key() -> List<tui.Event> {
  var keys: List<tui.Key> = [:up, :down, :left, :right, :home, :end, :page_up, :page_down]
  keys.append([:enter, :tab, :backspace, :escape, :insert, :delete, :function(1), :char('é')])
  for byte in 32..127 { keys.push(:char(Char(u8(byte)))) }
  keys
    .flat_map(key => [tui.Mods.plain, :shift, :alt, :ctrl].map(mods => tui.Event.key(key, mods)))
    .filter(event => event is not :key(:char('c'), :ctrl))
}

test "no single key gives up a week that's under way, and only q quits outside one" {
  set_time_limit(120s)
  (days, scene) = (each(0, 1, 4), each(Scene.all))
  is_under_way = if days == 4 {
    scene is :morning | :trading | :paused
  } else {
    days > 0 or scene != :morning
  }

  start = game_at(days, scene, each((80, 24), (79, 24)))
  for key in every_key() {
    var game = copy start
    game.session.send_event(key)
    is_q = key is :key(:char('q'), :plain)
    expect game.frame().text().contains(question) == (is_q and is_under_way)
    expect game.session.has_quit() == (is_q and not is_under_way)
  }
}

test "on every screen, y answers the question by quitting, and any other key only goes back" {
  set_time_limit(120s)
  (scene, size) = (each(Scene.all), each((80, 24), (79, 24)))
  var asked = game_at(1, scene, size)
  expect asked.press("q").contains(question)

  var before = game_at(1, if scene is :trading { :paused } else { scene }, size)
  before.session.resize((80, 24))
  screen = before.frame().runs()
  for key in every_key() {
    var game = copy asked
    game.session.send_event(key)
    _ = game.frame()
    expect game.session.has_quit() == (key is :key(:char('y'), :plain))
    if game.session.has_quit() { continue }

    game.session.resize((80, 24))
    expect game.frame().runs() == screen and game.app.day.floor == before.app.day.floor
    expect game.app.day.your_stall() == before.app.day.your_stall()
  }
}
