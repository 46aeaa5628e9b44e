// The secret stays a secret: days that differ only in their unbroken stories, played side by side.
import extra/tui
import ../app { Phase }
import ../testing/game { Game }
import ../testing/samples { week_after }
import ../testing/script { Script, every_tick, no_commands, play_tick }
import ../trading { Trade }

test "until a story leaks, the floor is the same whatever the story says" {
  seed = u32(each(0..10))
  var day = Day.new(seed), other = Day.new(seed)
  for edit story in other.news.stories { story.value += 40 }
  while day.floor.tick < day.news.stories[0].leaks_at {
    expect day.floor == other.floor and day.secrets() is none
    day.advance()
    other.advance()
  }
}

// The same news, but every story that hasn't broken by `tick` says something else. Those that
// haven't leaked by then also come at other times, and to other people.
fn retold(news: News, tick: Tick, change: Int) -> News {
  var other = copy news
  for edit story in other.stories {
    if story.breaks_at <= tick { continue }
    story.headline = "Locusts"
    story.value += change
    story.breaks_at += 3
    if story.leaks_at > tick or story.insiders.is_empty() {
      story.leaks_at = tick + 1
      story.insiders = if story.insiders.is_empty() { [:tariq] } else { [] }
    }
  }

  other
}

// The trades from `start` up to an insider's first, and whether there was one.
fn trades_before_insiders(day: Day, start: Size) -> (List<Trade>, Bool) {
  trades = day.floor.exchange.ledger.trades[start..]
  first = trades.find_where(trade => day.news.tip(trade.taker, trade.tick) is not none)
  (copy trades[..first else trades.size], first is not none)
}

// Returns how many of the ticks had a story waiting to break, and no trade by an insider.
fn expect_secrets_kept(seed: u32, script: Script, change: Int) -> Int {
  var day = Day.new(seed), quiet_ticks = 0
  while day.floor.tick < closing_bell - 1 {
    start = day.floor.exchange.ledger.trades.size
    var other = Day { ..day, news: retold(day.news, day.floor.tick + 1, change) }
    play_tick(edit day, script)
    play_tick(edit other, script)
    expect day.secrets() is none and day.keepers == other.keepers
    expect day.floor.bulletins == other.floor.bulletins

    (trades, has_traded) = trades_before_insiders(day, start)
    (other_trades, has_other_traded) = trades_before_insiders(other, start)
    if has_traded or has_other_traded {
      if has_traded and has_other_traded { expect trades == other_trades }
    } else {
      expect day.floor == other.floor and day.crowd == other.crowd
      if day.news.stories.any(story => story.is_secret_at(day.floor.tick)) { quiet_ticks += 1 }
    }
  }

  quiet_ticks
}

test "in every tick of a day, only an insider's trade depends on news that hasn't broken" {
  seed = u32(each(0..4))
  expect expect_secrets_kept(seed, no_commands(), each(40, -40)) > 100
}

test "no keys can bring a secret out" (seed: u32, commands: List<Command>, is_up: Bool) {
  set_time_limit(120s)
  _ = expect_secrets_kept(seed, every_tick(commands), if is_up { 40 } else { -40 })
}

test "a story that nobody hears of leaves no mark on the day until it breaks" {
  (seed, at) = (u32(each(0..3)), each(0..5))
  var rng = random.new(seed)
  var news = News.new(edit rng)
  news.stories[at].insiders = []
  var other_news = copy news
  other_news.stories[at].value += 40
  other_news.stories[at].headline = "Locusts"

  var day = Day.open(news, rng), other = Day.open(other_news, rng)
  while day.floor.tick < news.stories[at].breaks_at {
    expect day.floor == other.floor
    day.advance()
    other.advance()
  }

  expect other.floor.guide() == day.floor.guide() + 40
}

// Every cell of the screen, with its colors. A day that has stars is shown as a Tuesday.
fn screen_of(take day: Day, phase: Phase) -> List<List<tui.Run>> {
  var game = if day.floor.stars.is_empty() {
    Game.for_day(0)
  } else {
    Game.for_week(week_after([[0; 4]]))
  }

  game.app.day = day
  if phase is not :morning { game.app.ring_opening_bell() }
  if phase is :paused { game.app.pause() }
  game.frame().runs()
}

test "until the bell, the screen is the same whatever the unbroken stories say" {
  set_time_limit(120s)
  var day = Day.new(7)
  change = each(40, -40)
  while not day.is_over() {
    other = Day { ..day, news: retold(day.news, day.floor.tick, change) }
    phase: Phase = if day.floor.tick == 0 {
      :morning
    } else if day.floor.tick % 10 == 0 {
      :paused
    } else {
      :trading
    }

    expect screen_of(day, phase) == screen_of(other, phase)
    day.advance()
  }
}

test "until someone is tipped off, nothing shows who has a source today" (seed: u32) {
  set_time_limit(120s)
  morning = Morning { stars: [:emeka, :rafael, :sunniva, :tariq] }
  var day = Day.new(seed, morning, [Trader.hana, :rafael, :sunniva, :tariq])
  var other = Day.new(seed, morning, [Trader.emeka, :noor, :tariq, :rafael])
  expect screen_of(day, :morning) == screen_of(other, :morning)
  while day.floor.tick < day.news.stories[0].leaks_at {
    expect day.floor == other.floor
    day.advance()
    other.advance()
  }
}

test "on a day with stars, the screen is the same whoever really hears early, and whatever it is" {
  set_time_limit(120s)
  morning = Morning { stars: [:emeka, :rafael, :sunniva, :tariq] }
  var day = Day.new(13, morning, [Trader.hana, :rafael, :sunniva, :tariq])
  while not day.is_over() {
    var other = copy day
    for edit story in other.news.stories {
      story.insiders = [:emeka, :noor]
      if story.breaks_at > day.floor.tick { story.value += 40 }
    }

    expect screen_of(day, :trading) == screen_of(other, :trading)
    day.advance()
  }
}
