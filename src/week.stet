// Five days in a row, and what carries over from each to the next.
import random
import ./cash { Cash, starting_cash }
import ./day { Day, Morning }
import ./ledger { Ledger }
import ./news { News, draw_well_connected, pass_on_a_source }
import ./trading { Owner, Trader, Weekday, all_stalls }

pub const days_in_week = 5

// A day whose bell has rung, so that its news is no secret.
pub data ClosedDay { ledger: Ledger, news: News }

pub fn ClosedDay.profit(self, stall: Owner) -> Int { @ledger.profit(stall, @news.true_value()) }

pub type Week { pub readonly number: u32, pub readonly days: List<ClosedDay> = [] }
  claim @days.size <= days_in_week

pub fn Week.new(number: u32) -> Week { Week { number } }

// What each stall has after the latest bell.
pub fn Week.cash(self) -> Cash {
  // **Every coin traces back to a trade,** all week long.
  claim every stall: Owner {
    result.of(stall) == 10_000 + @days.sum(day => day.made_by_trades(stall))
  }

  Cash {
    you: @cash_of(:you),
    lena: @cash_of(:lena),
    okoro: @cash_of(:okoro),
    mirza: @cash_of(:mirza),
  }
}

fn Week.cash_of(self, stall: Owner) -> Int {
  claim result == 10_000 + @days.sum(day => day.made_by_trades(stall))

  var coins = starting_cash
  for day in @days { coins += day.profit(stall) }

  coins
}

pub spec fn ClosedDay.made_by_trades(self, stall: Trader) -> Int {
  @ledger.trades.sum(trade => trade.profit(stall, @news.true_value()))
}

// The customers whom the latest review named under "Who knew what", in alphabetical order.
fn Week.stars(self) -> List<Trader> {
  yesterday = @days.last() else return []
  Trader.all.filter(trader => yesterday.news.stories.any(story => story.insiders.has(trader)))
}

// Who has a source after so many nights. It goes by the week's number alone, and not by the
// trading.
fn well_connected(number: u32, nights: Size) -> List<Trader> {
  // The nights have a generator of their own, so that no day's news gives them away.
  var monday_rng = random.new(number), night_rng = random.stream(number, 1)
  var customers = draw_well_connected(edit monday_rng)
  for _ in 0..nights { pass_on_a_source(edit customers, edit night_rng) }
  customers
}

pub fn Week.next_weekday(self) -> Weekday {
  require not @is_over()

  Weekday.all[@days.size]
}

// The next day to be played, before its opening bell.
pub fn Week.open_day(self) -> Day {
  require not @is_over()

  claim result.floor.exchange.opening_cash == @cash()

  // **A star tells only what yesterday's review told.**
  claim every trader: Trader {
    result.floor.stars.has(trader)
      == (@days.last() is some(yesterday)
        and any story in yesterday.news.stories { story.insiders.has(trader) })
  }

  morning = Morning { cash: @cash(), stars: @stars() }
  Day.new(@number +% u32(@days.size), morning, well_connected(@number, @days.size))
}

pub fn Week.close_day(edit self, take ledger: Ledger, take news: News) {
  require not @is_over()

  claim @number == old @number
    and identical(@days, old @days + [ClosedDay { ledger: old ledger, news: old news }])

  @days.push(ClosedDay { ledger, news })
}

// How the week ended for you. To be shut is to lose, whatever your rivals have.
pub type Verdict = won | dead_heat | beaten | shut

// Returns none while there's a day left to play.
pub fn Week.verdict(self) -> Verdict? {
  spec coins = @cash()
  spec has_finished = @days.size == 5 and coins.you >= 8_000
  spec rivals = [coins.lena, coins.okoro, coins.mirza]

  claim (result is none) == (@days.size < 5 and coins.you >= 8_000)
  claim (result == :shut) == (coins.you < 8_000)
  claim (result == :won) == (has_finished and every theirs in rivals { theirs < coins.you })
  claim (result == :beaten) == (has_finished and any theirs in rivals { theirs > coins.you })

  cash = @cash()
  if cash.is_shut(:you) { return :shut }
  if @days.size < days_in_week { return none }
  best_rival = max(cash.lena, max(cash.okoro, cash.mirza))
  if cash.you > best_rival { :won } else if cash.you == best_rival { :dead_heat } else { :beaten }
}

pub fn Week.is_over(self) -> Bool { @verdict() is not none }

// How the week stands after the latest bell, with the richest stall first.
pub data Scoreboard { standings: List<Standing>, verdict: Verdict? }

// One stall's profit on each day so far, and what that leaves it.
pub data Standing { stall: Owner, profits: List<Int>, cash: Int, is_shut: Bool }

pub fn Week.scoreboard(self) -> Scoreboard {
  cash = @cash()
  standings = all_stalls.sorted_by(stall => -cash.of(stall)).map(stall => Standing {
    stall,
    profits: @days.map(day => day.profit(stall)),
    cash: cash.of(stall),
    is_shut: cash.is_shut(stall),
  })

  Scoreboard { standings, verdict: @verdict() }
}
