// Which screen is up, and how one leads to the next.
import ./day { Day }
import ./ledger { Ledger }
import ./news { News }
import ./review { Review }
import ./review_view { Page }
import ./today { Today }
import ./trading { all_stalls }
import ./week { ClosedDay, Week, days_in_week }

pub type Phase = morning | trading | paused | closed(Review)

pub type App {
  pub day: Day,
  pub readonly today: Today,
  pub readonly phase: Phase = :morning,
  pub page: Page = :result,
  // Whether "Give up this week?" is on the screen.
  pub readonly is_asking: Bool = false,
  pub readonly tick_length: Duration,
}

pub fn App.new(number: u32, tick_length: Duration) -> App {
  App { day: Day.new(number), today: :single_day(number), tick_length }
}

// Starts on the morning of the week's next day.
pub fn App.for_week(take week: Week, tick_length: Duration) -> App {
  App { day: week.open_day(), today: :in_week(week.next_weekday(), week), tick_length }
}

pub fn App.ring_opening_bell(edit self) {
  require @phase is :morning

  @phase = :trading
}

pub fn App.resume(edit self) {
  // **A pause never gains you time.** You're back on the floor only once the next tick is played.
  claim if @phase is :trading { @day.floor.tick == old @day.floor.tick + 1 }

  @phase = :trading
  @advance()
}

pub fn App.pause(edit self) { @phase = :paused }

// From Monday's opening bell until the verdict.
pub fn App.is_week_under_way(self) -> Bool {
  :in_week(weekday, week) = @today else return false
  is_welcome = weekday is :monday and @phase is :morning
  not is_welcome and not week.is_over()
}

pub fn App.ask_to_give_up(edit self) {
  if @phase is :trading { @pause() }
  @is_asking = true
}

pub fn App.stop_asking(edit self) { @is_asking = false }

pub fn App.advance(edit self) {
  // A day that was settled twice would count twice in the week.
  require @phase is :trading

  // **Every coin traces back to a trade.** The bell adds just today's trades to the week.
  claim match (old @today, @today) {
    (:in_week(_, before), :in_week(_, after)) => if @day.secrets() is some(news) {
      identical(after.days, before.days + [ClosedDay { ledger: @day.floor.exchange.ledger, news }])
    } else {
      identical(after, before)
    }
    (:single_day(_), :single_day(_)) => true
    else => false
  }

  @day.advance()
  if @day.secrets() is some(news) { @ring_closing_bell(@day.floor.exchange.ledger, news) }
}

fn App.ring_closing_bell(edit self, ledger: Ledger, news: News) {
  @phase = :closed(Review.new(ledger, news, @day.postings))
  if edit @today is :in_week(_, week) {
    // allow(slow-guard): it adds up at most five days, once at each bell.
    week.close_day(ledger, news)
    if week.is_over() { @page = :week(week.scoreboard()) }
  }
}

pub fn App.next_day(edit self) {
  require @phase is :closed(_)

  // The cash that's taken home opens the next day, unless that starts afresh.
  claim if old @today is :in_week(_, week) and not week.is_over() {
    @today is :in_week(_, same)
      and identical(same, week)
      and @day.floor.exchange.opening_cash == week.cash()
  } else {
    @day.floor.stars.is_empty()
      and every stall in all_stalls { @day.floor.exchange.opening_cash.of(stall) == 10_000 }
  }

  self = match @today {
    :single_day(number) => App.new(number +% 1, @tick_length)
    :in_week(_, week) if week.is_over() =>
      App.for_week(Week.new(week.number +% days_in_week), @tick_length)
    :in_week(_, week) => App.for_week(week, @tick_length)
  }
}
