// Which screen is up, and how one leads to the next.
import ./day { Day }
import ./review { Review }
import ./review_view { Page }

pub type Phase = welcome | trading | paused | closed(Review)

pub type App {
  pub day: Day,
  pub readonly phase: Phase = :welcome,
  pub page: Page = :result,
  pub readonly tick_length: Duration,
}

pub fn App.new(seed: u32, tick_length: Duration) -> App { App { day: Day.new(seed), tick_length } }

pub fn App.ring_opening_bell(edit self) {
  require @phase is :welcome

  @phase = :trading
}

pub fn App.resume(edit self) {
  // **A pause never gains you time.** You're back on the floor only once the next tick is played.
  claim if @phase is :trading { @day.floor.tick == old @day.floor.tick + 1 }

  @phase = :trading
  @advance()
}

pub fn App.pause(edit self) { @phase = :paused }

pub fn App.advance(edit self) {
  @day.advance()
  if @day.secrets() is some(news) {
    @phase = :closed(Review.new(@day.floor.exchange.ledger, news))
  }
}

pub fn App.next_day(edit self) { self = App.new(@day.seed +% 1, @tick_length) }
