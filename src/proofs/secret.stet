// **The secret stays a secret.** The game never calls what's here. Each public function plays part
// of a day twice, with its own news and with any other, and is proved to find no difference.
part of day

// Whether two lots of news break the same stories at this time, and have the same insiders. All
// else may differ: what the insiders have been told, and every story that's still to come.
fn look_alike(news: News, other: News, tick: Tick) -> Bool {
  news.breaking_at(tick) == other.breaking_at(tick)
    and news.insiders_at(tick) == other.insiders_at(tick)
}

spec fn has_insider_traded(floor: Floor, news: News) -> Bool {
  any trade in floor.exchange.ledger.trades {
    trade.tick == floor.tick and news.tip(trade.taker, trade.tick) is not none
  }
}

// All that changes in the course of a day.
type Market { keepers: List<Keeper>, crowd: Crowd, floor: Floor, rng: Rng }

fn Day.market(self) -> Market {
  Market { keepers: @keepers, crowd: @crowd, floor: @floor, rng: @rng }
}

// A tick in which the insiders find nothing to take. It isn't handed the news.
fn blind_tick(take market: Market, breaking: [(Text, Price)], insiders: [Trader]) -> Market {
  market.floor.tick += 1
  start_tick(breaking, insiders, edit market.keepers, edit market.floor, edit market.rng)
  if market.floor.tick >= closing_bell { return market }
  _ = draw_looks(insiders, edit market.rng)
  market.crowd.act(customers_except(insiders), edit market.floor, edit market.rng)
  market
}

// A tick goes the same way whatever the secret is, unless an insider trades in it.
pub fn tick_keeps_secret(day: Day, news: News) -> ProofOnly<Bool> {
  claim result

  if day.is_over() or not look_alike(day.news, news, day.floor.tick + 1) { return proof_only(true) }
  var real = copy day, other = Day { ..day, news }
  real.advance()
  other.advance()
  proof_only(
    identical(Day { ..real, news }, other)
      or has_insider_traded(real.floor, day.news)
      or has_insider_traded(other.floor, news)
  )
}

// Even then, the stalls quote the same prices until the next tick, when they can see that trade.
pub fn stalls_keep_secret(day: Day, news: News) -> ProofOnly<Bool> {
  claim result by { unfold Day.advance }

  if not look_alike(day.news, news, day.floor.tick + 1) { return proof_only(true) }
  var real = copy day, other = Day { ..day, news }
  real.advance()
  other.advance()
  proof_only(identical(real.keepers, other.keepers))
}

pub fn key_keeps_secret(day: Day, news: News, command: Command) -> ProofOnly<Bool> {
  claim result

  var real = copy day, other = Day { ..day, news }
  real.obey(command)
  other.obey(command)
  proof_only(identical(Day { ..real, news }, other))
}

pub fn opening_keeps_secret(
  news: News,
  other: News,
  rng: Rng,
  morning: Morning,
) -> ProofOnly<Bool> {
  claim result

  if news.opening_price != other.opening_price { return proof_only(true) }
  real = Day.open(news, rng, morning)
  imagined = Day.open(other, rng, morning)
  proof_only(identical(Day { ..real, news: other }, imagined))
}
