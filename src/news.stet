// The day's news, written before the opening bell: what happens to the harvest, and who hears
// early.
import random { Rng }
import ./trading { Price, Tick, Trader }

pub const closing_bell = 720

const story_count = 5
const ticks_per_story = closing_bell / story_count

// Only these few are ever tipped off in one day, so a name is worth remembering.
const well_connected_count = 4

// The chance that nobody hears of a story early, unless it's the first or the last.
const surprise_chance = 0.2

const shortages: List<Text> = [
  "The monsoon has failed in the hills",
  "Thrips are in the high plantations",
  "A landslide has closed the estate road",
  "Pod rot is spreading through the valley",
  "Elephants have trampled the best terraces",
  "The pickers are on strike",
  "Fire has gutted the big curing house",
  "Hail has stripped the eastern slopes",
]

const gluts: List<Text> = [
  "Gentle rains have doubled the second picking",
  "The valley reports its fattest pods in years",
  "The young plantations are bearing early",
  "A forgotten warehouse has turned up full",
  "The bees have had a splendid season",
  "The north has beaten every forecast",
  "The blight has turned out to be dust",
  "Extra pickers have brought in the whole crop",
]

// From `leaks_at` the insiders know that a sack is worth `value`, and from `breaks_at` everyone
// does.
pub data Story {
  headline: Text,
  value: Price,
  leaks_at: Tick,
  breaks_at: Tick,
  insiders: List<Trader>,
}

// The last story breaks at the closing bell, so nobody can be sure of the true value until then.
pub data News { opening_price: Price, stories: List<Story> } where stories.size > 0

pub fn draw_well_connected(edit rng: Rng) -> List<Trader> {
  rng.sample(Trader.all.filter(trader => trader.is_customer()), well_connected_count)
}

// Overnight, one of the well-connected loses their source, and one of the other customers gains
// one.
pub fn pass_on_a_source(edit well_connected: List<Trader>, edit rng: Rng) {
  require well_connected.size == well_connected_count

  claim any at, newcomer in well_connected {
    well_connected == (old well_connected).with_item_at(at, newcomer)
      and newcomer.is_customer()
      and not (old well_connected).has(newcomer)
  }

  others = Trader.all.filter(trader => trader.is_customer() and not well_connected.has(trader))
  loser = rng.below(well_connected.size)
  well_connected[loser] = others[rng.below(others.size)]
}

// In a week, the well-connected are `carried_over` from day to day.
pub fn News.new(edit rng: Rng, carried_over: [Trader]? = none) -> News {
  // The day draws its own either way, so that every later draw is the same as if it stood alone.
  drawn = draw_well_connected(edit rng)
  well_connected = carried_over else drawn[..]
  bad_news = rng.sample(shortages, story_count)
  good_news = rng.sample(gluts, story_count)
  opening_price = Price(rng.between(180, 220))

  var stories = List<Story>(), value = opening_price
  for index in 0..story_count {
    // Each move is as likely up as down, so the last price that was announced is a fair guess.
    is_shortage = rng.chance(0.5)
    move = rng.between(9, 20)
    value = if is_shortage { value + move } else { value - move }

    is_last = index == story_count - 1
    breaks_at = (index + 1) * ticks_per_story - if is_last { 0 } else { rng.below(50) }
    is_surprise = index > 0 and not is_last and rng.chance(surprise_chance)
    insider_count = if is_surprise { 0 } else { rng.between(2, 3) }
    stories.push(Story {
      headline: if is_shortage { bad_news[index] } else { good_news[index] },
      value,
      leaks_at: breaks_at - rng.between(40, 64),
      breaks_at,
      insiders: rng.sample(well_connected, insider_count),
    })
  }

  News { opening_price, stories }
}

pub fn News.true_value(self) -> Price { @stories[@stories.size - 1].value }

// The last story that had broken by this time.
pub fn News.latest_at(self, tick: Tick) -> read Story? {
  @stories.last_where(story => story.breaks_at <= tick)
}

// The last price that had been announced by this time.
pub fn News.guide_at(self, tick: Tick) -> Price { @latest_at(tick)?.value else @opening_price }

// The guide price that this story's bulletin replaced.
pub fn News.guide_before(self, story: Story) -> Price {
  @stories.last_where(earlier => earlier.breaks_at < story.breaks_at)?.value else @opening_price
}

// What a sack is worth by all that has happened to the harvest, whether or not anyone has heard.
pub fn News.worth_at(self, tick: Tick) -> Price {
  @stories.last_where(story => story.leaks_at <= tick)?.value else @opening_price
}

// What this trader alone knows a sack to be worth, if they're sitting on a story.
pub fn News.tip(self, trader: Trader, tick: Tick) -> Price? {
  // Being informed lasts from a leak until the news breaks, and the tip is that story's price.
  claim (result is none) == every story in @stories {
    tick < story.leaks_at or tick >= story.breaks_at or not story.insiders.has(trader)
  }

  claim if result is some(worth) {
    any story in @stories {
      story.leaks_at <= tick < story.breaks_at
        and story.insiders.has(trader)
        and worth == story.value
    }
  }

  @stories.first_where(story => story.is_secret_at(tick) and story.insiders.has(trader))?.value
}

// The customers who are sitting on a story.
pub fn News.insiders_at(self, tick: Tick) -> List<Trader> {
  claim result == Trader.all.filter(
    trader => trader.is_customer()
      and @stories.any(
        story => story.leaks_at <= tick < story.breaks_at and story.insiders.has(trader)
      )
  )

  Trader.all.filter(trader => trader.is_customer() and @tip(trader, tick) is not none)
}

// The headline and the price of each story that breaks at this time.
pub fn News.breaking_at(self, tick: Tick) -> List<(Text, Price)> {
  claim result.size == @stories.count(story => story.breaks_at == tick)
  claim every told in result {
    any story in @stories {
      story.breaks_at == tick and told == (story.headline, story.value)
    }
  }

  @stories.filter(story => story.breaks_at == tick).map(story => (story.headline, story.value))
}

pub fn Story.is_secret_at(self, tick: Tick) -> Bool { @leaks_at <= tick < @breaks_at }
