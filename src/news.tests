test "stories come one at a time, move the price, and end at the bell" (seed: u32) {
  var rng = random.new(seed)
  news = News.new(edit rng)
  var last_break = 0, last_value = news.opening_price
  for story in news.stories {
    expect last_break < story.leaks_at < story.breaks_at
    expect 9 <= (story.value - last_value).abs() <= 20
    expect shortages.has(story.headline) == (story.value > last_value)
    expect news.guide_at(story.breaks_at - 1) == last_value
    expect news.guide_at(story.breaks_at) == story.value and news.guide_before(story) == last_value
    (last_break, last_value) = (story.breaks_at, story.value)
  }

  expect last_break == closing_bell and last_value == news.true_value()
}

test "only a few customers ever hear early, and no stall does" (seed: u32) {
  var rng = random.new(seed)
  insiders = Set.of(News.new(edit rng).stories.flat_map(story => story.insiders))
  expect 2 <= insiders.size <= 4
  expect insiders.all(trader => trader.is_customer())
}

test "a tip lasts from the leak until the news breaks" {
  story = Story { headline: "", value: 215, leaks_at: 10, breaks_at: 20, insiders: [:hana] }
  news = News { opening_price: 200, stories: [story] }
  expect news.tip(:hana, each(10, 19)) == 215
  expect news.tip(:hana, each(9, 20)) is none
  expect news.tip(:noor, 15) is none
}

test "two or three hear 10 to 16 seconds early, and only a middle story can be a surprise" (
  seed: u32,
) {
  var rng = random.new(seed)
  stories = News.new(edit rng).stories
  expect stories.size == 5
  for at, story in stories {
    expect 40 <= story.breaks_at - story.leaks_at <= 64
    expect 2 <= Set.of(story.insiders).size <= 3 or (story.insiders.is_empty() and 1 <= at <= 3)
  }
}

// Otherwise the news so far would give the next story away.
test "each story is as likely up as down, whichever way the one before it went" {
  var counts = Map<(Int, Bool, Bool), Int>()
  for seed in 0..2000 {
    var rng = random.new(seed)
    news = News.new(edit rng)
    var value = news.opening_price, was_up = value > 200
    for at, story in news.stories {
      is_up = story.value > value
      counts.increment((at, was_up, is_up))
      (value, was_up) = (story.value, is_up)
    }
  }

  expect counts.size == 20 and counts.values().all(count => 420 <= count <= 580)
}
