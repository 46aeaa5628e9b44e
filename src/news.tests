test "stories come one at a time, move the price, and end at the bell" (seed: u32) {
  var rng = random.new(seed)
  news = News.new(edit rng)
  var last_break = 0, last_value = news.opening_price
  for story in news.stories {
    expect last_break < story.leaks_at < story.breaks_at
    expect 9 <= (story.value - last_value).abs() <= 20
    expect shortages.has(story.headline) == (story.value > last_value)
    expect news.guide_at(story.breaks_at - 1) == last_value
    expect news.guide_at(story.breaks_at) == story.value
    (last_break, last_value) = (story.breaks_at, story.value)
  }

  expect last_break == closing_bell and last_value == news.true_value()
}

test "only a few customers ever hear early, and no stall does" (seed: u32) {
  var rng = random.new(seed)
  insiders = Set.of(News.new(edit rng).stories.flat_map(story => story.insiders))
  expect 2 <= insiders.size <= 4
  expect insiders.all(trader => trader.role != :stall)
}

test "a tip lasts from the leak until the news breaks" {
  story = Story { headline: "", value: 215, leaks_at: 10, breaks_at: 20, insiders: [:hana] }
  news = News { opening_price: 200, stories: [story] }
  expect news.tip(:hana, each(10, 19)) == 215
  expect news.tip(:hana, each(9, 20)) is none
  expect news.tip(:noor, 15) is none
}
