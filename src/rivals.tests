import ./book { Order }

fn floor_after_buying_from(seller: Trader) -> Floor {
  var floor = Floor { opening_price: 200 }
  floor.exchange.submit(Order { trader: seller, side: :sell, price: 200, sacks: 20 }, :waits, 0)
  floor.exchange.submit(Order { trader: :hana, side: :buy, price: 200, sacks: 20 }, :lapses, 0)
  floor
}

test "Lena follows a run of buying, Okoro is less sure, and Mirza hardly notices" {
  floor = floor_after_buying_from(:you)
  expect Rival.all.map(rival => rival.quote(floor).middle) == [206, 204, 202]
}

test "a rival who's short of sacks bids up to get them back" {
  expect Rival.mirza.quote(floor_after_buying_from(:mirza)).middle == 204
}

test "a rival takes a moment to catch up with the news" {
  rival = each(Rival.all)
  var floor = Floor { opening_price: 200 }
  var stall = rival.open_stall(floor)
  floor.announce("Hail", 215)
  while stall.quote.middle == 200 {
    floor.tick += 1
    rival.think(edit stall, edit floor)
  }

  expect stall.quote.middle == 215 and floor.tick == rival.reaction
  expect 1.25s <= 250ms * floor.tick <= 2.25s
}
