import ./testing/samples { make_trade }
import ./trading

fn floor_after_buying_from(seller: Trader) -> Floor {
  var floor = Floor { opening_price: 200 }
  make_trade(edit floor, :hana, :buy, 20, maker: seller)
  floor
}

test "Lena follows a run of buying, Okoro is less sure, and Mirza hardly notices" {
  floor = floor_after_buying_from(:you)
  expect Rival.all.map(rival => rival.quote(floor).middle) == [206, 204, 202]
}

test "a rival who's short of sacks bids up to get them back" {
  expect Rival.mirza.quote(floor_after_buying_from(:mirza)).middle == 204
}

test "a rival takes a moment to catch up with the news" {
  rival = each(Rival.all)
  var floor = Floor { opening_price: 200 }
  var stall = rival.open_stall(floor)
  floor.announce("Hail", 215)
  while stall.quote.middle == 200 {
    floor.tick += 1
    rival.think(edit stall, edit floor)
  }

  expect stall.quote.middle == 215 and floor.tick == rival.reaction
  expect 1.25s <= 250ms * floor.tick <= 2.25s
}

test "each sack that a starred customer took counts twice" {
  (star, prices) = each(
    (Trader.tariq, [(200, 206), (198, 206), (195, 207)]),
    (Trader.emeka, [(198, 204), (197, 205), (194, 206)]),
  )

  var floor = Floor { opening_price: 200, stars: [star] }
  make_trade(edit floor, :tariq, :buy, 6, maker: :jomo)
  make_trade(edit floor, :hana, :buy, 2)
  make_trade(edit floor, :noor, :sell, 3)
  for at, rival in Rival.all {
    quote = rival.quote(floor)
    expect (Int(quote.price(:buy)), Int(quote.price(:sell))) == prices[at]
  }
}

// 100 is the lowest guide price before the bell, and your credit of 50 can absorb 100 sacks.
test "a stampede of starred sellers pushes a rival's quote only to the end of its range" {
  var floor = Floor { opening_price: 100, stars: [:tariq] }
  for _ in 0..25 { make_trade(edit floor, :tariq, :sell, 6, maker: :jomo) }
  expect Rival.all.map(rival => rival.quote(floor).middle) == [21, 40, 70]
}
