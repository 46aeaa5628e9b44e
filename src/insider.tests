// Returns what Hana's position is after she sees 197 bid, and 203 and 206 asked, for 3 sacks each.
fn position_knowing(worth: Price) -> Int {
  var exchange = Exchange.new()
  exchange.submit(Order { trader: :you, side: :buy, price: 197, sacks: 3 }, :waits, 0)
  exchange.submit(Order { trader: :you, side: :sell, price: 203, sacks: 3 }, :waits, 0)
  exchange.submit(Order { trader: :mirza, side: :sell, price: 206, sacks: 3 }, :waits, 0)
  pick_off(edit exchange, :hana, worth, 5, 0)
  expect exchange.book.entries.all(entry => entry.order.trader != :hana)
  exchange.ledger.account(:hana).sacks
}

test "an insider leaves fair quotes alone" { expect position_knowing(each(196..=204)) == 0 }

test "an insider goes only as far into the book as pays" {
  expect position_knowing(each(205..=207)) == 3
  expect position_knowing(208) == 5
  expect position_knowing(195) == -3
}
