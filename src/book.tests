fn ask(trader: Trader, price: Price, sacks: Sacks) -> Order {
  Order { trader, side: :sell, price, sacks }
}

fn bid(trader: Trader, price: Price, sacks: Sacks) -> Order {
  Order { trader, side: :buy, price, sacks }
}

fn book_of(orders: [Order]) -> Book {
  var book = Book.new()
  for order in orders { book.add(order) }
  book
}

test "the best price trades first, and then whoever came first" {
  var book = book_of([ask(:you, 204, 2), ask(:mirza, 203, 2), ask(:lena, 203, 2)])
  expect book.queue(:sell).map(order => order.trader) == [:mirza, :lena, :you]
  expect book.take_next(bid(:noor, 210, 9)) == ask(:mirza, 203, 2)
  expect book.take_next(bid(:noor, 210, 9)) == ask(:lena, 203, 2)
  expect book.take_next(bid(:noor, 210, 9)) == ask(:you, 204, 2)
  expect book.take_next(bid(:noor, 210, 9)) is none
}

test "the best bid is the highest" {
  var book = book_of([bid(:you, 197, 2), bid(:lena, 198, 2), bid(:okoro, 198, 2)])
  expect book.queue(:buy).map(order => order.trader) == [:lena, :okoro, :you]
  expect book.take_next(ask(:hana, 199, 1)) is none
  expect book.take_next(ask(:hana, 198, 1)) == bid(:lena, 198, 1)
}

test "an order that's partly filled keeps its place" {
  var book = book_of([ask(:you, 203, 5), ask(:lena, 203, 5)])
  expect book.take_next(bid(:noor, 203, 2)) == ask(:you, 203, 2)
  expect book.queue(:sell) == [ask(:you, 203, 3), ask(:lena, 203, 5)]
}

test "an order that's canceled loses its place" {
  var book = book_of([ask(:you, 203, 5), bid(:you, 197, 5), ask(:lena, 203, 5)])
  book.cancel(:you)
  book.add(ask(:you, 203, 5))
  expect book.queue(:sell) == [ask(:lena, 203, 5), ask(:you, 203, 5)]
  expect book.queue(:buy).is_empty()
}

test "trimming withdraws the sacks that would trade last, and the rest keep their places" {
  (first, hers, second) = (ask(:you, 203, 2), ask(:lena, 203, 3), ask(:you, 203, 3))
  var book = book_of([ask(:you, 204, 1), first, hers, second, bid(:you, 197, 5)])
  book.trim(:you, :sell, 6)
  expect book.queue(:sell) == [first, hers, second, ask(:you, 204, 1)]
  book.trim(:you, :sell, 5)
  expect book.queue(:sell) == [first, hers, second]
  book.trim(:you, :sell, 1)
  expect book.queue(:sell) == [ask(:you, 203, 1), hers]
  expect book.queue(:buy) == [bid(:you, 197, 5)]
}
