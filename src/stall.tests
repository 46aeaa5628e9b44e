import ./cash { Cash }
import ./exchange { Exchange }
import ./trading { Trader }

// Your stall and then Lena's, each with 5 sacks at 197 and at 203.
pub fn two_stalls() -> (Stall, Floor) {
  quote = Quote { middle: 200, margin: 3, size: 5 }
  var floor = Floor { opening_price: 200 }
  var yours = Stall.new(:you, quote)
  var hers = Stall.new(:lena, quote)
  yours.tend(edit floor)
  hers.tend(edit floor)
  (yours, floor)
}

pub fn queue(floor: Floor, side: Side) -> Text {
  floor.exchange.book.queue(side)
    .map(order => "{order.trader} {order.sacks}@{order.price}")
    .join(", ")
}

test "each command changes the orders in the book" {
  (command, bids, asks) = each(
    (Command.move(1), "you 5@198, lena 5@197", "lena 5@203, you 5@204"),
    (Command.move(-5), "lena 5@197, you 5@192", "you 5@198, lena 5@203"),
    (Command.widen, "lena 5@197, you 5@196", "lena 5@203, you 5@204"),
    (Command.narrow, "you 5@198, lena 5@197", "you 5@202, lena 5@203"),
    (Command.larger, "you 5@197, lena 5@197, you 1@197", "you 5@203, lena 5@203, you 1@203"),
    (Command.smaller, "you 4@197, lena 5@197", "you 4@203, lena 5@203"),
    (Command.center, "you 5@197, lena 5@197", "you 5@203, lena 5@203"),
    (Command.pull_out, "lena 5@197", "lena 5@203"),
  )

  var (stall, floor) = two_stalls()
  stall.obey(command, edit floor)
  expect queue(floor, :buy) == bids and queue(floor, :sell) == asks
}

test "restocked sacks join the back of the queue" {
  var (stall, floor) = two_stalls()
  floor.exchange.submit(Order { trader: :hana, side: :buy, price: 203, sacks: 2 }, :lapses, 0)
  floor.tick = restock_ticks
  stall.tend(edit floor)
  expect queue(floor, :sell) == "you 3@203, lena 5@203, you 2@203"
}

test "credit goes by the morning's cash, however far that falls during the day" {
  var floor = Floor { opening_price: 200, exchange: Exchange.new(Cash { you: 8_000 }) }
  floor.exchange.submit(Order { trader: :noor, side: :sell, price: 200, sacks: 8 }, :waits, 0)
  floor.exchange.submit(Order { trader: :you, side: :buy, price: 200, sacks: 8 }, :lapses, 0)
  var yours = Stall.new(:you, Quote { middle: 200, margin: 3, size: 5 })
  yours.tend(edit floor)
  expect queue(floor, :buy) == "you 2@197" and queue(floor, :sell) == "you 5@203"
}

test "a quote that's moved across a rival's takes it" {
  var (stall, floor) = two_stalls()
  floor.announce("Hail", 215)
  stall.obey(:center, edit floor)
  expect floor.exchange.ledger.account(:you).coins == -5 * 203
}

test "a stall that pulls out can move its quotes unseen, and comes back by itself" {
  var (stall, floor) = two_stalls()
  stall.obey(:pull_out, edit floor)
  stall.obey(:move(1), edit floor)
  for tick in 1..=pull_out_ticks {
    expect queue(floor, :buy) == "lena 5@197"
    floor.tick = tick
    stall.tend(edit floor)
  }

  expect queue(floor, :buy) == "you 5@198, lena 5@197"
}

test "pulling out again comes back at once" {
  var (stall, floor) = two_stalls()
  stall.obey(:pull_out, edit floor)
  stall.obey(:pull_out, edit floor)
  expect queue(floor, :buy) == "lena 5@197, you 5@197"
}

test "a key that's held down stops at the end of its range" {
  command = each(
    Command.move(5),
    Command.move(-5),
    Command.widen,
    Command.narrow,
    Command.larger,
    Command.smaller,
  )
  var (stall, floor) = two_stalls()
  for _ in 0..200 { stall.obey(command, edit floor) }
  last = stall.quote
  stall.obey(command, edit floor)
  expect stall.quote == last and last.price(:buy) < last.price(:sell)
}

type Step = press(Command) | wait | customer(Side, QuoteSize)

// After each step, the orders of a stall that has the floor to itself, and the sacks that it owns.
// An order that has lost its place has a new ticket.
fn history(owner: Owner, steps: [Step]) -> List<Text> {
  var floor = Floor { opening_price: 200 }, seen = List<Text>()
  var stall = Stall.new(owner, Quote { middle: 200, margin: 3, size: 5 })
  stall.tend(edit floor)
  for step in steps {
    match step {
      :press(command) => stall.obey(command, edit floor)
      :wait => {
        floor.tick += 1
        stall.tend(edit floor)
      }
      :customer(side, sacks) => {
        order = Order { trader: :noor, side, price: stall.quote.price(side.opposite()), sacks }
        floor.exchange.submit(order, :lapses, floor.tick)
      }
    }

    orders = floor.exchange.book.entries.map(
      entry => (entry.ticket, entry.order.side, entry.order.price, entry.order.sacks)
    )
    seen.push("{orders} {floor.exchange.ledger.account(owner).sacks}")
  }

  seen
}

test "a rival's stall loses its place, tops up and comes back just as yours does" (
  steps: List<Step>,
) {
  for rival in [Trader.lena, :okoro, :mirza] {
    expect history(rival, steps) == history(:you, steps)
  }
}

test "a rival's stall takes each command as yours does, after a sale and through a whole pull-out" {
  command = each(Command.move(1), :widen, :narrow, :larger, :smaller, :center, :pull_out)
  var steps: List<Step> = [:customer(:buy, 2), :press(command)]
  steps.grow_by(pull_out_ticks + 1, :wait)
  expect history(each(Trader.lena, :okoro, :mirza), steps) == history(:you, steps)
}
