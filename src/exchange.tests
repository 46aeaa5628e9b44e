import ./ledger { Account }
import ./trading { Price, all_stalls }

fn Exchange.post(edit self, trader: Trader, side: Side, price: Price, sacks: Sacks) {
  @submit(Order { trader, side, price, sacks }, :waits, 0)
}

fn Exchange.fills(self) -> List<(Trader, Price, Sacks)> {
  @ledger.trades.map(trade => (trade.maker, trade.price, trade.sacks))
}

test "a large order climbs the book at the waiting prices, and the rest of it waits or lapses" {
  var exchange = Exchange.new()
  exchange.post(:you, :sell, 204, 3)
  exchange.post(:lena, :sell, 203, 2)
  exchange.post(:mirza, :sell, 206, 9)
  remainder = each(Remainder.all)
  exchange.submit(Order { trader: :noor, side: :buy, price: 205, sacks: 9 }, remainder, 0)

  expect exchange.fills() == [(:lena, 203, 2), (:you, 204, 3)]
  expect exchange.book.waiting(:noor, :buy) == if remainder is :waits { 4 } else { 0 }
}

test "every stall's orders are cut down to the same credit, counting those that wait" {
  stall = each(all_stalls)
  side = each(Side.all)
  var exchange = Exchange.new()
  exchange.post(stall, side, 200, 25)
  exchange.post(stall, side, 200, 25)
  expect exchange.book.waiting(stall, side) == 30

  exchange.post(:noor, side.opposite(), 200, 99)
  exchange.post(stall, side, 200, 1)
  expect exchange.ledger.account(stall).sacks == 30 * side.sign
  expect exchange.credit_left(stall, side.opposite()) == 60
}

// The model splits each order into single sacks, and serves them one at a time.
type Slip { trader: Trader, side: Side, price: Int }

type Model {
  coins: Map<Trader, Int>,
  slips: List<Slip> = [],
  sales: List<(Trader, Trader, Int)> = [],
}

fn Model.allowed(self, trader: Trader, side: Side, sacks: Int) -> Int {
  morning_coins = @coins.get(trader) else return sacks
  if morning_coins < 8_000 { return 0 }
  credit = List.filled_by(50, at => 7_100 + 100 * at).count(needed => needed <= morning_coins)
  owned = @sales.count(sale => sale.0 == trader) - @sales.count(sale => sale.1 == trader)
  offered = @slips.count(slip => slip.trader == trader and slip.side == side)
  min(sacks, credit - offered - if side is :buy { owned } else { -owned })
}

fn Model.send(edit self, slip: Slip, waits: Bool) {
  prices = if slip.side is :buy { [199, 200, 201] } else { [201, 200, 199] }
  for price in prices {
    if @slips.find_where(other => other.side != slip.side and other.price == price) is some(at) {
      other = @slips.remove(at).trader
      @sales.push(
        if slip.side is :buy { (slip.trader, other, price) } else { (other, slip.trader, price) }
      )
      return
    }

    if price == slip.price { break }
  }

  if waits { @slips.push(slip) }
}

// The slips on one side, from the best price to the worst, and as they came at each price.
fn Model.queue(self, side: Side) -> List<Slip> {
  prices = if side is :buy { [201, 200, 199] } else { [199, 200, 201] }
  prices.flat_map(price => @slips.filter(slip => slip.side == side and slip.price == price))
}

// Of a trader's slips on one side, only the first few in the queue stay.
fn Model.trim(edit self, trader: Trader, side: Side, limit: Int) {
  queue = @queue(side)
  @slips.retain(slip => slip.side != side)
  for at, slip in queue {
    is_spare = slip.trader == trader and queue[..at].count(ahead => ahead.trader == trader) >= limit
    if not is_spare { @slips.push(slip) }
  }
}

fn Model.account(self, trader: Trader) -> Account {
  bought = @sales.filter(sale => sale.0 == trader)
  sold = @sales.filter(sale => sale.1 == trader)
  Account {
    coins: sold.sum(sale => sale.2) - bought.sum(sale => sale.2),
    sacks: bought.size - sold.size,
  }
}

type Near = Price where 199 <= it <= 201
type Lot = Sacks where it <= 20
type Step = send(Side, Near, Lot, Remainder) | cancel | trim(Side, Lot)

fn expect_agreement(steps: [(Trader, Step)], cash: Cash = Cash {}) {
  coins = Map.of_pairs([
    (Trader.you, cash.you),
    (Trader.lena, cash.lena),
    (Trader.okoro, cash.okoro),
    (Trader.mirza, cash.mirza),
  ])
  var exchange = Exchange.new(cash), model = Model { coins }
  for (trader, step) in steps {
    match step {
      :send(side, price, sacks, remainder) => {
        exchange.submit(Order { trader, side, price, sacks }, remainder, 0)
        for _ in 0..model.allowed(trader, side, sacks) {
          model.send(Slip { trader, side, price }, remainder is :waits)
        }
      }
      :cancel => {
        exchange.cancel(trader)
        model.slips.retain(slip => slip.trader != trader)
      }
      :trim(side, limit) => {
        exchange.trim(trader, side, limit)
        model.trim(trader, side, limit)
      }
    }

    for side in Side.all {
      expect model.queue(side)
        == exchange.book.queue(side).flat_map(order => List.filled(order.sacks, Slip {
          trader: order.trader,
          side,
          price: order.price,
        }))
    }
  }

  expect model.sales == exchange.ledger.trades.flat_map(
    trade => List.filled(trade.sacks, (trade.buyer(), trade.seller(), Int(trade.price)))
  )
  for trader in Trader.all {
    expect exchange.ledger.account(trader) == model.account(trader)
  }
}

test "the exchange agrees with a model that trades one sack at a time" (
  steps: List<(Trader, Step)>,
) {
  expect_agreement(steps)
}

// With so few traders, the stalls often reach their limits.
type Regular = Trader where it is :you | :lena | :okoro | :mirza | :noor

test "the exchange agrees with the model when a few traders do all the business" (
  steps: List<(Regular, Step)>,
) {
  var anyones = List<(Trader, Step)>()
  for (trader, step) in steps { anyones.push((trader, step)) }
  expect_agreement(anyones)
}

test "the exchange agrees with the model for every two traders, when the credit runs out in mid-sweep" {
  (first, second, side) = (each(Trader.all), each(Trader.all), each(Side.all))
  expect_agreement([
    (first, :send(side, 200, 20, :waits)),
    (second, :send(side, 200, 20, :waits)),
    (first, :send(side, 200, 20, :waits)),
    (:mirza, :send(side.opposite(), 200, 15, :lapses)),
    (:mirza, :send(side.opposite(), 200, 20, :waits)),
    (second, :cancel),
  ])
}

// From a shut stall to one with all the credit that there is.
type Coins = Int where 7_500 <= it <= 12_500

test "the exchange agrees with the model when each stall has a credit of its own, or is shut" (
  steps: List<(Regular, Step)>,
  coins: [Coins; 4],
) {
  cash = Cash { you: coins[0], lena: coins[1], okoro: coins[2], mirza: coins[3] }
  var anyones = List<(Trader, Step)>()
  for (trader, step) in steps { anyones.push((trader, step)) }
  expect_agreement(anyones, cash)
}
