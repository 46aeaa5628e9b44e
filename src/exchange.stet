// The one way in for every order, whoever sends it: check the credit, match it, record the trades.
import ./book {
  Book, Entry, Order, after_joining, after_serving, can_trade, is_same_order, is_trimmed,
}
import ./cash { Cash }
import ./ledger { Ledger }
import ./trading { Owner, Sacks, Side, Tick, Trade, Trader }

// What becomes of the part of an order that can't trade at once.
pub type Remainder = waits | lapses

// A stall's opening cash fixes its credit for the day. Customers deal on their own account, and
// have no limit.
pub type Exchange {
  pub readonly book: Book,
  pub readonly ledger: Ledger,
  pub readonly opening_cash: Cash,
}
  // **No stall goes past that morning's credit,** even if all of its orders on one side are filled.
  claim every trader: Trader {
    every side: Side {
      trader.is_customer()
        or side.sign * @ledger.account(trader).sacks + @book.waiting(trader, side)
          <= @opening_cash.credit(trader)
    }
  }

  // A stall that's shut is never in the book, or in a trade.
  claim every entry in @book.entries { not is_shut_out(entry.order.trader, @opening_cash) }
  claim every trade in @ledger.trades {
    not is_shut_out(trade.taker, @opening_cash) and not is_shut_out(trade.maker, @opening_cash)
  }

spec fn is_shut_out(trader: Trader, opening_cash: Cash) -> Bool {
  trader.role is :stall and opening_cash.of(trader) < 8_000
}

pub fn Exchange.new(opening_cash: Cash = Cash {}) -> Exchange {
  Exchange { book: Book.new(), ledger: Ledger.new(), opening_cash }
}

// How many more sacks a stall's credit lets it offer on one side.
pub fn Exchange.credit_left(self, stall: Owner, side: Side) -> Int {
  @opening_cash.credit(stall)
    - side.sign * @ledger.account(stall).sacks
    - @book.waiting(stall, side)
}

// Trades as much of an order as can be traded now. A stall's order is first cut down to its credit.
pub fn Exchange.submit(edit self, order: Order, remainder: Remainder, tick: Tick) {
  spec before = old @ledger.trades
  spec queue = (old @book).in_turn(order.side.opposite())
  spec own_queue = (old @book).in_turn(order.side)
  spec allowed = (old self).allowed(order)

  claim @ledger.trades.size >= before.size and @ledger.trades[..before.size] == before

  // **Nobody gets a worse price than they asked for,** or more sacks.
  claim every i in before.size..@ledger.trades.size { is_fill_of(@ledger.trades[i], order, tick) }
  claim @ledger.trades[before.size..].sum(trade => trade.sacks) <= order.sacks

  // **Nobody jumps the queue,** and those who are still in it keep their places.
  claim are_in_turn(@ledger.trades[before.size..], queue)
  claim @book.in_turn(order.side.opposite()) == after_trades(queue, @ledger.trades[before.size..])

  // Whoever sent it, an order trades all that it's allowed to, unless no waiting price will do.
  claim sacks_in(@ledger.trades[before.size..]) <= allowed
  claim sacks_in(@ledger.trades[before.size..]) == allowed
    or every entry in @book.entries { not can_trade(order, entry.order) }

  // The rest of it joins the back of the queue for its price, or leaves no trace.
  claim @book.in_turn(order.side)
    == match Sacks.of(allowed - sacks_in(@ledger.trades[before.size..])) {
      some(rest) if remainder is :waits => after_joining(own_queue, Order { ..order, sacks: rest })
      else => own_queue
    }

  claim if remainder is :lapses and @ledger.trades.size == before.size { identical(self, old self) }

  // A customer who could trade does.
  claim if order.trader.is_customer() {
    (@ledger.trades.size > before.size)
      == any entry in old @book.entries { can_trade(order, entry.order) }
  }

  // The book gains nothing but what's left of this order.
  claim every trader: Trader {
    every side: Side {
      @book.waiting(trader, side)
        <= (old @book).waiting(trader, side) + order.sacks_for(trader, side)
    }
  }

  claim every now in @book.entries {
    now.order == Order { ..order, sacks: now.order.sacks }
      or any was in old @book.entries { is_same_order(now, was) }
  }

  // An order costs its trader no place, unless it meets or betters one of their own.
  claim if tops_up(order, old @book) { @book.keeps_places_of(order.trader, old @book) }

  var left = Int(order.sacks)
  if order.trader.role is :stall { left = min(left, @credit_left(order.trader, order.side)) }

  // A shut stall has no sacks either way, so it has no credit left on either side.
  prove if is_shut_out(order.trader, @opening_cash) { left == 0 } by {
    prove @credit_left(order.trader, order.side.opposite()) >= 0
    prove @book.waiting(order.trader, order.side.opposite()) >= 0
    prove @book.waiting(order.trader, order.side) >= 0
  }

  while Sacks.of(left) is some(sacks) {
    invariant 0 <= left
      and @ledger.trades[before.size..].sum(trade => trade.sacks) + left <= order.sacks
    invariant sacks_in(@ledger.trades[before.size..]) + left == allowed
    invariant left == 0 or not is_shut_out(order.trader, @opening_cash)
    invariant are_in_turn(@ledger.trades[before.size..], queue)
    invariant @book.in_turn(order.side.opposite())
      == after_trades(queue, @ledger.trades[before.size..])
    invariant left == 0 or are_whole(@ledger.trades[before.size..], queue)
    invariant @book.in_turn(order.side) == own_queue
    invariant every was in old @book.entries {
      can_trade(order, was.order) or @book.entries.has(was)
    }

    invariant every place: Entry { @book.sacks_ahead(place) <= (old @book).sacks_ahead(place) }
    invariant every trader: Trader { @book.has_nothing_new(trader, old @book) }
    invariant if @ledger.trades.size == before.size { identical(self, old self) }
    invariant order.trader.is_customer() or left <= @credit_left(order.trader, order.side)
    invariant if order.trader.is_customer() {
      if @ledger.trades.size == before.size {
        left > 0 and @book.entries == old @book.entries
      } else {
        any entry in old @book.entries { can_trade(order, entry.order) }
      }
    }

    rest = Order { ..order, sacks }
    trade = @trade_once(rest, tick) else {
      if remainder is :waits { @book.add(rest) }
      return
    }

    left -= trade.sacks
  }
}

// Whether an order is at the price of all its trader's others on that side, and can't meet any.
pub spec fn tops_up(order: Order, book: Book) -> Bool {
  every entry in book.entries {
    if entry.order.trader == order.trader {
      not can_trade(order, entry.order)
        and (entry.order.side != order.side or entry.order.price == order.price)
    }
  }
}

pub spec fn is_fill_of(trade: Trade, order: Order, tick: Tick) -> Bool {
  trade.tick == tick
    and trade.taker == order.trader
    and trade.taker_side == order.side
    and match order.side {
      :buy => trade.price <= order.price
      :sell => trade.price >= order.price
    }
}

// How much of an order may trade or wait. With its other orders, a stall may own or owe as many
// sacks as it has credit for.
pub spec fn Exchange.allowed(self, order: Order) -> Int {
  if order.trader.is_customer() { return order.sacks }
  owned = @ledger.account(order.trader).sacks
  waiting = @book.waiting(order.trader, order.side)
  credit = @opening_cash.credit(order.trader)
  min(order.sacks, credit - waiting - if order.side is :buy { owned } else { -owned })
}

pub spec fn sacks_in(trades: [Trade]) -> Int { trades.sum(trade => trade.sacks) }

// Whether these trades are with the first orders of a queue, one each, in turn and at their prices.
// Only the last order may have been partly filled.
pub spec fn are_in_turn(trades: [Trade], queue: [Order]) -> Bool {
  trades.size <= queue.size and every i in 0..trades.size {
    trades[i].maker == queue[i].trader
      and trades[i].price == queue[i].price
      and trades[i].sacks <= queue[i].sacks
      and (trades[i].sacks == queue[i].sacks or i == trades.size - 1)
  }
}

spec fn are_whole(trades: [Trade], queue: [Order]) -> Bool {
  trades.size <= queue.size and every i in 0..trades.size { trades[i].sacks == queue[i].sacks }
}

// What's left of a queue after trades that were in turn.
pub spec fn after_trades(queue: [Order], trades: [Trade]) -> [Order] {
  last = trades.last() else return queue
  after_serving(queue[min(trades.size - 1, queue.size)..], last.sacks)
}

// Makes one trade, with the order whose turn it is and at that order's price.
fn Exchange.trade_once(edit self, order: Order, tick: Tick) -> Trade? {
  proved require order.trader.is_customer() or order.sacks <= @credit_left(order.trader, order.side)
  proved require not is_shut_out(order.trader, @opening_cash)
  claim (result is none) == every entry in old @book.entries { not can_trade(order, entry.order) }
  claim if result is none { identical(self, old self) }

  claim if result is some(trade) {
    @ledger.trades == old @ledger.trades + [trade]
      and is_fill_of(trade, order, tick)
      and trade.sacks <= order.sacks
      and (order.trader.is_customer()
        or @credit_left(order.trader, order.side)
          >= (old self).credit_left(order.trader, order.side) - trade.sacks)
  }

  // The maker is paid exactly what they asked.
  claim if result is some(trade) {
    any entry in old @book.entries {
      entry.order.trader == trade.maker
        and entry.order.side != trade.taker_side
        and entry.order.price == trade.price
        and entry.order.sacks >= trade.sacks
    }
  }

  spec queue = (old @book).in_turn(order.side.opposite())
  claim if result is some(trade) {
    queue.size > 0
      and trade.maker == queue[0].trader
      and trade.price == queue[0].price
      and trade.sacks == min(queue[0].sacks, order.sacks)
      and @book.in_turn(order.side.opposite()) == after_serving(queue, trade.sacks)
  }

  claim @book.in_turn(order.side) == (old @book).in_turn(order.side)

  claim every trader: Trader { @book.has_nothing_new(trader, old @book) }
  claim every was in old @book.entries { can_trade(order, was.order) or @book.entries.has(was) }
  claim every place: Entry { @book.sacks_ahead(place) <= (old @book).sacks_ahead(place) }

  taken = try @book.take_next(order)
  trade = Trade {
    tick,
    taker: order.trader,
    maker: taken.trader,
    taker_side: order.side,
    price: taken.price,
    sacks: taken.sacks,
  }

  @ledger.record(trade)
  trade
}

// Withdraws all of a trader's orders.
pub fn Exchange.cancel(edit self, trader: Trader) {
  claim @ledger.trades == old @ledger.trades
  claim every side: Side {
    @book.in_turn(side) == (old @book).in_turn(side).filter(order => order.trader != trader)
  }

  claim @book.entries == (old @book.entries).filter(entry => entry.order.trader != trader)
  claim every side: Side { @book.waiting(trader, side) == 0 }
  claim every anyone: Trader { @book.has_nothing_new(anyone, old @book) }

  @book.cancel(trader)
}

// Withdraws the sacks that a trader has waiting on one side beyond the first `limit`.
pub fn Exchange.trim(edit self, trader: Trader, side: Side, limit: Sacks) {
  claim @ledger.trades == old @ledger.trades
  claim @book.waiting(trader, side) == min((old @book).waiting(trader, side), limit)
  claim is_trimmed(@book.entries, old @book.entries, trader, side)
  claim @book.keeps_places_of(trader, old @book)
  claim every anyone: Trader { @book.has_nothing_new(anyone, old @book) }

  @book.trim(trader, side, limit)
}
