// The orders that are waiting, and whose turn is next. A book holds a few dozen orders at most, so
// it's one list in order of arrival.
part proofs/book

import ./trading { Price, Sacks, Side, Trader }

// An offer to buy or sell up to so many sacks, at this price or a better one.
pub data Order { trader: Trader, side: Side, price: Price, sacks: Sacks }

// An order in the book. Tickets are handed out in order of arrival.
pub data Entry { ticket: Size, order: Order }

pub type Book { pub readonly entries: List<Entry> = [], next_ticket: Size = 0 }
  claim every entry in @entries { entry.ticket < @next_ticket }
  claim every i in 0..@entries.size {
    every j in i + 1..@entries.size { @entries[i].ticket < @entries[j].ticket }
  }

  // **A buyer and a seller who agree on a price are never left waiting.**
  claim every bid in @entries {
    every ask in @entries {
      if bid.order.side is :buy and ask.order.side is :sell { bid.order.price < ask.order.price }
    }
  }

// Of two orders on one side, whether the first has the right to trade before the second.
spec fn is_ahead(first: Entry, second: Entry) -> Bool {
  if first.order.price == second.order.price { return first.ticket < second.ticket }
  has_better_price(first.order, second.order)
}

spec fn has_better_price(first: Order, second: Order) -> Bool {
  match first.side {
    :buy => first.price > second.price
    :sell => first.price < second.price
  }
}

// Lines up one side's orders as they came. Each stands behind all that are ahead of it.
spec fn line_up(entries: [Entry], side: Side) -> [Entry] {
  last = entries.last() else return []
  line = line_up(entries[..entries.size - 1], side)
  if last.order.side != side { return line }
  line.filter(entry => is_ahead(entry, last))
    + [last]
    + line.filter(entry => not is_ahead(entry, last))
}

// One side's orders, by best price and then by who came first. It never looks at whose they are.
pub spec fn Book.in_turn(self, side: Side) -> [Order] {
  line_up(@entries, side).map(entry => entry.order)
}

// Whether an order that has just come in could trade with one that's waiting.
pub spec fn can_trade(incoming: Order, waiting: Order) -> Bool {
  match incoming.side {
    :buy => waiting.side is :sell and waiting.price <= incoming.price
    :sell => waiting.side is :buy and waiting.price >= incoming.price
  }
}

// Whether two entries are one order, with one place in the queue, however many sacks it has left.
pub spec fn is_same_order(now: Entry, was: Entry) -> Bool {
  now == Entry { ..was, order: Order { ..was.order, sacks: now.order.sacks } }
}

// Whether a trader has no more sacks waiting on either side than earlier, and none at a new price.
pub spec fn Book.has_nothing_new(self, trader: Trader, earlier: Book) -> Bool {
  (every side: Side { @waiting(trader, side) <= earlier.waiting(trader, side) })
    and every now in @entries {
      now.order.trader != trader or any was in earlier.entries { is_same_order(now, was) }
    }
}

// How many sacks would trade before an order.
pub spec fn Book.sacks_ahead(self, place: Entry) -> Int {
  @entries.sum(entry => if entry.order.side == place.order.side and is_ahead(entry, place) {
    Int(entry.order.sacks)
  } else {
    0
  })
}

// Whether an order is waiting, and would be the first of its trader's on that side to trade.
pub spec fn Book.is_first(self, place: Entry) -> Bool {
  (any entry in @entries { is_same_order(entry, place) }) and every entry in @entries {
    entry.order.sacks_for(place.order.trader, place.order.side) == 0 or not is_ahead(entry, place)
  }
}

// Whether a trader's first order on each side is still waiting, with no more sacks ahead of it.
pub spec fn Book.keeps_places_of(self, trader: Trader, earlier: Book) -> Bool {
  every place: Entry {
    if place.order.trader == trader and earlier.is_first(place) {
      @is_first(place) and @sacks_ahead(place) <= earlier.sacks_ahead(place)
    }
  }
}

pub fn Book.new() -> Book { Book {} }

// The position of the order on this side that trades next.
fn Book.front(self, side: Side) -> Size? {
  claim (result is none) == every entry in @entries { entry.order.side != side }
  claim if result is some(at) {
    at < @entries.size and @entries[at].order.side == side and every entry in @entries {
      entry.order.side != side or not is_ahead(entry, @entries[at])
    }
  }

  var front: Size? = none
  for at, entry in @entries {
    if entry.order.side != side { continue }

    // Only a better price displaces an order that came earlier.
    if front is some(best) and side.accepts(entry.order.price, @entries[best].order.price) {
      continue
    }

    front = at
  }

  front
}

// Trades an incoming order with the one whose turn it is, and returns the part of that one which
// was taken. Returns none if no waiting order's price will do.
pub fn Book.take_next(edit self, incoming: Order) -> Order? {
  claim (result is none) == every entry in old @entries { not can_trade(incoming, entry.order) }
  claim if result is none { identical(self, old self) }

  // **Nobody jumps the queue.** What's left of the order keeps its place, as all the others do.
  claim if result is some(taken) {
    any at, entry in old @entries {
      can_trade(incoming, entry.order)
        and (every other in old @entries {
          other.order.side != taken.side or not is_ahead(other, entry)
        })
        and taken == Order { ..entry.order, sacks: min(entry.order.sacks, incoming.sacks) }
        and @entries == after_taking(old @entries, at, taken.sacks)
    }
  }

  // The same, in terms of the queues.
  spec queue = (old self).in_turn(incoming.side.opposite())
  claim (result is none) == (queue.is_empty() or not can_trade(incoming, queue[0]))
  claim if result is some(taken) {
    queue.size > 0
      and taken == Order { ..queue[0], sacks: min(queue[0].sacks, incoming.sacks) }
      and @in_turn(incoming.side.opposite()) == after_serving(queue, taken.sacks)
  }

  claim @in_turn(incoming.side) == (old self).in_turn(incoming.side)

  claim if result is some(taken) {
    every trader: Trader {
      every side: Side {
        @waiting(trader, side) == (old self).waiting(trader, side) - taken.sacks_for(trader, side)
      }
    }
  }

  claim every now in @entries {
    any was in old @entries { is_same_order(now, was) }
  }

  claim every was in old @entries { can_trade(incoming, was.order) or @entries.has(was) }
  claim every place: Entry { @sacks_ahead(place) <= (old self).sacks_ahead(place) }

  at = try @front(incoming.side.opposite())
  waiting = @entries[at].order
  proof front_is_first(@entries, at)
  proof taking_the_front(@entries, at, min(waiting.sacks, incoming.sacks))
  if not incoming.side.accepts(waiting.price, incoming.price) { return none }

  if waiting.sacks <= incoming.sacks {
    @entries.remove(at)
    return waiting
  }

  @entries[at].order.sacks = waiting.sacks - incoming.sacks
  Order { ..waiting, sacks: incoming.sacks }
}

spec fn after_taking(entries: [Entry], at: Int, sacks: Int) -> [Entry] {
  entry = entries.get(at) else return entries
  left = Sacks.of(entry.order.sacks - sacks) else return entries.without(at)
  entries.with_item_at(at, Entry { ..entry, order: Order { ..entry.order, sacks: left } })
}

// What's left of a queue once its first order has traded so many sacks.
pub spec fn after_serving(queue: [Order], sacks: Int) -> [Order] {
  first = queue.first() else return queue
  left = Sacks.of(first.sacks - sacks) else return queue[1..]
  [Order { ..first, sacks: left }] + queue[1..]
}

// A queue once a newcomer stands behind every order whose price is as good, and ahead of the rest.
pub spec fn after_joining(queue: [Order], newcomer: Order) -> [Order] {
  queue.filter(order => not has_better_price(newcomer, order))
    + [newcomer]
    + queue.filter(order => has_better_price(newcomer, order))
}

// Puts an order at the back of the queue for its price.
pub fn Book.add(edit self, order: Order) {
  proved require every entry in @entries { not can_trade(order, entry.order) }
  claim @entries == old @entries + [Entry { ticket: old @next_ticket, order }]
  claim @in_turn(order.side) == after_joining((old self).in_turn(order.side), order)
  claim @in_turn(order.side.opposite()) == (old self).in_turn(order.side.opposite())

  proof joining_the_line(@entries, Entry { ticket: @next_ticket, order })
  @entries.push(Entry { ticket: @next_ticket, order })
  @next_ticket += 1
}

pub fn Book.cancel(edit self, trader: Trader) {
  claim @entries == (old @entries).filter(entry => entry.order.trader != trader)
  claim every side: Side {
    @in_turn(side) == (old self).in_turn(side).filter(order => order.trader != trader)
  }

  claim every other: Trader {
    every side: Side {
      @waiting(other, side) == if other == trader { 0 } else { (old self).waiting(other, side) }
    }
  }

  proof leaving_the_line(@entries, trader, :buy)
  proof leaving_the_line(@entries, trader, :sell)
  @entries.retain(entry => entry.order.trader != trader)
}

// Cuts what a trader has waiting on one side down to `limit`, by withdrawing the sacks that would
// have traded last.
pub fn Book.trim(edit self, trader: Trader, side: Side, limit: Sacks) {
  claim @waiting(trader, side) == min((old self).waiting(trader, side), limit)
  claim every other: Trader {
    every other_side: Side {
      (other == trader and other_side == side)
        or @waiting(other, other_side) == (old self).waiting(other, other_side)
    }
  }

  claim is_trimmed(@entries, old @entries, trader, side)
  claim @keeps_places_of(trader, old self)

  while @waiting(trader, side) > limit {
    invariant min((old self).waiting(trader, side), limit)
      <= @waiting(trader, side)
      <= (old self).waiting(trader, side)
    invariant every other: Trader {
      every other_side: Side {
        (other == trader and other_side == side)
          or @waiting(other, other_side) == (old self).waiting(other, other_side)
      }
    }

    invariant is_trimmed(@entries, old @entries, trader, side)
    invariant every place: Entry { @sacks_ahead(place) <= (old self).sacks_ahead(place) }

    excess = @waiting(trader, side) - limit
    at = @last_in_line(trader, side) else panic("the trader has sacks waiting")
    match Sacks.of(@entries[at].order.sacks - excess) {
      some(left) => @entries[at].order.sacks = left
      none => _ = @entries.remove(at)
    }
  }
}

// Whether no order has come, moved or grown, and one has lost sacks only if it's the trader's, on
// this side, and they have none left behind it.
pub spec fn is_trimmed(entries: [Entry], earlier: [Entry], trader: Trader, side: Side) -> Bool {
  (every now in entries {
    any was in earlier {
      is_same_order(now, was) and now.order.sacks <= was.order.sacks
    }
  }) and every was in earlier { entries.has(was) or is_last_of(was, entries, trader, side) }
}

// Whether an order is the trader's, on this side, and none of theirs would trade after it.
spec fn is_last_of(last: Entry, entries: [Entry], trader: Trader, side: Side) -> Bool {
  last.order.trader == trader and last.order.side == side and every entry in entries {
    entry.order.trader != trader or entry.order.side != side or not is_ahead(last, entry)
  }
}

// The position of the trader's order on this side that would trade last.
fn Book.last_in_line(self, trader: Trader, side: Side) -> Size? {
  claim (result is none) == every entry in @entries { entry.order.sacks_for(trader, side) == 0 }
  claim if result is some(at) {
    at < @entries.size and is_last_of(@entries[at], @entries, trader, side)
  }

  var last: Size? = none
  for at, entry in @entries {
    if entry.order.trader != trader or entry.order.side != side { continue }

    // An order that came later is behind, unless its price is better.
    if last is some(worst) and not side.accepts(entry.order.price, @entries[worst].order.price) {
      continue
    }

    last = at
  }

  last
}

// One side's orders, in the order that they would trade.
pub fn Book.queue(self, side: Side) -> List<Order> {
  claim result == @in_turn(side)

  entries = @entries.filter(entry => entry.order.side == side)
  line = entries.sorted_by(entry => -side.sign * entry.order.price)
  proof only_one_line(line, @entries, side)
  line.map(entry => entry.order)
}

// How many sacks a trader has waiting on one side.
pub fn Book.waiting(self, trader: Trader, side: Side) -> Int {
  @entries.sum(entry => entry.order.sacks_for(trader, side))
}

pub fn Order.sacks_for(self, trader: Trader, side: Side) -> Int {
  if @trader == trader and @side == side { @sacks } else { 0 }
}
