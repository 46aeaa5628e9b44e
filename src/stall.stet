// A market maker's stall. Yours and your rivals' are the same, and follow the same rules.
import ./book { Book, Order }
import ./exchange { Exchange }
import ./floor { Floor }
import ./trading { Owner, Price, Side, Tick, Trader }

pub const max_margin = 20
pub const max_size = 15

// How long a stall stays out of the market when it pulls out.
pub const pull_out_ticks = 20

// Every stall replaces what it has bought and sold on this beat.
pub const restock_ticks = 4

// A middle leaves room for the widest margin on both sides.
pub type Middle = Int where 1 + max_margin <= it <= 999 - max_margin
pub type Margin = Int where 1 <= it <= max_margin
pub type QuoteSize = Int where 1 <= it <= max_size

// An offer to buy `size` sacks at `margin` below the middle, and to sell them at as much above it.
pub data Quote { middle: Middle, margin: Margin, size: QuoteSize }

pub fn Quote.price(self, side: Side) -> Price { @middle - side.sign * @margin }

// A quote that's pushed against the end of its range stays there.
pub fn middle_near(price: Int) -> Middle { price.clamp(1 + max_margin, 999 - max_margin) }

// What the keys can do.
pub type Command = move(i8) | widen | narrow | larger | smaller | center | pull_out

pub type Stall {
  pub readonly owner: Owner,
  pub readonly quote: Quote,
  // When the stall comes back, if it has pulled out.
  pub readonly out_until: Tick? = none,
}

pub fn Stall.new(owner: Owner, quote: Quote) -> Stall { Stall { owner, quote } }

// Whether all that the stall has waiting is at its quote's prices, and within its size on each
// side.
pub spec fn Stall.is_within_quote(self, book: Book) -> Bool {
  (every side: Side { book.waiting(@owner, side) <= @quote.size }) and every entry in book.entries {
    entry.order.trader != @owner or entry.order.price == @quote.price(entry.order.side)
  }
}

// What holds of all that a stall does: it stays within its quote, and sends only its own orders.
pub spec fn Stall.keeps_to_quote(self, was: Stall, floor: Floor, earlier: Floor) -> Bool {
  @owner == was.owner
    and (not was.is_within_quote(earlier.exchange.book) or @is_within_quote(floor.exchange.book))
    and every other: Trader {
      other == @owner or floor.exchange.book.has_nothing_new(other, earlier.exchange.book)
    }
}

pub fn Stall.obey(edit self, command: Command, edit floor: Floor) {
  claim @keeps_to_quote(old self, floor, old floor)
  claim if command is :larger | :smaller and (old self).is_within_quote(old floor.exchange.book) {
    floor.exchange.book.keeps_places_of(@owner, old floor.exchange.book)
  }

  claim if command is :smaller { floor.adds_nothing_to(old floor) }

  match command {
    :move(coins) => @reprice(middle_near(@quote.middle + Int(coins)), @quote.margin, edit floor)
    :center => @reprice(middle_near(floor.guide()), @quote.margin, edit floor)
    :widen => @reprice(@quote.middle, min(@quote.margin + 1, max_margin), edit floor)
    :narrow => @reprice(@quote.middle, max(@quote.margin - 1, 1), edit floor)
    :larger => @raise_size(edit floor)
    :smaller => @lower_size(edit floor)
    :pull_out => if @out_until is none { @pull_out(edit floor) } else { @come_back(edit floor) }
  }
}

// New prices send both of the stall's orders to the back of their queues.
pub fn Stall.reprice(edit self, middle: Middle, margin: Margin, edit floor: Floor) {
  claim before Exchange.submit(_, order, _, _) { order.trader.role is :stall }
  claim @keeps_to_quote(old self, floor, old floor)
  claim if middle == old @quote.middle and margin == old @quote.margin {
    identical(floor, old floor)
  }

  if middle == @quote.middle and margin == @quote.margin { return }
  floor.exchange.cancel(@owner)
  @quote = Quote { middle, margin, size: @quote.size }
  prove @keeps_to_quote(old self, floor, old floor)
  @restock(edit floor)
}

// The sacks that were waiting keep their places, and the added ones join the back at once.
fn Stall.raise_size(edit self, edit floor: Floor) {
  claim @keeps_to_quote(old self, floor, old floor)
  claim if (old self).is_within_quote(old floor.exchange.book) {
    floor.exchange.book.keeps_places_of(@owner, old floor.exchange.book)
  }

  if @quote.size == max_size { return }
  @quote.size += 1
  @restock(edit floor)
}

// This only withdraws. A side that's short of the new size waits for the next top-up.
fn Stall.lower_size(edit self, edit floor: Floor) {
  claim @keeps_to_quote(old self, floor, old floor)
  claim if (old self).is_within_quote(old floor.exchange.book) {
    floor.exchange.book.keeps_places_of(@owner, old floor.exchange.book)
  }

  claim floor.adds_nothing_to(old floor)

  if @quote.size == 1 { return }
  @quote.size -= 1
  floor.exchange.trim(@owner, :buy, @quote.size)
  floor.exchange.trim(@owner, :sell, @quote.size)
  prove every trader: Trader {
    floor.exchange.book.has_nothing_new(trader, old floor.exchange.book)
  }
}

// Call this once in each tick.
pub fn Stall.tend(edit self, edit floor: Floor) {
  claim before Exchange.submit(_, order, _, _) { order.trader.role is :stall }
  claim @keeps_to_quote(old self, floor, old floor)

  if @out_until is some(tick) and tick <= floor.tick {
    @come_back(edit floor)
  } else if floor.tick % restock_ticks == 0 {
    @restock(edit floor)
  }
}

fn Stall.pull_out(edit self, edit floor: Floor) {
  claim @keeps_to_quote(old self, floor, old floor)

  @out_until = floor.tick + pull_out_ticks
  floor.exchange.cancel(@owner)
}

fn Stall.come_back(edit self, edit floor: Floor) {
  claim @keeps_to_quote(old self, floor, old floor)

  @out_until = none
  @restock(edit floor)
}

// Tops each side up to the quote's size. What was already waiting keeps its place in the queue.
fn Stall.restock(self, edit floor: Floor) {
  claim @keeps_to_quote(self, floor, old floor)
  claim if @is_within_quote(old floor.exchange.book) {
    floor.exchange.book.keeps_places_of(@owner, old floor.exchange.book)
  }

  if @out_until is not none { return }
  for side in Side.all {
    invariant @keeps_to_quote(self, floor, old floor)

    missing = @quote.size - floor.exchange.book.waiting(@owner, side)
    if missing > 0 {
      order = Order { trader: @owner, side, price: @quote.price(side), sacks: missing }
      floor.exchange.submit(order, :waits, floor.tick)
    }
  }
}
