// The grocers and exporters who simply need to trade. They go by the guide price, and know no more.
import random { Rng }
import ./book { Order }
import ./exchange { Exchange }
import ./floor { Floor }
import ./trading { Sacks, Side, Trader }

// Each of these is a chance in one tick.
const errand_chance = 0.28
const standing_order_chance = 0.04
const giving_up_chance = 0.03
const new_cargo_chance = 0.006
const cargo_chance = 0.2

// The furthest from the guide price that anyone will go for need alone.
pub const max_premium = 9

// An exporter who's loading or clearing a ship makes a run of trades that means nothing at all.
type Cargo { exporter: Trader, side: Side, orders_left: Size }

pub type Crowd { cargo: Cargo? = none }

pub fn Crowd.new() -> Crowd { Crowd {} }

// Plays one tick for these customers, and for nobody else.
pub fn Crowd.act(edit self, customers: [Trader], edit floor: Floor, edit rng: Rng) {
  // The limit holds when an order is placed. One that's left waiting stands through a bulletin.
  claim before Exchange.submit(_, order, _, _) {
    customers.has(order.trader) and match order.side {
      :buy => order.price <= (old floor).guide() + 9
      :sell => order.price >= (old floor).guide() - 9
    }
  }

  claim before Exchange.cancel(_, trader) { customers.has(trader) }
  claim floor.keeps_trades_of(old floor)
  claim customers.has(:you) or floor.exchange.book.has_nothing_new(:you, old floor.exchange.book)

  for customer in customers {
    invariant customers.has(:you)
      or floor.exchange.book.has_nothing_new(:you, old floor.exchange.book)

    if rng.chance(giving_up_chance) { floor.exchange.cancel(customer) }
  }

  if rng.chance(errand_chance) and rng.choice(customers) is some(customer) {
    side = any_side(edit rng)
    run_errand(customer, side, edit floor, edit rng)
  }

  if rng.chance(standing_order_chance) and rng.choice(customers) is some(customer) {
    leave_order(customer, edit floor, edit rng)
  }

  @work_cargo(customers, edit floor, edit rng)
}

fn Crowd.work_cargo(edit self, customers: [Trader], edit floor: Floor, edit rng: Rng) {
  claim customers.has(:you) or floor.exchange.book.has_nothing_new(:you, old floor.exchange.book)

  if edit @cargo is some(cargo) {
    if cargo.orders_left == 0 or not customers.has(cargo.exporter) {
      @cargo = none
    } else if rng.chance(cargo_chance) {
      run_errand(cargo.exporter, cargo.side, edit floor, edit rng)
      cargo.orders_left -= 1
    }
  } else if rng.chance(new_cargo_chance) {
    exporter = rng.choice(customers.filter(customer => customer.role is :exporter)) else return
    @cargo = Cargo { exporter, side: any_side(edit rng), orders_left: rng.between(3, 6) }
  }
}

// Trades at once if the price is bearable, and otherwise goes home.
fn run_errand(customer: Trader, side: Side, edit floor: Floor, edit rng: Rng) {
  claim customer is :you or floor.exchange.book.has_nothing_new(:you, old floor.exchange.book)

  price = floor.guide() + side.sign * rng.between(2, max_premium)
  order = Order { trader: customer, side, price, sacks: need(customer, edit rng) }
  floor.exchange.cancel(customer)
  floor.exchange.submit(order, :lapses, floor.tick)
}

// Asks for a bargain, and waits in the book like anyone else.
fn leave_order(customer: Trader, edit floor: Floor, edit rng: Rng) {
  claim customer is :you or floor.exchange.book.has_nothing_new(:you, old floor.exchange.book)

  side = any_side(edit rng)
  price = floor.guide() - side.sign * rng.between(2, max_premium)
  order = Order { trader: customer, side, price, sacks: need(customer, edit rng) }
  floor.exchange.cancel(customer)
  floor.exchange.submit(order, :waits, floor.tick)
}

// How much a customer usually deals in. Insiders keep to this too, so as not to stand out.
pub fn need(customer: Trader, edit rng: Rng) -> Sacks {
  if customer.role is :exporter { rng.between(3, 6) } else { rng.between(1, 4) }
}

fn any_side(edit rng: Rng) -> Side {
  if rng.chance(0.5) { :buy } else { :sell }
}
