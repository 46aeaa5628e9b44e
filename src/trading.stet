// The words of the exchange: who trades, and what a trade is.

// Coins for one sack.
pub type Price = Int where 1 <= it <= 999

// The size of one order or one trade.
pub type Sacks = Int where 1 <= it <= 99

// The time since the opening bell.
pub type Tick = Size

pub table Weekday | title: Str {
  monday          | "Monday"
  tuesday         | "Tuesday"
  wednesday       | "Wednesday"
  thursday        | "Thursday"
  friday          | "Friday"
}

pub table Side | sign: Int {
  buy          | 1
  sell         | -1
}

pub table Side.opposite(self) -> Side {
  :buy  => :sell
  :sell => :buy
}

// Returns whether someone on this side, who will go as far as `limit`, would trade at `price`.
pub fn Side.accepts(self, price: Price, limit: Price) -> Bool {
  match self {
    :buy => price <= limit
    :sell => price >= limit
  }
}

// What each sack gains for someone who trades on this side at `price`, and knows what it's worth.
pub spec fn gain(side: Side, price: Int, worth: Int) -> Int {
  match side {
    :buy => worth - price
    :sell => price - worth
  }
}

pub type Role = stall | grocer | exporter

pub table Trader | title: Str | role: Role {
  you            | "You"      | :stall
  lena           | "Lena"     | :stall
  okoro          | "Okoro"    | :stall
  mirza          | "Mirza"    | :stall
  amara          | "Amara"    | :grocer
  bashir         | "Bashir"   | :grocer
  chandra        | "Chandra"  | :grocer
  dilys          | "Dilys"    | :grocer
  emeka          | "Emeka"    | :grocer
  farida         | "Farida"   | :grocer
  gustav         | "Gustav"   | :grocer
  hana           | "Hana"     | :grocer
  ines           | "Ines"     | :grocer
  jomo           | "Jomo"     | :grocer
  kaveh          | "Kaveh"    | :exporter
  noor           | "Noor"     | :exporter
  priya          | "Priya"    | :exporter
  rafael         | "Rafael"   | :exporter
  sunniva        | "Sunniva"  | :exporter
  tariq          | "Tariq"    | :exporter
}

// A grocer or an exporter.
pub fn Trader.is_customer(self) -> Bool {
  // Other claims rest on this, so it's checked against the stalls by name.
  claim result == (self is not :you | :lena | :okoro | :mirza)

  @role != :stall
}

// Someone who runs a stall.
pub type Owner = Trader where it.role is :stall

pub const all_stalls: List<Owner> = [:you, :lena, :okoro, :mirza]

expect Trader.all.all(trader => all_stalls.any(stall => stall == trader) == (trader.role is :stall))

// The maker's order was waiting in the book, and the taker's came in and met it.
pub data Trade {
  tick: Tick,
  taker: Trader,
  maker: Trader,
  taker_side: Side,
  price: Price,
  sacks: Sacks,
}

// A trade's position in the ledger. It tells apart the moments within a tick.
pub type TradeNumber = Size

pub fn Trade.buyer(self) -> Trader {
  if @taker_side is :buy { @taker } else { @maker }
}

pub fn Trade.seller(self) -> Trader {
  if @taker_side is :buy { @maker } else { @taker }
}

// Whom one of its two traders traded with.
pub fn Trade.other_than(self, trader: Trader) -> Trader {
  if trader == @taker { @maker } else { @taker }
}

// The side that one of its two traders was on.
pub fn Trade.side_of(self, trader: Trader) -> Side {
  if trader == @buyer() { :buy } else { :sell }
}

// The sacks that this trade gave a trader, which is negative for the seller.
pub fn Trade.sacks_to(self, trader: Trader) -> Int {
  bought = if trader == @buyer() { Int(@sacks) } else { 0 }
  sold = if trader == @seller() { Int(@sacks) } else { 0 }
  bought - sold
}

// The coins that this trade gave a trader, which is negative for the buyer.
pub fn Trade.coins_to(self, trader: Trader) -> Int { -@sacks_to(trader) * @price }

// What this trade made for a trader, if a sack is worth `value`.
pub fn Trade.profit(self, trader: Trader, value: Price) -> Int {
  @sacks_to(trader) * (Int(value) - @price)
}
