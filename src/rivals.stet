// The three other stalls. They see only the trading floor, as you do.
import ./floor { Floor }
import ./stall { Margin, Quote, QuoteSize, Stall, middle_near }
import ./trading { Tick, Trader }

// `patience` is the time between two looks at the market, and `reaction` is how long it takes to
// read a bulletin. `suspicion` and `caution` are the coins that the quotes move for every ten sacks
// of pressure, and of stock.
pub table Rival | trader: Trader | margin: Margin | size: QuoteSize | patience: Tick
    | reaction: Tick | suspicion: Int | caution: Int {
  lena  | :lena  | 3 | 3 | 4  | 5 | 3 | 2
  okoro | :okoro | 4 | 5 | 8  | 7 | 2 | 2
  mirza | :mirza | 6 | 6 | 16 | 9 | 1 | 1
}

pub fn Rival.open_stall(self, floor: Floor) -> Stall { Stall.new(@trader, @quote(floor)) }

// Call this once in each tick.
pub fn Rival.think(self, edit stall: Stall, edit floor: Floor) {
  claim stall.keeps_to_quote(old stall, floor, old floor)

  since_reading =
    floor.tick - (floor.bulletins.last().map(bulletin => bulletin.tick + @reaction) else 0)
  if since_reading >= 0 and since_reading % @patience == 0 {
    quote = @quote(floor)
    stall.reprice(quote.middle, quote.margin, edit floor)
  }
}

// Leans toward a run of trades, and away from the stock that's already held. Rivals read the
// reviews too, so a starred customer's sacks count twice.
fn Rival.quote(self, floor: Floor) -> Quote {
  stock = floor.exchange.ledger.account(@trader).sacks
  pressure = floor.pressure() + floor.starred_pressure()
  lean = (@suspicion * pressure - @caution * stock) / 10
  Quote { middle: middle_near(floor.guide() + lean), margin: @margin, size: @size }
}
