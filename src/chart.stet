// Prices against the time of day, drawn in Braille dots, which come two across and four down.
import extra/tui { Frame, Style }
import ./floor { Floor }
import ./look
import ./news { closing_bell }
import ./trading { Price, Tick }

pub data Point { tick: Tick, price: Price }

// With a `symbol`, each point fills its whole cell.
pub data Layer { points: List<Point>, style: Style, symbol: Char? = none }

const axis_width = 4

// A quiet morning would otherwise look like a wild one.
const min_span = 20

const blank_braille: u32 = 0x2800
const dot_bits: [[u32; 2]; 4] = [[0x01, 0x08], [0x02, 0x10], [0x04, 0x20], [0x40, 0x80]]

// A cell has one color, so where layers meet, the later one has the cell.
pub fn draw(edit frame: Frame, layers: [Layer]) {
  if frame.columns <= axis_width or frame.rows == 0 { return }
  prices = layers.flat_map(layer => layer.points.map(point => Int(point.price)))
  lowest = prices.min() else return
  highest = prices.max() else return
  padding = max(min_span - (highest - lowest), 0).ceil_div(2)
  (low, high) = (lowest - padding, highest + padding)

  frame.put(0, 0, look.column(high, 3), look.muted)
  frame.put(0, frame.rows - 1, look.column(low, 3), look.muted)
  for layer in layers {
    var cells = Map<(Int, Int), u32>()
    for point in layer.points {
      x = point.tick * ((frame.columns - axis_width) * 2 - 1) / closing_bell
      y = (high - point.price) * (frame.rows * 4 - 1) / (high - low)
      cells.get_or_insert((x / 2, y / 4), blank_braille) |= dot_bits[y % 4][x % 2]
    }

    for (column, row), dots in cells {
      glyph = layer.symbol else Char.of(dots) else panic("every Braille pattern is a character")
      frame.put(axis_width + column, row, "{glyph}", layer.style)
    }
  }
}

// The guide price so far, and the trades around it.
pub fn market(floor: Floor) -> List<Layer> {
  guide = List.filled_by(floor.tick + 1, tick => Point {
    tick,
    price: floor.bulletins.last_where(bulletin => bulletin.tick <= tick)?.price
      else floor.opening_price,
  })

  trades = floor.exchange.ledger.trades.map(trade => Point { tick: trade.tick, price: trade.price })
  [
    Layer { points: trades, style: look.muted },
    Layer { points: guide, style: Style { color: :yellow } },
  ]
}
