// The colors and the ways of writing numbers that all the screens share.
import extra/term_ui as ui
import extra/tui { Run, Style }
import ./news { closing_bell }
import ./trading { Price, Side, Tick }

pub const plain = Style {}
pub const muted = Style { dim: true }
pub const yours = Style { color: :cyan, bold: true }
pub const notice = Style { color: :yellow, bold: true }
pub const starred = Style { color: :magenta, bold: true }
pub const banner = Style { color: :green, bold: true, reverse: true }

pub table for_side(side: Side) -> Style {
  :buy  => Style { color: :green }
  :sell => Style { color: :red }
}

pub fn for_profit(coins: Int) -> Style {
  Style { color: if coins > 0 { :green } else if coins < 0 { :red } else { :usual }, bold: true }
}

pub fn run(text: Str, style: Style = Style {}) -> Run { Run { text, style } }

// One row, which is cut short if it doesn't fit.
pub fn line(take runs: List<Run>) { ui.styled_text(runs, wraps: false) }

// A row of keys, each with what it does.
pub fn keys(pairs: [(Str, Str)]) {
  line(pairs.flat_map(((key, help)) => [run(" {key}", notice), run(" {help} ")]))
}

// A number at the right of a column that's this wide.
pub fn column(number: Int, width: Size) -> Text { number.with_commas().pad_start(width) }

// Sacks and their price, which always take the same room.
pub fn terms(sacks: Int, price: Price) -> Text { column(sacks, 3) + " @{price}".pad_end(5) }

pub fn signed(number: Int) -> Text { "{if number > 0 { "+" } else { "" }}{number.with_commas()}" }

// The exchange's own clock runs from 9:00 to 15:00.
pub fn clock(tick: Tick) -> Text {
  minutes = 9 * 60 + tick * 6 * 60 / closing_bell
  "{(minutes / 60).zero_pad(2)}:{(minutes % 60).zero_pad(2)}"
}

expect [clock(0), clock(201), clock(closing_bell)] == ["09:00", "10:40", "15:00"]
expect [signed(1200), signed(0), signed(-3)] == ["+1,200", "0", "-3"]
