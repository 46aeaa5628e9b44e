// The cash that each stall starts a day with, and the credit that it earns.
import ./trading { Owner }

pub const starting_cash = 10_000

// A stall that ends a day with less is shut.
pub const min_cash = 8_000

// A stall has credit for a sack for each `coins_per_sack` that it has above the `reserve`.
pub const reserve = 7_000
pub const coins_per_sack = 100
pub const max_credit = 50

// The most sacks that a stall may own, or owe.
pub type Credit = Int where 0 <= it <= max_credit

// A shut stall has no credit, which is what keeps its orders out of the book.
pub fn credit_for(coins: Int) -> Credit {
  claim (result == 0) == (coins < 8_000)

  // A sack for each full 100 coins over 7,000, and 50 at most.
  claim coins < 8_000 or 7_000 + 100 * result <= min(coins, 12_000)
  claim coins < 8_000 or result == 50 or coins < 7_000 + 100 * (result + 1)

  if coins < min_cash { 0 } else { min((coins - reserve) / coins_per_sack, max_credit) }
}

// Every stall's coins between two days, when it has no sacks.
pub data Cash {
  you: Int = starting_cash,
  lena: Int = starting_cash,
  okoro: Int = starting_cash,
  mirza: Int = starting_cash,
}

pub fn Cash.of(self, stall: Owner) -> Int {
  match stall {
    :you => @you
    :lena => @lena
    :okoro => @okoro
    :mirza => @mirza
    else => panic("only a stall has cash")
  }
}

pub fn Cash.credit(self, stall: Owner) -> Credit { credit_for(@of(stall)) }

pub fn Cash.is_shut(self, stall: Owner) -> Bool { @of(stall) < min_cash }
