import ./trading { all_stalls }

test credit_for {
  -5_000 => 0
  7_999  => 0
  8_000  => 10
  8_099  => 10
  9_999  => 29
  10_000 => 30
  11_999 => 49
  12_000 => 50
  15_000 => 50
}

test "each stall has its own cash and credit, and is shut below 8,000 coins" {
  cash = Cash { you: 10_961, lena: 8_000, okoro: 15_000, mirza: 7_999 }
  expect all_stalls.map(stall => (cash.of(stall), cash.credit(stall), cash.is_shut(stall)))
    == [(10_961, 39, false), (8_000, 10, false), (15_000, 50, false), (7_999, 0, true)]
}
