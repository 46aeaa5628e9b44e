// Everyone's cash and sacks, and the trades that explain them.
import ./trading { Price, Trade, Trader }

// What a trader has gained since the opening bell. Either number may be negative.
pub data Account { coins: Int = 0, sacks: Int = 0 }

pub type Ledger { pub readonly trades: List<Trade> = [], accounts: Map<Trader, Account> = Map() }
  // **Every coin traces back to a trade,** and so does every sack.
  claim every trader: Trader {
    account_in(@accounts, trader).coins == @trades.sum(trade => trade.coins_to(trader))
  }

  claim every trader: Trader {
    account_in(@accounts, trader).sacks == @trades.sum(trade => trade.sacks_to(trader))
  }

// A trader has no entry until their first trade.
fn account_in(accounts: Map<Trader, Account>, trader: Trader) -> Account {
  accounts.get(trader) else Account {}
}

pub fn Ledger.new() -> Ledger { Ledger {} }

pub fn Ledger.account(self, trader: Trader) -> Account { account_in(@accounts, trader) }

pub fn Ledger.record(edit self, trade: Trade) {
  claim @trades == old @trades + [trade]
  claim every trader: Trader {
    @account(trader).sacks == (old self).account(trader).sacks + trade.sacks_to(trader)
  }

  cost = Int(trade.sacks) * trade.price
  buyer = account_in(@accounts, trade.buyer())
  @accounts[trade.buyer()] = Account { coins: buyer.coins - cost, sacks: buyer.sacks + trade.sacks }
  seller = account_in(@accounts, trade.seller())
  @accounts[trade.seller()] = Account {
    coins: seller.coins + cost,
    sacks: seller.sacks - trade.sacks,
  }

  @trades.push(trade)
}

// A trader's profit for the day, if their sacks are settled at `value`.
pub fn Ledger.profit(self, trader: Trader, value: Price) -> Int {
  claim result == @trades.sum(trade => trade.profit(trader, value))

  proof profits_add_up(@trades, trader, value)
  account = @account(trader)
  account.coins + account.sacks * value
}

proof fn profits_add_up(trades: [Trade], trader: Trader, value: Price) {
  claim trades.sum(trade => trade.profit(trader, value))
    == trades.sum(trade => trade.coins_to(trader))
      + trades.sum(trade => trade.sacks_to(trader)) * value

  if trades.size > 0 { profits_add_up(trades[..trades.size - 1], trader, value) }
}

// No trade makes or destroys a coin: the buyer's profit is the seller's loss, and nobody else's.
pub proof fn one_side_wins_what_the_other_loses(trade: Trade, value: Price) {
  claim trade.profit(trade.taker, value) + trade.profit(trade.maker, value) == 0
  claim every other: Trader {
    other == trade.taker or other == trade.maker or trade.profit(other, value) == 0
  }
}
