// Adds your pick-offs up into the rows of "Who picked you off".
import ./blame { Reason }
import ./review { Deal }
import ./trading { Trader }

// All that one trader took from you for one reason.
pub data Culprit { trader: Trader, reason: Reason, sacks: Int = 0, loss: Int = 0 }

pub spec fn sacks_lost_to(trader: Trader, reason: Reason, deals: [Deal]) -> Int {
  deals.sum(deal => if deal.pick_off == reason and deal.other == trader {
    Int(deal.trade.sacks)
  } else {
    0
  })
}

pub spec fn coins_lost_to(trader: Trader, reason: Reason, deals: [Deal]) -> Int {
  deals.sum(deal => if deal.pick_off == reason and deal.other == trader { -deal.edge } else { 0 })
}

// Those who picked you off, once for each reason, and the costliest first.
pub fn add_up(deals: [Deal]) -> List<Culprit> {
  // **Each pick-off is in exactly one row.**
  claim every deal in deals {
    if deal.pick_off is some(reason) {
      result.count(culprit => culprit.trader == deal.other and culprit.reason == reason) == 1
    }
  }

  // Nobody else is named, and nobody is blamed for more or less than they took.
  claim every culprit in result {
    culprit.sacks > 0
      and culprit.sacks == sacks_lost_to(culprit.trader, culprit.reason, deals)
      and culprit.loss == coins_lost_to(culprit.trader, culprit.reason, deals)
  }

  claim every at in 1..result.size { result[at - 1].loss >= result[at].loss }

  var culprits = Map<(Trader, Reason), Culprit>()
  for at, deal in deals {
    invariant every trader: Trader {
      every reason: Reason {
        named = culprits.get((trader, reason)) else Culprit { trader, reason }
        named.trader == trader
          and named.reason == reason
          and (named.sacks > 0) == culprits.has((trader, reason))
          and named.sacks == sacks_lost_to(trader, reason, deals[..at])
          and named.loss == coins_lost_to(trader, reason, deals[..at])
      }
    }

    reason = deal.pick_off else continue
    edit culprit =
      culprits.get_or_insert((deal.other, reason), Culprit { trader: deal.other, reason })
    culprit.sacks += deal.trade.sacks
    culprit.loss -= deal.edge
  }

  prove every key, culprit in culprits {
    key == (culprit.trader, culprit.reason)
      and culprit.sacks > 0
      and culprit.sacks == sacks_lost_to(key.0, key.1, deals)
      and culprit.loss == coins_lost_to(key.0, key.1, deals)
  }

  prove every key, _ in culprits {
    culprits.values().count(row => row.trader == key.0 and row.reason == key.1) == 1
  } by {
    prove culprits.keys().count(each => each == key) == 1
    prove culprits.keys() == culprits.values().map(row => (row.trader, row.reason))
  }

  culprits.values().sorted_by(culprit => -culprit.loss)
}
