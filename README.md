# The Cardamom Market Maker

A real-time trading game for the terminal. You quote a buying and a selling price for cardamom, and
earn the gap. Most customers simply need to trade, but a few have heard about the harvest early, and
a run of buying may be your only warning. At the closing bell your sacks are settled at their true
value, and a review shows who picked you off. Be the richest stall after Friday to win the week.

    stet build
    tmp/main                  # a week picked at random, with three minutes to a day
    tmp/main --week 12        # the same news and insiders each time
    tmp/main --day 12         # single days, with nothing carried over
    tmp/main --seconds 360    # half the pace

It needs a terminal of at least 80 columns and 24 rows. Making it smaller than that during trading
pauses the game, until you press p in a window that fits.

| Key | What it does |
|-|-|
| ↑ ↓ | Raise or lower both quotes by a coin |
| PgUp PgDn | The same by five |
| c | Center your quotes on the guide price, which is the last one that the news gave |
| ← → | Narrow or widen the gap |
| + - | Change how many sacks you offer, and keep your place in the queue |
| Space | Pull out for five seconds, or come back early |
| p | Pause or go on |
| q | Quit. In a week that's under way it asks first, and y gives the week up |
| Enter | Ring the opening bell |
| 1 2 3 4, n | After the bell: the pages of the review (4 is the week's), and the next day or week |

Watch the gauge under the chart. Several names all trading one way usually means news, while one
exporter alone may just be loading a ship. Names that were right once tend to be right again. When
news breaks, press c before Lena gets to you.

Moving your prices, changing your gap or pulling out sends you to the back of the queue. Changing
your size doesn't. With -, you withdraw the sacks that would have traded last, and never add any or
trade. With +, the sacks that were waiting stay where they are, and only the new ones join the back,
so the book may show "You Lena You".

In a week, the cash that you take home opens the next day, and sets your credit: a sack for each
full 100 coins over 7,000, up to 50. A stall that ends a day with under 8,000 coins is shut, and if
it's yours you've lost. Whoever yesterday's review named under "Who knew what" has a * in Trades,
and the gauge counts their sacks. Your rivals heed the stars too. But each night one of the four
sources passes to someone new, so a star may be out of date.

A pause is for stepping away. It hides the floor, and going on plays the market's next tick at once.

The review gives a reason for each pick-off. An insider "heard early". A rival "was quicker" if a
bulletin had made your price wrong less than five seconds before, and you hadn't had it right since.
Any other is "your slip". A trade with a rival counts whichever order was waiting, so watch your
top-ups too.

## What's proved
The proofs don't reach the terminal. Reading the keys, the timer, the window's size and drawing
every screen are only tested. So is looking up the true value, and the guide price, latest story and
latest bulletin at a given time.

**The queue** (src/book.stet, src/exchange.stet)
- Every order trades with the best price that's waiting, and at that price with the earliest order,
  whoever owns it. It trades at the waiting order's price, and never at a worse one than it asked
  for, or for more sacks.
- An order trades all that it can, which for a stall is all that its credit allows. The rest lapses,
  or joins the back of the queue for its price. All other orders keep their places, as they do when
  someone withdraws.
- A buyer and a seller who agree on a price are never both waiting in the book.
- The queue that's handed to the screen is the one that trades.

**Your size, and credit** (src/stall.stet, src/day.stet, src/exchange.stet, src/cash.stet)
- Changing your size never moves you back. This is proved for your first order on each side: it's
  still waiting afterward, with no more sacks ahead of it than before.
- You never have more sacks waiting on a side than your size.
- Lowering your size never adds a sack to the book, and never makes a trade.
- When the exchange cuts a trader's sacks down, it withdraws just the excess, from those that would
  have traded last, and no order changes its place. That the - key does this is only tested.
- No stall ever owns or owes more sacks than its opening cash gives it credit for, which is one for
  each full 100 coins over 7,000, and 50 at most. No tick or trading key changes that credit.
- A stall that opens a day with under 8,000 coins is never in the book or in a trade.
- All else about when a stall sends or withdraws orders is only tested. That includes + topping each
  side up to your new size, as far as credit allows. If the added sacks meet a waiting order, they
  trade at once, and fewer than your size are left waiting.

**The money** (src/ledger.stet, src/day.stet, src/postings.stet, src/review.stet)
- Everyone's gain or loss of coins and sacks is exactly the sum of their trades, and so is their
  profit. No tick or trading key undoes or changes a trade.
- The review has every one of your trades, and they add up to your profit, as do the four sources
  that it's split into. Which source gets each coin is only tested.
- The review blames just an insider who took a waiting quote of yours that was wrong by their tip,
  and a rival who traded with you at a price that was wrong by the guide price, whichever order was
  waiting. The price must also have been wrong by the latest story, even one that was still secret.
- Each pick-off is in exactly one row, the one for its trader and reason. A row has just the sacks
  and coins of its pick-offs, and the costliest is first.
- A rival who picked you off "was quicker" exactly when the latest bulletin came less than five
  seconds (20 ticks) before, your price on that side was right by the guide price before it, and it
  was wrong by the new one at every moment from the bulletin to the trade. Otherwise it's "your
  slip".
- That goes by a record of your prices. No tick or trading key changes them without adding to it,
  at the right tick and place among the trades, or takes anything from it. Its opening entry's date,
  and handing it to the review, are only tested.

**The week** (src/week.stet, src/app.stet, src/news.stet)
- The bell adds just that day's trades to the week, and each stall's cash is 10,000 plus exactly
  what its own trades have made, each at its day's true value. That cash opens the next day. A fresh
  week or the next single day opens with 10,000 for all, and no stars.
- The week has a verdict exactly when a day leaves you with under 8,000 coins, or five days have
  closed. With under 8,000 you're shut. Otherwise you've won if every rival has less, lost if one
  has more, and else tied. That being shut ends the week is only tested.
- A day opens with stars on just those who heard one of yesterday's stories early, and no tick or
  trading key changes them.
- When a source changes hands, one of the four customers who had one loses it, and a customer who
  had none gains it. That this happens once each night, and is drawn fairly, is only tested.

**Pausing and quitting** (src/app.stet, src/view.stet)
- Going on from a pause plays exactly one tick before you're back on the floor.
- In a week that's under way, no screen quits unless "Give up this week?" was already being asked.
  When a week counts as under way, which keys ask and answer, and Ctrl-C are only tested.

**The customers** (src/insider.stet, src/news.stet, src/day.stet, src/customers.stet)
- When an insider looks at the book, they trade if some quote is wrong by two coins or more against
  the price that they've been told, and they take no other quote. That each gets a turn to look is
  only tested.
- From a leak until the news breaks, an insider sends no other order, and none that waits.
  Withdrawing an order that they left before the tip is only tested.
- When an ordinary customer places an order, it offers at most 9 coins over the guide price, or
  takes at most 9 under. A waiting order may trade further from the guide price after a bulletin.

**The secret** (src/proofs/secret.stet)
- Take two days that differ only in what their unbroken stories say. They open with the same floor,
  and each trading key does the same on both. So does each tick, unless an insider trades in it on
  either day. Even then, every stall quotes the same prices in that tick.
- That doesn't hide that someone has a tip, which can show when they withdraw an order or stop their
  errands.
- How the stories are drawn is only tested. The number of the day or week decides them all, so one
  that you replay has no secrets.

## What's only tested
- The exchange's sales, queues and accounts for all twenty traders, against a model that trades one
  sack at a time.
- That the book on the screen, "first in line" and the sacks ahead of you match the real trades, and
  that a row too short for its queue counts the names that it leaves out.
- That Trades joins neighboring trades into one row just when only their sacks differ.
- The queues after each + and - over whole days, against a model that moves one sack at a time. It
  leaves out a + whose new sacks trade at once, which has an example of its own.
- That the stalls draw fair lots, at the opening bell and all day, and that all four keep and lose
  their places by the same rules.
- That in every tick until the bell, the screen is the same whatever the unbroken stories say, and
  that one story's direction is no guide to the next.
- That however you pause or resize, you get at most a tick's time on the floor between two ticks,
  and that a day or a week is decided by its number and by the tick of each trading key.
- That a pause looks the same on every day, whatever has been traded.
- That watching the trades pays. Over 100 days, a robot that follows them makes a profit, and beats
  one that only reads the news by more than 400 coins a day.
- That heeding the stars pays. Over 60 weeks, a robot that counts starred sacks twice makes a
  profit, and beats ones that count all sacks once, or all twice, by more than 800 coins a week.
- That Monday trades as the single day does, and that each later day has the news of its own number,
  heard only by that day's well-connected.
- That no screen shows who has a source except through the trading.
- The figures on the morning and trading screens and in the review, against examples worked out by
  hand.
- The rivals' prices, the timing of the news, the pace, the keys and each day's verdict.

Overflow and ranges that aren't proved are checked at run time. The proofs don't rule out a panic.
