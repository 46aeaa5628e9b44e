# The Cardamom Market Maker

A real-time trading game for the terminal. You quote a buying and a selling price for cardamom, and
earn the gap. Most customers simply need to trade, but a few have heard about the harvest early, and
a run of buying may be your only warning. At the closing bell your sacks are settled at their true
value, and a review shows who picked you off.

    stet build
    tmp/main                  # a day picked at random, which lasts three minutes
    tmp/main --day 12         # the same news and insiders each time
    tmp/main --seconds 360    # half the pace

It needs a terminal of at least 80 columns and 24 rows.

| Key | What it does |
|-|-|
| ↑ ↓ | Raise or lower both quotes by a coin |
| PgUp PgDn | The same by five |
| c | Center your quotes on the guide price, which is the last one that the news gave |
| ← → | Narrow or widen the gap |
| + - | Change how many sacks you offer |
| Space | Pull out for five seconds, or come back early |
| p, q | Pause, quit |
| 1 2 3, n | After the bell: the pages of the review, and the next day |

Watch the gauge under the chart. Several names all trading one way usually means news, while one
exporter alone may just be loading a ship. Names that were right once tend to be right again. When
news breaks, press c before Lena gets to you.

## What's proved
- The book gives an incoming order the best price that's waiting, and at that price the earliest
  order, whoever owns it. All other orders keep their places. (src/book.stet)
- A buyer and a seller who agree on a price are never both waiting in the book.
- No order trades at a worse price than it asked for, or for more sacks. (src/exchange.stet)
- No stall ever owns or owes more than its credit limit.
- Everyone's gain or loss of coins and sacks is exactly the sum of their trades, and so is their
  profit. (src/ledger.stet)
- The review has every one of your trades, and they add up to your profit, as do the four sources
  that it's split into. (src/review.stet)
- When an insider looks at the book, they trade if some quote is wrong by two coins or more against
  the price that they've been told, and they take no other quote. (src/insider.stet)

## What's only tested
- That the exchange as a whole fills orders in turn, against a model that trades one sack at a time.
- That a customer with a tip does nothing but act on it, over whole days with random keys.
- That watching the trades pays. Over 100 days, a robot that follows them makes a profit, and beats
  one that only reads the news by more than 400 coins a day.
- That the floor shows nothing of a story before it leaks, and the screen no headline before it
  breaks. The rivals and the trading screen are never handed the news.
- The stalls' fair turns, the rivals, whom the review blames, and all the screens and keys.

Overflow and ranges that aren't proved are checked at run time.
