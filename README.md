# The Cardamom Market Maker

This is a real-time trading game for the terminal, about quoting prices when some of your customers
know more than you do. You run a cardamom stall, and earn the gap between your buying and selling
prices. Most customers simply need to trade. But a few have heard about the harvest early, and a run
of buying may be your only warning. At each closing bell your sacks are settled at their true value,
and a review shows who picked you off. You win by being the richest of four stalls after Friday.

## Building and starting
You need Stet, and a terminal of at least 80 columns and 24 rows.

    stet build
    tmp/main                  # a week picked at random, with three minutes to a day
    tmp/main --week 12        # the same news and insiders each time
    tmp/main --day 12         # single days, with nothing carried over
    tmp/main --seconds 360    # half the pace

## An example
Run `tmp/main --week 12 --seconds 10` for a very quick Monday. Press Enter to ring the opening bell,
and then press nothing. Your stall trades by itself, and ten seconds later the review includes this:

```text
╭ Settlement ──────────────────────────╮╭ Where it came from ──────────────────╮
│ Cash at the opening           10,000 ││ Ordinary customers              +331 │
│ Takings less payments         +6,594 ││ Insiders                        -306 │
│ 30 sacks owed, at 221         -6,630 ││ Rival stalls                     +71 │
│ Cash to take home              9,964 ││ Later news, on your sacks       -132 │
│ ──────────────────────────────────── ││ ──────────────────────────────────── │
│ Profit                           -36 ││ In 78 trades                     -36 │
╰──────────────────────────────────────╯╰──────────────────────────────────────╯
╭ Who picked you off ──────────────────╮╭ The stalls ──────────────────────────╮
│ Sunniva heard early    ×9       -135 ││ Lena                            +885 │
│ Tariq   heard early    ×7       -101 ││ Okoro                           +440 │
│ Rafael  heard early    ×5        -70 ││ Mirza                            +42 │
│                                      ││ You                              -36 │
```

You earned 331 coins from ordinary customers, and three insiders took nearly all of it back. Press
n, and Tuesday morning gives your cash and credit, and the names to watch:

```text
    Stall        Cash     Credit
    You         9,964  ±29 sacks
    Lena       10,885  ±38 sacks
    Okoro      10,440  ±34 sacks
    Mirza      10,042  ±30 sacks

    Starred today, for hearing early yesterday:
      Emeka*  Rafael*  Sunniva*  Tariq*
```

Press q and then y to leave. Then run `tmp/main --week 12`, and see if you can do better.

## Playing a week
Each day, you press Enter, trade until the closing bell, read the review and press n.

| Key | What it does |
|-|-|
| Enter | Ring the opening bell |
| ↑ ↓ | Raise or lower both quotes by a coin |
| PgUp PgDn | Raise or lower them by five |
| c | Center your quotes on the guide price, which is the last one that the news gave |
| ← → | Narrow or widen the gap |
| + - | Offer more or fewer sacks. The = key works as + does |
| Space | Pull out for five seconds, or come back early |
| p | Pause or go on |
| 1 2 3 4 | Turn to a page of the review. Page 4 is the week's, so a single day has three |
| n | Go from the review to the next day, or to a fresh week once this one is over |
| q | Quit. In a week that's under way it asks first, and y gives the week up |

**Watch the trades.** The gauge under the chart shows what customers have just bought and sold.
Several names all trading one way usually means news, while one exporter alone may just be loading a
ship. When news breaks, press c before your rival Lena gets to you.

**Mind your place in the queue.** The best price trades first, and then whoever came first, at the
price of the order that was waiting. Moving your prices, changing your gap or pulling out sends both
of your quotes to the back. Changing your size doesn't. With -, you withdraw the sacks that would
have traded last. With +, only the new sacks join the back, so the book may show "You Lena You".

**Cash sets your credit.** Every stall starts with 10,000 coins, and what it takes home opens its
next day. That day it may own or owe a sack for each full 100 coins over 7,000, up to 50. A stall
that ends a day with under 8,000 coins is shut, and if it's yours you've lost.

**Heed the stars.** Whoever yesterday's review named under "Who knew what" has a * in Trades, and
the gauge counts their sacks. Your rivals heed the stars too. But each night one of the four sources
passes to someone new, so a star may be out of date.

**Learn from the review.** It has a row for each trader and reason, the costliest first. An insider
"heard early" if they took a quote of yours that was wrong by their tip. A rival picks you off by
trading with you at a price that's wrong by the guide price, whichever order was waiting, so watch
your top-ups too. They "were quicker" if the latest bulletin had made your price wrong less than
five seconds before, and you hadn't had it right since. Otherwise it's "your slip".

**A pause is for stepping away.** It hides the floor, and going on plays the market's next tick at
once. Making the window too small during trading also pauses, until you press p in one that fits.

NOTES.md has the finer rules.

## What's proved
`stet prove` shows that these hold on every day, however you trade.

- **The queue.** Orders trade by best price and then by who came first, whoever owns them, and never
  at a worse price than they asked for. A buyer and a seller who agree are never both left waiting.
- **Your size.** Changing it never moves your first order on either side back, and lowering it never
  adds a sack or makes a trade. You never have more sacks waiting on a side than your size.
- **Credit.** No stall goes past that morning's credit, and a shut one never trades.
- **The money.** No trade is undone, and each profit is exactly the sum of its trades. So is what
  each stall has gained in the week. The review has all of your trades, and they add up.
- **The blame.** The review blames just the trades described above whose price was also wrong by the
  latest story, even a secret one. It gives the reasons described there, going by a record of every
  change to your prices. Each pick-off is in exactly one row, which has the right sacks and coins.
- **The week.** You win exactly when Friday leaves you with 8,000 coins or more, and every rival
  with less than you. The stars are on just those who heard early yesterday.
- **Customers.** From a leak until the news breaks, an insider only takes quotes that are wrong by
  two coins or more, and never passes one up when they look. An ordinary customer's new order never
  offers more than 9 coins over the guide price, or takes more than 9 under.
- **The secret.** Two days that differ only in what their unbroken stories say have the same floor
  until an insider trades on either. That doesn't hide that someone has a tip, and a week that you
  replay has no secrets.
- **Pausing and quitting.** Going on from a pause plays exactly one tick. In a week that's under
  way, no screen quits unless "Give up this week?" was already being asked.

The proofs don't rule out a panic. Overflow and ranges that aren't proved are checked at run time.

## What's only tested
`stet test --scripts` checks the rest, with examples, generated days, simple models and robots.

- **The terminal** is only tested. That means the keys, Ctrl-C, the timer, the window's size and all
  that's drawn, including that no screen gives a secret away and that pausing gains you no time.
- **The news** is only tested, both how it's drawn and looking up the true value, the guide price
  and the latest story at a given time. So is a source passing on fairly each night.
- **When traders act** is only tested. That covers top-ups, which sacks + and - add and withdraw,
  the stalls' lots, the rivals' prices, each insider's turn to look, and withdrawing an order when a
  tip comes.
- **Parts of the review** are only tested: handing it the day's trades and the record of your
  prices, that record's first entry, which source gets each coin, and each day's verdict.
- **The course of a week** is only tested: when it counts as under way, and that being shut ends it.
- **That skill pays** is only tested. On average, a robot that follows the trades beats one that
  only reads the news by over 400 coins a day, and heeding the stars adds over 800 coins a week.
