# Notes

## Open questions about the spec
- If my order meets a rival's waiting one, whose price says whether they "were quicker"? Say that a
  bulletin moves the guide price from 218 to 231, and I offer at 216 and get Okoro's bid of 229. The
  trade's price was right before the bulletin, but mine wasn't. For now that's "your slip", since
  rule 10 says so, and since it would be if my order had been the one waiting.

## Rules that must always hold
1. **Nobody jumps the queue.** The best price trades first, and at one price, whoever came first.
   It makes no difference whose order it is.
2. **Nobody gets a worse price than they asked for,** and a buyer and a seller who agree on a price
   are never left waiting.
3. **Every coin traces back to a trade.** Cash and sacks change only by trades, and the profit at
   the bell is exactly the sum of what each trade made or lost. At every bell of a week, each
   stall's cash is 10,000 plus exactly what its own trades have made that week.
4. **An informed trader takes only a quote that their knowledge makes worth taking.**
5. **No stall goes past that morning's credit,** neither mine nor a rival's.
6. **The secret stays a secret.** Until a story breaks, neither my screen nor my rivals can see what
   it says, except through the trades. The fact that someone has a tip may show, when they withdraw
   an order or stop their errands.
7. **Watching the trades pays.** A player who reads them does better than one who only reads the
   news.
8. **A pause never gains me time.** However I pause or resize, I never get more than one tick's time
   on the floor between two ticks of the market.
9. **Pausing changes no trade.** A day or a week is decided by its number and by the tick in which
   each trading key is pressed.
10. **The review blames fairly.** Each pick-off is in exactly one row, and nobody "was quicker"
    unless a bulletin had just made my quote wrong. Nor was anybody if I'd had that side's price
    right since the bulletin.
11. **A star tells me and my rivals only what yesterday's review told.** Until the bell, only the
    trading can show who has gained or lost a source.
12. **Heeding the stars pays.** Over many weeks, a player who does beats one who counts every
    customer's trades alike.
13. **Changing my size never moves me back in a queue.**
14. **I never have more sacks waiting on a side than my size.**
15. **Pressing - never adds a sack to the book, and never makes a trade.**
16. **No single key but Ctrl-C gives up a week that's under way.**

## Other rules that a player would notice
- Prices are whole coins. The gap is an even number from 2 to 40, and the size is 1 to 15 sacks.
- A trade is made at the price of the order that was waiting. A quote that's moved across someone
  else's trades with it at once.
- Moving a quote's prices, changing its gap or pulling out sends both sides to the back of their
  queues.
- Changing the size keeps both sides' places. With -, a side that has more than the new size waiting
  loses the sacks that would have traded last, and any other side waits for the next top-up.
- With +, each side is at once brought to the new size, or as much of it as credit allows. Added
  sacks are a new order at the back of the queue (rule 1). They're offered just once, and the next
  top-up replaces any that trade at once.
- While you're pulled out, + and - change only the size that you'll come back with. Pressing - at a
  size of 1, or + at 15, does nothing, not even a top-up.
- Every stall tops its quotes up once a second. The new sacks join the back of the queue, and the
  old ones keep their place. Stalls draw lots for their turns in each tick, but a key acts at once.
- The book shows the best prices that fit, at least five on each side. Where a queue is too long for
  its row, "+2" stands for two names, but never for your first place in it.
- Neighboring trades with the same tick, taker, side, price and maker are one row of Trades, with
  their sacks added up. The review lists and counts each of them.
- A stall's credit is fixed each morning: a sack for each full 100 coins over 7,000, and 50 at most.
  It may own or owe that many, counting orders that are waiting, and an order is cut down to fit.
  Customers have no limit.
- Every stall starts a week, or a single day, with 10,000 coins. In a week, the cash that it takes
  home opens its next day. Every day starts with no sacks and fresh quotes. Cash may be overdrawn,
  with no interest or fees. Nothing is saved.
- Profits on the floor and on the review's first three pages are that day's alone. Until the bell,
  they count sacks at the guide price.
- A day has five stories, each of which moves the value by 9 to 20 coins, as likely up as down. The
  last breaks at the bell. Two or three of the day's four well-connected customers hear 10 to 16
  seconds early, but any of the middle three stories may surprise everyone.
- Being informed lasts from a leak until the news breaks. In that time a grocer or an exporter does
  nothing but trade on the tip, and afterward they're an ordinary customer again.
- An insider knows only the next story, so a trade that was worth making can still lose by the bell.
- When an ordinary customer places an order, it never offers more than 9 coins over the guide price,
  or takes more than 9 under. Some leave orders in the book, and withdraw them if they get a tip. A
  waiting order stands through a bulletin, so it may trade further from the new guide price.
- The gauge counts the sacks that customers took in the last eight seconds, and starts again at
  each bulletin.
- Rivals take from 1.25 to 2.25 seconds to answer a bulletin, and can be picked off until then.
- You were picked off if an insider took your quote, or if you traded with a rival at a price that
  was wrong both by the guide price and by the latest story to have happened. With a rival, it makes
  no difference whose order was waiting, or whether a top-up or a key sent yours. A story happens 10
  to 16 seconds before it breaks, even if nobody hears of it. An ordinary customer is never named,
  even for taking a stale quote.
- A rival who picked you off "was quicker" if the trade came less than five seconds after the latest
  bulletin (in its tick or the next 19), your price on that side was right by the guide price before
  it, and it hadn't been right by the new one at any moment since. A price equal to a guide price is
  right by it. Your price counts as it stood when the bulletin broke, between two keys of one tick,
  and while you're pulled out. Any other rival's pick-off is "your slip".
- "Who picked you off" has a row for each trader and reason, the costliest first. All of them, which
  may be ten, fit and line up at 80 by 24.
- A pause hides the whole floor. It shows only the title bar with the clock, and how to go on or
  quit. Trading keys do nothing in it.
- Going on plays the next tick at once, before any later key, and the one after comes a full tick
  later. Ringing the opening bell plays no tick.
- A window that becomes too small during trading pauses the game. While it's too small p does
  nothing, and once it has grown the game stays paused until p. The welcome, the morning screens
  and the review come back just as they were.
- From Monday's opening bell until the week has a verdict, q asks "Give up this week?" on any
  screen, even in a window that's too small. Only a plain y quits. Any other key but Ctrl-C, even q
  or Y, goes back and does nothing else. During trading q pauses first, and going back leaves the
  game paused. On the welcome, after the verdict and with `--day`, q quits at once.
- A tie with the best rival is a dead heat, and not a win, for a day and for a week.
- Times in seconds are for the usual pace. `--seconds` stretches or shrinks them all alike.
- `--week N` plays Monday to Friday on days N to N+4, and with no option the week is picked at
  random. `--day N` plays single days, with three pages of review and nothing carried over. Both
  together are refused. After 4,294,967,295, the numbers of days and weeks start again from 0.
- Monday trades exactly as day N does. A later day has the opening price and the stories of its own
  number, with the same times and as many insiders. Only their names differ.
- A stall that ends a day with under 8,000 coins is shut for the rest of the week. It places no
  orders, is shown as shut, and counts as making 0 each day, in that day's verdict too.
- If your stall is shut, even on Friday, the week ends there and you've lost. Otherwise the richest
  stall after Friday wins, and the week goes on until then even if every rival is shut.
- Monday's four well-connected customers carry on, except that each night one of the four loses
  their source, and one of the other twelve gains one. Both are drawn fairly, by the week's number
  alone, and neither is announced.
- A customer is starred for a day if yesterday's review named them under "Who knew what". A starred
  name has a * and a color of its own where it begins a row of Trades.
- On a day with stars, the gauge also says how many of each side's sacks starred customers took, and
  Trades takes one column from the book to fit the *.
- When a rival leans toward a run of trades, each sack that a starred customer took counts twice.
- Each day of a week begins with a screen that waits for Enter. Monday's is the welcome, which
  explains the week. The others give the weekday, each stall's cash and credit, and the starred
  names in alphabetical order.
- In a week, the floor and the review show the weekday, and your cash and credit. The review's are
  the cash that you take home, and the credit that you had that day.
- Page 4 of a week's review has each stall's profit for each day so far, and its cash, the richest
  first. Once the week is over, the review opens there, and it gives the verdict.
- In a week, n goes to the next morning, or once the week is over to a fresh week N+5.
