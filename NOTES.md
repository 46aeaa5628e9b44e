# Notes

## Rules that must always hold
1. **Nobody jumps the queue.** The best price trades first, and at one price, whoever came first.
   It makes no difference whose order it is.
2. **Nobody gets a worse price than they asked for,** and a buyer and a seller who agree on a price
   are never left waiting.
3. **Every coin traces back to a trade.** Cash and sacks change only by trades, and the profit at
   the bell is exactly the sum of what each trade made or lost. At every bell of a week, each
   stall's cash is 10,000 plus exactly what its own trades have made that week.
4. **An informed trader takes only a quote that their knowledge makes worth taking.**
5. **No stall goes past that morning's credit,** neither mine nor a rival's.
6. **The secret stays a secret.** Until a story breaks, neither my screen nor my rivals can see what
   it says, except through the trades. The fact that someone has a tip may show, when they withdraw
   an order or stop their errands.
7. **Watching the trades pays.** A player who reads them does better than one who only reads the
   news.
8. **A pause never gains me time.** However I pause or resize, I never get more than one tick's time
   on the floor between two ticks of the market.
9. **Pausing changes no trade.** A day or a week is decided by its number and by the tick in which
   each trading key is pressed.
10. **The review blames fairly.** Each pick-off is in exactly one row, and nobody "was quicker"
    unless a bulletin had just made my quote wrong. Nor was anybody if I'd had that side's price
    right since the bulletin.
11. **A star tells me and my rivals only what yesterday's review told.** Until the bell, only the
    trading can show who has gained or lost a source.
12. **Heeding the stars pays.** Over many weeks, a player who does beats one who counts every
    customer's trades alike.
13. **Changing my size never moves me back in a queue.**
14. **I never have more sacks waiting on a side than my size.**
15. **Pressing - never adds a sack to the book, and never makes a trade.**
16. **No single key but Ctrl-C gives up a week that's under way.**

## Other rules that a player would notice
README.md gives the rules of play. These are the ones that it and SPEC.md leave out.

### Quotes and credit
- Prices are whole coins. The gap is an even number from 2 to 40, and the size is 1 to 15 sacks. A
  key that's at the end of its range does nothing, not even a top-up.
- Every stall tops its quotes up once a second, and the new sacks join the back of the queue. Stalls
  draw lots for their turns in each tick, but a key acts at once.
- A quote that meets someone else's waiting order trades with it at once.
- After -, a side that's short of the new size waits for the next top-up. After +, each side is
  topped up at once, but only once, so any new sacks that trade wait for the next top-up.
- While you're pulled out, a new price or size changes only the quotes that you'll come back with.
- Credit counts orders that are waiting, and an order is cut down to fit. Customers have no limit.
- Every day starts with no sacks and fresh quotes. Cash may be overdrawn, with no interest or fees.

### News, customers and rivals
- A day has five stories, each of which moves the value by 9 to 20 coins, as likely up as down. The
  last breaks at the bell.
- A story happens 10 to 16 seconds before it breaks. Two or three of the day's four well-connected
  customers hear of it then, but any of the middle three stories may surprise everyone.
- An insider is an ordinary customer again once their story breaks. They know only that story, so a
  trade that was worth making can still lose by the bell.
- Some ordinary customers leave orders in the book, and withdraw them if they get a tip. A waiting
  order stands through a bulletin, however far that moves the guide price.
- Rivals take from 1.25 to 2.25 seconds to answer a bulletin, and can be picked off until then. When
  they lean toward a run of trades, each sack that a starred customer took counts twice.

### The floor
- The book shows the best prices that fit, at least five on each side. Where a queue is too long for
  its row, "+2" stands for two names, but never for your first place in it.
- Neighboring trades with the same tick, taker, side, price and maker are one row of Trades, with
  their sacks added up.
- The gauge counts the sacks that customers took in the last eight seconds, and starts again at
  each bulletin.
- A star is shown, in a color of its own, only where the name begins a row of Trades. On a day with
  stars, Trades takes one column from the book to fit it.
- Until the bell, profits count sacks at the guide price.

### The review
- A trade is a pick-off only if its price was also wrong by the latest story to have happened, even
  one that nobody had heard of. An ordinary customer is never named, even for taking a stale quote.
- Whether a rival "was quicker" goes by your own price on that side, and not by the trade's. It has
  to have been right by the guide price before the bulletin, and a price equal to a guide price is
  right by it. It counts as it stood when the bulletin broke, between two keys of one tick, and
  while you're pulled out. The five seconds are the bulletin's tick and the next 19.
- "Who picked you off" may have ten rows, and all of them fit and line up at 80 by 24.
- A tie with the best rival is a dead heat, and not a win, for a day and for a week.

### Pausing and quitting
- A pause shows only the title bar with the clock, and how to go on or quit. Trading keys do nothing
  in it. The tick that going on plays comes before any later key, and the next comes a full tick
  later. Ringing the opening bell plays no tick.
- A window that's too small takes no keys but those for quitting. The welcome, the morning screens
  and the review come back just as they were.
- A week is under way from Monday's opening bell until it has a verdict. Only a plain y answers
  "Give up this week?" by quitting. Any other key but Ctrl-C, even q or Y, goes back and does
  nothing else. During trading q pauses first, and going back leaves the game paused.

### Days and weeks
- `--week N` plays Monday to Friday on days N to N+4, and the next week is N+5. Monday is day N
  itself. A later day has the opening price and the stories of its own number, with the same times
  and as many insiders, and only their names differ.
- `--week` and `--day` together are refused. After 4,294,967,295, the numbers of days and weeks
  start again from 0.
- Times in seconds are for the usual pace. `--seconds` stretches or shrinks them all alike.
- A shut stall stays shut for the rest of the week. It's shown as shut, and counts as making 0 each
  day, in that day's verdict too. If it's yours, even on Friday, the week ends there. Otherwise the
  week goes on, even if every rival is shut.
- Each night, the customer who loses a source and the one who gains it are drawn fairly, by the
  week's number alone, and neither is announced.
- Monday begins with the welcome, which explains the week. The other mornings give the weekday, each
  stall's cash and credit, and the starred names in alphabetical order.
- In a week, the floor and the review show the weekday, and your cash and credit. The review's are
  the cash that you take home, and the credit that you had that day.
- Only page 4 of the review has profits from earlier days. It lists each stall's, with its cash, the
  richest first. Once the week is over, the review opens there, and it gives the verdict.
- Nothing is saved.
