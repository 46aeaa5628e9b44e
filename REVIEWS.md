# Reviews

## 2027-01-07: after "Keep my place in the queue when I change my size"
No bug found. Three things are for the owner to decide.

### What I tried
- In the built program, on a terminal: the ticket's cases 1, 2, 6 and 7, a week whose days wrap past
  4,294,967,295, and bad options. Also Ctrl-Z and `fg`, windows of 1 by 1 and 500 by 150, a flood of
  size keys, and `--seconds 20` against a real clock. None gained the player time or upset the pace.
- In tests that aren't committed: 80 days of weeks with random keys, at three window sizes, and the
  review's three pages for days 0 to 399. Nothing panicked, no label was cut short with an ellipsis,
  and you never had more sacks waiting than your size.
- A - in every tick of days 0 to 59, each time on a copy of a day that was otherwise left alone.

To reach tick T by hand, run with `--seconds 3600`, ring the bell, and press p 2T times.

### For the owner to decide
1. **Pressing - can make you trade, and leave less than your new size waiting.** This is the open
   question in NOTES.md. On `--day 14`, press no trading key until tick 80 (09:40), when customers are
   selling and your bid has just been emptied. One - buys 4 sacks from Okoro at 183 and leaves none
   waiting to buy, though you have credit for 39 more. A second - buys another. The ticket says that
   each side then "has my new size waiting", and that - is the key for when you're nervous. It
   traded in 820 of the 43,200 ticks that I tried, on 47 of the 60 days. Should - ever add sacks?
2. **What you lose through your own top-ups isn't under "Who picked you off".** A top-up that meets a
   waiting order makes you the taker, and NOTES.md blames only those who take your quote. On
   `--day 49`, left alone, a top-up sells 5 sacks to Mirza at 190 at 09:56, when the guide price is
   205. That's -75, as much as the worst row, but it shows only on page 3 and in the total for rival
   stalls. Over days 0 to 99, left alone, such trades with rivals lost 2,873 coins, against 3,275 in
   the rivals' rows. Should they count as "your slip"?
3. **Each + is its own order, so one customer can look like a run.** On `--day 12`, press + ten times
   before the first tick. At tick 30 (09:15), six of the eleven rows of Trades say "Priya buys 1 @207
   You", and push other names off the screen. NOTES.md allows it, and the gauge counts sacks and not
   rows. But watching the names is the game. Should such rows be joined?
