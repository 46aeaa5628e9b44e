# Reviews
The owner has since answered all five of the questions below, and NOTES.md has the rules.

## 2027-01-07: after "Keep my place in the queue when I change my size"
No bug found. Three things are for the owner to decide.

### What I tried
- In the built program, on a terminal: the ticket's cases 1, 2, 6 and 7, a week whose days wrap past
  4,294,967,295, and bad options. Also Ctrl-Z and `fg`, windows of 1 by 1 and 500 by 150, a flood of
  size keys, and `--seconds 20` against a real clock. None gained the player time or upset the pace.
- In tests that aren't committed: 80 days of weeks with random keys, at three window sizes, and the
  review's three pages for days 0 to 399. Nothing panicked, no label was cut short with an ellipsis,
  and you never had more sacks waiting than your size.
- A - in every tick of days 0 to 59, each time on a copy of a day that was otherwise left alone.

To reach tick T by hand, run with `--seconds 3600`, ring the bell, and press p 2T times.

### For the owner to decide
1. **Pressing - can make you trade, and leave less than your new size waiting.** This is the open
   question in NOTES.md. On `--day 14`, press no trading key until tick 80 (09:40), when customers are
   selling and your bid has just been emptied. One - buys 4 sacks from Okoro at 183 and leaves none
   waiting to buy, though you have credit for 39 more. A second - buys another. The ticket says that
   each side then "has my new size waiting", and that - is the key for when you're nervous. It
   traded in 820 of the 43,200 ticks that I tried, on 47 of the 60 days. Should - ever add sacks?
2. **What you lose through your own top-ups isn't under "Who picked you off".** A top-up that meets a
   waiting order makes you the taker, and NOTES.md blames only those who take your quote. On
   `--day 49`, left alone, a top-up sells 5 sacks to Mirza at 190 at 09:56, when the guide price is
   205. That's -75, as much as the worst row, but it shows only on page 3 and in the total for rival
   stalls. Over days 0 to 99, left alone, such trades with rivals lost 2,873 coins, against 3,275 in
   the rivals' rows. Should they count as "your slip"?
3. **Each + is its own order, so one customer can look like a run.** On `--day 12`, press + ten times
   before the first tick. At tick 30 (09:15), six of the eleven rows of Trades say "Priya buys 1 @207
   You", and push other names off the screen. NOTES.md allows it, and the gauge counts sacks and not
   rows. But watching the names is the game. Should such rows be joined?

## 2027-01-07: a second look, where the first didn't
No bug found. Two more things are for the owner to decide, and the three above are still open.

### What I tried
- The money, as the built program shows it: 14 weeks (66 days) with random keys and pauses. A script
  read every row of page 3 off the screen and redid the sums. Pages 1 and 4, the insiders' rows, the
  credit, the next morning's stars and being shut all agreed.
- The clock: floods of resizes, Ctrl-L and Esc, and a terminal left unread for 8 seconds. Each day
  kept its pace to within half a second, and made the same profit. Thirty short spells between
  Ctrl-Zs, with and without a shell, gained no time on the floor.
- Odd terminals and keys: `TERM=dumb`, `LANG=C`, `NO_COLOR`, a size of 0 by 0, no terminal, a
  hangup, keypad Enter, a paste and accented letters.
- A day played to lose, with quotes swept from end to end, which made -526,583. Page 1 still adds
  up. Past -100,000, Total touches Profit on page 3 ("-60-523,081"), but no digit is lost.
- In tests that aren't committed: the floor at every size from 80 by 24 to 139 by 44, with and
  without stars. The book always had five prices a side, and the widest row of Trades was whole.
- The balance tests' robots, on 500 days and 300 weeks that those tests don't use. Watching the
  trades made +273 a day, against -322 for the news alone. Heeding the stars made +800 a week,
  against -340 for counting all sacks once. Speed can stand in for watching, though: a robot that
  stays out except after a bulletin made +523 a week if it took half a second to press c, and -590
  if it took a second and a half, as the others do.

### For the owner to decide
1. **A rival "was quicker" even when you answered the bulletin first, and then slipped.** On
   `--day 15`, press no trading key until tick 139 (10:09), when a bulletin moves the guide price
   from 218 to 231. Press c in that tick, so you sell at 234. At tick 141 press PgDn twice, to 224,
   and at tick 147 press c. The review says "Okoro was quicker ×5 -35" and "Lena was quicker ×3
   -21". With just the first c, it names no rival. Rule 10 in NOTES.md says that nobody was quicker
   "unless a bulletin had just made my quote wrong", and here your own keys did. But the detailed
   rule, which the claims follow, asks only whether 224 was wrong by the old guide price, and not
   when you quoted it. Both come from the same ticket, so I don't call it a bug. Like keys after the
   first bulletin did this on 174 of 200 days. Should a price that you set after the bulletin be
   "your slip"?
2. **One q ends a week for good, with no question asked.** On `--week 19`, at Thursday's review, q
   exits at once. It's next to 1 and 2, which turn that screen's pages. Nothing is saved, as
   NOTES.md says, so twelve minutes of play are gone, and a replay of that week has no secrets.
   Should q ask first while a week is unfinished?
