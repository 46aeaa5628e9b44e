# Notes

## Open questions about the spec
- Is an informed trader a kind of person, or a state? Here it's a state. A grocer or an exporter
  who has been tipped off does nothing but trade on the tip until the news breaks, and is an
  ordinary customer again afterward. Otherwise one piece of news would unmask them for the day.
- What does an informed trader know? Here, the next piece of news and no more. So a trade that was
  worth making at the time can still lose by the bell, if later news goes the other way.

## Rules that must always hold
1. **Nobody jumps the queue.** The best price trades first, and at one price, whoever came first.
   It makes no difference whose order it is.
2. **Nobody gets a worse price than they asked for,** and a buyer and a seller who agree on a price
   are never left waiting.
3. **Every coin traces back to a trade.** Cash and sacks change only by trades, and the profit at
   the bell is exactly the sum of what each trade made or lost.
4. **An informed trader takes only a quote that their knowledge makes worth taking.**
5. **No stall goes past its credit limit,** neither mine nor a rival's.
6. **The secret stays a secret.** Until news breaks, neither my screen nor my rivals can see it,
   except through the trades.
7. **Watching the trades pays.** A player who reads them does better than one who only reads the
   news.
