// What other tests need of an App's private side. An App is tested through its screens.
import ./testing/samples { Profits, ledger_making, quiet_news }
import ./testing/script { play }

// Plays the rest of the day, and settles it as if the stalls had made these profits.
pub fn ring_bell_making(edit app: App, profits: Profits) {
  app.day = play(app.day)
  app.ring_closing_bell(ledger_making(profits), quiet_news())
}

// Puts up a review that was made to order.
pub fn show_review(edit app: App, take review: Review) { app.phase = :closed(review) }
