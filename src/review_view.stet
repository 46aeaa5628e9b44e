// The pages of the review.
import extra/term_ui as ui
import extra/tui { Style }
import ./blame { Reason }
import ./cash { min_cash }
import ./chart { Layer, Point }
import ./culprits
import ./floor { Floor }
import ./look { line, run }
import ./review { Deal, Review }
import ./today { Today }
import ./trading { Weekday, all_stalls }
import ./week { Scoreboard, Verdict }

// The week's page holds what it shows, so a single day can't have one.
pub type Page = result | story | trades | week(Scoreboard)

pub table Page.key(self) -> Char {
  :result  => '1'
  :story   => '2'
  :trades  => '3'
  :week(_) => '4'
}

table Page.title(self) -> Str {
  :result  => "Result"
  :story   => "Who knew what"
  :trades  => "Your trades"
  :week(_) => "The week"
}

pub fn pages(today: Today) -> List<Page> {
  match today {
    :single_day(_) => [:result, :story, :trades]
    :in_week(_, week) => [:result, :story, :trades, :week(week.scoreboard())]
  }
}

const picked_off = Style { color: :red, bold: true }
const secret = Style { color: :magenta }

pub fn show(page: Page, review: Review, floor: Floor, today: Today) {
  ui.row(padding: (1, 0), style: look.banner, () => {
    ui.label("THE CLOSING BELL", width: :fill)
    ui.label(day_title(today, floor))
  })

  last_news = floor.bulletins[floor.bulletins.size - 1]
  line([
    run(" True value {review.news.true_value()} ", look.notice),
    run(" {look.signed(last_news.change)}: {last_news.headline}"),
  ])
  line(pages(today).flat_map(tab => [
    run(" "),
    run(" {tab.key()} {tab.title()} ", Style { reverse: tab.key() == page.key() }),
  ]))
  match page {
    :result => result_page(review, floor)
    :story => story_page(review, floor)
    :trades => trades_page(review)
    :week(scoreboard) => week_page(scoreboard)
  }
}

fn day_title(today: Today, floor: Floor) -> Text {
  match today {
    :single_day(number) => "Day {number}"
    :in_week(weekday, week) => {
      (cash, credit) = (week.cash().you, floor.exchange.opening_cash.credit(:you))
      "{weekday.title}, week {week.number}  Cash {cash.with_commas()}  Credit was ±{credit}"
    }
  }
}

fn result_page(review: Review, floor: Floor) {
  ui.row(() => {
    ui.panel("Settlement", width: :fill, padding: (1, 0), () => settlement(review, floor))
    ui.panel("Where it came from", width: :fill, padding: (1, 0), () => sources(review))
  })

  ui.row(height: :fill, () => {
    ui.panel("Who picked you off", width: :fill, padding: (1, 0), () => culprit_list(review))
    ui.panel("The stalls", width: :fill, padding: (1, 0), () => standings(review, floor))
  })
}

fn money_row(title: Str, amount: Str, style: Style = Style {}) {
  ui.row(() => {
    ui.label(title, width: :fill)
    ui.label(amount, style: style)
  })
}

fn profit_row(title: Str, coins: Int) {
  money_row(title, look.signed(coins), look.for_profit(coins))
}

fn settlement(review: Review, floor: Floor) {
  value = review.news.true_value()
  account = floor.exchange.ledger.account(:you)
  sacks = account.sacks.abs().with_noun("sack", "sacks")
  profit = floor.exchange.ledger.profit(:you, value)
  opening_cash = floor.exchange.opening_cash.you
  money_row("Cash at the opening", opening_cash.with_commas())
  money_row("Takings less payments", look.signed(account.coins))
  money_row(
    "{sacks} {if account.sacks < 0 { "owed" } else { "held" }}, at {value}",
    look.signed(account.sacks * value),
  )
  money_row("Cash to take home", (opening_cash + profit).with_commas())
  ui.separator()
  profit_row("Profit", profit)
}

fn sources(review: Review) {
  from = review.sources()
  profit_row("Ordinary customers", from.customers)
  profit_row("Insiders", from.insiders)
  profit_row("Rival stalls", from.rivals)
  profit_row("Later news, on your sacks", from.drift)
  ui.separator()
  profit_row(
    "In {review.deals.size.with_noun("trade", "trades")}",
    review.deals.sum(deal => deal.profit()),
  )
}

table wording(reason: Reason) -> Str {
  :heard_early => "heard early"
  :was_quicker => "was quicker"
  :your_slip   => "your slip"
}

fn culprit_list(review: Review) {
  all = culprits.add_up(review.deals)
  if all.is_empty() { ui.label("Nobody did.") }
  for culprit in all {
    sacks = " ×{culprit.sacks}".pad_start(6)
    money_row(
      "{culprit.trader.title.pad_end(8)}{wording(culprit.reason).pad_end(11)}{sacks}",
      look.signed(-culprit.loss),
      picked_off,
    )
  }
}

// `lead` is your profit less the best rival's.
table verdict(lead: Int, profit: Int) -> Str {
  _   | 0   => "You go home with just what you brought."
  0   | _   => "A dead heat for first place. One more coin would have done it."
  1.. | 1.. => "The best stall on the floor. Lena wants to know who your sources are."
  1.. | _   => "A hard day for every stall, and least so for yours."
  _   | 1.. => "An honest living, but somebody read the trades better."
  _   | _   => "A costly lesson. When the trades all run one way, move your prices with them."
}

fn standings(review: Review, floor: Floor) {
  profits =
    all_stalls.map(stall => (stall, floor.exchange.ledger.profit(stall, review.news.true_value())))
  for (stall, profit) in profits.sorted_by(((_, profit)) => -profit) {
    title = if floor.exchange.opening_cash.is_shut(stall) {
      "{stall.title} (shut)"
    } else {
      "{stall.title}"
    }

    ui.column(
      style: if stall is :you { look.yours } else { look.plain },
      () => profit_row(title, profit),
    )
  }

  yours = floor.exchange.ledger.profit(:you, review.news.true_value())
  rivals = profits.filter(((stall, _)) => stall != :you).map(((_, profit)) => profit)
  best_rival = rivals.max() else panic("you have rivals")
  ui.separator()
  ui.text(verdict(yours - best_rival, yours))
}

fn story_page(review: Review, floor: Floor) {
  var known = List<Point>()
  for story in review.news.stories.filter(story => not story.insiders.is_empty()) {
    for tick in story.leaks_at..story.breaks_at { known.push(Point { tick, price: story.value }) }
  }

  hits = review.deals
    .filter(deal => deal.is_pick_off())
    .map(deal => Point { tick: deal.trade.tick, price: deal.trade.price })
  layers = chart.market(floor) + [
    Layer { points: known, style: secret },
    Layer { points: hits, style: picked_off, symbol: '×' },
  ]
  ui.canvas((edit frame) => chart.draw(edit frame, layers))
  line([
    run("    ⠒⠒ guide price", Style { color: :yellow }),
    run("   ⠢⠊ trades", look.muted),
    run("   ⠒⠒ what insiders knew", secret),
    run("   × you were picked off", picked_off),
  ])
  ui.separator()
  for at, story in review.news.stories {
    names = story.insiders.map(trader => trader.title).join(", ")
    ui.row(gap: 1, () => {
      ui.label(
        "{look.clock(story.breaks_at)} {look.signed(floor.bulletins[at].change).pad_start(3)}",
        style: look.notice,
      )
      ui.label(story.headline, width: :fill)
      ui.label(if names.is_empty() { "nobody knew" } else { names }, style: secret)
    })
  }
}

fn trades_page(review: Review) {
  ui.label(
    " Time  You            With             Worth    Edge  + News  = Profit   Total",
    style: look.muted,
  )
  if review.deals.is_empty() {
    return ui.column(height: :fill, () => ui.label(" You made no trades."))
  }

  ui.scroll_list(
    "trades",
    review.deals.size,
    at => deal_row(review.deals[at], review.deals[..at + 1].sum(deal => deal.profit())),
  )
}

fn deal_row(deal: Deal, total: Int) {
  trade = deal.trade
  verb = if trade.buyer() is :you { "bought" } else { "sold  " }
  label = match deal.company {
    :customer => deal.other.role.name
    :insider => "insider"
    :rival => "rival"
  }

  line([
    run(" {look.clock(trade.tick)} {verb}{look.terms(trade.sacks, trade.price)} "),
    run(
      "{deal.other.title}, {label}".pad_end(18),
      if deal.is_pick_off() { picked_off } else { look.plain },
    ),
    run(look.column(deal.worth, 4)),
    run(look.signed(deal.edge).pad_start(8)),
    run(look.signed(deal.drift).pad_start(8)),
    run(look.signed(deal.profit()).pad_start(10), look.for_profit(deal.profit())),
    run(look.signed(total).pad_start(8)),
  ])
}

table week_verdict(outcome: Verdict) -> Text {
  :won       => "You've won the week. Yours is the richest stall on the floor."
  :dead_heat => "The week is a dead heat. One more coin would have done it."
  :beaten    => "You've lost the week to a richer stall."
  :shut      => "With under {min_cash.with_commas()} coins your stall is shut, and you've lost the week."
}

// The room for each day's profit, and for the cash.
const figure_width = 11

fn week_page(scoreboard: Scoreboard) {
  ui.panel("The week", height: :fill, padding: (1, 0), () => {
    weekdays = Weekday.all.map(weekday => weekday.title.pad_start(figure_width)).join("")
    ui.label("Stall{weekdays}{"Cash".pad_start(figure_width)}", style: look.muted)

    for standing in scoreboard.standings {
      (stall, profits) = (standing.stall, standing.profits[..])
      style = if stall is :you { look.yours } else { look.plain }
      line(
        [run(stall.title.pad_end(5), style)]
          + profits.map(
            profit => run(look.signed(profit).pad_start(figure_width), look.for_profit(profit))
          )
          + [
            run(" ".repeat(figure_width * (Weekday.all.size - profits.size))),
            run(look.column(standing.cash, figure_width), style),
            run(if standing.is_shut { " shut" } else { "" }, look.notice),
          ]
      )
    }

    if scoreboard.verdict is some(outcome) {
      ui.separator()
      ui.text(week_verdict(outcome), style: look.notice)
    }
  })
}
