// The screens that come before an opening bell. They're given only the floor and what the day is
// called, so they have no secret to give away.
import extra/term_ui as ui
import ./cash { credit_for, min_cash, starting_cash }
import ./floor { Floor }
import ./look { line, run }
import ./trading { Weekday, all_stalls }

const briefing = """
  You run a stall that buys and sells cardamom, and you earn the gap between your two prices. The best price trades first, and then whoever came first.

  Most customers simply need to trade, near the guide price. But a few hear about the harvest early, and take any quote that they know is wrong. A run of buying may be your only warning, so raise your prices, widen the gap or pull out. Or it may only be an exporter loading a ship.
  """

const day_briefing = """
  Your credit lets you own or owe up to {credit_for(starting_cash)} sacks. The last news comes at the closing bell, when your sacks are settled at their true value.

  Your rivals are quick Lena, steady Okoro and old Mirza. Beat all three.
  """

const week_briefing = """
  Be richer than quick Lena, steady Okoro and old Mirza after Friday. Every stall starts with {starting_cash.with_commas()} coins, and credit to own or owe {credit_for(starting_cash)} sacks. At each closing bell, sacks are settled at their true value. Your cash carries over and sets your credit, and under {min_cash.with_commas()} you're shut.

  Whoever heard early is starred the next day. Most keep their sources, but each night one source passes to someone new.
  """

// `date` names the day, as in "day 7" or "Monday of week 12".
pub fn show(floor: Floor, weekday: Weekday?, date: Str) {
  match weekday {
    none => welcome(day_briefing, date)
    some(:monday) => welcome(week_briefing, date)
    some(later) => page("{later.title.upper_ascii()} MORNING", date, () => {
      stalls(floor)
      stars(floor)
    })
  }
}

fn page(title: Str, date: Str, body: fn()) {
  ui.label(title, style: look.banner, align: :center)
  ui.column(height: :fill, gap: 1, padding: (4, 1), () => {
    body()
    ui.label("Press Enter to ring the opening bell on {date}.", style: look.notice)
  })
}

fn welcome(terms: Str, date: Str) {
  page("THE CARDAMOM MARKET MAKER", date, () => ui.text("{briefing}\n\n{terms}", width: :fixed(72)))
}

fn stalls(floor: Floor) {
  cash = floor.exchange.opening_cash
  ui.column(() => {
    ui.label("Stall        Cash     Credit", style: look.muted)
    for stall in all_stalls {
      credit = if cash.is_shut(stall) { "shut" } else { "±{cash.credit(stall)} sacks" }
      ui.label(
        "{stall.title.pad_end(6)}{look.column(cash.of(stall), 11)}{credit.pad_start(11)}",
        style: if stall is :you { look.yours } else { look.plain },
      )
    }
  })
}

fn stars(floor: Floor) {
  ui.column(() => {
    ui.label("Starred today, for hearing early yesterday:")
    line(floor.stars.map(star => run("  {star.title}*", look.starred)))
  })

  ui.text(
    "One source changed hands overnight, so a star may be out of date, and the newcomer has none.",
    width: :fixed(72),
  )
}
