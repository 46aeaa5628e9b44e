// The trading screen. It's given only the floor, your stall and the weekday, so it has no secret to
// give away.
import extra/term_ui as ui
import extra/tui { Run, Style }
import ./book { Order }
import ./chart
import ./floor { Floor }
import ./look { line, run }
import ./news { closing_bell }
import ./rivals { Rival }
import ./stall { Stall }
import ./trading { Owner, Side, Tick, Trade, Trader, Weekday }

// How long a new bulletin stays lit.
const flash_ticks = 16

pub fn show(floor: Floor, yours: Stall, weekday: Weekday?) {
  title_bar(floor.tick, weekday)
  news_line(floor)

  // A trade's row has no room to spare for a star, but the book can shorten its queues.
  star_width = u16(star_columns(floor))
  ui.row(height: :fill, () => {
    ui.panel("Order book", width: :weighted(25 - star_width), () => order_book(floor))
    ui.panel("Trades", width: :weighted(31 + star_width), () => recent_trades(floor))
    ui.panel("Your stall", width: :weighted(24), () => stall_panel(floor, yours))
  })

  ui.panel(
    "Prices today",
    height: :percent(27),
    () => ui.canvas((edit frame) => chart.draw(edit frame, chart.market(floor))),
  )
  flow_gauge(floor)
}

pub fn title_bar(tick: Tick, weekday: Weekday? = none) {
  done = tick * 20 / closing_bell
  ui.row(padding: (1, 0), style: look.banner, () => {
    ui.label("THE CARDAMOM EXCHANGE", width: :fill)
    if weekday is some(today) { ui.label("{today.title} ") }
    ui.label(
      "{look.clock(tick)} {"━".repeat(done)}{"·".repeat(20 - done)} bell at {look.clock(closing_bell)}"
    )
  })
}

fn news_line(floor: Floor) {
  guide = run(" Guide price {floor.guide()} ", look.notice)
  bulletin =
    floor.bulletins.last() else return line([guide, run(" No word from the hills yet", look.muted)])
  style = if floor.tick < bulletin.tick + flash_ticks {
    Style { ..look.notice, reverse: true }
  } else {
    look.plain
  }

  line([
    guide,
    run(
      " {look.signed(bulletin.change)} at {look.clock(bulletin.tick)}: {bulletin.headline} ",
      style,
    ),
  ])
}

// Sellers are above the gap and buyers below it, with each price's queue from left to right.
fn order_book(floor: Floor) {
  ui.canvas((edit frame) => {
    asks = price_rows(floor.exchange.book.queue(:sell), frame.columns)
    bids = price_rows(floor.exchange.book.queue(:buy), frame.columns)
    middle = frame.rows / 2
    for depth, row in asks { frame.put_row(0, middle - 1 - depth, row) }
    for depth, row in bids { frame.put_row(0, middle + 1 + depth, row) }
    frame.put(0, middle, " ↑ sellers  ↓ buyers ".pad_end(frame.columns), look.muted)
  })
}

fn price_rows(queue: [Order], columns: Int) -> List<List<Run>> {
  var rows = List<List<Run>>()
  for level in queue.chunks_by(order => order.price) {
    var names = level.map(order => order.trader)
    names.dedup()
    price = run(look.column(level[0].price, 4), look.for_side(level[0].side))
    sacks = run(" ×{level.sum(order => Int(order.sacks))}".pad_end(4))
    rows.push([price, sacks] + fit_names(names, columns - width_of([price, sacks])))
  }

  rows
}

fn width_of(runs: [Run]) -> Int { runs.sum(piece => piece.text.char_count()) }

// Spells out as much of the front of a queue as there's room for.
fn fit_names(names: [Trader], columns: Int) -> List<Run> {
  var front = names.size
  while front > 0 and width_of(shorten(names, front)) > columns { front -= 1 }
  shorten(names, front)
}

// Names the first few and you, and counts the others, as in "Lena +2 You +1".
fn shorten(names: [Trader], front: Size) -> List<Run> {
  named = names[..front].flat_map(trader => [run(" "), name(trader)])
  if names.find(:you) is some(yours) and yours >= front {
    named + [others(yours - front), run(" "), name(:you), others(names.size - yours - 1)]
  } else {
    named + [others(names.size - front)]
  }
}

fn others(count: Int) -> Run {
  run(if count == 0 { "" } else { " +{count}" }, look.muted)
}

fn name(trader: Trader, width: Size = 0) -> Run {
  style = if trader is :you {
    look.yours
  } else if trader.role is :stall {
    look.muted
  } else {
    look.plain
  }

  run(trader.title.pad_end(width), style)
}

// Neighbors that differ only in their sacks share a row, so that one customer doesn't look like a
// run.
fn recent_trades(floor: Floor) {
  ui.canvas((edit frame) => {
    groups = floor.exchange.ledger.trades.chunks_by(trade => Trade { ..trade, sacks: 1 })
    for row, alike in groups.last_items(frame.rows).reversed() {
      frame.put_row(0, row, trade_row(alike[0], alike.sum(trade => Int(trade.sacks)), floor))
    }
  })
}

fn star_columns(floor: Floor) -> Size {
  if floor.stars.is_empty() { 0 } else { 1 }
}

fn trade_row(trade: Trade, sacks: Int, floor: Floor) -> List<Run> {
  width = 8 + star_columns(floor)
  taker = if floor.stars.has(trade.taker) {
    run("{trade.taker.title}*".pad_end(width), look.starred)
  } else {
    name(trade.taker, width)
  }

  verb = if trade.taker_side is :buy { "buys " } else { "sells" }
  deal = "{verb}{look.terms(sacks, trade.price)} "
  [taker, run(deal, look.for_side(trade.taker_side)), name(trade.maker)]
}

fn stall_panel(floor: Floor, yours: Stall) {
  account = floor.exchange.ledger.account(:you)
  opening_cash = floor.exchange.opening_cash
  for side in [Side.sell, Side.buy] {
    verb = if side is :buy { "Buy " } else { "Sell" }
    line([
      run("{verb}{look.column(yours.quote.price(side), 4)} ", look.yours),
      quote_status(floor, yours, side),
    ])
  }

  ui.label("Size{look.column(yours.quote.size, 4)}  Gap {2 * yours.quote.margin}")
  ui.separator()
  ui.label("Cash  {look.column(opening_cash.you + account.coins, 8)}")
  line([
    run("Sacks {look.signed(account.sacks).pad_start(8)}"),
    run(" of ±{opening_cash.credit(:you)}", look.muted),
  ])
  profit_row("Profit", floor, :you)
  ui.separator()
  for rival in Rival.all { profit_row(rival.trader.title, floor, rival.trader) }
}

// Where one of your orders stands in its queue, or why it isn't there.
fn quote_status(floor: Floor, yours: Stall, side: Side) -> Run {
  if yours.out_until is some(tick) {
    return run("out {"█".repeat((tick - floor.tick).ceil_div(3))}", look.notice)
  }

  queue = floor.exchange.book.queue(side)
  place = queue.find_where(order => order.trader is :you) else {
    return if floor.exchange.credit_left(:you, side) == 0 {
      run("no credit", look.notice)
    } else {
      run("restocking", look.muted)
    }
  }

  ahead = queue[..place].sum(order => Int(order.sacks))
  if ahead == 0 { run("first in line") } else { run("{ahead} ahead", look.muted) }
}

// Until the bell, sacks are counted at the guide price.
fn profit_row(title: Str, floor: Floor, trader: Owner) {
  profit = floor.exchange.ledger.profit(trader, floor.guide())
  figure = if floor.exchange.opening_cash.is_shut(trader) { "shut" } else { look.signed(profit) }
  style = if trader is :you { look.for_profit(profit) } else { look.muted }
  line([run(title.pad_end(6)), run(figure.pad_start(8), style)])
}

// Two bars that grow apart from the middle, by a cell for each two sacks, as far as they have room.
fn flow_gauge(floor: Floor) {
  (sold, bought) = (floor.flow(:sell), floor.flow(:buy))
  (left, right) = if floor.stars.is_empty() {
    (
      "customers just sold {sold} {flow_bar(sold, 16)}",
      "{flow_bar(bought, 16)} {bought} just bought",
    )
  } else {
    (
      "{sold} sold, {floor.starred_flow(:sell)} starred {flow_bar(sold, 15)}",
      "{flow_bar(bought, 15)} {bought} bought, {floor.starred_flow(:buy)} starred",
    )
  }

  ui.canvas(height: :fixed(1), (edit frame) => {
    runs = [run(left, look.for_side(:sell)), run("│"), run(right, look.for_side(:buy))]
    frame.put_row(frame.columns / 2 - left.char_count(), 0, runs)
  })
}

fn flow_bar(sacks: Int, room: Size) -> Text { "█".repeat(min(sacks.ceil_div(2), room)) }
