// Changing your size with + and -. First come examples at one stall, then on the screen, and last
// whole days against a model that moves one sack at a time.
import ./book { Order }
import ./cash { Cash }
import ./day { Day, Morning }
import ./exchange { Exchange }
import ./floor { Floor }
import ./stall { Command, Quote, Stall, queue, restock_ticks, two_stalls }
import ./testing/game { after_typing, started }
import ./testing/keyboard { down, left, right, up }
import ./testing/screen { panel_rows }
import ./testing/script { Script, every_tick }
import ./trading { Price, Sacks, Side, Trader }

fn Floor.offer(edit self, trader: Trader, side: Side, price: Price, sacks: Sacks) {
  @exchange.submit(Order { trader, side, price, sacks }, :waits, @tick)
}

fn Stall.press(edit self, command: Command, times: Int, edit floor: Floor) {
  for _ in 0..times { @obey(command, edit floor) }
}

// Who sold or bought how many sacks by waiting in the book.
fn fills(floor: Floor) -> Text {
  floor.exchange.ledger.trades.map(trade => "{trade.maker} {trade.sacks}").join(", ")
}

test "a smaller size withdraws the sacks that would have traded last" {
  var floor = Floor { opening_price: 200 }
  var yours = Stall.new(:you, Quote { middle: 200, margin: 3, size: 5 })
  floor.offer(:you, :sell, 203, 2)
  floor.offer(:lena, :sell, 203, 3)
  yours.tend(edit floor)
  expect queue(floor, :sell) == "you 2@203, lena 3@203, you 3@203"

  yours.press(:smaller, 2, edit floor)
  expect queue(floor, :sell) == "you 2@203, lena 3@203, you 1@203"
  yours.press(:smaller, 2, edit floor)
  expect queue(floor, :sell) == "you 1@203, lena 3@203"
  floor.offer(:hana, :buy, 203, 3)
  expect fills(floor) == "you 1, lena 2"
}

test "the sacks that a larger size adds trade after those that were already waiting" {
  var (yours, floor) = two_stalls()
  yours.press(:larger, 10, edit floor)
  floor.offer(:noor, :buy, 203, 11)
  expect fills(floor) == "you 5, lena 5, you 1"
}

test "a side that's short of credit has what it allows, and keeps its place at any size" {
  var floor = Floor { opening_price: 200, exchange: Exchange.new(Cash { you: 8_000 }) }
  floor.offer(:noor, :sell, 200, 8)
  floor.offer(:you, :buy, 200, 8)
  var yours = Stall.new(:you, Quote { middle: 200, margin: 3, size: 5 })
  yours.tend(edit floor)
  floor.offer(:lena, :buy, 197, 3)
  floor.offer(:lena, :sell, 203, 3)

  for (bid, ask) in [(2, 4), (2, 3), (2, 2), (1, 1), (1, 1)] {
    yours.obey(:smaller, edit floor)
    expect queue(floor, :buy) == "you {bid}@197, lena 3@197"
    expect queue(floor, :sell) == "you {ask}@203, lena 3@203"
  }

  yours.press(:larger, 2, edit floor)
  expect queue(floor, :buy) == "you 1@197, lena 3@197, you 1@197"
  expect floor.exchange.book.waiting(:you, :sell) == 3
}

test "a larger size tops up a side that has traded, without waiting for the beat" {
  var (yours, floor) = two_stalls()
  floor.offer(:hana, :buy, 203, 3)
  yours.obey(:larger, edit floor)
  expect queue(floor, :sell) == "you 2@203, lena 5@203, you 4@203"
}

test "a smaller size leaves a side that has traded to the next top-up" {
  var (yours, floor) = two_stalls()
  floor.offer(:hana, :buy, 203, 3)
  yours.obey(:smaller, edit floor)
  expect queue(floor, :sell) == "you 2@203, lena 5@203"
  floor.tick = restock_ticks
  yours.tend(edit floor)
  expect queue(floor, :sell) == "you 2@203, lena 5@203, you 2@203"
}

test "a size key at the end of its range doesn't even top up" {
  command = each(Command.smaller, Command.larger)
  var (yours, floor) = two_stalls()
  yours.press(command, 10, edit floor)
  floor.offer(:hana, :buy, 203, 1)
  before = copy floor
  yours.obey(command, edit floor)
  expect floor == before
}

test "a larger size is offered just once, even if someone is waiting to take more" {
  var (yours, floor) = two_stalls()
  floor.offer(:noor, :buy, 205, 30)
  yours.obey(:larger, edit floor)
  expect fills(floor) == "you 5, lena 5, noor 6"
  expect queue(floor, :sell) == ""
  expect queue(floor, :buy) == "noor 14@205, you 5@197, lena 5@197, you 1@197"
}

// Whether the book has these rows, with no more names in them, and both of your sides say this.
fn shows_places(screen: Str, rows: [Str], status: Str) -> Bool {
  cells = panel_rows(screen)
  rows.all(row => cells.any(cell => cell == row))
    and cells.count(cell => cell.ends_with(" {status}")) == 2
}

test "a smaller size leaves you first in line" {
  screen = started(13).press("--")
  expect shows_places(screen, ["194 ×6 You Lena", "188 ×6 You Lena"], "first in line")
  expect screen.contains("Size   3")
}

test "a larger size leaves as many sacks ahead of you" {
  screen = started(14).press("+++")
  expect shows_places(screen, ["189 ×11 Lena You", "183 ×11 Lena You"], "3 ahead")
  expect screen.contains("Size   8")
}

test "a larger size leaves you first in line, with the added sacks behind Lena's" {
  screen = started(13).press("+++")
  expect shows_places(screen, ["194 ×11 You Lena You", "188 ×11 You Lena You"], "first in line")
}

test "unlike a size key, moving your prices or your gap sends you to the back, even if you undo it" {
  screen = started(13).press(each("{up}{down}", "{right}{left}"))
  expect shows_places(screen, ["194 ×8 Lena You", "188 ×8 Lena You"], "3 ahead")
}

test "while you're pulled out, a size key changes only the size that you come back with" {
  var game = started(13)
  screen = game.press(" +")
  expect screen.contains("Size   6") and screen.count("You ") == 0
  expect shows_places(game.press(" "), ["194 ×9 Lena You", "188 ×9 Lena You"], "3 ahead")
}

// On day 14, customers have just emptied your bid at tick 80, and Okoro is offering at its price.
test "- only withdraws, even when a side has been emptied" {
  var game = after_typing(14, [(80, "")])
  trades = copy game.app.day.floor.exchange.ledger.trades
  shown = panel_rows(game.press("-"))
  for row in [
    "Size 4 Gap 6", "Cash 12,583", "Sacks -13 of ±30", "183 ×5 Okoro", "189 ×10 You Mirza",
  ] {
    expect shown.has(row)
  }

  expect shown.has("Buy 183 restocking")
    and game.app.day.floor.exchange.book.waiting(:you, :buy) == 0

  smallest = panel_rows(game.press("---"))
  expect smallest.has("Size 1 Gap 6") and smallest.has("189 ×7 You Mirza")
  expect game.app.day.floor.exchange.ledger.trades == trades
}

test "+ offers the new size at once, and leaves the next top-up to replace what that trades" {
  var game = after_typing(14, [(80, "+")])
  expect panel_rows(game.press("")).has("You buys 5 @183 Okoro")
  expect game.app.day.floor.exchange.book.waiting(:you, :buy) == 1
}

// Each sack that's waiting on one side, in the order that they would trade.
fn sacks_in_line(floor: Floor, side: Side) -> List<(Trader, Price)> {
  floor.exchange.book.queue(side)
    .flat_map(order => List.filled(order.sacks, (order.trader, order.price)))
}

// A line once your last sacks have left it, or new ones have joined the back of your price, one by
// one, until you have this many.
fn resized(
  take line: List<(Trader, Price)>,
  side: Side,
  price: Price,
  sacks: Int,
) -> List<(Trader, Price)> {
  yours = (Trader.you, price)
  while line.count(sack => sack == yours) > sacks {
    _ = line.remove(line.find_last_where(sack => sack == yours) else panic("you have one"))
  }

  while line.count(sack => sack == yours) < sacks {
    line.insert(line.count(sack => side.sign * sack.1 >= side.sign * price), yours)
  }

  line
}

fn expect_size_changed_fairly(before: Day, after: Day) {
  (quote, exchange) = (after.your_stall().quote, after.floor.exchange)
  if quote == before.your_stall().quote or before.your_stall().out_until is not none {
    expect after.floor == before.floor
    return
  }

  for side in Side.all {
    (was, now) = (sacks_in_line(before.floor, side), sacks_in_line(after.floor, side))
    if was.find_where(sack => sack.0 is :you) is some(place) {
      expect now.find_where(sack => sack.0 is :you) is some(new_place) and new_place <= place
    }

    if quote.size < before.your_stall().quote.size {
      had = was.count(sack => sack.0 is :you)
      expect now == resized(was, side, quote.price(side), min(Int(quote.size), had))
      expect exchange.ledger == before.floor.exchange.ledger
    } else if exchange.ledger.trades == before.floor.exchange.ledger.trades {
      room = exchange.opening_cash.credit(:you) - side.sign * exchange.ledger.account(:you).sacks
      expect now == resized(was, side, quote.price(side), min(Int(quote.size), room))
    }
  }
}

fn expect_fair_sizes(seed: u32, script: Script, coins: Int) {
  var day = Day.new(seed, Morning { cash: Cash { you: coins } })
  while not day.is_over() {
    if script.command_at(day.floor.tick) is some(command) {
      before = copy day
      day.obey(command)
      if command is :larger | :smaller { expect_size_changed_fairly(before, day) }
    }

    for side in Side.all {
      expect day.floor.exchange.book.waiting(:you, side) <= day.your_stall().quote.size
    }

    day.advance()
  }
}

test "whatever else you press, a size key keeps your place and everyone else's" (
  seed: u32,
  commands: List<Command>,
) {
  set_time_limit(120s)
  expect_fair_sizes(seed, every_tick(commands), 10_000)
}

test "size keys keep everyone's place through every size, with much credit or little" {
  commands = List.filled(16, Command.larger) + List.filled(16, Command.smaller) + [Command.center]
  expect_fair_sizes(u32(each(0..6)), every_tick(commands), each(8_000, 12_000))
}
