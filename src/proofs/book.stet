// Why a side has only one fair order, so that the queue which is shown is the one that trades.
part of book

// Whether `line` has each order on one side just once, and each is ahead of all that follow it.
spec fn is_line(line: [Entry], entries: [Entry], side: Side) -> Bool {
  (every entry in line { entry.order.side == side and entries.has(entry) })
    and (every entry in entries { entry.order.side != side or line.has(entry) })
    and is_in_order(line)
}

spec fn is_in_order(line: [Entry]) -> Bool {
  every j in 0..line.size {
    every i in 0..j { is_ahead(line[i], line[j]) }
  }
}

spec fn is_by_arrival(entries: [Entry]) -> Bool {
  every i in 0..entries.size {
    every j in i + 1..entries.size { entries[i].ticket < entries[j].ticket }
  }
}

proof fn line_up_is_a_line(entries: [Entry], side: Side) {
  require is_by_arrival(entries)
  claim is_line(line_up(entries, side), entries, side)

  last = entries.last() else return
  earlier = entries[..entries.size - 1]
  line_up_is_a_line(earlier, side)
  if last.order.side != side { return }
  line = line_up(earlier, side)
  ahead = line.filter(entry => is_ahead(entry, last))
  behind = line.filter(entry => not is_ahead(entry, last))
  prove every entry in line { entry.ticket < last.ticket and entry.order.side == side }
  prove is_in_order(ahead)
  prove is_in_order(behind)
  prove every entry in ahead { entry.order.side == side and is_ahead(entry, last) }
  prove every entry in behind { entry.order.side == side and is_ahead(last, entry) }
  prove is_in_order(ahead + [last] + behind)
}

proof fn only_one_line(line: [Entry], entries: [Entry], side: Side) {
  require is_by_arrival(entries), is_line(line, entries, side)
  claim line == line_up(entries, side)

  line_up_is_a_line(entries, side)
  same_members_sorted(line, line_up(entries, side), (a, b) => is_ahead(a, b))
}

spec fn is_front(entries: [Entry], at: Int) -> Bool {
  0 <= at < entries.size and every entry in entries {
    entry.order.side != entries[at].order.side or not is_ahead(entry, entries[at])
  }
}

proof fn front_is_first(entries: [Entry], at: Int) {
  require is_by_arrival(entries), is_front(entries, at)

  spec line = line_up(entries, entries[at].order.side)
  claim line.size > 0 and line[0] == entries[at]

  line_up_is_a_line(entries, entries[at].order.side)
}

proof fn taking_the_front(entries: [Entry], at: Int, sacks: Int) {
  require is_by_arrival(entries), is_front(entries, at)

  spec side = entries[at].order.side
  spec after = after_taking(entries, at, sacks)
  claim line_up(after, side).map(entry => entry.order)
    == after_serving(line_up(entries, side).map(entry => entry.order), sacks)
  claim line_up(after, side.opposite()) == line_up(entries, side.opposite())

  front_is_first(entries, at)
  line_up_is_a_line(entries, side)
  line_up_is_a_line(entries, side.opposite())
  line = line_up(entries, side)
  prove is_by_arrival(after)
  prove is_in_order(after_taking(line, 0, sacks))
  prove every entry in after_taking(line, 0, sacks) {
    entry.order.side == side and after.has(entry)
  }

  prove every entry in after {
    entry.order.side != side or after_taking(line, 0, sacks).has(entry)
  }

  only_one_line(after_taking(line, 0, sacks), after, side)
  only_one_line(line_up(entries, side.opposite()), after, side.opposite())
}

proof fn joining_the_line(entries: [Entry], last: Entry) {
  require is_by_arrival(entries), every entry in entries { entry.ticket < last.ticket }

  spec side = last.order.side
  claim line_up(entries + [last], side).map(entry => entry.order)
    == after_joining(line_up(entries, side).map(entry => entry.order), last.order)

  line_up_is_a_line(entries, side)
  line = line_up(entries, side)

  prove line.filter(entry => is_ahead(entry, last)).map(entry => entry.order)
    == line.map(entry => entry.order).filter(order => not has_better_price(last.order, order))
  prove line.filter(entry => not is_ahead(entry, last)).map(entry => entry.order)
    == line.map(entry => entry.order).filter(order => has_better_price(last.order, order))
}

proof fn leaving_the_line(entries: [Entry], trader: Trader, side: Side) {
  require is_by_arrival(entries)

  spec after = entries.filter(entry => entry.order.trader != trader)
  claim line_up(after, side).map(entry => entry.order)
    == line_up(entries, side).map(entry => entry.order).filter(order => order.trader != trader)

  line_up_is_a_line(entries, side)
  only_one_line(line_up(entries, side).filter(entry => entry.order.trader != trader), after, side)
}
