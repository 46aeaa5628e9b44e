// Why a side has only one fair order, so that the queue which is shown is the one that trades.
part of book

// Whether `line` has each order on one side just once, and each is ahead of all that follow it.
spec fn is_line(line: [Entry], entries: [Entry], side: Side) -> Bool {
  (every entry in line { entry.order.side == side and entries.has(entry) })
    and (every entry in entries { entry.order.side != side or line.has(entry) })
    and is_in_order(line)
}

spec fn is_in_order(line: [Entry]) -> Bool {
  every j in 0..line.size {
    every i in 0..j { is_ahead(line[i], line[j]) }
  }
}

spec fn is_by_arrival(entries: [Entry]) -> Bool {
  every i in 0..entries.size {
    every j in i + 1..entries.size { entries[i].ticket < entries[j].ticket }
  }
}

proof fn line_up_is_a_line(entries: [Entry], side: Side) {
  require is_by_arrival(entries)
  claim is_line(line_up(entries, side), entries, side)

  last = entries.last() else return
  earlier = entries[..entries.size - 1]
  line_up_is_a_line(earlier, side)
  if last.order.side != side { return }
  line = line_up(earlier, side)
  ahead = line.filter(entry => is_ahead(entry, last))
  behind = line.filter(entry => not is_ahead(entry, last))
  prove every entry in line { entry.ticket < last.ticket and entry.order.side == side }
  prove is_in_order(ahead)
  prove is_in_order(behind)
  prove every entry in ahead { entry.order.side == side and is_ahead(entry, last) }
  prove every entry in behind { entry.order.side == side and is_ahead(last, entry) }
  prove is_in_order(ahead + [last] + behind)
}

proof fn only_one_line(line: [Entry], entries: [Entry], side: Side) {
  require is_by_arrival(entries), is_line(line, entries, side)
  claim line == line_up(entries, side)

  line_up_is_a_line(entries, side)
  same_members_sorted(line, line_up(entries, side), (a, b) => is_ahead(a, b))
}
