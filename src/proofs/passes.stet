// Why the widest gap gives the sending order.
part of passes

spec fn are_different(counters: [Counter]) -> Bool {
  every later in 0..counters.size {
    every earlier in 0..later { counters[earlier] != counters[later] }
  }
}

// Restates what `in_sending_order` claims, in terms of the copies that the counters came from.
proof fn is_in_sending_order(order: [Counter], heard: Map<Counter, Heard>, copies: [Frame]) {
  require sums_up(heard, copies) and order == in_sending_order(heard.keys())

  claim lists(order, heard)
  claim is_sending_order(order, copies)

  prove every first: Counter {
    if fit_in_span(first, copies) { are_in_span(first, heard.keys()) }
  }
}

spec fn gap_before(sorted: [Counter], index: Int) -> Int {
  if not (0 <= index < sorted.size) { return 0 }
  place(sorted[if index == 0 { sorted.size - 1 } else { index - 1 }], sorted[index])
}

// The gap that has `start` in it is over half of the circle, so no other is as wide.
proof fn widest_gap_is_outside(sorted: [Counter], widest: Size, start: Counter) {
  require widest <= sorted.size and are_in_span(start, sorted)
  require every later in 0..sorted.size {
    every earlier in 0..later { sorted[earlier] < sorted[later] }
  }

  require every i in 0..sorted.size { gap_before(sorted, i) <= gap_before(sorted, widest) }

  claim are_in_order(start, sorted[widest..] + sorted[..widest])

  if sorted.size > 1 {
    earliest = sorted.find_where(counter => counter >= start) else 0

    // The gap before the earliest frame has the rest of the circle, beyond the span.
    prove gap_before(sorted, earliest) > 8_388_608

    // The other gaps share less than half of the circle between them.
    prove widest == earliest
  }
}

// If the counters fit in any span, they fit in the one that begins with the first in their order.
proof fn ends_show_the_span(order: [Counter], heard: Map<Counter, Heard>, copies: [Frame]) {
  require sums_up(heard, copies) and lists(order, heard) and is_sending_order(order, copies)

  claim fit_in_some_span(copies)
    == (order.is_empty() or place(order[0], order[order.size - 1]) < 8_388_608)

  prove every frame in copies { order.has(frame.counter) }
}

// There's one trusted frame for each good counter, so it's enough to count them.
pub proof fn count_shows_no_beginning(trusted: [Frame], copies: [Frame]) {
  require are_the_good_ones(trusted, copies), are_different(trusted.map(frame => frame.counter))

  claim (trusted.size == 16_777_216) == have_no_beginning(copies)

  pigeonhole_in_range(trusted, frame => frame.counter, 0, 16_777_216)
  if have_no_beginning(copies) {
    counters = trusted.map(frame => Int(frame.counter))
    pigeonhole(range_list(0, 16_777_216), counter => counter, counters)
  }
}
