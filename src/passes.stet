// Combines what the stations heard on one channel. The order of the copies doesn't matter, so
// passes may overlap, and frames that were sent again may come at any point.
part proofs/passes

import ./frames { Counter, Frame, place }

pub type Heard =
  | agreed(Frame)  // Every good copy is the same.
  | disputed       // Two good copies differ, so neither can be trusted.

pub spec fn is_heard(copies: [Frame], counter: Counter) -> Bool {
  any frame in copies { frame.counter == counter }
}

pub spec fn is_disputed(copies: [Frame], counter: Counter) -> Bool {
  any one in copies {
    one.counter == counter and any other in copies { other.counter == counter and other != one }
  }
}

// Whether some station received the frame well, and no other copy contradicts it.
pub spec fn is_good(copies: [Frame], counter: Counter) -> Bool {
  is_heard(copies, counter) and not is_disputed(copies, counter)
}

// Whether there's a good frame for every counter, so that nothing shows which was sent first.
pub spec fn have_no_beginning(copies: [Frame]) -> Bool {
  every counter: Counter { is_good(copies, counter) }
}

spec fn is_fair(verdict: Heard, counter: Counter, copies: [Frame]) -> Bool {
  match verdict {
    :agreed(frame) => frame.counter == counter and copies.has(frame) and every other in copies {
      if other.counter == counter { other == frame }
    }
    :disputed => is_disputed(copies, counter)
  }
}

// Whether `heard` has just the counters of the copies, and marks just the disputed ones.
pub spec fn sums_up(heard: Map<Counter, Heard>, copies: [Frame]) -> Bool {
  every counter: Counter {
    heard.has(counter) == is_heard(copies, counter)
      and (heard.get(counter) is some(:disputed)) == is_disputed(copies, counter)
  }
}

// Returns what was heard under each counter.
pub fn combine(copies: [Frame]) -> Map<Counter, Heard> {
  // Every copy is accounted for, and none is made up.
  claim every frame in copies { result.has(frame.counter) }
  claim every counter, verdict in result { is_fair(verdict, counter, copies) }
  claim sums_up(result, copies)

  var heard = Map<Counter, Heard>()
  for index, frame in copies {
    invariant every each in copies[..index] { heard.has(each.counter) }
    invariant every counter, verdict in heard { is_fair(verdict, counter, copies[..index]) }

    edit so_far = heard.get_or_insert(frame.counter, :agreed(frame))
    if so_far is :agreed(earlier) and earlier != frame { so_far = :disputed }
  }

  heard
}

// Whether the counters all belong to the 8,388,608 frames that begin with `first`.
pub spec fn are_in_span(first: Counter, counters: [Counter]) -> Bool {
  every counter in counters { place(first, counter) < 8_388_608 }
}

// The same, for the frames that were heard.
pub spec fn fit_in_span(first: Counter, copies: [Frame]) -> Bool {
  every frame in copies { place(first, frame.counter) < 8_388_608 }
}

// Whether there's any such span, without which the order of the frames is a guess.
pub spec fn fit_in_some_span(copies: [Frame]) -> Bool {
  any first: Counter { fit_in_span(first, copies) }
}

// Whether a probe that began at `first` would have sent the counters in this order.
pub spec fn are_in_order(first: Counter, counters: [Counter]) -> Bool {
  every later in 0..counters.size {
    every earlier in 0..later {
      place(first, counters[earlier]) < place(first, counters[later])
    }
  }
}

// Whether `order` has just the counters that were heard, and goes around the circle once.
pub spec fn lists(order: [Counter], heard: Map<Counter, Heard>) -> Bool {
  (every counter: Counter { order.has(counter) == heard.has(counter) })
    and if order.first() is some(first) { are_in_order(first, order) } else { true }
}

// Whether the order is the one in which the copies were sent, wherever the probe began.
pub spec fn is_sending_order(order: [Counter], copies: [Frame]) -> Bool {
  every first: Counter {
    if fit_in_span(first, copies) { are_in_order(first, order) }
  }
}

// The counter wraps, so the lowest needn't be the earliest. Picture the counters on a circle: the
// frames are taken to begin just after the widest gap in it.
pub fn in_sending_order(take counters: List<Counter>) -> List<Counter> {
  proved require are_different(counters)

  claim is_permutation(result, old counters)

  // Wherever the probe began, this is the order in which it sent them.
  claim every first: Counter {
    if are_in_span(first, old counters) { are_in_order(first, result) }
  }

  // Even if they fit in no span, the order goes around the circle just once.
  claim if result.first() is some(first) { are_in_order(first, result) }

  counters.sort()
  prove every later in 0..counters.size {
    every earlier in 0..later { counters[earlier] < counters[later] }
  }

  var first: Size = 0, widest = 0
  for index, counter in counters {
    invariant every i in 0..index { gap_before(counters, i) <= widest }
    invariant widest == 0 or (first < counters.size and widest == gap_before(counters, first))

    previous = counters[if index == 0 { counters.size - 1 } else { index - 1 }]
    gap = frames.steps_between(previous, counter)
    if gap > widest { (first, widest) = (index, gap) }
  }

  prove every start: Counter {
    if are_in_span(start, counters) { are_in_order(start, counters[first..] + counters[..first]) }
  } by {
    widest_gap_is_outside(counters, first, start)
  }

  counters[first..] + counters[..first]
}

pub data Merged {
  heard: Map<Counter, Heard>,
  order: List<Counter>,  // the counters of `heard`, in sending order
  trusted: List<Frame>,  // the frames that aren't disputed, in that order
  is_guess: Bool,        // whether they span too many frames for that order to be known
}

// Whether `trusted` has a copy of each good frame, and no other: none that's disputed or made up.
pub spec fn are_the_good_ones(trusted: [Frame], copies: [Frame]) -> Bool {
  (every frame in trusted { copies.has(frame) and is_good(copies, frame.counter) })
    and every frame in copies {
      if is_good(copies, frame.counter) { trusted.has(frame) }
    }
}

pub fn merge(copies: [Frame]) -> Merged {
  claim sums_up(result.heard, copies) and lists(result.order, result.heard)
  claim is_sending_order(result.order, copies)
  claim result.is_guess == not fit_in_some_span(copies)
  claim are_the_good_ones(result.trusted, copies)
  claim are_different(result.trusted.map(frame => frame.counter))
  claim is_sending_order(result.trusted.map(frame => frame.counter), copies)

  heard = combine(copies)
  order = in_sending_order(heard.keys())
  proof is_in_sending_order(order, heard, copies)

  trusted = order.filter_map(counter => {
    if heard.get(counter) is some(:agreed(frame)) { some(frame) } else { none }
  })

  spec counters = trusted.map(frame => frame.counter)
  prove counters == order.filter(counter => heard.get(counter) is some(:agreed(_)))
  prove every first: Counter {
    if are_in_order(first, order) { are_in_order(first, counters) }
  }

  is_guess = order.first() is some(first)
    and frames.steps_between(first, order[order.size - 1]) >= frames.max_span
  proof ends_show_the_span(order, heard, copies)

  Merged { heard, order, trusted, is_guess }
}
