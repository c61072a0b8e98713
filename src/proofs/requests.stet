// Why a channel's requests keep rule 5.
part of requests

// Whether the only change since `before` is that the channel's frames have gained these reasons.
pub spec fn Requests.gained(
  self,
  before: Requests,
  channel: Channel,
  more: fn(Counter) -> [Reason],
) -> Bool {
  every other: Channel {
    every counter: Counter {
      @reasons(other, counter)
        == before.reasons(other, counter) + if other == channel { more(counter) } else { [] }
    }
  }
}

// Why a frame between the first and the last that were heard is requested, if it is.
spec fn hole(counter: Counter, heard: Map<Counter, Heard>) -> [Reason] {
  match heard.get(counter) {
    none => [:missing]
    some(:disputed) => [:disputed]
    some(:agreed(_)) => []
  }
}

// The same, if the frame lies within the first `count` of `order`.
spec fn hole_within(
  counter: Counter,
  order: [Counter],
  count: Int,
  heard: Map<Counter, Heard>,
) -> [Reason] {
  if not (0 < count <= order.size) { return [] }
  if place(order[0], counter) <= place(order[0], order[count - 1]) {
    hole(counter, heard)
  } else {
    []
  }
}

// What `add_channel` requests a frame for.
pub spec fn wanted(
  counter: Counter,
  order: [Counter],
  heard: Map<Counter, Heard>,
  cut: CutEnds,
) -> [Reason] {
  first = order.first() else return []
  last = order[order.size - 1]
  if place(first, counter) <= place(first, last) { return hole(counter, heard) }
  if place(counter, first) <= cut.frames_before { return [:before_first] }
  if place(last, counter) <= cut.frames_after { [:after_last] } else { [] }
}

pub proof fn wanted_is_right(
  counter: Counter,
  order: [Counter],
  heard: Map<Counter, Heard>,
  cut: CutEnds,
  copies: [Frame],
) {
  require passes.sums_up(heard, copies)
    and passes.lists(order, heard)
    and passes.is_sending_order(order, copies)

  claim is_right(wanted(counter, order, heard, cut), counter, copies)

  prove every frame in copies { order.has(frame.counter) }

  // The order begins and ends with the earliest and latest frames, wherever the probe began. So
  // the holes that it reaches over are just those with a frame on both sides.
  prove every first: Counter {
    if passes.fit_in_span(first, copies) {
      every frame in copies {
        place(first, order[0]) <= place(first, frame.counter) <= place(first, order[order.size - 1])
      }
    }
  }
}
