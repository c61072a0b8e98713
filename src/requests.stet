// The list of frames to request again.
part proofs/requests

import ./frames { Channel, Counter, Frame, place }
import ./passes { Heard }

pub type Reason =
  | missing       // No station has a good copy, though frames on both sides of it were heard.
  | disputed      // Good copies differ.
  | before_first  // The first frame that was heard begins inside a packet.
  | after_last    // The last frame that was heard ends inside a packet.

// The frames from `first` to `last`, with both included. It never runs through the counter's wrap.
pub data Request { channel: Channel, first: Counter, last: Counter, reason: Reason }
  where first <= last

pub type Requests { pub readonly rows: List<Request> }

pub fn Requests.new() -> Requests { Requests { rows: [] } }

spec fn Request.reasons(self, channel: Channel, counter: Counter) -> [Reason] {
  if @channel == channel and @first <= counter <= @last { [@reason] } else { [] }
}

// The reason of each row that asks for this frame.
pub spec fn Requests.reasons(self, channel: Channel, counter: Counter) -> [Reason] {
  @rows.flat_map(row => row.reasons(channel, counter))
}

// Rule 5 for one frame, given the reasons that it's requested for, and its channel's good copies.
pub spec fn is_right(reasons: [Reason], counter: Counter, copies: [Frame]) -> Bool {
  if passes.is_good(copies, counter) { return reasons == [] }
  if passes.is_disputed(copies, counter) { return reasons == [:disputed] }
  reasons.size <= 1 and reasons != [:disputed] and every first: Counter {
    if passes.fit_in_span(first, copies) {
      (reasons == [:missing]) == lies_between(counter, first, copies)
    }
  }
}

pub spec fn Requests.are_right(self, channel: Channel, copies: [Frame]) -> Bool {
  every counter: Counter { is_right(@reasons(channel, counter), counter, copies) }
}

// Whether frames were heard on both sides of this one, if the probe began at `first`.
spec fn lies_between(counter: Counter, first: Counter, copies: [Frame]) -> Bool {
  (any earlier in copies { place(first, earlier.counter) < place(first, counter) })
    and any later in copies { place(first, counter) < place(first, later.counter) }
}

// How many frames are known to lie beyond each end of what was heard on a channel.
pub data CutEnds { frames_before: Size = 0, frames_after: Size = 0 }

// Requests what a channel lacks. `order` has the counters of `heard`, in sending order.
pub fn Requests.add_channel(
  edit self,
  channel: Channel,
  order: [Counter],
  heard: Map<Counter, Heard>,
  cut: CutEnds,
) {
  proved require passes.lists(order, heard)

  claim @gained(old self, channel, counter => wanted(counter, order, heard, cut))

  first = order.first() else return
  after_last = frames.counter_after(order[order.size - 1], 1)

  // The counters form a circle, so both ends reach into the same gap, and mustn't overrun it.
  gap = frames.steps_between(after_last, first)
  before_count = min(cut.frames_before, gap)
  @add(channel, frames.counter_after(first, -before_count), before_count, :before_first)
  @add_holes(channel, order, heard)
  @add(channel, after_last, min(cut.frames_after, gap - before_count), :after_last)
}

// Requests each frame from the first in `order` to the last that's missing or disputed.
fn Requests.add_holes(edit self, channel: Channel, order: [Counter], heard: Map<Counter, Heard>) {
  proved require order.size > 0 and passes.lists(order, heard)

  claim @gained(old self, channel, counter => hole_within(counter, order, order.size, heard))

  var expected = order[0]
  for index, counter in order {
    invariant if index == 0 { expected == order[0] } else { place(order[index - 1], expected) == 1 }
    invariant @gained(old self, channel, each => hole_within(each, order, index, heard))

    prove every each: Counter {
      if place(expected, each) < place(expected, counter) { not heard.has(each) }
    }

    @add(channel, expected, frames.steps_between(expected, counter), :missing)
    if heard.get(counter) is some(:disputed) { @add(channel, counter, 1, :disputed) }
    expected = frames.counter_after(counter, 1)
  }
}

fn Requests.add(edit self, channel: Channel, first: Counter, count: Size, reason: Reason) {
  require count <= frames.counter_count

  claim @gained(old self, channel, counter => if place(first, counter) < count {
    [reason]
  } else {
    []
  })

  if count == 0 { return }
  last = first + count - 1
  @add_row(Request { channel, first, last: min(last, frames.counter_count - 1), reason })
  if last >= frames.counter_count {
    @add_row(Request { channel, first: 0, last: last - frames.counter_count, reason })
  }
}

fn Requests.add_row(edit self, row: Request) {
  claim @gained(old self, row.channel, counter => row.reasons(row.channel, counter))

  if edit @rows.last() is some(previous) and row.continues(previous) {
    previous.last = row.last
  } else {
    @rows.push(row)
  }
}

fn Request.continues(self, previous: Request) -> Bool {
  @channel == previous.channel and @reason == previous.reason and @first == previous.last + 1
}

pub fn Requests.frame_count(self, channel: Channel) -> Int {
  var count = 0
  for row in @rows.filter(each => each.channel == channel) {
    count = count.checked_add(row.last - row.first + 1) else panic("a frame is only requested once")
  }

  count
}

pub fn Requests.csv(self) -> Text {
  var text = "channel,first,last,reason\n"
  for row in @rows {
    text.add("{row.channel},{row.first},{row.last},{row.reason.name}\n")
  }

  text
}
