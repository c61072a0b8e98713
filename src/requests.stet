// The list of frames to request again.
import ./frames { Channel, Counter }
import ./passes { Heard }

pub type Reason =
  | missing       // No station has a good copy, though frames on both sides of it were heard.
  | disputed      // Good copies differ.
  | before_first  // The first frame that was heard begins inside a packet.
  | after_last    // The last frame that was heard ends inside a packet.

// The frames from `first` to `last`, with both included. It never runs through the counter's wrap.
pub data Request { channel: Channel, first: Counter, last: Counter, reason: Reason }
  where first <= last

pub type Requests { pub readonly rows: List<Request> }

pub fn Requests.new() -> Requests { Requests { rows: [] } }

// How many frames are known to lie beyond each end of what was heard on a channel.
pub data CutEnds { frames_before: Size = 0, frames_after: Size = 0 }

// Requests what a channel lacks. `order` has the counters of `heard`, in sending order.
pub fn Requests.add_channel(
  edit self,
  channel: Channel,
  order: [Counter],
  heard: Map<Counter, Heard>,
  cut: CutEnds,
) {
  first = order.first() else return
  after_last = frames.counter_after(order[order.size - 1], 1)

  // The counters form a circle, so both ends reach into the same gap, and mustn't overrun it.
  gap = frames.steps_between(after_last, first)
  before_count = min(cut.frames_before, gap)
  @add(channel, frames.counter_after(first, -before_count), before_count, :before_first)
  @add_holes(channel, order, heard)
  @add(channel, after_last, min(cut.frames_after, gap - before_count), :after_last)
}

// Requests each frame from the first in `order` to the last that's missing or disputed.
fn Requests.add_holes(edit self, channel: Channel, order: [Counter], heard: Map<Counter, Heard>) {
  var expected = order.first() else return
  for counter in order {
    @add(channel, expected, frames.steps_between(expected, counter), :missing)
    if heard.get(counter) is some(:disputed) { @add(channel, counter, 1, :disputed) }
    expected = frames.counter_after(counter, 1)
  }
}

fn Requests.add(edit self, channel: Channel, first: Counter, count: Size, reason: Reason) {
  require count <= frames.counter_count

  if count == 0 { return }
  last = first + count - 1
  @add_row(Request { channel, first, last: min(last, frames.counter_count - 1), reason })
  if last >= frames.counter_count {
    @add_row(Request { channel, first: 0, last: last - frames.counter_count, reason })
  }
}

fn Requests.add_row(edit self, row: Request) {
  if edit @rows.last() is some(previous) and row.continues(previous) {
    previous.last = row.last
  } else {
    @rows.push(row)
  }
}

fn Request.continues(self, previous: Request) -> Bool {
  @channel == previous.channel and @reason == previous.reason and @first == previous.last + 1
}

pub fn Requests.frame_count(self, channel: Channel) -> Int {
  var count = 0
  for row in @rows.filter(each => each.channel == channel) {
    count = count.checked_add(row.last - row.first + 1) else panic("a frame is only requested once")
  }

  count
}

pub fn Requests.csv(self) -> Text {
  var text = "channel,first,last,reason\n"
  for row in @rows {
    text.add("{row.channel},{row.first},{row.last},{row.reason.name}\n")
  }

  text
}
