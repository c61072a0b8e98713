// Finds the packets in a run, which is a series of one channel's frames with none missing.
//
// A packet is only ever taken from the bytes of a single run, and a run only accepts the frame that
// comes next. That's why no packet is assembled across a loss.
part proofs/runs, proofs/survivors

import ./frames { Counter, Frame, place }
import ./packets
import ./passes
import ./transmissions { Transmission, end_of, packet_at }

// Where a frame's pointer leads, and where that frame's data ends, as offsets in its run's bytes.
pub data Foothold { start: Size, frame_end: Size } where start < frame_end

// Where a packet lies in its run's bytes.
pub data Span { start: Size, end: Size } where start + packets.min_size <= end

pub type Run {
  pub readonly bytes: List<u8>,  // the frames' data, end to end
  pub readonly footholds: List<Foothold>,
  pub readonly first_counter: Counter,
  pub readonly next_counter: Counter,
}
  claim every foothold in @footholds { foothold.frame_end <= @bytes.size }
  claim every later in 0..@footholds.size {
    every earlier in 0..later { @footholds[earlier].frame_end <= @footholds[later].start }
  }

// Returns an empty run, which will begin with this frame.
fn Run.new(first: Counter) -> Run {
  Run { bytes: [], footholds: [], first_counter: first, next_counter: first }
}

spec fn packet_data(frame: Frame) -> [u8] {
  if frame.pointer is :idle { [] } else { frame.data }
}

fn Run.add(edit self, frame: Frame) {
  proved require frame.counter == @next_counter

  claim @next_counter == (frame.counter + 1) % frames.counter_count
  claim @bytes == old @bytes + packet_data(frame)
  claim if frame.pointer is :first_packet(offset) {
    @footholds
      == old @footholds + [Foothold { start: old @bytes.size + offset, frame_end: @bytes.size }]
  } else {
    @footholds == old @footholds
  }

  claim every sent: Transmission {
    if sent.is_sound() and sent.has(frame) and (old self).is_piece_of(sent) { @is_piece_of(sent) }
  }

  @next_counter = frames.counter_after(frame.counter, 1)
  start = @bytes.size
  match frame.pointer {
    :first_packet(offset) => {
      @bytes.extend(frame.data)
      @footholds.push(Foothold { start: start + offset, frame_end: @bytes.size })
    }
    :no_start => @bytes.extend(frame.data)
    :idle => {}  // It may come in the middle of a packet, which then carries on.
  }
}

// Divides a channel's frames, which are in sending order, at each gap in their counters.
pub fn split(ordered: [Frame]) -> List<Run> {
  // No data is lost, repeated or reordered, and frames that are consecutive aren't parted.
  claim result.flat_map(run => run.bytes) == ordered.flat_map(frame => packet_data(frame))
  claim every i in 1..result.size { result[i].first_counter != result[i - 1].next_counter }

  // Frames that were sent make runs that are true to what was sent.
  claim every sent: Transmission {
    if are_from(ordered, sent) { are_pieces(result, ordered, sent) }
  }

  claim every sent: Transmission {
    if are_from(ordered, sent) {
      every run in result { run.is_true_to(run.starts_in(sent)) }
    }
  } by {
    prove every run in result { run.is_true_to(run.starts_in(sent)) } by {
      piece_is_true(run, sent)
    }
  }

  var found = List<Run>()
  first = ordered.first() else return found
  var run = Run(first.counter)
  for index, frame in ordered {
    invariant found.flat_map(each => each.bytes) + run.bytes
      == ordered[..index].flat_map(each => packet_data(each))
    invariant if index == 0 {
      found.is_empty() and run == Run(first.counter)
    } else {
      place(ordered[index - 1].counter, run.next_counter) == 1
    }

    invariant every sent: Transmission {
      if are_from(ordered, sent) { are_pieces(found + [run], ordered[..index], sent) }
    }

    if frame.counter != run.next_counter { found.push(replace(edit run, Run(frame.counter))) }
    run.add(frame)
  }

  found.push(run)
  found
}

// Where a stream's packets begin, as seen from a run whose first byte is at `origin` in it.
spec data Starts { in_stream: List<Int>, origin: Int }

spec fn Starts.has(self, at: Int) -> Bool { @in_stream.has(@origin + at) }

// Whether the run is a true piece of a stream whose packets begin at `starts`: its headers give the
// distance from each start to the next, and its pointers lead to each frame's first start.
spec fn Run.is_true_to(self, starts: Starts) -> Bool {
  (every foothold in @footholds { starts.has(foothold.start) }) and every start in 0..@bytes.size {
    if starts.has(start) {
      @header_is_true_to(starts, start)
        and any foothold in @footholds { foothold.start <= start < foothold.frame_end }
    }
  }
}

spec fn Run.header_is_true_to(self, starts: Starts, start: Size) -> Bool {
  match packets.header_at(@bytes, start) {
    :sized(size) => starts.has(start + size)
      and every at in start + 1..start + size { not starts.has(at) }
    :cut_short => every at in start + 1..@bytes.size { not starts.has(at) }
    :bad_version => false
  }
}

// Whether a header stands at `start`, with all of its packet's data after it.
spec fn Run.has_whole_packet(self, start: Size) -> Bool {
  packets.header_at(@bytes, start) is :sized(size) and start + size <= @bytes.size
}

spec fn Run.is_packet(self, span: Span) -> Bool {
  span.end <= @bytes.size
    and packets.header_at(@bytes, span.start) is :sized(size)
    and span.start + size == span.end
}

spec fn are_in_order(spans: [Span]) -> Bool {
  every later in 0..spans.size {
    every earlier in 0..later { spans[earlier].end <= spans[later].start }
  }
}

// Returns the whole packets, in order. Each frame is read from its own pointer, so a packet that's
// malformed costs no more than the others that begin in its frame.
pub fn Run.packets(self) -> List<Span> {
  // Whatever the frames hold, each is a whole packet inside the run, and no byte is used twice.
  claim every span in result { @is_packet(span) }
  claim are_in_order(result)

  // If the frames hold what was sent, these are exactly the packets that lie wholly in them.
  claim every starts: Starts {
    if @is_true_to(starts) {
      every span in result { starts.has(span.start) }
    }
  }

  claim every starts: Starts {
    if @is_true_to(starts) {
      every start in 0..@bytes.size {
        if starts.has(start) and @has_whole_packet(start) {
          any span in result { span.start == start }
        }
      }
    }
  }

  var found = List<Span>()
  for index in 0..@footholds.size {
    invariant every span in found { @is_packet(span) and span.end <= @start_of(index) }

    invariant every starts: Starts {
      if @is_true_to(starts) { @has_all(found, starts, 0, @start_of(index)) }
    }

    found.append(@packets_from(index))
  }

  found
}

pub spec fn Run.bytes_at(self, span: Span) -> [u8] {
  if span.end <= @bytes.size { @bytes[span.start..span.end] } else { [] }
}

// Each packet that's found in the runs, in order.
pub spec fn packets_in(found: [Run]) -> [List<u8>] {
  found.flat_map(run => run.packets().map(span => run.bytes_at(span)))
}

spec fn Run.has_all(self, spans: [Span], starts: Starts, from: Size, to: Size) -> Bool {
  every start in from..to {
    if starts.has(start) and @has_whole_packet(start) {
      any span in spans { span.start == start }
    }
  }
}

// Where a foothold starts, or the end of the run if there are no more.
fn Run.start_of(self, index: Size) -> Size {
  if index < @footholds.size { @footholds[index].start } else { @bytes.size }
}

// Returns the whole packets that begin in one frame.
fn Run.packets_from(self, index: Size) -> List<Span> {
  require index < @footholds.size

  claim every span in result {
    @is_packet(span) and @start_of(index) <= span.start and span.end <= @start_of(index + 1)
  }

  claim are_in_order(result)
  claim every starts: Starts {
    if @is_true_to(starts) {
      every span in result { starts.has(span.start) }
    }
  }

  claim every starts: Starts {
    if @is_true_to(starts) {
      @has_all(result, starts, @start_of(index), @start_of(index + 1))
    }
  }

  foothold = @footholds[index]
  next_start = @start_of(index + 1)
  var found = List<Span>(), start = foothold.start
  while start < foothold.frame_end and packets.header_at(@bytes, start) is :sized(size) {
    invariant every starts: Starts {
      if @is_true_to(starts) {
        starts.has(start) and every span in found { starts.has(span.start) }
      }
    }

    invariant every starts: Starts {
      if @is_true_to(starts) { @has_all(found, starts, foothold.start, start) }
    }

    end = start + size

    // A packet that leaves its frame has to end where the later pointers say that it does.
    if end > foothold.frame_end and end != next_start { break }
    found.push(Span { start, end })
    start = end
  }

  found
}

// Whether the run opens with the rest of a packet that began before it.
pub fn Run.begins_inside_packet(self) -> Bool {
  if @footholds.first() is some(first) { first.start > 0 } else { not @bytes.is_empty() }
}

// Returns how many more bytes the run's last packet is known to need. It may need more than that,
// if its header is cut short.
pub fn Run.bytes_owed(self) -> Int {
  foothold = @footholds.last() else return 0
  start = @packets_from(@footholds.size - 1).last()?.end else foothold.start
  if start >= foothold.frame_end { return 0 }

  size = match packets.header_at(@bytes, start) {
    :sized(size) => size
    :cut_short => packets.min_size
    :bad_version => return 0
  }

  max(start + size - @bytes.size, 0)
}
