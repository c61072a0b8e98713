// Finds the packets in a run, which is a series of one channel's frames with none missing.
//
// A packet is only ever taken from the bytes of a single run, and a run only accepts the frame that
// comes next. That's why no packet is assembled across a loss.
import ./frames { Counter, Frame }
import ./packets

// Where a frame's pointer leads, and where that frame's data ends, as offsets in its run's bytes.
pub data Foothold { start: Size, frame_end: Size } where start < frame_end

// Where a packet lies in its run's bytes.
pub data Span { start: Size, end: Size } where start + packets.min_size <= end

pub type Run {
  pub readonly bytes: List<u8>,  // the frames' data, end to end
  pub readonly footholds: List<Foothold>,
  pub readonly next_counter: Counter,
}

// Returns an empty run, which will begin with this frame.
fn Run.new(first: Counter) -> Run { Run { bytes: [], footholds: [], next_counter: first } }

fn Run.add(edit self, frame: Frame) {
  proved require frame.counter == @next_counter

  @next_counter = frames.counter_after(frame.counter, 1)
  start = @bytes.size
  match frame.pointer {
    :first_packet(offset) => {
      @bytes.extend(frame.data)
      @footholds.push(Foothold { start: start + offset, frame_end: @bytes.size })
    }
    :no_start => @bytes.extend(frame.data)
    :idle => {}  // It may come in the middle of a packet, which then carries on.
  }
}

// Divides a channel's frames, which are in sending order, at each gap in their counters.
pub fn split(ordered: [Frame]) -> List<Run> {
  var found = List<Run>()
  first = ordered.first() else return found
  var run = Run(first.counter)
  for frame in ordered {
    if frame.counter != run.next_counter { found.push(replace(edit run, Run(frame.counter))) }
    run.add(frame)
  }

  found.push(run)
  found
}

// Returns the whole packets, in order. Each frame is read from its own pointer, so a packet that's
// malformed costs no more than the others that begin in its frame.
pub fn Run.packets(self) -> List<Span> {
  var found = List<Span>()
  for index in 0..@footholds.size { found.append(@packets_from(index)) }
  found
}

// Returns the whole packets that begin in one frame.
fn Run.packets_from(self, index: Size) -> List<Span> {
  require index < @footholds.size

  foothold = @footholds[index]
  next_start = if index + 1 < @footholds.size { @footholds[index + 1].start } else { @bytes.size }
  var found = List<Span>(), start = foothold.start
  while start < foothold.frame_end and packets.header_at(@bytes, start) is :sized(size) {
    end = start + size

    // A packet that leaves its frame has to end where the later pointers say that it does.
    if end > foothold.frame_end and end != next_start { break }
    found.push(Span { start, end })
    start = end
  }

  found
}

// Whether the run opens with the rest of a packet that began before it.
pub fn Run.begins_inside_packet(self) -> Bool {
  if @footholds.first() is some(first) { first.start > 0 } else { not @bytes.is_empty() }
}

// Returns how many more bytes the run's last packet is known to need. It may need more than that,
// if its header is cut short.
pub fn Run.bytes_owed(self) -> Int {
  foothold = @footholds.last() else return 0
  start = @packets_from(@footholds.size - 1).last()?.end else foothold.start
  if start >= foothold.frame_end { return 0 }

  size = match packets.header_at(@bytes, start) {
    :sized(size) => size
    :cut_short => packets.min_size
    :bad_version => return 0
  }

  max(start + size - @bytes.size, 0)
}
