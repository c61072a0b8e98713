// What a probe sent on one channel. No code uses this: it's what the claims compare `build` and
// `extract` with, so it's written from the formats, and calls none of their code.
import ./frames { Counter, Frame, place }
import ./passes

pub spec data Transmission {
  bytes: List<u8>,  // the packets, end to end
  starts: List<Int>,  // where each packet begins
  first: Counter,  // the first frame's counter
  cuts: List<Int>,  // where each frame begins, and the last ends. One of idle data takes no bytes.
}

// Where the packet at `start` ends, by its header.
pub spec fn end_of(bytes: [u8], start: Int) -> Int {
  if not (0 <= start <= bytes.size - 6) { return start + 7 }
  start + 7 + Int(bytes[start + 4]) * 256 + bytes[start + 5]
}

// Whether the bytes are whole packets, which begin at just these places.
pub spec fn are_packets(bytes: [u8], starts: [Int]) -> Bool {
  (starts.first() else bytes.size) == 0 and every index, start in starts {
    0 <= start
      and end_of(bytes, start) == (starts.get(index + 1) else bytes.size)
      and end_of(bytes, start) <= bytes.size
      and bytes[start] < 32
      and every later in index + 1..starts.size { end_of(bytes, start) <= starts[later] }
  }
}

pub spec fn Transmission.frame_count(self) -> Int { @cuts.size - 1 }

pub spec fn Transmission.cut(self, index: Int) -> Int { @cuts.get(index) else @bytes.size }

// Whether it's whole packets, cut into no more frames than the counter can keep in order.
pub spec fn Transmission.is_sound(self) -> Bool {
  are_packets(@bytes, @starts)
    and 0 <= @frame_count() <= 8_388_608
    and @cuts[0] == 0
    and @cuts[@frame_count()] == @bytes.size
    and every later in 0..@cuts.size {
      every earlier in 0..later { @cuts[earlier] <= @cuts[later] }
    }
}

// Whether the frame is one of those that were sent: its counter is, its data is that part of the
// bytes, and its pointer leads to the first packet that begins there.
pub spec fn Transmission.has(self, frame: Frame) -> Bool {
  index = place(@first, frame.counter)
  (from, to) = (@cut(index), @cut(index + 1))
  if not (index < @frame_count() and 0 <= from <= to <= @bytes.size) { return false }
  match frame.pointer {
    :first_packet(offset) => frame.data == @bytes[from..to]
      and @starts.has(from + offset)
      and not any start in @starts { from <= start < from + offset }
    :no_start => frame.data == @bytes[from..to] and not any start in @starts { from <= start < to }
    :idle => from == to
  }
}

// Whether the stations' copies could have come from this transmission, however many were lost or
// repeated. A disputed frame's copies may hold anything.
pub spec fn Transmission.explains(self, copies: [Frame]) -> Bool {
  @is_sound()
    and passes.fit_in_span(@first, copies)
    and every frame in copies { passes.is_disputed(copies, frame.counter) or @has(frame) }
}

pub spec fn Transmission.frame_is_good(self, index: Int, copies: [Frame]) -> Bool {
  any frame in copies {
    place(@first, frame.counter) == index and passes.is_good(copies, frame.counter)
  }
}

// Whether each frame is good, from the one with the packet's first byte to the one with its last.
pub spec fn Transmission.survives(self, start: Int, copies: [Frame]) -> Bool {
  every index in 0..@frame_count() {
    if start < @cut(index + 1) and @cut(index) < end_of(@bytes, start) {
      @frame_is_good(index, copies)
    }
  }
}

pub spec fn packet_at(bytes: [u8], start: Int) -> [u8] {
  end = end_of(bytes, start)
  if 0 <= start <= end <= bytes.size { bytes[start..end] } else { [] }
}

pub spec fn Transmission.packets(self) -> [List<u8>] {
  @starts.map(start => packet_at(@bytes, start))
}

// The packets that lie wholly in good frames, in the order in which they were sent.
pub spec fn Transmission.survivors(self, copies: [Frame]) -> [List<u8>] {
  @starts.filter(start => @survives(start, copies)).map(start => packet_at(@bytes, start))
}
