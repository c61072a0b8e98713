// CCSDS AOS transfer frames, each behind the marker that a receiver finds it by.
//
//   4 bytes  the marker, which doesn't count toward the frame's size
//   2 bits   version, which is 1
//   8 bits   the spacecraft
//   6 bits   the channel, or all ones for an idle frame
//   24 bits  the channel's counter
//   8 bits   signaling, which is written as 0 and ignored
//   5 bits   spare
//   11 bits  the pointer
//   the rest the next piece of the channel's packets
//   2 bytes  the CRC-16 of all but the marker
part proofs/frames

import crc

pub const marker: [u8] = [0x1a, 0xcf, 0xfc, 0x1d]
pub const idle_channel = 63
pub const counter_count = 1 << 24

// The counter wraps, so it only tells the order of frames that lie within half of its range.
pub const max_span = counter_count / 2

const version = 1
const header_size = 8
const checksum_size = 2
const no_start_code = 0x7ff
const idle_code = 0x7fe
const ccitt = crc.HighCrc.of(0x1021, 16)

pub type Channel = Int where 0 <= it <= idle_channel
pub type Counter = Int where 0 <= it < counter_count
pub type Spacecraft = Int where 0 <= it <= 255

// The smallest has one byte of data, and the largest is the most that the standard allows.
pub type FrameSize = Int where 11 <= it <= 2048

// What the probe and the ground have agreed on.
pub data Link { spacecraft: Spacecraft, frame_size: FrameSize }

pub fn Link.data_size(self) -> Size { @frame_size - header_size - checksum_size }

// The bytes that a frame takes in a recording.
pub fn Link.recorded_size(self) -> Size { marker.size + @frame_size }

pub type Pointer =
  | first_packet(Size)  // The offset in the data of the first packet that begins there.
  | no_start            // All of the data continues an earlier packet.
  | idle                // The data is fill, and no part of any packet.

pub data Frame { channel: Channel, counter: Counter, pointer: Pointer, data: [u8] }
  where if pointer is :first_packet(offset) { offset < data.size } else { true }

// How many frames after `first` a counter comes, as it goes through its wrap. Claims say in these
// terms which frame is earlier.
pub spec fn place(first: Counter, counter: Counter) -> Int {
  if counter >= first { counter - first } else { counter - first + 16_777_216 }
}

// Returns the counter of the frame that's `steps` later, or earlier if that's negative.
pub fn counter_after(counter: Counter, steps: Int) -> Counter {
  require -counter_count <= steps <= counter_count

  claim if 0 <= steps < counter_count { place(counter, result) == steps }

  (counter + steps).floor_mod(counter_count)
}

// Returns how many steps forward lead from one counter to another.
pub fn steps_between(from: Counter, to: Counter) -> Size {
  claim result == place(from, to)

  (to - from).floor_mod(counter_count)
}

fn checksum(bytes: [u8]) -> u16 { u16.wrap(ccitt.update_raw(0xffff, bytes)) }

// Whether a good frame with these contents has its marker at `at`, by the layout above.
pub spec fn Link.spells(self, recording: [u8], at: Int, frame: Frame) -> Bool {
  opaque
  0 <= at <= recording.size - 4 - @frame_size
    and @is_layout(recording[at..at + 4 + @frame_size], frame)
}

// Whether the recording is just these frames, end to end.
pub spec fn Link.spells_all(self, recording: [u8], sent: [Frame]) -> Bool {
  recording.size == sent.size * (4 + @frame_size)
    and every index, frame in sent { @spells(recording, index * (4 + @frame_size), frame) }
}

spec fn Link.is_layout(self, bytes: [u8], frame: Frame) -> Bool {
  if bytes.size != 4 + @frame_size { return false }
  end = bytes.size - 2
  bytes[..4] == [0x1a, 0xcf, 0xfc, 0x1d]
    and Int(bytes[4]) * 256 + bytes[5] == 16_384 + @spacecraft * 64 + frame.channel
    and Int(bytes[6]) * 65_536 + Int(bytes[7]) * 256 + bytes[8] == frame.counter
    and Int(bytes[10]) % 8 * 256 + bytes[11] == code_of(frame.pointer)
    and bytes[12..end] == frame.data
    and Int(bytes[end]) * 256 + bytes[end + 1] == checksum(bytes[4..end])
}

spec fn code_of(pointer: Pointer) -> Int {
  match pointer {
    :first_packet(offset) => offset
    :no_start => 2047
    :idle => 2046
  }
}

// Appends the marker and the frame.
pub fn Link.write(self, frame: Frame, edit recording: List<u8>) {
  require frame.data.size == @data_size()

  claim recording.size == old recording.size + @recorded_size()
    and (old recording).is_prefix_of(recording)
  claim @spells(recording, old recording.size, frame)

  // `spells` ignores the signaling and the spare bits, as a reader does, but they're written as 0.
  claim recording[old recording.size + 9] == 0 and recording[old recording.size + 10] < 8

  recording.extend(marker)
  start = recording.size
  prove (version << 14 | @spacecraft << 6 | frame.channel)
    == 16_384 + @spacecraft * 64 + frame.channel by bits
  recording.put_be16(u16(version << 14 | @spacecraft << 6 | frame.channel))
  recording.put_be32(u32(frame.counter << 8))
  recording.put_be16(match frame.pointer {
    :first_packet(offset) => u16(offset)
    :no_start => no_start_code
    :idle => idle_code
  })

  recording.extend(frame.data)
  recording.put_be16(checksum(recording[start..]))
}

// Returns the frame whose marker is at the start of `bytes`, if it's a good one: whole, from this
// spacecraft, and with the right checksum and a pointer that's possible.
pub fn Link.read(self, bytes: [u8]) -> Frame? {
  claim if result is some(frame) { @spells(bytes, 0, frame) }
  claim every frame: Frame {
    if @spells(bytes, 0, frame) { result == frame }
  }

  if not bytes.starts_with(marker) { return none }
  frame = try bytes.slice(marker.size, @recorded_size())
  identifier = Int(frame.load_be16(0))
  if identifier >> 14 != version or (identifier >> 6) & 0xff != @spacecraft { return none }

  data_end = @frame_size - checksum_size
  if checksum(frame[..data_end]) != frame.load_be16(data_end) { return none }

  pointer: Pointer = match Int(frame.load_be16(6) & 0x7ff) {
    frames.no_start_code => :no_start
    frames.idle_code => :idle
    offset if offset < @data_size() => :first_packet(offset)
    else => return none
  }

  Frame {
    channel: identifier & 0x3f,
    counter: Int(frame.load_be32(2) >> 8),
    pointer,
    data: frame[header_size..data_end],
  }
}
