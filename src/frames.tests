import random

const link = Link { spacecraft: 0xab, frame_size: 13 }

fn written(frame: Frame) -> List<u8> {
  var recording = List<u8>()
  link.write(frame, edit recording)
  recording
}

fn sample() -> Frame {
  Frame { channel: 5, counter: 0x01_0203, pointer: :first_packet(1), data: "abc" }
}

// The sample with one byte changed, and the checksum made right again.
fn resealed(at: Size, byte: u8) -> List<u8> {
  var recording = written(sample())
  recording[at] = byte
  recording.store_be16(15, checksum(recording[4..15]))
  recording
}

// This is the catalog's check value for CRC-16/IBM-3740, which CCSDS uses.
expect checksum("123456789") == 0x29b1

// The standard's shift register, a bit at a time.
fn slow_checksum(bytes: [u8]) -> Int {
  var register = 0xffff
  for byte in bytes {
    for bit in reverse 0..8 {
      is_set = (register >> 15) != ((Int(byte) >> bit) & 1)
      register = ((register << 1) & 0xffff) ^ (if is_set { 0x1021 } else { 0 })
    }
  }

  register
}

test "the checksum is the standard's at every frame size" {
  var rng = random.new(1)
  for size in 11..=2048 {
    bytes = rng.bytes(size - checksum_size)
    expect checksum(bytes) == slow_checksum(bytes)
  }
}

test "the format, worked by hand" {
  expect written(sample())[..15]
    == [0x1a, 0xcf, 0xfc, 0x1d, 0x6a, 0xc5, 1, 2, 3, 0, 0, 1, 'a', 'b', 'c']
  expect written(sample())[15..] == [0x3b, 0xa6]
  expect written(Frame { ..sample(), pointer: :no_start })[10..12] == [0x07, 0xff]
  expect written(Frame { ..sample(), pointer: :idle })[10..12] == [0x07, 0xfe]
}

test "reading undoes writing" (channel: Channel, counter: Counter, data: [u8; 3]) {
  pointer = each(Pointer.first_packet(0), :first_packet(2), :no_start, :idle)
  frame = Frame { channel, counter, pointer, data }
  expect link.read(written(frame)) == frame
}

test "a frame with any bit flipped isn't good" {
  for bit in 0..link.recorded_size() * 8 {
    var recording = written(sample())
    recording[bit / 8] ^= u8(1) << (bit % 8)
    expect link.read(recording) is none
  }
}

test "a frame that's cut short isn't good" {
  expect link.read(written(sample())[..each(0..17)]) is none
}

test "a right checksum isn't enough" {
  expect link.read(resealed(4, 0x2a)) is none  // another version
  expect link.read(resealed(5, 0x85)) is none  // another spacecraft
  expect link.read(resealed(11, 3)) is none    // a pointer past the data
}

test "the replay flag and the spare bits are ignored" {
  expect link.read(resealed(9, 0x80)) == sample()
  expect link.read(resealed(10, 0xf8)) == sample()
}

test counter_after {
  5, 1         => 6
  0xff_ffff, 1 => 0
  0, -1        => 0xff_ffff
}

test steps_between {
  5, 5         => 0
  5, 8         => 3
  0xff_fffe, 1 => 3
}
