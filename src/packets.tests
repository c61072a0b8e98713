import ./samples { packet }

test "a header gives the packet's size" {
  expect header_at([0x00, 0x2a, 0xc0, 0x00, 0x00, 0x00], 0) == :sized(7)
  expect header_at([9, 0x1f, 0xff, 0xff, 0xff, 0xff, 0xff], 1) == :sized(65_542)
  expect header_at([0x00, 0x2a, 0xc0, 0x00, 0x00], 0) == :cut_short
  expect header_at([0x20, 0x2a, 0xc0, 0x00, 0x00, 0x00], 0) == :bad_version
}

test "the flags are no part of the instrument" {
  expect instrument_of(packet(0x1800 + 42, "a")) == 42
  expect instrument_of(packet(2046, "a")) == 2046
  expect instrument_of(packet(0x1800 + 2047, "a")) is none
}

expect idle(8) == [0x07, 0xff, 0xc0, 0x00, 0x00, 0x01, 0x55, 0x55]

test "a file is split into its packets" {
  first = packet(1, "abc")
  second = packet(2, "d")
  file = first + second
  expect split(file) == [first[..], second[..]]
  expect split([]).is_empty()
}

test "a file that isn't whole packets is refused" {
  file = packet(1, "abc") + packet(2, "d")
  expect split(file[..each(10..16)]) fails :cut_short(9)
  expect split(concat([file, "not a packet"])) fails :bad_version(16)
}
