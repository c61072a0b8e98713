import ./samples

expect sequence[..8] == [0xff, 0x48, 0x0e, 0xc0, 0x9a, 0x0d, 0x70, 0xbc]
expect sequence[255..] == sequence[..2048 - 255]

test "the sequence is the polynomial's, to the end of the largest frame" {
  expect samples.bits_of(sequence) == samples.sequence_bits(8 * 2048)
}

test "the sequence restarts after each marker, and covers the checksum" {
  link = Link { spacecraft: 1, frame_size: each(11, 255, 256, 2048) }
  var recording = concat([frames.marker, List.filled(link.frame_size, u8(0))]).repeat(3)
  randomize(edit recording, link)
  expect recording == concat([frames.marker, sequence[..link.frame_size]]).repeat(3)
}
