// Why a filled stream, cut into frames, is a sound transmission.
part of framing

// Whether the stream takes a whole number of frames, and at most `turn_count`.
spec fn Stream.fits(self, turn_count: Int, link: Link) -> Bool {
  @bytes.size % link.data_size() == 0 and @bytes.size / link.data_size() <= turn_count
}

proof fn filled_is_sound(stream: Stream, turn_count: Int, link: Link, first: Counter) {
  require turn_count <= 8_388_608 and stream.fits(turn_count, link)

  claim stream.as_sent(link, first).is_sound()
  claim stream.as_sent(link, first).frame_count() == stream.bytes.size / link.data_size()
}
