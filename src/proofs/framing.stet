// Why a filled stream, cut into frames, is a sound transmission of its packets.
part of framing

// Whether the stream takes a whole number of frames, and at most `turn_count`.
spec fn Stream.fits(self, turn_count: Int, link: Link) -> Bool {
  @bytes.size % link.data_size() == 0 and @bytes.size / link.data_size() <= turn_count
}

pub proof fn fill_has_no_share(stream: Stream, link: Link, first: Counter, instrument: Instrument) {
  claim share(stream.as_sent(link, first).packets(), instrument)
    == share(stream.packets(), instrument)

  if fill_size(stream.bytes.size, link) is some(size) {
    prove stream.as_sent(link, first).packets() == stream.packets() + [packets.idle_bytes(size)]
  }
}
