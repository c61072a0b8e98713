// Why a filled stream, cut into frames, is a sound transmission of its packets.
part of framing

// Whether the stream takes a whole number of frames, and at most `turn_count`.
spec fn Stream.fits(self, turn_count: Int, link: Link) -> Bool {
  @bytes.size % link.data_size() == 0 and @bytes.size / link.data_size() <= turn_count
}

proof fn filled_is_sound(stream: Stream, turn_count: Int, link: Link, first: Counter) {
  require turn_count <= 8_388_608 and stream.fits(turn_count, link)

  claim stream.as_sent(link, first).is_sound()
  claim stream.as_sent(link, first).frame_count() == stream.bytes.size / link.data_size()
}

pub proof fn fill_has_no_share(stream: Stream, link: Link, first: Counter, instrument: Instrument) {
  claim share(stream.as_sent(link, first).packets(), instrument)
    == share(stream.packets(), instrument)

  if fill_size(stream.bytes.size, link) is some(size) {
    transmissions.one_more_packet(stream.bytes, stream.starts, packets.idle_bytes(size))
    prove stream.as_sent(link, first).packets() == stream.packets() + [packets.idle_bytes(size)]
    prove share([packets.idle_bytes(size)], instrument) == []
  }
}
