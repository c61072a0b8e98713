// Why the scan of an undamaged recording never loses its place.
part of recordings

// Whether the frames so far are the first that were sent, and the search goes on at the next.
spec fn is_in_step(
  found: [Frame],
  at: Int,
  last_end: Int,
  recording: [u8],
  sent: [Frame],
  link: Link,
) -> Bool {
  found.is_prefix_of(sent)
    and last_end == found.size * link.recorded_size()
    and if found.size < sent.size {
      at == last_end
    } else {
      at > recording.size - link.recorded_size()
    }
}

// Whether the frame that was sent after `count` others stands at `at`, or else the recording ends.
spec fn is_next(count: Int, at: Int, recording: [u8], sent: [Frame], link: Link) -> Bool {
  if sent.get(count) is some(frame) {
    link.spells(recording, at, frame)
      and 0 <= at <= recording.size
      and appears_at(recording[at..], frames.marker, 0)
  } else {
    at >= recording.size
  }
}

proof fn frames_follow(count: Size, recording: [u8], sent: [Frame], link: Link) {
  require link.spells_all(recording, sent)

  claim is_next(count, count * link.recorded_size(), recording, sent, link)
  claim is_next(
    count + 1,
    count * link.recorded_size() + link.recorded_size(),
    recording,
    sent,
    link,
  )
}
