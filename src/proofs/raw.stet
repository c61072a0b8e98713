// Why a frame can only be heard in one way, and why an undamaged recording never loses its place.
part of raw

spec fn is_any_marker(word: u32) -> Bool { is_marker(word, false) or is_marker(word, true) }

spec fn is_marked(raw: [u8], at: Int) -> Bool {
  0 <= at <= 8 * raw.size - 32 and is_any_marker(bits.word(raw, at))
}

proof fn frames_are_marked(raw: [u8], at: Int, frame: Frame, link: Link) {
  about holds
  claim if holds(raw, at, frame, link) {
    is_marked(raw, at) and at + 8 * link.recorded_size() <= 8 * raw.size
  }
}

// The marker differs from itself in at least seven bits when it's shifted by up to 16, either way
// up. So two markers can't be that close, even if each has three wrong bits.
proof fn markers_are_apart(raw: [u8], later: Int) {
  claim every earlier in later - 16..later {
    not (is_marked(raw, earlier) and is_marked(raw, later))
  } by {
    if earlier >= 0 {
      bits.words_overlap(raw, earlier, later - earlier)
      marker_is_unlike_itself(bits.word(raw, earlier), bits.word(raw, later), later - earlier)
    }
  }
}

proof fn marker_is_unlike_itself(earlier: u32, later: u32, distance: Int) {
  require 1 <= distance <= 16 and (earlier <<% distance) >> distance == later >> distance

  claim not (is_any_marker(earlier) and is_any_marker(later))

  parts_are_close(earlier, distance)
  parts_are_close(later, distance)
  parts_differ(later >> distance, distance)
}

spec fn ends_marker(part: u32, distance: Int) -> Bool {
  1 <= distance <= 16
    and ((part ^ ((u32(0x1acf_fc1d) <<% distance) >> distance)).count_ones() <= 3
      or (part ^ ((u32(0xe530_03e2) <<% distance) >> distance)).count_ones() <= 3)
}

spec fn begins_marker(part: u32, distance: Int) -> Bool {
  1 <= distance <= 16
    and ((part ^ (u32(0x1acf_fc1d) >> distance)).count_ones() <= 3
      or (part ^ (u32(0xe530_03e2) >> distance)).count_ones() <= 3)
}

proof fn parts_are_close(word: u32, distance: Int) {
  require 1 <= distance <= 16

  claim if is_any_marker(word) { ends_marker((word <<% distance) >> distance, distance) } by bits
  claim if is_any_marker(word) { begins_marker(word >> distance, distance) } by bits
}

proof fn parts_differ(part: u32, distance: Int) {
  claim not (ends_marker(part, distance) and begins_marker(part, distance)) by bits
}

// Whether a frame's first byte has version 1, if it was heard this way.
spec fn shows_version(heard: u8, is_inverted: Bool, is_randomized: Bool) -> Bool {
  64
    <= (heard ^ (if is_inverted { 0xff } else { 0 }) ^ (if is_randomized { 0xff } else { 0 }))
    < 128
}

// Whether the marker at `start` fits this way, and it and the version fit no other.
spec fn is_only_way(way: Way?, raw: [u8], start: Int) -> Bool {
  (if way is some(only) { is_marker(bits.word(raw, start), only.is_inverted) })
    and every is_inverted: Bool {
      every is_randomized: Bool {
        if is_marker(bits.word(raw, start), is_inverted)
            and shows_version(bits.byte(raw, start + 32), is_inverted, is_randomized) {
          way is some(only)
            and only.is_inverted == is_inverted
            and only.is_randomized == is_randomized
        }
      }
    }
}

proof fn version_shows_way(heard: u8) {
  claim shows_version(heard, false, false) == (heard >> 6 == 1) by bits
  claim shows_version(heard, false, true) == (heard >> 6 == 2) by bits
  claim shows_version(heard, true, false) == ((~heard) >> 6 == 1) by bits
  claim shows_version(heard, true, true) == ((~heard) >> 6 == 2) by bits
}

proof fn version_is_right(
  raw: [u8],
  at: Int,
  is_inverted: Bool,
  is_randomized: Bool,
  frame: Frame,
  link: Link,
) {
  claim if link.spells(as_sent(raw, at, is_inverted, is_randomized, link), 0, frame) {
    shows_version(bits.byte(raw, at + 32), is_inverted, is_randomized)
  }
}

proof fn is_heard_one_way(raw: [u8], start: Size, way: Way?, link: Link) {
  require start + 8 * link.recorded_size() <= 8 * raw.size and is_only_way(way, raw, start)

  claim every frame: Frame {
    holds(raw, start, frame, link)
      == (way is some(only)
        and link.spells(as_sent(raw, start, only.is_inverted, only.is_randomized, link), 0, frame))
  } by {
    version_is_right(raw, start, false, false, frame, link)
    version_is_right(raw, start, false, true, frame, link)
    version_is_right(raw, start, true, false, frame, link)
    version_is_right(raw, start, true, true, frame, link)
  }
}

// Whether the frames so far are the first that were sent, and the search won't pass the next.
spec fn is_in_step(found: [Frame], at: Int, lead: Int, sent: [Frame], link: Link) -> Bool {
  next = lead + found.size * (8 * link.recorded_size())
  found.is_prefix_of(sent)
    and if found.size == 0 {
      at == 0
    } else if found.size < sent.size {
      at == next
    } else {
      at > next - 8 * link.recorded_size()
    }
}

// Whether the frame that was sent after `count` others stands at `at`, with any next one after it.
spec fn is_next(count: Int, at: Int, raw: [u8], sent: [Frame], link: Link) -> Bool {
  sent.get(count) is some(frame)
    and holds(raw, at, frame, link)
    and (count + 1 == sent.size or is_marked(raw, at + 8 * link.recorded_size()))
}

proof fn frames_follow(count: Int, raw: [u8], lead: Int, sent: [Frame], link: Link) {
  require count >= 0 and is_undamaged(raw, lead, sent, link)

  claim if count < sent.size {
    is_next(count, lead + count * (8 * link.recorded_size()), raw, sent, link)
  }

  if count + 1 < sent.size {
    prove holds(raw, lead + (count + 1) * (8 * link.recorded_size()), sent[count + 1], link)
  }
}

proof fn next_marker_is_next_frame(
  found: [Frame],
  at: Int,
  start: Int,
  raw: [u8],
  lead: Int,
  sent: [Frame],
  link: Link,
) {
  require is_undamaged(raw, lead, sent, link) and is_in_step(found, at, lead, sent, link)
  require at <= start <= 8 * raw.size - 8 * link.recorded_size() and is_marked(raw, start)
  require every before in at..start { not is_marked(raw, before) }

  claim start == lead + found.size * (8 * link.recorded_size())
    and is_next(found.size, start, raw, sent, link)

  frames_follow(found.size, raw, lead, sent, link)
  if found.size > 0 { frames_follow(found.size - 1, raw, lead, sent, link) }
  markers_are_apart(raw, lead)
  markers_are_apart(raw, start)
}

// A recording that's whole frames is an undamaged raw one, and so is its randomized copy.
pub proof fn clean_is_undamaged(raw: [u8], clean: [u8], sent: [Frame], link: Link) {
  require link.spells_all(clean, sent)
  require raw == clean or randomizer.is_randomized(raw, clean, link)

  claim is_undamaged(raw, 0, sent, link)

  prove every index, frame in sent {
    holds(raw, index * (8 * link.recorded_size()), frame, link)
  } by {
    start = index * link.recorded_size()
    clean_frame_is_held(raw, clean, start, raw != clean, frame, link)
  }
}

proof fn clean_frame_is_held(
  raw: [u8],
  clean: [u8],
  start: Int,
  is_randomized: Bool,
  frame: Frame,
  link: Link,
) {
  require link.spells(clean, start, frame) and raw.size == clean.size
  require 0 <= start <= clean.size - link.recorded_size()
  require every offset in 0..link.recorded_size() {
    raw[start + offset]
      == clean[start + offset] ^ (if is_randomized { randomizer.mask(offset) } else { 0 })
  }

  claim holds(raw, 8 * start, frame, link)

  bits.aligned_word(raw, start)
  prove every offset in 0..4 { raw[start + offset] == frames.marker[offset] }
  prove raw[start] == 0x1a
    and raw[start + 1] == 0xcf
    and raw[start + 2] == 0xfc
    and raw[start + 3] == 0x1d
  prove bits.word(raw, 8 * start) == 0x1acf_fc1d
  restored = as_sent(raw, 8 * start, false, is_randomized, link)
  prove every offset in 0..link.frame_size {
    restored[4 + offset] == clean[start + 4 + offset]
  } by {
    bits.aligned_byte(raw, start + 4 + offset)
    mask = if is_randomized { randomizer.mask(4 + offset) } else { 0 }
    masks_cancel(clean[start + 4 + offset], mask)
    prove restored[4 + offset] == bits.byte(raw, 8 * start + 32 + 8 * offset) ^ 0 ^ mask
    prove raw[start + (4 + offset)]
      == clean[start + (4 + offset)] ^ (if is_randomized { randomizer.mask(4 + offset) } else { 0 })
  }

  prove every offset in 0..link.recorded_size() { restored[offset] == clean[start + offset] } by {
    if offset >= 4 {
      prove restored[4 + (offset - 4)] == clean[start + 4 + (offset - 4)]
    }
  }

  prove restored == clean[start..start + link.recorded_size()]
  prove link.spells(restored, 0, frame)
}

proof fn masks_cancel(byte: u8, mask: u8) { claim byte ^ mask ^ 0 ^ mask == byte by bits }
