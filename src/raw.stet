// Turns a raw recording into a clean one. A receiver writes bits, so a frame may begin at any of
// them, be inverted or randomized, and have a few wrong bits in its marker. Every position here
// counts bits.
part proofs/raw

import ./bits
import ./frames { Frame, Link }
import ./randomizer

const marker_bits = 32
const max_wrong_bits = 3
const upright_marker = frames.marker.load_be32(0)

// How a frame was heard.
data Way { is_inverted: Bool, is_randomized: Bool, has_damaged_marker: Bool }

pub data Tally {
  good: Size = 0,
  inverted: Size = 0,
  randomized: Size = 0,
  damaged_markers: Size = 0,
  skipped_bits: Size = 0,  // the bits that are in no good frame
}

pub data Restored {
  recording: List<u8>,  // the good frames, end to end, as `build` writes them
  tally: Tally,
}

// Whether a good frame with these contents has its marker at `at`, in any of the four ways.
pub spec fn holds(raw: [u8], at: Int, frame: Frame, link: Link) -> Bool {
  opaque
  0 <= at <= 8 * (raw.size - 4 - link.frame_size)
    and (holds_one_way_up(raw, at, false, frame, link)
      or holds_one_way_up(raw, at, true, frame, link))
}

spec fn holds_one_way_up(raw: [u8], at: Int, is_inverted: Bool, frame: Frame, link: Link) -> Bool {
  is_marker(bits.word(raw, at), is_inverted)
    and (link.spells(as_sent(raw, at, is_inverted, false, link), 0, frame)
      or link.spells(as_sent(raw, at, is_inverted, true, link), 0, frame))
}

spec fn is_marker(word: u32, is_inverted: Bool) -> Bool {
  (word ^ if is_inverted { 0xe530_03e2 } else { 0x1acf_fc1d }).count_ones() <= 3
}

// The marker and the frame that were sent, if they were heard this way at `at`.
spec fn as_sent(raw: [u8], at: Int, is_inverted: Bool, is_randomized: Bool, link: Link) -> [u8] {
  opaque
  [0x1a, 0xcf, 0xfc, 0x1d] + range_list(0, link.frame_size).map(offset => {
    bits.byte(raw, at + 32 + 8 * offset)
      ^ (if is_inverted { 0xff } else { 0 })
      ^ (if is_randomized { randomizer.sequence.get(offset) else 0 } else { 0 })
  })
}

spec fn has_frame_at(raw: [u8], at: Int, link: Link) -> Bool {
  any frame: Frame { holds(raw, at, frame, link) }
}

pub spec fn makes_none_up(found: [Frame], raw: [u8], link: Link) -> Bool {
  every frame in found {
    any at in 0..8 * raw.size { holds(raw, at, frame, link) }
  }
}

// Whether each good frame that begins before `end` was found, or else begins inside another, and
// more than 16 bits before that one's end.
pub spec fn misses_none(found: [Frame], raw: [u8], end: Int, link: Link) -> Bool {
  every at in 0..end {
    every frame: Frame {
      if holds(raw, at, frame, link) {
        found.has(frame)
          or any outer in at - 8 * link.recorded_size() + 17..at { has_frame_at(raw, outer, link) }
      }
    }
  }
}

// Whether the recording is just these frames, end to end and each heard in any way, with `lead`
// bits before them. Up to 16 stray bits are allowed at each end.
pub spec fn is_undamaged(raw: [u8], lead: Int, sent: [Frame], link: Link) -> Bool {
  0 <= lead <= 16
    and 0 <= 8 * raw.size - lead - sent.size * (8 * link.recorded_size()) <= 16
    and every index, frame in sent {
      holds(raw, lead + index * (8 * link.recorded_size()), frame, link)
    }
}

// Whether these are the frames that `restore` should find.
pub spec fn are_right(found: [Frame], raw: [u8], link: Link) -> Bool {
  makes_none_up(found, raw, link)
    and misses_none(found, raw, 8 * raw.size, link)
    and every lead in 0..=16 {
      every sent: List<Frame> {
        if is_undamaged(raw, lead, sent, link) { found == sent }
      }
    }
}

fn frame_bits(link: Link) -> Size { 8 * link.recorded_size() }

// Returns how many of the bits from `at` on differ from an upright marker's.
fn marker_distance(raw: [u8], at: Int) -> Int {
  require 0 <= at <= 8 * raw.size - marker_bits

  (bits.word_at(raw, at) ^ upright_marker).count_ones()
}

// Whether a marker begins here, either way up.
fn has_marker_at(raw: [u8], at: Size) -> Bool {
  claim result == is_marked(raw, at)

  if at > 8 * raw.size - marker_bits { return false }
  distance = marker_distance(raw, at)
  distance <= max_wrong_bits or distance >= marker_bits - max_wrong_bits
}

// Returns the next marker that has room for a frame after it.
fn find_marker(raw: [u8], from: Size, link: Link) -> Size? {
  claim if result is some(start) {
    from <= start <= 8 * raw.size - frame_bits(link) and is_marked(raw, start)
  }

  claim every at in from..(result else (8 * raw.size - frame_bits(link) + 1)) {
    not is_marked(raw, at)
  }

  for at in from..8 * raw.size - frame_bits(link) + 1 {
    if has_marker_at(raw, at) { return at }
  }

  none
}

// Returns how the frame with this marker was heard, or none if it has another version either way.
fn way_at(raw: [u8], start: Size) -> Way? {
  require start + marker_bits + 8 <= 8 * raw.size
  proved require is_marked(raw, start)

  claim is_only_way(result, raw, start)

  proof version_shows_way(bits.byte(raw, start + 32))
  distance = marker_distance(raw, start)
  is_inverted = distance > max_wrong_bits
  first_byte = bits.byte_at(raw, start + marker_bits)

  // The version is 01, and the randomizer's sequence begins with 11.
  is_randomized = match (if is_inverted { ~first_byte } else { first_byte }) >> 6 {
    0b01 => false
    0b10 => true
    else => return none
  }

  Way { is_inverted, is_randomized, has_damaged_marker: 0 < distance < marker_bits }
}

// Returns a sound marker and the frame's bytes, upright and not randomized.
fn restore_frame(raw: [u8], start: Size, way: Way, link: Link) -> List<u8> {
  require start + frame_bits(link) <= 8 * raw.size

  claim result == as_sent(raw, start, way.is_inverted, way.is_randomized, link)

  frames.marker + List.filled_by(link.frame_size, offset => {
    bits.byte_at(raw, start + marker_bits + 8 * offset)
      ^ (if way.is_inverted { 0xff } else { 0 })
      ^ (if way.is_randomized { randomizer.sequence[offset] } else { 0 })
  })
}

pub fn restore(raw: [u8], link: Link) -> Restored {
  claim any found: List<Frame> {
    link.spells_all(result.recording, found) and are_right(found, raw, link)
  }

  var recording = List<u8>(), tally = Tally {}
  spec var found = List<Frame>()
  var at: Size = 0, last_end: Size = 0
  while find_marker(raw, at, link) is some(start) {
    invariant link.spells_all(recording, found)
    invariant last_end <= at + frame_bits(link) and last_end <= 8 * raw.size
    invariant makes_none_up(found, raw, link) and misses_none(found, raw, at, link)
    invariant every lead in 0..=16 {
      every sent: List<Frame> {
        if is_undamaged(raw, lead, sent, link) { is_in_step(found, at, lead, sent, link) }
      }
    }

    prove every lead in 0..=16 {
      every sent: List<Frame> {
        if is_undamaged(raw, lead, sent, link) {
          is_next(found.size, start, raw, sent, link)
            and start == lead + found.size * frame_bits(link)
        }
      }
    } by {
      next_marker_is_next_frame(found, at, start, raw, lead, sent, link)
    }

    proof is_heard_one_way(raw, start, way_at(raw, start), link)
    at = start + 1
    way = way_at(raw, start) else continue
    bytes = restore_frame(raw, start, way, link)
    frame = link.read(bytes) else continue
    spec before = recording
    link.write(frame, edit recording)
    proof link.one_more_frame(before, recording, found, frame)
    spec found = found + [frame]
    tally.add(way)
    if start > last_end { tally.skipped_bits += start - last_end }
    last_end = start + frame_bits(link)
    proof markers_are_apart(raw, last_end)

    // While frame follows frame, a marker in the data mustn't be taken for a real one. Otherwise
    // search this frame too. If a slip took its last bit, or one early in the next marker, then the
    // next frame begins inside it.
    if has_marker_at(raw, last_end) { at = last_end }
  }

  prove every lead in 0..=16 {
    every sent: List<Frame> {
      if is_undamaged(raw, lead, sent, link) { found.size == sent.size }
    }
  } by {
    frames_follow(found.size, raw, lead, sent, link)
  }

  prove are_right(found, raw, link)
  tally.skipped_bits += 8 * raw.size - last_end
  Restored { recording, tally }
}

fn Tally.add(edit self, way: Way) {
  @good += 1
  if way.is_inverted { @inverted += 1 }
  if way.is_randomized { @randomized += 1 }
  if way.has_damaged_marker { @damaged_markers += 1 }
}

pub fn Tally.summary(self) -> Text {
  "{@good.with_noun("good frame", "good frames")} ({@inverted.with_commas()} inverted, "
    + "{@randomized.with_commas()} randomized, "
    + "{@damaged_markers.with_commas()} with a damaged marker), "
    + "{@skipped_bits.with_noun("bit", "bits")} skipped"
}
